import ./fixtures { tiller }
import ./printed

fn counts(sizes: Measurements, wish: Wish = Wish {}) -> (Int, Int) {
  chosen = choose(sizes, wish)
  (chosen.leads, chosen.bights)
}

expect counts(tiller) == (9, 10)
expect counts(tiller, Wish { leads: 5 }) == (5, 14)
expect counts(tiller, Wish { bights: 12 }) == (7, 12)
expect counts(tiller, Wish { leads: 3, bights: 4 }) == (3, 4)
expect counts(tiller, Wish { leads: 6, bights: 9 }) fails :needs_cords(3)
expect counts(tiller, Wish { leads: 9, bights: 13 }) fails :too_tight
expect counts(tiller, Wish { leads: 20 }) fails :too_tight
expect counts(Measurements { ..tiller, width: 10 }) fails :too_tight
expect counts(Measurements { ..tiller, cord: 50 }) fails :too_tight
expect counts(Measurements { ..tiller, plies: 2 }) == (5, 6)
expect counts(Measurements { ..tiller, plies: 3 }) == (3, 5)

expect most_plies(Measurements { ..tiller, plies: each(1..=5) }, Wish {}) == 4
expect most_plies(tiller, Wish { leads: 9 }) == 1
expect most_plies(Measurements { ..tiller, cord: 1 }, Wish {}) == 5
expect most_plies(Measurements { ..tiller, width: 10 }, Wish {}) is none
expect most_plies(tiller, Wish { leads: 4, bights: 2 }) is none

test "a tie goes to the knot with fewer leads" {
  sizes = Measurements { diameter: 20, width: 32, cord: 4 }
  expect choose(sizes, Wish { leads: 7, bights: 6 }).crossings() == 36
  expect choose(sizes, Wish { leads: 5, bights: 9 }).crossings() == 36
  expect counts(sizes) == (5, 9)
}

test "counts that share a factor are refused for that, even if they're too tight as well" {
  expect not tiller.has_room(24, 36)
  expect counts(tiller, Wish { leads: 24, bights: 36 }) fails :needs_cords(12)
}

test "one count is too tight if it only has room beside those that share a factor with it" {
  sizes = Measurements { diameter: 2, width: 40, cord: 4 }
  expect sizes.has_room(4, 2)
  expect counts(sizes, Wish { leads: 4 }) fails :too_tight
}

// A knot and its length to cut. `millimetres` is that length as it's printed.
data Measured { leads: Leads, bights: Bights, length: F64, millimetres: Int }

// This is the slow model of the choice. It tries every pair of counts.
fn knots_with_room(sizes: Measurements, wish: Wish) -> List<Measured> {
  var found = List<Measured>()
  for leads in 3..50 {
    for bights in 2..50 {
      if leads != (wish.leads else leads) or bights != (wish.bights else bights) { continue }
      if leads.gcd(bights) == 1 and sizes.has_room(leads, bights) {
        length = cut.metres(sizes, leads, bights)
        millimetres = printed.length(cut.text(length))
        found.push(Measured { leads, bights, length, millimetres })
      }
    }
  }

  found
}

fn fullest_of(knots: [Measured]) -> (Int, Int)? {
  fullest = try knots.min_by(knot => (-(knot.leads - 1) * knot.bights, knot.leads))
  (fullest.leads, fullest.bights)
}

fn compare_with_search(sizes: Measurements, wish: Wish) {
  if fullest_of(knots_with_room(sizes, wish)) is some(fullest) {
    expect counts(sizes, wish) == fullest
  } else {
    expect counts(sizes, wish) fails :too_tight
  }
}

test "matches a search of every pair of counts" {
  sizes = Measurements {
    diameter: each(0.5, 8, 19, 32, 45.5),
    width: each(3, 12, 17, 25, 40, 90),
    cord: each(3, 4, 6.35),
    plies: each(1..=5),
  }

  compare_with_search(sizes, Wish {})
  for count in 3..=7 {
    compare_with_search(sizes, Wish { leads: count })
    compare_with_search(sizes, Wish { bights: count - 1 })
    compare_with_search(sizes, Wish { leads: count, bights: count - 1 })
  }
}

expect counts(tiller, Wish { have: 100_000 }) == (9, 10)
expect counts(tiller, Wish { have: 1.2 }) == (5, 7)
expect counts(tiller, Wish { leads: 6, have: 1.1 }) fails :too_short(length) and length == 1.2
expect counts(tiller, Wish { leads: 6, bights: 9, have: 0.1 }) fails :needs_cords(3)
expect counts(tiller, Wish { leads: 20, have: 0.1 }) fails :too_tight
expect most_plies(tiller, Wish { have: 1.9 }) == 3
expect most_plies(tiller, Wish { have: 0.1 }) is none

test "a count that only has room beside those that share a factor is too tight, not too short" {
  sizes = Measurements { diameter: 2, width: 40, cord: 4 }
  expect counts(sizes, Wish { leads: 4, have: 0.001 }) fails :too_tight
}

test "matches a search of every pair of counts, with just enough for each and just too little" {
  sizes = Measurements {
    diameter: each(0.5, 19, 45.5),
    width: each(12, 25, 90),
    cord: each(3, 6.35),
    plies: each(1, 2, 5),
  }

  wish = each(
    Wish {},
    Wish { leads: 5 },
    Wish { leads: 6 },
    Wish { bights: 2 },
    Wish { bights: 12 },
    Wish { leads: 4, bights: 3 },
  )

  knots = knots_with_room(sizes, wish)
  shortest = knots.min_by(knot => knot.millimetres) else {
    expect counts(sizes, Wish { ..wish, have: 0.001 }) fails :too_tight
    return
  }

  for units in Set.of(knots.flat_map(knot => [knot.millimetres, knot.millimetres - 1])) {
    have = Hank.units(units)
    affordable = knots.filter(knot => knot.millimetres <= units)
    if fullest_of(affordable) is some(fullest) {
      expect counts(sizes, Wish { ..wish, have }) == fullest
    } else {
      expect counts(sizes, Wish { ..wish, have }) fails :too_short(length)
        and length == shortest.length
    }
  }
}
