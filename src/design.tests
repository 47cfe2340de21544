const tiller = Measurements { diameter: 32, width: 40, cord: 4 }

fn counts(sizes: Measurements, wish: Wish = Wish {}) -> (Int, Int) {
  chosen = choose(sizes, wish)
  (chosen.leads, chosen.bights)
}

expect counts(tiller) == (9, 10)
expect counts(tiller, Wish { leads: 5 }) == (5, 14)
expect counts(tiller, Wish { bights: 12 }) == (7, 12)
expect counts(tiller, Wish { leads: 3, bights: 4 }) == (3, 4)
expect counts(tiller, Wish { leads: 6, bights: 9 }) fails :needs_cords(3)
expect counts(tiller, Wish { leads: 9, bights: 13 }) fails :too_tight
expect counts(tiller, Wish { leads: 20 }) fails :too_tight
expect counts(Measurements { ..tiller, width: 10 }) fails :too_tight
expect counts(Measurements { ..tiller, cord: 50 }) fails :too_tight

test "matches a search of every pair of counts" {
  sizes = Measurements {
    diameter: each(0.5, 8, 19, 32, 45.5),
    width: each(3, 12, 17, 25, 40, 90),
    cord: each(3, 4, 6.35),
  }

  var fitting = List<(Int, Int)>()
  for leads in 3..50 {
    for bights in 2..50 {
      if leads.gcd(bights) == 1 and sizes.has_room(leads, bights) { fitting.push((leads, bights)) }
    }
  }

  if fitting.min_by(((leads, bights)) => (-(leads - 1) * bights, leads)) is some(fullest) {
    expect counts(sizes) == fullest
  } else {
    expect counts(sizes) fails :too_tight
  }
}
