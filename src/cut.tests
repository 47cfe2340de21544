import ./fit { Length, max_plies }
import ./fixtures { tiller }

test "the cord is long enough to circle the handle once for each lead" {
  leads = each(3..10)
  expect estimate(tiller, leads, each(2..10)) > F64(leads) * pi * 44.0
}

test "every length that can be printed is enough for itself, and a millimetre less isn't" {
  for tenths in 1..=1_000_000 {
    length = F64(tenths) / 10.0
    expect is_enough(Hank.units(100 * tenths), length)
    expect not is_enough(Hank.units(100 * tenths - 1), length)
  }
}

// This is `smaller_takes_no_more`, a step at a time. It compares the lengths before they're rounded
// up, since that would hide a small slip.
fn check_smaller_takes_no_more(sizes: Measurements, leads: Leads, bights: Bights) {
  if not sizes.has_room(leads, bights) { return }
  length = estimate(sizes, leads, bights)
  if leads > min_leads { expect estimate(sizes, leads - 1, bights) <= length }
  if bights > min_bights { expect estimate(sizes, leads, bights - 1) <= length }
  if sizes.plies > 1 {
    expect estimate(Measurements { ..sizes, plies: sizes.plies - 1 }, leads, bights) <= length
  }
}

// Tries each power of two that can be a count, and the count after it.
fn check_all_sorts_of_counts(sizes: Measurements) {
  counts = List.filled_by(29, i => 2 << i).flat_map(power => [power, power + 1])
  for leads in counts {
    for bights in counts {
      if leads >= min_leads { check_smaller_takes_no_more(sizes, leads, bights) }
    }
  }
}

test "a smaller knot takes no more cord, from the least sizes to the greatest" {
  check_all_sorts_of_counts(Measurements {
    diameter: each(0.001, 32, 100_000),
    width: each(0.02, 40, 100_000),
    cord: each(0.001, 4, 5000),
    plies: each(1..=max_plies),
  })
}

test "a smaller knot takes no more cord, at any size" (sizes: Measurements) {
  check_all_sorts_of_counts(sizes)
}

test "a smaller knot takes no more cord, even where the difference is in a float's last digits" {
  diameter: Length = each(100_000, 87_500, 87_496, 83_000, 60_000)
  for count in 3..2000 {
    // A bight adds least to a narrow band on a large handle, and a lead to the widest band.
    narrow = Measurements { diameter, width: Length.units(count), cord: 0.001 }
    wide = Measurements { diameter: Length.units(count), width: 100_000, cord: 0.001 }
    for few in 3..20 {
      check_smaller_takes_no_more(narrow, count, few)
      check_smaller_takes_no_more(wide, few, 2)
    }
  }
}
