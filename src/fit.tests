import math { pi }
import ./fixtures { tiller }
import ./knot { min_bights, min_leads }

expect tiller.has_room(8, 12)
expect not tiller.has_room(8, 13)
expect not tiller.has_room(1_000_000_000, 1_000_000_000)
expect not Measurements { diameter: 32, width: 4, cord: 4 }.has_room(3, 2)
expect not Measurements { diameter: 32, width: 1, cord: 40 }.has_room(3, 2)
expect Measurements { diameter: 100_000, width: 100_000, cord: 0.001 }.has_room(1000, 1000)

// Strands that lie side by side may touch.
expect tiller.has_room(10, 3)
expect not Measurements { ..tiller, width: 39.999 }.has_room(10, 3)
expect Measurements { ..tiller, diameter: 31.651 }.has_room(3, 14)
expect not Measurements { ..tiller, diameter: 31.65 }.has_room(3, 14)

// Three plies need their strands four thicknesses apart.
expect Measurements { ..tiller, width: 50.9, plies: 3 }.has_room(5, 4)
expect not Measurements { ..tiller, width: 50.8, plies: 3 }.has_room(5, 4)
expect not Measurements { ..tiller, width: each(19, 20, 21), plies: 5 }.has_room(3, 2)

test "strands of two plies may be exactly three thicknesses apart" {
  // They repeat every 20 mm round the handle and every 15 mm across it, so they're 12 mm apart.
  sizes = Measurements { diameter: 21.465, width: 23, cord: 4, plies: 2 }
  expect sizes.girth() == 80_000 and sizes.has_room(3, 4)
  expect not Measurements { ..sizes, width: 22.999 }.has_room(3, 4)
}

test "agrees with the gap between strands, found by trigonometry" {
  leads = each(3..14)
  bights = each(2..20)
  pitch = pi * 36.0 / F64(bights)
  slope = (36.0 / F64(leads - 1)).atan2(pitch / 2.0)
  is_jammed = pitch * slope.sin() < 4.0 * 3.0.sqrt()
  fits_side_by_side = leads <= 10 and bights <= 14
  expect tiller.has_room(leads, bights) == (fits_side_by_side and not is_jammed)
}

// The room to spare where the weave is tightest, in thicknesses, if the way round the handle were
// `shortfall` micrometres less than it is. This mustn't use `girth` or `span`, since it checks
// them.
fn to_spare(sizes: Measurements, leads: Int, bights: Int, shortfall: F64 = 0.0) -> F64 {
  cord = F64(sizes.cord.units)
  radius = F64(sizes.diameter.units) / 2.0 + cord / 2.0
  pitch = (2.0 * pi * radius - shortfall) / F64(bights)
  plies = F64(sizes.plies)
  row_gap = (F64(sizes.width.units) - plies * cord) / F64(leads - 1)
  parallel_gap = pitch * row_gap.atan2(pitch / 2.0).sin()
  if sizes.plies > 1 { return parallel_gap / cord - (plies + 1.0) }
  min(parallel_gap / cord - 3.0.sqrt(), min(pitch / 2.0, row_gap) / cord - 1.0)
}

const float_error = 1e-12

// Returns what `has_room` does, once trigonometry has agreed with it.
fn checked_room(sizes: Measurements, leads: Leads, bights: Bights) -> Bool {
  has_room = sizes.has_room(leads, bights)
  if has_room {
    expect to_spare(sizes, leads, bights) > -float_error
  } else {
    expect to_spare(sizes, leads, bights, shortfall: 2.0) < float_error
  }

  has_room
}

// A wrong formula may only show at the limit, so this closes in on the last count that fits and the
// first that doesn't.
fn close_in(fewest: Int, fits: fn(Int) -> Bool) {
  var low = fewest, high = max_count
  while low <= high {
    middle = (low + high) / 2
    if fits(middle) { low = middle + 1 } else { high = middle - 1 }
  }
}

fn check_limits(sizes: Measurements, leads: Leads, bights: Bights) {
  close_in(min_bights, count => checked_room(sizes, leads, count))
  close_in(min_leads, count => checked_room(sizes, count, bights))
}

test "runs out of room where trigonometry does, from thread on a needle to rope on a mast" {
  sizes = Measurements {
    diameter: each(0.8, 7, 32, 101.6, 600),
    width: each(2, 12.7, 40, 900),
    cord: each(0.05, 0.9, 2.5, 3.999, 4, 6.35, 24),
    plies: each(1..=5),
  }

  for count in [3, 4, 9, 50, 700] { check_limits(sizes, count, count - 1) }
}

test "runs out of room where trigonometry does, at the ends of the ranges" {
  sizes = Measurements {
    diameter: each(0.001, 100_000),
    width: each(0.001, 0.003, 100_000),
    cord: each(0.001, 30_000, 100_000),
    plies: each(1..=5),
  }

  check_limits(sizes, each(min_leads, max_count), each(min_bights, max_count))
}

test "runs out of room where trigonometry does, at any size" (
  sizes: Measurements,
  leads: Leads,
  bights: Bights,
) {
  check_limits(sizes, leads, bights)
}
