// A Turk's head as a pattern, with no measurements.
//
// The unrolled band is a grid. Row 0 holds the top pins, row `leads` holds the bottom pins, and the
// cord crosses itself on the rows between. Columns are half a pin apart, and wrap round the handle.
// A pass runs from a pin on one edge to a pin on the other, by steps of one row and one column to
// the right. Passes count from 0 here, and the even ones run downward.
part proofs/knot

// This keeps the product of two counts within an Int.
pub const max_count = 1_000_000_000

// A braid needs three strands, and with one bight the cord would only be twisted, not knotted.
pub const min_leads = 3
pub const min_bights = 2

pub type Leads = Int where min_leads <= it <= max_count
pub type Bights = Int where min_bights <= it <= max_count

pub type Knot {
  pub readonly leads: Leads,
  pub readonly bights: Bights,
  trips_per_pin: Int,  // This many trips down and back leave the cord one pin further round.
}
  claim @leads.gcd(@bights) == 1
  claim 0 < @trips_per_pin < @bights and @trips_per_pin * @leads % @bights == 1

pub data Point { column: Int, row: Int }
pub type Edge = top | bottom
pub type Side = over | under

// Each edge's pins are numbered from 1, in the direction that the cord travels.
pub data Pin { edge: Edge, number: Int }

// Returns none if the counts have a common factor, since that knot would take several cords.
pub fn Knot.of(leads: Leads, bights: Bights) -> Knot? {
  claim never panics
  claim (result is none) == (leads.gcd(bights) != 1)
  claim if result is some(knot) { knot.leads == leads and knot.bights == bights }

  if leads.gcd(bights) != 1 { return none }
  proof cord_reaches_next_pin(leads, bights)
  for trips_per_pin in 1..bights {
    invariant trips_per_pin <= trips_to_next_pin(leads, bights)

    if trips_per_pin * leads % bights == 1 { return Knot { leads, bights, trips_per_pin } }
  }

  panic("with no common factor, the cord reaches every pin")
}

pub fn Knot.passes(self) -> Int { 2 * @bights }

pub fn Knot.crossings(self) -> Int { (@leads - 1) * @bights }

pub fn runs_down(pass: Int) -> Bool { pass % 2 == 0 }

// Where a pass is after some steps. Steps 0 and `leads` are at pins, and the rest are at crossings.
pub fn Knot.point(self, pass: Int, step: Int) -> Point {
  require 0 <= pass < @passes(), 0 <= step <= @leads

  Point {
    column: (pass * @leads + step) % (2 * @bights),
    row: if runs_down(pass) { step } else { @leads - step },
  }
}

fn pin_at(point: Point) -> Pin {
  Pin { edge: if point.row == 0 { :top } else { :bottom }, number: point.column / 2 + 1 }
}

pub fn Knot.start_pin(self, pass: Int) -> Pin {
  require 0 <= pass < @passes()

  pin_at(@point(pass, 0))
}

pub fn Knot.end_pin(self, pass: Int) -> Pin {
  require 0 <= pass < @passes()

  pin_at(@point(pass, @leads))
}

// How a pass lies at a crossing of the finished knot. Downward passes are on top in the odd rows.
pub fn Knot.side(self, pass: Int, step: Int) -> Side {
  require 0 <= pass < @passes(), 0 < step < @leads

  is_odd_row = @point(pass, step).row % 2 == 1
  if runs_down(pass) == is_odd_row { :over } else { :under }
}

// The other pass at a crossing. It's the one that ends `step` pins on from where this one starts.
pub fn Knot.crossed_pass(self, pass: Int, step: Int) -> Int {
  require 0 <= pass < @passes(), 0 < step < @leads

  claim 0 <= result < @passes()

  (pass - 1 + 2 * step * @trips_per_pin) % @passes()
}

// The cord starts at T1, and is on top at its first crossing.
pub proof fn starts_on_top(knot: Knot) {
  claim knot.start_pin(0) == Pin { edge: :top, number: 1 } and knot.side(0, 1) == :over
}

// The other claims rely on `point` for where the cord lies. It never jumps: each step goes one
// column round the handle and one row across, from one edge to the other.
pub proof fn pass_is_unbroken(knot: Knot, pass: Int) {
  require 0 <= pass < knot.passes()

  claim knot.start_pin(pass).edge != knot.end_pin(pass).edge
  claim every step in 0..knot.leads {
    here = knot.point(pass, step)
    next = knot.point(pass, step + 1)
    next.column == (here.column + 1) % (2 * knot.bights)
      and next.row == here.row + if knot.start_pin(pass).edge == :top { 1 } else { -1 }
  }
}

// Each pass begins where the one before it ended, and the last ends where the first began.
pub proof fn closes_into_a_ring(knot: Knot, pass: Int) {
  require 0 <= pass < knot.passes()

  claim knot.end_pin(pass) == knot.start_pin(if pass + 1 < knot.passes() { pass + 1 } else { 0 })
}

// The cord alternates along each pass, round each pin, and across the join of its two ends.
pub proof fn alternates(knot: Knot, pass: Int) {
  require 0 <= pass < knot.passes()

  claim every step in 2..knot.leads { knot.side(pass, step) != knot.side(pass, step - 1) }
  claim knot.side(pass, knot.leads - 1)
    != knot.side(if pass + 1 < knot.passes() { pass + 1 } else { 0 }, 1)
}

// No two passes start at the same pin. There are as many pins as passes, so each is used once.
pub proof fn no_pin_is_used_twice(knot: Knot, pass: Int, other: Int) {
  require 0 <= pass < other < knot.passes()

  claim knot.passes() == 2 * knot.bights
  claim knot.start_pin(pass) != knot.start_pin(other)
  claim every each_pass in 0..knot.passes() { 1 <= knot.start_pin(each_pass).number <= knot.bights }

  if pass % 2 == other % 2 { parallel_passes_stay_apart(knot, pass, other, 0) }
}

// `crossed_pass` really does go through the crossing, and on the opposite side.
pub proof fn crossed_pass_is_there(knot: Knot, pass: Int, step: Int) {
  require 0 <= pass < knot.passes(), 0 < step < knot.leads

  claim knot.crossed_pass(pass, step) % 2 != pass % 2
  claim knot.point(knot.crossed_pass(pass, step), knot.leads - step) == knot.point(pass, step)
  claim knot.side(knot.crossed_pass(pass, step), knot.leads - step) != knot.side(pass, step)
}

// No third strand goes through a crossing.
pub proof fn only_two_passes_meet(knot: Knot, pass: Int, step: Int, other: Int, other_step: Int) {
  require 0 <= pass < knot.passes(), 0 < step < knot.leads
  require 0 <= other < knot.passes(), 0 < other_step < knot.leads
  require knot.point(pass, step) == knot.point(other, other_step)

  claim (other == pass and other_step == step)
    or (other == knot.crossed_pass(pass, step) and other_step == knot.leads - step)

  crossed = knot.crossed_pass(pass, step)
  crossed_pass_is_there(knot, pass, step)
  if other % 2 == pass % 2 {
    parallel_passes_stay_apart(knot, pass, other, step)
  } else {
    parallel_passes_stay_apart(knot, crossed, other, other_step)
  }
}
