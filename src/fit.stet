// The sailor's measurements, and whether a weave has room in them.
part proofs/fit

import ./knot { Bights, Leads, max_count }

// Millimetres. The limit of 100 metres keeps the exact test in `has_room` within an i128.
pub type Length = Decimal(3) where 0 < it <= 100_000, "must be above 0 and at most 100000 mm"

pub const min_length: Length = 0.001
pub const max_length: Length = 100_000

pub const max_plies = 5

// How many cords lie side by side in each strand.
pub type Plies = Int where 1 <= it <= max_plies

pub data Measurements { diameter: Length, width: Length, cord: Length, plies: Plies = 1 }

pub fn millimetres(micrometres: Int) -> F64 { F64(micrometres) / 1000.0 }

// Once round the handle, in micrometres, along the middle of a cord that lies on it. That's where
// the weave is most crowded. It's rounded down, so that it never overstates the room.
pub fn Measurements.girth(self) -> Int {
  // It's never more than the true circle, and is short by less than 2 micrometres. The two long
  // numbers lie on either side of π.
  spec across = @diameter.units + @cord.units
  claim result * 1_000_000_000_000 <= across * 3_141_592_653_589
  claim (result + 2) * 1_000_000_000_000 > across * 3_141_592_653_590

  (@diameter.units + @cord.units) * 3_141_592_653 / 1_000_000_000
}

// From the middle of a strand at one edge to its middle at the other, in micrometres.
pub fn Measurements.span(self) -> Int {
  // With half a strand beyond each end, it makes up the band's width.
  claim result + @plies * @cord.units == @width.units

  @width.units - @plies * @cord.units
}

// Parallel strands repeat every `girth / bights` round the band, and every `2 * span / (leads - 1)`
// across it. If those are p and q, the strands are pq / √(p² + q²) apart. A plain weave of round
// cord jams when that's less than √3 thicknesses. That test is squared and multiplied out here.
//
// Midway between crossings, the strands that run both ways are all at one depth, p / 2 and q / 2
// apart. Each of those has to be a thickness too, which is what limits a steep or a shallow weave.
//
// Strands of several plies lap over each other, so they have just one limit: parallel ones are a
// thickness further apart than they are wide.
pub spec fn strands_are_clear(sizes: Measurements, leads: Int, bights: Int) -> Bool {
  along = sizes.cord.units * bights * 2 * sizes.span()
  across = sizes.cord.units * (leads - 1) * sizes.girth()
  room = sizes.girth() * 2 * sizes.span()
  if sizes.plies == 1 {
    sizes.span() > 0
      and 3 * (along * along + across * across) <= room * room
      and 2 * sizes.cord.units * bights <= sizes.girth()
      and sizes.cord.units * (leads - 1) <= sizes.span()
  } else {
    sizes.span() > 0
      and (sizes.plies + 1) * (sizes.plies + 1) * (along * along + across * across) <= room * room
  }
}

pub fn Measurements.has_room(self, leads: Leads, bights: Bights) -> Bool {
  claim never panics
  claim result == strands_are_clear(self, leads, bights) by { cases @plies }

  // Whatever the formula says, the leads fit side by side across the band, and both legs of every
  // bight fit side by side round the handle.
  claim if result { leads * @cord.units <= @width.units }
  claim if result { 2 * bights * @cord.units <= @girth() }

  // Nor do the plies of the strands that run one way fill a turn of the handle, or the band.
  claim if result { bights * @plies * @cord.units < @girth() }
  claim if result { (leads + 1) * @plies * @cord.units < 2 * @width.units }

  proof clear_strands_are_few(self, leads, bights)
  cord_along = @cord.units * bights
  cord_across = @cord.units * (leads - 1)

  // Several plies that fail this would fail their own test too, which might overflow.
  if 2 * cord_along > @girth() or cord_across > @span() { return false }

  along = cord_along * 2 * @span()
  across = cord_across * @girth()
  room = @girth() * 2 * @span()
  prove 0 <= along <= room and 0 <= across <= room and room < 1 << 57
  least_gap_squared = if @plies == 1 { 3 } else { (@plies + 1) * (@plies + 1) }
  i128(least_gap_squared) * (square(along) + square(across)) <= square(room)
}

fn square(term: Int) -> i128 {
  require 0 <= term < 1 << 57

  claim 0 <= result < 1 << 114

  i128(term) * i128(term)
}

// The limit on the counts is beyond any weave that has room, so it never rules one out.
pub proof fn clear_counts_are_in_range(sizes: Measurements, leads: Int, bights: Int) {
  require strands_are_clear(sizes, leads, bights)

  claim leads <= max_count and bights <= max_count

  clear_strands_are_few(sizes, leads, bights)
}
