// How much cord to cut for a knot, and whether the sailor has that much.
part proofs/cut

import math { pi }
import ./fit { Measurements, Plies, millimetres, strands_are_clear }
import ./knot { Bights, Leads, min_bights, min_leads }

// The length of the sailor's cord, in metres.
pub type Hank = Decimal(3) where 0 < it <= 100_000, "must be above 0 and at most 100000 m"

// Each end gets this many thicknesses of cord to hold on to.
const tail_thicknesses = 30.0

// A knot is tied loose and then drawn up.
const slack = 1.1

// The length to cut, rounded up to 0.1 m.
pub fn metres(sizes: Measurements, leads: Leads, bights: Bights) -> F64 {
  (estimate(sizes, leads, bights) / 100.0).ceil() / 10.0
}

// Taking leads, bights or plies from a knot that has room never makes it need more cord. The prover
// can't follow `hypot`, so this is only tested, and the claims that rely on it say so.
pub spec fn smaller_takes_no_more(sizes: Measurements) -> Bool {
  every leads: Leads {
    every bights: Bights {
      if strands_are_clear(sizes, leads, bights) {
        every plies in 1..=sizes.plies {
          every fewer_leads in min_leads..=leads {
            every fewer_bights in min_bights..=bights {
              metres(Measurements { ..sizes, plies }, fewer_leads, fewer_bights)
                <= metres(sizes, leads, bights)
            }
          }
        }
      }
    }
  }
}

// A length to cut, as the sailor reads it.
pub fn text(length: F64) -> Text { "{length.to_fixed(1)} m" }

// Both sides are the float nearest to a short decimal, so they compare just as those decimals do.
pub fn is_enough(have: Hank, length: F64) -> Bool { length <= F64(have.units) / 1000.0 }

// In millimetres. The weave is two cords deep, so each step goes round at the depth of one cord,
// and climbs or dives by one.
fn estimate(sizes: Measurements, leads: Leads, bights: Bights) -> F64 {
  cord = millimetres(sizes.cord.units)
  along = pi * (millimetres(sizes.diameter.units) + 2.0 * cord) / F64(2 * bights)
  across = millimetres(sizes.span()) / F64(leads)
  one_ply = along.hypot(across).hypot(cord) * F64(2 * bights * leads)
  one_ply * F64(sizes.plies) * slack + 2.0 * tail_thicknesses * cord
}
