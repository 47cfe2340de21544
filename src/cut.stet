// How much cord to cut for a knot.
import math { pi }
import ./fit { Measurements, millimetres }
import ./knot { Bights, Leads }

// Each end gets this many thicknesses of cord to hold on to.
const tail_thicknesses = 30.0

// A knot is tied loose and then drawn up.
const slack = 1.1

// The length to cut, rounded up to 0.1 m.
pub fn metres(sizes: Measurements, leads: Leads, bights: Bights) -> F64 {
  (estimate(sizes, leads, bights) / 100.0).ceil() / 10.0
}

// In millimetres. The weave is two cords deep, so each step goes round at the depth of one cord,
// and climbs or dives by one.
fn estimate(sizes: Measurements, leads: Leads, bights: Bights) -> F64 {
  cord = millimetres(sizes.cord.units)
  along = pi * (millimetres(sizes.diameter.units) + 2.0 * cord) / F64(2 * bights)
  across = millimetres(sizes.span()) / F64(leads)
  one_ply = along.hypot(across).hypot(cord) * F64(2 * bights * leads)
  one_ply * F64(sizes.plies) * slack + 2.0 * tail_thicknesses * cord
}
