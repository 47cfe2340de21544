import ./fit { Length, Measurements, Plies }
import ./fixtures { knot_of }
import ./knot { Bights, Knot, Leads }

// One knot at every slant, from the steepest that has room to a very shallow one. Each handle has
// the narrowest band that fits, to a millimetre, and one three times as wide.
pub fn designs(plies: Plies, leads: Leads, bights: Bights) -> List<(Measurements, Knot)> {
  knot = knot_of(leads, bights)
  var found = List<(Measurements, Knot)>()
  for percent in [101, 105, 110, 120, 140, 200, 400, 3000] {
    // The way round is this share of what upright strands would need.
    diameter = (10 * (plies + 1) * bights * percent).ceil_div(314) - 10
    var sizes = Measurements { diameter: Length(diameter), width: 1, cord: 10, plies }
    while not sizes.has_room(leads, bights) { sizes.width += 1 }
    found.push((sizes, knot))
    found.push((Measurements { ..sizes, width: sizes.width * 3 }, knot))
  }

  found
}
