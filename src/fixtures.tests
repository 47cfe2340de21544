// Sizes and knots that the tests of several modules use.
import ./fit { Measurements }
import ./knot { Bights, Knot, Leads }

pub const tiller = Measurements { diameter: 32, width: 40, cord: 4 }

pub fn knot_of(leads: Leads, bights: Bights) -> Knot {
  Knot.of(leads, bights) else panic("the test's counts have a common factor")
}
