const tiller = Measurements { diameter: 32, width: 40, cord: 4 }

test "the cord is long enough to circle the handle once for each lead" {
  leads = each(3..10)
  expect estimate(tiller, leads, each(2..10)) > F64(leads) * pi * 44.0
}
