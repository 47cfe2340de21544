const tiller = Measurements { diameter: 32, width: 40, cord: 4 }

test "the cord is long enough to circle the handle once for each lead" {
  leads = each(3..10)
  expect estimate(tiller, leads, each(2..10)) > F64(leads) * pi * 44.0
}

test "every length that can be printed is enough for itself, and a millimetre less isn't" {
  for tenths in 1..=1_000_000 {
    length = F64(tenths) / 10.0
    expect is_enough(Hank.units(100 * tenths), length)
    expect not is_enough(Hank.units(100 * tenths - 1), length)
  }
}
