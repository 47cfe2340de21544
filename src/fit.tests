import math { pi }

const tiller = Measurements { diameter: 32, width: 40, cord: 4 }

expect tiller.has_room(8, 12)
expect not tiller.has_room(8, 13)
expect not tiller.has_room(1_000_000_000, 1_000_000_000)
expect not Measurements { diameter: 32, width: 4, cord: 4 }.has_room(3, 2)
expect not Measurements { diameter: 32, width: 1, cord: 40 }.has_room(3, 2)
expect Measurements { diameter: 100_000, width: 100_000, cord: 0.001 }.has_room(1000, 1000)

test "agrees with the gap between strands, found by trigonometry" {
  leads = each(3..14)
  bights = each(2..20)
  pitch = pi * 36.0 / F64(bights)
  slope = (36.0 / F64(leads - 1)).atan2(pitch / 2.0)
  expect tiller.has_room(leads, bights) == (pitch * slope.sin() >= 4.0 * 3.0.sqrt())
}
