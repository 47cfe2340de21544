// The modular arithmetic behind the knot's claims.
part of knot

proof fn remainder_keeps_parity(n: Int, half: Int) {
  require n >= 0, half > 0

  claim n % (2 * half) % 2 == n % 2

  prove n == 2 * (n / (2 * half) * half) + n % (2 * half)
}

proof fn same_remainder(a: Int, b: Int, modulus: Int, multiple: Int) {
  require a >= 0, b >= 0, modulus > 0, a == b + multiple * modulus

  claim a % modulus == b % modulus

  division_is_unique(a, modulus, b / modulus + multiple, b % modulus)
}

// Two passes that run the same way are never in the same column after the same number of steps.
proof fn parallel_passes_stay_apart(knot: Knot, a: Int, b: Int, step: Int) {
  require 0 <= a < 2 * knot.bights, 0 <= b < 2 * knot.bights, a % 2 == b % 2, step >= 0

  claim a == b
    or (a * knot.leads + step) % (2 * knot.bights) != (b * knot.leads + step) % (2 * knot.bights)

  columns = 2 * knot.bights
  if (a * knot.leads + step) % columns == (b * knot.leads + step) % columns {
    trips = a / 2 - b / 2
    laps = (a * knot.leads + step) / columns - (b * knot.leads + step) / columns
    turns = knot.trips_per_pin * knot.leads / knot.bights
    prove a == b + 2 * trips
    prove trips * knot.leads == laps * knot.bights
    prove knot.trips_per_pin * knot.leads == turns * knot.bights + 1
    prove trips == (laps * knot.trips_per_pin - trips * turns) * knot.bights
    same_remainder(a, b, columns, laps * knot.trips_per_pin - trips * turns)
  }
}
