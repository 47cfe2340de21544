// The modular arithmetic behind the knot's claims.
part of knot

// Two passes that run the same way are never in the same column after the same number of steps.
proof fn parallel_passes_stay_apart(knot: Knot, a: Int, b: Int, step: Int) {
  require 0 <= a < 2 * knot.bights, 0 <= b < 2 * knot.bights, a % 2 == b % 2, step >= 0

  claim a == b
    or (a * knot.leads + step) % (2 * knot.bights) != (b * knot.leads + step) % (2 * knot.bights)

  columns = 2 * knot.bights
  if (a * knot.leads + step) % columns == (b * knot.leads + step) % columns {
    trips = a / 2 - b / 2
    laps = (a * knot.leads + step) / columns - (b * knot.leads + step) / columns
    turns = knot.trips_per_pin * knot.leads / knot.bights
    prove trips * knot.leads == laps * knot.bights
    prove knot.trips_per_pin * knot.leads == turns * knot.bights + 1

    // So the passes are a multiple of `bights` trips apart, and the cord is too short for any
    // but 0.
    prove trips == (laps * knot.trips_per_pin - trips * turns) * knot.bights
  }
}
