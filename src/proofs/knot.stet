// The modular arithmetic behind the knot's claims.
part of knot

// Two passes that run the same way are never in the same column after the same number of steps.
proof fn parallel_passes_stay_apart(knot: Knot, a: Int, b: Int, step: Int) {
  require 0 <= a < 2 * knot.bights, 0 <= b < 2 * knot.bights, a % 2 == b % 2, step >= 0

  claim a == b
    or (a * knot.leads + step) % (2 * knot.bights) != (b * knot.leads + step) % (2 * knot.bights)

  columns = 2 * knot.bights
  if (a * knot.leads + step) % columns == (b * knot.leads + step) % columns {
    trips = a / 2 - b / 2
    laps = (a * knot.leads + step) / columns - (b * knot.leads + step) / columns
    turns = knot.trips_per_pin * knot.leads / knot.bights

    // The trips between the two passes go round the handle a whole number of times.
    prove trips * knot.leads == laps * knot.bights

    // `trips_per_pin` trips do too, and then go one pin further.
    prove knot.trips_per_pin * knot.leads == turns * knot.bights + 1

    // So the passes are a multiple of `bights` trips apart, and the cord is too short for any
    // but 0.
    prove trips == (laps * knot.trips_per_pin - trips * turns) * knot.bights
  }
}

// What Euclid's algorithm finds for a and b: a divisor of both, and how to make it from them.
spec data Euclid { divisor: Int, a_quotient: Int, b_quotient: Int, a_weight: Int, b_weight: Int }

spec fn euclid(a: Int, b: Int) -> Euclid {
  require a > 0, b >= 0
  decreases b

  claim result.divisor > 0
  claim a == result.a_quotient * result.divisor and b == result.b_quotient * result.divisor
  claim result.divisor == result.a_weight * a + result.b_weight * b

  if b == 0 {
    return Euclid { divisor: a, a_quotient: 1, b_quotient: 0, a_weight: 1, b_weight: 0 }
  }

  rest = euclid(b, a % b)
  Euclid {
    divisor: rest.divisor,
    a_quotient: a / b * rest.a_quotient + rest.b_quotient,
    b_quotient: rest.a_quotient,
    a_weight: rest.b_weight,
    b_weight: rest.a_weight - a / b * rest.b_weight,
  }
}

// The number of trips that the search in `Knot.of` is bound to come to.
spec fn trips_to_next_pin(leads: Leads, bights: Bights) -> Int {
  euclid(leads, bights).a_weight.floor_mod(bights)
}

proof fn cord_reaches_next_pin(leads: Leads, bights: Bights) {
  require leads.gcd(bights) == 1

  claim 0 < trips_to_next_pin(leads, bights) < bights
  claim trips_to_next_pin(leads, bights) * leads % bights == 1

  found = euclid(leads, bights)
  remainder_is(leads, found.divisor, found.a_quotient, 0)   // Its divisor goes into the leads,
  remainder_is(bights, found.divisor, found.b_quotient, 0)  // and into the bights.

  // It divides both counts, and they have no common factor.
  prove found.divisor == 1

  trips = trips_to_next_pin(leads, bights)
  laps = found.a_weight.floor_div(bights)
  remainder_is(trips * leads, bights, -found.b_weight - laps * leads, 1)
}

proof fn remainder_is(number: Int, divisor: Int, quotient: Int, remainder: Int) {
  require number >= 0, 0 <= remainder < divisor, number == quotient * divisor + remainder

  claim number % divisor == remainder
}
