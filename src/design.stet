// Chooses the knot for a handle.
//
// A knot "has room" if it isn't too tight, whatever length of cord the sailor has. It "has room and
// cord" if he also has enough cord to tie it.
part proofs/design

import ./cut { Hank }
import ./fit { Measurements, Plies, max_plies, strands_are_clear }
import ./knot { Bights, Knot, Leads, max_count, min_bights, min_leads }

// The counts that the sailor insists on, if any, and the cord that he has, if he said.
pub data Wish { leads: Leads? = none, bights: Bights? = none, have: Hank? = none }

pub type Refusal =
  | too_tight
  | needs_cords(Int)
  | too_short(F64)  // The shortest knot that has room takes this many metres.

pub fn has_enough(sizes: Measurements, wish: Wish, leads: Leads, bights: Bights) -> Bool {
  have = wish.have else return true
  cut.is_enough(have, cut.metres(sizes, leads, bights))
}

// One cord can tie this knot, and it keeps the sailor's counts and has room.
pub spec fn knot_has_room(sizes: Measurements, wish: Wish, leads: Int, bights: Int) -> Bool {
  (wish.leads else min_leads) <= leads <= (wish.leads else max_count)
    and (wish.bights else min_bights) <= bights <= (wish.bights else max_count)
    and leads.gcd(bights) == 1
    and strands_are_clear(sizes, leads, bights)
}

pub spec fn some_knot_has_room(sizes: Measurements, wish: Wish) -> Bool {
  any leads: Int {
    any bights: Int { knot_has_room(sizes, wish, leads, bights) }
  }
}

pub spec fn knot_has_room_and_cord(
  sizes: Measurements,
  wish: Wish,
  leads: Int,
  bights: Int,
) -> Bool {
  knot_has_room(sizes, wish, leads, bights) and has_enough(sizes, wish, leads, bights)
}

pub spec fn some_knot_has_room_and_cord(sizes: Measurements, wish: Wish) -> Bool {
  any leads: Int {
    any bights: Int { knot_has_room_and_cord(sizes, wish, leads, bights) }
  }
}

// The one thing that the claims below take on trust, and only if the sailor gave a length.
pub spec fn lengths_rise(sizes: Measurements, wish: Wish) -> Bool {
  wish.have is none or cut.smaller_takes_no_more(sizes)
}

// Of the single-cord knots that have room and that there's enough cord for, returns the one with
// the most crossings, since that covers the handle best. A tie goes to the one with fewer leads.
pub fn choose(sizes: Measurements, wish: Wish) -> Knot {
  // A crash or a hang would turn the sailor away too.
  claim never panics
  claim terminates

  claim if lengths_rise(sizes, wish) { succeeds == some_knot_has_room_and_cord(sizes, wish) }
  claim if succeeds {
    knot_has_room_and_cord(sizes, wish, result.leads, result.bights)
  }

  // It only refuses if no knot has room and cord, and none that has is fuller than its answer.
  claim every leads: Int {
    every bights: Int {
      if lengths_rise(sizes, wish) and knot_has_room_and_cord(sizes, wish, leads, bights) {
        succeeds and (leads - 1) * bights <= (result.leads - 1) * result.bights
      }
    }
  }

  // No knot that has room and cord is just as full with fewer leads.
  claim every leads: Int {
    every bights: Int {
      if lengths_rise(sizes, wish)
          and succeeds
          and knot_has_room_and_cord(sizes, wish, leads, bights)
          and leads < result.leads {
        (leads - 1) * bights < (result.leads - 1) * result.bights
      }
    }
  }

  // Counts that share a factor are refused for that, even if they're too tight as well, since no
  // thinner cord would help. Any other refusal is for tightness if no knot has room, and for
  // shortness if one has.
  claim if wish.leads is some(leads) and wish.bights is some(bights) and leads.gcd(bights) != 1 {
    fails Refusal.needs_cords(cords) and cords == leads.gcd(bights)
  } else if some_knot_has_room(sizes, wish) {
    succeeds or fails Refusal.too_short(_)
  } else {
    fails Refusal.too_tight
  }

  // The length in that refusal is the least that any knot with room takes.
  claim if lengths_rise(sizes, wish) and fails Refusal.too_short(length) {
    any leads: Int {
      any bights: Int {
        knot_has_room(sizes, wish, leads, bights) and cut.metres(sizes, leads, bights) == length
      }
    }
  }

  claim every leads: Int {
    every bights: Int {
      if lengths_rise(sizes, wish)
          and fails Refusal.too_short(length)
          and knot_has_room(sizes, wish, leads, bights) {
        length <= cut.metres(sizes, leads, bights)
      }
    }
  }

  // If he comes back with that much cord he gets a knot, and with any less he doesn't.
  claim every have: Hank {
    if lengths_rise(sizes, wish) and fails Refusal.too_short(length) {
      some_knot_has_room_and_cord(sizes, Wish { ..wish, have }) == cut.is_enough(have, length)
    }
  }

  if wish.leads is some(leads) and wish.bights is some(bights) and leads.gcd(bights) > 1 {
    fail Refusal.needs_cords(leads.gcd(bights))
  }

  fewest = fewest_counts(sizes, wish) else fail Refusal.too_tight
  proof fewest_is_shortest(sizes, wish, fewest.0, fewest.1)
  (leads, bights) =
    fullest_counts(sizes, wish) else fail Refusal.too_short(cut.metres(sizes, fewest.0, fewest.1))
  Knot.of(leads, bights) else panic("the search skips counts with a common factor")
}

// The most plies that `choose` would accept in place of those in `sizes`, or none if even one is
// refused.
pub fn most_plies(sizes: Measurements, wish: Wish) -> Plies? {
  claim never panics
  claim terminates

  // That many have room and cord, and so do fewer, but no more do.
  claim if (every plies: Plies { lengths_rise(Measurements { ..sizes, plies }, wish) }) {
    every plies: Plies {
      some_knot_has_room_and_cord(Measurements { ..sizes, plies }, wish)
        == (result is some(most) and plies <= most)
    }
  }

  for plies in reverse 1..max_plies + 1 {
    plied = Measurements { ..sizes, plies }

    // If there's enough cord for any knot, there's enough for the shortest.
    (leads, bights) = fewest_counts(plied, wish) else continue
    proof fewest_is_shortest(plied, wish, leads, bights)
    if has_enough(plied, wish, leads, bights) {
      proof fewer_plies_have_room_and_cord(plied, wish)
      return plies
    }
  }

  none
}

pub fn has_room_for_a_knot(sizes: Measurements, wish: Wish) -> Bool {
  claim never panics
  claim terminates
  claim result == some_knot_has_room(sizes, wish)

  fewest_counts(sizes, wish) is not none
}

// No knot with room has fewer leads or fewer bights than this one, so none takes less cord.
fn fewest_counts(sizes: Measurements, wish: Wish) -> (Leads, Bights)? {
  claim if result is some(counts) { knot_has_room(sizes, wish, counts.0, counts.1) }
  claim every leads: Int {
    every bights: Int {
      if knot_has_room(sizes, wish, leads, bights) {
        result is some(counts) and counts.0 <= leads and counts.1 <= bights
      }
    }
  }

  for leads in (wish.leads else min_leads)..(wish.leads else max_count) + 1 {
    invariant every tried in min_leads..leads {
      every bights: Int { not knot_has_room(sizes, wish, tried, bights) }
    }

    // If both counts are free, the very first pair has no common factor. So only one ever goes up.
    invariant wish.leads is not none or wish.bights is not none or leads == min_leads

    for bights in (wish.bights else min_bights)..(wish.bights else max_count) + 1 {
      invariant every tried in (wish.bights else min_bights)..bights { leads.gcd(tried) != 1 }
      invariant wish.leads is not none
        or bights == (wish.bights else min_bights)
        or wish.bights is not none

      if not sizes.has_room(leads, bights) {
        proof more_strands_are_tighter(sizes, leads, bights)
        return none
      }

      if leads.gcd(bights) == 1 { return (leads, bights) }
    }
  }

  none
}

fn fullest_counts(sizes: Measurements, wish: Wish) -> (Leads, Bights)? {
  claim if result is some(counts) { knot_has_room_and_cord(sizes, wish, counts.0, counts.1) }
  claim every leads: Int {
    every bights: Int {
      if lengths_rise(sizes, wish) and knot_has_room_and_cord(sizes, wish, leads, bights) {
        result is some(counts)
          and (leads - 1) * bights <= (counts.0 - 1) * counts.1
          and (leads >= counts.0 or (leads - 1) * bights < (counts.0 - 1) * counts.1)
      }
    }
  }

  fewest_bights = wish.bights else min_bights
  var best: (Leads, Bights)? = none, most_crossings = 0
  for leads in (wish.leads else min_leads)..(wish.leads else max_count) + 1 {
    invariant if best is some(counts) {
      knot_has_room_and_cord(sizes, wish, counts.0, counts.1)
        and most_crossings == (counts.0 - 1) * counts.1
    } else {
      most_crossings == 0
    }

    invariant every tried in min_leads..leads {
      every bights: Int {
        if lengths_rise(sizes, wish) and knot_has_room_and_cord(sizes, wish, tried, bights) {
          (tried - 1) * bights <= most_crossings
        }
      }
    }

    invariant if best is some(counts) {
      every tried in min_leads..counts.0 {
        every bights: Int {
          if lengths_rise(sizes, wish) and knot_has_room_and_cord(sizes, wish, tried, bights) {
            (tried - 1) * bights < most_crossings
          }
        }
      }
    }

    if not has_room_and_cord(sizes, wish, leads, fewest_bights) {
      proof more_strands_need_more(sizes, wish, leads, fewest_bights)
      break
    }

    // Only bights that would beat the best are tried, which keeps the search close to linear.
    to_beat = max(fewest_bights, most_crossings / (leads - 1) + 1)
    prove every bights in fewest_bights..to_beat { (leads - 1) * bights <= most_crossings }

    prove every bights in to_beat..=max_count { (leads - 1) * bights > most_crossings }

    if most_bights(sizes, wish, leads, to_beat, wish.bights else max_count) is some(bights) {
      best = (leads, bights)
      most_crossings = (leads - 1) * bights
    }
  }

  best
}

// The most bights in `fewest..=most` that one cord can tie with these leads, given the room and the
// cord that there is.
fn most_bights(
  sizes: Measurements,
  wish: Wish,
  leads: Leads,
  fewest: Int,
  most: Bights,
) -> Bights? {
  require fewest >= min_bights

  claim if result is some(found) {
    fewest <= found <= most
      and leads.gcd(found) == 1
      and has_room_and_cord(sizes, wish, leads, found)
  }

  claim every bights in fewest..=most {
    if lengths_rise(sizes, wish)
        and leads.gcd(bights) == 1
        and has_room_and_cord(sizes, wish, leads, bights) {
      result is some(found) and bights <= found
    }
  }

  var best: Bights? = none
  for bights in fewest..most + 1 {
    if not has_room_and_cord(sizes, wish, leads, bights) {
      proof more_strands_need_more(sizes, wish, leads, bights)
      break
    }

    if leads.gcd(bights) == 1 { best = bights }
  }

  best
}

fn has_room_and_cord(sizes: Measurements, wish: Wish, leads: Leads, bights: Bights) -> Bool {
  sizes.has_room(leads, bights) and has_enough(sizes, wish, leads, bights)
}
