// Which changes would get the sailor past a refusal. Each is judged alone, with his other options
// as they are, and on room alone, whatever length of cord he has.
part proofs/advice

import ./design {
  Wish, knot_has_room, has_room_for_a_knot, some_knot_has_room_and_cord, some_knot_has_room,
}
import ./fit { Length, Measurements, Plies, max_length, max_plies, min_length }

pub fn other_counts_help(sizes: Measurements) -> Bool {
  claim result == any other: Wish { some_knot_has_room(sizes, other) }

  has_room_for_a_knot(sizes, Wish {})
}

pub fn thinner_cord_helps(sizes: Measurements, wish: Wish) -> Bool {
  claim if not some_knot_has_room(sizes, wish) {
    result == any cord: Length {
      cord < sizes.cord and some_knot_has_room(Measurements { ..sizes, cord }, wish)
    }
  }

  proof thinnest_cord_is_best(sizes, wish)
  has_room_for_a_knot(Measurements { ..sizes, cord: min_length }, wish)
}

pub fn wider_band_helps(sizes: Measurements, wish: Wish) -> Bool {
  claim if not some_knot_has_room(sizes, wish) {
    result == any width: Length {
      width > sizes.width and some_knot_has_room(Measurements { ..sizes, width }, wish)
    }
  }

  proof widest_band_is_best(sizes, wish)
  has_room_for_a_knot(Measurements { ..sizes, width: max_length }, wish)
}

pub fn longer_cord_allows_more(sizes: Measurements, wish: Wish, plies: Plies) -> Bool {
  claim result == any more: Plies {
    more > plies
      and some_knot_has_room_and_cord(
        Measurements { ..sizes, plies: more },
        Wish { ..wish, have: none },
      )
  }

  if plies == max_plies { return false }
  proof fewer_plies_have_room(sizes, wish, plies + 1)
  has_room_for_a_knot(Measurements { ..sizes, plies: plies + 1 }, wish)
}
