// Which changes would get the sailor past a refusal. Each is judged alone, with his other options
// as they are, and on room alone, whatever length of cord he has.
import ./design { Wish, has_room_for_a_knot }
import ./fit { Measurements, Plies, max_length, max_plies, min_length }

pub fn other_counts_help(sizes: Measurements) -> Bool { has_room_for_a_knot(sizes, Wish {}) }

pub fn thinner_cord_helps(sizes: Measurements, wish: Wish) -> Bool {
  has_room_for_a_knot(Measurements { ..sizes, cord: min_length }, wish)
}

pub fn wider_band_helps(sizes: Measurements, wish: Wish) -> Bool {
  has_room_for_a_knot(Measurements { ..sizes, width: max_length }, wish)
}

pub fn longer_cord_allows_more(sizes: Measurements, wish: Wish, plies: Plies) -> Bool {
  plies < max_plies and has_room_for_a_knot(Measurements { ..sizes, plies: plies + 1 }, wish)
}
