// The inequalities behind the claims about room.
part of fit

proof fn squares_keep_order(small: Int, large: Int, factor: Int) {
  require 0 <= small <= large, factor >= 0

  claim (small * factor) * (small * factor) <= (large * factor) * (large * factor)
}

// If one term of the test were as large as the room, the test would fail.
proof fn term_is_below_room(term: Int, room: Int, factor: Int, other: Int) {
  require room > 0, factor > 0
  require 3 * ((term * factor) * (term * factor) + other * other)
    <= (room * factor) * (room * factor)

  claim term < room
}

proof fn clear_strands_are_few(sizes: Measurements, leads: Int, bights: Int) {
  claim if strands_are_clear(sizes, leads, bights) {
    sizes.cord.units * bights < sizes.girth() and sizes.cord.units * (leads - 1) < 2 * sizes.span()
  }

  if strands_are_clear(sizes, leads, bights) {
    along = sizes.cord.units * bights
    across = sizes.cord.units * (leads - 1)
    term_is_below_room(along, sizes.girth(), 2 * sizes.span(), across * sizes.girth())
    term_is_below_room(across, 2 * sizes.span(), sizes.girth(), along * 2 * sizes.span())
  }
}
