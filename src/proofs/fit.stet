// The inequalities behind the claims about room.
part of fit

proof fn squares_keep_order(small: Int, large: Int, factor: Int) {
  require 0 <= small <= large, factor >= 0

  claim (small * factor) * (small * factor) <= (large * factor) * (large * factor)
}

// If one term of the test were larger than the room, the test would fail.
proof fn term_is_within_room(gap: Int, term: Int, room: Int, factor: Int, other: Int) {
  require room > 0, factor > 0
  require gap * gap * ((term * factor) * (term * factor) + other * other)
    <= (room * factor) * (room * factor)

  claim gap * term <= room
}

proof fn clear_strands_are_few(sizes: Measurements, leads: Int, bights: Int) {
  claim if strands_are_clear(sizes, leads, bights) {
    (sizes.plies + 1) * (sizes.cord.units * bights) <= sizes.girth()
      and (sizes.plies + 1) * (sizes.cord.units * (leads - 1)) <= 2 * sizes.span()
  }

  claim if strands_are_clear(sizes, leads, bights) {
    2 * sizes.cord.units * bights <= sizes.girth()
      and sizes.cord.units * (leads - 1) <= sizes.span()
  }

  if strands_are_clear(sizes, leads, bights) and sizes.plies > 1 {
    gap = sizes.plies + 1
    along = sizes.cord.units * bights
    across = sizes.cord.units * (leads - 1)
    term_is_within_room(gap, along, sizes.girth(), 2 * sizes.span(), across * sizes.girth())
    term_is_within_room(gap, across, 2 * sizes.span(), sizes.girth(), along * 2 * sizes.span())
  }
}

// The span is on both sides of the test, but a wider one adds more to the room.
proof fn wider_span_is_clear(gap: Int, along: Int, across: Int, girth: Int, span: Int, wider: Int) {
  require 0 < span <= wider
  require gap * gap * ((along * span) * (along * span) + across * across)
    <= (girth * span) * (girth * span)

  claim gap * gap * ((along * wider) * (along * wider) + across * across)
    <= (girth * wider) * (girth * wider)

  // With the span's terms gathered on one side, it's plain that a wider one only helps.
  prove (gap * across) * (gap * across)
    <= (girth * girth - gap * gap * along * along) * (span * span)
}

proof fn smaller_gap_needs_less(smaller: Int, gap: Int, along: Int, across: Int) {
  require 2 <= smaller <= gap

  spec squares = along * along + across * across
  claim 3 * squares <= smaller * smaller * squares <= gap * gap * squares
}
