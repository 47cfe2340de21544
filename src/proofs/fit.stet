// The inequalities behind the claims about room.
part of fit

// Taking away leads or bights never makes a weave too tight.
pub proof fn fewer_strands_are_clear(
  sizes: Measurements,
  leads: Int,
  bights: Int,
  more_leads: Int,
  more_bights: Int,
) {
  require 1 <= leads <= more_leads, 0 <= bights <= more_bights
  require strands_are_clear(sizes, more_leads, more_bights)

  claim strands_are_clear(sizes, leads, bights) by { cases sizes.plies }

  squares_keep_order(bights, more_bights, sizes.cord.units * 2 * sizes.span())
  squares_keep_order(leads - 1, more_leads - 1, sizes.cord.units * sizes.girth())
}

// Nor does taking away plies, even though one ply has limits of its own.
pub proof fn fewer_plies_are_clear(sizes: Measurements, plies: Plies, leads: Int, bights: Int) {
  require plies < sizes.plies, strands_are_clear(sizes, leads, bights)

  claim strands_are_clear(Measurements { ..sizes, plies }, leads, bights)

  fewer = Measurements { ..sizes, plies }
  gap = sizes.plies + 1
  along = sizes.cord.units * bights * 2 * fewer.span()
  across = sizes.cord.units * (leads - 1) * sizes.girth()
  clear_strands_are_few(sizes, leads, bights)
  wider_span_is_clear(
    gap * gap,
    sizes.cord.units * bights * 2,
    across,
    sizes.girth() * 2,
    sizes.span(),
    fewer.span(),
  )
  smaller_gap_needs_less(plies + 1, gap, along, across)
}

// Nor does widening the band.
pub proof fn wider_band_is_clear(sizes: Measurements, width: Length, leads: Int, bights: Int) {
  require width >= sizes.width, strands_are_clear(sizes, leads, bights)

  claim strands_are_clear(Measurements { ..sizes, width }, leads, bights) by { cases sizes.plies }

  wider_span_is_clear(
    gap_squared(sizes.plies),
    sizes.cord.units * bights * 2,
    sizes.cord.units * (leads - 1) * sizes.girth(),
    sizes.girth() * 2,
    sizes.span(),
    Measurements { ..sizes, width }.span(),
  )
}

// Nor does changing to the thinnest cord, even though its way round the handle is shorter.
pub proof fn thinnest_cord_is_clear(sizes: Measurements, leads: Leads, bights: Bights) {
  require strands_are_clear(sizes, leads, bights)

  claim strands_are_clear(Measurements { ..sizes, cord: min_length }, leads, bights)

  thinnest = Measurements { ..sizes, cord: min_length }

  // Counted in thicknesses, the way round is no shorter, even once it's rounded down.
  prove sizes.girth() <= sizes.cord.units * thinnest.girth()
  more_thicknesses_are_clear(
    gap_squared(sizes.plies),
    sizes.cord.units,
    bights,
    leads - 1,
    sizes.girth(),
    2 * sizes.span(),
    thinnest.girth(),
    2 * thinnest.span(),
  )
}

proof fn squares_keep_order(small: Int, large: Int, factor: Int) {
  require 0 <= small <= large, factor >= 0

  claim (small * factor) * (small * factor) <= (large * factor) * (large * factor)
}

// If one term of the test were larger than the room, the test would fail.
proof fn term_is_within_room(gap: Int, term: Int, room: Int, factor: Int, other: Int) {
  require room > 0, factor > 0
  require gap * gap * ((term * factor) * (term * factor) + other * other)
    <= (room * factor) * (room * factor)

  claim gap * term <= room
}

proof fn clear_strands_are_few(sizes: Measurements, leads: Int, bights: Int) {
  claim if strands_are_clear(sizes, leads, bights) {
    (sizes.plies + 1) * (sizes.cord.units * bights) <= sizes.girth()
      and (sizes.plies + 1) * (sizes.cord.units * (leads - 1)) <= 2 * sizes.span()
  }

  claim if strands_are_clear(sizes, leads, bights) {
    2 * sizes.cord.units * bights <= sizes.girth()
      and sizes.cord.units * (leads - 1) <= sizes.span()
  }

  if strands_are_clear(sizes, leads, bights) and sizes.plies > 1 {
    gap = sizes.plies + 1
    along = sizes.cord.units * bights
    across = sizes.cord.units * (leads - 1)
    term_is_within_room(gap, along, sizes.girth(), 2 * sizes.span(), across * sizes.girth())
    term_is_within_room(gap, across, 2 * sizes.span(), sizes.girth(), along * 2 * sizes.span())
  }
}

// The span is on both sides of the test, but a wider one adds more to the room.
proof fn wider_span_is_clear(
  factor: Int,
  along: Int,
  across: Int,
  girth: Int,
  span: Int,
  wider: Int,
) {
  require factor >= 0, 0 < span <= wider
  require factor * ((along * span) * (along * span) + across * across)
    <= (girth * span) * (girth * span)

  claim factor * ((along * wider) * (along * wider) + across * across)
    <= (girth * wider) * (girth * wider)

  // With the span's terms gathered on one side, it's plain that a wider one only helps.
  prove factor * (across * across) <= (girth * girth - factor * along * along) * (span * span)
}

spec fn gap_squared(plies: Plies) -> Int {
  if plies == 1 { 3 } else { (plies + 1) * (plies + 1) }
}

// The test only depends on how many thicknesses long and high the weave is, and more of either
// helps. The new sizes are for a cord that's one unit thick.
proof fn more_thicknesses_are_clear(
  factor: Int,
  cord: Int,
  bights: Int,
  rows: Int,
  girth: Int,
  height: Int,
  new_girth: Int,
  new_height: Int,
) {
  require factor >= 0, cord > 0, 0 < girth <= cord * new_girth, 0 < height <= cord * new_height
  require factor * (squared(cord * bights * height) + squared(cord * rows * girth))
    <= squared(girth * height)

  claim factor * (squared(bights * new_height) + squared(rows * new_girth))
    <= squared(new_girth * new_height)

  // The girth has the same place in the test as the span, so one lemma stretches both.
  higher = cord * new_height
  wider_span_is_clear(factor, cord * bights, cord * rows * girth, girth, height, higher)
  wider_span_is_clear(factor, cord * rows, cord * bights * higher, higher, girth, cord * new_girth)
  scale_cancels(
    squared(cord * cord),
    factor * (squared(bights * new_height) + squared(rows * new_girth)),
    squared(new_girth * new_height),
  )
}

spec fn squared(term: Int) -> Int { term * term }

proof fn scale_cancels(scale: Int, small: Int, large: Int) {
  require scale > 0, scale * small <= scale * large

  claim small <= large
}

proof fn smaller_gap_needs_less(smaller: Int, gap: Int, along: Int, across: Int) {
  require 2 <= smaller <= gap

  spec squares = along * along + across * across
  claim 3 * squares <= smaller * smaller * squares <= gap * gap * squares
}
