// Where the plies of a finished strand lie on the unrolled band.
//
// A pass leaves the tip of its bight in an arc, runs straight, and levels off in another arc. The
// plies' arcs share a centre, so they stay a thickness apart at any slant. One ply's parabola won't
// do for that: in a steep knot it turns too sharply for the inner plies to follow.
//
// This is the first pass, and the origin is the middle of ply 1 at T1, with y downward.
import ./fit { Measurements, Plies }
import ./knot { Knot }

pub type Strand {
  pub readonly plies: Plies,
  pub readonly slant: F64,  // The angle of the straight part, in radians from level.
  thickness: F64,
  step: F64,  // Half a pin space.

  // These are all measured along the middle of the strand.
  along: F64,
  across: F64,
  radius: F64,
  straight: F64,
}

// A place on the middle of a cord, and the angle at which the cord runs there.
pub data Place { x: F64, y: F64, heading: F64 }

// The lengths are scaled so that the cord has this thickness. The knot has to have room.
pub fn Strand.new(sizes: Measurements, knot: Knot, thickness: F64) -> Strand {
  scale = thickness / F64(sizes.cord.units)
  step = F64(sizes.girth()) * scale / F64(2 * knot.bights)
  along = step * F64(knot.leads)
  across = F64(sizes.span()) * scale

  // The arcs give the slant at which room was measured, unless the inner ply would then fold over
  // itself. Wider arcs make the straight part steeper, which takes parallel strands further apart.
  measured_slant = (across / F64(knot.leads - 1)).atan2(step)
  radius = max(step / 2.0 / (measured_slant / 2.0).tan(), F64(sizes.plies) * thickness / 2.0)
  straight = (along * along + across * (across - 4.0 * radius)).sqrt()
  slant = 2.0 * across.atan2(along + straight)
  Strand { plies: sizes.plies, slant, thickness, step, along, across, radius, straight }
}

// Every ply is this long, since what it gains outside one bight it loses inside the other.
pub fn Strand.length(self) -> F64 { 2.0 * @radius * @slant + @straight }

// The radius of a ply's arc at the top edge, and at the bottom.
fn Strand.radii(self, ply: Plies) -> (F64, F64) {
  below_middle = (F64(ply) - F64(@plies + 1) / 2.0) * @thickness
  (@radius - below_middle, @radius + below_middle)
}

// How far along a ply its straight part begins and ends.
pub fn Strand.straight_part(self, ply: Plies) -> (F64, F64) {
  (top_radius, _) = @radii(ply)
  (top_radius * @slant, top_radius * @slant + @straight)
}

// Where a ply is at some distance along it, from 0 to `length`.
pub fn Strand.place(self, ply: Plies, distance: F64) -> Place {
  (top_radius, bottom_radius) = @radii(ply)
  (straight_from, straight_to) = @straight_part(ply)
  top = F64(ply - 1) * @thickness
  if distance > straight_to {
    from_end = round_arc(bottom_radius, @length() - distance)
    return Place { ..from_end, x: @along - from_end.x, y: top + @across - from_end.y }
  }

  on_arc = min(distance, straight_from)
  from_start = round_arc(top_radius, on_arc)
  Place { ..from_start, y: top + from_start.y }.ahead(distance - on_arc)
}

// The height of the strand's lower side at some x, short of its bottom arc.
fn Strand.lower_side(self, x: F64) -> F64 {
  radius = @radius - F64(@plies) * @thickness / 2.0
  on_arc = min(x, radius * @slant.sin())
  sag = radius - (radius * radius - on_arc * on_arc).sqrt()
  @bight_depth() + sag + (x - on_arc) * @slant.tan()
}

// The height of the inside of the top bight, at its tip.
pub fn Strand.bight_depth(self) -> F64 { (F64(@plies) - 0.5) * @thickness }

// The height of the floor of the top bight's eye, up to a step either side of its tip. That floor
// is the upper side of the two strands that cross below the bight.
pub fn Strand.eye_floor(self, x: F64) -> F64 {
  // A pass looks the same after half a turn, which takes its lower side to its upper.
  @across + F64(@plies - 1) * @thickness - @lower_side(@along - 2.0 * @step - x)
}

// How far either side of its tip a bight laps the floor of its eye. That's 0 unless the knot is
// shallow and crowded, with four or five plies.
pub fn Strand.lap(self) -> F64 {
  var lapped = 0.0, clear = @step / 2.0
  for _ in 0..30 {
    x = (lapped + clear) / 2.0
    if @lower_side(x) > @eye_floor(x) { lapped = x } else { clear = x }
  }

  lapped
}

// Goes some distance round an arc that starts level at the origin.
fn round_arc(radius: F64, distance: F64) -> Place {
  heading = distance / radius
  Place { x: radius * heading.sin(), y: 2.0 * radius * (heading / 2.0).sin().powi(2), heading }
}

pub fn Place.ahead(self, distance: F64) -> Place {
  Place { ..self, x: @x + distance * @heading.cos(), y: @y + distance * @heading.sin() }
}
