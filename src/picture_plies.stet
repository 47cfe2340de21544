// The shape of a pass that has several plies.
part of picture

// The other plies have the colour of their pass.
const first_ply_colour = "#d9412b"
const first_ply_caption = "Ply 1 is the red cord, nearest the top edge."

fn Layout.plied_shape(self, strand: Strand, pass: Int) -> Html {
  name = shape_name(pass)
  """
    {@plied_gradient(strand, pass)}
    <g id="{name}-whole" fill="none">
    <g stroke="{first_ply_colour}">{@ply(strand, pass, 1)}</g>
    {List.filled_by(strand.plies - 1, at => @ply(strand, pass, at + 2))}
    </g>
    <clipPath id="{name}-under-cells"><path d="{@plied_cells(strand, pass, :under)}"/></clipPath>
    <g id="{name}-unders" clip-path="url(#{name}-under-cells)"><use href="#{name}-whole"/></g>
    <clipPath id="{name}-cells"><path d="{@plied_cells(strand, pass, :over)}"/></clipPath>
    <g id="{name}-overs" clip-path="url(#{name}-cells)"><use href="#{name}-whole"/></g>
    """
}

// The shade changes at right angles to the strands that cross the pass, so that each ply darkens
// just where it dives.
fn Layout.plied_gradient(self, strand: Strand, pass: Int) -> Html {
  last = F64(@knot.leads)
  reach = 2.0 * @x(last) * strand.slant.sin()
  start_y = @plied_row(strand, 0)
  end_y = start_y + reach * strand.slant.cos()

  // The shade is even for this many steps from each end, which takes in the whole of the joint.
  even = (bight_depth(strand) - start_y) / (2.0 * (@plied_row(strand, 1) - start_y))
  stops =
    List.filled_by(@knot.leads + 1, step => @shade(pass, step, F64(step).clamp(even, last - even)))
  """
    <linearGradient id="{shape_name(pass)}-shade" gradientUnits="userSpaceOnUse"
      x1="0" y1="{@facing(pass, start_y)}" x2="{reach * strand.slant.sin()}" y2="{@facing(pass, end_y)}">
    {stops}
    </linearGradient>
    """
}

fn Layout.ply(self, strand: Strand, pass: Int, ply: Plies) -> Html {
  // An upward pass is a downward one upside down, so its plies are in the opposite order.
  course: Plies = if runs_down(pass) { ply } else { strand.plies + 1 - ply }
  marks = twists_per_step(strand.length() / F64(@knot.leads)) * @knot.leads
  var twists = ""
  for mark in 0..marks {
    place = strand.place(course, strand.length() * (F64(mark) + 0.5) / F64(marks))
    heading = if runs_down(pass) { place.heading } else { -place.heading }
    twists.add(twist(place.x, @facing(pass, place.y), heading))
  }

  "<g>{cord(pass, @ply_line(strand, pass, course), twists)}</g>"
}

fn Layout.ply_line(self, strand: Strand, pass: Int, ply: Plies) -> Text {
  (straight_from, straight_to) = strand.straight_part(ply)
  (start, end) = (strand.place(ply, 0.0), strand.place(ply, strand.length()))
  (first, last) = (strand.place(ply, straight_from), strand.place(ply, straight_to))
  "M{@coordinates(pass, start)} {@arc(pass, start, first)} "
    + "L{@coordinates(pass, last)} {@arc(pass, last, end)}"
}

// The usual cubic curve for an arc. SVG's own arcs lose their precision at a shallow knot's radius.
fn Layout.arc(self, pass: Int, from: Place, to: Place) -> Text {
  chord = (to.x - from.x).hypot(to.y - from.y)
  arm = chord / (3.0 * ((to.heading - from.heading) / 4.0).cos().powi(2))
  "C" + [from.ahead(arm), to.ahead(-arm), to].map(place => @coordinates(pass, place)).join(" ")
}

fn Layout.coordinates(self, pass: Int, place: Place) -> Text {
  pair(place.x, @facing(pass, place.y))
}

// The height of a row of crossings.
fn Layout.plied_row(self, strand: Strand, row: Int) -> F64 {
  @height / 2.0 + @x(F64(row) - F64(@knot.leads) / 2.0) * strand.slant.tan()
}

// The height of the inside of a bight at the top edge.
fn bight_depth(strand: Strand) -> F64 { (F64(strand.plies) - 0.5) * thickness }

// The height of the bottom corner of a top bight's eye, where the strands of the next crossing
// meet.
fn Layout.eye(self, strand: Strand) -> F64 {
  @plied_row(strand, 2) - F64(strand.plies) * thickness / 2.0 / strand.slant.cos()
}

// The height at which cells meet, in the holes of a row. A wide bight may cover the middle of its
// hole, so there they meet in the corner of its eye.
fn Layout.hole(self, strand: Strand, row: Int) -> F64 {
  if row == 0 { return -thickness }
  if row == 1 { return @eye(strand) }
  if row == @knot.leads - 1 { return @height - @eye(strand) }
  if row == @knot.leads { return @height + thickness }
  @plied_row(strand, row)
}

// The cells of the crossings where the pass is on that side.
fn Layout.plied_cells(self, strand: Strand, pass: Int, side: Side) -> Text {
  var path = ""
  for step in 1..@knot.leads {
    if @knot.side(pass, step) != side { continue }
    outline = @cell_corners(step)
      .map(((column, row)) => pair(@x(F64(column)), @facing(pass, @hole(strand, row))))
    path.add("M{outline.join(" L")} Z")
  }

  path
}

// A diamond round a crossing, as columns and rows. Neighbouring bights lap over each other, so a
// cell along an edge keeps its full width out to that edge.
fn Layout.cell_corners(self, step: Int) -> List<(Int, Int)> {
  (back, on) = (step - 1, step + 1)
  if back == 0 {
    [(back, step), (back, back), (on, back), (on, step), (step, on)]
  } else if on == @knot.leads {
    [(back, step), (step, back), (on, step), (on, on), (back, on)]
  } else {
    [(back, step), (step, back), (on, step), (step, on)]
  }
}
