// The shape of a pass that has several plies.
part of picture

// The other plies have the colour of their pass.
const first_ply_colour = "#d9412b"
const first_ply_caption = "Ply 1 is the red cord, nearest the top edge."

fn Layout.plied_shape(self, strand: Strand, pass: Int) -> Html {
  name = shape_name(pass)
  """
    {@plied_gradient(strand, pass)}
    <g id="{name}-whole" fill="none">
    <g stroke="{first_ply_colour}">{@ply(strand, pass, 1)}</g>
    {List.filled_by(strand.plies - 1, at => @ply(strand, pass, at + 2))}
    </g>
    <clipPath id="{name}-cells"><path d="{@plied_cells(strand, pass)}"/></clipPath>
    <g id="{name}-overs" clip-path="url(#{name}-cells)"><use href="#{name}-whole"/></g>
    """
}

// The shade changes at right angles to the strands that cross the pass, so that each ply darkens
// just where it dives.
fn Layout.plied_gradient(self, strand: Strand, pass: Int) -> Html {
  last = F64(@knot.leads)
  reach = 2.0 * @x(last) * strand.slant.sin()
  start_y = @plied_row(strand, 0)
  end_y = start_y + reach * strand.slant.cos()

  // The shade is even for this many steps from each end, which takes in the whole of the joint.
  even = (strand.bight_depth() - start_y) / (2.0 * (@plied_row(strand, 1) - start_y))
  stops =
    List.filled_by(@knot.leads + 1, step => @shade(pass, step, F64(step).clamp(even, last - even)))
  """
    <linearGradient id="{shape_name(pass)}-shade" gradientUnits="userSpaceOnUse"
      x1="0" y1="{@facing(pass, start_y)}" x2="{reach * strand.slant.sin()}" y2="{@facing(pass, end_y)}">
    {stops}
    </linearGradient>
    """
}

fn Layout.ply(self, strand: Strand, pass: Int, ply: Plies) -> Html {
  // An upward pass is a downward one upside down, so its plies are in the opposite order.
  course: Plies = if runs_down(pass) { ply } else { strand.plies + 1 - ply }
  marks = twists_per_step(strand.length() / F64(@knot.leads)) * @knot.leads
  var twists = ""
  for mark in 0..marks {
    place = strand.place(course, strand.length() * (F64(mark) + 0.5) / F64(marks))
    heading = if runs_down(pass) { place.heading } else { -place.heading }
    twists.add(twist(place.x, @facing(pass, place.y), heading))
  }

  "<g>{cord(pass, @ply_line(strand, pass, course), twists)}</g>"
}

fn Layout.ply_line(self, strand: Strand, pass: Int, ply: Plies) -> Text {
  (straight_from, straight_to) = strand.straight_part(ply)
  (start, end) = (strand.place(ply, 0.0), strand.place(ply, strand.length()))
  (first, last) = (strand.place(ply, straight_from), strand.place(ply, straight_to))
  "M{@coordinates(pass, start)} {@arc(pass, start, first)} "
    + "L{@coordinates(pass, last)} {@arc(pass, last, end)}"
}

// The usual cubic curve for an arc. SVG's own arcs lose their precision at a shallow knot's radius.
fn Layout.arc(self, pass: Int, from: Place, to: Place) -> Text {
  chord = (to.x - from.x).hypot(to.y - from.y)
  arm = chord / (3.0 * ((to.heading - from.heading) / 4.0).cos().powi(2))
  "C" + [from.ahead(arm), to.ahead(-arm), to].map(place => @coordinates(pass, place)).join(" ")
}

fn Layout.coordinates(self, pass: Int, place: Place) -> Text {
  pair(place.x, @facing(pass, place.y))
}

// The height of a row of crossings.
fn Layout.plied_row(self, strand: Strand, row: Int) -> F64 {
  @height / 2.0 + @x(F64(row) - F64(@knot.leads) / 2.0) * strand.slant.tan()
}

// A cell round each crossing where the pass is on top. As for one ply, the cells tile the band.
fn Layout.plied_cells(self, strand: Strand, pass: Int) -> Text {
  var path = ""
  for step in 1..@knot.leads {
    if @knot.side(pass, step) == :under { continue }
    holes = @holes_round(step).map(((column, row)) => Point { column, row })
    var outline = List<(F64, F64)>()
    for at, from in holes {
      to = holes[(at + 1) % holes.size]
      outline.extend([@corner(strand, from), @bend(strand, from, to), @bend(strand, to, from)])
    }

    outline.dedup()
    path.add("M{outline.map(((x, y)) => pair(x, @facing(pass, y))).join(" L")} Z")
  }

  path
}

// The columns and rows of the holes at a cell's corners. They make a diamond, but neighbouring
// bights lap over each other, so a cell along an edge keeps its full width out to that edge.
fn Layout.holes_round(self, step: Int) -> List<(Int, Int)> {
  (back, on) = (step - 1, step + 1)
  if back == 0 {
    [(back, step), (back, back), (on, back), (on, step), (step, on)]
  } else if on == @knot.leads {
    [(back, step), (step, back), (on, step), (on, on), (back, on)]
  } else {
    [(back, step), (step, back), (on, step), (step, on)]
  }
}

// Where the cells meet in a hole. A wide bight may cover the middle of its own, so there they meet
// on the floor of its eye.
fn Layout.corner(self, strand: Strand, hole: Point) -> (F64, F64) {
  x = @x(F64(hole.column))
  if hole.row == 0 { return (x, -thickness) }
  if hole.row == 1 { return (x, strand.eye_floor(0.0)) }
  if hole.row == @knot.leads - 1 { return (x, @height - strand.eye_floor(0.0)) }
  if hole.row == @knot.leads { return (x, @height + thickness) }
  (x, @plied_row(strand, hole.row))
}

// A cell's side follows the floor of an eye for as far as the bight laps it, and bends there
// towards the next hole. Any other side runs straight from its corner.
fn Layout.bend(self, strand: Strand, from: Point, to: Point) -> (F64, F64) {
  leaves_top_eye = from.row == 1 and to.row == 2
  leaves_bottom_eye = from.row == @knot.leads - 1 and to.row == @knot.leads - 2
  if not leaves_top_eye and not leaves_bottom_eye { return @corner(strand, from) }

  lap = strand.lap()
  x = @x(F64(from.column)) + lap * F64(to.column - from.column)
  (x, if leaves_top_eye { strand.eye_floor(lap) } else { @height - strand.eye_floor(lap) })
}
