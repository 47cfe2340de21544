// How a knot of several plies is drawn.
part of picture

// The other plies have the colour of their pass.
const first_ply_colour = "#d9412b"

data SeveralPlies { layout: Layout, strand: Strand }

SeveralPlies is Weave {
  // The shade changes at right angles to the strands that cross the pass, so that each ply darkens
  // just where it dives.
  fn gradient(self, pass: Int) -> Html {
    last = F64(@layout.knot.leads)
    reach = 2.0 * @layout.x(last) * @strand.slant.sin()
    start_y = @row_y(0)
    end_y = start_y + reach * @strand.slant.cos()

    // The shade is even for this many steps from each end, which takes in the whole of the joint.
    even = (@strand.bight_depth() - start_y) / (2.0 * (@row_y(1) - start_y))
    stops = List.filled_by(
      @layout.knot.leads + 1,
      step => @layout.shade(pass, step, F64(step).clamp(even, last - even)),
    )
    """
      <linearGradient id="{shape_name(pass)}-shade" gradientUnits="userSpaceOnUse"
        x1="0" y1="{@layout.facing(pass, start_y)}" x2="{reach * @strand.slant.sin()}" y2="{@layout.facing(pass, end_y)}">
      {stops}
      </linearGradient>
      """
  }

  fn cords(self, pass: Int) -> Html {
    """
      <g stroke="{first_ply_colour}">{@ply(pass, 1)}</g>
      {List.filled_by(@strand.plies - 1, at => @ply(pass, at + 2))}
      """
  }

  fn over_cells(self, pass: Int) -> Text {
    var path = ""
    for step in 1..@layout.knot.leads {
      if @layout.knot.side(pass, step) == :under { continue }
      holes = @holes_round(step).map(((column, row)) => Point { column, row })
      var outline = List<(F64, F64)>()
      for at, from in holes {
        to = holes[(at + 1) % holes.size]
        outline.extend([@corner(from), @bend(from, to), @bend(to, from)])
      }

      outline.dedup()
      path.add("M{outline.map(((x, y)) => pair(x, @layout.facing(pass, y))).join(" L")} Z")
    }

    path
  }

  fn crossing_y(self, pass: Int, step: Int) -> F64 { @layout.facing(pass, @row_y(step)) }

  // The pins come out after the first ply.
  fn pin(self, _pass: Int, _x: Str) -> Html { "" }

  fn caption_note(self) -> Str { " Ply 1 is the red cord, nearest the top edge." }
}

fn SeveralPlies.ply(self, pass: Int, ply: Plies) -> Html {
  // An upward pass is a downward one upside down, so its plies are in the opposite order.
  course: Plies = if runs_down(pass) { ply } else { @strand.plies + 1 - ply }
  marks = twists_per_step(@strand.length() / F64(@layout.knot.leads)) * @layout.knot.leads
  var twists = ""
  for mark in 0..marks {
    place = @strand.place(course, @strand.length() * (F64(mark) + 0.5) / F64(marks))
    heading = if runs_down(pass) { place.heading } else { -place.heading }
    twists.add(twist(place.x, @layout.facing(pass, place.y), heading))
  }

  "<g>{cord(pass, @ply_line(pass, course), twists)}</g>"
}

fn SeveralPlies.ply_line(self, pass: Int, ply: Plies) -> Text {
  (straight_from, straight_to) = @strand.straight_part(ply)
  (start, end) = (@strand.place(ply, 0.0), @strand.place(ply, @strand.length()))
  (first, last) = (@strand.place(ply, straight_from), @strand.place(ply, straight_to))
  "M{@coordinates(pass, start)} {@arc(pass, start, first)} "
    + "L{@coordinates(pass, last)} {@arc(pass, last, end)}"
}

// The usual cubic curve for an arc. SVG's own arcs lose their precision at a shallow knot's radius.
fn SeveralPlies.arc(self, pass: Int, from: Place, to: Place) -> Text {
  chord = (to.x - from.x).hypot(to.y - from.y)
  arm = chord / (3.0 * ((to.heading - from.heading) / 4.0).cos().powi(2))
  "C" + [from.ahead(arm), to.ahead(-arm), to].map(place => @coordinates(pass, place)).join(" ")
}

fn SeveralPlies.coordinates(self, pass: Int, place: Place) -> Text {
  pair(place.x, @layout.facing(pass, place.y))
}

// The height of a row of crossings.
fn SeveralPlies.row_y(self, row: Int) -> F64 {
  @layout.height / 2.0 + @layout.x(F64(row) - F64(@layout.knot.leads) / 2.0) * @strand.slant.tan()
}

// The columns and rows of the holes at a cell's corners. They make a diamond, but neighbouring
// bights lap over each other, so a cell along an edge keeps its full width out to that edge.
fn SeveralPlies.holes_round(self, step: Int) -> List<(Int, Int)> {
  (back, on) = (step - 1, step + 1)
  if back == 0 {
    [(back, step), (back, back), (on, back), (on, step), (step, on)]
  } else if on == @layout.knot.leads {
    [(back, step), (step, back), (on, step), (on, on), (back, on)]
  } else {
    [(back, step), (step, back), (on, step), (step, on)]
  }
}

// Where the cells meet in a hole. A wide bight may cover the middle of its own, so there they meet
// on the floor of its eye.
fn SeveralPlies.corner(self, hole: Point) -> (F64, F64) {
  x = @layout.x(F64(hole.column))
  if hole.row == 0 { return (x, -thickness) }
  if hole.row == 1 { return (x, @strand.eye_floor(0.0)) }
  if hole.row == @layout.knot.leads - 1 { return (x, @layout.height - @strand.eye_floor(0.0)) }
  if hole.row == @layout.knot.leads { return (x, @layout.height + thickness) }
  (x, @row_y(hole.row))
}

// A cell's side follows the floor of an eye for as far as the bight laps it, and bends there
// towards the next hole. Any other side runs straight from its corner.
fn SeveralPlies.bend(self, from: Point, to: Point) -> (F64, F64) {
  leaves_top_eye = from.row == 1 and to.row == 2
  leaves_bottom_eye = from.row == @layout.knot.leads - 1 and to.row == @layout.knot.leads - 2
  if not leaves_top_eye and not leaves_bottom_eye { return @corner(from) }

  lap = @strand.lap()
  x = @layout.x(F64(from.column)) + lap * F64(to.column - from.column)
  (x, if leaves_top_eye { @strand.eye_floor(lap) } else { @layout.height - @strand.eye_floor(lap) })
}
