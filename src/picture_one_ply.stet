// How a knot of one ply is drawn.
part of picture

const pin_radius = 4.0

data OnePly { layout: Layout }

OnePly is Weave {
  fn gradient(self, pass: Int) -> Html {
    leads = @layout.knot.leads
    """
      <linearGradient id="{shape_name(pass)}-shade" gradientUnits="userSpaceOnUse" x2="{@layout.x(F64(leads))}">
      {List.filled_by(leads + 1, step => @layout.shade(pass, step, F64(step)))}
      </linearGradient>
      """
  }

  fn cords(self, pass: Int) -> Html { cord(pass, @centre_line(pass), @twists(pass)) }

  // Each cell is a diamond.
  fn over_cells(self, pass: Int) -> Text {
    var path = ""
    for step in 1..@layout.knot.leads {
      if @layout.knot.side(pass, step) == :under { continue }
      (x, y) = (@layout.x(F64(step)), @y(pass, F64(step)))
      path.add("M{pair(x - @layout.x(1.0), y)} L{pair(x, y - @row_gap())} ")
      path.add("L{pair(x + @layout.x(1.0), y)} L{pair(x, y + @row_gap())} Z")
    }

    path
  }

  fn crossing_y(self, pass: Int, step: Int) -> F64 { @y(pass, F64(step)) }

  fn pin(self, pass: Int, x: Str) -> Html {
    y = @layout.facing(pass, @pin_inset())
    """
      <circle cx="{x}" cy="{number(y)}" r="{pin_radius}" fill="#d9412b" stroke="#faf6ec"/>

      """
  }

  fn caption_note(self) -> Str { "" }
}

fn OnePly.row_gap(self) -> F64 { @layout.height / F64(@layout.knot.leads - 1) }

// The height of a pass after some steps. It's straight between its first and last crossings, and
// levels off in a parabola to go round each pin.
fn OnePly.y(self, pass: Int, steps: F64) -> F64 {
  steps_left = F64(@layout.knot.leads) - steps
  travelled = if steps < 1.0 {
    @row_gap() * steps * steps / 2.0
  } else if steps_left < 1.0 {
    @layout.height - @row_gap() * steps_left * steps_left / 2.0
  } else {
    @row_gap() * (steps - 0.5)
  }

  @layout.facing(pass, travelled)
}

fn OnePly.centre_line(self, pass: Int) -> Text {
  last = F64(@layout.knot.leads)
  start_y = @y(pass, 0.0)
  end_y = @y(pass, last)
  "M{pair(0.0, start_y)} Q{pair(@layout.x(0.5), start_y)} {pair(@layout.x(1.0), @y(pass, 1.0))} "
    + "L{pair(@layout.x(last - 1.0), @y(pass, last - 1.0))} "
    + "Q{pair(@layout.x(last - 0.5), end_y)} {pair(@layout.x(last), end_y)}"
}

// Slanting marks along a pass, like the lay of a rope.
fn OnePly.twists(self, pass: Int) -> Text {
  per_step = twists_per_step(@layout.x(1.0).hypot(@row_gap()))
  var path = ""
  for mark in 0..per_step * @layout.knot.leads {
    steps = (F64(mark) + 0.5) / F64(per_step)
    y = @y(pass, steps)
    path.add(twist(@layout.x(steps), y, (@y(pass, steps + 0.001) - y).atan2(@layout.x(0.001))))
  }

  path
}

// How far a pin is from the tip of its bight. If the parabola bends more sharply there than cord
// round a pin would, the pin rests further in, where it touches both legs.
fn OnePly.pin_inset(self) -> F64 {
  reach = thickness / 2.0 + pin_radius
  tip_radius = @layout.x(1.0).powi(2) / @row_gap()
  if tip_radius >= reach { reach } else { (reach.powi(2) / tip_radius + tip_radius) / 2.0 }
}
