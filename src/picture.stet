// The knot as an SVG, cut just left of pin T1 and laid flat.
//
// All the passes that run one way have the same shape, so each shape is defined once. Every pass is
// drawn whole, and then again in just the cells where it lies on top.
part picture_one_ply, picture_plies

import markup
import ./fit { Measurements, Plies }
import ./knot { Knot, Point, runs_down }
import ./sheet
import ./strand { Place, Strand }

// The picture is scaled so that the cord is always this thick, which leaves room for the labels.
const thickness = 26.0

const side_margin = 40.0
const top_margin = 125.0
const caption_width = 480.0

// These are measured to the baselines of the caption. The pins' names go in the gap above it.
const gap_above_caption = 72.0
const caption_line_gap = 18.0
const gap_below_caption = 15.0

// A twist is drawn at about this interval, unless a step is so long that they couldn't be seen.
const twist_gap = 11.0
const max_twists_per_step = 100

// The origin is the middle of the cord above T1. `width` is the band's, and `height` reaches the
// middle of the lowest cord.
data Layout { knot: Knot, width: F64, height: F64 }

// All that's drawn one way for one ply, and another way for several.
trait Weave {
  // The shading along a pass, which `cord` refers to.
  gradient(self, pass: Int) -> Html

  cords(self, pass: Int) -> Html

  // A path with a cell round each crossing where the pass is on top. The cells of all the crossings
  // tile the band, so each holds the whole of its own overlap and none of another's, at any slant.
  over_cells(self, pass: Int) -> Text

  crossing_y(self, pass: Int, step: Int) -> F64

  // The pin inside the bight where a pass starts, if pins are shown.
  pin(self, pass: Int, x: Str) -> Html

  // This is added to the end of a line of the caption.
  caption_note(self) -> Str
}

pub fn draw(sizes: Measurements, knot: Knot) -> Text {
  scale = thickness / F64(sizes.cord.units)
  layout = Layout {
    knot,
    width: F64(sizes.girth()) * scale,
    height: F64(sizes.width.units - sizes.cord.units) * scale,
  }

  if sizes.plies == 1 {
    page(sizes, layout, OnePly { layout })
  } else {
    page(sizes, layout, SeveralPlies { layout, strand: Strand.new(sizes, knot, thickness) })
  }
}

fn page(sizes: Measurements, layout: Layout, weave: any Weave) -> Text {
  caption: List<Html> = [
    "Start at T1 and work to the right. Each pass is numbered near its start.",
    "The right edge joins the left.{weave.caption_note()}",
    "Not a template: set the pins by the sheet's distances.",
  ]

  knot = layout.knot
  left = layout.x(-0.5)
  middle = left + layout.width / 2.0
  page_width = max(layout.width, caption_width) + 2.0 * side_margin
  bottom_margin = caption_baseline(caption.size - 1) + gap_below_caption
  page_height = top_margin + layout.height + bottom_margin
  page_left = middle - page_width / 2.0
  title = sheet.title(knot, sizes.plies)
  svg: Html = """
    <svg xmlns="http://www.w3.org/2000/svg"
      viewBox="{pair(page_left, -top_margin)} {pair(page_width, page_height)}"
      font-family="sans-serif" font-size="13" text-anchor="middle" fill="#33291f">
    <title>{title}</title>
    <defs>
    <rect id="handle" x="{number(left)}" y="{-thickness}"
      width="{number(layout.width)}" height="{number(layout.height + 2.0 * thickness)}"/>
    <clipPath id="band"><use href="#handle"/></clipPath>
    {layout.shape(weave, 0)}
    {layout.shape(weave, 1)}
    </defs>
    <rect x="{number(page_left)}" y="{-top_margin}"
      width="{number(page_width)}" height="{number(page_height)}" fill="#faf6ec"/>
    <use href="#handle" fill="#4a3526"/>
    <g id="cord" clip-path="url(#band)">
    {layout.layer("whole")}{layout.layer("overs")}</g>
    <g id="pins">
    {List.filled_by(knot.passes(), pass => layout.start_pin(weave, pass))}</g>
    <g id="numbers" font-size="11" font-weight="bold">
    {List.filled_by(knot.passes(), pass => layout.pass_number(weave, pass))}</g>
    <g transform="translate({number(middle)})">
    <text y="-88" font-size="22" font-weight="bold">{title}</text>
    <text y="-66">{sheet.subtitle(sizes)}</text>
    {List.filled_by(caption.size, line => layout.caption_line(line, caption[line]))}</g>
    </svg>

    """
  svg.xml()
}

fn Layout.x(self, column: F64) -> F64 { column * @width / F64(2 * @knot.bights) }

// The height at some distance across the band from the edge where a pass starts.
fn Layout.facing(self, pass: Int, travelled: F64) -> F64 {
  if runs_down(pass) { travelled } else { @height - travelled }
}

fn shape_name(pass: Int) -> Literal {
  if runs_down(pass) { "down" } else { "up" }
}

// Defines the shape of the passes that run the same way as this one, starting at column 0.
fn Layout.shape(self, weave: any Weave, pass: Int) -> Html {
  name = shape_name(pass)
  """
    {weave.gradient(pass)}
    <g id="{name}-whole" fill="none">
    {weave.cords(pass)}
    </g>
    <clipPath id="{name}-cells"><path d="{weave.over_cells(pass)}"/></clipPath>
    <g id="{name}-overs" clip-path="url(#{name}-cells)"><use href="#{name}-whole"/></g>
    """
}

fn cord(pass: Int, line: Str, twists: Str) -> Html {
  """
    <path d="{line}" stroke="#21160d" stroke-width="{thickness}"/>
    <path d="{line}" stroke-width="{thickness - 3.0}"/>
    <path d="{line}" stroke="#fff" stroke-opacity="0.2" stroke-width="{thickness / 2.0}"/>
    <path d="{twists}" stroke="#21160d" stroke-opacity="0.35" stroke-width="1.3"/>
    <path d="{line}" stroke="url(#{shape_name(pass)}-shade)" stroke-width="{thickness}"/>
    """
}

// The cord darkens where it dives. Both passes at a pin have the same shade, so no joint shows.
fn Layout.shade(self, pass: Int, step: Int, steps_along: F64) -> Html {
  is_at_pin = step == 0 or step == @knot.leads
  darkness = if is_at_pin { 0.05 } else if @knot.side(pass, step) == :over { 0.0 } else { 0.5 }
  """
    <stop offset="{steps_along / F64(@knot.leads)}" stop-opacity="{darkness}"/>
    """
}

fn twists_per_step(length: F64) -> Int {
  (length / twist_gap).to_int_clamped(1, max_twists_per_step)
}

fn twist(x: F64, y: F64, heading: F64) -> Text {
  slant = 55.0.to_radians()
  reach = (thickness / 2.0 - 1.5) / slant.sin()
  (dx, dy) = (reach * (heading + slant).cos(), reach * (heading + slant).sin())
  "M{pair(x - dx, y - dy)} L{pair(x + dx, y + dy)} "
}

fn Layout.first_over(self, pass: Int) -> Int {
  if @knot.side(pass, 1) == :over { 1 } else { 2 }
}

// Places one part of every pass. A pass that runs off the right is placed again one turn to the
// left.
fn Layout.layer(self, part_name: Literal) -> List<Html> {
  columns = 2 * @knot.bights
  var placed = List<Html>()
  for pass in 0..@knot.passes() {
    var column = @knot.point(pass, 0).column
    if column == 0 { column = columns }  // The side of the first pass may show beyond the cut.
    while column + @knot.leads >= -1 {
      placed.push("""
        <use href="#{shape_name(pass)}-{part_name}" x="{number(@x(F64(column)))}" stroke="{@colour(pass)}"/>

        """)
      column -= columns
    }
  }

  placed
}

// The pin where a pass starts, with its name in the margin.
fn Layout.start_pin(self, weave: any Weave, pass: Int) -> Html {
  pin = @knot.start_pin(pass)
  x = number(@x(F64(@knot.point(pass, 0).column)))
  name_y = match pin.edge {
    :top => -thickness - 8.0
    :bottom => @height + thickness + 17.0
  }

  """
    {weave.pin(pass, x)}<text x="{x}" y="{number(name_y)}">{sheet.pin_name(pin)}</text>

    """
}

// A pass's number goes on the first crossing where it's on top.
fn Layout.pass_number(self, weave: any Weave, pass: Int) -> Html {
  step = @first_over(pass)
  x = number(@x(F64(@knot.point(pass, step).column)))
  y = weave.crossing_y(pass, step)
  """
    <circle cx="{x}" cy="{number(y)}" r="10" fill="#faf6ec" fill-opacity="0.9"/>
    <text x="{x}" y="{number(y)}" dy="4">{pass + 1}</text>

    """
}

// How far below the layout's height a line of the caption is. Lines count from 0.
fn caption_baseline(line: Int) -> F64 { gap_above_caption + F64(line) * caption_line_gap }

fn Layout.caption_line(self, line: Int, words: Html) -> Html {
  """
    <text y="{number(@height + caption_baseline(line))}">{words}</text>

    """
}

// The cord fades from straw at its start, through sea green, to blue at its end.
fn Layout.colour(self, pass: Int) -> Text {
  along = F64(pass) / F64(@knot.passes() - 1)
  "rgb({blend(250.0, 70.0, along)},{blend(210.0, 165.0, along)},{blend(130.0, 205.0, along)})"
}

fn blend(from: F64, to: F64, share: F64) -> F64 { (from + (to - from) * share).round() }

fn number(value: F64) -> Text { value.to_fixed(2).without_trailing_zeros() }

fn pair(x: F64, y: F64) -> Text { "{number(x)} {number(y)}" }
