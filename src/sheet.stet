// The tying instructions, as text.
import math { pi }
import ./cut
import ./fit { Measurements, Plies, millimetres }
import ./knot { Knot, Pin }
import ./tucks

pub fn title(knot: Knot, plies: Plies) -> Text {
  name = "Turk's head: {knot.leads} leads, {knot.bights} bights"
  if plies == 1 { name } else { "{name}, {plies} plies" }
}

pub fn subtitle(sizes: Measurements) -> Text {
  "Handle {sizes.diameter.text().without_trailing_zeros()} mm, "
    + "band {sizes.width.text().without_trailing_zeros()} mm, "
    + "cord {sizes.cord.text().without_trailing_zeros()} mm"
}

pub fn pin_name(pin: Pin) -> Text {
  match pin.edge {
    :top => "T{pin.number}"
    :bottom => "B{pin.number}"
  }
}

// Gives `print` a line at a time, so that a large knot is never held in memory.
pub fn write<E>(sizes: Measurements, knot: Knot, print: fn(Str) fails E) {
  print(preface(sizes, knot))
  for pass in 0..knot.passes() { print(pass_line(knot, pass)) }
  print("\nThe ends meet at T1. {finish(sizes.plies)}")
}

fn finish(plies: Plies) -> Text {
  if plies == 1 {
    return "Pull the pins, work out the slack, and hide the ends."
  }

  var text = "That is ply 1. Pull the pins, and go on with the same end.\n\n"
  for ply in 2..=plies {
    text.add("Ply {ply}  follow ply {ply - 1} round to T1, ")
    text.add("just below it, over and under the same strands\n")
  }

  text + "\nWork out the slack, and hide the ends."
}

fn preface(sizes: Measurements, knot: Knot) -> Text {
  length = cut.metres(sizes, knot.leads, knot.bights)
  alignment = if knot.leads % 2 == 0 { "straight below T1" } else { "midway between T1 and T2" }
  """
    {title(knot, sizes.plies)}
    {subtitle(sizes)}
    {knot.passes()} passes, {knot.crossings()} crossings
    Cut about {cut.text(length)} of cord, which allows for slack and two tails.

    Set two rings of {knot.bights} pins, {ring_gap(sizes)} mm apart, with a pin every {pin_gap(sizes, knot)} mm.
    Hold the handle upright, and number the pins from left to right:
    T1 to T{knot.bights} at the top, and B1 to B{knot.bights} at the bottom. B1 is {alignment}.

    Make one end fast at T1. Each pass slants right by {travel(knot)},
    and then goes round the outside of its pin. Count only cord that is already
    laid: "under 2" means under the next two strands that you meet.

    """
}

// The first ply goes round the outside of the pins, and the others lie below it. So there's one
// thickness above the top ring, and one for each ply below the bottom ring.
fn ring_gap(sizes: Measurements) -> Text {
  gap = millimetres(sizes.width.units - (sizes.plies + 1) * sizes.cord.units)
  distance(gap, gap / 4.0)
}

// The sailor steps this off once for each pin, and all its rounding error ends up in the last gap.
// Together, the steps may be out by a tenth of the cord's thickness.
fn pin_gap(sizes: Measurements, knot: Knot) -> Text {
  pins = F64(knot.bights)
  gap = pi * millimetres(sizes.diameter.units) / pins
  distance(gap, millimetres(sizes.cord.units) / 10.0 / pins)
}

// Rounds a gap to the fewest decimal places, at least one, that change it by at most `tolerance`.
fn distance(gap: F64, tolerance: F64) -> Text {
  var places = 1, scaled = gap * 10.0, scaled_tolerance = tolerance * 10.0
  while (scaled.round() - scaled).abs() > scaled_tolerance {
    places += 1
    scaled *= 10.0
    scaled_tolerance *= 10.0
  }

  gap.to_fixed(places)
}

// How far round a pass goes. Its pins alone don't say, since it may circle the handle on the way.
fn travel(knot: Knot) -> Text {
  half_spaces = knot.leads % (2 * knot.bights)
  spaces = if half_spaces == 2 { "1 pin space" } else { "{F64(half_spaces) / 2.0} pin spaces" }
  turns = knot.leads / (2 * knot.bights)
  if turns == 0 { spaces } else { "{turns.with_noun("full turn", "full turns")} and {spaces}" }
}

fn pass_line(knot: Knot, pass: Int) -> Text {
  runs = tucks.runs(tucks.of_pass(knot, pass))
  moves = runs.map(run => "{run.side.name} {run.strands}").join(", ")
  number = "{pass + 1}".pad_start("{knot.passes()}".size)
  pin_width = "T{knot.bights}".size
  from = pin_name(knot.start_pin(pass)).pad_end(pin_width)
  to = pin_name(knot.end_pin(pass)).pad_end(pin_width)
  "Pass {number}  {from} to {to}  {if runs.is_empty() { "free run" } else { moves }}"
}
