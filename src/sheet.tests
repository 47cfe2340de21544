import ./crowded
import ./design
import ./fit { Length }
import ./fixtures { knot_of, tiller }
import ./knot { Bights, Leads }
import ./printed { figure_after, length_after, word_after }
import ./strand { Strand }

expect subtitle(Measurements { diameter: 100, width: 40.5, cord: 4.762 })
  == "Handle 100 mm, band 40.5 mm, cord 4.762 mm"

expect preface(Measurements { diameter: 32, width: 10, cord: 0.5 }, knot_of(17, 80))
  .contains("80 pins, 9.0 mm apart, with a pin every 1.257 mm")

expect preface(Measurements { diameter: 0.032, width: 0.04, cord: 0.004 }, knot_of(9, 10))
  .contains("10 pins, 0.03 mm apart, with a pin every 0.01005 mm")

expect travel(knot_of(5, 4)) == "2.5 pin spaces"
expect travel(knot_of(8, 3)) == "1 full turn and 1 pin space"
expect travel(knot_of(9, 2)) == "2 full turns and 0.5 pin spaces"

data Sample { sizes: Measurements, knot: Knot, diameter: F64, width: F64, cord: F64 }

fn Sample.plies(self) -> F64 { F64(@sizes.plies) }

// Designs that fit, from thread to a hawser, with their sizes in millimetres. Only the long ones
// would show a shortfall that rounding up hides in the rest.
fn samples(plies: Plies) -> List<Sample> {
  handles = [
    Measurements { diameter: 3, width: 9.5, cord: 0.4 },
    Measurements { diameter: 20, width: 24, cord: 6 },
    tiller,
    Measurements { diameter: 12.7, width: 600, cord: 2.5 },
    Measurements { diameter: 450, width: 30, cord: 8 },
    Measurements { diameter: 600, width: 500, cord: 12 },
    Measurements { diameter: 100, width: 600, cord: 100 },
  ]

  var found = List<Sample>()
  for handle in handles {
    // The handle and the band grow with the plies, so that there's always a knot that fits.
    sizes = Measurements {
      ..handle,
      diameter: handle.diameter * plies,
      width: handle.width * plies,
      plies,
    }

    diameter = F64(sizes.diameter.units) / 1000.0
    width = F64(sizes.width.units) / 1000.0
    cord = F64(sizes.cord.units) / 1000.0
    for leads in [3, 4, 9, 40] {
      for bights in [2, 3, 4, 10, 41] {
        if Knot.of(leads, bights) is some(knot) and sizes.has_room(leads, bights) {
          found.push(Sample { sizes, knot, diameter, width, cord })
        }
      }
    }

    expect found.last()?.sizes == sizes
  }

  found
}

fn Sample.figure_after(self, words: Str) -> F64 { figure_after(preface(@sizes, @knot), words) }

// What's left of the length to cut, in millimetres, once each end has a tail of 30 thicknesses.
fn cord_to_weave(sizes: Measurements, knot: Knot) -> F64 {
  F64(length_after(preface(sizes, knot), "Cut about ")) - 60.0 * F64(sizes.cord.units) / 1000.0
}

// Where the middle of the cord is in space, some steps into the first pass. Unlike the estimate,
// it curves round each pin, and rises and dives in a smooth wave.
fn Sample.place(self, steps: F64) -> (F64, F64, F64) {
  last = F64(@knot.leads)
  (rows, dives) = if steps < 1.0 {
    (steps * steps / 2.0, (steps - 1.0) / 2.0)
  } else if steps > last - 1.0 {
    (last - 1.0 - (last - steps).powi(2) / 2.0, (last + steps - 3.0) / 2.0)
  } else {
    (steps - 0.5, steps - 1.0)
  }

  radius = @diameter / 2.0 + @cord + (pi * dives).cos() * @cord / 2.0
  angle = pi * steps / F64(@knot.bights)
  (radius * angle.cos(), radius * angle.sin(), rows * (@width - @cord) / (last - 1.0))
}

// Measures the finished knot in short, straight pieces. All its passes are equally long.
fn Sample.finished_length(self) -> F64 {
  var length = 0.0
  for piece in 0..20 * @knot.leads {
    (from, to) = (@place(F64(piece) / 20.0), @place(F64(piece + 1) / 20.0))
    length += (to.0 - from.0).hypot(to.1 - from.1).hypot(to.2 - from.2)
  }

  length * F64(2 * @knot.bights)
}

test "a sailor who cuts what the sheet says has both tails and some slack, but little waste" {
  for sample in samples(1) {
    expect cord_to_weave(sample.sizes, sample.knot) >= 1.03 * sample.finished_length()
    expect cord_to_weave(sample.sizes, sample.knot) <= 1.15 * sample.finished_length() + 100.0
  }
}

// The cord in a finished knot of several plies, in thicknesses.
fn plied_length(sizes: Measurements, knot: Knot) -> F64 {
  // The middle of the weave is half a cord further out than the picture's band.
  at_depth = Measurements { ..sizes, diameter: sizes.diameter + sizes.cord }
  flat = Strand.new(at_depth, knot, 1.0).length()

  // At worst, a ply lies level across a strand, and dives through a gap of one thickness before the
  // next. It bends round the nearest cord of each, which are two thicknesses apart.
  dive = 2.0 * 3.0.atan2(4.0) + 1.0 - 2.0
  one_ply = (flat + dive * F64(knot.leads - 1)) * F64(knot.passes())
  one_ply * F64(sizes.plies) + F64(sizes.plies - 1)  // It steps down from each ply to the next.
}

test "the length to cut is enough for every ply and both tails, however crowded or steep" {
  (leads, bights) = each((3, 2), (3, 100), (4, 3), (4, 101), (9, 10), (41, 2), (40, 41))
  for (sizes, knot) in crowded.designs(each(2..=5), leads, bights) {
    cord = F64(sizes.cord.units) / 1000.0
    needed = plied_length(sizes, knot) * cord
    expect 1.02 * needed <= cord_to_weave(sizes, knot) <= 1.15 * needed + 100.0
  }
}

test "the length to cut is a tenth more than straight passes take, plus tails, rounded up" {
  for sample in samples(each(1..=5)) {
    Sample { knot, diameter, width, cord, .. } = sample
    round_handle = F64(knot.leads) * pi * (diameter + 2.0 * cord)
    across_band = F64(2 * knot.bights) * (width - sample.plies() * cord)
    up_and_down = F64(2 * knot.bights * knot.leads) * cord
    with_slack = 1.1 * sample.plies() * round_handle.hypot(across_band).hypot(up_and_down)
    expect with_slack <= cord_to_weave(sample.sizes, sample.knot) < with_slack + 100.0
  }
}

test "the pins go once round the handle, and cord outside them makes up the band's width" {
  for sample in samples(each(1..=5)) {
    pins = sample.figure_after("two rings of")
    expect pins == F64(sample.knot.bights)
    expect (sample.figure_after("a pin every") - pi * sample.diameter / pins).abs() <= 0.05
    outside = sample.cord + sample.plies() * sample.cord
    expect (sample.figure_after("pins,") + outside - sample.width).abs() <= 0.05
  }
}

// Stepping off is checked without floats, by counting in this many decimal places of a millimetre.
const fine_places = 21

fn power_of_ten(exponent: Int) -> i128 {
  var power = i128(1)
  for _ in 0..exponent { power *= 10 }
  power
}

// The printed distance is the true one, rounded to the first place at which it leads back to T1.
fn step_off(sizes: Measurements, knot: Knot) {
  (whole, some(decimals)) = word_after(preface(sizes, knot), "a pin every").cut('.')
    else panic("the distance has no decimal places")
  digits = "{whole}{decimals}".to_int() else panic("the distance isn't a number")
  circle = i128(sizes.diameter.units) * 3_141_592_653_589_793_238
  cord = i128(sizes.cord.units) * power_of_ten(fine_places - 3)
  for places in 1..=decimals.size {
    per_digit = i128(knot.bights) * power_of_ten(fine_places - places)
    rounded = (circle + per_digit / 2) / per_digit
    comes_back = -cord <= 10 * (rounded * per_digit - circle) <= cord
    expect comes_back == (places == decimals.size)
    if comes_back { expect rounded == i128(digits) }
  }
}

test "a sailor who steps off the pins by the printed distance comes back to the first" {
  sizes = Measurements { diameter: each(19, 32, 50), width: 10, cord: each(0.01, 0.5, 1) }
  step_off(sizes, design.choose(sizes, design.Wish {}))
}

// It takes a step for each bight to make a knot, so the largest count is left to test/run.sh.
type FewBights = Int where 2 <= it <= 100_000

test "stepping off comes back to the first pin on any handle" (
  diameter: Length,
  bights: FewBights,
) {
  knot = Knot.of(3, bights) else Knot.of(5, bights) else return
  var sizes = Measurements { diameter, width: 100_000, cord: 0.001 }
  while sizes.has_room(knot.leads, knot.bights) {
    step_off(sizes, knot)
    sizes.cord *= 2
  }
}

// Reads "over 1, under 2" as [true, false, false].
fn read_moves(moves: Str) -> List<Bool> {
  if moves == "free run" { return [] }
  var overs = List<Bool>()
  for move in moves.split(',') {
    [side, count] = move.words().list() else panic("a move is two words")
    expect side is "over" | "under"
    overs.grow_by(count.to_int() else panic("a move ends with a count"), side == "over")
  }

  overs
}

// This sailor knows only the printed sheet. He lays cord on a grid, and makes the next move each
// time that he runs into some.
test "a sailor who follows the sheet ties one alternating ring" {
  leads = each(3..14)
  bights = each(2..14)
  knot = Knot.of(leads, bights) else return
  var lines = List<Text>()
  write(tiller, knot, line => {
    if line.starts_with("Pass") { lines.push(line) }
  })

  // His grid is the one that the preface describes.
  text = preface(tiller, knot)
  slant = if text.contains("full turn") {
    figure_after(text, "right by") * F64(bights)
      + figure_after(text.replace("turns", "turn"), "turn and")
  } else {
    figure_after(text, "right by")
  }

  expect 2.0 * slant == F64(leads)
  expect text.contains(if leads % 2 == 0 { "straight below T1" } else { "between T1 and T2" })

  var column = 0, row = 0, pins: List<Text> = ["T1"]
  var first_visits = Map<(Int, Int), Int>(), is_over = List<Bool?>()
  for index, line in lines {
    words = line.words().list()
    expect words[1] == "{index + 1}" and words[2] == pins[index]
    var moves = read_moves(words[5..].join(" ")).reversed()
    direction = if row == 0 { 1 } else { -1 }
    loop {
      column = (column + 1) % (2 * bights)
      row += direction
      if row == 0 or row == leads { break }
      if first_visits.get((column, row)) is some(earlier) {
        move = moves.pop() else panic("the sheet leaves out a strand")
        expect is_over[earlier] is none
        is_over[earlier] = not move
        is_over.push(move)
      } else {
        first_visits[(column, row)] = is_over.size
        is_over.push(none)
      }
    }

    expect moves.is_empty()
    expect words[4] == "{if row == 0 { "T" } else { "B" }}{column / 2 + 1}"
    pins.push(words[4])
  }

  expect pins.size == 2 * bights + 1 and Set.of(pins).size == 2 * bights
  expect (column, row) == (0, 0)
  expect text.contains("\n{lines.size} passes, {first_visits.size} crossings\n")
  for at, side in is_over {
    expect side is not none and side != is_over[(at + 1) % is_over.size]
  }
}
