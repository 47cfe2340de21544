expect Knot.of(4, 6) is none
expect Knot.of(5, 5) is none
expect Knot.of(3, 5)?.crossings() == 10

test "the route of three leads and four bights" {
  knot = Knot.of(3, 4) else panic("3 and 4 have no common factor")
  ends = List.filled_by(knot.passes(), pass => knot.end_pin(pass))
  expect knot.start_pin(0) == Pin { edge: :top, number: 1 }
  expect ends.map(pin => pin.number) == [2, 4, 1, 3, 4, 2, 3, 1]
  expect ends[0].edge == :bottom and ends[1].edge == :top
  expect knot.side(0, 1) == :over and knot.side(0, 2) == :under and knot.side(1, 1) == :over
}

test "the cord goes round every pin" {
  knot = Knot.of(each(3..10), each(2..10)) else return
  pins = List.filled_by(knot.passes(), pass => knot.end_pin(pass))
  for edge in Edge.all {
    for number in 1..=knot.bights { expect pins.has(Pin { edge, number }) }
  }
}

test "the largest counts don't overflow" {
  set_time_limit(120s)  // Making this knot takes a thousand million steps.
  knot = Knot.of(max_count - 1, max_count) else panic("neighbours have no common factor")
  expect knot.end_pin(knot.passes() - 1) == knot.start_pin(0)
  expect knot.crossed_pass(knot.passes() - 1, knot.leads - 1) == 2
}

test "the crossed pass is the one that a search of the whole cord finds" {
  knot = Knot.of(each(3..10), each(2..10)) else return
  for pass in 0..knot.passes() {
    for step in 1..knot.leads {
      var found = List<Int>()
      for other in 0..knot.passes() {
        for other_step in 1..knot.leads {
          if knot.point(other, other_step) == knot.point(pass, step) { found.push(other) }
        }
      }

      expect found == [pass, knot.crossed_pass(pass, step)].sorted()
    }
  }
}
