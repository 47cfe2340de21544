test "the first pass meets nothing, and the last meets a strand at every step" {
  knot = Knot.of(each(3..12), each(2..12)) else return
  expect of_pass(knot, 0).is_empty()
  expect of_pass(knot, knot.passes() - 1).size == knot.leads - 1
}

test "there are as many tucks as crossings" {
  knot = Knot.of(each(3..12), each(2..12)) else return
  expect List.filled_by(knot.passes(), pass => of_pass(knot, pass).size).sum() == knot.crossings()
}

test "runs spell out the same sides, in as few runs as they can" (sides: List<Side>) {
  found = runs(List.filled_by(sides.size, at => Tuck { step: at + 1, side: sides[at] }))
  expect found.flat_map(run => List.filled(run.strands, run.side)) == sides
  for at in 1..found.size { expect found[at].side != found[at - 1].side }
}
