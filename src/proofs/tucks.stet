// The lemma behind the claim about runs.
part of tucks

proof fn grouping_keeps_sides(tucks: [Tuck]) {
  claim tucks.chunks_by(tuck => tuck.side).flat_map(alike => alike.map(tuck => tuck.side))
    == tucks.map(tuck => tuck.side)
}
