// What the working end has to do on each pass, given only the cord that's been laid so far.
part proofs/tucks

import ./knot { Knot, Side, crossed_pass_is_there, only_two_passes_meet }

// The working end goes over or under one strand, this many steps into its pass.
pub data Tuck { step: Int, side: Side }

// Neighbouring strands that are all passed on the same side, as in "under 2".
pub data Run { side: Side, strands: Int }

pub fn of_pass(knot: Knot, pass: Int) -> List<Tuck> {
  require 0 <= pass < knot.passes()

  claim never panics

  // A tuck only crosses cord that's already laid, and does so as the finished knot needs.
  claim every tuck in result {
    0 < tuck.step < knot.leads
      and knot.crossed_pass(pass, tuck.step) < pass
      and tuck.side == knot.side(pass, tuck.step)
  }

  // Each strand that's been laid across this pass gets one tuck.
  claim every step in 1..knot.leads {
    result.count(tuck => tuck.step == step) == Int(knot.crossed_pass(pass, step) < pass)
  }

  // They come in the order that the working end meets them.
  claim every at in 1..result.size { result[at - 1].step < result[at].step }

  var tucks = List<Tuck>()
  for step in 1..knot.leads {
    if knot.crossed_pass(pass, step) < pass {
      tucks.push(Tuck { step, side: knot.side(pass, step) })
    }
  }

  tucks
}

// Wherever two passes meet, the later has exactly one tuck there, and the earlier has none.
pub proof fn each_crossing_is_tucked_once(
  knot: Knot,
  earlier: Int,
  earlier_step: Int,
  later: Int,
  later_step: Int,
) {
  require 0 <= earlier < later < knot.passes()
  require 0 < earlier_step < knot.leads, 0 < later_step < knot.leads
  require knot.point(earlier, earlier_step) == knot.point(later, later_step)

  claim of_pass(knot, earlier).count(tuck => tuck.step == earlier_step) == 0
  claim of_pass(knot, later).count(tuck => tuck.step == later_step) == 1

  only_two_passes_meet(knot, earlier, earlier_step, later, later_step)
  only_two_passes_meet(knot, later, later_step, earlier, earlier_step)
}

pub spec fn spelled_out(run: Run) -> List<Side> { range_list(0, run.strands).map(_ => run.side) }

pub fn runs(tucks: [Tuck]) -> List<Run> {
  // Spelled out a strand at a time, the runs are the tucks.
  claim result.flat_map(run => spelled_out(run)) == tucks.map(tuck => tuck.side)

  groups = tucks.chunks_by(tuck => tuck.side)
  found = groups.map(alike => Run { side: alike[0].side, strands: alike.size })

  proof flat_map_same(found, run => spelled_out(run), groups, alike => alike.map(tuck => tuck.side))
  proof grouping_keeps_sides(tucks)
  found
}
