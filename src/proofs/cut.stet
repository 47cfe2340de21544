// Applies the assumption about lengths to one pair of knots.
part of cut

pub proof fn compare_lengths(
  sizes: Measurements,
  leads: Leads,
  bights: Bights,
  plies: Plies,
  fewer_leads: Leads,
  fewer_bights: Bights,
) {
  require smaller_takes_no_more(sizes), strands_are_clear(sizes, leads, bights)
  require plies <= sizes.plies, fewer_leads <= leads, fewer_bights <= bights

  claim metres(Measurements { ..sizes, plies }, fewer_leads, fewer_bights)
    <= metres(sizes, leads, bights)
}
