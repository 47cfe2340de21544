// The lemmas behind the claims about choosing a knot.
part of design

// This is why each search can stop at the first weave that has no room.
proof fn more_strands_are_tighter(sizes: Measurements, leads: Leads, bights: Bights) {
  require not strands_are_clear(sizes, leads, bights)

  claim every more_leads in leads..=max_count {
    every more_bights in bights..=max_count {
      not strands_are_clear(sizes, more_leads, more_bights)
    }
  } by {
    if strands_are_clear(sizes, more_leads, more_bights) {
      fit.fewer_strands_are_clear(sizes, leads, bights, more_leads, more_bights)
    }
  }
}

// It can stop at the first that takes too much cord as well.
proof fn more_strands_need_more(sizes: Measurements, wish: Wish, leads: Leads, bights: Bights) {
  require not has_room_and_cord(sizes, wish, leads, bights)

  claim every more_leads in leads..=max_count {
    every more_bights in bights..=max_count {
      if lengths_rise(sizes, wish) and strands_are_clear(sizes, more_leads, more_bights) {
        not has_enough(sizes, wish, more_leads, more_bights)
      }
    }
  } by {
    fit.fewer_strands_are_clear(sizes, leads, bights, more_leads, more_bights)
    if wish.have is not none {
      cut.compare_lengths(sizes, more_leads, more_bights, sizes.plies, leads, bights)
    }
  }
}

// Of the knots that have room, the one with the fewest leads and bights takes the least cord.
proof fn fewest_is_shortest(sizes: Measurements, wish: Wish, leads: Leads, bights: Bights) {
  claim every more_leads in leads..=max_count {
    every more_bights in bights..=max_count {
      if cut.smaller_takes_no_more(sizes) and knot_has_room(sizes, wish, more_leads, more_bights) {
        cut.metres(sizes, leads, bights) <= cut.metres(sizes, more_leads, more_bights)
      }
    }
  } by {
    cut.compare_lengths(sizes, more_leads, more_bights, sizes.plies, leads, bights)
  }
}

// Whichever knot has room and cord for some plies has them for fewer.
proof fn fewer_plies_have_room_and_cord(sizes: Measurements, wish: Wish) {
  claim every plies: Plies {
    every leads: Int {
      every bights: Int {
        if lengths_rise(sizes, wish)
            and plies < sizes.plies
            and knot_has_room_and_cord(sizes, wish, leads, bights) {
          knot_has_room_and_cord(Measurements { ..sizes, plies }, wish, leads, bights)
        }
      }
    }
  } by {
    fit.fewer_plies_are_clear(sizes, plies, leads, bights)
    if wish.have is not none {
      cut.compare_lengths(sizes, leads, bights, plies, leads, bights)
    }
  }
}
