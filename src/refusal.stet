// The wording of a refusal, and of the advice that goes with it.
import ./advice
import ./cut
import ./design { Refusal, Wish }
import ./fit { Measurements }

pub fn explain(refusal: Refusal, sizes: Measurements, wish: Wish) -> Text {
  match refusal {
    :needs_cords(cords) =>
      "the leads and bights share a factor of {cords}, so that knot takes {cords} cords, not one"
    :too_short(length) => "too short: the shortest knot that fits takes {cut.text(length)} of cord"
      + plies_advice(sizes, wish)
    :too_tight => too_tight_message(sizes, wish) + plies_advice(sizes, wish)
  }
}

fn too_tight_message(sizes: Measurements, wish: Wish) -> Text {
  thinner_helps = advice.thinner_cord_helps(sizes, wish)
  if advice.other_counts_help(sizes) {
    or_thinner = if thinner_helps { ", or a thinner cord" } else { "" }
    return "too tight for this cord. Try other leads or bights{or_thinner}"
  }

  what_to_try = match (thinner_helps, advice.wider_band_helps(sizes, wish)) {
    (true, true) => ". Try a thinner cord or a wider band"
    (true, false) => ". Try a thinner cord"
    (false, true) => ". Try a wider band"
    (false, false) => ""
  }

  "too tight: no braid of this cord fits{what_to_try}"
}

// Ends a refusal for want of room or cord. Any plies that fit are fewer than were asked for.
// Only those that there's enough cord for count, since asking for that number has to work.
fn plies_advice(sizes: Measurements, wish: Wish) -> Text {
  most = design.most_plies(sizes, wish) else return ""
  limit = ". At most {most.with_noun("ply fits", "plies fit")}"
  is_cord_the_limit = advice.longer_cord_allows_more(sizes, wish, most)
  if is_cord_the_limit { "{limit} with the cord that you have" } else { limit }
}
