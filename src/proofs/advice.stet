// Why each kind of change can be judged by trying just one of them.
part of advice

proof fn thinnest_cord_is_best(sizes: Measurements, wish: Wish) {
  claim every cord: Length {
    every leads: Int {
      every bights: Int {
        if knot_has_room(Measurements { ..sizes, cord }, wish, leads, bights) {
          knot_has_room(Measurements { ..sizes, cord: min_length }, wish, leads, bights)
        }
      }
    }
  } by {
    fit.thinnest_cord_is_clear(Measurements { ..sizes, cord }, leads, bights)
  }
}

proof fn widest_band_is_best(sizes: Measurements, wish: Wish) {
  claim every width: Length {
    every leads: Int {
      every bights: Int {
        if knot_has_room(Measurements { ..sizes, width }, wish, leads, bights) {
          knot_has_room(Measurements { ..sizes, width: max_length }, wish, leads, bights)
        }
      }
    }
  } by {
    fit.wider_band_is_clear(Measurements { ..sizes, width }, max_length, leads, bights)
  }
}

proof fn fewer_plies_have_room(sizes: Measurements, wish: Wish, plies: Plies) {
  claim every more: Plies {
    every leads: Int {
      every bights: Int {
        if more > plies
            and knot_has_room(Measurements { ..sizes, plies: more }, wish, leads, bights) {
          knot_has_room(Measurements { ..sizes, plies }, wish, leads, bights)
        }
      }
    }
  } by {
    fit.fewer_plies_are_clear(Measurements { ..sizes, plies: more }, plies, leads, bights)
  }
}
