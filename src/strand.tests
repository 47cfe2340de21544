import ./crowded

const float_error = 1e-9

fn gap(a: Place, b: Place) -> F64 { (a.x - b.x).hypot(a.y - b.y) }

fn Strand.places(self, ply: Plies) -> List<Place> {
  List.filled_by(201, piece => @place(ply, @length() * F64(piece) / 200.0))
}

fn Strand.is_straight_at(self, place: Place) -> Bool { @slant - place.heading < float_error }

test "the plies lie side by side within the band, and keep their distance from the next strand" {
  for (sizes, knot) in crowded.designs(each(2..=5), each(3, 4, 9), 5) { check_plies(sizes, knot) }
}

// Everything here is measured in thicknesses.
fn check_plies(sizes: Measurements, knot: Knot) {
  strand = Strand.new(sizes, knot, 1.0)
  width = F64(sizes.width.units) / F64(sizes.cord.units)
  pitch = F64(sizes.girth()) / F64(sizes.cord.units * knot.bights)
  expect strand.place(1, 0.0) == Place { x: 0.0, y: 0.0, heading: 0.0 }
  expect (strand.place(sizes.plies, strand.length()).y + 1.0 - width).abs() < float_error

  for ply in 1..=sizes.plies {
    places = strand.places(ply)
    expect places.all(place => 0.0 <= place.y < width - 1.0 + float_error)

    // It never jumps or doubles back.
    for at in 1..places.size {
      expect gap(places[at - 1], places[at]) < strand.length() / 200.0 + float_error
      expect places[at - 1].x < places[at].x and places[at - 1].y < places[at].y
    }

    for other_ply in 1..=sizes.plies {
      for other in strand.places(other_ply) {
        expect places.all(place => gap(place, other) > F64((ply - other_ply).abs()) - float_error)

        // A thickness is clear where they're parallel, but the tip of a bight comes closer. With
        // five plies, the limit on room lets it lap the next strand by half a thickness.
        for place in places {
          is_parallel = strand.is_straight_at(place) and strand.is_straight_at(other)
          least_gap = if is_parallel { 2.0 } else { F64(7 - sizes.plies) / 4.0 }
          expect gap(place, Place { ..other, x: other.x + pitch }) > least_gap - float_error
        }
      }
    }
  }
}
