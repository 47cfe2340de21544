import ./knot { Bights, Leads }

const tiller = Measurements { diameter: 32, width: 40, cord: 4 }

fn knot_of(leads: Leads, bights: Bights) -> Knot {
  Knot.of(leads, bights) else panic("the test's counts have a common factor")
}

expect subtitle(Measurements { diameter: 100, width: 40.5, cord: 4.762 })
  == "Handle 100 mm, band 40.5 mm, cord 4.762 mm"

expect travel(knot_of(5, 4)) == "2.5 pin spaces"
expect travel(knot_of(8, 3)) == "1 full turn and 1 pin space"
expect travel(knot_of(9, 2)) == "2 full turns and 0.5 pin spaces"

test "the cord is long enough to circle the handle once for each lead" {
  knot = Knot.of(each(3..10), each(2..10)) else return
  expect cut_length(tiller, knot) > F64(knot.leads) * pi * 44.0
}

// Reads "over 1, under 2" as [true, false, false].
fn read_moves(moves: Str) -> List<Bool> {
  if moves == "free run" { return [] }
  var overs = List<Bool>()
  for move in moves.split(',') {
    [side, count] = move.words().list() else panic("a move is two words")
    expect side is "over" | "under"
    overs.grow_by(count.to_int() else panic("a move ends with a count"), side == "over")
  }

  overs
}

// This sailor knows only the printed sheet. He lays cord on a grid, and makes the next move each
// time that he runs into some.
test "a sailor who follows the sheet ties one alternating ring" {
  leads = each(3..14)
  bights = each(2..14)
  knot = Knot.of(leads, bights) else return
  var lines = List<Text>()
  write(tiller, knot, line => {
    if line.starts_with("Pass") { lines.push(line) }
  })

  var column = 0, row = 0, pins: List<Text> = ["T1"]
  var first_visits = Map<(Int, Int), Int>(), is_over = List<Bool?>()
  for index, line in lines {
    words = line.words().list()
    expect words[1] == "{index + 1}" and words[2] == pins[index]
    var moves = read_moves(words[5..].join(" ")).reversed()
    direction = if row == 0 { 1 } else { -1 }
    loop {
      column = (column + 1) % (2 * bights)
      row += direction
      if row == 0 or row == leads { break }
      if first_visits.get((column, row)) is some(earlier) {
        move = moves.pop() else panic("the sheet leaves out a strand")
        expect is_over[earlier] is none
        is_over[earlier] = not move
        is_over.push(move)
      } else {
        first_visits[(column, row)] = is_over.size
        is_over.push(none)
      }
    }

    expect moves.is_empty()
    expect words[4] == "{if row == 0 { "T" } else { "B" }}{column / 2 + 1}"
    pins.push(words[4])
  }

  expect pins.size == 2 * bights + 1 and Set.of(pins).size == 2 * bights
  expect (column, row) == (0, 0)
  for at, side in is_over {
    expect side is not none and side != is_over[(at + 1) % is_over.size]
  }
}
