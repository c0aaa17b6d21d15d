import ./room { Opening, Wall }
import ./scale { mm }

// Each letter is a wall of 1 m, which is papered if it's a P.
fn room_of(letters: Str) -> Room {
  walls = letters.bytes.map(it => Wall { name: "", width: 1000 * mm, is_papered: it == 'P' })
  Room { height: 2400 * mm, walls }
}

fn walls_in(letters: Str) -> List<List<Size>> {
  room = room_of(letters)
  runs_of(room).map(run => run.walls(room))
}

test "neighboring papered walls form a run, which may go on from the last wall to the first" {
  expect walls_in("PPP") == [[0, 1, 2]]
  expect walls_in("P--") == [[0]] and walls_in("--P") == [[2]]
  expect walls_in("PP-P-") == [[0, 1], [3]]
  expect walls_in("PP-P-P") == [[3], [5, 0, 1]]
}

test "a run is named by its walls, from left to right" {
  room = room_of("PP-P-PP-P")
  expect runs_of(room).map(run => run.name(room))
    == ["Wall 4", "Wall 6 and Wall 7", "Wall 9, Wall 1 and Wall 2"]
}

test "the runs have each papered wall once, and add up to the width to paper" (room: Room) {
  runs = runs_of(room)
  for index, wall in room.walls {
    expect runs.count(run => run.has(index)) == if wall.is_papered { 1 } else { 0 }
  }

  expect runs.sum(run => run.width(room)) == room.width_to_paper()
}

test "a run's positions carry on past the last wall, and stop at its ends" {
  var room = room_of("P-P")
  for edit wall in room.walls {
    wall.openings = [Opening { kind: :door, left: 0, width: 600 * mm, bottom: 0, height: 900 * mm }]
  }

  run = runs_of(room)[0]
  expect (run.left(room), run.right(room)) == (2000 * mm, 4000 * mm)
  expect run.holes(room).map(hole => (hole.wall, hole.center())) == [(0, 3300 * mm), (2, 2300 * mm)]
  expect [0, 3000, 3999, 4000, 9000].map(at => run.spot_at(room, at * mm)) == [
    Spot { wall: 2, along: 0 },
    Spot { wall: 0, along: 0 },
    Spot { wall: 0, along: 999 * mm },
    Spot { wall: 0, along: 1000 * mm },
    Spot { wall: 0, along: 1000 * mm },
  ]
}

test "a place in a run is on one of its walls, and at that position" (room: Room, seed: u32) {
  if room.is_all_papered() { return }
  for run in runs_of(room) {
    position = run.left(room) + Int(seed) % (run.width(room) + 1)
    spot = run.spot_at(room, position)
    expect run.has(spot.wall) and run.position_of(room, spot) == position
  }
}
