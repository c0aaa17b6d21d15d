fn study() -> Room {
  door = Opening { kind: :door, left: 100 * mm, width: 800 * mm, bottom: 0, height: 2000 * mm }
  Room {
    height: 2400 * mm,
    walls: [
      Wall { name: "North", width: 3000 * mm },
      Wall { name: "East", width: 2000 * mm, openings: [door] },
      Wall { name: "South", width: 3100 * mm },
    ],
  }
}

test "positions run round the room, and start again at the first wall" {
  room = study()
  expect room.perimeter() == 8100 * mm
  expect room.position_of(Spot { wall: 2, along: 40 * mm }) == 5040 * mm
  expect room.spot_at(3000 * mm) == Spot { wall: 1, along: 0 }
  expect room.spot_at(8100 * mm) == Spot { wall: 0, along: 0 }
  expect room.spot_at(-mm) == Spot { wall: 2, along: 3099 * mm }
}

test "a spot past the end of its wall is in that wall's corner" {
  expect study().position_of(Spot { wall: 1, along: 2500 * mm }) == 5000 * mm
  expect study().position_of(Spot { wall: 2, along: 9000 * mm }) == 0
}

test "a position's spot is at that position" (room: Room, position: i32) {
  expect room.position_of(room.spot_at(position)) == Int(position).floor_mod(room.perimeter())
}

test "an opening is placed by the walls that come before it" {
  expect study().holes()
    == [Hole { kind: :door, wall: 1, left: 3100 * mm, right: 3900 * mm, bottom: 0, top: 2000 * mm }]
}

test "an opening counts if it just fits, and not if it sticks out" {
  var room = study()
  room.walls[1].width = 900 * mm
  room.height = 2000 * mm
  expect room.holes().size == 1
  expect Room { ..room, height: 1999 * mm }.holes().is_empty()
  room.walls[1].width = 899 * mm
  expect room.holes().is_empty()
}

test "a new opening always fits" (room: Room, kind: OpeningKind) {
  expect room.has_space_for(room.walls[0], room.usual_opening(0, kind))
}
