import ./examples

test "a chimney breast sticks out into the room, which closes up" {
  room = examples.sitting_room().room
  expect outline(room).map(point => (point.x, point.y)) == [
    (0, 0), (3300, 0), (3300, 1080), (2960, 1080), (2960, 2480), (3300, 2480), (3300, 3560),
    (0, 3560), (0, 0),
  ]

  expect point_at(room, 5420) == Point { x: 2960, y: 1780 } and gap(room) == 0
}

test "walls that are measured wrongly leave a gap" {
  var room = examples.bare_room().room
  room.walls[0].width += 300
  room.walls[1].width += 400
  expect gap(room) == 500
}
