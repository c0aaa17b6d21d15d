import ./examples
import ./helpers { whole_mm }
import ./scale { mm }

test "a chimney breast sticks out into the room, which closes up" {
  room = examples.sitting_room().room
  expect outline(room).map(point => (whole_mm(point.x), whole_mm(point.y))) == [
    (0, 0), (3300, 0), (3300, 1080), (2960, 1080), (2960, 2480), (3300, 2480), (3300, 3560),
    (0, 3560), (0, 0),
  ]

  expect point_at(room, 5420 * mm) == Point { x: 2960 * mm, y: 1780 * mm } and gap(room) == 0
}

test "walls that are measured wrongly leave a gap" {
  var room = examples.bare_room().room
  room.walls[0].width += 300 * mm
  room.walls[1].width += 400 * mm
  expect gap(room) == 500 * mm
}
