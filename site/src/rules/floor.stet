// Folds the walls back up into a floor plan, as if every corner were square. The first wall runs
// along the top, and y grows downward.
import ./room { Room }

pub data Point { x: Int, y: Int }

// Returns the left end of each wall, and then the right end of the last.
pub fn outline(room: Room) -> List<Point> {
  var points: List<Point> = [Point { x: 0, y: 0 }], dx = 1, dy = 0
  for index, wall in room.walls {
    from = points[index]
    points.push(Point { x: from.x + dx * wall.width, y: from.y + dy * wall.width })
    (dx, dy) = if wall.corner == :inside { (-dy, dx) } else { (dy, -dx) }
  }

  points
}

pub fn point_on(room: Room, wall: Size, along: Int) -> Point {
  points = outline(room)
  (from, to, width) = (points[wall], points[wall + 1], room.walls[wall].width)
  Point { x: from.x + (to.x - from.x) * along / width, y: from.y + (to.y - from.y) * along / width }
}

pub fn point_at(room: Room, position: Int) -> Point {
  spot = room.spot_at(position)
  point_on(room, spot.wall, spot.along)
}

// How far the last wall ends from where the first began. A large gap hints at a wrong measurement.
pub fn gap(room: Room) -> Int {
  end = outline(room)[room.walls.size]
  F64(end.x * end.x + end.y * end.y).sqrt().round().to_int() else panic("it's a real number")
}
