// Lengths that are typed in inches are each rounded to a millimeter. So an opening that runs right
// to the corner or the ceiling, by the tape, could come out just past it or just short of it.
import ./room { Extent, Offset, Room, wall_widths }
import ./units { sixteenths }

// Makes each such opening end just where its wall does.
pub fn with_flush_openings(take room: Room) -> Room {
  height = room.height
  for edit wall in room.walls {
    width = wall.width
    for edit opening in wall.openings {
      (opening.left, opening.width) = flush(opening.left, opening.width, width)
      (opening.bottom, opening.height) = flush(opening.bottom, opening.height, height)
    }
  }

  room
}

// Returns the offset and the size. It's the size that gives, unless it would then read differently.
fn flush(offset: Offset, size: Extent, space: Extent) -> (Offset, Extent) {
  claim never panics
  claim if sixteenths(offset) + sixteenths(size) == sixteenths(space) {
    result.0 + result.1 == space
  } else {
    result == (offset, size)
  }

  // It never hides a real mistake in her measurements.
  claim (result.0 - offset).abs() + (result.1 - size).abs() <= 2

  if sixteenths(offset) + sixteenths(size) != sixteenths(space) { return (offset, size) }
  rest = space - offset
  if rest >= wall_widths.least and sixteenths(rest) == sixteenths(size) {
    (offset, rest)
  } else {
    (space - size, size)
  }
}
