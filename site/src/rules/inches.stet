// A length such as 32.1 in is rounded to a tick. So an opening that runs right to the corner or the
// ceiling, by the tape, could come out a tick past it or a tick short of it.
import ./room { Extent, Offset, Room }
import ./scale { mm, sixteenth }

// Makes each such opening end just where its wall does.
pub fn with_flush_openings(take room: Room) -> Room {
  height = room.height
  for edit wall in room.walls {
    width = wall.width
    for edit opening in wall.openings {
      (opening.left, opening.width) = flush(opening.left, opening.width, width)
      (opening.bottom, opening.height) = flush(opening.bottom, opening.height, height)
    }
  }

  room
}

// Returns the offset and the size.
fn flush(offset: Offset, size: Extent, space: Extent) -> (Offset, Extent) {
  claim never panics
  claim if (offset + size - space).abs() <= 1 and not (is_whole(offset) and is_whole(size)) {
    result.0 + result.1 == space
  } else {
    result == (offset, size)
  }

  // It never changes whole millimeters or sixteenths, nor hides a real mistake in her measurements.
  claim if offset % mm == 0 or offset % sixteenth == 0 { result.0 == offset }
  claim if size % mm == 0 or size % sixteenth == 0 { result.1 == size }
  claim (result.0 - offset).abs() + (result.1 - size).abs() <= 1

  if (offset + size - space).abs() > 1 { return (offset, size) }
  if not is_whole(size) { return (offset, space - offset) }
  if is_whole(offset) { (offset, size) } else { (space - size, size) }
}

fn is_whole(length: Int) -> Bool { length % mm == 0 or length % sixteenth == 0 }
