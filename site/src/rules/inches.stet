// A length such as 32 1/3 in is rounded to a tick, and an older page rounded 32.1 in to a hair. So
// an opening that runs right to the corner or the ceiling, by the tape, could come out a hair past
// it or a hair short of it.
import ./room { Extent, Offset, Room }
import ./scale { hair, hundredth, is_whole, mm, sixteenth }

// Makes each such opening end just where its wall does.
pub fn with_flush_openings(take room: Room) -> Room {
  height = room.height
  for edit wall in room.walls {
    width = wall.width
    for edit opening in wall.openings {
      (opening.left, opening.width) = flush(opening.left, opening.width, width)
      (opening.bottom, opening.height) = flush(opening.bottom, opening.height, height)
    }
  }

  room
}

// Returns the offset and the size.
fn flush(offset: Offset, size: Extent, space: Extent) -> (Offset, Extent) {
  claim never panics

  // The size gives way, or else the offset, unless that would take it past its own limit.
  spec can_give = if not is_whole(size) {
    space - offset >= 49 * mm
  } else {
    not is_whole(offset) and size <= space
  }

  claim if (offset + size - space).abs() <= hair and can_give {
    result.0 + result.1 == space
  } else {
    result == (offset, size)
  }

  // It never changes whole millimeters, sixteenths or hundredths, nor hides a real mistake in her
  // measurements.
  claim if offset % mm == 0 or offset % sixteenth == 0 or offset % hundredth == 0 {
    result.0 == offset
  }

  claim if size % mm == 0 or size % sixteenth == 0 or size % hundredth == 0 { result.1 == size }
  claim 160 * ((result.0 - offset).abs() + (result.1 - size).abs()) <= mm

  if (offset + size - space).abs() > hair { return (offset, size) }
  if not is_whole(size) {
    if Extent.of(space - offset) is some(rest) { return (offset, rest) }
  } else if not is_whole(offset) and size <= space {
    return (space - size, size)
  }

  (offset, size)
}
