// What's forgiven in the lengths that she types, in either unit. A length that's finer than a tick
// (scale.stet), such as 32 1/3 in, is rounded as it's read. So one that's right on the tape could
// just miss a limit, or leave an opening just past the corner or the ceiling, or just short of it.
import ./room { Extent, Offset, Room }
import ./scale { hundredth, mm, sixteenth }

// A length that's this close to a limit is let in, as 39.37 in is for a meter.
const limit_tolerance = mm / 320

// An opening that ends this close to the corner or the ceiling is made flush. A few ticks would do
// for what's typed today, but a job that was saved in hairs has lengths that were rounded to this.
const flush_tolerance = mm / 160

// Whole millimeters, sixteenths or hundredths are just what was typed, and are never changed.
fn is_exact(length: Int) -> Bool {
  length % mm == 0 or length % sixteenth == 0 or length % hundredth == 0
}

// What to keep for a length that's meant for this limit. It's none if it's too far off to be.
pub fn at_limit(length: Int, limit: Int) -> Int? {
  if (length - limit).abs() > limit_tolerance { return none }
  if is_exact(length) { length } else { limit }
}

// Makes each opening that all but reaches the corner or the ceiling end just there.
pub fn with_flush_openings(take room: Room) -> Room {
  height = room.height
  for edit wall in room.walls {
    width = wall.width
    for edit opening in wall.openings {
      (opening.left, opening.width) = flush(opening.left, opening.width, width)
      (opening.bottom, opening.height) = flush(opening.bottom, opening.height, height)
    }
  }

  room
}

// Returns the offset and the size.
fn flush(offset: Offset, size: Extent, space: Extent) -> (Offset, Extent) {
  claim never panics

  // The size gives way, or else the offset, unless that would take it past its own limit. An
  // Extent is at least 5 cm, less its leeway.
  spec least_size = 50 * mm - room.leeway
  spec can_give = if not is_exact(size) {
    space - offset >= least_size
  } else {
    not is_exact(offset) and size <= space
  }

  claim if (offset + size - space).abs() <= flush_tolerance and can_give {
    result.0 + result.1 == space
  } else {
    result == (offset, size)
  }

  // It never changes whole millimeters, sixteenths or hundredths, nor hides a real mistake in her
  // measurements.
  claim if offset % mm == 0 or offset % sixteenth == 0 or offset % hundredth == 0 {
    result.0 == offset
  }

  claim if size % mm == 0 or size % sixteenth == 0 or size % hundredth == 0 { result.1 == size }
  claim 160 * ((result.0 - offset).abs() + (result.1 - size).abs()) <= mm

  if (offset + size - space).abs() > flush_tolerance { return (offset, size) }
  if not is_exact(size) {
    if Extent.of(space - offset) is some(rest) { return (offset, rest) }
  } else if not is_exact(offset) and size <= space {
    return (space - size, size)
  }

  (offset, size)
}
