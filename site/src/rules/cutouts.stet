// The openings as a run's strips meet them, and the wall that they leave to be papered.
import ./job { Job }
import ./measured
import ./room { Distance, Offset, OpeningKind, Room }
import ./runs { Run }

// An opening whose sides are distances from a run's origin, as a column's are.
pub data Cutout {
  kind: OpeningKind,
  wall: Size,
  from: Distance,
  to: Distance,
  bottom: Offset,
  top: Offset,
}

pub fn cutouts_by_run(job: Job) -> List<List<Cutout>> {
  claim result.size == job.starts.size and are_laps(job, job.runs(), result)
  claim never panics

  List.filled_by(job.starts.size, run => cutouts_from(job.room, job.origin(run)))
}

// They're taken from both laps, so one that the seam passes through is at both ends of the ring.
pub fn cutouts_from(room: Room, origin: Int) -> List<Cutout> {
  proved require 0 <= origin < room.perimeter()
  claim never panics
  claim every cutout in result { is_lap_of_opening(room, origin, cutout) }

  room.holes_on_two_laps().map(hole => Cutout {
    kind: hole.kind,
    wall: hole.wall,
    from: hole.left - origin,
    to: hole.right - origin,
    bottom: hole.bottom,
    top: hole.top,
  })
}

pub spec fn are_laps(job: Job, runs: [Run], cutouts: [List<Cutout>]) -> Bool {
  every i, run in runs {
    every cutout in cutouts[i] {
      is_lap_of_opening(job.room, measured.way_to_left_end(job, run), cutout)
    }
  }
}

// The cutout is an opening that was measured, as it lies from the origin on the first lap or the
// second.
pub spec fn is_lap_of_opening(room: Room, origin: Int, cutout: Cutout) -> Bool {
  cutout.wall < room.walls.size and any opening in room.walls[cutout.wall].openings {
    left = measured.way_round(room, cutout.wall, opening.left) - origin
    measured.fits(room, room.walls[cutout.wall], opening)
      and (cutout.from == left or cutout.from == left + measured.whole_way_round(room))
      and cutout.to == cutout.from + opening.width
      and cutout.bottom == opening.bottom
      and cutout.top == cutout.bottom + opening.height
  }
}

// At height y, one opening takes up the whole width between these distances.
pub spec fn is_open(cutouts: [Cutout], from: Int, to: Int, y: Int) -> Bool {
  any cutout in cutouts {
    cutout.from <= from and to <= cutout.to and cutout.bottom <= y < cutout.top
  }
}

pub data Span { bottom: Offset, top: Offset }

// The stretches between these distances that need paper, from the ceiling down. An opening that
// only takes up part of that width saves nothing, since a strip is hung whole and then trimmed.
pub fn spans_to_paper(height: Offset, from: Int, to: Int, cutouts: [Cutout]) -> List<Span> {
  claim every span in result { span.bottom < span.top <= height }
  claim if every cutout in cutouts { cutout.bottom < cutout.top } {
    every later in 0..result.size {
      every earlier in 0..later { result[later].top <= result[earlier].bottom }
    }
  }

  claim if every cutout in cutouts { cutout.bottom < cutout.top } {
    every span in result {
      (span.top == height or is_open(cutouts, from, to, span.top))
        and (span.bottom == 0 or is_open(cutouts, from, to, span.bottom - 1))
    }
  }

  claim every y in 0..height {
    is_open(cutouts, from, to, y) or any span in result { span.bottom <= y < span.top }
  }

  across = cutouts.filter(cutout => cutout.from <= from and to <= cutout.to)
  var spans = List<Span>(), top: Int = height
  for cutout in across.sorted_by(cutout => -cutout.top) {
    if cutout.top < top { spans.push(Span { bottom: cutout.top, top }) }
    top = min(top, cutout.bottom)
  }

  if top > 0 { spans.push(Span { bottom: 0, top }) }
  spans
}

// How much of an upright line at `x` is on the wall, and not in an opening or along its frame.
pub fn wall_height_at(height: Offset, x: Int, cutouts: [Cutout]) -> Int {
  spans_to_paper(height, x, x, cutouts).sum(span => span.top - span.bottom)
}

// Whether any of that line is, between these heights.
pub fn has_wall_at(x: Int, bottom: Offset, top: Offset, cutouts: [Cutout]) -> Bool {
  spans_to_paper(top, x, x, cutouts).any(span => span.top > bottom)
}
