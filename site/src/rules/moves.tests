import ./columns { columns_for }
import ./examples
import ./helpers { keeping, partly_papered, two_walls, uneven_job }
import ./plan
import ./room { Offset }

test "the motif snaps to the middle of a wall or an opening, once it's near" {
  job = two_walls(0)
  expect moved(job, 0, :strip, -220 * mm, 0, 30 * mm).motif_position(0) == 1000 * mm
  expect moved(job, 0, :strip, -219 * mm, 0, 30 * mm).motif_position(0) == 1031 * mm
  expect moved(job, 0, :strip, 1480 * mm, 0, 30 * mm).motif_position(0) == 2750 * mm
}

test "an opening's middle wins over its wall's, even if that's nearer" {
  expect moved(two_walls(0), 0, :strip, 1570 * mm, 0, 80 * mm).motif_position(0) == 2750 * mm
}

test "only the motif rises, and not for a wobble, nor past the ceiling or the floor" {
  job = two_walls(0)
  expect moved(job, 0, :strip, 0, 200 * mm, 30 * mm).motif_height == 1500 * mm
  expect [30, 200, 5000, -5000].map(up => moved(job, 0, :motif, 0, up * mm, 30 * mm).motif_height)
    == [1500 * mm, 1700 * mm, 2400 * mm, 0]
}

test "the seam snaps to corners and frames, and goes round from one end to the other" {
  job = two_walls(0)
  expect [1990, 2310, -20, -100, 3800].map(
    right => moved(job, 0, :seam, right * mm, 0, 30 * mm).seam_position()
  ) == [2000 * mm, 2300 * mm, 0, 3600 * mm, 100 * mm]
  expect moved(job, 0, :seam, 500 * mm, 500 * mm, 30 * mm).starts == job.starts
}

fn main_motif_height(job: Job) -> Int {
  start = columns_for(job, 0).first_where(it => it.step == 0) else panic("there's always one")
  start.motif_height
}

test "a move that's only sideways never raises or lowers the pattern" (
  motif_height: Offset,
  handle: Handle,
  right: i16,
) {
  job = Job { ..two_walls(0), motif_height }
  expect main_motif_height(moved(job, 0, handle, Int(right) * mm, 0, 30 * mm))
    == main_motif_height(job)
}

// A mark that's within a step of another is left out, since a drag can't tell those apart either.
test "the arrow keys take the seam to each place that a drag snaps it to, and never back" (
  seed: Int,
  is_leftward: Bool,
) {
  var job = uneven_job(seed), stops = Set<Int>(), traveled = 0
  room = copy job.room
  step = if is_leftward { -key_step } else { key_step }
  while traveled < room.perimeter() + key_step {
    next = nudged(job, 0, :seam, step, 0)
    way = way_to(room, job.seam_position(), next.seam_position())
    expect (way - step).abs() <= key_step / 2
    stops.add(next.seam_position())
    (job, traveled) = (next, traveled + way.abs())
  }

  marks = hiding_marks(room).flat_map(tier => tier.map(mark => mark % room.perimeter()))
  for mark in marks {
    expect stops.has(mark) or marks.any(other => 0 < way_to(room, mark, other).abs() <= key_step)
  }

  expect nudged(job, 0, :seam, 0, key_step).seam_position() == job.seam_position()
}

test "a Start stops at its run's ends, and only snaps to what's in that run" {
  job = keeping(examples.sitting_room(), [1, 5])
  expect [-9000, -100, -20, 9000, 14_400].map(right => {
    spot = moved(job, 0, :strip, right * mm, 0, 30 * mm).starts[0].spot
    (spot.wall, helpers.whole_mm(spot.along))
  }) == [(1, 0), (1, 440), (1, 540), (1, 1080), (1, 1080)]

  // The middle of Left return is within the pull of here.
  expect moved(job, 0, :strip, 530 * mm, 0, 200 * mm).starts[0].spot.along == 1070 * mm
}

test "a Start goes on from the last wall to the first, and snaps there" {
  job = keeping(examples.sitting_room(), [0, 7])
  expect moved(job, 0, :strip, 2450 * mm, 0, 30 * mm).starts[0].spot
    == room.Spot { wall: 0, along: 680 * mm }
}

test "moving a Start sideways moves only its own run's strips" (seed: Int, right: i16) {
  job = partly_papered(uneven_job(seed), seed)
  for run in 0..job.starts.size {
    after = moved(job, run, :strip, Int(right) * mm, 0, 30 * mm)
    expect plan.Plan(after).columns.filter(it => it.run != run)
      == plan.Plan(job).columns.filter(it => it.run != run)
  }
}
