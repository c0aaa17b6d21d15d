import ./helpers { keeping, partly_papered, random_job, two_walls, uneven_job, whole_mm }
import ./job { SliverWidth }
import ./paper
import ./plan
import ./room { Opening }
import ./scale { mm }

// Gives each sliver's cause, the position of its left edge, and its width, in millimeters.
fn found_in(job: Job) -> List<(Cause, Int, Int)> {
  find_slivers(job)
    .map(sliver => (sliver.obstacle.cause, whole_mm(sliver.left(job)), whole_mm(sliver.width)))
}

fn without_door(take job: Job) -> Job {
  job.room.walls[1].openings = []
  job
}

test "joins that are right in the inside corners leave no slivers" {
  expect found_in(two_walls(0)).is_empty()
}

test "a join just past a corner leaves a sliver on the next wall" {
  expect found_in(two_walls(30)) == [(:corner(:inside), 0, 30), (:corner(:inside), 2000, 30)]
}

test "a join just short of a corner leaves a sliver on this wall" {
  expect found_in(two_walls(-30)) == [(:corner(:inside), 1970, 30)]
}

test "a piece that's exactly as wide as the limit is fine" {
  expect found_in(two_walls(-79)).size == 1 and found_in(two_walls(-80)).is_empty()
}

test "the last strip can be a sliver, in the corner where the room's two ends meet" {
  expect found_in(without_door(two_walls(150))) == [(:corner(:inside), 3650, 50)]
}

test "a ribbon of paper beside a frame is a sliver, but a small notch in a strip isn't" {
  // The joins are at 2250 and 3250, and then at 2350 and 3350.
  expect found_in(two_walls(250)) == [(:frame(:door), 2250, 50), (:frame(:door), 3200, 50)]
  expect found_in(two_walls(350)).is_empty()
}

test "a sliver beside a window or a fireplace runs just the height of its frame" {
  kind = each(OpeningKind.window, :fireplace)
  var job = two_walls(0)

  // The joins are at 500 and 1500.
  job.room.walls[0].openings.push(Opening {
    kind,
    left: 530 * mm,
    width: 910 * mm,
    bottom: 800 * mm,
    height: 1200 * mm,
  })

  expect found_in(job) == [(:frame(kind), 500, 30), (:frame(kind), 1440, 60)]
  expect find_slivers(job)
      .map(it => (it.obstacle.side, whole_mm(it.obstacle.bottom), whole_mm(it.obstacle.top)))
    == [(:left, 800, 2000), (:right, 800, 2000)]
}

test "a join in a corner leaves a sliver between there and a frame that's close by" {
  var job = two_walls(0)
  window = Opening {
    kind: :window,
    left: 40 * mm,
    width: 1900 * mm,
    bottom: 800 * mm,
    height: 1200 * mm,
  }

  job.room.walls[0].openings.push(window)
  expect found_in(job) == [(:frame(:window), 0, 40), (:frame(:window), 1940, 60)]
}

test "a strip that turns a corner and meets a frame leaves the same sliver" {
  // The joins are at 1750 and 2250, and the door is 3 cm past the corner at 2000.
  var job = two_walls(250)
  job.room.walls[1].openings[0].left = 30 * mm
  expect found_in(job) == [(:frame(:door), 2000, 30)]
}

test "the finishing seam can cut a sliver in the middle of a wall" {
  expect found_in(two_walls(0).with_seam(1540 * mm)) == [(:seam, 1500, 40)]
}

test "a join right on an outside corner is reported" {
  var job = two_walls(0)
  job.room.walls[0].corner = :outside
  expect found_in(job) == [(:corner(:outside), 2000, 0)]
}

test "a sliver that a frame and the seam both bound is reported once" {
  expect found_in(two_walls(250).with_seam(2300 * mm)).count(found => found.1 == 2250) == 1
}

test "a sliver is marked for all of its height, where two lines bound it" {
  // The seam runs up the door's frame, and on to the ceiling.
  beside_door = find_slivers(two_walls(250).with_seam(2300 * mm))
    .filter(it => it.obstacle.position == 2300 * mm)
  expect beside_door.map(it => (whole_mm(it.obstacle.bottom), whole_mm(it.obstacle.top)))
    == [(0, 2400)]

  var job = two_walls(0)
  lower = Opening {
    kind: :window,
    left: 530 * mm,
    width: 700 * mm,
    bottom: 300 * mm,
    height: 500 * mm,
  }

  job.room.walls[0].openings = [lower, Opening { ..lower, bottom: 1500 * mm }]
  expect find_slivers(job).map(it => (whole_mm(it.obstacle.bottom), whole_mm(it.obstacle.top)))
    == [(300, 800), (1500, 2000)]
}

test "a sliver between a corner and the seam is put down to the corner" {
  var job = two_walls(0).with_seam(2050 * mm)
  job.room.walls[0].corner = :outside
  expect found_in(job) == [(:corner(:outside), 2000, 50)]
}

test "a run's ends aren't joins, and a wall that's left out has no slivers" {
  var job = two_walls(0)
  (job.room.walls[0].corner, job.room.walls[1].corner) = (:outside, :outside)
  expect found_in(job).size == 2 and found_in(keeping(job, [0])).is_empty()
  expect found_in(keeping(two_walls(30), [0])) == [(:corner(:inside), 0, 30)]

  // One strip covers all of a wall of 5 cm, until a join is put on it.
  job.room.walls[0].width = 50 * mm
  narrow = keeping(job, [0]).with_start(0, 25 * mm)
  expect found_in(narrow).is_empty()
  expect found_in(Job { ..narrow, paper: paper.Paper { ..job.paper, motif_place: :edge } }).size
    == 2
}

test "a frame that's right at a run's end leaves no sliver there, but one that's close does" {
  var job = keeping(two_walls(0), [1])
  (job.room.walls[1].openings[0].left, job.room.walls[1].openings[0].width) = (0, 1700 * mm)
  expect found_in(job).is_empty()
  job.room.walls[1].openings[0].width = 1660 * mm
  expect found_in(job) == [(:frame(:door), 3660, 40)]
}

// This walks along each wall a millimeter at a time, in from both of its ends.
test "the slivers at corners are those that a tape measure finds" (seed: Int) {
  job = random_job(seed)
  perimeter = job.room.perimeter()
  joins = columns_for(job, 0).map(column => (job.seam_position() + column.from) % perimeter)
  var measured = List<(Int, Int)>(), start = 0
  for wall in job.room.walls {
    end = start + wall.width
    reach = List.filled_by(min(wall.width, job.sliver_width - mm) / mm, i => (i + 1) * mm)
    if reach.first_where(gap => joins.has((start + gap) % perimeter)) is some(gap) {
      measured.push((start, gap))
    }

    if reach.first_where(gap => joins.has(end - gap)) is some(gap) {
      measured.push((end - gap, gap))
    }

    start = end
  }

  // There's no paper in an opening that runs from the floor to the ceiling.
  archways = job.room.holes().filter(hole => hole.bottom == 0 and hole.top == job.room.height)
  measured.retain(
    ((left, gap)) => not archways.any(it => it.left <= left and left + gap <= it.right)
  )

  at_corners = found_in(job).filter(found => found.0 is :corner(_) and found.2 > 0)
  expect Set.of(at_corners.map(found => (found.1, found.2)))
    == Set.of(measured.map(it => (whole_mm(it.0), whole_mm(it.1))))
  expect Set.of(at_corners.map(found => (found.1, found.2))).size == at_corners.size
}

// A narrow piece as the tape finds it, with the line on the wall that it was measured from.
data Piece { left: Int, width: Int, cause: Cause, side: Side, wall: Int, bottom: Int, top: Int }

// Each line on a wall that paper is cut or folded at: its cause, how far along it is, the side that
// the paper is on, and the heights between which it runs.
fn lines_on(job: Job, index: Int) -> List<(Cause, Int, Side, Int, Int)> {
  (walls, height) = (job.room.walls, job.room.height)
  wall = walls[index]
  var lines: List<(Cause, Int, Side, Int, Int)> = [
    (:corner(walls[(index + walls.size - 1) % walls.size].corner), 0, :right, 0, height),
    (:corner(wall.corner), wall.width, :left, 0, height),
  ]

  for opening in wall.openings {
    (right, top) = (opening.left + opening.width, opening.bottom + opening.height)
    if right > wall.width or top > height { continue }
    lines.push((:frame(opening.kind), opening.left, :left, opening.bottom, top))
    lines.push((:frame(opening.kind), right, :right, opening.bottom, top))
  }

  if job.seam.wall == index and walls.all(it => it.is_papered) {
    for side in Side.all {
      lines.push((:seam, min(job.seam.along, wall.width), side, 0, height))
    }
  }

  lines
}

// Walks out from each line by half millimeters, until it meets a join or the end of the wall.
// Paper ends at a frame, so a piece between there and a corner is as awkward as one at a join.
fn measure_pieces(job: Job) -> List<Piece> {
  perimeter = job.room.perimeter()
  is_whole = job.room.walls.all(wall => wall.is_papered)
  joins = Set.of(
    plan.Plan(job).columns
      .filter(it => is_whole or it.from > 0)
      .map(it => (job.origin(it.run) + it.from) % perimeter)
  )

  gaps = List.filled_by(max(job.sliver_width - 1, 0) / (mm / 2), i => (i + 1) * mm / 2)
  var pieces = List<Piece>(), start = 0
  for index, wall in job.room.walls {
    for (cause, along, side, bottom, top) in lines_on(job, index) {
      if not wall.is_papered { continue }
      found = gaps.first_where(gap => {
        reached = if side == :left { along - gap } else { along + gap }
        is_in_corner = cause is :frame(_) and (reached == 0 or reached == wall.width)
        is_in_corner or (0 <= reached <= wall.width and joins.has((start + reached) % perimeter))
      })

      is_on_corner = cause == :corner(:outside) and side == :right and joins.has(start)
      if found is none and not (is_on_corner and job.sliver_width > 0) { continue }
      width = found else 0
      left = if side == :left { along - width } else { along }
      is_air = wall.openings.any(it => {
        job.room.has_space_for(wall, it)
          and it.left <= left < left + width <= it.left + it.width
          and it.bottom <= bottom < top <= it.bottom + it.height
      })

      if is_air { continue }
      pieces.push(Piece { left: start + left, width, cause, side, wall: index, bottom, top })
    }

    start += wall.width
  }

  pieces
}

fn marks(job: Job, sliver: Sliver, piece: Piece) -> Bool {
  (sliver.left(job), sliver.width) == (piece.left, piece.width)
    and sliver.obstacle.bottom <= piece.bottom
    and piece.top <= sliver.obstacle.top
}

test "the slivers at corners, frames and the seam are those that a tape measure finds" (
  seed: Int,
  is_on_grid: Bool,
  sliver_width: SliverWidth,
) {
  room = if is_on_grid { random_job(seed) } else { uneven_job(seed) }
  job = Job { ..each(room, partly_papered(room, seed)), sliver_width }
  (measured, slivers) = (measure_pieces(job), find_slivers(job))
  expect slivers.map(sliver => sliver.left(job)).is_sorted()

  // Each piece is marked from its bottom to its top.
  for piece in measured { expect slivers.any(it => marks(job, it, piece)) }

  for sliver in slivers {
    Obstacle { cause, side, wall, bottom, top, .. } = sliver.obstacle
    (left, width) = (sliver.left(job), sliver.width)
    piece = Piece { left, width, cause, side, wall, bottom, top }
    expect measured.has(piece) and slivers.count(it => marks(job, it, piece)) == 1
    expect sliver.column.from <= job.from_origin(sliver.column.run, left)
      and job.from_origin(sliver.column.run, left) + width <= sliver.column.to
  }
}

test "a narrow piece of thin air, inside an opening, isn't a sliver" {
  // The seam is 3 cm past the join at 2500, in an archway that goes right up to the ceiling.
  var arch = two_walls(0).with_seam(2530 * mm)
  expect found_in(arch) == [(:seam, 2500, 30)]
  arch.room.walls[1].openings[0].height = 2400 * mm
  expect found_in(arch).is_empty()

  // The join at 2250 is 5 cm from the door, and then a window of the door's height fills that gap.
  var glazed = two_walls(250)
  window = Opening { kind: :window, left: 0, width: 300 * mm, bottom: 0, height: 2000 * mm }
  glazed.room.walls[1].openings.push(window)
  expect found_in(glazed) == [(:frame(:door), 3200, 50)]
  glazed.room.walls[1].openings[1].height = 1999 * mm
  expect found_in(glazed).size == 2

  // The join at 2030 is just past a corner, and then the archway is moved right up to that corner.
  var tight = two_walls(30)
  tight.room.walls[1].openings[0] = Opening { ..arch.room.walls[1].openings[0], left: 0 }
  expect found_in(tight) == [(:corner(:inside), 0, 30)]
}
