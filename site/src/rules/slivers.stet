// Finds the places where a strip leaves a piece that's too narrow to hang well.
import ./columns { columns_for }
import ./job { Job }
import ./layout { Column }
import ./room { Corner, Hole, OpeningKind }
import ./runs { Run }

pub type Cause = corner(Corner) | frame(OpeningKind) | seam
pub type Side = left | right

// A line on the wall where the paper is folded or cut, seen from one side. `reach` is how far
// `wall` goes on to that side, and `bottom` and `top` are the heights between which the line runs.
pub data Obstacle {
  cause: Cause,
  // For a frame, the number that its opening has.
  number: Int? = none,
  position: Int,
  side: Side,
  wall: Size,
  reach: Int,
  bottom: Int,
  top: Int,
}

// A piece of `column` that's only `width` wide, between an obstacle and the column's own edge,
// or between a frame and a corner.
pub data Sliver { obstacle: Obstacle, column: Column, width: Int }

// The position of its left edge.
pub fn Sliver.left(self, job: Job) -> Int {
  left = if @obstacle.side == :left { @obstacle.position - @width } else { @obstacle.position }
  left.floor_mod(job.room.perimeter())
}

// They're listed from left to right.
pub fn find_slivers(job: Job) -> List<Sliver> {
  List
    .filled_by(job.starts.size, run => slivers_in(job, run))
    .flat_map(slivers => slivers)
    .sorted_by(sliver => sliver.left(job))
}

// A piece that's part of a taller one isn't listed again.
pub fn slivers_in(job: Job, run: Size) -> List<Sliver> {
  (columns, walls) = (columns_for(job, run), job.runs()[run])
  holes = job.room.holes().filter(hole => walls.has(hole.wall))
  obstacles = corners(job, walls) + frames(job, holes) + seam_sides(job)
  var found = Map<(Int, Int), List<Sliver>>()
  for obstacle in obstacles.sorted_by(it => it.bottom - it.top) {
    sliver = sliver_at(job, run, columns, obstacle) else continue
    if is_in_opening(job, holes, sliver) { continue }
    edit taller = found.get_or_insert((sliver.left(job), sliver.width), [])
    if taller.any(it => it.obstacle.bottom <= obstacle.bottom and obstacle.top <= it.obstacle.top) {
      continue
    }

    taller.push(sliver)
  }

  found.values().flat_map(slivers => slivers)
}

fn sliver_at(job: Job, run: Size, columns: [Column], obstacle: Obstacle) -> Sliver? {
  // A frame or the seam that's right in a corner has none of its wall on that side.
  if obstacle.reach == 0 { return none }

  // Seen from the left, the seam is at the far end of the run, so this goes by the tick beside it.
  is_left = obstacle.side == :left
  beside = job.from_origin(run, if is_left { obstacle.position - 1 } else { obstacle.position })
  column = columns[columns.partition_point(column => column.to <= beside)]
  (at, far_side) = if is_left { (beside + 1, column.from) } else { (beside, column.to) }
  to_far_side = (far_side - at).abs()

  // A frame that's close to a corner leaves a ribbon between them, wherever the joins fall. Any
  // other piece has to end at a join on this wall, or it's for the next corner to report.
  width = min(to_far_side, obstacle.reach)
  if width < job.sliver_width {
    ends_at_join = to_far_side <= obstacle.reach and is_join(job, columns, far_side)
    if obstacle.cause is :frame(_) or ends_at_join { return Sliver { obstacle, column, width } }
  }

  // A join right on an outside corner leaves nothing to wrap round it, and would soon fray.
  frays = obstacle.cause == :corner(:outside) and at == column.from and is_join(job, columns, at)
  if frays and job.sliver_width > 0 { Sliver { obstacle, column, width: 0 } } else { none }
}

// Whether two strips meet at this side of a column. A run's ends aren't joins, but the seam is.
fn is_join(job: Job, columns: [Column], side: Int) -> Bool {
  0 < side < columns[columns.size - 1].to or job.room.is_all_papered()
}

// No paper hangs there, as when the seam is hidden in an archway that goes up to the ceiling.
fn is_in_opening(job: Job, holes: [Hole], sliver: Sliver) -> Bool {
  left = sliver.left(job)
  sliver.width > 0 and holes.any(hole => {
    hole.left <= left
      and left + sliver.width <= hole.right
      and hole.bottom <= sliver.obstacle.bottom
      and sliver.obstacle.top <= hole.top
  })
}

fn corners(job: Job, run: Run) -> List<Obstacle> {
  var found = List<Obstacle>()
  for index, wall in job.room.walls {
    if not run.has(index) { continue }
    before = job.room.walls[(index - 1).floor_mod(job.room.walls.size)]
    start = job.room.start_of(index)
    end = (start + wall.width) % job.room.perimeter()
    found.push(full_height(job, :corner(before.corner), start, :right, index, wall.width))
    found.push(full_height(job, :corner(wall.corner), end, :left, index, wall.width))
  }

  found
}

fn frames(job: Job, holes: [Hole]) -> List<Obstacle> {
  holes.flat_map(hole => {
    start = job.room.start_of(hole.wall)
    end = start + job.room.walls[hole.wall].width
    left = Obstacle {
      cause: :frame(hole.kind),
      number: hole.number,
      position: hole.left,
      side: :left,
      wall: hole.wall,
      reach: hole.left - start,
      bottom: hole.bottom,
      top: hole.top,
    }

    [left, Obstacle { ..left, position: hole.right, side: :right, reach: end - hole.right }]
  })
}

fn seam_sides(job: Job) -> List<Obstacle> {
  if not job.room.is_all_papered() { return [] }
  position = job.seam_position()
  spot = job.room.spot_at(position)
  rest_of_wall = job.room.walls[spot.wall].width - spot.along
  [
    full_height(job, :seam, position, :left, spot.wall, spot.along),
    full_height(job, :seam, position, :right, spot.wall, rest_of_wall),
  ]
}

fn full_height(
  job: Job,
  cause: Cause,
  position: Int,
  side: Side,
  wall: Size,
  reach: Int,
) -> Obstacle {
  Obstacle { cause, position, side, wall, reach, bottom: 0, top: job.room.height }
}
