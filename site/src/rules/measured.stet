// The room as the decorator measured it, in the terms that the claims use. None of this is built,
// and it calls none of the planner's functions, so a slip there can't change what a claim means.
import ./job { Job }
import ./room { Hole, Opening, Room, Spot, Wall }
import ./runs { Run }

pub spec fn whole_way_round(room: Room) -> Int { room.walls.sum(wall => wall.width) }

// How far a tape runs from the left end of the first wall to a place `along` this one.
pub spec fn way_round(room: Room, wall: Size, along: Int) -> Int {
  room.walls[..wall].sum(before => before.width) + along
}

// A spot is never past the end of its wall, and the end of the last wall is the start of the first.
pub spec fn way_to_spot(room: Room, spot: Spot) -> Int {
  along = min(spot.along, room.walls[spot.wall].width)
  way_round(room, spot.wall, along).floor_mod(whole_way_round(room))
}

pub spec fn fits(room: Room, wall: Wall, opening: Opening) -> Bool {
  opening.left + opening.width <= wall.width and opening.bottom + opening.height <= room.height
}

// The hole is just where this opening of this wall was measured, and of just its size.
pub spec fn is_hole_of(room: Room, wall: Size, opening: Opening, hole: Hole) -> Bool {
  fits(room, room.walls[wall], opening)
    and hole.kind == opening.kind
    and hole.wall == wall
    and hole.left == way_round(room, wall, opening.left)
    and hole.right == hole.left + opening.width
    and hole.bottom == opening.bottom
    and hole.top == hole.bottom + opening.height
}

pub spec fn was_measured(room: Room, hole: Hole) -> Bool {
  hole.wall < room.walls.size
    and any opening in room.walls[hole.wall].openings { is_hole_of(room, hole.wall, opening, hole) }
}

// Each of these openings of the wall has its hole, if it fits.
pub spec fn are_found(room: Room, wall: Size, openings: [Opening], holes: [Hole]) -> Bool {
  every opening in openings {
    if fits(room, room.walls[wall], opening) {
      any hole in holes { is_hole_of(room, wall, opening, hole) }
    }
  }
}

// The square tick that's `along` this wall and `up` it is in an opening, and needs no paper.
pub spec fn is_in_opening(room: Room, wall: Wall, along: Int, up: Int) -> Bool {
  any opening in wall.openings {
    fits(room, wall, opening)
      and opening.left <= along < opening.left + opening.width
      and opening.bottom <= up < opening.bottom + opening.height
  }
}

pub spec fn is_all_papered(room: Room) -> Bool {
  every wall in room.walls { wall.is_papered }
}

pub spec fn is_in_run(run: Run, wall: Int) -> Bool {
  if run.first <= run.last {
    run.first <= wall <= run.last
  } else {
    wall >= run.first or wall <= run.last
  }
}

// It's the whole ring, or else it has only papered walls, and one that's left out beyond each end.
pub spec fn is_run(room: Room, run: Run) -> Bool {
  last_wall = room.walls.size - 1
  if is_all_papered(room) { return run.first == 0 and run.last == last_wall }
  run.first <= last_wall
    and run.last <= last_wall
    and (every index, wall in room.walls {
      if is_in_run(run, index) { wall.is_papered }
    })
    and not room.walls[if run.first == 0 { last_wall } else { run.first - 1 }].is_papered
    and not room.walls[if run.last == last_wall { 0 } else { run.last + 1 }].is_papered
}

// Each papered wall is in one of the runs, which are in the order of their leftmost walls' numbers.
pub spec fn are_runs(room: Room, runs: [Run]) -> Bool {
  (every run in runs { is_run(room, run) })
    and (every later in 0..runs.size {
      every earlier in 0..later { runs[earlier].first < runs[later].first }
    })
    and every index, wall in room.walls {
      if wall.is_papered {
        any run in runs { is_in_run(run, index) }
      }
    }
}

// With every wall papered, the one run begins and ends at the seam that she chose.
pub spec fn way_to_left_end(job: Job, run: Run) -> Int {
  if is_all_papered(job.room) {
    way_to_spot(job.room, job.seam)
  } else {
    way_round(job.room, run.first, 0)
  }
}

// How far a place on a wall is to the right of the run's left end.
pub spec fn past_left_end(job: Job, run: Run, wall: Size, along: Int) -> Int {
  (way_round(job.room, wall, along) - way_to_left_end(job, run)).floor_mod(
    whole_way_round(job.room)
  )
}

pub spec fn run_width(room: Room, run: Run) -> Int {
  way = way_round(room, run.last, room.walls[run.last].width) - way_round(room, run.first, 0)
  if run.first <= run.last { way } else { way + whole_way_round(room) }
}

pub spec fn way_to_motif(job: Job, run: Run, spot: Spot) -> Int {
  past_left_end(job, run, 0, way_to_spot(job.room, spot))
}
