// The room as the decorator measured it, in the terms that the claims use. None of this is built,
// and it calls none of the planner's functions, so a slip there can't change what a claim means.
import ./job { Job }
import ./room { Hole, Opening, Room, Spot, Wall }

pub spec fn whole_way_round(room: Room) -> Int { room.walls.sum(wall => wall.width) }

// How far a tape runs from the left end of the first wall to a place `along` this one.
pub spec fn way_round(room: Room, wall: Size, along: Int) -> Int {
  room.walls[..wall].sum(before => before.width) + along
}

// A spot is never past the end of its wall, and the end of the last wall is the start of the first.
pub spec fn way_to_spot(room: Room, spot: Spot) -> Int {
  along = min(spot.along, room.walls[spot.wall].width)
  way_round(room, spot.wall, along).floor_mod(whole_way_round(room))
}

pub spec fn fits(room: Room, wall: Wall, opening: Opening) -> Bool {
  opening.left + opening.width <= wall.width and opening.bottom + opening.height <= room.height
}

// The hole is just where this opening of this wall was measured, and of just its size.
pub spec fn is_hole_of(room: Room, wall: Size, opening: Opening, hole: Hole) -> Bool {
  fits(room, room.walls[wall], opening)
    and hole.kind == opening.kind
    and hole.wall == wall
    and hole.left == way_round(room, wall, opening.left)
    and hole.right == hole.left + opening.width
    and hole.bottom == opening.bottom
    and hole.top == hole.bottom + opening.height
}

pub spec fn was_measured(room: Room, hole: Hole) -> Bool {
  hole.wall < room.walls.size
    and any opening in room.walls[hole.wall].openings { is_hole_of(room, hole.wall, opening, hole) }
}

// Each of these openings of the wall has its hole, if it fits.
pub spec fn are_found(room: Room, wall: Size, openings: [Opening], holes: [Hole]) -> Bool {
  every opening in openings {
    if fits(room, room.walls[wall], opening) {
      any hole in holes { is_hole_of(room, wall, opening, hole) }
    }
  }
}

// The square tick that's `along` this wall and `up` it is in an opening, and needs no paper.
pub spec fn is_in_opening(room: Room, wall: Wall, along: Int, up: Int) -> Bool {
  any opening in wall.openings {
    fits(room, wall, opening)
      and opening.left <= along < opening.left + opening.width
      and opening.bottom <= up < opening.bottom + opening.height
  }
}

// How far a place on a wall is to the right of the seam that she chose.
pub spec fn past_seam(job: Job, wall: Size, along: Int) -> Int {
  (way_round(job.room, wall, along) - way_to_spot(job.room, job.seam)).floor_mod(
    whole_way_round(job.room)
  )
}
