// What dragging the starting strip, its motif or the finishing seam does to a job.
import ./job { Job }
import ./room { Room }
import ./runs { Run }
import ./scale { mm }

// The strip only slides sideways. Its motif can go up and down as well.
pub type Handle = strip | motif | seam

// Moves a run's handle to the right and upward. It snaps to any landmark of that run that's within
// `pull` of there.
pub fn moved(job: Job, run: Size, handle: Handle, right: Int, up: Int, pull: Int) -> Job {
  room = job.room
  if handle == :seam {
    return job.with_seam(snap(room, job.seam_position() + right, hiding_marks(room), pull))
  }

  position = snap(room, job.motif_position(run) + right, middles(room, job.runs()[run]), pull)
  rise = if handle == :motif and up.abs() > pull { up } else { 0 }
  job.with_motif(run, position, job.motif_level() + rise)
}

pub const key_step = 10 * mm

// Moves a flag by the arrow keys. The starting strip's flag raises and lowers its motif too.
pub fn nudged(job: Job, run: Size, handle: Handle, right: Int, up: Int) -> Job {
  if handle != :seam { return moved(job, run, :motif, right, up, 0) }

  // The seam has no field to type in, so it mustn't step over a corner or a frame.
  if right == 0 { job } else { moved(job, run, :seam, right, 0, key_step / 2) }
}

// The way from one position to another, which is negative if it's leftward. If every wall is
// papered, it's the shorter way round the room.
pub fn way_to(room: Room, from: Int, to: Int) -> Int {
  if not room.is_all_papered() { return to - from }
  half = room.perimeter() / 2
  (to - from + half).floor_mod(room.perimeter()) - half
}

// The landmarks come in tiers, so that a fireplace wins over the middle of the wall that it's on.
fn snap(room: Room, position: Int, tiers: [List<Int>], pull: Int) -> Int {
  for marks in tiers {
    nearest = marks.min_by(mark => way_to(room, position, mark).abs()) else continue
    if way_to(room, position, nearest).abs() <= pull { return nearest }
  }

  position
}

fn middles(room: Room, run: Run) -> List<List<Int>> {
  [
    run.holes(room).map(hole => hole.center()),
    run.walls(room).map(wall => run.middle_of(room, wall)),
  ]
}

fn hiding_marks(room: Room) -> List<List<Int>> {
  [
    List.filled_by(room.walls.size, wall => room.start_of(wall)),
    room.holes().flat_map(hole => [hole.left, hole.center(), hole.right]),
  ]
}
