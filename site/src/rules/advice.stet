// What an experienced decorator would suggest: what to center on, where to finish, and how far to
// slide the strips to be rid of slivers.
import ./cutouts { Cutout, cutouts_from, wall_height_at }
import ./job { Job }
import ./room { Hole, Room }
import ./scale { mm, sixteenth }
import ./slivers

// Something to center the motif on, such as "the fireplace".
pub data Focus { name: Text, position: Int }

// A middle may be on a half millimeter, which is too little for a tape to tell from the whole one.
pub fn is_at(position: Int, mark: Int) -> Bool { (position - mark).abs() < sixteenth / 2 }

// An opening is called by its kind, and by its wall too if there are others like it.
fn name_of(room: Room, hole: Hole) -> Text {
  is_only = room.holes().count(other => other.kind == hole.kind) == 1
  if is_only {
    "the {hole.kind.name}"
  } else {
    room.name_opening(hole.wall, hole.kind, hole.number)
  }
}

fn focus_on(room: Room, hole: Hole) -> Focus {
  Focus { name: name_of(room, hole), position: hole.center() }
}

fn focus_on_wall(job: Job, run: Size, wall: Size) -> Focus {
  Focus { name: job.room.name_of(wall), position: job.runs()[run].middle_of(job.room, wall) }
}

// The run's fireplaces, and then its windows.
fn features(job: Job, run: Size) -> List<Focus> {
  holes = job.runs()[run].holes(job.room).filter(hole => hole.kind != :door)
  holes.sorted_by(hole => hole.kind != :fireplace).map(hole => focus_on(job.room, hole))
}

// Those, and then the wall that its motif is on now.
pub fn focuses(job: Job, run: Size) -> List<Focus> {
  features(job, run) + [focus_on_wall(job, run, job.starts[run].spot.wall)]
}

// Where the motif goes to center a join on this, unless that's past the run's end. A motif that's
// split along the roll's edges is on a join already.
pub fn motif_for_join(job: Job, run: Size, focus: Focus) -> Int? {
  if job.paper.motif_place != :middle { return none }
  position = focus.position + job.paper.width / 2
  if job.room.is_all_papered() { return position % job.room.perimeter() }
  if position <= job.runs()[run].right(job.room) { position } else { none }
}

// What the motif is placed to center a join on. That may be a narrow wall to the left of its own.
pub fn focus_of_join(job: Job, run: Size) -> Focus? {
  walls = job.runs()[run].walls(job.room).map(wall => focus_on_wall(job, run, wall))
  (features(job, run) + walls).first_where(focus => {
    motif_for_join(job, run, focus) is some(wanted) and is_at(job.motif_position(run), wanted)
  })
}

// The seam passes through the starting strip's left half, so there's no join at that edge.
pub fn is_join_cut_off(job: Job, run: Size) -> Bool {
  (along, half) = (job.motif_distance(run), job.paper.width / 2)
  along < half and not is_at(along, half)
}

// What a run's motif seems to be aimed at: the opening that it's over, or else its wall. If there
// are several, one that it's centered on comes first.
pub fn nearest_focus(job: Job, run: Size) -> Focus {
  (position, own_wall) =
    (job.motif_position(run), focus_on_wall(job, run, job.starts[run].spot.wall))
  in_line = job.runs()[run].holes(job.room).filter(hole => hole.left <= position <= hole.right)
  hole = in_line.min_by(hole => not is_at(position, hole.center())) else return own_wall
  if is_at(position, own_wall.position) and not is_at(position, hole.center()) {
    own_wall
  } else {
    focus_on(job.room, hole)
  }
}

// A place for the finishing seam, of which `showing` would be on the wall.
pub data Hideout { name: Text, position: Int, showing: Int }

// Doors and windows, and inside corners, with the shortest seam first. A fireplace is what people
// look at, and a join on an outside corner frays, so neither is offered.
pub fn hideouts(room: Room) -> List<Hideout> {
  cutouts = cutouts_from(room, 0)
  var places = room.holes()
    .filter(hole => hole.kind != :fireplace)
    .map(hole => ("Over {name_of(room, hole)}", hole.center()))
  for index, wall in room.walls {
    if wall.corner == :outside { continue }
    next = (index + 1) % room.walls.size
    places.push(("Corner of {room.name_of(index)} and {room.name_of(next)}", room.start_of(next)))
  }

  places
    .map(((name, position)) => {
      Hideout { name, position, showing: showing_at(room, position, cutouts) }
    })
    .sorted_by(hideout => hideout.showing)
}

pub fn seam_showing(job: Job) -> Int {
  showing_at(job.room, job.seam_position(), cutouts_from(job.room, 0))
}

// The cutouts are measured from position 0. That corner itself is looked at a lap further on, where
// it has the last wall's frames beside it as well as the first's.
fn showing_at(room: Room, position: Int, cutouts: [Cutout]) -> Int {
  wall_height_at(room.height, if position == 0 { room.perimeter() } else { position }, cutouts)
}

// Sliding every strip of a run this far to the right leaves this many slivers in it.
pub data Slide { right: Int, slivers: Int }

const slide_step = 5 * mm

// How many steps to try to the left, and to the right. Half a width each way reaches every
// arrangement of the joins. What a run's end cuts off one way is made up the other.
fn steps_to_try(job: Job, run: Size) -> (Int, Int) {
  half = job.paper.width / 2 / slide_step + 1
  if job.room.is_all_papered() { return (half, half) }
  along = job.motif_distance(run)
  (left, right) = (along / slide_step, (job.width_of(run) - along) / slide_step)
  (min(left, max(half, 2 * half - right)), min(right, max(half, 2 * half - left)))
}

// Finds the shortest slide that leaves the fewest slivers, if that's fewer than there are now.
pub fn best_slide(job: Job, run: Size) -> Slide? {
  count_now = slivers.slivers_in(job, run).size
  if count_now == 0 { return none }
  (leftward, rightward) = steps_to_try(job, run)
  slides = List.filled_by(leftward + rightward + 1, i => {
    right = (i - leftward) * slide_step
    Slide { right, slivers: slivers.slivers_in(slid(job, run, right), run).size }
  })

  // No wall is measured or plumbed exactly, so a slide is judged by the steps beside it too.
  var best: Slide? = none, best_rank = (count_now, 0)
  for i in 1..slides.size - 1 {
    worst = max(slides[i].slivers, max(slides[i - 1].slivers, slides[i + 1].slivers))
    rank = (worst, slides[i].right.abs())
    if rank < best_rank { (best, best_rank) = (slides[i], rank) }
  }

  best
}

pub fn slid(job: Job, run: Size, right: Int) -> Job {
  job.with_start(run, job.motif_position(run) + right)
}
