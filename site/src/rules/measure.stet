// The lengths of a job that can be typed, each of which has a field of its own.
import ./job { Job, sliver_widths }
import ./paper
import ./room { Limits, Opening }

pub table Dimension | label: Str        | limits: Limits {
  left              | "From the left"   | room.offsets
  width             | "Width"           | room.extents
  bottom            | "From the bottom" | room.offsets
  height            | "Height"          | room.extents
}

pub type Measure =
  | room_height
  | wall_width(wall: Size)
  | opening(wall: Size, at: Size, dimension: Dimension)
  | roll_width
  | roll_length
  | trim
  | repeat
  | motif_along(run: Size)
  | motif_height
  | sliver_width

pub fn Measure.label(self) -> Str {
  match self {
    :room_height => "Height to paper"
    :wall_width(_) => "Wall's width"
    :opening(_, _, dimension) => dimension.label
    :roll_width => "Roll width"
    :roll_length => "Roll length"
    :trim => "Trimming allowance"
    :repeat => "Pattern repeat"
    :motif_along(_) => "Along its wall"
    :motif_height => "Up the wall"
    :sliver_width => "Too narrow under"
  }
}

pub fn Measure.limits(self, job: Job) -> Limits {
  match self {
    :room_height => room.room_heights
    :wall_width(_) => room.extents
    :opening(_, _, dimension) => dimension.limits
    :roll_width => paper.roll_widths
    :roll_length => paper.roll_lengths
    :trim => paper.trims
    :repeat => paper.repeats
    :motif_along(run) => Limits { least: 0, most: job.room.walls[job.starts[run].spot.wall].width }
    :motif_height => Limits { least: 0, most: job.room.height }
    :sliver_width => sliver_widths
  }
}

pub fn Measure.length_in(self, job: Job) -> Int {
  match self {
    :room_height => job.room.height
    :wall_width(wall) => job.room.walls[wall].width
    :opening(wall, at, dimension) => dimension.length_in(job.room.walls[wall].openings[at])
    :roll_width => job.paper.width
    :roll_length => job.paper.length
    :trim => job.paper.trim
    :repeat => job.paper.repeat
    :motif_along(run) => min(job.starts[run].spot.along, @limits(job).most)
    :motif_height => job.motif_level()
    :sliver_width => job.sliver_width
  }
}

fn Dimension.length_in(self, opening: Opening) -> Int {
  match self {
    :left => opening.left
    :width => opening.width
    :bottom => opening.bottom
    :height => opening.height
  }
}

// The length has to be one that `Units.read_within` gives for this measure's limits.
pub fn Measure.set(self, edit job: Job, length: Int) {
  match self {
    :room_height => job.room.height = length
    :wall_width(wall) => job.room.walls[wall].width = length
    :opening(wall, at, :left) => job.room.walls[wall].openings[at].left = length
    :opening(wall, at, :width) => job.room.walls[wall].openings[at].width = length
    :opening(wall, at, :bottom) => job.room.walls[wall].openings[at].bottom = length
    :opening(wall, at, :height) => job.room.walls[wall].openings[at].height = length
    :roll_width => job.paper.width = length
    :roll_length => job.paper.length = length
    :trim => job.paper.trim = length
    :repeat => job.paper.repeat = length
    :motif_along(run) => job.starts[run].spot.along = length
    :motif_height => job.motif_height = length
    :sliver_width => job.sliver_width = length
  }
}

// What it's called away from its field, such as "Wall 1's width".
pub fn Measure.name_in(self, job: Job) -> Text {
  match self {
    :wall_width(wall) => "{job.room.name_of(wall)}'s width"
    :opening(wall, at, _) => "“{@label()}” of {job.room.name_opening_at(wall, at)}"
    :motif_along(run) => "“{@label()}” on {job.room.name_of(job.starts[run].spot.wall)}"
    else => "“{@label()}”"
  }
}

// The same measure once the job has changed, since walls, openings and runs are known by their
// places in lists. It's none if what it measured has gone.
pub fn Measure.after(self, before: Job, after: Job) -> Measure? {
  (old_walls, new_walls) = (before.room.walls, after.room.walls)
  match self {
    :wall_width(wall) => :wall_width(try index_after(wall, old_walls, new_walls))
    :opening(wall, at, dimension) => {
      new_wall = try index_after(wall, old_walls, new_walls)
      new_at = try index_after(at, old_walls[wall].openings, new_walls[new_wall].openings)
      :opening(new_wall, new_at, dimension)
    }
    // A Start only goes to another wall by being moved, and then the room is as it was.
    :motif_along(run) if before.room != after.room => {
      wall = try index_after(before.starts[run].spot.wall, old_walls, new_walls)
      :motif_along(try after.starts.find_where(start => start.spot.wall == wall))
    }
    else => self
  }
}

// Undo doesn't say what it added or removed, so that's found by comparing the lists from both ends.
pub fn index_after<T: Equal>(index: Size, before: [T], after: [T]) -> Size? {
  require index < before.size
  claim if result is some(found) { found < after.size }
  claim if before.size == after.size { result == index }

  if before.size == after.size { return index }
  shorter = min(before.size, after.size)
  var first = 0, last = 0
  while first < shorter and before[first] == after[first] { first += 1 }
  while first + last < shorter and before[before.size - 1 - last] == after[after.size - 1 - last] {
    last += 1
  }

  if index < first { return index }
  if index >= before.size - last { index + after.size - before.size } else { none }
}
