// The lengths of a job that can be typed, each of which has a field of its own.
import ./job { Job, sliver_widths }
import ./paper
import ./room { Limits, Opening }

pub table Dimension | label: Str        | limits: Limits {
  left              | "From the left"   | room.offsets
  width             | "Width"           | room.wall_widths
  bottom            | "From the bottom" | room.offsets
  height            | "Height"          | room.wall_widths
}

pub type Measure =
  | room_height
  | wall_width(wall: Size)
  | opening(wall: Size, at: Size, dimension: Dimension)
  | roll_width
  | roll_length
  | trim
  | repeat
  | motif_along(run: Size)
  | motif_height
  | sliver_width

pub fn Measure.label(self) -> Str {
  match self {
    :room_height => "Height to paper"
    :wall_width(_) => "Wall's width"
    :opening(_, _, dimension) => dimension.label
    :roll_width => "Roll width"
    :roll_length => "Roll length"
    :trim => "Trimming allowance"
    :repeat => "Pattern repeat"
    :motif_along(_) => "Along its wall"
    :motif_height => "Up the wall"
    :sliver_width => "Too narrow under"
  }
}

pub fn Measure.limits(self, job: Job) -> Limits {
  match self {
    :room_height => room.room_heights
    :wall_width(_) => room.wall_widths
    :opening(_, _, dimension) => dimension.limits
    :roll_width => paper.roll_widths
    :roll_length => paper.roll_lengths
    :trim => paper.trims
    :repeat => paper.repeats
    :motif_along(run) => Limits { least: 0, most: job.room.walls[job.starts[run].spot.wall].width }
    :motif_height => Limits { least: 0, most: job.room.height }
    :sliver_width => sliver_widths
  }
}

pub fn Measure.length_in(self, job: Job) -> Int {
  match self {
    :room_height => job.room.height
    :wall_width(wall) => job.room.walls[wall].width
    :opening(wall, at, dimension) => dimension.length_in(job.room.walls[wall].openings[at])
    :roll_width => job.paper.width
    :roll_length => job.paper.length
    :trim => job.paper.trim
    :repeat => job.paper.repeat
    :motif_along(run) => min(job.starts[run].spot.along, @limits(job).most)
    :motif_height => job.motif_level()
    :sliver_width => job.sliver_width
  }
}

fn Dimension.length_in(self, opening: Opening) -> Int {
  match self {
    :left => opening.left
    :width => opening.width
    :bottom => opening.bottom
    :height => opening.height
  }
}

// The length has to be one that `Units.read_within` gives for this measure's limits.
pub fn Measure.set(self, edit job: Job, length: Int) {
  match self {
    :room_height => job.room.height = length
    :wall_width(wall) => job.room.walls[wall].width = length
    :opening(wall, at, :left) => job.room.walls[wall].openings[at].left = length
    :opening(wall, at, :width) => job.room.walls[wall].openings[at].width = length
    :opening(wall, at, :bottom) => job.room.walls[wall].openings[at].bottom = length
    :opening(wall, at, :height) => job.room.walls[wall].openings[at].height = length
    :roll_width => job.paper.width = length
    :roll_length => job.paper.length = length
    :trim => job.paper.trim = length
    :repeat => job.paper.repeat = length
    :motif_along(run) => job.starts[run].spot.along = length
    :motif_height => job.motif_height = length
    :sliver_width => job.sliver_width = length
  }
}
