// What's said in the same words in more than one place, such as on the screen and in print.
import ../rules/job { Job }
import ../rules/layout
import ../rules/measure { Measure }
import ../rules/paper { Match }
import ../rules/slivers { Sliver }

pub const fewer_rolls = "Fewer rolls may be possible."
pub const no_seam = "There's no finishing seam, since the paper doesn't meet itself."

pub fn describe_mismatch(job: Job) -> Text {
  miss = layout.mismatch(job.paper, job.room.perimeter())
  (across, up) = (job.units.show(miss.sideways), job.units.show(miss.vertical))
  match (job.units.can_show(miss.sideways), job.units.can_show(miss.vertical)) {
    _ if job.paper.matching == :free => "A free match has no motif to line up."
    (false, false) => "By luck, the pattern meets itself."
    (true, false) => "The pattern misses by {across} sideways."
    (false, true) => "The pattern misses by {up} in height."
    (true, true) => "The pattern misses by {across} sideways and {up} in height."
  }
}

pub fn describe_sliver(job: Job, sliver: Sliver) -> Text {
  obstacle = sliver.obstacle
  (width, wall) = (job.units.show(sliver.width), job.room.name_of(obstacle.wall))
  end = if obstacle.side == :left { "right" } else { "left" }
  match obstacle.cause {
    :corner(_) if sliver.width == 0 => "A join right on the outside corner at the left of {wall}"
    :corner(corner) => "{width} by the {corner.name} corner at the {end} of {wall}"
    :frame(kind) => {
      opening = job.room.name_opening(obstacle.wall, kind, obstacle.number)
      "{width} to the {obstacle.side.name} of {opening}"
    }
    :seam => "{width} to the {obstacle.side.name} of the finishing seam"
  }
}

pub table describe_match(matching: Match) -> Str {
  :straight  => "Straight match"
  :half_drop => "Half drop"
  :free      => "Free match"
}

pub fn ask_for(measure: Measure, job: Job) -> Text {
  limits = measure.limits(job)
  "Enter {job.units.number(limits.least)} to {job.units.show(limits.most)}."
}
