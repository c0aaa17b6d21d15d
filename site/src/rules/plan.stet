// A whole job, worked out. The page's rules are the claims on Plan, and every strip that it draws
// or lists comes from one.
import ./cutting { Cut }
import ./job { Job }
import ./layout { Column }
import ./paper { Paper }
import ./room { Hole }
import ./strips { Strip }

pub type Plan {
  pub readonly job: Job,
  // From left to right, starting at the finishing seam.
  pub readonly columns: List<Column>,
  // In the hanging order.
  pub readonly strips: List<Strip>,
  // In the cutting order. It's none if some strip is too long for a roll.
  pub readonly cuts: List<Cut>?,
  pub readonly rolls_to_buy: Int,
}
  // Neighboring strips match everywhere except at the finishing seam, where distances start again.
  claim every left in @strips {
    every right in @strips {
      if left.column.to == right.column.from { strips_match(@job.paper, left, right) }
    }
  }
  // Every strip has its trimming allowance, and comes whole from one roll.
  claim every strip in @strips {
    strip.length == strip.top - strip.bottom + 2 * @job.paper.trim
  }
  claim if @cuts is some(cuts) {
    is_permutation(cuts.map(cut => cut.strip), @strips) and cutting.can_be_cut(@job.paper, cuts)
  }
  claim (@cuts is none) == @strips.any(strip => strip.length > @job.paper.usable_length())
  // The rolls to buy are exactly those that the cutting list uses.
  claim if @cuts is some(cuts) { cutting.uses_rolls(cuts, @rolls_to_buy) }
  // Nobody is told to cut the same paper twice.
  claim if @cuts is some(cuts) { cutting.never_overlap(cuts) }
  // No roll runs out early, however far into it the first strip's place in the pattern comes.
  claim if @cuts is some(cuts) {
    every cut in cuts {
      every unrolled in 0..(if @job.paper.matching == :free { 1 } else { @job.paper.repeat }) {
        unrolled + cut.from + cut.strip.length <= @job.paper.length
      }
    }
  }
  // No wall is left bare.
  claim every x in 0..@job.room.perimeter() {
    any column in @columns { column.from <= x < column.to }
  }
  claim every column in @columns {
    strips.is_papered(@job.room.height, column, holes_from_seam(@job), @strips)
  }

// This goes by how each strip is cut, and not by where its column meant the pattern to be.
spec fn strips_match(paper: Paper, left: Strip, right: Strip) -> Bool {
  right.column.edge == left.column.edge + paper.width
    and layout.patterns_match(
      paper,
      strips.hung_motif_height(paper, left),
      strips.hung_motif_height(paper, right),
    )
}

// Strips that are true to two matching columns match each other too.
proof fn match_carries_over(paper: Paper, left: Strip, right: Strip) {
  require strips.is_true_to_column(paper, left) and strips.is_true_to_column(paper, right)
  claim if layout.joins_perfectly(paper, left.column, right.column) {
    strips_match(paper, left, right)
  }
}

pub fn Plan.new(job: Job) -> Plan {
  claim result.job == job

  columns = columns_for(job)
  all_strips = strips.plan_strips(job.paper, job.room.height, columns, holes_from_seam(job))
  prove every left in all_strips {
    every right in all_strips {
      if left.column.to == right.column.from { strips_match(job.paper, left, right) }
    }
  } by {
    match_carries_over(job.paper, left, right)
  }

  cuts = cutting.plan_cuts(job.paper, all_strips) catch _ {
    return Plan { job, columns, strips: all_strips, cuts: none, rolls_to_buy: 0 }
  }

  Plan { job, columns, strips: all_strips, cuts, rolls_to_buy: cutting.rolls_used(cuts) }
}

pub fn columns_for(job: Job) -> List<Column> {
  motif_at = job.from_seam(job.motif_position())
  layout.lay_columns(job.paper, job.room.perimeter(), motif_at, job.motif_height)
}

// Each opening is listed a second time, one lap further on. So one that the seam passes through is
// found at both ends of the run.
pub fn holes_from_seam(job: Job) -> List<Hole> {
  shifts = [-job.seam_position(), job.room.perimeter() - job.seam_position()]
  job.room.holes().flat_map(hole => shifts.map(shift => {
    Hole { ..hole, left: hole.left + shift, right: hole.right + shift }
  }))
}
