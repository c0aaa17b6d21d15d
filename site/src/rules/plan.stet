// A whole job, worked out. Every strip that the page draws or lists comes from a Plan, so its
// claims are the page's promises. The lemmas that prove them are in proofs/plan.stet.
import ./columns { all_columns, span_every_run }
import ./cutouts { Cutout, are_laps, cutouts_by_run, is_lap_of_opening }
import ./cutting { Cut, Settled }
import ./job { Job }
import ./layout { Column, are_neighbors }
import ./measured
import ./paper { Paper }
import ./room { Room }
import ./runs { Run }
import ./strips { Strip }

part proofs/plan

pub type Plan {
  pub readonly job: Job,
  pub readonly runs: List<Run>,
  // A run at a time, from left to right. With every wall papered, they start at the finishing seam.
  pub readonly columns: List<Column>,
  // In the hanging order.
  pub readonly strips: List<Strip>,
  // In the cutting order. It's none if some strip is too long for a roll.
  pub readonly cuts: List<Cut>?,
  pub readonly rolls_to_buy: Int,
  // The job was too large to settle, or cutting it in hanging order costs a roll or more.
  pub readonly may_take_fewer: Bool,
}
  // The runs are those that her papered walls form. Each has its own Start, and each strip is in
  // one. This comes first only because the other claims look up a strip's run.
  claim measured.are_runs(@job.room, @runs) and @runs.size == @job.starts.size
  claim every i, run in @runs { measured.is_in_run(run, @job.starts[i].spot.wall) }
  claim every strip in @strips { strip.column.run < @runs.size }
  claim every column in @columns { column.run < @runs.size }

  // THE BRIEF'S THREE RULES

  // 1. Neighboring strips match everywhere except at the finishing seam that she chose. There's
  // none if any wall is left out.
  claim misses_only_at_seam(@job, @runs, @strips)

  // 2. Every strip comes whole from one roll, with its trimming allowance.
  claim every strip in @strips {
    strip.length == strip.top - strip.bottom + 2 * @job.paper.trim
  }
  claim if @cuts is some(cuts) {
    is_permutation(cuts.map(cut => cut.strip), @strips) and cutting.can_be_cut(@job.paper, cuts)
  }

  // 3. The rolls to buy are exactly those that the cutting list uses.
  claim if @cuts is some(cuts) { cutting.uses_rolls(cuts, @rolls_to_buy) }

  // WHAT ELSE IS PROMISED OF THE WALLS

  // Each run's main motif is centered where she put it, and all of them are at one height. Every
  // strip carries on its run's pattern.
  claim every strip in @strips { keeps_to_motif(@job, @runs[strip.column.run], strip) }
  // It's at a height that the wall has, even if the ceiling has been lowered since.
  claim every column in @columns {
    if column.step == 0 { 0 <= column.motif_height <= @job.room.height }
  }
  // No papered wall is left bare or papered twice, and a wall that she left out gets no paper.
  claim leaves_nothing_bare(@job, @runs, @strips)
  claim covers_nothing_twice(@job, @runs, @strips)
  claim spares_walls_left_out(@job, @runs, @strips)
  // No drop is pieced together from two shorter strips, with a join across the wall.
  claim every strip in @strips {
    strips.is_whole_drop(@job.room.height, cutouts_by_run(@job)[strip.column.run], strip)
  }
  // No strip has to cover more wall than the roll is wide.
  claim every strip in @strips {
    column = strip.column
    column.edge <= column.from and column.to <= column.edge + @job.paper.width
  }

  // WHAT ELSE IS PROMISED OF THE ROLLS

  // They're too short just when a strip is longer than the label's length, less a repeat if there's
  // a match.
  claim (@cuts is none) == any strip in @strips {
    set_aside = if @job.paper.matching == :free { 0 } else { @job.paper.repeat }
    strip.length > @job.paper.length - set_aside
  }
  // Nobody is told to cut the same paper twice.
  claim if @cuts is some(cuts) { cutting.never_overlap(cuts) }
  // No roll runs out early, however far into it the first strip's place in the pattern comes.
  claim if @cuts is some(cuts) {
    every cut in cuts {
      every unrolled in 0..(if @job.paper.matching == :free { 1 } else { @job.paper.repeat }) {
        unrolled + cut.from + cut.strip.length <= @job.paper.length
      }
    }
  }
  // Unless she's told that fewer may be possible, no way of cutting these strips takes fewer.
  claim if @cuts is not none and not @may_take_fewer {
    cutting.need_rolls(@job.paper, @strips, @rolls_to_buy)
  }
  // In hanging order, the strips are cut by their numbers, each from the open roll if it fits
  // there.
  claim if @job.is_cut_in_hanging_order and @cuts is some(cuts) {
    cuts.map(cut => cut.strip) == @strips and cutting.fills_each_roll(@job.paper, cuts)
  }
  // So as she hangs them, she never goes back to an earlier roll.
  claim if @job.is_cut_in_hanging_order and @cuts is some(cuts) {
    every one in cuts {
      every other in cuts {
        if one.strip.number < other.strip.number { one.roll <= other.roll }
      }
    }
  }

  // THE STEPS TOWARD THOSE PROMISES, in terms of runs and columns and not of her walls

  // No two strips have the same number.
  claim every i, strip in @strips { strip.number == i + 1 }
  // Strips that meet within a run match. Distances start again at the seam, so it isn't such a
  // join.
  claim every left in @strips {
    every right in @strips {
      if are_neighbors(left.column, right.column) { strips_match(@job.paper, left, right) }
    }
  }
  // The columns span each run, and each is papered wherever no opening takes up its whole width.
  claim span_every_run(@job.room, @runs, @columns)
  claim every column in @columns {
    strips.is_papered(@job.room.height, column, cutouts_by_run(@job)[column.run], @strips)
  }
  // No two strips overlap, and all of them are within their own runs.
  claim strips.are_apart(@strips)
  claim every strip in @strips {
    0
        <= strip.column.from
        < strip.column.to
        <= measured.run_width(@job.room, @runs[strip.column.run])
      and 0 <= strip.bottom < strip.top <= @job.room.height
  }

// Wherever two strips lie side by side, they match, unless that line is the chosen seam. One
// tick to the left of a wall's left end is the end of the wall before it.
spec fn misses_only_at_seam(job: Job, runs: [Run], hung: [Strip]) -> Bool {
  every index, wall in job.room.walls {
    every along in 0..wall.width {
      every left in hung {
        every right in hung {
          if is_over(job, runs, left, index, along - 1)
              and is_over(job, runs, right, index, along) {
            left.column == right.column
              or strips_match(job.paper, left, right)
              or is_at_seam(job, index, along)
          }
        }
      }
    }
  }
}

spec fn is_at_seam(job: Job, wall: Size, along: Int) -> Bool {
  measured.is_all_papered(job.room)
    and measured.way_round(job.room, wall, along) == measured.way_to_spot(job.room, job.seam)
}

// This goes by how each strip is cut, and not by where its column meant the pattern to be.
spec fn strips_match(paper: Paper, left: Strip, right: Strip) -> Bool {
  right.column.edge == left.column.edge + paper.width
    and layout.patterns_match(
      paper,
      strips.hung_motif_height(paper, left),
      strips.hung_motif_height(paper, right),
    )
}

// A strip's own motif is `step` whole widths from its run's main one, and level with it. In a half
// drop, it's half a repeat lower at each odd step. The strip that hangs at the main motif is at
// step 0. That's only in doubt at a run's right end, which no strip goes past.
spec fn keeps_to_motif(job: Job, run: Run, strip: Strip) -> Bool {
  (paper, column) = (job.paper, strip.column)
  main_motif = measured.way_to_motif(job, run, job.starts[column.run].spot)
  own_motif = if paper.motif_place == :edge { column.edge } else { column.edge + paper.width / 2 }
  drop = if paper.matching == :half_drop and column.step % 2 != 0 { paper.repeat / 2 } else { 0 }
  rise = strips.hung_motif_height(paper, strip) + drop - min(job.motif_height, job.room.height)
  own_motif == main_motif + column.step * paper.width
    and (main_motif == measured.run_width(job.room, run)
      or (column.step == 0) == (column.from <= main_motif < column.to))
    and (paper.matching == :free or rise.floor_mod(paper.repeat) == 0)
}

spec fn leaves_nothing_bare(job: Job, runs: [Run], hung: [Strip]) -> Bool {
  every index, wall in job.room.walls {
    every along in 0..wall.width {
      every up in 0..job.room.height {
        not wall.is_papered
          or measured.is_in_opening(job.room, wall, along, up)
          or any strip in hung { covers(job, runs, strip, index, along, up) }
      }
    }
  }
}

spec fn covers_nothing_twice(job: Job, runs: [Run], hung: [Strip]) -> Bool {
  every index, wall in job.room.walls {
    every along in 0..wall.width {
      every up in 0..job.room.height {
        every later in 0..hung.size {
          every earlier in 0..later {
            not (covers(job, runs, hung[earlier], index, along, up)
              and covers(job, runs, hung[later], index, along, up))
          }
        }
      }
    }
  }
}

spec fn spares_walls_left_out(job: Job, runs: [Run], hung: [Strip]) -> Bool {
  every index, wall in job.room.walls {
    every along in 0..wall.width {
      every strip in hung {
        if is_over(job, runs, strip, index, along) { wall.is_papered }
      }
    }
  }
}

// Once it's hung and trimmed, the strip covers the square tick `along` this wall and `up` it.
spec fn covers(job: Job, runs: [Run], strip: Strip, wall: Size, along: Int, up: Int) -> Bool {
  is_over(job, runs, strip, wall, along) and strip.bottom <= up < strip.top
}

spec fn is_over(job: Job, runs: [Run], strip: Strip, wall: Size, along: Int) -> Bool {
  column = strip.column
  column.from <= measured.past_left_end(job, runs[column.run], wall, along) < column.to
}

pub fn Plan.new(job: Job) -> Plan {
  claim result.job == job

  // Unless she has chosen the order, the search only changes the quick list to save a roll.
  claim if not job.is_cut_in_hanging_order and result.cuts is some(cuts) {
    if cutting.plan_cuts(job.paper, result.strips) returns quick {
      cuts == quick or result.rolls_to_buy < cutting.rolls_used(quick)
    }
  }

  // The other claims are about a plan that's been made, and every job gets one.
  claim never panics
  claim terminates

  (runs, columns, cutouts) = (job.runs(), all_columns(job), cutouts_by_run(job))
  all_strips = strips.plan_strips(job.paper, job.room.height, columns, cutouts)
  prove every left in all_strips {
    every right in all_strips {
      if are_neighbors(left.column, right.column) { strips_match(job.paper, left, right) }
    }
  } by {
    match_carries_over(job.paper, left, right)
  }

  prove every strip in all_strips { keeps_to_motif(job, runs[strip.column.run], strip) }

  proof seam_is_only_miss(job, runs, all_strips)
  proof walls_are_papered(job, runs, columns, cutouts, all_strips)
  proof strips_keep_to_runs(job, runs, all_strips)

  quick = cutting.plan_cuts(job.paper, all_strips) catch _ {
    return Plan {
      job,
      runs,
      columns,
      strips: all_strips,
      cuts: none,
      rolls_to_buy: 0,
      may_take_fewer: false,
    }
  }

  // The best list is needed in hanging order too, to tell her if fewer rolls may do.
  Settled { cuts: best, is_fewest } = cutting.with_fewest_rolls(job.paper, all_strips, quick)
  cuts = if job.is_cut_in_hanging_order {
    cutting.cut_in_order(job.paper, all_strips)
  } else {
    best
  }

  rolls_to_buy = cutting.rolls_used(cuts)
  may_take_fewer = not is_fewest or rolls_to_buy > cutting.rolls_used(best)
  Plan { job, runs, columns, strips: all_strips, cuts, rolls_to_buy, may_take_fewer }
}

// Ticking the box changes no strip: not its number, its length, or its place on the wall or in the
// pattern.
pub proof fn order_changes_no_strip(job: Job) {
  claim Plan(Job { ..job, is_cut_in_hanging_order: true }).strips
    == Plan(Job { ..job, is_cut_in_hanging_order: false }).strips
}
