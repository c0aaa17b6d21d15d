// The steps by which the claims on Plan are proved.
part of plan

// Strips that are true to two matching columns match each other too.
proof fn match_carries_over(paper: Paper, left: Strip, right: Strip) {
  require strips.is_true_to_column(paper, left) and strips.is_true_to_column(paper, right)
  claim if layout.joins_perfectly(paper, left.column, right.column) {
    strips_match(paper, left, right)
  }
}

spec fn are_within_runs(room: Room, runs: [Run], hung: [Strip]) -> Bool {
  every strip in hung {
    column = strip.column
    column.run < runs.size
      and 0 <= column.from < column.to <= measured.run_width(room, runs[column.run])
  }
}

// Going right from a run's left end, its own walls come first, and then all the others.
proof fn run_is_its_walls(job: Job, run: Run, wall: Size, along: Int) {
  require measured.is_run(job.room, run)
  require wall < job.room.walls.size and 0 <= along < job.room.walls[wall].width
  claim measured.is_in_run(run, wall)
    == (measured.past_left_end(job, run, wall, along) < measured.run_width(job.room, run))
}

proof fn wall_has_one_run(room: Room, runs: [Run], one: Size, other: Size, wall: Size) {
  require measured.are_runs(room, runs) and one < runs.size and other < runs.size
  require wall < room.walls.size
  claim if measured.is_in_run(runs[one], wall) and measured.is_in_run(runs[other], wall) {
    one == other
  }
}

proof fn place_is_papered(
  job: Job,
  runs: [Run],
  columns: [Column],
  cutouts: [List<Cutout>],
  hung: [Strip],
  wall: Size,
  along: Int,
  up: Int,
) {
  require wall < job.room.walls.size and 0 <= along < job.room.walls[wall].width
  require 0 <= up < job.room.height
  require measured.are_runs(job.room, runs) and span_every_run(job.room, runs, columns)
  require cutouts.size == runs.size and are_laps(job, runs, cutouts)
  require are_within_runs(job.room, runs, hung)
  require every column in columns {
    column.run < cutouts.size
      and strips.is_papered(job.room.height, column, cutouts[column.run], hung)
  }

  claim not job.room.walls[wall].is_papered
    or measured.is_in_opening(job.room, job.room.walls[wall], along, up)
    or any strip in hung { covers(job, runs, strip, wall, along, up) }

  prove every i, run in runs {
    if measured.is_in_run(run, wall) {
      measured.is_in_opening(job.room, job.room.walls[wall], along, up)
        or any strip in hung { covers(job, runs, strip, wall, along, up) }
    }
  } by {
    run_is_its_walls(job, run, wall, along)
    prove every cutout in cutouts[i] {
      if cutout.from <= measured.past_left_end(job, run, wall, along) < cutout.to
          and cutout.bottom <= up < cutout.top {
        measured.is_in_opening(job.room, job.room.walls[wall], along, up)
      }
    } by {
      cutout_is_own_opening(job, run, cutout, wall, along, up)
    }
  }
}

// Walls don't overlap, so a cutout that's here, on either lap, is an opening of this very wall.
proof fn cutout_is_own_opening(
  job: Job,
  run: Run,
  cutout: Cutout,
  wall: Size,
  along: Int,
  up: Int,
) {
  require wall < job.room.walls.size and 0 <= along < job.room.walls[wall].width
  require run.first < job.room.walls.size
  require is_lap_of_opening(job.room, measured.way_to_left_end(job, run), cutout)
  claim if cutout.from <= measured.past_left_end(job, run, wall, along) < cutout.to
      and cutout.bottom <= up < cutout.top {
    measured.is_in_opening(job.room, job.room.walls[wall], along, up)
  }
}

proof fn walls_are_papered(
  job: Job,
  runs: [Run],
  columns: [Column],
  cutouts: [List<Cutout>],
  hung: [Strip],
) {
  require measured.are_runs(job.room, runs) and span_every_run(job.room, runs, columns)
  require cutouts.size == runs.size and are_laps(job, runs, cutouts)
  require are_within_runs(job.room, runs, hung)
  require every column in columns {
    column.run < cutouts.size
      and strips.is_papered(job.room.height, column, cutouts[column.run], hung)
  }

  claim leaves_nothing_bare(job, runs, hung)

  prove every index, wall in job.room.walls {
    every along in 0..wall.width {
      every up in 0..job.room.height {
        not wall.is_papered
          or measured.is_in_opening(job.room, wall, along, up)
          or any strip in hung { covers(job, runs, strip, index, along, up) }
      }
    }
  } by {
    place_is_papered(job, runs, columns, cutouts, hung, index, along, up)
  }
}

proof fn strips_keep_to_runs(job: Job, runs: [Run], hung: [Strip]) {
  require measured.are_runs(job.room, runs) and are_within_runs(job.room, runs, hung)
  require strips.are_apart(hung)
  claim spares_walls_left_out(job, runs, hung) and covers_nothing_twice(job, runs, hung)

  prove every index, wall in job.room.walls {
    every along in 0..wall.width {
      every strip in hung {
        if is_over(job, runs, strip, index, along) { wall.is_papered }
      }
    }
  } by {
    run_is_its_walls(job, runs[strip.column.run], index, along)
  }

  // Two strips that are over one place are in the same run, and no two of a run overlap.
  prove every index, wall in job.room.walls {
    every along in 0..wall.width {
      every one in hung {
        every other in hung {
          if is_over(job, runs, one, index, along) and is_over(job, runs, other, index, along) {
            one.column.run == other.column.run
          }
        }
      }
    }
  } by {
    run_is_its_walls(job, runs[one.column.run], index, along)
    run_is_its_walls(job, runs[other.column.run], index, along)
    wall_has_one_run(job.room, runs, one.column.run, other.column.run, index)
  }
}

// Distances only start again at the seam. Anywhere else, if this tick and the one before it are
// both papered, they're in one run, and this is one further on.
proof fn is_next_unless_seam(
  job: Job,
  runs: [Run],
  left: Size,
  right: Size,
  wall: Size,
  along: Int,
) {
  require measured.are_runs(job.room, runs) and left < runs.size and right < runs.size
  require wall < job.room.walls.size and 0 <= along < job.room.walls[wall].width

  spec before = measured.past_left_end(job, runs[left], wall, along - 1)
  spec here = measured.past_left_end(job, runs[right], wall, along)
  claim if before < measured.run_width(job.room, runs[left])
      and here < measured.run_width(job.room, runs[right]) {
    (left == right and here == before + 1) or is_at_seam(job, wall, along)
  }

  run_is_its_walls(job, runs[right], wall, along)
  wall_has_one_run(job.room, runs, left, right, wall)
  if along > 0 {
    run_is_its_walls(job, runs[left], wall, along - 1)
  } else {
    previous = if wall == 0 { job.room.walls.size - 1 } else { wall - 1 }
    prove before
      == measured.past_left_end(job, runs[left], previous, job.room.walls[previous].width - 1)
    run_is_its_walls(job, runs[left], previous, job.room.walls[previous].width - 1)
  }
}

proof fn seam_is_only_miss(job: Job, runs: [Run], hung: [Strip]) {
  require measured.are_runs(job.room, runs) and are_within_runs(job.room, runs, hung)
  require every left in hung {
    every right in hung {
      (left.column == right.column or layout.are_side_by_side(left.column, right.column))
        and (not are_neighbors(left.column, right.column) or strips_match(job.paper, left, right))
    }
  }

  claim misses_only_at_seam(job, runs, hung)

  prove every index, wall in job.room.walls {
    every along in 0..wall.width {
      every left in hung {
        every right in hung {
          if is_over(job, runs, left, index, along - 1)
              and is_over(job, runs, right, index, along) {
            left.column == right.column
              or are_neighbors(left.column, right.column)
              or is_at_seam(job, index, along)
          }
        }
      }
    }
  } by {
    is_next_unless_seam(job, runs, left.column.run, right.column.run, index, along)
  }
}
