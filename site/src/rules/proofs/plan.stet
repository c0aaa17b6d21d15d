// The steps by which the claims on Plan are proved.
part of plan

// Strips that are true to two matching columns match each other too.
proof fn match_carries_over(paper: Paper, left: Strip, right: Strip) {
  require strips.is_true_to_column(paper, left) and strips.is_true_to_column(paper, right)
  claim if layout.joins_perfectly(paper, left.column, right.column) {
    strips_match(paper, left, right)
  }
}

proof fn place_is_papered(
  job: Job,
  columns: [Column],
  holes: [Hole],
  hung: [Strip],
  wall: Size,
  along: Int,
  up: Int,
) {
  require wall < job.room.walls.size and 0 <= along < job.room.walls[wall].width
  require 0 <= up < job.room.height
  require every hole in holes { is_lap_of_opening(job, hole) }
  require every column in columns { strips.is_papered(job.room.height, column, holes, hung) }
  require any column in columns {
    column.from <= measured.past_seam(job, wall, along) < column.to
  }

  claim measured.is_in_opening(job.room, job.room.walls[wall], along, up)
    or any strip in hung { covers(job, strip, wall, along, up) }

  // Walls don't overlap, so a hole that's here, on either lap, is an opening of this very wall.
  spec x = measured.past_seam(job, wall, along)
  prove every hole in holes {
    if hole.left <= x < hole.right and hole.bottom <= up < hole.top {
      measured.is_in_opening(job.room, job.room.walls[wall], along, up)
    }
  }
}

proof fn walls_are_papered(job: Job, columns: [Column], holes: [Hole], hung: [Strip]) {
  require every hole in holes { is_lap_of_opening(job, hole) }
  require every column in columns { strips.is_papered(job.room.height, column, holes, hung) }
  require every x in 0..measured.whole_way_round(job.room) {
    any column in columns { column.from <= x < column.to }
  }

  claim leaves_nothing_bare(job, hung)

  prove every index, wall in job.room.walls {
    every along in 0..wall.width {
      every up in 0..job.room.height {
        measured.is_in_opening(job.room, wall, along, up)
          or any strip in hung { covers(job, strip, index, along, up) }
      }
    }
  } by {
    place_is_papered(job, columns, holes, hung, index, along, up)
  }
}

// Distances only start again at the seam, so anywhere else the next tick is one further on.
proof fn is_next_unless_seam(job: Job, wall: Size, along: Int) {
  require wall < job.room.walls.size and 0 <= along < job.room.walls[wall].width
  claim measured.past_seam(job, wall, along) == measured.past_seam(job, wall, along - 1) + 1
    or measured.way_round(job.room, wall, along) == measured.way_to_spot(job.room, job.seam)
}

proof fn seam_is_only_miss(job: Job, hung: [Strip]) {
  require every left in hung {
    every right in hung {
      (left.column == right.column
          or left.column.to <= right.column.from
          or right.column.to <= left.column.from)
        and (left.column.to != right.column.from or strips_match(job.paper, left, right))
    }
  }

  claim misses_only_at_seam(job, hung)

  prove every index, wall in job.room.walls {
    every along in 0..wall.width {
      measured.past_seam(job, index, along) == measured.past_seam(job, index, along - 1) + 1
        or measured.way_round(job.room, index, along) == measured.way_to_spot(job.room, job.seam)
    }
  } by {
    is_next_unless_seam(job, index, along)
  }
}
