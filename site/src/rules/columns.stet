// A job's columns. Each run's are laid outward from its own Start (layout.stet).
import ./job { Job }
import ./layout { Column }
import ./measured
import ./paper { Paper }
import ./room { Room }
import ./runs { Run }

pub fn columns_for(job: Job, run: Size) -> List<Column> {
  require run < job.starts.size
  claim every column in result {
    column.run == run and is_in_place(job, job.runs()[run], column)
  }

  claim are_in_line(job.paper, result)
  claim spans_run(job.room, job.runs()[run], run, result)
  claim never panics

  layout.lay_columns(job.paper, run, job.width_of(run), job.motif_distance(run), job.motif_level())
}

// A run at a time, from left to right.
pub fn all_columns(job: Job) -> List<Column> {
  claim every column in result {
    column.run < job.starts.size and is_in_place(job, job.runs()[column.run], column)
  }

  claim are_in_line(job.paper, result)
  claim span_every_run(job.room, job.runs(), result)
  claim never panics

  var columns = List<Column>()
  for run in 0..job.starts.size {
    invariant every column in columns {
      column.run < run and is_in_place(job, job.runs()[column.run], column)
    }

    invariant are_in_line(job.paper, columns)
    invariant every done in 0..run { spans_run(job.room, job.runs()[done], done, columns) }

    columns.append(columns_for(job, run))
  }

  columns
}

// The column is within its run, and has the pattern where that run's Start puts it.
spec fn is_in_place(job: Job, run: Run, column: Column) -> Bool {
  (paper, width) = (job.paper, measured.run_width(job.room, run))
  motif = measured.way_to_motif(job, run, job.starts[column.run].spot)
  drop = if column.step % 2 == 0 { 0 } else { paper.stagger() }
  0 <= column.from < column.to <= width
    and column.edge <= column.from
    and column.to <= column.edge + paper.width
    and column.edge + paper.motif_inset() == motif + column.step * paper.width
    and (motif == width or (column.step == 0) == (column.from <= motif < column.to))
    and column.motif_height == job.motif_level() - drop
}

// No two columns overlap, and those that meet match.
spec fn are_in_line(paper: Paper, columns: [Column]) -> Bool {
  (every later in 0..columns.size {
    every earlier in 0..later { layout.are_side_by_side(columns[earlier], columns[later]) }
  })
    and every left in columns {
      every right in columns {
        if layout.are_neighbors(left, right) { layout.joins_perfectly(paper, left, right) }
      }
    }
}

pub spec fn span_every_run(room: Room, runs: [Run], columns: [Column]) -> Bool {
  every i, run in runs { spans_run(room, run, i, columns) }
}

spec fn spans_run(room: Room, run: Run, index: Int, columns: [Column]) -> Bool {
  every x in 0..measured.run_width(room, run) {
    any column in columns { column.run == index and column.from <= x < column.to }
  }
}
