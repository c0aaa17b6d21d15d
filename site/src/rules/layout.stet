// Divides a run into columns, each as wide as the roll, outward from the starting strip.
//
// Distances are from the run's left end, and every join between its ends has to match. If every
// wall is papered, the ring is cut open at the finishing seam, which is then both of those ends.
import ./paper { Paper }
import ./room { Distance, longest_lap }

pub type StepCount = Int where -longest_lap <= it <= longest_lap

// The place where one width of the roll hangs.
pub data Column {
  run: Size,
  // The starting column's step is 0. Those to its right count up, and those to its left down.
  step: StepCount,
  // Where the roll's left edge falls. For the first column, that may be beyond the run's end.
  edge: Distance,
  // The stretch of wall that it covers. The run's ends make the first and the last one narrower.
  from: Distance,
  to: Distance,
  // A height at which this column shows the center of a motif.
  motif_height: Distance,
}

// What it means for the pattern to match across a join, given the height of a motif on each side.
// Half of an odd repeat isn't a whole tick, so it may be rounded either way.
pub spec fn patterns_match(paper: Paper, left: Int, right: Int) -> Bool {
  shift = (right - left).floor_mod(paper.repeat)
  match paper.matching {
    :straight => shift == 0
    :half_drop => -1 <= 2 * shift - paper.repeat <= 1
    :free => true
  }
}

// Two columns meet at the roll's own edges, with no gap or overlap, and their patterns match.
pub spec fn joins_perfectly(paper: Paper, left: Column, right: Column) -> Bool {
  right.step == left.step + 1
    and left.to == left.edge + paper.width
    and right.edge == left.to
    and right.from == right.edge
    and patterns_match(paper, left.motif_height, right.motif_height)
}

pub spec fn are_neighbors(left: Column, right: Column) -> Bool {
  left.run == right.run and left.to == right.from
}

pub spec fn are_side_by_side(one: Column, other: Column) -> Bool {
  one.run != other.run or one.to <= other.from or other.to <= one.from
}

// Lays the columns from left to right, so that a motif is centered `motif_at` along the run and
// `motif_height` up the wall.
pub fn lay_columns(
  paper: Paper,
  run: Size,
  width: Int,
  motif_at: Int,
  motif_height: Int,
) -> List<Column> {
  require 0 <= motif_at <= width and 0 < width <= longest_lap

  // The columns go from end to end, and each is a real piece of the roll's width.
  claim result.size > 0 and result[0].from == 0 and result[result.size - 1].to == width
  claim every column in result {
    column.run == run and column.edge <= column.from < column.to <= column.edge + paper.width
  }

  claim every i in 1..result.size { joins_perfectly(paper, result[i - 1], result[i]) }
  claim every left in result {
    every right in result {
      if left.to == right.from { joins_perfectly(paper, left, right) }
    }
  }

  // No two of them overlap.
  claim every later in 0..result.size {
    every earlier in 0..later { result[earlier].to <= result[later].from }
  }

  // The motif is just where it was asked for. If it's split along the roll's edges, and is at the
  // run's right end, the column at step 0 would be wholly past that.
  claim result[0].step <= 0
  claim result[result.size - 1].step
    >= if motif_at == width and paper.motif_place == :edge { -1 } else { 0 }
  claim every column in result {
    if column.step == 0 {
      column.edge + paper.motif_inset() == motif_at and column.motif_height == motif_height
    }
  }

  claim every column in result {
    motif_at == width or (column.step == 0) == (column.from <= motif_at < column.to)
  }

  // The others carry on from it, a whole width at each step, and are staggered at the odd ones.
  claim every column in result {
    drop = if column.step % 2 == 0 { 0 } else { paper.stagger() }
    column.edge + paper.motif_inset() == motif_at + column.step * paper.width
      and column.motif_height == motif_height - drop
  }

  start = motif_at - paper.motif_inset()
  var step = (-start).floor_div(paper.width)
  var columns = List<Column>()
  while start + step * paper.width < width {
    edge = start + step * paper.width
    columns.push(Column {
      run,
      step,
      edge,
      from: max(edge, 0),
      to: min(edge + paper.width, width),
      motif_height: if step % 2 == 0 { motif_height } else { motif_height - paper.stagger() },
    })

    step += 1
  }

  columns
}

// How far the pattern is out at the finishing seam, across the wall and up it.
pub data Mismatch { sideways: Int, vertical: Int }

// Only the perimeter and the paper decide the mismatch. Moving the strips can hide it, but can't
// make it smaller.
pub fn mismatch(paper: Paper, perimeter: Int) -> Mismatch {
  if paper.matching == :free { return Mismatch { sideways: 0, vertical: 0 } }
  nearest_count = (perimeter + paper.width / 2) / paper.width
  Mismatch {
    sideways: (perimeter - nearest_count * paper.width).abs(),
    vertical: if nearest_count % 2 == 0 { 0 } else { paper.stagger() },
  }
}
