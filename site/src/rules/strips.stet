// Turns columns into the strips that are cut and hung. A column usually takes one strip, but one
// that lies wholly within a window's width takes a short strip above it and another below.
// Distances are from the left end of a run, as they do in layout.stet.
import ./layout { Column }
import ./paper { Paper, PaperLength }
import ./room { Hole, Offset }

pub data Strip {
  // Its place in the hanging order, from 1.
  number: Int,
  column: Column,
  // The heights between which it shows, once it's been trimmed.
  bottom: Int,
  top: Int,
  // How long it's cut, with the trimming allowance at both ends.
  length: PaperLength,
  // The distance from its cut top edge down to the center of the first motif.
  to_motif: PaperLength,
}

// The height of that first motif, when the strip is hung with its allowance overlapping at the top.
pub spec fn hung_motif_height(paper: Paper, strip: Strip) -> Int {
  strip.top + paper.trim - strip.to_motif
}

// The strip has its whole allowance, and puts its motifs where its column has them.
pub spec fn is_true_to_column(paper: Paper, strip: Strip) -> Bool {
  strip.bottom < strip.top
    and strip.length == strip.top - strip.bottom + 2 * paper.trim
    and 0 <= strip.to_motif < paper.period()
    and (hung_motif_height(paper, strip) - strip.column.motif_height).floor_mod(paper.period()) == 0
}

// At height y, an opening takes up the column's whole width.
pub spec fn is_open(holes: [Hole], column: Column, y: Int) -> Bool {
  any hole in holes {
    hole.left <= column.from and column.to <= hole.right and hole.bottom <= y < hole.top
  }
}

// Some strip covers each height of the column, unless there's no wall there.
pub spec fn is_papered(height: Int, column: Column, holes: [Hole], strips: [Strip]) -> Bool {
  every y in 0..height {
    is_open(holes, column, y)
      or any strip in strips { strip.column == column and strip.bottom <= y < strip.top }
  }
}

// Each end of the strip is at the ceiling, the baseboard or an opening that takes its whole width.
pub spec fn is_whole_drop(height: Int, holes: [Hole], strip: Strip) -> Bool {
  (strip.top == height or is_open(holes, strip.column, strip.top))
    and (strip.bottom == 0 or is_open(holes, strip.column, strip.bottom - 1))
}

// Of any two strips, one is wholly to the side of the other, or wholly above it.
pub spec fn are_apart(strips: [Strip]) -> Bool {
  every later in 0..strips.size {
    every earlier in 0..later {
      are_side_by_side(strips[earlier].column, strips[later].column)
        or strips[later].top <= strips[earlier].bottom
    }
  }
}

pub spec fn are_side_by_side(one: Column, other: Column) -> Bool {
  one.run != other.run or one.to <= other.from or other.to <= one.from
}

// Returns the strips in the order in which they're hung: a run at a time, from its starting column
// rightward, and then leftward. So each goes up against one that's already on the wall. `holes` has
// a list for each run.
pub fn plan_strips(
  paper: Paper,
  height: Offset,
  columns: [Column],
  holes: [List<Hole>],
) -> List<Strip> {
  proved require every later in 0..columns.size {
    every earlier in 0..later { are_side_by_side(columns[earlier], columns[later]) }
  }

  proved require every column in columns { column.run < holes.size }
  proved require every own in holes {
    every hole in own { hole.bottom < hole.top }
  }

  claim are_apart(result)
  claim every strip in result { 0 <= strip.bottom and strip.top <= height }
  claim every strip in result { is_whole_drop(height, holes[strip.column.run], strip) }
  claim every i, strip in result { strip.number == i + 1 }
  claim every strip in result {
    columns.has(strip.column) and is_true_to_column(paper, strip)
  }

  claim every column in columns { is_papered(height, column, holes[column.run], result) }

  in_order = columns.sorted_by(column => (column.run, column.step < 0, column.step.abs()))
  var strips = List<Strip>()
  for done, column in in_order {
    invariant every earlier in in_order[..done] {
      is_papered(height, earlier, holes[earlier.run], strips)
    }

    invariant every strip in strips {
      every later in done..in_order.size { are_side_by_side(strip.column, in_order[later]) }
    }

    spans = spans_to_paper(height, column, holes[column.run])
    strips.append(strips_for(paper, strips.size + 1, column, spans))
  }

  strips
}

// How much of an upright line at `x` is on the wall, and not in an opening or along its frame.
pub fn wall_height_at(height: Offset, x: Int, holes: [Hole]) -> Int {
  spans_to_paper(height, line_at(x), holes).sum(span => span.top - span.bottom)
}

// Whether any of that line is, between these heights.
pub fn has_wall_at(x: Int, bottom: Offset, top: Offset, holes: [Hole]) -> Bool {
  spans_to_paper(top, line_at(x), holes).any(span => span.top > bottom)
}

fn line_at(x: Int) -> Column {
  Column { run: 0, step: 0, edge: x, from: x, to: x, motif_height: 0 }
}

data Span { bottom: Offset, top: Offset }

fn strips_for(paper: Paper, first_number: Size, column: Column, spans: [Span]) -> List<Strip> {
  List.filled_by(spans.size, i => Strip {
    number: first_number + i,
    column,
    bottom: spans[i].bottom,
    top: spans[i].top,
    length: spans[i].top - spans[i].bottom + 2 * paper.trim,
    to_motif: (spans[i].top + paper.trim - column.motif_height).floor_mod(paper.period()),
  })
}

// The stretches of a column that need paper, from the ceiling down. An opening that only takes up
// part of its width saves nothing, since the strip is hung whole and then trimmed round it.
fn spans_to_paper(height: Offset, column: Column, holes: [Hole]) -> List<Span> {
  claim every span in result { span.bottom < span.top <= height }
  claim if every hole in holes { hole.bottom < hole.top } {
    every later in 0..result.size {
      every earlier in 0..later { result[later].top <= result[earlier].bottom }
    }
  }

  claim if every hole in holes { hole.bottom < hole.top } {
    every span in result {
      (span.top == height or is_open(holes, column, span.top))
        and (span.bottom == 0 or is_open(holes, column, span.bottom - 1))
    }
  }

  claim every y in 0..height {
    is_open(holes, column, y) or any span in result { span.bottom <= y < span.top }
  }

  var spans = List<Span>(), top: Int = height
  for hole in holes.sorted_by(hole => -hole.top) {
    if column.from < hole.left or hole.right < column.to { continue }
    if hole.top < top { spans.push(Span { bottom: hole.top, top }) }
    top = min(top, hole.bottom)
  }

  if top > 0 { spans.push(Span { bottom: 0, top }) }
  spans
}
