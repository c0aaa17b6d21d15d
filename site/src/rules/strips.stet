// Turns columns into the strips that are cut and hung. A column usually takes one strip, but one
// that lies wholly within a window's width takes a short strip above it and another below.
// Distances are from the left end of a run, as they are in layout.stet.
import ./cutouts { Cutout, Span, is_open, spans_to_paper }
import ./layout { Column, are_side_by_side }
import ./paper { Paper, PaperLength }
import ./room { Offset }

pub data Strip {
  // Its place in the hanging order, from 1.
  number: Int,
  column: Column,
  // The heights between which it shows, once it's been trimmed.
  bottom: Int,
  top: Int,
  // How long it's cut, with the trimming allowance at both ends.
  length: PaperLength,
  // The distance from its cut top edge down to the center of the first motif.
  to_motif: PaperLength,
}

// The height of that first motif, when the strip is hung with its allowance overlapping at the top.
pub spec fn hung_motif_height(paper: Paper, strip: Strip) -> Int {
  strip.top + paper.trim - strip.to_motif
}

// The strip has its whole allowance, and puts its motifs where its column has them.
pub spec fn is_true_to_column(paper: Paper, strip: Strip) -> Bool {
  strip.bottom < strip.top
    and strip.length == strip.top - strip.bottom + 2 * paper.trim
    and 0 <= strip.to_motif < paper.period()
    and (hung_motif_height(paper, strip) - strip.column.motif_height).floor_mod(paper.period()) == 0
}

// Some strip covers each height of the column, unless there's no wall there.
pub spec fn is_papered(height: Int, column: Column, cutouts: [Cutout], strips: [Strip]) -> Bool {
  every y in 0..height {
    is_open(cutouts, column.from, column.to, y)
      or any strip in strips { strip.column == column and strip.bottom <= y < strip.top }
  }
}

// Each end of the strip is at the ceiling, the baseboard or an opening that takes its whole width.
pub spec fn is_whole_drop(height: Int, cutouts: [Cutout], strip: Strip) -> Bool {
  (from, to) = (strip.column.from, strip.column.to)
  (strip.top == height or is_open(cutouts, from, to, strip.top))
    and (strip.bottom == 0 or is_open(cutouts, from, to, strip.bottom - 1))
}

// Of any two strips, one is wholly to the side of the other, or wholly above it.
pub spec fn are_apart(strips: [Strip]) -> Bool {
  every later in 0..strips.size {
    every earlier in 0..later {
      are_side_by_side(strips[earlier].column, strips[later].column)
        or strips[later].top <= strips[earlier].bottom
    }
  }
}

// Returns the strips in the order in which they're hung: a run at a time, from its starting column
// rightward, and then leftward. Whether each goes against another or to a plumb line is for
// hanging.stet to say. `cutouts` has a list for each run.
pub fn plan_strips(
  paper: Paper,
  height: Offset,
  columns: [Column],
  cutouts: [List<Cutout>],
) -> List<Strip> {
  proved require every later in 0..columns.size {
    every earlier in 0..later { are_side_by_side(columns[earlier], columns[later]) }
  }

  proved require every column in columns { column.run < cutouts.size }
  proved require every own in cutouts {
    every cutout in own { cutout.bottom < cutout.top }
  }

  claim are_apart(result)
  claim every strip in result { 0 <= strip.bottom and strip.top <= height }
  claim every strip in result { is_whole_drop(height, cutouts[strip.column.run], strip) }
  claim every i, strip in result { strip.number == i + 1 }
  claim every strip in result {
    columns.has(strip.column) and is_true_to_column(paper, strip)
  }

  claim every column in columns { is_papered(height, column, cutouts[column.run], result) }

  in_order = columns.sorted_by(column => (column.run, column.step < 0, column.step.abs()))
  var strips = List<Strip>()
  for done, column in in_order {
    invariant every earlier in in_order[..done] {
      is_papered(height, earlier, cutouts[earlier.run], strips)
    }

    invariant every strip in strips {
      every later in done..in_order.size { are_side_by_side(strip.column, in_order[later]) }
    }

    spans = spans_to_paper(height, column.from, column.to, cutouts[column.run])
    strips.append(strips_for(paper, strips.size + 1, column, spans))
  }

  strips
}

fn strips_for(paper: Paper, first_number: Size, column: Column, spans: [Span]) -> List<Strip> {
  List.filled_by(spans.size, i => Strip {
    number: first_number + i,
    column,
    bottom: spans[i].bottom,
    top: spans[i].top,
    length: spans[i].top - spans[i].bottom + 2 * paper.trim,
    to_motif: (spans[i].top + paper.trim - column.motif_height).floor_mod(paper.period()),
  })
}
