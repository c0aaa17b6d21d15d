import ./helpers { whole_mm }
import ./scale { mm }

const half_drop = Paper {
  width: 500 * mm,
  length: 10_000 * mm,
  repeat: 600 * mm,
  matching: :half_drop,
  trim: 50 * mm,
}

// There are four columns, from 0, 500, 1000 and 1500 mm, and the third is the starting one.
fn strips_around(cutouts: List<Cutout>) -> List<Strip> {
  plan_strips(
    half_drop,
    2400 * mm,
    layout.lay_columns(half_drop, 0, 2000 * mm, 1250 * mm, 1500 * mm),
    [cutouts],
  )
}

fn cutout(from: Int, to: Int, bottom: Int, top: Int) -> Cutout {
  Cutout {
    kind: :window,
    wall: 0,
    from: from * mm,
    to: to * mm,
    bottom: bottom * mm,
    top: top * mm,
  }
}

fn heights_at(from: Int, strips: [Strip]) -> List<(Int, Int)> {
  strips
    .filter(strip => strip.column.from == from * mm)
    .map(strip => (whole_mm(strip.bottom), whole_mm(strip.top)))
}

test "strips are hung to the right of the start, and then to its left" {
  expect strips_around([]).map(strip => (strip.number, whole_mm(strip.column.from)))
    == [(1, 1000), (2, 1500), (3, 500), (4, 0)]
}

test "a strip has its allowance at both ends, and starts at its own place in the pattern" {
  // The top edge is at 2450. The motifs are at 1500 and 2100, or at 1200, 1800 and 2400.
  expect strips_around([]).map(strip => (whole_mm(strip.length), whole_mm(strip.to_motif)))
    == [(2500, 350), (2500, 50), (2500, 50), (2500, 350)]
}

test "a column within a window has a short strip above it, and then one below" {
  strips = strips_around([cutout(1000, 1500, 900, 2000)])
  expect heights_at(1000, strips) == [(2000, 2400), (0, 900)]
  expect (strips[1].length, strips[1].to_motif) == (1000 * mm, 50 * mm)
}

test "a column with even a millimeter of wall beside the window takes a whole strip" {
  expect heights_at(1000, strips_around([cutout(1001, 1500, 900, 2000)])) == [(0, 2400)]
  expect heights_at(1000, strips_around([cutout(1000, 1499, 900, 2000)])) == [(0, 2400)]
}

test "a door needs nothing below it, and a full-height opening needs nothing at all" {
  expect heights_at(500, strips_around([cutout(400, 1200, 0, 2000)])) == [(2000, 2400)]
  expect heights_at(500, strips_around([cutout(400, 1200, 0, 2400)])).is_empty()
}

test "openings may be stacked, or overlap" {
  stacked = [cutout(400, 1200, 0, 1000), cutout(400, 1200, 1500, 2000)]
  expect heights_at(500, strips_around(stacked)) == [(2000, 2400), (1000, 1500)]
  nested = [cutout(400, 1200, 800, 1000), cutout(400, 1200, 500, 2000)]
  expect heights_at(500, strips_around(nested)) == [(2000, 2400), (0, 500)]
}
