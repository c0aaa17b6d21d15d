import ./helpers { whole_mm }
import ./scale { mm }

const half_drop = Paper {
  width: 500 * mm,
  length: 10_000 * mm,
  repeat: 600 * mm,
  matching: :half_drop,
  trim: 50 * mm,
}

// Gives a column's step, and then its edge, its two sides and its motif's height in millimeters.
fn figures(column: Column) -> (Int, Int, Int, Int, Int) {
  Column { step, edge, from, to, motif_height, .. } = column
  (step, whole_mm(edge), whole_mm(from), whole_mm(to), whole_mm(motif_height))
}

test "columns spread both ways from the motif, and are cut short at the seam" {
  expect lay_columns(half_drop, 0, 1700 * mm, 900 * mm, 1500 * mm).map(figures) == [
    (-2, -350, 0, 150, 1500),
    (-1, 150, 150, 650, 1200),
    (0, 650, 650, 1150, 1500),
    (1, 1150, 1150, 1650, 1200),
    (2, 1650, 1650, 1700, 1500),
  ]
}

test "a motif on the roll's edge puts a join at the chosen place" {
  columns = lay_columns(Paper { ..half_drop, motif_place: :edge }, 0, 1000 * mm, 500 * mm, 0)
  expect columns.map(column => (column.step, column.from, column.to))
    == [(-1, 0, 500 * mm), (0, 500 * mm, 1000 * mm)]
}

test "a room that's narrower than the roll has one column" {
  expect lay_columns(half_drop, 0, 100 * mm, 50 * mm, 0).map(column => (column.from, column.to))
    == [(0, 100 * mm)]
}

test "the mismatch is the distance to the nearest whole number of widths" {
  straight = Paper { ..half_drop, matching: :straight }
  expect mismatch(straight, 1500 * mm) == Mismatch { sideways: 0, vertical: 0 }
  expect mismatch(straight, 1620 * mm) == Mismatch { sideways: 120 * mm, vertical: 0 }
  expect mismatch(straight, 1920 * mm) == Mismatch { sideways: 80 * mm, vertical: 0 }
  expect mismatch(Paper { ..half_drop, matching: :free }, 1620 * mm)
    == Mismatch { sideways: 0, vertical: 0 }
}

test "a half drop only meets itself after an even number of widths" {
  expect mismatch(half_drop, 1500 * mm) == Mismatch { sideways: 0, vertical: 300 * mm }
  expect mismatch(half_drop, 1920 * mm) == Mismatch { sideways: 80 * mm, vertical: 0 }
  expect mismatch(half_drop, 2000 * mm) == Mismatch { sideways: 0, vertical: 0 }
}
