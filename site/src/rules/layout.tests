const half_drop = Paper { width: 500, length: 10_000, repeat: 600, matching: :half_drop, trim: 50 }

test "columns spread both ways from the motif, and are cut short at the seam" {
  expect lay_columns(half_drop, 1700, 900, 1500) == [
    Column { step: -2, edge: -350, from: 0, to: 150, motif_height: 1500 },
    Column { step: -1, edge: 150, from: 150, to: 650, motif_height: 1200 },
    Column { step: 0, edge: 650, from: 650, to: 1150, motif_height: 1500 },
    Column { step: 1, edge: 1150, from: 1150, to: 1650, motif_height: 1200 },
    Column { step: 2, edge: 1650, from: 1650, to: 1700, motif_height: 1500 },
  ]
}

test "a motif on the roll's edge puts a join at the chosen place" {
  columns = lay_columns(Paper { ..half_drop, motif_place: :edge }, 1000, 500, 0)
  expect columns.map(column => (column.step, column.from, column.to))
    == [(-1, 0, 500), (0, 500, 1000)]
}

test "a room that's narrower than the roll has one column" {
  expect lay_columns(half_drop, 100, 50, 0).map(column => (column.from, column.to)) == [(0, 100)]
}

test "the mismatch is the distance to the nearest whole number of widths" {
  straight = Paper { ..half_drop, matching: :straight }
  expect mismatch(straight, 1500) == Mismatch { sideways: 0, vertical: 0 }
  expect mismatch(straight, 1620) == Mismatch { sideways: 120, vertical: 0 }
  expect mismatch(straight, 1920) == Mismatch { sideways: 80, vertical: 0 }
  expect mismatch(Paper { ..half_drop, matching: :free }, 1620)
    == Mismatch { sideways: 0, vertical: 0 }
}

test "a half drop only meets itself after an even number of widths" {
  expect mismatch(half_drop, 1500) == Mismatch { sideways: 0, vertical: 300 }
  expect mismatch(half_drop, 1920) == Mismatch { sideways: 80, vertical: 0 }
  expect mismatch(half_drop, 2000) == Mismatch { sideways: 0, vertical: 0 }
}
