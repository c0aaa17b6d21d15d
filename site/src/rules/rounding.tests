import ./job_v3 { hair }
import ./units { Units }

fn typed(count: Int, parts: Int) -> Int {
  Units.imperial.read("{count / parts} {count % parts}/{parts}") else panic("it's a length")
}

// Roundings repeat with each inch, so these are all the ways that two such lengths can be rounded.
test "lengths that add up on the tape are flush, and read the same" {
  parts = each(3, 10, 16, 32, 64, 100)
  for offset in 0..parts {
    for size in 2 * parts..3 * parts {
      (left, width, space) = (typed(offset, parts), typed(size, parts), typed(offset + size, parts))
      after = flush(left, width, space)
      expect after.0 + after.1 == space
      expect Units.imperial.show(after.0) == Units.imperial.show(left)
      expect Units.imperial.show(after.1) == Units.imperial.show(width)
    }
  }
}

test "an opening of the least size stays that size" {
  expect flush(3, 49 * mm, 49 * mm + 2) == (2, 49 * mm)
}

test "an opening that an older page rounded stays flush when its wall is typed again exactly" {
  for offset in 3200..3300 {
    for size in 6300..6400 {
      (left, space) = (typed(offset, 100), typed(offset + size, 100))
      (old_left, old_space) = ((left + hair / 2) / hair * hair, (space + hair / 2) / hair * hair)
      after = flush(old_left, old_space - old_left, space)
      expect after.0 + after.1 == space
    }
  }
}
