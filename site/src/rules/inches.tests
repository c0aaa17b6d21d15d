import ./units { Units }

fn typed(marks: Int) -> Int {
  Units.imperial.read("{marks / 16} {marks % 16}/16") else panic("it's a length")
}

// Every 127 mm is just 80 sixteenths, so these are all the ways that two lengths can be rounded.
test "lengths that were typed in inches read the same once they're flush" {
  for offset in 0..80 {
    for size in 32..112 {
      (new_offset, new_size) = flush(typed(offset), typed(size), typed(offset + size))
      expect (sixteenths(new_offset), sixteenths(new_size)) == (offset, size)
    }
  }
}

test "an opening of the least size stays that size" { expect flush(3, 50, 52) == (2, 50) }
