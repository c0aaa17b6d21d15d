import ./examples
import ./helpers { all_measures, keeping }
import ./job_v3 { hair }
import ./scale { hundredth, mm }
import ./units { Units }

test "a length is kept in its own field, and changes no other" {
  before = keeping(examples.sitting_room(), [1, 5])
  measure = each(all_measures(before))
  var after = copy before
  measure.set(edit after, measure.length_in(before) + mm)
  for other in all_measures(before) {
    expect other.length_in(after) - other.length_in(before) == if other == measure { mm } else { 0 }
  }
}

test "a measure stays with its own wall, opening or run as a wall is added or removed" {
  job = keeping(examples.sitting_room(), [0, 3, 6])
  index = each(0..job.room.walls.size)
  for changed in [job.with_new_wall(index), job.without_wall(index)] {
    names = all_measures(changed).map(measure => measure.name_in(changed))
    for measure in all_measures(job) {
      if measure.after(job, changed) is some(moved) {
        expect moved.name_in(changed) == measure.name_in(job)
        expect moved.length_in(changed) == measure.length_in(job)
        expect moved.after(changed, job) == measure
      } else {
        expect not names.has(measure.name_in(job))
      }
    }
  }
}

test "an opening's measure is named by its number, and moves up when one before it is removed" {
  var before = examples.bare_room()
  window = before.room.usual_opening(0, :window)
  before.room.walls[0].openings = [0, 2000, 3000].map(left => Opening { ..window, left: left * mm })
  widths = [0, 1, 2].map(at => Measure.opening(0, at, :width))
  expect widths.map(measure => measure.name_in(before)) == [
    "“Width” of window 1 on Wall 1",
    "“Width” of window 2 on Wall 1",
    "“Width” of a window that doesn't fit on Wall 1",
  ]

  var after = copy before
  _ = after.room.walls[0].openings.remove(1)
  expect widths.map(measure => measure.after(before, after)) == [widths[0], none, widths[1]]
}

// The page used to round what was typed to 1/160 mm, and then compare it with the limits.
test "the same lengths are refused as before, and each of the others can be kept just as typed" {
  job = examples.sitting_room()
  measure = each(all_measures(job))
  limits = measure.limits(job)
  for limit in [limits.least, limits.most] {
    for count in max(limit / hundredth - 9, 0)..limit / hundredth + 9 {
      rounded = (count * hundredth + hair / 2) / hair * hair
      is_allowed = limits.least <= rounded <= limits.most
        or rounded == Units.imperial.read(Units.imperial.number(limit))
      length = Units.imperial.read_within("{count / 100}.{(count % 100).zero_pad(2)}", limits)
      expect length == if is_allowed { some(count * hundredth) } else { none }
      var changed = copy job
      if length is some(kept) { measure.set(edit changed, kept) }
    }
  }
}
