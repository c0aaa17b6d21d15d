import json
import ./examples
import ./helpers { alcoves_in_version_3, in_hanging_order, keeping, two_walls }
import ./scale { mm }

test "the motif and the seam stay on their walls as others come and go" {
  job = two_walls(0).with_seam(2750 * mm)
  added = job.with_new_wall(1)
  expect (added.motif_position(0), added.seam_position()) == (1250 * mm, 4750 * mm)
  expect added.without_wall(1) == job
}

test "what was on a wall that's removed goes to the corner where it was" {
  job = two_walls(0).with_seam(2750 * mm).with_new_wall(2)
  expect job.without_wall(1).seam_position() == 2000 * mm
  expect two_walls(0).with_seam(2750 * mm).without_wall(1).seam_position() == 0
}

test "a job that was saved before isn't cut in hanging order, and one that is stays so" {
  alcoves = keeping(examples.sitting_room(), [1, 5])
  expect json.try_decode<Job>(alcoves_in_version_3) == alcoves
  expect not alcoves.is_cut_in_hanging_order
  expect json.try_decode<Job>(json.encode(in_hanging_order(alcoves))) == in_hanging_order(alcoves)
}
