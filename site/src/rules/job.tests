import json
import ./examples
import ./helpers { in_hanging_order, keeping, partly_papered, two_walls, uneven_job }
import ./scale { mm }

test "the motif and the seam stay on their walls as others come and go" {
  job = two_walls(0).with_seam(2750 * mm)
  added = job.with_new_wall(1)
  expect (added.motif_position(0), added.seam_position()) == (1250 * mm, 4750 * mm)
  expect added.without_wall(1) == job
}

test "what was on a wall that's removed goes to the corner where it was" {
  job = two_walls(0).with_seam(2750 * mm).with_new_wall(2)
  expect job.without_wall(1).seam_position() == 2000 * mm
  expect two_walls(0).with_seam(2750 * mm).without_wall(1).seam_position() == 0
}

test "a job that's saved now opens as it was, and isn't taken for one in millimeters" (job: Job) {
  expect json.try_decode<Job>(json.encode(job)) == job
}

test "a saved job is refused unless it has a papered wall, and one Start in each run" {
  good = json.encode(keeping(examples.bare_room(), [0, 2]))
  expect json.try_decode<Job>(good) is not none
  (sound, damaged) = each(
    (`"is_papered":true`, `"is_papered":false`),
    (`"is_papered":false`, `"is_papered":true`),
    (`"wall":2`, `"wall":0`),
    (`"wall":2`, `"wall":1`),
  )

  expect json.try_decode<Job>(good.replace(sound, damaged)) is none
}

test "a saved job keeps its papered walls, and each Start with its age" (seed: Int) {
  job = partly_papered(uneven_job(seed), seed)
  expect json.try_decode<Job>(json.encode(job)) == job
}

test "a saved job that's cut in hanging order stays so" {
  job = in_hanging_order(keeping(examples.sitting_room(), [1, 5]))
  expect json.try_decode<Job>(json.encode(job)) == job
}
