import json
import ./examples
import ./helpers { example_in_version_2, keeping, partly_papered, uneven_job }
import ./job { Job }

test "a job that was saved before walls could be left out opens with every wall papered" {
  expect json.try_decode<Job>(example_in_version_2) == examples.sitting_room()
}

test "a saved job is refused unless it has a papered wall, and one Start in each run" {
  good = json.encode(keeping(examples.bare_room(), [0, 2]))
  expect json.try_decode<Job>(good) is not none
  (sound, damaged) = each(
    (`"is_papered":true`, `"is_papered":false`),
    (`"is_papered":false`, `"is_papered":true`),
    (`"wall":2`, `"wall":0`),
    (`"wall":2`, `"wall":1`),
  )

  expect json.try_decode<Job>(good.replace(sound, damaged)) is none
}

test "a saved job keeps its papered walls, and each Start with its age" (seed: Int) {
  job = partly_papered(uneven_job(seed), seed)
  expect json.try_decode<Job>(json.encode(job)) == job
}
