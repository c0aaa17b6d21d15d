import json
import ./examples
import ./helpers { example_in_version_2, keeping }

test "a job that was saved before walls could be left out opens with every wall papered" {
  expect json.try_decode<Job>(example_in_version_2) == examples.sitting_room()
}

test "a saved job is refused unless it has a papered wall, and one Start in each run" {
  good = json.encode(keeping(examples.bare_room(), [0, 2]))
  expect json.try_decode<Job>(good) is not none
  (sound, damaged) = each(
    (`"is_papered":true`, `"is_papered":false`),
    (`"is_papered":false`, `"is_papered":true`),
    (`"wall":2`, `"wall":0`),
    (`"wall":2`, `"wall":1`),
  )

  expect json.try_decode<Job>(good.replace(sound, damaged)) is none
}
