import json
import ./helpers { partly_papered, uneven_job }
import ./scale { mm }

// What the page used to save: the same text, but with each length in 1/160 mm.
fn in_version_3(job: Job) -> Text {
  parts = json.encode(job).replace(`"stet_version":4`, `"stet_version":3`).split(':').list()
  List
    .filled_by(parts.size, i => {
      digits = parts[i].first_bytes(parts[i].bytes.skip(0, ascii_set("0123456789")))
      is_count =
        i > 0 and [`"stet_version"`, `"wall"`, `"elders"`].any(it => parts[i - 1].ends_with(it))
      match digits.to_int() {
        some(length) if not is_count => "{length * 160 / mm}{parts[i].strip_prefix(digits) else ""}"
        else => Text(parts[i])
      }
    })
    .join(":")
}

test "a job that was saved in hairs opens with all that it holds" (seed: Int, is_ticked: Bool) {
  var job = partly_papered(uneven_job(seed), seed)
  (job.units, job.design, job.colorway) = (:imperial, :fan, :clay)
  (job.sliver_width, job.is_cut_in_hanging_order) = (65 * mm + 3 * mm / 160, is_ticked)
  expect json.try_decode<Job>(in_version_3(job)) == job
}

test "a job in hairs is refused unless each run has its Start" {
  text = helpers.alcoves_in_version_3
  expect json.try_decode<Job>(text) is not none
  expect json.try_decode<Job>(text.replace(`"wall":5`, `"wall":4`)) is none
}
