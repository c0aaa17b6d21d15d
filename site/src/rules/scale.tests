import ./helpers { all_measures, partly_papered, random_job, uneven_job, whole_mm }
import ./job { Job }
import ./plan { Plan }
import ./units { Units }

// The same job with each of its millimeters made `step` ten-thousandths of an inch, and typed so.
fn enlarged(job: Job, step: Int) -> Job {
  var larger = copy job
  for measure in all_measures(job) {
    measure.set(edit larger, typed(whole_mm(measure.length_in(job)) * step))
  }

  larger.seam.along = typed(whole_mm(job.seam.along) * step)
  larger
}

fn typed(count: Int) -> Int {
  Units.imperial.read("{count / 10_000}.{(count % 10_000).zero_pad(4)}") else panic("it's a length")
}

// Every length that the plan gives for its strips and its rolls.
fn lengths_of(plan: Plan) -> List<Int> {
  (plan.cuts else panic("these rolls are long enough")).flat_map(cut => {
    (strip, column) = (cut.strip, cut.strip.column)
    [cut.from, cut.skip, strip.length, strip.to_motif, strip.bottom, column.edge, column.to]
  })
}

// Any rounding, of a length or of its half, would break the proportion.
test "a job in hundredths or sixteenths of an inch has the plan of one in millimeters, to scale" (
  seed: Int,
  is_on_grid: Bool,
) {
  step = each(700, 625)
  var job = if is_on_grid { random_job(seed) } else { uneven_job(seed) }
  if seed % 2 == 0 { job = partly_papered(job, seed) }

  // A Start that the page centered may be on a half millimeter.
  for edit start in job.starts { start.spot.along -= start.spot.along % mm }

  (small, large) = (Plan(job), Plan(enlarged(job, step)))
  expect large.rolls_to_buy == small.rolls_to_buy
  expect lengths_of(large).map(it => it * 100_000) == lengths_of(small).map(it => it * step * 254)
}

// Fifty hundredths of an inch are eight sixteenths, and five hundred are 127 mm.
test "hundredths of an inch are exact beside the other two, and so is half of any" (count: u16) {
  length = typed(100 * Int(count))
  expect 500 * length == 127 * mm * Int(count) and 50 * length == 8 * sixteenth * Int(count)
  expect length % 2 == 0 and mm % 2 == 0 and sixteenth % 2 == 0
}
