import ./helpers { all_measures, partly_papered, random_job, uneven_job, whole_mm }
import ./job { Job }
import ./plan { Plan }
import ./strips { Strip }
import ./units { Units }

fn read_inches(text: Str) -> Int { Units.imperial.read(text) else panic("it's a length") }

fn decimal(ten_thousandths: Int) -> Text {
  "{ten_thousandths / 10_000}.{(ten_thousandths % 10_000).zero_pad(4)}"
}

fn fraction(sixteenths: Int) -> Text { "{sixteenths / 16} {sixteenths % 16}/16" }

// The same job in inches. `write` gives what's typed in place of so many millimeters.
fn retyped(job: Job, write: fn(Int) -> Text) -> Job {
  var larger = copy job
  for measure in all_measures(job) {
    measure.set(edit larger, read_inches(write(whole_mm(measure.length_in(job)))))
  }

  // The seam has no field, and a Start may be further along than its field shows.
  larger.seam.along = read_inches(write(whole_mm(job.seam.along)))
  for i, start in job.starts {
    larger.starts[i].spot.along = read_inches(write(whole_mm(start.spot.along)))
  }

  larger
}

// Each cut's strip and roll, with every length that the plan gives for it, times `scale`.
fn scaled_cuts(plan: Plan, scale: Int) -> List<(Int, Int, List<Int>)> {
  (plan.cuts else panic("these rolls are long enough")).map(cut => {
    Strip { number, column, bottom, length, to_motif, .. } = cut.strip
    lengths: List<Int> = [
      column.edge,
      column.from,
      column.to,
      bottom,
      length,
      to_motif,
      cut.from,
      cut.skip,
    ]
    (number, cut.roll, lengths.map(it => scale * it))
  })
}

// Each millimeter becomes `step` ten-thousandths of an inch. Any rounding, of a length or of its
// half, would break the proportion.
test "a job in hundredths or sixteenths of an inch has the plan of one in millimeters, to scale" (
  seed: Int,
  is_on_grid: Bool,
) {
  step = each(700, 625)
  var job = if is_on_grid { random_job(seed) } else { uneven_job(seed) }
  if seed % 2 == 0 { job = partly_papered(job, seed) }

  // A Start that the page centered may be on a half millimeter.
  for edit start in job.starts { start.spot.along -= start.spot.along % mm }

  (small, large) = (Plan(job), Plan(retyped(job, count => decimal(count * step))))
  expect large.rolls_to_buy == small.rolls_to_buy
  expect scaled_cuts(large, 100_000) == scaled_cuts(small, step * 254)
}

// A sixteenth is 127/80 mm, so this is the same room at that scale.
test "the same figures give the same plan in fractions of an inch as in millimeters" (seed: Int) {
  job = each(random_job(seed), uneven_job(seed))
  expect scaled_cuts(Plan(retyped(job, fraction)), 80) == scaled_cuts(Plan(job), 127)
}

// Fifty hundredths of an inch are eight sixteenths, and five hundred are 127 mm.
test "hundredths of an inch are exact beside the other two, and so is half of any" (count: u16) {
  length = read_inches(decimal(100 * Int(count)))
  expect 500 * length == 127 * mm * Int(count) and 50 * length == 8 * sixteenth * Int(count)
  expect length % 2 == 0 and mm % 2 == 0 and sixteenth % 2 == 0
}
