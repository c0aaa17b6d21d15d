import ./helpers { random_job, two_walls }

// Gives each sliver's cause, the position of its left edge, and its width.
fn found_in(job: Job) -> List<(Cause, Int, Int)> {
  find_slivers(job).map(sliver => (sliver.obstacle.cause, sliver.left(job), sliver.width))
}

fn without_door(take job: Job) -> Job {
  job.room.walls[1].openings = []
  job
}

test "joins that are right in the inside corners leave no slivers" {
  expect found_in(two_walls(0)).is_empty()
}

test "a join just past a corner leaves a sliver on the next wall" {
  expect found_in(two_walls(30)) == [(:corner(:inside), 0, 30), (:corner(:inside), 2000, 30)]
}

test "a join just short of a corner leaves a sliver on this wall" {
  expect found_in(two_walls(-30)) == [(:corner(:inside), 1970, 30)]
}

test "a piece that's exactly as wide as the limit is fine" {
  expect found_in(two_walls(-79)).size == 1 and found_in(two_walls(-80)).is_empty()
}

test "the last strip can be a sliver, in the corner where the room's two ends meet" {
  expect found_in(without_door(two_walls(150))) == [(:corner(:inside), 3650, 50)]
}

test "a ribbon of paper beside a frame is a sliver, but a small notch in a strip isn't" {
  // The joins are at 2250 and 3250, and then at 2350 and 3350.
  expect found_in(two_walls(250)) == [(:frame(:door), 2250, 50), (:frame(:door), 3200, 50)]
  expect found_in(two_walls(350)).is_empty()
}

test "the finishing seam can cut a sliver in the middle of a wall" {
  expect found_in(two_walls(0).with_seam(1540)) == [(:seam, 1500, 40)]
}

test "a join right on an outside corner is reported" {
  var job = two_walls(0)
  job.room.walls[0].corner = :outside
  expect found_in(job) == [(:corner(:outside), 2000, 0)]
}

test "a sliver that a frame and the seam both bound is reported once" {
  expect found_in(two_walls(250).with_seam(2300)).count(found => found.1 == 2250) == 1
}

test "a sliver between a corner and the seam is put down to the corner" {
  var job = two_walls(0).with_seam(2050)
  job.room.walls[0].corner = :outside
  expect found_in(job) == [(:corner(:outside), 2000, 50)]
}

// This walks along each wall a millimeter at a time, in from both of its ends.
test "the slivers at corners are those that a tape measure finds" (seed: Int) {
  job = random_job(seed)
  perimeter = job.room.perimeter()
  joins = plan.columns_for(job).map(column => (job.seam_position() + column.from) % perimeter)
  var measured = List<(Int, Int)>(), start = 0
  for wall in job.room.walls {
    end = start + wall.width
    reach = List.filled_by(min(wall.width, job.sliver_width - 1), i => i + 1)
    if reach.first_where(gap => joins.has((start + gap) % perimeter)) is some(gap) {
      measured.push((start, gap))
    }

    if reach.first_where(gap => joins.has(end - gap)) is some(gap) {
      measured.push((end - gap, gap))
    }

    start = end
  }

  at_corners = found_in(job).filter(found => found.0 is :corner(_) and found.2 > 0)
  expect Set.of(at_corners.map(found => (found.1, found.2))) == Set.of(measured)
  expect Set.of(at_corners.map(found => (found.1, found.2))).size == at_corners.size
}
