import ./helpers { two_walls }
import ./plan
import ./room { Offset }

test "the motif snaps to the middle of a wall or an opening, once it's near" {
  job = two_walls(0)
  expect moved(job, :strip, -220, 0, 30).motif_position() == 1000
  expect moved(job, :strip, -219, 0, 30).motif_position() == 1031
  expect moved(job, :strip, 1480, 0, 30).motif_position() == 2750
}

test "an opening's middle wins over its wall's, even if that's nearer" {
  expect moved(two_walls(0), :strip, 1570, 0, 80).motif_position() == 2750
}

test "only the motif rises, and not for a wobble, nor past the ceiling or the floor" {
  job = two_walls(0)
  expect moved(job, :strip, 0, 200, 30).motif_height == 1500
  expect [30, 200, 5000, -5000].map(up => moved(job, :motif, 0, up, 30).motif_height)
    == [1500, 1700, 2400, 0]
}

test "the seam snaps to corners and frames, and goes round from one end to the other" {
  job = two_walls(0)
  expect [1990, 2310, -20, -100, 3800].map(right => moved(job, :seam, right, 0, 30).seam_position())
    == [2000, 2300, 0, 3600, 100]
  expect moved(job, :seam, 500, 500, 30).motif == job.motif
}

fn main_motif_height(job: Job) -> Int {
  start = plan.columns_for(job).first_where(it => it.step == 0) else panic("there's always one")
  start.motif_height
}

test "a move that's only sideways never raises or lowers the pattern" (
  motif_height: Offset,
  handle: Handle,
  right: i16,
) {
  job = Job { ..two_walls(0), motif_height }
  expect main_motif_height(moved(job, handle, right, 0, 30)) == main_motif_height(job)
}
