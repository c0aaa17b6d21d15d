import ./helpers { two_walls }
import ./scale { mm }

test "the motif and the seam stay on their walls as others come and go" {
  job = two_walls(0).with_seam(2750 * mm)
  added = job.with_new_wall(1)
  expect (added.motif_position(0), added.seam_position()) == (1250 * mm, 4750 * mm)
  expect added.without_wall(1) == job
}

test "what was on a wall that's removed goes to the corner where it was" {
  job = two_walls(0).with_seam(2750 * mm).with_new_wall(2)
  expect job.without_wall(1).seam_position() == 2000 * mm
  expect two_walls(0).with_seam(2750 * mm).without_wall(1).seam_position() == 0
}
