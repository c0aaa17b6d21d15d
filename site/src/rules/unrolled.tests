import ./helpers { partly_papered, random_job, two_walls, uneven_job }
import ./scale { mm }

test "a strip that wraps past the last wall shows at both ends" {
  // Strips 1 and 2 reach the seam. Then 3 starts at 630, 4 at 130, and 5 wraps round to 3330.
  placed = place_strips(Plan(two_walls(130).with_seam(1900 * mm)))
  wrapped = placed.filter(it => it.strip.number == 5)
  expect wrapped.map(it => (it.left, it.motif_position, it.visible_part(3700 * mm)))
    == [(3330 * mm, 3580 * mm, (3515 * mm, 370 * mm)), (-370 * mm, -120 * mm, (65 * mm, 130 * mm))]
}

test "a strip that the seam cuts short keeps its pattern where the whole width would have it" {
  first = place_strips(Plan(two_walls(130))).first_where(it => it.left == 0) else panic("none")
  expect (first.width, first.motif_position, first.motif_height) == (130 * mm, -120 * mm, 2100 * mm)
}

test "the picture has all of each strip, where it hangs and with its own pattern" (seed: Int) {
  job = each(random_job(seed), uneven_job(seed), partly_papered(uneven_job(seed), seed))
  (planned, perimeter) = (Plan(job), job.room.perimeter())
  picture = place_strips(planned)
  for strip in planned.strips {
    (column, parts) = (strip.column, picture.filter(it => it.strip == strip))
    expect parts.sum(it => it.visible_part(perimeter).1) == column.to - column.from
    for part in parts {
      expect job.from_origin(column.run, part.left) == column.from
      from_main = part.motif_position - job.motif_position(column.run)
      expect (from_main - column.step * job.paper.width) % perimeter == 0
      expect (part.motif_height - column.motif_height) % job.paper.period() == 0
    }
  }
}
