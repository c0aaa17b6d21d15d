import ./examples
import ./helpers { keeping }
import ./scale { mm }

fn all_measures(job: Job) -> List<Measure> {
  var all: List<Measure> = [
    :room_height, :roll_width, :roll_length, :trim, :repeat, :motif_height, :sliver_width,
  ]

  for index, wall in job.room.walls {
    all.push(:wall_width(index))
    for at in 0..wall.openings.size {
      for dimension in Dimension.all { all.push(:opening(index, at, dimension)) }
    }
  }

  for run in 0..job.starts.size { all.push(:motif_along(run)) }
  all
}

test "a length is kept in its own field, and changes no other" {
  before = keeping(examples.sitting_room(), [1, 5])
  measure = each(all_measures(before))
  var after = copy before
  measure.set(edit after, measure.length_in(before) + mm)
  for other in all_measures(before) {
    expect other.length_in(after) - other.length_in(before) == if other == measure { mm } else { 0 }
  }
}
