// Where the strips fall in the picture of the unrolled room, which starts at the first wall.
import ./plan { Plan }
import ./room { Room }
import ./strips { Strip }

// A strip with its left edge at position `left`, and a motif centered at the other two numbers.
pub data Placed { strip: Strip, left: Int, width: Int, motif_position: Int, motif_height: Int }

// A strip that wraps from the last wall onto the first is placed twice, so that part of it shows at
// each end. The motif comes from how the strip is cut, so a wrong cut would show in the picture.
pub fn place_strips(plan: Plan) -> List<Placed> {
  (paper, perimeter) = (plan.job.paper, plan.job.room.perimeter())
  plan.strips.flat_map(strip => {
    column = strip.column
    width = column.to - column.from
    left_edges(plan.job.origin(column.run) + column.from, width, perimeter).map(left => Placed {
      strip,
      left,
      width,
      motif_position: left - column.from + column.edge + paper.motif_inset(),
      motif_height: strip.top + paper.trim - strip.to_motif,
    })
  })
}

// The one or two places at which to draw something, given any position for its left edge.
pub fn left_edges(position: Int, width: Int, perimeter: Int) -> List<Int> {
  left = position.floor_mod(perimeter)
  if left + width > perimeter { [left, left - perimeter] } else { [left] }
}

// The middle of the part that's within the picture, and how wide that part is.
pub fn Placed.visible_part(self, perimeter: Int) -> (Int, Int) {
  (left, right) = (max(@left, 0), min(@left + @width, perimeter))
  ((left + right) / 2, right - left)
}

// A position or a width, as a percentage of the picture's width.
pub fn across(room: Room, length: Int) -> F64 { 100.0 * F64(length) / F64(room.perimeter()) }

// A height, as a percentage of the picture's.
pub fn upward(room: Room, length: Int) -> F64 { 100.0 * F64(length) / F64(room.height) }
