// The room from above, which shows where the start and the finish really are.
import ../rules/floor
import ../rules/job { Job }
import ../rules/room { Room }
import ../rules/scale { in_mm, mm }

// Few rooms are quite square, so a smaller gap than this isn't worth a mention.
const noticeable_gap = 50 * mm

fn view_box(room: Room) -> Text {
  var left = 0, top = 0, right = 0, bottom = 0
  for point in floor.outline(room) {
    (left, top) = (min(left, point.x), min(top, point.y))
    (right, bottom) = (max(right, point.x), max(bottom, point.y))
  }

  margin = max(right - left, bottom - top) / 14
  box = [left - margin, top - margin, right - left + 2 * margin, bottom - top + 2 * margin]
  box.map(length => "{in_mm(length)}").join(" ")
}

fn coordinates(point: floor.Point) -> Text { "{in_mm(point.x)} {in_mm(point.y)}" }

pub view FloorPlan(job: Job) {
  room = job.room
  points = floor.outline(room)

  <svg viewBox={view_box(room)} role="img" aria-label="The room from above">
    <polyline points={points.map(coordinates).join(" ")}/>
    for index, wall in room.walls key index {
      if wall.is_papered {
        <path
          class="papered-wall"
          d="M{coordinates(points[index])}L{coordinates(points[index + 1])}"
        />
      }
    }

    for i, hole in room.holes() key i {
      start = room.start_of(hole.wall)
      from = floor.point_on(room, hole.wall, hole.left - start)
      to = floor.point_on(room, hole.wall, hole.right - start)
      <path class="mark-{hole.kind.name}" d="M{coordinates(from)}L{coordinates(to)}"/>
    }

    if room.is_all_papered() {
      <Dot point={floor.point_at(room, job.seam_position())} class="key-seam"/>
    }

    for run in 0..job.starts.size {
      spot = job.motif_spot(run)
      <Dot point={floor.point_on(room, spot.wall, spot.along)} class="key-start"/>
    }
  </svg>
  if room.walls.size >= 4 and floor.gap(room) > noticeable_gap {
    <p class="gap">
      "If the corners are square, these walls miss meeting by {job.units.show(floor.gap(room))}. Check the measurements."
    </p>
  }
}

// A line of no length with round ends is a dot, and keeps its size whatever the scale.
view Dot(point: floor.Point, ...g) {
  <g ...>
    <path class="halo" d="M{coordinates(point)}h0"/>
    <path class="dot" d="M{coordinates(point)}h0"/>
  </g>
}
