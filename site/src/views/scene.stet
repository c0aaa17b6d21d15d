// The walls, with their doors, windows and fireplaces. These views draw inside an SVG whose
// units are millimeters, with the ceiling at 0.
import ../rules/plan { Plan }
import ../rules/room { Hole, Room }
import ../rules/scale { in_mm }
import ../rules/slivers { Sliver }
import ../rules/unrolled { Placed }

pub view Scene(plan: Plan, slivers: [Sliver]) {
  room = plan.job.room
  height = in_mm(room.height)

  <rect class="plaster" width={in_mm(room.perimeter())} height={height}/>
  for i, placed in unrolled.place_strips(plan) key i {
    <PaperStrip placed={placed} ceiling={room.height}/>
  }

  <Corners room={room}/>
  for i, sliver in slivers key i {
    <rect
      class="sliver"
      x={in_mm(sliver.left(plan.job))}
      y={in_mm(room.height - sliver.obstacle.top)}
      width={max(in_mm(sliver.width), 1.0)}
      height={in_mm(sliver.obstacle.top - sliver.obstacle.bottom)}
    />
  }

  if room.is_all_papered() {
    <path class="seam-line" d="M{in_mm(plan.job.seam_position())} 0v{height}"/>
  }

  for i, hole in room.holes() key i {
    <svg
      class="opening {hole.kind.name}"
      x={in_mm(hole.left)}
      y={in_mm(room.height - hole.top)}
      width={in_mm(hole.right - hole.left)}
      height={in_mm(hole.top - hole.bottom)}
      viewBox="0 0 100 100"
      preserveAspectRatio="none"
    >
      match hole.kind {
        :door => <Door/>
        :window => <Sash/>
        :fireplace => <Fireplace/>
      }
    </svg>
  }
}

// The pattern starts from the origin, so the strip is drawn from one of its own motifs.
view PaperStrip(placed: Placed, ceiling: Int) {
  x = in_mm(placed.left - placed.motif_position)
  y = in_mm(placed.motif_height - placed.strip.top)
  height = in_mm(placed.strip.top - placed.strip.bottom)

  <g
    class="strip"
    data-number={placed.strip.number}
    transform="translate({in_mm(placed.motif_position)} {in_mm(ceiling - placed.motif_height)})"
  >
    <rect class="papered" x={x} y={y} width={in_mm(placed.width)} height={height}/>
    <path class="join" d="M{x} {y}v{height}"/>
  </g>
}

// Walls are shaded in turn, as if lit from one side, so that the folds between them show.
view Corners(room: Room) {
  for index, wall in room.walls key index {
    (left, right) = (room.start_of(index), room.start_of(index) + wall.width)
    if index % 2 == 0 {
      <rect class="shade" x={in_mm(left)} width={in_mm(wall.width)} height={in_mm(room.height)}/>
    }
    <path class="corner {wall.corner.name}" d="M{in_mm(right)} 0v{in_mm(room.height)}"/>
  }
}

view Door() {
  <rect class="woodwork" width="100" height="100"/>
  <rect class="panel" x="8" y="3.5" width="84" height="97"/>
  for x in [18, 54] {
    <rect class="panel" x={x} y="9" width="28" height="41"/>
    <rect class="panel" x={x} y="60" width="28" height="32"/>
  }

  <ellipse class="brass" cx="85" cy="55" rx="3.6" ry="1.6"/>
}

view Sash() {
  <rect class="woodwork" width="100" height="100"/>
  <rect class="sky" x="5" y="5" width="90" height="87"/>
  <path class="garden" d="M5 72Q20 58 36 70Q52 52 70 68Q84 60 95 70V92H5Z"/>
  <path class="woodwork" d="M34 4h2v90h-2zM64 4h2v90h-2zM4 47h92v3H4z"/>
  <rect class="panel" y="95" width="100" height="5"/>
}

view Fireplace() {
  <rect class="woodwork" width="100" height="100"/>
  <rect class="panel" width="100" height="8"/>
  <path class="panel" d="M5 14h11v86H5zM84 14h11v86H84zM22 14h56v10H22z"/>
  <path class="hearth" d="M22 100V52Q22 31 50 31T78 52V100Z"/>
  <path
    class="flame"
    d="M50 58Q66 76 63 87Q61 96 50 96T37 87Q36 79 43 72Q44 79 47 80Q45 68 50 58Z"
  />
  <path class="brass" d="M50 78Q57 87 55 92Q54 96 50 96T45 92Q44 86 50 78Z"/>
}
