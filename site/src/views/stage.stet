// The unrolled room. The scene is an SVG, and its labels are laid over it, so that they stay the
// same size however long the room is.
import ../rules/plan { Plan }
import ../rules/room { Room }
import ../rules/unrolled
import ../state
import ./handles { Seam, StartingStrip }
import ./scene { Scene }
import ./workbench

pub view Stage(plan: Plan) {
  room = plan.job.room

  <div class="scroller">
    <div class="stage" style.--aspect={F64(room.perimeter()) / F64(room.height)}>
      // With a handler for the press as well, it follows the pointer even outside its edges.
      <div
        class="walls"
        class.dragging={state.held is not none}
        on.pointerdown={}
        on.pointermove={state.drag_to(event)}
        on.pointerup={state.drop(event)}
        on.pointercancel={state.cancel_drag()}
      >
        <svg
          viewBox="0 0 {room.perimeter()} {room.height}"
          role="img"
          aria-label="The unrolled room, with {plan.strips.size.with_noun("strip", "strips")}"
        >
          <Scene plan={plan} slivers={state.current_slivers}/>
        </svg>
        <Seam plan={plan}/>
        <StartingStrip plan={plan}/>
        <StripNumbers plan={plan}/>
      </div>
      <WallLabels plan={plan}/>
    </div>
  </div>
}

// A position or a width, as a percentage of the picture's width.
pub fn across(room: Room, length: Int) -> F64 { 100.0 * F64(length) / F64(room.perimeter()) }

// A height, as a percentage of the picture's.
pub fn upward(room: Room, length: Int) -> F64 { 100.0 * F64(length) / F64(room.height) }

view StripNumbers(plan: Plan) {
  room = plan.job.room

  // The numbers of two narrow strips at the seam would cover each other.
  (first, last) = (plan.columns[0], plan.columns[plan.columns.size - 1])
  is_crowded = first.to + last.to - last.from < plan.job.paper.width

  for i, placed in unrolled.place_strips(plan) key i {
    (middle, width) = placed.visible_part(room.perimeter())

    // A strip that shows at both ends is numbered on its larger part.
    if 2 * width < placed.width { continue }
    <span
      class="strip-number"
      class.first={placed.strip.number == 1}
      class.lowered={is_crowded and placed.strip.column == last}
      style.left="{across(room, middle)}%"
      style.top="{upward(room, room.height - placed.strip.top)}%"
    >
      "{placed.strip.number}"
    </span>
  }
}

view WallLabels(plan: Plan) {
  room = plan.job.room

  <div class="wall-labels">
    for index, wall in room.walls key index {
      <button
        class="plain wall-label"
        aria-label="Measure {room.name_of(index)}"
        aria-pressed={workbench.tab == :room and workbench.wall == index}
        style.width="{across(room, wall.width)}%"
        on.click={workbench.measure_wall(index)}
      >
        <b>{room.name_of(index)}</b>
        <small>{plan.job.units.number(wall.width)}<span>" {plan.job.units.symbol}"</span></small>
      </button>
    }
  </div>
}
