// The unrolled room. The scene is an SVG, and its labels are laid over it, so that they stay the
// same size however long the room is.
import page
import ../rules/plan { Plan }
import ../rules/room { Room }
import ../rules/scale { in_mm }
import ../rules/unrolled
import ../state
import ./handles { Seam, StartingStrip }
import ./scene { Scene }
import ./workbench

pub view Stage(plan: Plan) {
  // On a narrow screen the room scrolls sideways, and follows whichever flag has just moved. The
  // start comes second, so that it's the one in view when the page opens.
  task follow_seam {
    restart on state.saved_job.seam
    await next_draw()
    bring_into_view(".flag-seam")
  }

  task follow_start {
    restart on state.saved_job.starts[0].spot
    await next_draw()
    bring_into_view(".flag-strip")
  }

  room = plan.job.room

  <div id="scroller" class="scroller">
    <div class="stage" style.--aspect={F64(room.perimeter()) / F64(room.height)}>
      // With a handler for the press as well, it follows the pointer even outside its edges.
      <div
        class="walls"
        class.dragging={state.held is not none}
        on.pointerdown={}
        on.pointermove={state.drag_to(event)}
        on.pointerup={state.drop(event)}
        on.pointercancel={state.cancel_drag()}
      >
        <svg
          viewBox="0 0 {in_mm(room.perimeter())} {in_mm(room.height)}"
          role="img"
          aria-label="The unrolled room, with {plan.strips.size.with_noun("strip", "strips")}"
        >
          <Scene plan={plan} slivers={state.current_slivers}/>
        </svg>
        <Seam plan={plan}/>
        <StartingStrip plan={plan}/>
        <StripNumbers plan={plan}/>
      </div>
      <WallLabels plan={plan}/>
    </div>
  </div>
}

fn bring_into_view(selector: Str) {
  (some(flag), some(frame), some(stage)) =
    (page.rect(selector), page.rect("#scroller"), page.rect(".stage")) else return
  if frame.x <= flag.x and flag.x + flag.width <= frame.x + frame.width { return }
  left = flag.x + flag.width - stage.x - frame.width / 2.0
  Window.scroll("scroller", left.to_int_clamped(0, 1_000_000), 0)
}

// A position or a width, as a percentage of the picture's width.
pub fn across(room: Room, length: Int) -> F64 { 100.0 * F64(length) / F64(room.perimeter()) }

// A height, as a percentage of the picture's.
pub fn upward(room: Room, length: Int) -> F64 { 100.0 * F64(length) / F64(room.height) }

view StripNumbers(plan: Plan) {
  room = plan.job.room

  // The numbers of two narrow strips at the seam would cover each other.
  (first, last) = (plan.columns[0], plan.columns[plan.columns.size - 1])
  is_crowded = first.to + last.to - last.from < plan.job.paper.width

  for i, placed in unrolled.place_strips(plan) key i {
    (middle, width) = placed.visible_part(room.perimeter())

    // A strip that shows at both ends is numbered on its larger part.
    if 2 * width < placed.width { continue }
    <span
      class="strip-number"
      class.first={placed.strip.number == 1}
      class.lowered={is_crowded and placed.strip.column == last}
      style.left="{across(room, middle)}%"
      style.top="{upward(room, room.height - placed.strip.top)}%"
    >
      "{placed.strip.number}"
    </span>
  }
}

view WallLabels(plan: Plan) {
  room = plan.job.room

  <div class="wall-labels">
    for index, wall in room.walls key index {
      <button
        class="plain wall-label"
        aria-label="Measure {room.name_of(index)}"
        aria-pressed={workbench.tab == :room and workbench.wall == index}
        style.width="{across(room, wall.width)}%"
        on.click={workbench.measure_wall(index)}
      >
        <b>{room.name_of(index)}</b>
        <small>{plan.job.units.number(wall.width)}<span>" {plan.job.units.symbol}"</span></small>
      </button>
    }
  </div>
}
