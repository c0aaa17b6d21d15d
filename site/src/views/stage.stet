// The unrolled room. The scene is an SVG, and its labels are laid over it, so that they stay the
// same size however long the room is.
import page
import ../rules/layout { Column }
import ../rules/plan { Plan }
import ../rules/room { Spot }
import ../rules/scale { in_mm }
import ../rules/unrolled { across, upward }
import ../state
import ./handles { Seam, StartingStrip }
import ./scene { Scene }
import ./workbench

pub view Stage(plan: Plan) {
  var last_starts: List<Spot> = []

  // On a narrow screen the room scrolls sideways, and follows whichever flag has just moved. The
  // start comes second, so that it's the one in view when the page opens.
  task follow_seam {
    restart on state.saved_job.seam
    await next_draw()
    bring_into_view(".flag-seam")
  }

  task follow_start {
    restart on state.saved_job.starts
    spots = state.saved_job.starts.map(start => start.spot)
    moved = spots.find_where(spot => not @last_starts.has(spot))
    @last_starts = spots
    run = moved else return
    await next_draw()
    bring_into_view(".flag-strip[data-run=\"{run}\"]")
  }

  room = plan.job.room

  <div id="scroller" class="scroller">
    <div class="stage" style.--aspect={F64(room.perimeter()) / F64(room.height)}>
      // With a handler for the press as well, it follows the pointer even outside its edges.
      <div
        class="walls"
        class.dragging={state.held is not none}
        on.pointerdown={}
        on.pointermove={state.drag_to(event)}
        on.pointerup={state.drop(event)}
        on.pointercancel={state.cancel_drag()}
      >
        <svg
          viewBox="0 0 {in_mm(room.perimeter())} {in_mm(room.height)}"
          role="img"
          aria-label="The unrolled room, with {plan.strips.size.with_noun("strip", "strips")}"
        >
          <Scene plan={plan} slivers={state.current_slivers}/>
        </svg>
        if room.is_all_papered() { <Seam plan={plan}/> }
        for run in 0..plan.runs.size { <StartingStrip plan={plan} run={run}/> }
        <StripNumbers plan={plan}/>
      </div>
      <WallLabels plan={plan}/>
    </div>
  </div>
}

fn bring_into_view(selector: Str) {
  (some(flag), some(frame), some(stage)) =
    (page.rect(selector), page.rect("#scroller"), page.rect(".stage")) else return
  if frame.x <= flag.x and flag.x + flag.width <= frame.x + frame.width { return }
  left = flag.x + flag.width - stage.x - frame.width / 2.0
  Window.scroll("scroller", left.to_int_clamped(0, 1_000_000), 0)
}

// The numbers of two narrow strips would cover each other, at the seam or across a narrow wall
// that's left out. This gives the column on the left of each such pair.
fn crowded_columns(plan: Plan) -> List<Column> {
  job = plan.job
  List.filled_by(plan.runs.size, run => run).filter_map(run => {
    last = try plan.columns.last_where(column => column.run == run)
    next = (run + 1) % plan.runs.size
    first = try plan.columns.first_where(column => column.run == next)
    gap = (job.origin(next) - job.origin(run) - last.to).floor_mod(job.room.perimeter())
    if last.to - last.from + 2 * gap + first.to < job.paper.width { last } else { none }
  })
}

view StripNumbers(plan: Plan) {
  room = plan.job.room
  crowded = crowded_columns(plan)
  firsts = List.filled_by(
    plan.runs.size,
    run => plan.strips.first_where(it => it.column.run == run)?.number,
  )

  for i, placed in unrolled.place_strips(plan) key i {
    (middle, width) = placed.visible_part(room.perimeter())

    // A strip that shows at both ends is numbered on its larger part.
    if 2 * width < placed.width { continue }
    <span
      class="strip-number"
      class.first={placed.strip.number == firsts[placed.strip.column.run]}
      class.lowered={crowded.has(placed.strip.column)}
      style.left="{across(room, middle)}%"
      style.top="{upward(room, room.height - placed.strip.top)}%"
    >
      "{placed.strip.number}"
    </span>
  }
}

view WallLabels(plan: Plan) {
  room = plan.job.room

  <div class="wall-labels">
    for index, wall in room.walls key index {
      <button
        class="plain wall-label"
        aria-label="Measure {room.name_of(index)}"
        aria-pressed={workbench.tab == :room and workbench.wall == index}
        style.width="{across(room, wall.width)}%"
        on.click={workbench.measure_wall(index)}
      >
        <b>{room.name_of(index)}</b>
        <small>{plan.job.units.number(wall.width)}<span>" {plan.job.units.symbol}"</span></small>
      </button>
    }
  </div>
}
