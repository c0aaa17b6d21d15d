// The things on the unrolled room that can be dragged, or moved by the arrow keys.
import icons { Icon }
import ../entry
import ../rules/moves { Handle }
import ../rules/plan { Plan }
import ../rules/room { Room, Spot }
import ../rules/scale { in_mm }
import ../rules/unrolled { across, upward }
import ../state

pub view StartingStrip(plan: Plan, run: Size) {
  job = plan.job
  room = job.room
  column = plan.columns.last_where(column => column.run == run and column.step <= 0) else return
  width = column.to - column.from
  spot = job.motif_spot(run)
  label = if plan.runs.size == 1 {
    "Starting strip"
  } else {
    "Starting strip for {plan.runs[run].name(room)}"
  }

  <div class="clip">
    for i, left in unrolled.left_edges(job.origin(run) + column.from, width, room.perimeter())
        key i {
      <div
        class="starting-strip"
        style.left="{across(room, left)}%"
        style.width="{across(room, width)}%"
        on.pointerdown={grab(run, :strip, event)}
      ></div>
    }
  </div>
  <Flag run={run} handle={:strip} label={label} plan={plan} spot={spot}>"Start"</Flag>
  <div
    class="motif"
    title="Drag the main motif"
    style.left="{across(room, in_picture(room, spot))}%"
    style.bottom="{upward(room, job.motif_level())}%"
    on.pointerdown={grab(run, :motif, event)}
  ></div>
}

// There's only a seam if every wall is papered, and then there's just one run.
pub view Seam(plan: Plan) {
  room = plan.job.room
  position = plan.job.seam_position()

  <div
    class="seam"
    style.left="{across(room, position)}%"
    on.pointerdown={grab(0, :seam, event)}
  ></div>
  <Flag run={0} handle={:seam} label="Finishing seam" plan={plan} spot={room.spot_at(position)}>
    "Finish"
  </Flag>
}

// The right end of the last wall is at the right of the picture, and not back at 0.
fn in_picture(room: Room, spot: Spot) -> Int { room.start_of(spot.wall) + spot.along }

// A start's flag hangs below the walls, and the seam's stands above them, so that neither can
// cover the other.
view Flag(run: Size, handle: Handle, label: Str, plan: Plan, spot: Spot, children: view()) {
  position = in_picture(plan.job.room, spot)

  <div
    class="flag flag-{handle.name}"
    data-run={run}
    role="slider"
    tabindex="0"
    aria-label={label}
    aria-valuemin={0}
    aria-valuemax={in_mm(plan.job.room.perimeter())}
    aria-valuenow={in_mm(position)}
    aria-valuetext={plan.job.describe(spot)}
    style.left="{across(plan.job.room, position)}%"
    on.pointerdown={grab(run, handle, event)}
    on.keydown={nudge(run, handle, event)}
  >
    <Icon name={icons.move_horizontal}/>
    children()
  </div>
}

// A drag starts from the job with her typing in it. A finger's drag never leaves the field.
fn grab(run: Size, handle: Handle, event: PointerEvent) {
  entry.enter()
  state.grab(run, handle, event)
}

fn nudge(run: Size, handle: Handle, event: KeyEvent) {
  if event.ctrl or event.meta or event.alt { return }
  step = if event.shift { 10 * moves.key_step } else { moves.key_step }
  (right, up) = match event.key {
    "ArrowLeft" => (-step, 0)
    "ArrowRight" => (step, 0)
    "ArrowUp" => (0, step)
    "ArrowDown" => (0, -step)
    else => return
  }

  event.prevent_default()
  state.set_job(moves.nudged(state.saved_job, run, handle, right, up))
}
