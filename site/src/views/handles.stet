// The things on the unrolled room that can be dragged, or moved by the arrow keys.
import icons { Icon }
import ../rules/moves { Handle }
import ../rules/plan { Plan }
import ../rules/scale { in_mm }
import ../rules/unrolled
import ../state
import ./stage { across, upward }

pub view StartingStrip(plan: Plan) {
  job = plan.job
  room = job.room
  column = plan.columns.first_where(column => column.step == 0) else return
  width = column.to - column.from

  <div class="clip">
    for i, left in unrolled.left_edges(job.seam_position() + column.from, width, room.perimeter())
        key i {
      <div
        class="starting-strip"
        style.left="{across(room, left)}%"
        style.width="{across(room, width)}%"
        on.pointerdown={state.grab(0, :strip, event)}
      ></div>
    }
  </div>
  <Flag handle={:strip} label="Starting strip" plan={plan} position={job.motif_position(0)}>
    "Start"
  </Flag>
  <div
    class="motif"
    title="Drag the main motif"
    style.left="{across(room, job.motif_position(0))}%"
    style.bottom="{upward(room, job.motif_level())}%"
    on.pointerdown={state.grab(0, :motif, event)}
  ></div>
}

pub view Seam(plan: Plan) {
  position = plan.job.seam_position()

  <div
    class="seam"
    style.left="{across(plan.job.room, position)}%"
    on.pointerdown={state.grab(0, :seam, event)}
  ></div>
  <Flag handle={:seam} label="Finishing seam" plan={plan} position={position}>"Finish"</Flag>
}

// The start's flag hangs below the walls, and the seam's stands above them, so that neither can
// cover the other.
view Flag(handle: Handle, label: Str, plan: Plan, position: Int, children: view()) {
  <div
    class="flag flag-{handle.name}"
    role="slider"
    tabindex="0"
    aria-label={label}
    aria-valuemin={0}
    aria-valuemax={in_mm(plan.job.room.perimeter())}
    aria-valuenow={in_mm(position)}
    aria-valuetext={plan.job.describe(position)}
    style.left="{across(plan.job.room, position)}%"
    on.pointerdown={state.grab(0, handle, event)}
    on.keydown={nudge(handle, event)}
  >
    <Icon name={icons.move_horizontal}/>
    children()
  </div>
}

fn nudge(handle: Handle, event: KeyEvent) {
  if event.ctrl or event.meta or event.alt { return }
  step = if event.shift { 10 * moves.key_step } else { moves.key_step }
  (right, up) = match event.key {
    "ArrowLeft" => (-step, 0)
    "ArrowRight" => (step, 0)
    "ArrowUp" => (0, step)
    "ArrowDown" => (0, -step)
    else => return
  }

  event.prevent_default()
  state.set_job(moves.nudged(state.saved_job, 0, handle, right, up))
}
