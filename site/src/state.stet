// The job that's open. It's saved in the browser at each change, and each change can be undone.
import storage
import extra/undo
import ./rules/examples
import ./rules/rounding
import ./rules/job { Job }
import ./rules/moves { Handle }
import ./rules/plan { Plan }
import ./rules/scale { in_mm, mm }
import ./rules/slivers

// How near, in pixels, a handle has to come to a landmark to snap to it.
const snap_pixels = 5.0

// A drag began at (x, y) in the window. `job` is what it would leave if it ended now.
data Drag { run: Size, handle: Handle, pointer: Int, x: F64, y: F64, job: Job }

live store = storage.slot("job", examples.sitting_room(), on.outside_change: start_afresh())

var history = undo.History<Job>.new(max_steps: 200)
var drag: Drag? = none

pub live is_unreadable = @store.is_unreadable

// The job without the drag that's under way, for whatever is too slow to follow the pointer.
pub live saved_job = @store.value
pub live current_job = @drag?.job else @saved_job
pub live current_plan = Plan(@current_job)
pub live current_slivers = slivers.find_slivers(@current_job)
pub live held = @drag?.handle
pub live can_undo = @history.can_undo()
pub live can_redo = @history.can_redo()

pub fn set_job(job: Job) {
  @drag = none
  if job == @saved_job { return }
  @history.record(@saved_job)
  @store.set(job)
}

pub fn change(make_change: fn(edit Job)) {
  var job = copy @saved_job
  make_change(edit job)

  // Only measuring does this, so that switching units or choosing a paper changes no length.
  if job.room != @saved_job.room { job.room = rounding.with_flush_openings(job.room) }

  set_job(job)
}

// In the middle of a drag, it's the drag that's taken back.
pub fn undo_change() {
  if @drag.take() is not none { return }
  var job = copy @saved_job
  if @history.undo(edit job) { @store.set(job) }
}

pub fn redo_change() {
  @drag = none
  var job = copy @saved_job
  if @history.redo(edit job) { @store.set(job) }
}

// Another tab has changed the job, and undoing or dropping here would wipe that out.
fn start_afresh() {
  @history.clear()
  @drag = none
}

pub fn grab(run: Size, handle: Handle, event: PointerEvent) {
  // On a Mac, a press with Ctrl opens a menu, and is never let go.
  if event.button != 0 or event.ctrl or @drag is not none { return }
  @drag = Drag {
    run,
    handle,
    pointer: event.id,
    x: event.client_x,
    y: event.client_y,
    job: @saved_job,
  }
}

// The event has to come from the element that the unrolled room fills.
pub fn drag_to(event: PointerEvent) {
  some(Drag { run, handle, pointer, x, y, .. }) = @drag else return
  if pointer != event.id { return }
  per_pixel = in_mm(@saved_job.room.perimeter()) / event.width
  right = millimeters((event.client_x - x) * per_pixel)
  up = millimeters((y - event.client_y) * per_pixel)
  pull = if event.alt { 0 } else { millimeters(snap_pixels * per_pixel) }
  @drag = Drag {
    run,
    handle,
    pointer,
    x,
    y,
    job: moves.moved(@saved_job, run, handle, right, up, pull),
  }
}

// A drag moves things by whole millimeters.
fn millimeters(count: F64) -> Int { count.round().to_int_clamped(-1_000_000, 1_000_000) * mm }

pub fn drop(event: PointerEvent) {
  if @drag?.pointer == event.id { set_job(@current_job) }
}

pub fn cancel_drag() { @drag = none }
