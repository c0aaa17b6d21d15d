// What she's typing in a field, until it's entered.
//
// Entering it can resize the picture or bring up a message, and so move everything below. If that
// happened as a button went down, it would come up somewhere else. So a press that leaves a field
// enters it only as it's let go, which is still before its click acts.
import browser
import ./refusals
import ./rules/job { Job }
import ./rules/measure { Measure, index_after }
import ./state

pub type Field = length(Measure) | job_name | wall_name(wall: Size)

data Typing { field: Field, text: Text, is_left: Bool = false }

var typing: Typing? = none

// What Undo's keys took from the field that she's still in.
var taken_back: Typing? = none
var is_pressing = false

// The job whose walls, openings and runs the typing and the refusals are numbered by.
pub var known_job: Job = state.saved_job

pub fn typed_in(field: Field) -> Text? {
  if @typing is some(typing) and typing.field == field { typing.text } else { none }
}

pub fn type_in(field: Field, text: Str) {
  if @typing?.field != field { enter() }
  (@typing, @taken_back) = (Typing { field, text }, none)
}

pub fn enter() {
  catch_up()
  @taken_back = none
  some(Typing { field, text, .. }) = @typing.take() else return
  match field {
    :length(measure) => enter_length(measure, text)
    :job_name => state.change(it => it.name = text.trim())
    :wall_name(wall) => state.change(it => it.room.walls[wall].name = text.trim())
  }
}

fn enter_length(measure: Measure, text: Str) {
  if @known_job.units.read_within(text, measure.limits(@known_job)) is some(length) {
    refusals.withdraw(measure)
    state.change(it => measure.set(edit it, length))
  } else {
    refusals.refuse(measure, text)
  }
}

pub fn leave() {
  if not @is_pressing { return enter() }
  @taken_back = none
  if edit @typing is some(typing) { typing.is_left = true }
}

// The keys act on her typing if there is any, and otherwise as the buttons do.
pub fn undo() {
  @taken_back = @typing.take()
  if @taken_back is none { state.undo_change() }
}

pub fn redo() {
  if @typing is none { @typing = @taken_back.take() }
  if @typing is none { state.redo_change() }
}

// A browser has one history of typing for all of a page's fields, which would put an old length
// back in some other field. So the Undo in its own menus does as the keys do.
task replace_browser_undo {
  window.on_beforeinput(event => {
    if event.input_type != "historyUndo" { return }
    event.prevent_default()
    undo()
  })

  await until false
}

// A reload leaves the page without leaving the field. The browser asks first if that's prevented.
task enter_before_unloading {
  window.on_beforeunload(event => {
    if @typing is none { return }
    enter()
    if refusals.is_any_new() { event.prevent_default() }
    refusals.mark_seen()
  })

  await until false
}

task follow_job {
  restart on state.saved_job
  catch_up()
}

fn catch_up() {
  if @known_job == state.saved_job { return }
  before = replace(edit @known_job, state.saved_job)
  refusals.follow(before, @known_job)
  @taken_back = none

  // She's only still typing if it wasn't she who changed the job, but another tab or a slow file.
  open = @typing.take() else return
  if open.field.after(before, @known_job) is some(field) {
    @typing = Typing { ..open, field }
  } else if open.field is :length(measure) {
    refusals.refuse_as_gone(measure, before, open.text)
  }
}

fn Field.after(self, before: Job, after: Job) -> Field? {
  match self {
    :length(measure) => :length(try measure.after(before, after))
    :job_name => self
    :wall_name(wall) => :wall_name(try index_after(wall, before.room.walls, after.room.walls))
  }
}

// A tap sends the mouse's events too, once the finger is up, and it's those that move the focus.
task follow_presses {
  window.on_mousedown(event => press(event), capture: true)
  window.on_mouseup(_ => let_go(), capture: true)
  window.on_dragstart(_ => let_go(), capture: true)
  await until false
}

fn press(event: MouseEvent) {
  @is_pressing = leads_to_click(event)

  // Not every browser moves the focus to a button, whose click may then take the field away.
  if event.target?.as<Element>()?.closest("button") is not none { leave() }
}

// A press that opens a menu or a select's list has acted already, and may never be heard to end.
fn leads_to_click(event: MouseEvent) -> Bool {
  event.button == 0 and not event.ctrl_key and event.target?.as<HTMLSelectElement>() is none
}

fn let_go() {
  @is_pressing = false
  if @typing?.is_left == true { enter() }
}
