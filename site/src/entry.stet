// What she's typing in a field, until it's entered, and the lengths that were refused.
//
// Entering it can resize the picture or bring up a message, and so move everything below. If that
// happened as a button went down, it would come up somewhere else. So a press that leaves a field
// enters it only as it's let go, which is still before its click acts.
import browser
import ./rules/measure { Measure }
import ./state

pub type Field = length(Measure) | job_name | wall_name(wall: Size)

data Typing { field: Field, text: Text, is_left: Bool = false }

data Refusal { measure: Measure, text: Text }

var typing: Typing? = none
var refusals: List<Refusal> = []
var is_pressing = false

pub fn typed_in(field: Field) -> Text? {
  if @typing is some(typing) and typing.field == field { typing.text } else { none }
}

pub fn refused_in(measure: Measure) -> Text? {
  @refusals.first_where(refusal => refusal.measure == measure)?.text
}

pub fn type_in(field: Field, text: Str) {
  if @typing?.field != field { enter() }
  @typing = Typing { field, text }
}

pub fn enter() {
  some(Typing { field, text, .. }) = @typing.take() else return
  match field {
    :length(measure) => enter_length(measure, text.trim())
    :job_name => state.change(it => it.name = text.trim())
    :wall_name(wall) => state.change(it => it.room.walls[wall].name = text.trim())
  }
}

fn enter_length(measure: Measure, text: Str) {
  job = copy state.saved_job
  dismiss(measure)
  if job.units.read_within(text, measure.limits(job)) is some(length) {
    state.change(it => measure.set(edit it, length))
  } else {
    @refusals.push(Refusal { measure, text })
  }
}

pub fn dismiss(measure: Measure) { @refusals.retain(refusal => refusal.measure != measure) }

pub fn leave() {
  if not @is_pressing { return enter() }
  if edit @typing is some(typing) { typing.is_left = true }
}

// A tap sends the mouse's events too, once the finger is up, and it's those that move the focus.
task follow_presses {
  window.on_mousedown(event => @is_pressing = leads_to_click(event), capture: true)
  window.on_mouseup(_ => let_go(), capture: true)
  window.on_dragstart(_ => let_go(), capture: true)
  await until false
}

// A press that opens a menu or a select's list has acted already, and may never be heard to end.
fn leads_to_click(event: MouseEvent) -> Bool {
  event.button == 0 and not event.ctrl_key and event.target?.as<HTMLSelectElement>() is none
}

fn let_go() {
  @is_pressing = false
  if @typing?.is_left == true { enter() }
}
