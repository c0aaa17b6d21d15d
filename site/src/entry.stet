// Entering what she has typed. It either goes into the job, or is refused.
import browser
import ./numbering
import ./refusals
import ./rules/measure { Measure }
import ./state
import ./typing { Field, Typing }

// Any typing that's still in another field is entered first.
pub fn type_in(field: Field, text: Str) {
  if typing.current?.field != field { enter() }
  typing.set(field, text)
}

pub fn enter() {
  numbering.renumber()
  some(Typing { field, text, .. }) = typing.finish() else return
  match field {
    :length(measure) => enter_length(measure, text)
    :job_name => state.change(it => it.name = text.trim())
    :wall_name(wall) => state.change(it => it.room.walls[wall].name = text.trim())
  }
}

fn enter_length(measure: Measure, text: Str) {
  limits = measure.limits(state.saved_job)
  length =
    state.saved_job.units.read_within(text, limits) else return refusals.refuse(measure, text)
  refusals.withdraw(measure)
  state.change(it => measure.set(edit it, length))
}

// A reload leaves the page without leaving the field. The browser asks first if that's prevented.
task enter_before_unloading {
  window.on_beforeunload(event => {
    if typing.current is none { return }
    enter()
    if refusals.is_any_new() { event.prevent_default() }
    refusals.mark_seen()
  })

  await until false
}
