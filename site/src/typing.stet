// What she has typed in a field and not yet entered (entry.stet). Only one field has any.
import ./refusals
import ./rules/job { Job }
import ./rules/measure { Measure, index_after }

pub type Field = length(Measure) | job_name | wall_name(wall: Size)

// If `is_left`, a press has left the field, and enters this once it's let go (presses.stet).
pub data Typing { field: Field, text: Text, is_left: Bool = false }

pub var current: Typing? = none

// What Undo's keys took from the field that she's still in.
var taken_back: Typing? = none

pub fn text_in(field: Field) -> Text? {
  if @current is some(typed) and typed.field == field { typed.text } else { none }
}

pub fn set(field: Field, text: Str) { (@current, @taken_back) = (Typing { field, text }, none) }

// She's done with it, so Redo's keys have nothing to bring back either.
pub fn finish() -> Typing? {
  @taken_back = none
  @current.take()
}

pub fn mark_left() {
  @taken_back = none
  if edit @current is some(typed) { typed.is_left = true }
}

pub fn take_back() { @taken_back = @current.take() }

pub fn bring_back() {
  if @current is none { @current = @taken_back.take() }
}

// Keeps it with its own wall, opening or run, once the job has changed. She's only still typing if
// it wasn't she who changed it, but another tab or a slow file.
pub fn follow(before: Job, after: Job) {
  typed = finish() else return
  if typed.field.after(before, after) is some(field) {
    @current = Typing { ..typed, field }
  } else if typed.field is :length(measure) {
    refusals.refuse_as_gone(measure, before, typed.text)
  }
}

fn Field.after(self, before: Job, after: Job) -> Field? {
  match self {
    :length(measure) => :length(try measure.after(before, after))
    :job_name => self
    :wall_name(wall) => :wall_name(try index_after(wall, before.room.walls, after.room.walls))
  }
}
