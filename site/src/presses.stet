// When a field that she leaves is entered.
//
// Entering it can resize the picture or bring up a message, and so move everything below. If that
// happened as a button went down, it would come up somewhere else. So a press that leaves a field
// enters it only as it's let go, which is still before its click acts.
import browser
import ./entry
import ./typing

var is_pressing = false

pub fn leave_field() {
  if @is_pressing { typing.mark_left() } else { entry.enter() }
}

// A tap sends the mouse's events too, once the finger is up, and it's those that move the focus.
task follow_presses {
  window.on_mousedown(event => press(event), capture: true)
  window.on_mouseup(_ => let_go(), capture: true)
  window.on_dragstart(_ => let_go(), capture: true)
  await until false
}

fn press(event: MouseEvent) {
  @is_pressing = leads_to_click(event)

  // Not every browser moves the focus to a button, whose click may then take the field away.
  if event.target?.as<Element>()?.closest("button") is not none { leave_field() }
}

// A press that opens a menu or a select's list has acted already, and may never be heard to end.
fn leads_to_click(event: MouseEvent) -> Bool {
  event.button == 0 and not event.ctrl_key and event.target?.as<HTMLSelectElement>() is none
}

fn let_go() {
  @is_pressing = false
  if typing.current?.is_left == true { entry.enter() }
}
