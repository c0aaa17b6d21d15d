// The keys for Undo and Redo act on her typing if there is any, and otherwise as the buttons do.
import browser
import ./state
import ./typing

pub fn undo() {
  was_typing = typing.current is not none
  typing.take_back()
  if not was_typing { state.undo_change() }
}

pub fn redo() {
  typing.bring_back()
  if typing.current is none { state.redo_change() }
}

// A browser has one history of typing for all of a page's fields, which would put an old length
// back in some other field. So the Undo in its own menus does as the keys do.
task replace_browser_undo {
  window.on_beforeinput(event => {
    if event.input_type != "historyUndo" { return }
    event.prevent_default()
    undo()
  })

  await until false
}
