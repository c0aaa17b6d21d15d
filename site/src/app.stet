// The Wallpaper Drop Planner. Its rules are in rules/, and the parts of the page are in views/.
import widgets/dialog
import widgets/shortcuts { Command }
import widgets/toasts
import ./rules/hanging
import ./state
import ./undo_keys
import ./views/cutting_list { CuttingList }
import ./views/hanging_order { HangingOrder }
import ./views/print_heading { PrintHeading }
import ./views/refusal_messages { RefusalMessages }
import ./views/stage { Stage }
import ./views/summary { Summary }
import ./views/toolbar { BrowserPrinter, Printer, Toolbar }
import ./views/wallpaper { Wallpaper }
import ./views/workbench { Workbench }

with Printer = BrowserPrinter {}

type Shortcut = undo | redo | cancel_drag

live commands = [
  Command { id: Shortcut.undo, label: "Undo", keys: "mod+z" },
  Command { id: Shortcut.redo, label: "Redo", keys: "mod+shift+z" },
  Command { id: Shortcut.redo, label: "Redo", keys: "mod+y" },
  Command { id: Shortcut.cancel_drag, label: "Cancel the drag", keys: "escape" },
]

fn run(shortcut: Shortcut) {
  match shortcut {
    :undo => undo_keys.undo()
    :redo => undo_keys.redo()
    :cancel_drag => state.cancel_drag()
  }
}

view Page() {
  var listener = shortcuts.Listener()

  // The listener would leave Undo's and Redo's keys to a field, and so to the browser.
  fn press(event: KeyEvent) {
    key = KeyEvent { ..event, in_text_field: false }
    if @listener.press(key, @commands) is some(shortcut) { run(shortcut) }
  }

  job = state.saved_job

  <div class="planner colorway-{job.colorway.name}" on.keydown={press(event)}>
    <Wallpaper paper={job.paper} design={job.design}/>
    <Toolbar/>
    <main>
      if state.is_unreadable {
        <p class="alert warning" role="alert">
          "The job that this browser kept couldn't be read, so this is the example room."
        </p>
      }
      <PrintHeading plan={state.current_plan}/>
      <Stage plan={state.current_plan}/>
      for i, misfit in job.room.misfits() key i {
        <p class="alert warning" role="alert">{misfit}</p>
      }
      <div class="workbench">
        <Workbench/>
        <Summary plan={state.current_plan}/>
      </div>
      if state.current_plan.cuts is not none {
        <CuttingList plan={state.current_plan}/>
        <HangingOrder
          steps={hanging.steps(state.current_plan, state.current_slivers)}
          has_seam={job.room.is_all_papered()}
        />
      }
    </main>
    <RefusalMessages/>
    <toasts.ToastList/>
    <dialog.ConfirmDialog/>
  </div>
}
