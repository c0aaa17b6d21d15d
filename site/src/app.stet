// The Wallpaper Drop Planner. Its rules are in rules/, and the parts of the page are in views/.
import widgets/shortcuts { Command }
import ./state
import ./views/placing { Placing }
import ./views/stage { Stage }
import ./views/toolbar { Toolbar }
import ./views/wallpaper { Wallpaper }

type Shortcut = undo | redo | cancel_drag

live commands = [
  Command { id: Shortcut.undo, label: "Undo", keys: "mod+z" },
  Command { id: Shortcut.redo, label: "Redo", keys: "mod+shift+z" },
  Command { id: Shortcut.cancel_drag, label: "Cancel the drag", keys: "escape" },
]

fn run(shortcut: Shortcut) {
  match shortcut {
    :undo => state.undo_change()
    :redo => state.redo_change()
    :cancel_drag => state.cancel_drag()
  }
}

view Page() {
  var listener = shortcuts.Listener()

  job = state.saved_job

  <div
    class="planner colorway-{job.colorway.name}"
    on.keydown={if @listener.press(event, @commands) is some(shortcut) { run(shortcut) }}
  >
    <Wallpaper paper={job.paper} design={job.design}/>
    <Toolbar/>
    <main>
      <Stage plan={state.current_plan}/>
      <div class="workbench sheet"><Placing/></div>
    </main>
  </div>
}
