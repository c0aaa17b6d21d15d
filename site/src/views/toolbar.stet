// The page's title, and the buttons that act on the whole job.
import icons { Icon }
import ../refusals
import ../state
import ./job_menu { JobMenu }
import ./wallpaper { Motif }

// A test can't see the browser's own dialog, so it provides this instead.
pub port Printer {
  print()
}

pub data BrowserPrinter {}

pub BrowserPrinter is Printer {
  fn print(self) { Window.print() }
}

// If this very click had a length refused, the printout would lack it before she knew.
fn print() {
  if refusals.is_any_new() { refusals.mark_seen() } else { Printer.print() }
}

pub view Toolbar() {
  <header class="toolbar">
    <svg class="logo" viewBox="-60 -60 120 120" aria-hidden="true">
      <Motif design={state.saved_job.design}/>
    </svg>
    <hgroup>
      <h1>"Wallpaper Drop Planner"</h1>
      <p>"Center the motif, hide the mismatch and count the rolls."</p>
    </hgroup>
    <div class="row end">
      <button
        class="ghost icon"
        aria-label="Undo"
        title="Undo"
        disabled={not state.can_undo}
        on.click={state.undo_change()}
      >
        <Icon name={icons.undo_2}/>
      </button>
      <button
        class="ghost icon"
        aria-label="Redo"
        title="Redo"
        disabled={not state.can_redo}
        on.click={state.redo_change()}
      >
        <Icon name={icons.redo_2}/>
      </button>
      <JobMenu/>
      <button class="primary" disabled={state.current_plan.cuts is none} on.click={print()}>
        <Icon name={icons.printer}/>"Print"
      </button>
    </div>
  </header>
}
