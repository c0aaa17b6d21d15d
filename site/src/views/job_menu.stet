// Starting another job, and keeping jobs in files. The browser keeps only the open job, and Undo's
// history doesn't outlast a reload, so she's asked before work that's in no file is replaced.
import browser
import icons { Icon }
import json
import uploads
import widgets/dialog
import widgets/menus
import widgets/toasts
import ../rules/examples
import ../rules/job { Job }
import ../state
import ./workbench

// The largest job takes some tens of kilobytes.
const max_file_size = 1_000_000

// The job that was last saved to a file, or opened from one.
var filed: Job? = none

// An example that she hasn't touched is always there under New.
fn can_be_had_again(job: Job) -> Bool {
  job == @filed
    or [examples.bare_room(), examples.sitting_room()].has(Job { ..job, units: :metric })
}

// Returns false if she would rather keep the job that's open.
fn replace_job(job: Job) -> Bool {
  if job == state.saved_job { return true }
  may_replace = can_be_had_again(state.saved_job)
    or await dialog.confirm(
      "Replace this job?",
      detail: "The browser only keeps one. If this one isn't in a file and you want it, press Cancel and then Save.",
      accept: "Replace",
      is_destructive: true,
    )

  if not may_replace { return false }
  state.set_job(job)
  toasts.show("Opened “{job.name}”. Undo brings back the job before it.")
  true
}

// A decorator is likely to go on using the same units.
action start_bare_room() {
  skip if running

  bare = Job { ..examples.bare_room(), units: state.saved_job.units }
  if await replace_job(bare) { workbench.measure_wall(0) }
}

action show_example() {
  skip if running

  _ = await replace_job(examples.sitting_room())
}

action open_file(file: File) {
  restart if running

  text = if Files.size(file) > max_file_size { none } else { await Files.read_text(file) }
  if json.try_decode<Job>(text else "") is some(job) {
    if await replace_job(job) { @filed = job }
  } else {
    toasts.show("That isn't a job that this page saved.", kind: :error)
  }
}

fn save_file() {
  job = state.saved_job
  name = if job.name.is_blank() { "Wallpaper" } else { job.name }
  Files.download(File([json.encode(job)], "{name}.json"))
  @filed = job
}

pub view JobMenu() {
  <menus.Menu class="ghost">
    view label() { <Icon name={icons.plus}/> "New" }
    <menus.MenuItem on.click={start_bare_room()}>"Four bare walls"</menus.MenuItem>
    <menus.MenuItem on.click={show_example()}>"The example room"</menus.MenuItem>
  </menus.Menu>
  <uploads.FileButton
    class="ghost"
    accept=".json,application/json"
    multiple={false}
    on.files={if value.first() is some(file) { open_file(file) }}
  >
    "Open"
  </uploads.FileButton>
  <button class="ghost" title="Save this job as a file" on.click={save_file()}>"Save"</button>
}
