// Starting another job, and keeping jobs in files. Undo brings back the job that was replaced.
import browser
import icons { Icon }
import json
import uploads
import widgets/menus
import widgets/toasts
import ../rules/examples
import ../rules/job { Job }
import ../state
import ./workbench

// The largest job takes some tens of kilobytes.
const max_file_size = 1_000_000

fn replace_job(job: Job) {
  if job == state.saved_job { return }
  state.set_job(job)
  toasts.show("Opened “{job.name}”. Undo brings back the job before it.")
}

// A decorator is likely to go on using the same units.
fn start_bare_room() {
  replace_job(Job { ..examples.bare_room(), units: state.saved_job.units })
  workbench.measure_wall(0)
}

action open_file(file: File) {
  restart if running

  text = if Files.size(file) > max_file_size { none } else { await Files.read_text(file) }
  if json.try_decode<Job>(text else "") is some(job) {
    replace_job(job)
  } else {
    toasts.show("That isn't a job that this page saved.", kind: :error)
  }
}

fn save_file() {
  job = state.saved_job
  name = if job.name.is_blank() { "Wallpaper" } else { job.name }
  Files.download(File([json.encode(job)], "{name}.json"))
}

pub view JobMenu() {
  <menus.Menu class="ghost">
    view label() { <Icon name={icons.plus}/> "New" }
    <menus.MenuItem on.click={start_bare_room()}>"Four bare walls"</menus.MenuItem>
    <menus.MenuItem on.click={replace_job(examples.sitting_room())}>
      "The example room"
    </menus.MenuItem>
  </menus.Menu>
  <uploads.FileButton
    class="ghost"
    accept=".json,application/json"
    multiple={false}
    on.files={if value.first() is some(file) { open_file(file) }}
  >
    "Open"
  </uploads.FileButton>
  <button class="ghost" title="Save this job as a file" on.click={save_file()}>"Save"</button>
}
