// The lengths that were refused. A refusal's life goes like this.
//
// 1. It's made when she enters a length that won't do (entry.stet), and shows under its field.
// 2. It's new until she begins another press or key. The click or the reload that brought it up
//    gives her no time to read it, so Print and a reload stop for a new one, and mark it as seen.
// 3. It's announced once its field is out of view (views/refusal_messages.stet), or has been
//    removed. From then on it has a message of its own, whether it's still new or not.
// 4. It ends when she enters another length in that field, or dismisses its message. One that's
//    neither new nor announced also ends when its length changes in another way, as by a drag.
import browser
import ./rules/job { Job }
import ./rules/measure { Measure }

// What a length was typed for. That may have been removed since, even by the click that left it.
pub type Subject = standing(Measure) | gone(name: Text, length: Int)

pub data Refusal {
  key id: Int,
  subject: Subject,
  text: Text,
  is_new: Bool = true,
  is_announced: Bool = false,
}

pub var all: List<Refusal> = []
var last_id = 0

pub fn of(measure: Measure) -> Refusal? {
  @all.first_where(refusal => refusal.subject == :standing(measure))
}

// It takes the place of any that the field had, and keeps its message up if that had one.
pub fn refuse(measure: Measure, text: Str) {
  is_announced = of(measure)?.is_announced == true
  withdraw(measure)
  add(:standing(measure), text, is_announced)
}

// She was typing for something that `job` had, and that has been removed.
pub fn refuse_as_gone(measure: Measure, job: Job, text: Str) { add(gone(measure, job), text, true) }

fn add(subject: Subject, text: Str, is_announced: Bool) {
  @last_id += 1
  @all.push(Refusal { id: @last_id, subject, text: text.trim(), is_announced })
}

fn gone(measure: Measure, job: Job) -> Subject {
  :gone(measure.name_in(job), measure.length_in(job))
}

pub fn is_any_new() -> Bool { @all.any(refusal => refusal.is_new) }

pub fn mark_seen() {
  // Every key comes here, and needn't have the page drawn again.
  if not is_any_new() { return }
  for edit refusal in @all { refusal.is_new = false }
}

task mark_seen_as_she_goes_on {
  window.on_pointerdown(_ => mark_seen(), capture: true)
  window.on_keydown(_ => mark_seen(), capture: true)
  await until false
}

pub fn announce(id: Int) {
  for edit refusal in @all {
    if refusal.id == id { refusal.is_announced = true }
  }
}

pub fn withdraw(measure: Measure) {
  @all.retain(refusal => refusal.subject != :standing(measure))
}

pub fn dismiss(id: Int) { @all.retain(refusal => refusal.id != id) }

// Keeps each one with its own wall, opening or run, once the job has changed.
pub fn follow(before: Job, after: Job) {
  @all = @all.filter_map(refusal => refusal.after(before, after))
}

fn Refusal.after(self, before: Job, after: Job) -> Refusal? {
  :standing(measure) = @subject else return self
  moved = measure.after(before, after)
    else return Refusal { ..self, subject: gone(measure, before), is_announced: true }
  has_changed = moved.length_in(after) != measure.length_in(before)
  if has_changed and not @is_new and not @is_announced { return none }
  Refusal { ..self, subject: :standing(moved) }
}
