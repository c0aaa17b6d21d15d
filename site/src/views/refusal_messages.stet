// A refusal is shown under its field. Once that's out of view, it gets a message of its own too.
import page { Rect }
import widgets/toasts
import ../numbering
import ../refusals { Refusal }
import ../rules/job { Job }
import ./words { ask_for }

pub view RefusalMessages() {
  for refusal in refusals.all { <Announcement refusal={refusal}/> }
}

view Announcement(refusal: Refusal) {
  live message = describe(refusal, numbering.numbered_job)

  task watch_field {
    run while not refusal.is_announced
    await next_draw()
    await page.watch_rect("#refusal-{refusal.id}", field => if not is_in_view(field) {
      refusals.announce(refusal.id)
    })
  }

  // Unlike a plain toast, one with a button goes when its task is stopped.
  task show_message {
    run while refusal.is_announced
    restart on @message
    _ = await toasts.show_with_button(@message, "OK", kind: :warning, duration: 0s)
    refusals.dismiss(refusal.id)
  }
}

fn is_in_view(field: Rect?) -> Bool {
  box = field else return false
  is_covered = page.rect(".toasts")?.overlaps(box) == true
  0.0 <= box.y and box.y + box.height <= F64(Window.size().1) and not is_covered
}

fn describe(refusal: Refusal, job: Job) -> Text {
  typed = if refusal.text.is_empty() { "A blank" } else { "“{refusal.text}”" }
  match refusal.subject {
    :standing(measure) => {
      (name, length) = (measure.name_in(job), job.units.show(measure.length_in(job)))
      "{typed} won't do for {name}, which is still {length}. {ask_for(measure, job)}"
    }
    :gone(name, length) => {
      "{typed} wasn't kept for {name}, which was {job.units.show(length)} and has been removed."
    }
  }
}
