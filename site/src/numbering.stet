// Her typing and her refusals know a wall, an opening or a run by its place in a list. So they're
// renumbered whenever the job changes, in case one has been added or removed.
import ./refusals
import ./rules/job { Job }
import ./state
import ./typing

// The job that their numbers refer to. For a moment after each change, it's the one from before.
pub var numbered_job: Job = state.saved_job

task renumber_after_changes {
  restart on state.saved_job
  renumber()
}

// A handler that uses those numbers calls this first, since the task may not have run yet.
pub fn renumber() {
  if @numbered_job == state.saved_job { return }
  before = replace(edit @numbered_job, state.saved_job)
  refusals.follow(before, @numbered_job)
  typing.follow(before, @numbered_job)
}
