// The three choices that make a room look right: the motif, the finishing seam and the slivers.
import ../rules/advice
import ../rules/job { Job }
import ../rules/moves
import ../rules/plan { Plan }
import ../state
import ./length_field { LengthField }
import ./seam_close_up { SeamCloseUp }
import ./words { describe_mismatch, describe_sliver, no_seam }

pub view Placing() {
  <div class="panels">
    <MotifPanel job={state.current_job}/>
    <section>
      <h2 class="keyed key-seam">"Finishing seam"</h2>
      if state.current_job.room.is_all_papered() {
        <SeamChoices plan={state.current_plan}/>
      } else {
        <p id="seam-status">{no_seam}</p>
      }
    </section>
    <SliverPanel job={state.current_job}/>
  </div>
}

fn sideways(job: Job, right: Int) -> Text {
  "{job.units.show(right.abs())} {if right < 0 { "left" } else { "right" }}"
}

// What's said of one run. It's only named if there are others.
view RunGroup(job: Job, run: Size, children: view()) {
  name: Text? = if job.starts.size > 1 { job.runs()[run].name(job.room) } else { none }

  <div class="run" role="group" aria-label={name}>
    if name is some(walls) { <h3>{walls}</h3> }
    children()
  </div>
}

fn describe_motif(job: Job, run: Size) -> Text {
  (aim, position) = (advice.nearest_focus(job, run), job.motif_position(run))
  var sentences = List<Text>()
  if advice.is_at(position, aim.position) { sentences.push("It's centered on {aim.name}.") }
  if advice.focus_of_join(job, run) is some(focus) {
    sentences.push(
      if advice.is_join_cut_off(job, run) {
        "A join would be centered on {focus.name}, but the finishing seam is in the way."
      } else {
        "A join is centered on {focus.name}."
      }
    )
  }

  if not sentences.is_empty() { return sentences.join(" ") }
  off_center = moves.way_to(job.room, aim.position, position)
  "It's {sideways(job, off_center)} of the middle of {aim.name}."
}

view MotifPanel(job: Job) {
  <section class.side-by-side={job.starts.size > 1}>
    <h2 class="keyed key-start">"Main motif"</h2>
    for run in 0..job.starts.size {
      <RunGroup job={job} run={run}><RunMotif job={job} run={run}/></RunGroup>
    }

    if job.starts.size > 1 {
      <div class="run">
        <h3>"Every run"</h3>
        <p>"Drag a yellow strip to slide its run, or any ring to raise them all."</p>
        <div class="fields"><LengthField measure={:motif_height}/></div>
      </div>
    }
  </section>
}

view RunMotif(job: Job, run: Size) {
  if run >= job.starts.size { return }

  is_only = job.starts.size == 1

  <p id={if is_only { "motif-status" } else { none }} class="motif-status">
    {describe_motif(job, run)}
    if is_only {
      " Drag the yellow strip to slide it, or the ring to raise it."
    }
  </p>
  <div class="choices tall">
    for i, focus in advice.focuses(job, run) key i {
      <MotifChoice job={job} run={run} position={focus.position}>
        "Center on {focus.name}"
      </MotifChoice>
      if advice.motif_for_join(job, run, focus) is some(position) {
        <MotifChoice job={job} run={run} position={position}>
          "Center a join on {focus.name}"
        </MotifChoice>
      }
    }
  </div>
  <div class="fields">
    <LengthField measure={:motif_along(run)}/>
    if is_only { <LengthField measure={:motif_height}/> }
  </div>
}

view MotifChoice(job: Job, run: Size, position: Int, children: view()) {
  <button
    class="plain choice"
    aria-pressed={advice.is_at(job.motif_position(run), position)}
    on.click={state.set_job(state.saved_job.with_start(run, position))}
  >
    children()
  </button>
}

view SeamChoices(plan: Plan) {
  job = plan.job

  <div class="seam-report">
    <SeamCloseUp plan={plan}/>
    <p id="seam-status">
      "{describe_mismatch(job)} The seam is {job.units.show(advice.seam_showing(job))} long here."
    </p>
  </div>
  <div class="choices">
    for i, hideout in advice.hideouts(job.room) key i {
      <button
        class="plain choice hideout"
        aria-label={hideout.name}
        aria-pressed={advice.is_at(job.seam_position(), hideout.position)}
        on.click={state.set_job(state.saved_job.with_seam(hideout.position))}
      >
        <span>{hideout.name}</span>
        <small>{job.units.show(hideout.showing)}</small>
      </button>
    }
  </div>
}

view SliverPanel(job: Job) {
  live slides =
    List.filled_by(state.saved_job.starts.size, run => advice.best_slide(state.saved_job, run))

  places = if job.room.is_all_papered() {
    "a corner, a frame or the seam"
  } else {
    "a corner or a frame"
  }

  <section>
    <h2 class="keyed key-sliver">"Slivers"</h2>
    if state.current_slivers.is_empty() {
      <p>"There are none. No strip leaves a narrow piece at {places}."</p>
    }

    for run, slide in @slides key run {
      own = state.current_slivers.filter(sliver => sliver.column.run == run)
      if own.is_empty() { continue }
      <RunGroup job={job} run={run}>
        <ul class="slivers">
          for i, sliver in own key i { <li>{describe_sliver(job, sliver)}</li> }
        </ul>
        if slide is some(best) {
          <button
            disabled={state.held is not none}
            on.click={state.set_job(advice.slid(state.saved_job, run, best.right))}
          >
            "Slide {sideways(job, best.right)} to leave "
            if best.slivers == 0 { "none" } else { "{best.slivers}" }
          </button>
        } else if state.held is none {
          <p>
            "Sliding the strips won't safely leave fewer."
            if job.room.is_all_papered() { " Moving the seam might." }
          </p>
        }
      </RunGroup>
    }

    <div class="fields">
      <LengthField measure={:sliver_width}/>
    </div>
  </section>
}
