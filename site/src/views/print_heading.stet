// The top of the printout. It says in words what the forms and panels say on the screen.
import ../rules/job { Job }
import ../rules/plan { Plan }
import ../state
import ./words { describe_match, describe_mismatch, describe_sliver, fewer_rolls, no_seam }

pub view PrintHeading(plan: Plan) {
  job = plan.job
  (paper, units) = (job.paper, job.units)

  <header class="print-heading">
    <h2>
      if not job.name.is_blank() { "{job.name}: " }
      if plan.cuts is none {
        "the rolls are too short"
      } else {
        "buy {plan.rolls_to_buy.with_noun("roll", "rolls")}"
      }
    </h2>
    if plan.may_take_fewer { <p>{fewer_rolls}</p> }
    <dl>
      <dt>"Paper"</dt>
      <dd>
        "{units.show(paper.width)} × {units.show_long(paper.length)}. {describe_match(paper.matching)}"
        if paper.matching == :free { "." } else { ", with a repeat of {units.show(paper.repeat)}." }
      </dd>
      <dt>"Walls"</dt>
      if job.room.is_all_papered() {
        <dd>
          "{units.show(job.room.height)} high, and {units.show_long(job.room.perimeter())} round."
        </dd>
        <dt>"Main motif"</dt>
        <dd>{place_of_motif(job, 0)}</dd>
        <dt>"Finishing seam"</dt>
        <dd>"{job.describe(job.room.spot_at(job.seam_position()))}. {describe_mismatch(job)}"</dd>
      } else {
        <dd>"{units.show(job.room.height)} high."</dd>
        <dt>"Width to paper"</dt>
        <dd>"{units.show_long(job.room.width_to_paper())}."</dd>
        for i, run in plan.runs key i {
          <dt>"Run {i + 1}"</dt>
          <dd>"{run.name(job.room)}. Its main motif is {place_of_motif(job, i)}"</dd>
        }

        <dt>"Finishing seam"</dt>
        <dd>{no_seam}</dd>
      }

      <dt>"Slivers"</dt>
      <dd>
        if state.current_slivers.is_empty() { "None" }
        "{state.current_slivers.map(sliver => describe_sliver(job, sliver)).join("; ")}."
      </dd>
    </dl>
  </header>
}

fn place_of_motif(job: Job, run: Size) -> Text {
  "{job.describe(job.motif_spot(run))}, and {job.units.show(job.motif_level())} up."
}
