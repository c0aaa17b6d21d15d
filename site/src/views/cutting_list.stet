// What to cut from each roll, in order.
import ../rules/cutting { Cut }
import ../rules/cutting_order { Roll }
import ../rules/job { Job }
import ../rules/paper { Paper }
import ../rules/plan { Plan }
import ../rules/scale { in_mm }
import ../state

pub view CuttingList(plan: Plan) {
  job = plan.job

  <section class="worksheet" aria-label="Cutting order">
    <h2>"Cutting order"</h2>
    <label>
      <input
        type="checkbox"
        checked={job.is_cut_in_hanging_order}
        on.change={state.change(it => it.is_cut_in_hanging_order = checked)}
      />
      "Cut in hanging order"
    </label>
    if job.is_cut_in_hanging_order { <p>"The strips are cut in the order that they're hung."</p> }
    <p>
      "Each length includes {job.units.show(job.paper.trim)} for trimming at both ends. "
      if job.paper.matching != :free {
        "Start each strip so that the center of a main motif is the given distance below its top"
        if job.paper.motif_place == :edge { ", on its left edge. " } else { ". " }
        "A roll can begin anywhere in the pattern, so one repeat of each is set aside for that. "
      }

      "Write each strip's number on its back, at the top."
    </p>
    <div class="rolls">
      for roll in cutting_order.rolls(plan) key roll.number { <RollCard job={job} roll={roll}/> }
    </div>
  </section>
}

view RollCard(job: Job, roll: Roll) {
  <article class="roll sheet">
    <header>
      <h3>"Roll {roll.number}"</h3>
      <small class="spare">
        if not job.units.can_show(roll.spare) {
          "perhaps nothing left"
        } else {
          "at least {job.units.show(roll.spare)} left"
        }
      </small>
    </header>
    <RollBar paper={job.paper} cuts={roll.cuts}/>
    <ol start={roll.cuts_before + 1}>
      for i, cut in roll.cuts key i {
        <li>
          <b>"Strip {cut.strip.number}"</b> " "
          <span class="length">{job.units.show(cut.strip.length)}</span> " "
          if job.paper.matching != :free {
            <small>
              if job.units.can_show(cut.skip) { "Skip {job.units.show(cut.skip)}. " }
              "Motif {job.units.show(cut.strip.to_motif)} down."
            </small>
          }
        </li>
      }
    </ol>
  </article>
}

// The roll runs from left to right, so its pattern is turned on its side.
view RollBar(paper: Paper, cuts: [Cut]) {
  <svg viewBox="0 0 {in_mm(paper.length)} {in_mm(paper.width)}" aria-hidden="true">
    for i, cut in cuts key i {
      motif = in_mm(paper.lead_in() + cut.from + cut.strip.to_motif)
      <rect
        class="papered"
        transform="translate({motif} {in_mm(paper.width - paper.motif_inset())}) rotate(-90)"
        x={in_mm(-paper.motif_inset())}
        y={in_mm(-cut.strip.to_motif)}
        width={in_mm(paper.width)}
        height={in_mm(cut.strip.length)}
      />
    }
  </svg>
}
