// The answer: how many rolls to buy.
import ../rules/cutting
import ../rules/plan { Plan }
import ../state
import ./floor_plan { FloorPlan }
import ./words { fewer_rolls }

pub view Summary(plan: Plan) {
  job = plan.job

  <aside class="summary sheet" aria-label="Summary">
    if plan.cuts is none {
      <p class="alert danger" role="alert">{describe_shortage(plan)}</p>
    } else {
      <div>
        <p class="to-buy">
          <strong>"{plan.rolls_to_buy}"</strong>
          if plan.rolls_to_buy == 1 { " roll to buy" } else { " rolls to buy" }
        </p>
        if plan.may_take_fewer { <p class="caveat">{fewer_rolls}</p> }
      </div>
    }

    <dl>
      <div><dt>"Strips"</dt><dd>"{plan.strips.size}"</dd></div>
      <div><dt>"Slivers"</dt><dd>"{state.current_slivers.size}"</dd></div>
      <div>
        <dt>
          if job.room.is_all_papered() { "Round the room" } else { "Width to paper" }
        </dt>
        <dd>{job.units.show_long(job.room.width_to_paper())}</dd>
      </div>
    </dl>
    <FloorPlan job={job}/>
  </aside>
}

fn describe_shortage(plan: Plan) -> Text {
  needed = plan.job.units.show(cutting.roll_needed(plan.job.paper, plan.strips))
  "These rolls are too short. A strip has to come whole from one roll, which takes a roll of {needed}."
}
