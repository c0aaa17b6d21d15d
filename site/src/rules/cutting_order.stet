// The cutting order as it's printed, a roll at a time.
import ./cutting { Cut }
import ./plan { Plan }

// The cuts are numbered on from one roll to the next, so `cuts_before` is how many come earlier.
// `spare` is the paper that's sure to be left at the end.
pub data Roll { number: Int, cuts: List<Cut>, cuts_before: Int, spare: Int }

// There are none if the strips can't be cut.
pub fn rolls(plan: Plan) -> List<Roll> {
  // Just as many rolls are listed as she's told to buy, and something is cut from each.
  claim result.size == if plan.cuts is none { 0 } else { plan.rolls_to_buy }
  claim every i, roll in result { roll.number == i + 1 and not roll.cuts.is_empty() }

  // Every cut is listed under its own roll and no other, in the order that was planned.
  claim if plan.cuts is some(cuts) {
    (every roll in result { roll.cuts == cuts.filter(cut => cut.roll == roll.number) })
      and every cut in cuts { result[cut.roll - 1].cuts.has(cut) }
  }

  // What's said to be left is never needed for a strip.
  claim every roll in result {
    set_aside = if plan.job.paper.matching == :free { 0 } else { plan.job.paper.repeat }
    roll.spare >= 0 and every cut in roll.cuts {
      set_aside + cut.from + cut.strip.length + roll.spare <= plan.job.paper.length
    }
  }

  cuts = plan.cuts else return []
  List.filled_by(plan.rolls_to_buy, i => roll_of(plan, cuts, i + 1))
}

fn roll_of(plan: Plan, cuts: [Cut], number: Int) -> Roll {
  own = cuts.filter(cut => cut.roll == number)
  Roll {
    number,
    cuts: own,
    cuts_before: cuts.count(cut => cut.roll < number),
    spare: plan.job.paper.usable_length() - (own.map(cut => cut.end()).max() else 0),
  }
}
