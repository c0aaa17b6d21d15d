// Assigns the strips to rolls. `thrifty_order` and the search only choose an order, so however
// badly they choose, `cut_in_order` makes a list that can really be cut.
import ./paper { Paper, PaperLength }
import ./search
import ./strips { Strip }

part proofs/cutting

// Rolls are numbered from 1. `from` is measured down the roll from the top of its first strip, and
// `skip` is the waste just before this strip, which brings the pattern round to the right place.
pub data Cut { strip: Strip, roll: Int, from: PaperLength, skip: Int }

// Some strip is longer than a roll can be relied on to give.
pub data RollTooShort {}

// The shortest roll that each of the strips would come whole from.
pub fn roll_needed(paper: Paper, strips: [Strip]) -> Int {
  paper.lead_in() + (strips.map(strip => strip.length).max() else panic("there's a strip"))
}

pub fn Cut.end(self) -> Int { @from + @strip.length }

// A cut either starts the very next roll, or goes further down the same one, to the first place
// where the printed motifs fall as its strip needs them.
pub spec fn follows(paper: Paper, before: Cut, cut: Cut) -> Bool {
  between_motifs = cut.from + cut.strip.to_motif - (before.from + before.strip.to_motif)
  if cut.roll == before.roll {
    cut.from == before.from + before.strip.length + cut.skip
      and 0 <= cut.skip < paper.period()
      and between_motifs.floor_mod(paper.period()) == 0
  } else {
    cut.roll == before.roll + 1 and cut.from == 0 and cut.skip == 0
  }
}

pub spec fn can_be_cut(paper: Paper, cuts: [Cut]) -> Bool {
  (cuts.is_empty() or (cuts[0].roll == 1 and cuts[0].from == 0))
    and (every i in 1..cuts.size { follows(paper, cuts[i - 1], cuts[i]) })
    and every cut in cuts {
      cut.from >= 0 and paper.lead_in() + cut.from + cut.strip.length <= paper.length
    }
}

// The cuts use each roll from the first to the last, and no other.
pub spec fn uses_rolls(cuts: [Cut], count: Int) -> Bool {
  (every cut in cuts { 1 <= cut.roll <= count }) and every roll in 1..count + 1 {
    any cut in cuts { cut.roll == roll }
  }
}

pub spec fn never_overlap(cuts: [Cut]) -> Bool {
  every later in 0..cuts.size {
    every earlier in 0..later {
      cuts[earlier].roll < cuts[later].roll
        or (cuts[earlier].roll == cuts[later].roll
          and cuts[earlier].from + cuts[earlier].strip.length <= cuts[later].from)
    }
  }
}

// A roll is only begun for a strip that wouldn't fit on the open one after its skip.
pub spec fn fills_each_roll(paper: Paper, cuts: [Cut]) -> Bool {
  every i in 1..cuts.size {
    cuts[i].roll == cuts[i - 1].roll or not fits_after(paper, cuts[i - 1], cuts[i].strip)
  }
}

spec fn fits_after(paper: Paper, before: Cut, strip: Strip) -> Bool {
  end = before.from + before.strip.length
  if paper.matching == :free { return end + strip.length <= paper.length }
  skip = (before.from + before.strip.to_motif - end - strip.to_motif).floor_mod(paper.repeat)
  paper.repeat + end + skip + strip.length <= paper.length
}

spec fn is_cutting_list(paper: Paper, strips: [Strip], cuts: [Cut]) -> Bool {
  can_be_cut(paper, cuts)
    and never_overlap(cuts)
    and uses_rolls(cuts, rolls_used(cuts))
    and is_permutation(cuts.map(cut => cut.strip), strips)
}

// No list that cuts these strips by the rules takes fewer than `count` rolls.
pub spec fn need_rolls(paper: Paper, strips: [Strip], count: Int) -> Bool {
  every cuts: List<Cut> {
    if can_be_cut(paper, cuts) and is_permutation(cuts.map(cut => cut.strip), strips) {
      rolls_used(cuts) >= count
    }
  }
}

// What's still true of a list that can be cut, once some of its strips are left out.
pub spec fn are_spaced(paper: Paper, cuts: [Cut]) -> Bool {
  (every cut in cuts {
    cut.roll >= 1 and 0 < cut.strip.length and cut.from + cut.strip.length <= paper.usable_length()
  })
    and every later in 0..cuts.size {
      every earlier in 0..later { leaves_room(paper, cuts[earlier], cuts[later]) }
    }
}

pub spec fn leaves_room(paper: Paper, before: Cut, cut: Cut) -> Bool {
  skip =
    (before.strip.to_motif - before.strip.length - cut.strip.to_motif).floor_mod(paper.period())
  before.roll < cut.roll
    or (before.roll == cut.roll and before.from + before.strip.length + skip <= cut.from)
}

// Returns the cuts in the order in which they're made. It's quick, but may take a roll too many.
pub fn plan_cuts(paper: Paper, strips: [Strip]) -> List<Cut> {
  proved require every strip in strips { strip.length > 0 }
  claim fails == strips.any(strip => strip.length > paper.usable_length())
  claim if succeeds { can_be_cut(paper, result) and never_overlap(result) }
  claim if succeeds { uses_rolls(result, rolls_used(result)) }
  claim if succeeds { is_permutation(result.map(cut => cut.strip), strips) }

  // However large the job, it takes no more rolls than either way of choosing would.
  claim if succeeds {
    every preference: Preference {
      rolls_used(result)
        <= rolls_used(cut_in_order(paper, thrifty_order(paper, strips, preference)))
    }
  }

  if strips.any(strip => strip.length > paper.usable_length()) { fail RollTooShort {} }

  longest_first = cut_in_order(paper, thrifty_order(paper, strips, :longest))
  closest_first = cut_in_order(paper, thrifty_order(paper, strips, :closest))
  if rolls_used(closest_first) < rolls_used(longest_first) { closest_first } else { longest_first }
}

// The search is limited by its steps and not by the clock, so a job always gets the same list. This
// is enough for an ordinary room, with a door, a window and a fireplace, and takes some 30 ms.
pub const max_steps = 12_000_000
const max_steps_for_part = 1_000_000

// If `is_fewest` is false, the job was too large to settle.
pub data Settled { cuts: List<Cut>, is_fewest: Bool }

// Keeps the `quick` list unless a search saves a roll.
pub fn with_fewest_rolls(paper: Paper, strips: [Strip], take quick: List<Cut>) -> Settled {
  proved require every strip in strips { 0 < strip.length <= paper.usable_length() }
  proved require is_cutting_list(paper, strips, quick)
  claim is_cutting_list(paper, strips, result.cuts)
  claim result.cuts == old quick or rolls_used(result.cuts) < rolls_used(old quick)
  claim if result.is_fewest { need_rolls(paper, strips, rolls_used(result.cuts)) }

  rolls = rolls_used(quick)
  if longer_strips_need(paper, strips, rolls) { return Settled { cuts: quick, is_fewest: true } }
  if search.try_every_order(paper, strips, max_steps) is some(found) {
    fewest = found.fewest_rolls()

    // Every strip is longer than 0, so here none is left out.
    proof leaving_out_saves(paper, strips, 0, fewest)
    if fewest >= rolls { return Settled { cuts: quick, is_fewest: true } }
    cuts = cut_in_order(paper, found.best_order())
    if rolls_used(cuts) == fewest { return Settled { cuts, is_fewest: true } }
  }

  Settled { cuts: quick, is_fewest: false }
}

// The shortest strips usually go in the ends of the rolls. Then the others alone need all of them,
// which is far quicker to find.
fn longer_strips_need(paper: Paper, strips: [Strip], rolls: Int) -> Bool {
  proved require every strip in strips { strip.length > 0 }
  claim if result { need_rolls(paper, strips, rolls) }

  for shortest in Set.of(strips.map(strip => strip.length)).keys().sorted().reversed() {
    longer = strips.filter(strip => strip.length > shortest)
    found = search.try_every_order(paper, longer, max_steps_for_part) else return false
    if found.fewest_rolls() >= rolls {
      proof leaving_out_saves(paper, strips, shortest, rolls)
      return true
    }
  }

  false
}

pub fn rolls_used(cuts: [Cut]) -> Int { cuts.last()?.roll else 0 }

// Each strip comes from the open roll if it fits there, and otherwise begins the next.
pub fn cut_in_order(paper: Paper, strips: [Strip]) -> List<Cut> {
  proved require every strip in strips { 0 < strip.length <= paper.usable_length() }
  claim can_be_cut(paper, result) and never_overlap(result)
  claim uses_rolls(result, rolls_used(result))
  claim result.map(cut => cut.strip) == strips
  claim fills_each_roll(paper, result)

  var cuts = List<Cut>()
  for strip in strips { cuts.push(next_cut(paper, cuts.last(), strip)) }
  cuts
}

fn next_cut(paper: Paper, before: Cut?, strip: Strip) -> Cut {
  last = before else return Cut { strip, roll: 1, from: 0, skip: 0 }
  skip = (last.strip.to_motif - last.strip.length - strip.to_motif).floor_mod(paper.period())
  from = last.end() + skip
  if from + strip.length <= paper.usable_length() {
    Cut { strip, roll: last.roll, from, skip }
  } else {
    Cut { strip, roll: last.roll + 1, from: 0, skip: 0 }
  }
}

// Which strip to cut next, of those that still fit on the roll: the longest, or the one that skips
// the least paper. Each sometimes saves a roll over the other.
type Preference = longest | closest

fn thrifty_order(paper: Paper, strips: [Strip], preference: Preference) -> List<Strip> {
  claim is_permutation(result, strips)

  var waiting: List<Strip> = strips, order = List<Strip>(), last: Cut? = none
  while not waiting.is_empty() {
    invariant is_permutation(order + waiting, strips)

    strip = waiting.remove(best_to_cut(paper, last, waiting, preference))
    last = next_cut(paper, last, strip)
    order.push(strip)
  }

  order
}

// A tie goes to the earliest, which keeps the cutting order close to the hanging order.
fn best_to_cut(paper: Paper, last: Cut?, waiting: [Strip], preference: Preference) -> Size {
  ranks = waiting.map(strip => {
    cut = next_cut(paper, last, strip)
    match preference {
      :longest => (cut.roll, -strip.length, cut.skip)
      :closest => (cut.roll, cut.skip, -strip.length)
    }
  })

  ranks.find(ranks.min() else panic("a strip is waiting")) else panic("the least is among them")
}
