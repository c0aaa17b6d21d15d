// Compares the number of rolls with the fewest that could do, on rooms of a real size.
import random
import ./cutting
import ./examples
import ./helpers { in_hanging_order, random_job, uneven_job }
import ./job { Job }
import ./layout { Column }
import ./paper { Paper }
import ./plan { Plan }
import ./room { Opening, Room, Wall }
import ./scale { mm }
import ./starts { Start }
import ./strips { Strip }

// A room with a chimney breast, a door and a window, in a standard roll.
fn ordinary_room(seed: Int) -> Job {
  var rng = random.new(seed)
  (width, depth) = ((2800 + rng.below(1800)) * mm, (3000 + rng.below(2000)) * mm)
  (breast, returns) = ((1300 + rng.below(400)) * mm, (250 + rng.below(200)) * mm)
  alcove = (depth - breast) / mm / 2 * mm
  door = Opening {
    kind: :door,
    left: (100 + rng.below(1500)) * mm,
    width: 860 * mm,
    bottom: 0,
    height: 1980 * mm,
  }

  fireplace = Opening {
    kind: :fireplace,
    left: (breast - 1020 * mm) / mm / 2 * mm,
    width: 1020 * mm,
    bottom: 0,
    height: 1020 * mm,
  }

  window = Opening {
    kind: :window,
    left: (300 + rng.below(600)) * mm,
    width: (1000 + rng.below(800)) * mm,
    bottom: (700 + rng.below(200)) * mm,
    height: (1100 + rng.below(200)) * mm,
  }

  room = Room {
    height: (2300 + rng.below(600)) * mm,
    walls: [
      Wall { name: "", width, openings: [door] },
      Wall { name: "", width: alcove },
      Wall { name: "", width: returns, corner: :outside },
      Wall { name: "", width: breast, corner: :outside, openings: [fireplace] },
      Wall { name: "", width: returns },
      Wall { name: "", width: alcove },
      Wall { name: "", width, openings: [window] },
      Wall { name: "", width: breast + 2 * alcove },
    ],
  }

  paper = Paper {
    width: 530 * mm,
    length: 10_050 * mm,
    repeat: [130, 265, 320, 530, 610, 640, 760][rng.below(7)] * mm,
    matching: if rng.below(2) == 0 { :straight } else { :half_drop },
    trim: 50 * mm,
  }

  Job {
    name: "",
    room,
    paper,
    starts: [Start { spot: room.spot_at(room.middle_of(3)) }],
    motif_height: (1400 + rng.below(400)) * mm,
    seam: room.spot_at(door.left + 430 * mm),
  }
}

// Strips of one length that start at one place in the pattern can stand in for each other.
data Kind { length: Int, to_motif: Int, count: Int, place_value: Int }

// Tries every order, without the planner's arithmetic. How many of each kind have been cut is one
// number, with a digit for each kind. For each such number, and each kind that was cut last, all
// that matters is the least paper that it can have taken, counting a finished roll as used up.
fn fewest_rolls(paper: Paper, strips: [Strip]) -> Int {
  var counts = Map<(Int, Int), Int>(), kinds = List<Kind>(), states = 1
  for strip in strips { counts.get_or_insert((strip.length, strip.to_motif), 0) += 1 }
  for (length, to_motif), count in counts {
    kinds.push(Kind { length, to_motif, count, place_value: states })
    states *= count + 1
  }

  repeat = if paper.matching == :free { 1 } else { paper.repeat }
  usable = if paper.matching == :free { paper.length } else { paper.length - paper.repeat }
  var least = List.filled(states * kinds.size, Int.max_value())
  for index, kind in kinds { least[kind.place_value * kinds.size + index] = kind.length }
  for state in 1..states {
    for before, last in kinds {
      taken = least[state * kinds.size + before]
      if taken == Int.max_value() { continue }
      roll_end = taken.ceil_div(usable) * usable
      motif = taken - last.length + last.to_motif
      for index, kind in kinds {
        if state / kind.place_value % (kind.count + 1) == kind.count { continue }
        end = taken + (motif - kind.to_motif - taken).floor_mod(repeat) + kind.length
        edit next = least[(state + kind.place_value) * kinds.size + index]
        next = min(next, if end <= roll_end { end } else { roll_end + kind.length })
      }
    }
  }

  (least[(states - 1) * kinds.size..].min() else 0).ceil_div(usable)
}

fn expect_fewest(planned: Plan) {
  expect planned.rolls_to_buy == fewest_rolls(planned.job.paper, planned.strips)
  expect not planned.may_take_fewer
}

test "each of 1,000 ordinary rooms takes the fewest rolls, and keeps a quick list that does" {
  set_time_limit(120s)
  var saved = 0
  for seed in 0..1000 {
    planned = Plan(ordinary_room(seed))
    expect_fewest(planned)
    quick = cutting.plan_cuts(planned.job.paper, planned.strips)
    if cutting.rolls_used(quick) == planned.rolls_to_buy {
      expect planned.cuts == quick
    } else {
      saved += 1
    }
  }

  expect saved == 27
}

test "an ordinary room takes the fewest wherever she puts the motif and the seam" (
  seed: Int,
  motif: u16,
  seam: u16,
) {
  set_time_limit(120s)
  job = ordinary_room(seed).with_motif(0, Int(motif) * mm, 1500 * mm).with_seam(Int(seam) * mm)
  expect_fewest(Plan(job))
}

test "in hanging order, an ordinary room says that fewer may do just when they would" {
  set_time_limit(120s)
  var told = 0
  for seed in 0..100 {
    planned = Plan(in_hanging_order(ordinary_room(seed)))
    fewest = fewest_rolls(planned.job.paper, planned.strips)
    expect planned.may_take_fewer == (planned.rolls_to_buy > fewest)
    if planned.may_take_fewer { told += 1 }
  }

  expect 0 < told < 100
}

// This is how README.md gives the limit.
fn steps_to_search(strips: [Strip]) -> Int {
  var counts = Map<(Int, Int), Int>()
  for strip in strips { counts.get_or_insert((strip.length, strip.to_motif), 0) += 1 }
  var steps = counts.size * counts.size
  for _, count in counts { steps *= count + 1 }
  steps
}

test "an odd room takes the fewest too, with any kind of match" (seed: Int) {
  set_time_limit(120s)
  planned = Plan(each(random_job(seed), uneven_job(seed)))
  if steps_to_search(planned.strips) <= cutting.max_steps { expect_fewest(planned) }
  expect planned.rolls_to_buy
    <= cutting.rolls_used(cutting.plan_cuts(planned.job.paper, planned.strips))
}

test "the rooms that the page starts from take the fewest rolls" {
  expect_fewest(Plan(each(examples.sitting_room(), examples.bare_room())))
}

// The best cut here is two pairs of a long strip and a short one, and the long ones don't pair.
test "the search finds the fewest on a job that's worked out by hand" {
  paper = Paper {
    width: 500 * mm,
    length: 5100 * mm,
    repeat: 100 * mm,
    matching: :straight,
    trim: 50 * mm,
  }

  column = Column { run: 0, step: 0, edge: 0, from: 0, to: 500 * mm, motif_height: 0 }
  long = Strip { number: 1, column, bottom: 0, top: 2900 * mm, length: 3000 * mm, to_motif: 0 }
  short = Strip { ..long, top: 1900 * mm, length: 2000 * mm }
  expect fewest_rolls(paper, [short, short, long, long]) == 2

  // Now the pattern wastes a millimeter or more between them, whichever is cut first.
  shifted = Strip { ..short, to_motif: mm }
  expect fewest_rolls(paper, [shifted, shifted, long, long]) == 3
}
