// Compares the number of rolls with the fewest that could do, on rooms of a real size.
import random
import ./examples
import ./job { Job }
import ./layout { Column }
import ./paper { Paper }
import ./plan { Plan }
import ./room { Opening, Room, Wall }
import ./scale { mm }
import ./strips { Strip }

// A room with a chimney breast, a door and a window, in a standard roll.
fn ordinary_room(seed: Int) -> Job {
  var rng = random.new(seed)
  (width, depth) = ((2800 + rng.below(1800)) * mm, (3000 + rng.below(2000)) * mm)
  (breast, returns) = ((1300 + rng.below(400)) * mm, (250 + rng.below(200)) * mm)
  alcove = (depth - breast) / mm / 2 * mm
  door = Opening {
    kind: :door,
    left: (100 + rng.below(1500)) * mm,
    width: 860 * mm,
    bottom: 0,
    height: 1980 * mm,
  }

  fireplace = Opening {
    kind: :fireplace,
    left: (breast - 1020 * mm) / mm / 2 * mm,
    width: 1020 * mm,
    bottom: 0,
    height: 1020 * mm,
  }

  window = Opening {
    kind: :window,
    left: (300 + rng.below(600)) * mm,
    width: (1000 + rng.below(800)) * mm,
    bottom: (700 + rng.below(200)) * mm,
    height: (1100 + rng.below(200)) * mm,
  }

  room = Room {
    height: (2300 + rng.below(600)) * mm,
    walls: [
      Wall { name: "", width, openings: [door] },
      Wall { name: "", width: alcove },
      Wall { name: "", width: returns, corner: :outside },
      Wall { name: "", width: breast, corner: :outside, openings: [fireplace] },
      Wall { name: "", width: returns },
      Wall { name: "", width: alcove },
      Wall { name: "", width, openings: [window] },
      Wall { name: "", width: breast + 2 * alcove },
    ],
  }

  paper = Paper {
    width: 530 * mm,
    length: 10_050 * mm,
    repeat: [130, 265, 320, 530, 610, 640, 760][rng.below(7)] * mm,
    matching: if rng.below(2) == 0 { :straight } else { :half_drop },
    trim: 50 * mm,
  }

  Job {
    name: "",
    room,
    paper,
    motif: room.spot_at(room.middle_of(3)),
    motif_height: (1400 + rng.below(400)) * mm,
    seam: room.spot_at(door.left + 430 * mm),
  }
}

// Strips of one length that start at one place in the pattern can stand in for each other.
data Kind { length: Int, to_motif: Int, count: Int, place_value: Int }

// Tries every order, without the planner's arithmetic. How many of each kind have been cut is one
// number, with a digit for each kind. For each such number, and each kind that was cut last, all
// that matters is the least paper that it can have taken, counting a finished roll as used up.
fn fewest_rolls(paper: Paper, strips: [Strip]) -> Int {
  var counts = Map<(Int, Int), Int>(), kinds = List<Kind>(), states = 1
  for strip in strips { counts.get_or_insert((strip.length, strip.to_motif), 0) += 1 }
  for (length, to_motif), count in counts {
    kinds.push(Kind { length, to_motif, count, place_value: states })
    states *= count + 1
  }

  usable = paper.length - paper.repeat
  var least = List.filled(states * kinds.size, Int.max_value())
  for index, kind in kinds { least[kind.place_value * kinds.size + index] = kind.length }
  for state in 1..states {
    for before, last in kinds {
      taken = least[state * kinds.size + before]
      if taken == Int.max_value() { continue }
      roll_end = taken.ceil_div(usable) * usable
      motif = taken - last.length + last.to_motif
      for index, kind in kinds {
        if state / kind.place_value % (kind.count + 1) == kind.count { continue }
        end = taken + (motif - kind.to_motif - taken).floor_mod(paper.repeat) + kind.length
        edit next = least[(state + kind.place_value) * kinds.size + index]
        next = min(next, if end <= roll_end { end } else { roll_end + kind.length })
      }
    }
  }

  (least[(states - 1) * kinds.size..].min() else 0).ceil_div(usable)
}

fn extra_rolls(job: Job) -> Int {
  planned = Plan(job)
  planned.rolls_to_buy - fewest_rolls(job.paper, planned.strips)
}

// README.md quotes this figure. Lower it in both places if the planner gets better.
test "of 1,000 ordinary rooms, at most 27 take a roll more than the fewest, and none takes two" {
  set_time_limit(120s)
  extras = List.filled_by(1000, seed => extra_rolls(ordinary_room(seed)))
  expect extras.all(extra => 0 <= extra <= 1)
  expect extras.sum() <= 27
}

test "the rooms that the page starts from take the fewest rolls" {
  expect extra_rolls(each(examples.sitting_room(), examples.bare_room())) == 0
}

// The best cut here is two pairs of a long strip and a short one, and the long ones don't pair.
test "the search finds the fewest on a job that's worked out by hand" {
  paper = Paper {
    width: 500 * mm,
    length: 5100 * mm,
    repeat: 100 * mm,
    matching: :straight,
    trim: 50 * mm,
  }

  column = Column { step: 0, edge: 0, from: 0, to: 500 * mm, motif_height: 0 }
  long = Strip { number: 1, column, bottom: 0, top: 2900 * mm, length: 3000 * mm, to_motif: 0 }
  short = Strip { ..long, top: 1900 * mm, length: 2000 * mm }
  expect fewest_rolls(paper, [short, short, long, long]) == 2

  // Now the pattern wastes a millimeter or more between them, whichever is cut first.
  shifted = Strip { ..short, to_motif: mm }
  expect fewest_rolls(paper, [shifted, shifted, long, long]) == 3
}
