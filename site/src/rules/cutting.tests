import random
import ./helpers { whole_mm }
import ./layout { Column }
import ./scale { mm }

const straight = Paper {
  width: 500 * mm,
  length: 10_000 * mm,
  repeat: 600 * mm,
  matching: :straight,
  trim: 50 * mm,
}

// Each piece is a length, and the distance from its top edge to its first motif, in millimeters.
fn strips_of(pieces: [(Int, Int)]) -> List<Strip> {
  column = Column { run: 0, step: 0, edge: 0, from: 0, to: 500 * mm, motif_height: 0 }
  List.filled_by(pieces.size, i => {
    (length, to_motif) = (pieces[i].0 * mm, pieces[i].1 * mm)
    Strip { number: i + 1, column, bottom: 0, top: length - 100 * mm, length, to_motif }
  })
}

// Gives each cut's strip, roll and distance down the roll.
fn cut_up(paper: Paper, pieces: [(Int, Int)]) -> List<(Int, Int, Int)> {
  plan_cuts(paper, strips_of(pieces)).map(cut => (cut.strip.number, cut.roll, whole_mm(cut.from)))
}

test "strips of a straight match start a whole number of repeats apart" {
  expect cut_up(straight, [(2500, 100); 4]) == [(1, 1, 0), (2, 1, 3000), (3, 1, 6000), (4, 2, 0)]
}

test "a half drop alternates its two kinds of strip where that wastes less" {
  expect cut_up(straight, [(2500, 100), (2500, 100), (2500, 400)])
    == [(1, 1, 0), (3, 1, 2700), (2, 1, 5400)]
}

test "a short strip uses up the end of a roll" {
  pieces = [(300, 100), (2500, 100), (2500, 100), (2500, 100), (2500, 100)]
  expect cut_up(straight, pieces)
    == [(2, 1, 0), (3, 1, 3000), (4, 1, 6000), (1, 1, 9000), (5, 2, 0)]
}

test "a repeat is set aside on each roll, to the millimeter" {
  expect rolls_used(plan_cuts(Paper { ..straight, length: 10_200 * mm }, strips_of([(2400, 0); 4])))
    == 1
  expect rolls_used(plan_cuts(Paper { ..straight, length: 10_199 * mm }, strips_of([(2400, 0); 4])))
    == 2
}

test "a free match uses the whole roll" {
  expect cut_up(Paper { ..straight, matching: :free }, [(2500, 0); 4])
    == [(1, 1, 0), (2, 1, 2500), (3, 1, 5000), (4, 1, 7500)]
}

test "a strip is never pieced together from two rolls" {
  expect cut_up(straight, [(9400, 0)]) == [(1, 1, 0)]
  expect cut_up(straight, [(500, 0), (9401, 0)]) fails RollTooShort {}
  expect roll_needed(straight, strips_of([(500, 0), (9401, 0)])) == 10_001 * mm
}

test "no strips need no rolls" { expect rolls_used(plan_cuts(straight, [])) == 0 }

// Tries every order, which only a handful of strips can afford.
fn fewest_rolls(paper: Paper, last: Cut?, waiting: [Strip]) -> Int {
  var counts = List<Int>()
  for i, strip in waiting {
    counts.push(fewest_rolls(paper, next_cut(paper, last, strip), waiting[..i] + waiting[i + 1..]))
  }

  counts.min() else (last?.roll else 0)
}

test "on small jobs, the list takes the fewest rolls that any order could" {
  var rng = random.new(1)
  for _ in 0..100 {
    repeat = 200 + 2 * rng.below(250)
    paper = Paper { ..straight, repeat: repeat * mm }
    (length, to_motif) = (2200 + rng.below(800), rng.below(repeat / 2))
    var pieces = List.filled_by(5, i => (length, to_motif + i % 2 * repeat / 2))
    for _ in 0..2 { pieces.push((300 + rng.below(900), rng.below(repeat))) }
    strips = strips_of(pieces)
    Settled { cuts, is_fewest } = with_fewest_rolls(paper, strips, plan_cuts(paper, strips))
    expect is_fewest and rolls_used(cuts) == fewest_rolls(paper, none, strips)
  }
}
