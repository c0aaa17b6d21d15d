import random
import ./layout { Column }
import ./paper { Match }
import ./scale { mm }

const straight = Paper {
  width: 500 * mm,
  length: 5100 * mm,
  repeat: 100 * mm,
  matching: :straight,
  trim: 0,
}

fn strip_of(number: Int, length: Int, to_motif: Int) -> Strip {
  column = Column { run: 0, step: 0, edge: 0, from: 0, to: 500 * mm, motif_height: 0 }
  Strip { number, column, bottom: 0, top: length, length, to_motif }
}

// Counts the rolls that this order takes, with none of the search's arithmetic.
fn rolls_for(paper: Paper, order: [Strip]) -> Int {
  var rolls = 0, taken = paper.length, motif = 0
  for strip in order {
    taken += (motif - strip.to_motif - taken).floor_mod(paper.period()) + strip.length
    if taken > paper.usable_length() {
      (rolls, taken, motif) = (rolls + 1, strip.length, strip.to_motif)
    }
  }

  rolls
}

fn fewest_in_any_order(paper: Paper, done: [Strip], waiting: [Strip]) -> Int {
  counts = List.filled_by(waiting.size, i => {
    fewest_in_any_order(paper, done + [waiting[i]], waiting[..i] + waiting[i + 1..])
  })

  counts.min() else rolls_for(paper, done)
}

// There are few lengths, so that strips are often alike, and rolls are often used up exactly.
test "the search finds the fewest rolls of any order, and an order that takes them" (seed: Int) {
  var rng = random.new(seed)
  paper = Paper {
    ..straight,
    repeat: (500 + 100 * rng.below(3)) * mm,
    matching: Match.all[rng.below(3)],
  }

  strips = List.filled_by(rng.below(7), i => {
    strip_of(i + 1, (1100 + 550 * rng.below(4)) * mm, 250 * rng.below(2) * mm % paper.period())
  })

  found = try_every_order(paper, strips, 10_000) else panic("six strips are few enough")
  expect found.fewest_rolls() == fewest_in_any_order(paper, [], strips)
  expect rolls_for(paper, found.best_order()) == found.fewest_rolls()
  expect found.best_order().sorted_by(strip => strip.number) == strips
}

// Two of one kind and one of another make 3 × 2 selections, with 2 × 2 pairs of kinds for each.
test "it gives up just when it would take too many steps" {
  strips = [strip_of(1, 900 * mm, 0), strip_of(2, 900 * mm, 0), strip_of(3, 900 * mm, mm)]
  expect try_every_order(straight, strips, 24) is not none
  expect try_every_order(straight, strips, 23) is none
}
