// Tries every order of cutting some strips, to find the fewest rolls that will do.
//
// Strips of one length that start at one place in the pattern can stand in for each other, so
// they're one kind. A selection is some number of each kind. For each selection, and each kind that
// could be cut last, all that matters is how little paper it can take. That follows from the same
// figures for the selection with one strip less.
import ./cutting { Cut, are_spaced }
import ./paper { Paper, PaperLength }
import ./strips { Strip }

part proofs/search

// A selection is numbered with a digit for each kind, which runs from 0 to `count`. `place` is what
// one more strip of this kind adds to that number.
data Kind { length: PaperLength, to_motif: PaperLength, count: Size, place: Size }

fn Kind.includes(self, strip: Strip) -> Bool {
  @length == strip.length and @to_motif == strip.to_motif
}

fn Kind.is_in(self, selection: Int) -> Bool { selection % (@place * (@count + 1)) >= @place }

// How far the cutting has got is one number, of which less is better: the roll's number times
// `roll_span`, plus the distance down that roll. The span is more than any roll and a skip.
const roll_span = 1 << 29
const unreached = 1 << 51

type Progress = Int where 0 <= it <= 2 * unreached

pub type Search {
  pub readonly paper: Paper,
  pub readonly strips: List<Strip>,
  kinds: List<Kind>,
  // It has a row for each selection, with an entry for each kind that could be cut last.
  least: List<Progress>,
}
  claim are_kinds(@kinds, @strips) and have_kinds(@kinds, @strips)
  claim @least.size == selections_in(@kinds, @kinds.size) * @kinds.size
  claim is_filled(@paper, @kinds, @least, selections_in(@kinds, @kinds.size))

// It takes a step for each selection and each pair of kinds, and is none if that's over
// `max_steps`.
pub fn try_every_order(paper: Paper, strips: [Strip], max_steps: u32) -> Search? {
  claim never panics
  claim if result is some(found) { found.paper == paper and found.strips == strips }

  (kinds, selections) = try sort_into_kinds(strips, max_steps)
  skips = kinds.map(next => kinds.map(last => skip_between(paper, last, next.to_motif)))
  usable = paper.usable_length()

  // Before anything is cut, it's as if a roll 0 had been used up.
  var least = List.filled(kinds.size, Progress(max(usable, 0)))
  for selection in 1..selections {
    invariant least.size == selection * kinds.size and is_filled(paper, kinds, least, selection)

    for index, kind in kinds {
      invariant least.size == selection * kinds.size + index
        and is_filled(paper, kinds, least, selection)
      invariant every own in 0..index { is_least(paper, kinds, least, selection, own) }

      if kind.is_in(selection) {
        start = earliest_start(least, (selection - kind.place) * kinds.size, skips[index])
        least.push(cut_from(start, kind.length, usable))
      } else {
        least.push(unreached)
      }
    }
  }

  Search { paper, strips, kinds, least }
}

// Returns the number of selections too.
fn sort_into_kinds(strips: [Strip], max_steps: u32) -> (List<Kind>, Size)? {
  claim never panics
  claim if result is some((kinds, selections)) {
    are_kinds(kinds, strips)
      and have_kinds(kinds, strips)
      and selections == selections_in(kinds, kinds.size)
      and selections * kinds.size <= max_steps
  }

  var kinds = List<Kind>(), selections = 1
  for strip in strips {
    if kinds.any(kind => kind.includes(strip)) { continue }
    (length, to_motif) = (strip.length, strip.to_motif)
    count = strips.count(other => other.length == length and other.to_motif == to_motif)
    kinds.push(Kind { length, to_motif, count, place: selections })
    if count >= max_steps / kinds.size / kinds.size / selections { return none }
    selections *= count + 1
  }

  (kinds, selections)
}

fn skip_between(paper: Paper, last: Kind, to_motif: PaperLength) -> PaperLength {
  (last.to_motif - last.length - to_motif).floor_mod(paper.period())
}

fn earliest_start(least: [Progress], row: Size, skips: [PaperLength]) -> Int {
  require row + skips.size <= least.size
  claim 0 <= result <= unreached
  claim every last, skip in skips { result <= least[row + last] + skip }

  var start = unreached
  for last, skip in skips { start = min(start, least[row + last] + skip) }
  start
}

// A strip that doesn't fit at `start` begins the next roll.
fn cut_from(start: Int, length: PaperLength, usable: Int) -> Int {
  down = start % roll_span
  if down + length <= usable { start + length } else { start - down + roll_span + length }
}

pub fn Search.fewest_rolls(self) -> Int {
  claim never panics
  claim every cuts: List<Cut> {
    if are_spaced(@paper, cuts) and is_permutation(cuts.map(cut => cut.strip), @strips) {
      result <= cutting.rolls_used(cuts)
    }
  } by {
    last_row_keeps_up(self, cuts)
  }

  (@least[@least.size - @kinds.size..].min() else 0) / roll_span
}

// Works back from the end, each time taking the strip that's best cut just before those after it.
// A tie goes to the latest, which keeps the cutting order close to the hanging order.
pub fn Search.best_order(self) -> List<Strip> {
  claim never panics
  claim is_permutation(result, @strips)

  var waiting = copy @strips, backward = List<Strip>()
  while not waiting.is_empty() {
    invariant is_permutation(backward + waiting, @strips)

    proof selection_is_in_range(@kinds, @strips, waiting, @kinds.size)
    prove have_kinds(@kinds, waiting)
    selection = number_selection(@kinds, waiting)
    ranks = waiting.map(strip => @progress_after(selection, strip, backward.last()))
    best = ranks.min() else panic("a strip is waiting")
    backward.push(waiting.remove(ranks.find_last_where(it => it == best) else panic("it's one")))
  }

  backward.reversed()
}

fn number_selection(kinds: [Kind], chosen: [Strip]) -> Size {
  proved require selection_of(kinds, chosen) <= 1 << 56
  claim never panics
  claim result == selection_of(kinds, chosen)

  var selection = 0
  for done, kind in kinds {
    invariant 0 <= selection == selection_of(kinds[..done], chosen)

    selection += kind.place * chosen.count(strip => kind.includes(strip))
  }

  selection
}

// Where `next` could start, if `last` is the last of this selection to be cut.
fn Search.progress_after(self, selection: Size, last: Strip, next: Strip?) -> Int {
  proved require selection < selections_in(@kinds, @kinds.size)
    and any kind in @kinds { kind.includes(last) }
  claim never panics

  index = @kinds.find_where(kind => kind.includes(last)) else panic("every strip has a kind")
  skip = if next is some(strip) { skip_between(@paper, @kinds[index], strip.to_motif) } else { 0 }
  @least[selection * @kinds.size + index] + skip
}
