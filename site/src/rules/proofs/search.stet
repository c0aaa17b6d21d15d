// The steps by which it's proved that no way of cutting beats the search.
part of search

spec fn count_of_kind(kind: Kind, chosen: [Strip]) -> Int {
  chosen.count(strip => kind.includes(strip))
}

// The number of selections that can be made from the first `n` kinds.
spec fn selections_in(kinds: [Kind], n: Size) -> Int {
  if n == 0 { 1 } else { kinds[n - 1].place * (kinds[n - 1].count + 1) }
}

// No strip is of two kinds, each kind's digit is the next one up, and all of its strips are
// counted.
spec fn are_kinds(kinds: [Kind], all: [Strip]) -> Bool {
  every i, kind in kinds {
    kind.place == selections_in(kinds, i)
      and kind.place > 0
      and kind.count == count_of_kind(kind, all)
      and kind.count > 0
      and every j in 0..i {
        kinds[j].length != kind.length or kinds[j].to_motif != kind.to_motif
      }
  }
}

spec fn have_kinds(kinds: [Kind], chosen: [Strip]) -> Bool {
  every strip in chosen {
    any kind in kinds { kind.includes(strip) }
  }
}

spec fn selection_of(kinds: [Kind], chosen: [Strip]) -> Int {
  kinds.sum(kind => kind.place * chosen.count(strip => kind.includes(strip)))
}

spec fn is_selection(kinds: [Kind], chosen: [Strip]) -> Bool {
  every kind in kinds { count_of_kind(kind, chosen) <= kind.count }
}

// Selections are numbered from 0, and the last is the one that has every strip.
proof fn selection_is_in_range(kinds: [Kind], all: [Strip], chosen: [Strip], n: Size) {
  require are_kinds(kinds, all) and is_selection(kinds, chosen) and n <= kinds.size
  claim 0 <= selection_of(kinds[..n], chosen) < selections_in(kinds, n)
  claim if every kind in kinds { count_of_kind(kind, chosen) == kind.count } {
    selection_of(kinds[..n], chosen) == selections_in(kinds, n) - 1
  }

  if n > 0 { selection_is_in_range(kinds, all, chosen, n - 1) }
}

// The digits above a kind's own only add whole multiples of the next place.
proof fn higher_digits(kinds: [Kind], all: [Strip], chosen: [Strip], own: Size, n: Size) {
  require are_kinds(kinds, all) and is_selection(kinds, chosen) and own < n <= kinds.size
  claim selections_in(kinds, n) % selections_in(kinds, own + 1) == 0
  claim selection_of(kinds[..n], chosen) % selections_in(kinds, own + 1)
    == selection_of(kinds[..own + 1], chosen)

  selection_is_in_range(kinds, all, chosen, n)
  if n > own + 1 {
    higher_digits(kinds, all, chosen, own, n - 1)
    (kind, next_place) = (kinds[n - 1], selections_in(kinds, own + 1))
    adding_multiples(
      selection_of(kinds[..n - 1], chosen),
      kind.place,
      count_of_kind(kind, chosen),
      next_place,
    )
  }
}

proof fn adding_multiples(start: Int, step: Int, times: Int, divisor: Int) {
  require start >= 0 and step >= 0 and times >= 0 and divisor > 0 and step % divisor == 0
  claim (start + step * times) % divisor == start % divisor
}

// One more strip adds just its own kind's place.
proof fn one_more(kinds: [Kind], all: [Strip], chosen: [Strip], strip: Strip, own: Size, n: Size) {
  require are_kinds(kinds, all) and own < kinds.size and kinds[own].includes(strip)
  require n <= kinds.size
  claim selection_of(kinds[..n], chosen + [strip])
    == selection_of(kinds[..n], chosen) + if own < n { kinds[own].place } else { 0 }

  if n > 0 { one_more(kinds, all, chosen, strip, own, n - 1) }
}

// An entry is no further on than cutting its kind after any other would be.
spec fn is_least(
  paper: Paper,
  kinds: [Kind],
  least: [Progress],
  selection: Int,
  own: Size,
) -> Bool {
  kind = kinds[own]
  not kind.is_in(selection) or every index, last in kinds {
    start = least[(selection - kind.place) * kinds.size + index]
      + skip_between(paper, last, kind.to_motif)
    least[selection * kinds.size + own] <= end_from(start, kind.length, paper.usable_length())
  }
}

spec fn end_from(start: Int, length: Int, usable: Int) -> Int {
  if start % roll_span + length <= usable {
    start + length
  } else {
    (start / roll_span + 1) * roll_span + length
  }
}

spec fn is_filled(paper: Paper, kinds: [Kind], least: [Progress], selections: Int) -> Bool {
  least.size >= selections * kinds.size
    and (every index in 0..kinds.size { least[index] <= max(paper.usable_length(), 0) })
    and every selection in 1..selections {
      every own in 0..kinds.size { is_least(paper, kinds, least, selection, own) }
    }
}

spec fn progress_of(cut: Cut) -> Int { cut.roll * roll_span + cut.from + cut.strip.length }

spec fn entry(found: Search, chosen: [Strip], last: Size) -> Int {
  found.least[selection_of(found.kinds, chosen) * found.kinds.size + last]
}

// If a cut starts late enough to follow some entry, the entry that takes it in is no further on.
proof fn follows_entry(found: Search, chosen: [Strip], last: Size, cut: Cut, own: Size) {
  require is_selection(found.kinds, chosen + [cut.strip])
  require last < found.kinds.size
    and own < found.kinds.size
    and found.kinds[own].includes(cut.strip)
  require cut.from + cut.strip.length <= found.paper.usable_length()
  claim 0
    <= selection_of(found.kinds, chosen + [cut.strip]) * found.kinds.size + own
    < found.least.size
  claim entry(found, chosen, last) >= 0
  claim if entry(found, chosen, last)
        + skip_between(found.paper, found.kinds[last], cut.strip.to_motif)
      <= cut.roll * roll_span + cut.from {
    entry(found, chosen + [cut.strip], own) <= progress_of(cut)
  }

  (kinds, more) = (found.kinds, chosen + [cut.strip])
  one_more(kinds, found.strips, chosen, cut.strip, own, kinds.size)
  selection_is_in_range(kinds, found.strips, more, kinds.size)
  selection_is_in_range(kinds, found.strips, more, own)
  higher_digits(kinds, found.strips, more, own, kinds.size)
  prove kinds[own].is_in(selection_of(kinds, more))
  prove is_least(found.paper, kinds, found.least, selection_of(kinds, more), own)
  start = entry(found, chosen, last) + skip_between(found.paper, kinds[last], cut.strip.to_motif)
  prove entry(found, more, own) <= end_from(start, cut.strip.length, found.paper.usable_length())
}

// After each cut of any list, the search's entry for the strips so far is no further on.
proof fn keeps_up(found: Search, cuts: [Cut], n: Size, own: Size) {
  require are_spaced(found.paper, cuts) and is_permutation(cuts.map(cut => cut.strip), found.strips)
  require 0 < n <= cuts.size
    and own < found.kinds.size
    and found.kinds[own].includes(cuts[n - 1].strip)
  claim entry(found, cuts.map(cut => cut.strip)[..n], own) <= progress_of(cuts[n - 1])

  (kinds, order) = (found.kinds, cuts.map(cut => cut.strip))
  prove order[..n] == order[..n - 1] + [cuts[n - 1].strip]
  prove is_selection(kinds, order[..n])
  if n == 1 {
    prove selection_of(kinds, order[..0]) == 0
    follows_entry(found, order[..0], own, cuts[0], own)
  } else {
    if kinds.find_where(kind => kind.includes(order[n - 2])) is some(last) {
      keeps_up(found, cuts, n - 1, last)
      prove cutting.leaves_room(found.paper, cuts[n - 2], cuts[n - 1])
      follows_entry(found, order[..n - 1], last, cuts[n - 1], own)
    }
  }
}

// Any list ends with all of the strips, so some entry in the last row is on no later a roll.
proof fn last_row_keeps_up(found: Search, cuts: [Cut]) {
  require are_spaced(found.paper, cuts) and is_permutation(cuts.map(cut => cut.strip), found.strips)
  claim if cuts.is_empty() {
    found.kinds.is_empty()
  } else {
    any index in found.least.size - found.kinds.size..found.least.size {
      found.least[index] / roll_span <= cutting.rolls_used(cuts)
    }
  }

  (kinds, order) = (found.kinds, cuts.map(cut => cut.strip))
  if cuts.last() is some(cut) {
    if kinds.find_where(kind => kind.includes(cut.strip)) is some(own) {
      keeps_up(found, cuts, cuts.size, own)
      prove every kind in kinds { count_of_kind(kind, order) == kind.count }
      selection_is_in_range(kinds, found.strips, order, kinds.size)
    }
  }
}
