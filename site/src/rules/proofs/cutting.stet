// The steps from what the search finds for some of the strips to what all of them need.
part of cutting

// Going by way of a strip in between can't reach a place in the pattern any sooner.
proof fn room_carries_over(paper: Paper, first: Cut, between: Cut, cut: Cut) {
  require leaves_room(paper, first, between) and follows(paper, between, cut)
  claim leaves_room(paper, first, cut)
}

proof fn later_has_room(paper: Paper, cuts: [Cut], earlier: Size, later: Size) {
  require can_be_cut(paper, cuts) and earlier < later < cuts.size
  claim leaves_room(paper, cuts[earlier], cuts[later])

  if later > earlier + 1 {
    later_has_room(paper, cuts, earlier, later - 1)
    room_carries_over(paper, cuts[earlier], cuts[later - 1], cuts[later])
  }
}

proof fn longer_are_spaced(paper: Paper, strips: [Strip], shortest: Int, cuts: [Cut]) {
  require shortest >= 0
  require can_be_cut(paper, cuts) and is_permutation(cuts.map(cut => cut.strip), strips)

  spec longer = cuts.filter(cut => cut.strip.length > shortest)
  claim are_spaced(paper, longer) and rolls_used(longer) <= rolls_used(cuts)
  claim is_permutation(
    longer.map(cut => cut.strip),
    strips.filter(strip => strip.length > shortest),
  )

  prove every later in 0..cuts.size {
    every earlier in 0..later { leaves_room(paper, cuts[earlier], cuts[later]) }
  } by {
    later_has_room(paper, cuts, earlier, later)
  }
}

// However many rolls the longer strips need, all of the strips need as many.
proof fn leaving_out_saves(paper: Paper, strips: [Strip], shortest: Int, count: Int) {
  require shortest >= 0
  require every cuts: List<Cut> {
    if are_spaced(paper, cuts)
        and is_permutation(
          cuts.map(cut => cut.strip),
          strips.filter(strip => strip.length > shortest),
        ) {
      count <= rolls_used(cuts)
    }
  }

  claim need_rolls(paper, strips, count)

  prove every cuts: List<Cut> {
    if can_be_cut(paper, cuts) and is_permutation(cuts.map(cut => cut.strip), strips) {
      rolls_used(cuts) >= count
    }
  } by {
    longer_are_spaced(paper, strips, shortest, cuts)
  }
}
