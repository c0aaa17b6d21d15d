// A wallpaper, as its label describes it.
import json { Json }
import ./room { Limits, leeway }
import ./scale { mm }

pub const roll_widths = Limits { least: 200 * mm, most: 1500 * mm }
pub const roll_lengths = Limits { least: 1000 * mm, most: 100_000 * mm }
pub const repeats = Limits { least: 20 * mm, most: 3000 * mm }
pub const trims = Limits { least: 0, most: 300 * mm }

pub type RollWidth = Int where roll_widths.least <= it <= roll_widths.most + leeway
pub type RollLength = Int where roll_lengths.least - leeway <= it <= roll_lengths.most
pub type Repeat = Int where repeats.least <= it <= repeats.most + leeway
pub type Trim = Int where trims.least <= it <= trims.most + leeway

// A length down a roll.
pub type PaperLength = Int where 0 <= it <= roll_lengths.most

// How one strip's pattern meets the next. In a half drop, alternate strips are shifted by half a
// repeat. A free match has nothing to line up.
pub type Match = straight | half_drop | free

// The main motif is either in the middle of the roll, or in two halves along its edges.
pub type MotifPlace = middle | edge

// `trim` is the extra paper that's left at each end of a strip, to be cut off on the wall.
pub data Paper {
  width: RollWidth,
  length: RollLength,
  repeat: Repeat,
  matching: Match,
  trim: Trim,
  motif_place: MotifPlace = :middle,
}

pub Match is Json
pub MotifPlace is Json
pub Paper is Json

// The distance down the roll after which the pattern is the same again. Any place on a free
// match is as good as any other, so the same arithmetic serves for it.
pub fn Paper.period(self) -> Int {
  claim result >= 1 and (@matching == :free or result == @repeat)

  if @matching == :free { 1 } else { @repeat }
}

// How much lower the pattern hangs on alternate strips.
pub fn Paper.stagger(self) -> Int {
  if @matching == :half_drop { @repeat / 2 } else { 0 }
}

// How far the center of the motif is from the roll's left edge.
pub fn Paper.motif_inset(self) -> Int {
  if @motif_place == :middle { @width / 2 } else { 0 }
}

// Nobody knows where in the pattern a roll will begin until it's unwrapped. So this much of each
// one is set aside for reaching the place where its first strip has to start.
pub fn Paper.lead_in(self) -> Int {
  claim @period() - 1 <= result <= @period()

  if @matching == :free { 0 } else { @repeat }
}

pub fn Paper.usable_length(self) -> Int { @length - @lead_in() }

test "a free match wastes nothing on its repeat" {
  paper = Paper {
    width: 530 * mm,
    length: 10_050 * mm,
    repeat: 640 * mm,
    matching: :half_drop,
    trim: 50 * mm,
  }

  expect (paper.period(), paper.stagger(), paper.usable_length()) == (640 * mm, 320 * mm, 9410 * mm)
  plain = Paper { ..paper, matching: :free }
  expect (plain.period(), plain.stagger(), plain.usable_length()) == (1, 0, 10_050 * mm)
}
