// Writes lengths for people, and reads what they type.
import json { Json }
import ./room { Limits }
import ./rounding
import ./scale { foot, inch, mm, sixteenth }

pub table Units | label: Str    | symbol: Str {
  metric        | "Centimeters" | "cm"
  imperial      | "Inches"      | "in"
}

pub Units is Json

const cm = 10 * mm
const meter = 1000 * mm

// Gives a length such as "53.5 cm" or "20 1/2 in".
pub fn Units.show(self, length: Int) -> Text { "{@number(length)} {@symbol}" }

// Gives a long one, such as "10.05 m" or "33.0 ft".
pub fn Units.show_long(self, length: Int) -> Text {
  match self {
    :metric => "{(F64(length) / F64(meter)).to_fixed(2)} m"
    :imperial => "{(F64(length) / F64(foot)).to_fixed(1)} ft"
  }
}

// The same as `show`, without the unit.
pub fn Units.number(self, length: Int) -> Text {
  match self {
    :metric => tape_centimeters(length)
    :imperial => tape_inches(length)
  }
}

// A length that would be shown as 0 is nothing that she could measure or cut.
pub fn Units.can_show(self, length: Int) -> Bool { @number(length) != "0" }

// Rounds to a millimeter.
fn tape_centimeters(length: Int) -> Text {
  marks = (length + mm / 2) / mm
  if marks % 10 == 0 { "{marks / 10}" } else { "{marks / 10}.{marks % 10}" }
}

// Rounds to a sixteenth of an inch, which is the finest mark on most tapes.
fn tape_inches(length: Int) -> Text {
  marks = (length + sixteenth / 2) / sixteenth
  var above = marks % 16, below = 16
  if above == 0 { return "{marks / 16}" }
  while above % 2 == 0 { (above, below) = (above / 2, below / 2) }
  if marks < 16 { "{above}/{below}" } else { "{marks / 16} {above}/{below}" }
}

// Reads a length such as "245", "2.45 m", "20 1/2" or `8' 6"`, to the nearest tick. Each part
// has to be less than one of the unit before it, since nobody means 58 cm by "53cm5".
pub fn Units.read(self, text: Str) -> Int? {
  var total = 0.0, amount: F64? = none, last_unit: Int? = none
  var usual_unit = if self == :metric { cm } else { inch }
  pieces = split_numbers_from_words(text.lower_ascii())
  if pieces.is_empty() { return none }
  for piece in pieces {
    if ticks_in(piece) is some(unit) {
      total += try part_of(try amount.take(), unit, last_unit)
      last_unit = unit

      // A bare number after meters is in centimeters, and one after feet is in inches.
      usual_unit = if piece.ends_with("m") { cm } else { inch }
    } else if piece.has('/') {
      amount = (amount else 0.0) + try read_fraction(piece)
    } else {
      if amount is not none { return none }
      amount = try read_decimal(piece)
    }
  }

  total += try part_of(amount else 0.0, usual_unit, last_unit)
  total.round().to_int()
}

fn part_of(amount: F64, unit: Int, last_unit: Int?) -> F64? {
  part = amount * F64(unit)
  if last_unit is some(limit) and part >= F64(limit) { none } else { part }
}

// Reads a length, or gives none if it's outside the limits. A limit is rounded when it's shown, so
// she may type either the limit itself or what's shown for it.
pub fn Units.read_within(self, text: Str, limits: Limits) -> Int? {
  length = try @read(text)
  if limits.least <= length <= limits.most { return length }
  limit = if length < limits.least { limits.least } else { limits.most }
  as_shown = try @read(@number(limit))
  rounding.at_limit(length, limit) else rounding.at_limit(length, as_shown)
}

table ticks_in(word: Str) -> Int? {
  "mm"                              => mm
  "cm"                              => cm
  "m"                               => meter
  "in" or "\"" or "”" or "\u{2033}" => inch
  "ft" or "'" or "’" or "′"         => foot
  "yd"                              => 3 * foot
  else                              => none
}

fn split_numbers_from_words(text: Str) -> List<Text> {
  var spaced = "", was_number = false
  for letter in text.chars {
    is_number = letter is '0'..='9' | '.' | ',' | '/'
    if is_number != was_number { spaced.add(" ") }
    spaced.push_char(letter)
    was_number = is_number
  }

  spaced.words().list().map(word => Text(word))
}

fn read_fraction(text: Str) -> F64? {
  (above, some(below)) = text.cut('/') else return none
  (numerator, denominator) = (try above.to_int(), try below.to_int())
  if numerator >= denominator { return none }
  F64(numerator) / F64(denominator)
}

// "1,200" could be more than a thousand or less than two, so it's refused.
fn read_decimal(text: Str) -> F64? {
  if not text.bytes.all(byte => byte is '0'..='9' | '.' | ',') { return none }
  if text.cut(',').1?.size == 3 { return none }
  text.replace(",", ".").to_float()
}
