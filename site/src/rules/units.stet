// Writes lengths for people, and reads what they type.
import json { Json }
import ./room { Limits }

pub table Units | label: Str    | symbol: Str {
  metric        | "Centimeters" | "cm"
  imperial      | "Inches"      | "in"
}

pub Units is Json

const millimeters_per_inch = 25.4

// Gives a length such as "53.5 cm" or "20 1/2 in".
pub fn Units.show(self, length: Int) -> Text { "{@number(length)} {@symbol}" }

// Gives a long one, such as "10.05 m" or "33.0 ft".
pub fn Units.show_long(self, length: Int) -> Text {
  match self {
    :metric => "{(F64(length) / 1000.0).to_fixed(2)} m"
    :imperial => "{(F64(length) / millimeters_per_inch / 12.0).to_fixed(1)} ft"
  }
}

// The same as `show`, without the unit.
pub fn Units.number(self, length: Int) -> Text {
  match self {
    :metric => if length % 10 == 0 { "{length / 10}" } else { "{length / 10}.{length % 10}" }
    :imperial => tape_inches(length)
  }
}

// Rounds to a sixteenth of an inch, which is the finest mark on most tapes.
pub fn sixteenths(length: Int) -> Int { (length * 160 + 127) / 254 }

fn tape_inches(length: Int) -> Text {
  marks = sixteenths(length)
  var above = marks % 16, below = 16
  if above == 0 { return "{marks / 16}" }
  while above % 2 == 0 { (above, below) = (above / 2, below / 2) }
  if marks < 16 { "{above}/{below}" } else { "{marks / 16} {above}/{below}" }
}

// Reads a length such as "245", "2.45 m", "20 1/2" or `8' 6"`, to the nearest millimeter. Each
// part has to be less than one of the unit before it, since nobody means 58 cm by "53cm5".
pub fn Units.read(self, text: Str) -> Int? {
  var total = 0.0, amount: F64? = none, last_unit: F64? = none
  var usual_unit = if self == :metric { 10.0 } else { millimeters_per_inch }
  pieces = split_numbers_from_words(text.lower_ascii())
  if pieces.is_empty() { return none }
  for piece in pieces {
    if millimeters_in(piece) is some(unit) {
      total += try part_of(try amount.take(), unit, last_unit)
      last_unit = unit

      // A bare number after meters is in centimeters, and one after feet is in inches.
      usual_unit = if piece.ends_with("m") { 10.0 } else { millimeters_per_inch }
    } else if piece.has('/') {
      amount = (amount else 0.0) + try read_fraction(piece)
    } else {
      if amount is not none { return none }
      amount = try read_decimal(piece)
    }
  }

  total += try part_of(amount else 0.0, usual_unit, last_unit)
  total.round().to_int()
}

fn part_of(amount: F64, unit: F64, last_unit: F64?) -> F64? {
  if last_unit is some(limit) and amount * unit >= limit { none } else { amount * unit }
}

// A limit that's shown in inches has been rounded, so what's shown for it counts as that limit.
pub fn Units.read_within(self, text: Str, limits: Limits) -> Int? {
  length = try @read(text)
  allowed = length.clamp(limits.least, limits.most)
  if length == allowed or length == @read(@number(allowed)) { allowed } else { none }
}

table millimeters_in(word: Str) -> F64? {
  "mm"                              => 1.0
  "cm"                              => 10.0
  "m"                               => 1000.0
  "in" or "\"" or "”" or "\u{2033}" => 25.4
  "ft" or "'" or "’" or "′"         => 304.8
  "yd"                              => 914.4
  else                              => none
}

fn split_numbers_from_words(text: Str) -> List<Text> {
  var spaced = "", was_number = false
  for letter in text.chars {
    is_number = letter is '0'..='9' | '.' | ',' | '/'
    if is_number != was_number { spaced.add(" ") }
    spaced.push_char(letter)
    was_number = is_number
  }

  spaced.words().list().map(word => Text(word))
}

fn read_fraction(text: Str) -> F64? {
  (above, some(below)) = text.cut('/') else return none
  (numerator, denominator) = (try above.to_int(), try below.to_int())
  if numerator >= denominator { return none }
  F64(numerator) / F64(denominator)
}

// "1,200" could be more than a thousand or less than two, so it's refused.
fn read_decimal(text: Str) -> F64? {
  if not text.bytes.all(byte => byte is '0'..='9' | '.' | ',') { return none }
  if text.cut(',').1?.size == 3 { return none }
  text.replace(",", ".").to_float()
}
