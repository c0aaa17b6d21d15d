import ./helpers { reads_as }
import ./scale { in_mm }

test "centimeters show their millimeters only if there are any" {
  expect [0, 5, 530, 2455].map(length => Units.metric.show(length * mm))
    == ["0 cm", "0.5 cm", "53 cm", "245.5 cm"]
  expect Units.metric.show_long(10_050 * mm) == "10.05 m"
}

test "inches are shown as a tape marks them" {
  expect [0, 3, 521, 2438, 2443].map(length => Units.imperial.show(length * mm))
    == ["0 in", "1/8 in", "20 1/2 in", "96 in", "96 3/16 in"]
  expect Units.imperial.show_long(10_058 * mm) == "33.0 ft"
}

test "a bare number is in the chosen units" {
  expect Units.metric.read(" 53,5 ") == 535 * mm
  expect Units.imperial.read("20.5") == 41 * inch / 2
    and Units.imperial.read("20 1/2") == 41 * inch / 2
}

test "a length that names its units is the same in either" (units: Units) {
  expect units.read("10.05 M") == 10_050 * mm and units.read("530mm") == 530 * mm
  expect units.read("2m45") == 2450 * mm and units.read("11 yd") == 396 * inch
  expect units.read(`8' 6"`) == 102 * inch and units.read("8 ft 6 1/2") == 205 * inch / 2
}

test "anything doubtful is refused" {
  text = each("", " ", "wide", "cm", "-5", "2 450", "1,200", "1.2.3", "1/0", "201/2", "1e3", "inf")
  expect Units.metric.read(text) is none
}

test "a second part that can't be meant as it would be read is refused" {
  expect Units.metric.read(each("53cm5", "2m450", "53 cm 53 cm", `6" 8'`)) is none
}

test "whatever follows a whole number of some unit, the length is within one more of it" (
  units: Units,
  count: u8,
  rest: u8,
) {
  (unit, size) = each(("mm", 1.0), ("cm", 10.0), ("m", 1000.0), ("in", 25.4), ("ft", 304.8))
  if units.read("{count} {unit} {rest} {each("", "mm", "cm", "m", "in", "ft")}") is some(length) {
    expect (F64(count) * size).floor() <= in_mm(length) <= ((F64(count) + 1.0) * size).ceil()
  }
}

test "what's shown reads back" (count: u16) {
  length = Int(count) * mm
  expect Units.metric.read(Units.metric.show(length)) == length
  in_inches = Units.imperial.read(Units.imperial.show(length)) else panic("it doesn't read")
  expect (in_inches - length).abs() <= sixteenth / 2
  expect Units.imperial.show(in_inches) == Units.imperial.show(length)
}

test "no text makes it panic" (units: Units, text: Text) { expect (units.read(text) else 0) >= 0 }

test "a limit can be typed just as it's shown, and nothing beyond it can" {
  limits = Limits { least: 50 * mm, most: 2400 * mm }
  expect Units.imperial.read_within(Units.imperial.number(50 * mm), limits) == 31 * sixteenth
  expect Units.imperial.read_within("1 7/8", limits) is none
  expect Units.metric.read_within("240", limits) == 2400 * mm
  expect Units.metric.read_within(each("4.9", "240.1", "99999999999999999"), limits) is none
}

test "every length up to the longest roll is written as a tape would read it" {
  units = each(Units.metric, :imperial)
  expect List
      .filled_by(100_001, i => i * mm)
      .first_where(length => not reads_as(units.show(length), length))
    is none
}

// Eighty sixteenths of an inch are 127 mm.
test "whole sixteenths and whole millimeters count as exactly that" (units: Units, count: u16) {
  expect units.read("{count} mm") == Int(count) * mm
  for text in [
    "{count / 16} {count % 16}/16 in",
    "{count / 192}' {count % 192 / 16} {count % 16}/16",
    "{(F64(count) / 16.0).to_fixed(4)} in",
  ] {
    expect units.read(text).map(length => 80 * length) == 127 * mm * Int(count)
  }
}

test "a length between two marks is shown as the nearer" (units: Units, length: u16) {
  mark = if units == :metric { mm } else { sixteenth }
  shown = units.read(units.show(length)) else panic("it doesn't read")
  expect shown % mark == 0 and (shown - length).abs() <= mark / 2
}

test "a length that's within 1/320 mm of a limit is let in" {
  limits = Limits { least: 1000 * mm, most: 2400 * mm }
  expect Units.imperial.read_within("39.37", limits) == 3937 * inch / 100
  expect Units.metric.read_within("240.0003", limits) == 2400 * mm
  expect Units.metric.read_within("240.0004", limits) is none
}
