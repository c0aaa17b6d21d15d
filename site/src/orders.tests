// Reads the cutting order and the hanging order back from the page.
import test_tabs { BrowserTab, css }

// A line of the cutting order, such as "Strip 2 250 cm Skip 50 cm. Motif 35 cm down."
pub data CutLine { strip: Int, length: Text, skip: Text?, motif: Text? }

pub fn cut_lines(tab: BrowserTab) -> List<CutLine> { tab.texts(css(".roll li")).map(read_cut_line) }

pub fn cut_lines_on(tab: BrowserTab, roll: Int) -> List<CutLine> {
  tab.texts(css(".roll:nth-of-type({roll}) li")).map(read_cut_line)
}

pub fn cut_line(tab: BrowserTab, strip: Int) -> CutLine {
  cut_lines(tab).first_where(line => line.strip == strip) else panic("strip {strip} isn't cut")
}

pub fn strips_on(tab: BrowserTab, roll: Int) -> List<Int> {
  cut_lines_on(tab, roll).map(line => line.strip)
}

// A strip that has no skip gives "".
pub fn skips_on(tab: BrowserTab, roll: Int) -> List<Text> {
  cut_lines_on(tab, roll).map(line => line.skip else "")
}

pub fn all_skips(tab: BrowserTab) -> List<Text> { cut_lines(tab).filter_map(line => line.skip) }

// Gives words such as "at least 90 cm left".
pub fn left_on(tab: BrowserTab, roll: Int) -> Text {
  tab.texts(css(".roll:nth-of-type({roll}) .spare"))[0]
}

// It panics unless the words round the figures are just as they should be.
fn read_cut_line(text: Str) -> CutLine {
  (start, motif) = text.cut_text(" Motif ")
  (name_and_length, skip) = start.cut_text(" Skip ")
  ("Strip", some(rest)) = name_and_length.cut(' ') else panic("“{text}” has no strip")
  (number, some(length)) = rest.cut(' ') else panic("“{text}” has no length")
  CutLine {
    strip: read_number(number),
    length,
    skip: skip.map(it => Text(it.strip_suffix(".") else panic("“{text}” has an odd skip"))),
    motif: motif.map(it => Text(it.strip_suffix(" down.") else panic("“{text}” has an odd motif"))),
  }
}

// A row of the hanging order. `how` begins with "Sliver" if the strip has that badge.
pub data HangingRow { strip: Int, roll: Int, length: Text, place: Text, how: Text }

pub fn hanging_rows(tab: BrowserTab) -> List<HangingRow> {
  var rows = List<HangingRow>()
  for cells in tab.texts(css(".hanging tbody td")).chunks(5) {
    [strip, roll, length, place, how] = cells else panic("a row has five cells")
    rows.push(HangingRow { strip: read_number(strip), roll: read_number(roll), length, place, how })
  }

  rows
}

pub fn hanging_row(tab: BrowserTab, strip: Int) -> HangingRow { hanging_rows(tab)[strip - 1] }

fn read_number(text: Str) -> Int { text.to_int() else panic("“{text}” isn't a number") }
