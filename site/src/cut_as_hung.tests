// Jobs that are cut in hanging order, entered as a decorator would and read back from the page.
import test_tabs { BrowserTab, css, open_tab, role }
import ./orders { CutLine, cut_lines_on, hanging_rows, left_on, skips_on, strips_on }
import ./pages { enter, open_bare_room, open_with, rolls_to_buy, save_and_open, toggle_walls }
import ./rules/examples
import ./rules/helpers { in_hanging_order, keeping }

with test_tabs

const box = "Cut in hanging order"
const sentence = "The strips are cut in the order that they're hung."
const caveat = "Fewer rolls may be possible."

fn ticked(tab: BrowserTab) -> BrowserTab {
  tab.click(box)
  tab
}

fn open_alcoves() -> BrowserTab { open_with(keeping(examples.sitting_room(), [1, 5])) }

// The strips are cut by their numbers, and the rolls begin with these. "From roll" agrees.
fn expect_rolls(tab: BrowserTab, firsts: [Int], last_strip: Int) {
  expect rolls_to_buy(tab) == "{firsts.size}" and tab.count(css(".roll")) == firsts.size
  for i, first in firsts {
    next = firsts.get(i + 1) else (last_strip + 1)
    expect strips_on(tab, i + 1) == List.filled_by(next - first, later => first + later)
  }

  expect hanging_rows(tab).map(row => row.roll)
    == List.filled_by(last_strip, i => firsts.count(it => it <= i + 1))
}

test "the bare room has three strips on each of nine rolls" {
  tab = ticked(open_bare_room())
  expect_rolls(tab, [1, 4, 7, 10, 13, 16, 19, 22, 25], 27)
  expect skips_on(tab, 1) == ["", "38 cm", "38 cm"]
  expect skips_on(tab, 4) == ["", "6 cm", "38 cm"]
  expect (left_on(tab, 1), left_on(tab, 4)) == ("at least 115 cm left", "at least 147 cm left")
}

test "two alcoves take a roll each, and Undo, a reload, Save and Open keep the choice" {
  set_time_limit(120s)
  tab = open_alcoves()
  expect strips_on(tab, 1) == [1, 4, 2] and not tab.is_checked(box)
  tab.click(box)
  expect_rolls(tab, [1, 4], 6)
  for roll in 1..=2 {
    expect skips_on(tab, roll) == ["", "33 cm", "1 cm"]
    expect left_on(tab, roll) == "at least 142 cm left"
  }

  tab.click("Undo")
  expect strips_on(tab, 1) == [1, 4, 2] and not tab.is_checked(box)
  tab.click("Redo")
  expect tab.is_checked(box)
  tab.reload()
  expect tab.is_checked(box)
  other = save_and_open(tab)
  expect other.is_checked(box)
  expect_rolls(other, [1, 4], 6)
  other.click(box)
  expect strips_on(other, 1) == [1, 4, 2] and not other.is_visible(sentence)
}

test "a roll goes on from one run to the next" {
  tab = ticked(open_bare_room())
  toggle_walls(tab, ["Wall 1", "Wall 3"])
  expect_rolls(tab, [1, 4, 7, 10, 13], 14)
  expect skips_on(tab, 3) == ["", "38 cm", "38 cm"]
  expect left_on(tab, 5) == "at least 403 cm left"
}

test "the short strips above and below a window are cut in their turn" {
  tab = ticked(open_tab("/"))
  tab.click("Measure Window wall")
  tab.click("Paper only this wall")
  tab.click("Paper")
  tab.type("Match", "Straight match")
  expect_rolls(tab, [1, 7], 9)
  expect cut_lines_on(tab, 1).map(line => line.length)
    == [45, 88, 45, 88, 255, 255].map(it => "{it} cm")
  expect skips_on(tab, 1)[1..] == [58, 1, 58, 1, 1].map(it => "{it} cm")
  expect (left_on(tab, 1), left_on(tab, 2)) == ("at least 46 cm left", "at least 174 cm left")
}

test "a short strip doesn't go back to an earlier roll that has room for it" {
  tab = ticked(open_tab("/"))
  tab.click("Paper")
  tab.type("Match", "Free match")
  expect_rolls(tab, [1, 5, 11, 15, 18, 21, 25, 28], 30)
  expect left_on(tab, 2) == "at least 62 cm left"
  expect cut_lines_on(tab, 6)[1] == CutLine { strip: 22, length: "57 cm", skip: none, motif: none }
}

test "an exact fit counts, and a millimeter less doesn't" {
  tab = ticked(open_bare_room())
  tab.click("Paper only this wall")
  tab.click("Paper")
  tab.type("Match", "Free match")
  enter(tab, "Roll length", "1000")
  expect_rolls(tab, [1, 5, 9], 9)
  expect [1, 2].all(roll => left_on(tab, roll) == "perhaps nothing left")
  enter(tab, "Roll length", "999.9")
  expect_rolls(tab, [1, 4, 7], 9)
  expect [1, 2, 3].all(roll => left_on(tab, roll) == "at least 249.9 cm left")
}

test "rolls that are too short are refused, and the box stays ticked" {
  set_time_limit(120s)
  tab = ticked(open_bare_room())
  tab.click("Paper")
  enter(tab, "Roll length", "314")
  expect_rolls(tab, List.filled_by(27, i => i + 1), 27)
  enter(tab, "Roll length", "313")
  expect tab.texts(role(:alert)) == [
    "These rolls are too short. A strip has to come whole from one roll, which takes a roll of 314 cm.",
  ]

  enter(tab, "Roll length", "1005")
  expect tab.is_checked(box) and rolls_to_buy(tab) == "9"
}

test "the printout follows the list, and has the sentence but not the checkbox" {
  tab = ticked(open_alcoves())
  expect tab.is_visible(sentence) and tab.is_visible(box)
  tab.set_printing(true)
  expect tab.texts(css(".print-heading h2")) == ["Sitting room: buy 2 rolls"]
  expect tab.is_visible(sentence) and not tab.is_visible(box)
  expect not tab.screen().contains(box) and not tab.has_text(css("body"), caveat)
  expect (strips_on(tab, 1), strips_on(tab, 2)) == ([1, 2, 3], [4, 5, 6])
  expect hanging_rows(tab).map(row => row.roll) == [1, 1, 1, 2, 2, 2]
}

test "where hanging order costs a roll, she's told that fewer may be possible" {
  tab = open_tab("/")
  expect rolls_to_buy(tab) == "8" and not tab.has_text(css("body"), caveat)
  tab.click(box)
  expect rolls_to_buy(tab) == "9" and tab.is_visible(css(".summary p", text: caveat))
  tab.set_printing(true)
  expect tab.texts(css(".print-heading h2")) == ["Sitting room: buy 9 rolls"]
  expect tab.is_visible(css(".print-heading p", text: caveat))
}

test "a new job opens unticked" {
  tab = ticked(open_alcoves())
  tab.click("New")
  tab.click(each("Four bare walls", "The example room"))
  tab.click("Replace")
  expect not tab.is_checked(box) and not tab.is_visible(sentence)
}

test "the box is ticked and undone by keyboard, and keeps the focus" {
  tab = open_alcoves()
  tab.press_in(box, "space")
  expect tab.is_checked(box) and tab.is_focused(box) and strips_on(tab, 1) == [1, 2, 3]
  tab.press("ctrl+z")
  expect not tab.is_checked(box) and strips_on(tab, 1) == [1, 4, 2]
}

test "the list follows a drag" {
  set_time_limit(120s)
  tab = open_with(in_hanging_order(keeping(examples.sitting_room(), [1, 5])))
  tab.hover("Starting strip for Left alcove")
  tab.pointer_down()
  tab.hover("Starting strip for Right alcove")
  expect tab.attribute("Starting strip for Left alcove", "aria-valuetext")
    == "108 cm along Left alcove"

  // Before the drag, the third strip went back to the left of the first, and had a skip of 1 cm.
  expect_rolls(tab, [1, 4], 6)
  expect skips_on(tab, 1) == ["", "33 cm", "33 cm"]
  tab.press("escape")
  expect tab.is_checked(box) and skips_on(tab, 1) == ["", "33 cm", "1 cm"]
}

test "on a phone, the box is ticked by a tap, and nothing sticks out" {
  tab = open_alcoves()
  tab.resize(390, 800)
  tab.tap(box)
  expect tab.is_checked(box) and strips_on(tab, 1) == [1, 2, 3]
  expect not tab.overflows_horizontally(css("html"))
}
