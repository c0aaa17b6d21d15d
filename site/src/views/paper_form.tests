import test_tabs { BrowserTab, css }
import ../orders { hanging_row }
import ../pages { enter, open_small_room, open_with, rolls_to_buy }
import ../rules/helpers { two_walls }
import ../rules/paper { Paper }
import ../rules/plan { Plan }
import ../rules/scale { mm }

with test_tabs

fn open_paper() -> BrowserTab {
  tab = open_small_room()
  tab.click("Paper")
  tab
}

fn placing_of(tab: BrowserTab, strip: Int) -> Text? {
  tab.attribute(css(`.strip[data-number="` + "{strip}" + `"]`), "transform")
}

test "a half drop shifts alternate strips, in the picture and in the cutting list" {
  tab = open_paper()
  expect placing_of(tab, 1) == "translate(1250 300)" and placing_of(tab, 2) == "translate(1750 300)"
  tab.type("Match", "Half drop")
  expect placing_of(tab, 1) == "translate(1250 300)" and placing_of(tab, 2) == "translate(1750 0)"
  expect tab.texts(css(".roll li"))[..2]
    == ["Strip 1 250 cm Motif 35 cm down.", "Strip 2 250 cm Skip 20 cm. Motif 5 cm down."]
}

test "a free match has no repeat to enter, and fits four strips on a roll" {
  tab = open_paper()
  expect tab.is_visible("Pattern repeat")
  tab.type("Match", "Free match")
  expect not tab.is_visible("Pattern repeat") and rolls_to_buy(tab) == "2"
  expect tab.texts(css(".roll li"))[1] == "Strip 2 250 cm"
}

test "the allowance is added at both ends" {
  tab = open_paper()
  enter(tab, "Trimming allowance", "7.5")
  expect tab.texts(css(".roll .length"))[0] == "255 cm"
}

test "a usual roll sets the width and the length together" {
  tab = open_paper()
  tab.click("American double roll")
  expect (tab.value("Roll width"), tab.value("Roll length")) == ("68.6", "823")
  tab.click("Undo")
  expect (tab.value("Roll width"), tab.value("Roll length")) == ("50", "1000")
}

test "a roll length in meters with no unit is refused, and isn't taken for centimeters" {
  tab = open_paper()
  enter(tab, "Roll length", "10.05")
  expect tab.is_visible("“10.05” won't do. Enter 100 to 10000 cm.") and rolls_to_buy(tab) == "3"
}

test "a motif on the roll's edges stays where it is, and the joins move" {
  tab = open_paper()
  tab.type("The main motif is", "Split along the roll's edges")
  expect placing_of(tab, 1) == "translate(1250 300)"
  expect hanging_row(tab, 1).place == "125 cm along A"
}

test "the design and its colors change nothing in the plan" {
  tab = open_paper()
  before = tab.texts(css(".roll li"))
  tab.click("Fan")
  tab.click("Clay")
  expect tab.count(css(".planner.colorway-clay")) == 1 and tab.texts(css(".roll li")) == before
}

test "a repeat that divides the strip's length leaves nothing to skip" {
  tab = open_paper()
  enter(tab, "Pattern repeat", "50")
  expect tab.texts(css(".roll li"))[1] == "Strip 2 250 cm Motif 45 cm down."
  expect tab.attribute(css("#wallpaper"), "height") == "500"
}

test "a free match that starts at the roll's edge can be put back in the middle" {
  tab = open_paper()
  tab.type("The main motif is", "Split along the roll's edges")
  tab.type("Match", "Free match")
  expect tab.is_visible("The main motif is")
  tab.type("The main motif is", "In the middle of the roll")
  expect hanging_row(tab, 1).place == "100 cm along A"
}

test "whatever about the paper changes the plan has a field that shows" {
  var job = two_walls(0)
  job.paper.matching = each(Match.all)
  tab = open_with(job)
  tab.click("Paper")
  for (field, changed) in [
    ("Roll width", Paper { ..job.paper, width: 600 * mm }),
    ("Roll length", Paper { ..job.paper, length: 4000 * mm }),
    ("Trimming allowance", Paper { ..job.paper, trim: 70 * mm }),
    ("Pattern repeat", Paper { ..job.paper, repeat: 430 * mm }),
    ("The main motif is", Paper { ..job.paper, motif_place: :edge }),
  ] {
    expect tab.is_visible(field) == (Plan(Job { ..job, paper: changed }).cuts != Plan(job).cuts)
  }
}
