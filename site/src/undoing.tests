// The keys for Undo and Redo, in a field.
import test_tabs { BrowserTab, css }
import ./pages { enter, open_bare_room, press_on, rolls_to_buy, wall_widths }

with test_tabs

fn measurements(tab: BrowserTab) -> List<Text> {
  [tab.value("Height to paper")] + wall_widths(tab)[1..3]
}

test "Ctrl+Z in a field takes back the last measurement, or else just what's being typed" {
  tab = open_bare_room()
  press_on(tab, "Height to paper")
  enter(tab, "Height to paper", "310")
  tab.click("Choose Wall 2")
  enter(tab, "Wall's width", "350")
  tab.click("Choose Wall 3")
  tab.click("Wall's width")
  tab.press("ctrl+z")
  press_on(tab, css(".to-buy"))
  expect measurements(tab) == ["310", "300 cm", "400 cm"] and rolls_to_buy(tab) == "14"
  tab.click("Redo")
  tab.type("Wall's width", "123")
  tab.press("ctrl+z")
  expect tab.value("Wall's width") == "400"
  press_on(tab, css(".to-buy"))
  expect measurements(tab) == ["310", "350 cm", "400 cm"]
}
