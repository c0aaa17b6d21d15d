import json
import test_tabs { css, open_tab, role }
import ../pages {
  enter, open_small_room, open_text, rolls_to_buy, save_and_open, stored_text, wall_names,
}
import ../rules/helpers { two_walls }
import ../rules/scale { mm }

with test_tabs

test "a new room is ready to be measured, and Undo brings back the old one" {
  tab = open_small_room()
  tab.click("New")
  tab.click("Four bare walls")
  tab.click("Replace")
  expect tab.value("Wall's width") == "400" and rolls_to_buy(tab) == "9"
  tab.click("Undo")
  expect wall_names(tab) == ["A", "B"]
}

test "a job that's saved opens in another browser" {
  tab = open_small_room()
  other = save_and_open(tab)
  expect tab.downloads()[0].name == "Wallpaper.json"
  expect other.texts(css(".roll li")) == tab.texts(css(".roll li"))
}

test "a file that isn't a sound job is refused" {
  good = json.encode(two_walls(0))
  tab = open_tab("/")
  open_text(
    tab,
    each(
      "hello",
      good.replace(`"width":` + "{500 * mm}", `"width":0`),
      good.replace(`"wall":0`, `"wall":2`),
    ),
  )

  expect tab.is_visible("That isn't a job that this page saved.") and tab.is_disabled("Undo")
}

test "a measured room isn't lost to New and a reload" {
  tab = open_small_room()
  tab.click("New")
  tab.click("Four bare walls")
  tab.reload()
  expect wall_names(tab) == ["A", "B"]
}

type Deed = measure | save | new_room | example | open_file | reload

// She never agrees to lose anything. Undo doesn't count, since its history doesn't last.
test "whatever she does, her latest work is in the browser or in a file" {
  set_time_limit(120s)
  deeds = [Deed.save, each(Deed.all), :measure, each(Deed.new_room, :example, :open_file)]
  tab = open_small_room()
  var work = stored_text(tab)
  for i, deed in deeds {
    match deed {
      :measure => {
        tab.click("Room")
        enter(tab, "Height to paper", "{250 + i}")
        work = stored_text(tab)
      }
      :save => tab.click("Save")
      :new_room | :example => {
        tab.click("New")
        tab.click(if deed == :example { "The example room" } else { "Four bare walls" })
      }
      :open_file => open_text(tab, json.encode(two_walls(100)))
      :reload => tab.reload()
    }

    if tab.count(role(:dialog)) > 0 { tab.press("escape") }
    expect stored_text(tab) == work or tab.downloads().any(file => file.text() == work)
  }
}

test "she's only asked about a job that can't be had again" {
  tab = open_tab("/")
  open_text(tab, json.encode(two_walls(0)))
  expect wall_names(tab) == ["A", "B"]
  tab.click("New")
  tab.click("Four bare walls")
  enter(tab, "Wall's width", "410")
  tab.click("New")
  tab.click("The example room")
  expect tab.has_text(role(:dialog), "Replace this job?")
  tab.click("Cancel")
  expect tab.value("Wall's width") == "410"
  tab.click("Save")
  tab.click("New")
  tab.click("The example room")
  expect tab.count(css(".wall-label")) == 8
}
