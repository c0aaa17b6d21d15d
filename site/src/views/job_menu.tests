import json
import test_tabs { BrowserTab, css, open_tab }
import ../pages { open_small_room, rolls_to_buy }
import ../rules/helpers { two_walls }

with test_tabs

fn open_text(tab: BrowserTab, text: Str) {
  tab.add_file("job.json", "application/json", text.bytes)
  tab.type(css("input[type=file]"), "job.json")
}

test "a new room is ready to be measured, and Undo brings back the old one" {
  tab = open_small_room()
  tab.click("New")
  tab.click("Four bare walls")
  expect tab.value("Wall's width") == "400" and rolls_to_buy(tab) == "9"
  tab.click("Undo")
  expect tab.texts(css(".wall-label b")) == ["A", "B"]
}

test "a job that's saved opens in another browser" {
  tab = open_small_room()
  tab.click("Save")
  file = tab.downloads()[0]
  other = open_tab("/", browser: "other")
  open_text(other, file.text())
  expect file.name == "Wallpaper.json"
  expect other.texts(css(".roll li")) == tab.texts(css(".roll li"))
}

test "a file that isn't a sound job is refused" {
  good = json.encode(two_walls(0))
  tab = open_tab("/")
  open_text(
    tab,
    each("hello", good.replace(`"width":500`, `"width":0`), good.replace(`"wall":0`, `"wall":2`)),
  )

  expect tab.is_visible("That isn't a job that this page saved.") and tab.is_disabled("Undo")
}

test "a measured room isn't lost to New and a reload" {
  tab = open_small_room()
  tab.click("New")
  tab.click("Four bare walls")
  tab.reload()
  expect tab.texts(css(".wall-label b")) == ["A", "B"]
}
