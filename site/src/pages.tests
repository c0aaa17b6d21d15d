// What the page tests share.
import json
import test_tabs { BrowserTab, css, open_blank_tab, open_tab, wait }
import ./rules/helpers
import ./rules/job { Job }

pub fn open_with(job: Job) -> BrowserTab {
  tab = open_blank_tab()
  tab.store(:local, "job", json.encode(job))
  tab.visit("/")
  tab
}

// See `two_walls` for its measurements. Its motif is 125 cm along wall A.
pub fn open_small_room() -> BrowserTab { open_with(helpers.two_walls(0)) }

pub fn open_bare_room() -> BrowserTab {
  tab = open_tab("/")
  tab.click("New")
  tab.click("Four bare walls")
  tab
}

pub fn start_of(tab: BrowserTab) -> Text? { tab.attribute("Starting strip", "aria-valuetext") }
pub fn seam_of(tab: BrowserTab) -> Text? { tab.attribute("Finishing seam", "aria-valuetext") }

// Types in a field, and presses Enter.
pub fn enter(tab: BrowserTab, field: Str, text: Str) {
  tab.type(field, text)
  tab.press("enter")
}

// Clicks with a pointer that stays where it was pressed, whatever moves under it.
pub fn press_on(tab: BrowserTab, target: Str) {
  tab.hover(target)
  tab.pointer_down()
  wait(100ms)
  tab.pointer_up()
}

// Ticks or unticks "Paper this wall" for each of these, in turn.
pub fn toggle_walls(tab: BrowserTab, names: [Str]) {
  for name in names {
    tab.click("Measure {name}")
    tab.click("Paper this wall")
  }
}

// Opens a file that has this text.
pub fn open_text(tab: BrowserTab, text: Str) {
  tab.add_file("job.json", "application/json", text.bytes)
  tab.type(css("input[type=file]"), "job.json")
}

pub fn rolls_to_buy(tab: BrowserTab) -> Text { tab.texts(css(".to-buy strong")).join("") }
pub fn wall_widths(tab: BrowserTab) -> List<Text> { tab.texts(css(".wall-label small")) }
