// What the page tests share: opening a job, acting on the page, and reading it back. The readers of
// the two orders are in orders.tests.
import json
import test_tabs { BrowserTab, css, open_blank_tab, open_tab, wait }
import ./rules/helpers
import ./rules/job { Job }

// Opens the page in a browser that has kept this text as its job.
pub fn open_stored(text: Str) -> BrowserTab {
  tab = open_blank_tab()
  tab.store(:local, "job", text)
  tab.visit("/")
  tab
}

pub fn open_with(job: Job) -> BrowserTab { open_stored(json.encode(job)) }

// See `two_walls` for its measurements. Its motif is 125 cm along wall A.
pub fn open_small_room() -> BrowserTab { open_with(helpers.two_walls(0)) }

pub fn open_bare_room() -> BrowserTab {
  tab = open_tab("/")
  tab.click("New")
  tab.click("Four bare walls")
  tab
}

pub fn open_bare_room_in_inches() -> BrowserTab {
  tab = open_bare_room()
  tab.type("Measure in", "Inches")
  tab
}

// What the browser keeps. It's none until the job is first changed.
pub fn stored_text(tab: BrowserTab) -> Text? { tab.stored(:local, "job") }
pub fn stored_job(tab: BrowserTab) -> Job { json.decode<Job>(stored_text(tab) else "") }

// The page hears this as a change in another tab.
pub fn store_job(tab: BrowserTab, job: Job) { tab.store(:local, "job", json.encode(job)) }

// Types in a field, and presses Enter.
pub fn enter(tab: BrowserTab, field: Str, text: Str) {
  tab.type(field, text)
  tab.press("enter")
}

// Clicks with a pointer that stays where it was pressed, whatever moves under it.
pub fn press_on(tab: BrowserTab, target: Str) {
  tab.hover(target)
  tab.pointer_down()
  wait(100ms)
  tab.pointer_up()
}

// Ticks or unticks "Paper this wall" for each of these, in turn.
pub fn toggle_walls(tab: BrowserTab, names: [Str]) {
  for name in names {
    tab.click("Measure {name}")
    tab.click("Paper this wall")
  }
}

// Opens a file that has this text.
pub fn open_text(tab: BrowserTab, text: Str) {
  tab.add_file("job.json", "application/json", text.bytes)
  tab.type(css("input[type=file]"), "job.json")
}

// Opens the file that this tab saved last, in a browser that has never seen the job.
pub fn open_download(tab: BrowserTab) -> BrowserTab {
  file = tab.downloads().last() else panic("nothing was saved")
  other = open_tab("/", browser: "other")
  open_text(other, file.text())
  other
}

pub fn save_and_open(tab: BrowserTab) -> BrowserTab {
  tab.click("Save")
  open_download(tab)
}

pub fn start_of(tab: BrowserTab) -> Text? { tab.attribute("Starting strip", "aria-valuetext") }
pub fn seam_of(tab: BrowserTab) -> Text? { tab.attribute("Finishing seam", "aria-valuetext") }
pub fn rolls_to_buy(tab: BrowserTab) -> Text { tab.texts(css(".to-buy strong")).join("") }
pub fn wall_names(tab: BrowserTab) -> List<Text> { tab.texts(css(".wall-label b")) }
pub fn wall_widths(tab: BrowserTab) -> List<Text> { tab.texts(css(".wall-label small")) }

// The fields and the controls that one of the tabs shows, in the example room.
pub data Form { opener: Text, fields: List<Text>, controls: List<Text> }

pub const forms: List<Form> = [
  Form {
    opener: "Measure Door wall",
    fields: ["Height to paper", "Wall's width", "From the left", "Height", "Wall's name"],
    controls: [
      "Choose Left alcove", "Measure Sofa wall", "Add the next wall", "Remove this wall",
      "Paper this wall", "Paper only this wall", "Add a window", "Remove the door", "Paper",
    ],
  },
  Form {
    opener: "Paper",
    fields: ["Roll width", "Trimming allowance", "Pattern repeat"],
    controls: ["European wide", "Fan", "Room", "Cut in hanging order"],
  },
  Form {
    opener: "Motif & seam",
    fields: ["Along its wall", "Up the wall", "Too narrow under"],
    controls: ["Center on the fireplace", "Over the door", "Paper", "Cut in hanging order"],
  },
]
