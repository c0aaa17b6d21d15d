// A length that's refused as its field is left.
import random
import test_tabs { BrowserTab, css, open_tab, wait }
import ./pages {
  enter, forms, open_bare_room, open_bare_room_in_inches, press_on, rolls_to_buy, store_job,
  wall_widths,
}
import ./rules/examples
import ./views/toolbar { Printer }

with test_tabs, Printer = QuietPrinter {}

type QuietPrinter {}

QuietPrinter is Printer {
  fn print(self) {}
}

// The refusals that are wholly within a window of this size.
fn in_view(tab: BrowserTab, width: Int, height: Int) -> List<Text> {
  refusals = css("label [role=alert], .toast[data-kind=warning]")
  wait(500ms)
  texts = tab.texts(refusals)
  if texts.is_empty() { return [] }
  boxes = tab.bounding_boxes(refusals)
  List.filled_by(texts.size, i => (texts[i], boxes[i])).filter_map(((text, box)) => {
    is_across = 0.0 <= box.x and box.x + box.width <= F64(width)
    if is_across and 0.0 <= box.y and box.y + box.height <= F64(height) { text } else { none }
  })
}

fn is_told(shown: [Text], words: [Str]) -> Bool {
  shown.any(text => words.all(word => text.contains(word)))
}

test "a height that's refused as she leaves by a tab is named, until she enters a good one" {
  set_time_limit(120s)
  width = each(1400, 390)
  tab = open_bare_room()
  tab.resize(width, 800)
  tab.type("Height to paper", "3.1")
  press_on(tab, "Paper")
  words = ["Height to paper", "“3.1”", "240 cm"]
  expect tab.is_visible("Roll width") and is_told(in_view(tab, width, 800), words)
  wait(1m)
  expect is_told(in_view(tab, width, 800), words)
  tab.click("Motif & seam")
  expect is_told(in_view(tab, width, 800), words)
  tab.click("Room")
  expect is_told(in_view(tab, width, 800), words)
  enter(tab, "Height to paper", "310")
  expect not tab.screen().contains("won't do") and rolls_to_buy(tab) == "14"
}

test "the click that brings up a refusal doesn't print, and the next one does" {
  width = each(1400, 390)
  tab = open_bare_room()
  tab.resize(width, 800)
  tab.type("Height to paper", "3.1")
  press_on(tab, "Print")
  expect is_told(in_view(tab, width, 800), ["“3.1”"]) and Printer.print.calls.is_empty()
  press_on(tab, "Print")
  expect Printer.print.calls.size == 1
}

test "a refused width names its own wall once another is chosen, and is dismissed by keyboard" {
  tab = open_bare_room_in_inches()
  tab.type("Wall's width", `17'-6"`)
  press_on(tab, "Choose Wall 2")
  expect tab.value("Wall's width") == "118 1/8" and tab.count(css("label [role=alert]")) == 0
  expect is_told(in_view(tab, 1280, 800), ["Wall 1's width", `“17'-6"”`, "157 1/2 in"])
  tab.press("F8")
  tab.press("enter")
  tab.click("Choose Wall 1")
  expect in_view(tab, 1280, 800).is_empty()
}

test "however she leaves a refused length, she sees that, and the length that stands" {
  set_time_limit(120s)
  (form, is_phone) = (each(forms), each(false, true))
  (width, height) = if is_phone { (390, 600) } else { (1366, 700) }
  fields = form.fields.filter(field => field != "Wall's name")
  var rng = random.new(width)
  tab = open_tab("/")
  tab.resize(width, height)
  for way in form.controls + ["Print", "the Tab key", "the wheel"] {
    (field, text) = (fields[rng.below(fields.size)], ["oops", "99999", "-1"][rng.below(3)])
    store_job(tab, examples.sitting_room())
    tab.reload()
    tab.click(form.opener)
    tab.type(field, text)
    match way {
      "the Tab key" => tab.press("tab")
      "the wheel" => {
        tab.press("enter")
        tab.scroll_by(field, 0.0, 900.0)
      }
      _ if is_phone => tab.tap(way)
      else => press_on(tab, way)
    }

    // It's under a field that shows the length, or else it gives the length itself.
    shown = in_view(tab, width, height)
    is_seen = shown.any(it => it.starts_with("“{text}” won't do. "))
      or is_told(shown, ["“{text}”", "which ", " cm"])
    expect (field, way, is_seen) == (field, way, true)
  }

  expect Printer.print.calls.is_empty()
}

fn messages(tab: BrowserTab) -> List<Text> {
  in_view(tab, 1280, 800).filter(text => text.contains(" for ")).map(text => text.cut('.').0)
}

test "a message follows its wall as others come and go, and says so if it's removed" {
  set_time_limit(120s)
  tab = open_bare_room()
  tab.click("Choose Wall 2")
  tab.type("Wall's width", "3")
  press_on(tab, "Choose Wall 1")
  tab.click("Add the next wall")
  expect messages(tab) == ["“3” won't do for Wall 3's width, which is still 300 cm"]

  // A good length for the wall that has taken its number doesn't answer it.
  enter(tab, "Wall's width", "210")
  tab.click("Undo")
  tab.click("Undo")
  tab.type("Measure in", "Inches")
  expect messages(tab) == ["“3” won't do for Wall 2's width, which is still 118 1/8 in"]
  tab.click("Remove this wall")
  expect messages(tab)
    == ["“3” wasn't kept for Wall 2's width, which was 118 1/8 in and has been removed"]
  expect tab.count(css("label [role=alert]")) == 0
  tab.click("OK")
  expect messages(tab).is_empty()
}

test "a width that's refused by the click that removes its door is said not to have been kept" {
  tab = open_tab("/")
  tab.click("Measure Door wall")
  tab.type("Width", "2")
  press_on(tab, "Remove the door")
  expect tab.count(css(".opening.door")) == 0
  expect tab.is_visible(
    "“2” wasn't kept for “Width” of the door on Door wall, which was 86 cm and has been removed."
  )
}

test "each refused field has its own message, which isn't printed" {
  tab = open_bare_room()
  tab.type("Height to paper", "")
  tab.type("Wall's width", "4")
  press_on(tab, "Paper")
  expect messages(tab).sorted() == [
    "A blank won't do for “Height to paper”, which is still 240 cm",
    "“4” won't do for Wall 1's width, which is still 400 cm",
  ]

  tab.set_printing(true)
  expect not tab.is_visible(css(".toast"))
}

test "after Enter, a refusal that would be below the window is scrolled into view" {
  tab = open_bare_room()
  tab.resize(390, 600)
  enter(tab, "Wall's width", "4")
  expect in_view(tab, 390, 600) == ["“4” won't do. Enter 5 to 2000 cm."]
}

test "a refusal outlasts the click that left it, even if that changes its length" {
  tab = open_bare_room()
  tab.click("Paper")
  tab.type("Roll length", "8.2")
  press_on(tab, "American double roll")
  expect tab.value("Roll length") == "823" and is_told(in_view(tab, 1280, 800), ["“8.2”"])
}

test "Print goes ahead on the click that leaves a good length, or by keyboard after a refusal" {
  tab = open_bare_room()
  tab.type("Height to paper", "310")
  press_on(tab, "Print")
  expect Printer.print.calls.size == 1 and rolls_to_buy(tab) == "14"
  tab.type("Height to paper", "3.1")
  press_on(tab, "Paper")
  tab.press_in("Print", "enter")
  expect Printer.print.calls.size == 2
}

test "if another tab removes the wall that she's typing for, she's told, and no other gets it" {
  tab = open_bare_room()
  tab.type("Wall's width", "520")
  store_job(tab, examples.bare_room().without_wall(0))
  tab.press("tab")
  expect wall_widths(tab) == ["300 cm", "400 cm", "300 cm"]
  expect messages(tab)
    == ["“520” wasn't kept for Wall 1's width, which was 400 cm and has been removed"]
}

test "a reload keeps the length that she's typing, or else the browser asks first" {
  (text, height, asked) = each(("310", "310", 0), ("3.1", "240", 1))
  tab = open_bare_room()
  press_on(tab, "Height to paper")
  tab.type("Height to paper", text)
  tab.reload()
  tab.click("Room")
  expect tab.value("Height to paper") == height
  expect tab.browser_messages() == List.filled(asked, Text("Leave site?"))
}
