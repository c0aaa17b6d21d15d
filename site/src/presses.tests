// Leaving a field without Enter, by a pointer that stays where it was pressed.
import random
import test_tabs { BrowserTab, css, open_tab, role, wait }
import ./orders { hanging_rows }
import ./pages {
  enter, forms, open_bare_room, open_download, press_on, rolls_to_buy, start_of, store_job,
  stored_text, wall_widths,
}
import ./rules/examples

with test_tabs

test "the click that leaves one wall's width chooses the next wall" {
  set_time_limit(120s)
  (width, height, is_touch) = each((1400, 900, false), (1366, 700, false), (1024, 768, true))
  tab = open_bare_room()
  tab.resize(width, height)
  tab.type("Wall's width", "520")
  if is_touch { tab.tap("Choose Wall 2") } else { press_on(tab, "Choose Wall 2") }
  enter(tab, "Wall's width", "350")
  expect wall_widths(tab) == ["520 cm", "350 cm", "400 cm", "300 cm"]
  expect tab.count(css(".roll li")) == 30 and rolls_to_buy(tab) == "10"
}

fn type_in_bare_room(field: Str, text: Str) -> BrowserTab {
  tab = open_bare_room()
  tab.resize(1400, 900)
  tab.type(field, text)
  tab
}

test "the click that leaves a width adds a door, in the middle of that width" {
  tab = type_in_bare_room("Wall's width", "520")
  press_on(tab, "Add a door")
  expect tab.count(css(".opening.door")) == 1 and tab.value("From the left") == "217"
}

test "the click that leaves a width adds the next wall" {
  tab = type_in_bare_room("Wall's width", "520")
  press_on(tab, "Add the next wall")
  expect wall_widths(tab) == ["520 cm", "200 cm", "300 cm", "400 cm", "300 cm"]
}

test "the click that leaves the height opens the Paper tab" {
  tab = type_in_bare_room("Height to paper", "280")
  press_on(tab, "Paper")
  expect tab.is_visible("Roll width") and rolls_to_buy(tab) == "10"
}

test "the click that leaves a width saves a file that has it" {
  tab = type_in_bare_room("Wall's width", "520")
  press_on(tab, "Save")
  other = open_download(tab)
  expect wall_widths(other)[0] == "520 cm"
  expect hanging_rows(other).size == 29 and rolls_to_buy(other) == "10"
}

test "a width that's left for New is work that she's asked about, and Cancel keeps it" {
  tab = type_in_bare_room("Wall's width", "520")
  press_on(tab, "New")
  press_on(tab, "The example room")
  expect tab.has_text(role(:dialog), "Replace this job?")
  press_on(tab, "Cancel")
  expect wall_widths(tab)[0] == "520 cm" and rolls_to_buy(tab) == "10"
}

test "the click on Undo that leaves a width takes back that width, and Redo brings it back" {
  tab = type_in_bare_room("Height to paper", "310")
  tab.press("enter")
  tab.type("Wall's width", "520")
  press_on(tab, "Undo")
  expect (tab.value("Height to paper"), tab.value("Wall's width")) == ("310", "400")
  expect wall_widths(tab)[0] == "400 cm" and rolls_to_buy(tab) == "14"
  press_on(tab, "Redo")
  expect wall_widths(tab)[0] == "520 cm" and rolls_to_buy(tab) == "15"
}

test "a click that brings up a warning still chooses its wall" {
  tab = open_tab("/")
  tab.resize(1400, 900)
  tab.click("Measure Window wall")
  tab.type("Wall's width", "100")
  press_on(tab, "Choose Sofa wall")
  expect tab.attribute("Choose Sofa wall", "aria-pressed") == "true"
  expect tab.texts(role(:alert))
    == ["A window on Window wall runs past the corner, so it's left out of the plan."]
}

test "the drag that leaves a field keeps its length, and moves the flag" {
  tab = open_tab("/")
  tab.type("Up the wall", "150")
  if each(true, false) {
    tab.hover("Starting strip")
    tab.pointer_down()
    tab.point_at("Starting strip", 90.0, 10.0)
    tab.pointer_up()
  } else {
    tab.finger_down("Starting strip", 30.0, 10.0)
    tab.finger_move("Starting strip", 90.0, 10.0)
    tab.finger_up()
  }

  expect start_of(tab) != "34 cm along Chimney breast"
  tab.click("Undo")
  expect start_of(tab) == "34 cm along Chimney breast" and tab.value("Up the wall") == "150"
}

test "a length that's left for the list of units is in the units that it was typed in" {
  tab = type_in_bare_room("Wall's width", "520")
  press_on(tab, "Measure in")
  expect wall_widths(tab)[0] == "520 cm"
  tab.press("escape")
  tab.type("Measure in", "Inches")
  expect tab.value("Wall's width") == "204 3/4"
}

// What a click can change: the job, and which tab and wall are chosen.
fn outcome(tab: BrowserTab) -> (Text?, List<Text>) {
  (stored_text(tab), tab.texts(css("[aria-selected=true], [aria-pressed=true]")))
}

// Some of these lengths are refused, and some bring up a warning.
test "leaving any field for any control does just what Enter and then a click do" {
  set_time_limit(120s)
  (form, is_touch) = (each(forms), each(false, true))
  var rng = random.new(if is_touch { 1 } else { 2 })
  tab = open_tab("/")
  for control in form.controls {
    (field, text) = (form.fields[rng.below(form.fields.size)], "{20 + rng.below(280)}")
    (width, height) = [(1400, 900), (1024, 768), (390, 800)][rng.below(3)]
    tab.resize(width, height)
    var outcomes = List<(Text?, List<Text>)>()
    for is_entered in [true, false] {
      store_job(tab, examples.sitting_room())
      tab.reload()
      tab.click(form.opener)
      tab.type(field, text)
      if is_entered { tab.press("enter") }
      if is_touch { tab.tap(control) } else { press_on(tab, control) }
      outcomes.push(outcome(tab))
    }

    expect (field, text, control, outcomes[1]) == (field, text, control, outcomes[0])
  }
}

test "whatever she's typed in whichever field, no control moves while she's pressing" {
  set_time_limit(120s)
  form = each(forms)
  tab = open_tab("/")
  tab.click(form.opener)
  for field in form.fields {
    for text in ["a long name for a little wall", "25", "130"] {
      tab.type(field, text)
      tab.hover(css(".to-buy"))
      before = tab.bounding_boxes(css("button, input, select"))
      tab.pointer_down()
      wait(200ms)
      expect (field, text, tab.bounding_boxes(css("button, input, select")))
        == (field, text, before)
      tab.pointer_up()
    }
  }
}
