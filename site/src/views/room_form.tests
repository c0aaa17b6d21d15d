import random
import test_tabs { BrowserTab, css, role, wait }
import ../pages {
  enter, open_small_room, rolls_to_buy, seam_of, start_of, stored_job, toggle_walls, wall_names,
  wall_widths,
}
import ../rules/units { Units }

with test_tabs

test "a wider wall and a higher ceiling take more rolls" {
  tab = open_small_room()
  tab.click("Measure A")
  enter(tab, "Wall's width", "4 m")

  // There are now eleven full strips, at three to a roll, and then at two.
  expect tab.value("Wall's width") == "400" and rolls_to_buy(tab) == "4"
  enter(tab, "Height to paper", "330")
  expect rolls_to_buy(tab) == "6"
}

test "a wall is added after the chosen one, named, removed and brought back" {
  tab = open_small_room()
  tab.click("Measure A")
  tab.click("Add the next wall")
  expect wall_names(tab) == ["A", "Wall 2", "B"]
  enter(tab, "Wall's name", " Bay ")
  tab.click("Remove this wall")
  expect wall_names(tab) == ["A", "B"]
  tab.click("Undo")
  expect wall_names(tab) == ["A", "Bay", "B"]
}

test "the last wall can't be removed, and the start survives losing its own" {
  tab = open_small_room()
  tab.click("Measure A")
  tab.click("Remove this wall")
  expect tab.is_disabled("Remove this wall")
  expect (start_of(tab), seam_of(tab)) == ("0 cm along B", "0 cm along B")
}

test "undoing the wall that's being measured leaves another chosen" {
  tab = open_small_room()
  tab.click("Measure B")
  tab.click("Add the next wall")
  tab.click("Undo")
  expect tab.value("Wall's name") == "B"
}

test "a width that's typed but not entered goes to its own wall when another is chosen" {
  tab = open_small_room()
  tab.click("Measure A")
  tab.type("Wall's width", "210")
  tab.click("Choose B")
  expect wall_widths(tab) == ["210 cm", "170 cm"]
}

test "a window is drawn where it's measured" {
  tab = open_small_room()
  tab.click("Measure A")
  tab.click("Add a window")
  for (field, text) in [
    ("From the left", "45"), ("Width", "110"), ("From the bottom", "90"), ("Height", "100"),
  ] {
    enter(tab, field, text)
  }

  window = css(".opening.window")
  expect ["x", "y", "width", "height"].map(name => tab.attribute(window, name) else "").join(" ")
    == "450 500 1100 1000"
  expect tab.count(css(".strip")) == 10
  tab.click("Remove the window")
  expect tab.count(window) == 0 and tab.count(css(".strip")) == 8
}

test "a door that no longer fits is pointed out, and papered over until it does" {
  tab = open_small_room()
  tab.click("Measure B")
  enter(tab, "Wall's width", "110")
  expect tab.texts(role(:alert))
    == ["A door on B runs past the corner, so it's left out of the plan."]
  expect tab.texts(css(".roll .length")).all(length => length == "250 cm")
  enter(tab, "From the left", "20")
  expect tab.count(role(:alert)) == 0 and tab.count(css(".opening.door")) == 1
}

test "switching to inches and back changes no measurement" {
  tab = open_small_room()
  tab.click("Measure A")
  tab.type("Measure in", "Inches")
  expect tab.value("Wall's width") == "78 3/4"
    and tab.texts(css(".roll .length"))[0] == "98 7/16 in"
  enter(tab, "Height to paper", "8'")
  tab.type("Measure in", "Centimeters")
  expect (tab.value("Wall's width"), tab.value("Height to paper")) == ("200", "243.8")
}

test "a corner is changed on the wall that's chosen" {
  tab = open_small_room()
  tab.click("Measure B")
  tab.type("The corner at its right", "An outside corner, which sticks out")
  expect tab.attribute(css(".corner.outside"), "d") == "M3700 0v2400"
}

fn open_window_in_inches() -> BrowserTab {
  tab = open_small_room()
  tab.click("Measure A")
  tab.type("Measure in", "Inches")
  tab.click("Add a window")
  tab
}

test "a window that's measured in inches right up to the ceiling fits" {
  tab = open_window_in_inches()
  enter(tab, "Height to paper", "96")
  enter(tab, "From the bottom", "32")
  enter(tab, "Height", "64")
  expect tab.texts(role(:alert)).is_empty() and tab.count(css(".opening.window")) == 1
}

fn inches(sixteenths: Int) -> Text { "{sixteenths / 16} {sixteenths % 16}/16" }

// A millimeter over would leave the opening out, and one short would ask for a strip above it.
test "inches that add up to the wall's on the tape do so in the plan, in any order" {
  set_time_limit(120s)
  is_upright = each(true, false)
  fields = if is_upright {
    ["From the bottom", "Height", "Height to paper"]
  } else {
    ["From the left", "Width", "Wall's width"]
  }

  tab = open_window_in_inches()
  var rng = random.new(1)
  for _ in 0..12 {
    (offset, size) = (rng.below(800), 800 + rng.below(800))
    var typed = [(fields[0], offset), (fields[1], size), (fields[2], offset + size)]
    rng.shuffle(edit typed)
    for (field, length) in typed { enter(tab, field, inches(length)) }

    room = stored_job(tab).room
    window = room.walls[0].openings[0]
    if is_upright {
      expect window.bottom + window.height == room.height
    } else {
      expect window.left + window.width == room.walls[0].width
    }

    // Each field still shows what she typed.
    for (field, length) in typed {
      expect Units.imperial.read(tab.value(field)) == Units.imperial.read(inches(length))
    }
  }
}

test "a wall that's left out keeps its measurements, and the seam comes back to its place" {
  tab = open_small_room()
  tab.click("Over the door")
  toggle_walls(tab, ["B"])
  expect not tab.is_checked("Paper this wall") and tab.value("Wall's width") == "170"
  expect tab.texts(css(".choices small")) == ["200 cm", "Left out, 170 cm"]
  expect tab.count(css(".strip")) == 4 and tab.count(css(".opening.door")) == 1
  expect tab.count(css(".flag-seam, .seam, .seam-line, .dot")) == 1
  expect tab.texts(css(".summary dl div")).last() == "Width to paper 2.00 m"
  tab.click("Paper this wall")
  expect seam_of(tab) == "75 cm along B" and tab.count(css(".seam-line")) == 1
  expect tab.texts(css(".summary dl div")).last() == "Round the room 3.70 m"
}

test "the only papered wall can't be left out or removed, though any other can be chosen instead" {
  tab = open_small_room()
  tab.click("Measure B")
  tab.press_in("Paper only this wall", "enter")
  expect tab.is_disabled("Paper this wall") and tab.is_disabled("Remove this wall")
  expect start_of(tab) == "85 cm along B"
  tab.click("Choose A")
  expect not tab.is_disabled("Paper this wall") and not tab.is_disabled("Remove this wall")
  tab.click("Paper only this wall")
  expect start_of(tab) == "100 cm along A"
  tab.click("Undo")
  expect not tab.is_checked("Paper this wall") and start_of(tab) == "85 cm along B"
  tab.press_in("Paper this wall", "space")
  expect seam_of(tab) == "0 cm along A"
}

test "a refusal that appears as a field is left doesn't move the button that she's pressing" {
  tab = open_small_room()
  tab.click("Measure B")

  // Asking where the button is moves this test to Chromium.
  expect tab.bounding_box("Add a window").width > 0.0
  tab.type("Width", "-1")
  tab.click("Add a window")
  wait(1s)
  expect tab.count(css(".opening.window")) == 1
  expect tab.texts(role(:alert)) == ["“-1” won't do. Enter 5 to 2000 cm."]
}
