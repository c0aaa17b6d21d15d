import test_tabs { BrowserTab, css, open_tab }
import ../pages { enter, open_small_room, open_with, seam_of, start_of, stored_text }
import ../rules/helpers { two_walls }
import ../rules/scale { mm }

with test_tabs

// Gives the point of the small room's picture that's at this position and height.
fn point(tab: BrowserTab, position: F64, height: F64) -> (F64, F64) {
  scale = tab.bounding_box(css(".walls")).width / 3700.0
  (position * scale, (2400.0 - height) * scale)
}

fn move_to(tab: BrowserTab, position: F64, height: F64) {
  (x, y) = point(tab, position, height)
  tab.point_at(css(".walls"), x, y)
}

// Takes the starting strip by its left side, and holds it just off the middle of wall A.
fn hold_near_middle(tab: BrowserTab) {
  move_to(tab, 1100.0, 600.0)
  tab.pointer_down()
  move_to(tab, 870.0, 900.0)
}

test "the starting strip follows the pointer, snaps to the middle, and is one step to undo" {
  tab = open_small_room()
  hold_near_middle(tab)
  expect start_of(tab) == "100 cm along A"
  tab.pointer_up()
  expect (stored_text(tab) else "").contains(`"motif_height":` + "{1500 * mm}")
  tab.click("Undo")
  expect start_of(tab) == "125 cm along A" and tab.is_disabled("Undo")
  tab.press("ctrl+shift+z")
  tab.reload()
  expect start_of(tab) == "100 cm along A"
}

test "the seam is dragged into a corner, and the start stays where it was" {
  tab = open_small_room()
  move_to(tab, 10.0, 600.0)
  tab.pointer_down()
  move_to(tab, 1990.0, 600.0)
  tab.pointer_up()
  expect (seam_of(tab), start_of(tab)) == ("0 cm along B", "125 cm along A")
}

test "Escape or Undo abandons a drag, and letting go afterward does nothing" {
  tab = open_small_room()
  hold_near_middle(tab)
  tab.press(each("escape", "ctrl+z"))
  move_to(tab, 500.0, 600.0)
  tab.pointer_up()
  expect start_of(tab) == "125 cm along A" and tab.is_disabled("Undo")
}

test "an interrupted touch puts the strip back" {
  tab = open_small_room()
  (from, to) = (point(tab, 1100.0, 600.0), point(tab, 870.0, 600.0))
  tab.finger_down(css(".walls"), from.0, from.1)
  tab.finger_move(css(".walls"), to.0, to.1)
  expect start_of(tab) == "100 cm along A"
  tab.cancel_touch()
  expect start_of(tab) == "125 cm along A"
}

test "a click on the strip moves nothing" {
  tab = open_small_room()
  tab.press_in("Starting strip", "shift+left")
  tab.press("shift+left")
  for _ in 0..3 { tab.press("left") }
  tab.click("Starting strip")
  expect start_of(tab) == "102 cm along A"
}

test "the arrow keys take the seam round past the first wall" {
  tab = open_small_room()
  tab.press_in("Finishing seam", "left")
  expect seam_of(tab) == "169 cm along B"
}

test "the arrow keys stop the seam at a frame, as a drag does" {
  var job = two_walls(0).with_seam(2290 * mm)
  job.room.walls[1].openings[0].left = 303 * mm
  tab = open_with(job)
  tab.press_in("Finishing seam", "right")
  expect seam_of(tab) == "30.3 cm along B"
  tab.press("right")
  expect seam_of(tab) == "31.3 cm along B"
}

test "a change in another tab shows here, and can't be wiped out by Undo" {
  tab = open_small_room()
  tab.press_in("Starting strip", "right")
  open_tab("/").press_in("Starting strip", "right")
  expect start_of(tab) == "127 cm along A" and tab.is_disabled("Undo")
}

test "the strip still moves when the browser can't save" {
  tab = open_small_room()
  tab.set_storage_full(true)
  tab.press_in("Starting strip", "right")
  expect start_of(tab) == "126 cm along A"
}

test "dragging the ring upward raises the pattern" {
  tab = open_small_room()
  move_to(tab, 1250.0, 1500.0)
  tab.pointer_down()
  move_to(tab, 1250.0, 1800.0)
  tab.pointer_up()

  // A pixel is 7.5 mm.
  expect ((tab.value("Up the wall").to_float() else 0.0) - 180.0).abs() <= 0.8
  expect start_of(tab) == "125 cm along A"
}

test "under a ceiling that's been lowered past the motif, the ring is on a motif, which stays level" {
  tab = open_small_room()
  tab.click("Room")
  enter(tab, "Height to paper", "100")
  tab.click("Motif & seam")
  expect tab.value("Up the wall") == "100"

  // The ring is at the ceiling, which is 5 cm below a strip's cut edge.
  expect tab.texts(css(".roll li"))[0] == "Strip 1 110 cm Motif 5 cm down."
  tab.press_in("Starting strip", "right")
  expect tab.texts(css(".roll li"))[0] == "Strip 1 110 cm Motif 5 cm down."
}
