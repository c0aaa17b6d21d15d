// Rooms that are measured in inches, typed in as a decorator would and read back from the page.
import test_tabs { BrowserTab, css, role }
import ./orders { all_skips, hanging_row, hanging_rows }
import ./pages {
  enter, open_bare_room_in_inches, open_small_room, open_with, rolls_to_buy, save_and_open,
  stored_job,
}
import ./rules/examples
import ./rules/helpers { two_walls }
import ./rules/job { Job }
import ./rules/scale { inch, mm, sixteenth }

with test_tabs

// Four bare walls, with the motif centered on the first, and a straight match of 36 in.
fn type_room(long: Str, short: Str, height: Str, roll_width: Str) -> BrowserTab {
  tab = open_with(examples.bare_room().with_motif(0, 0, 1600 * mm))
  tab.click("Room")
  tab.type("Measure in", "Inches")
  enter(tab, "Height to paper", height)
  for i, width in [long, short, long, short] {
    tab.click("Choose Wall {i + 1}")
    enter(tab, "Wall's width", width)
  }

  tab.click("Paper")
  tab.type("Match", "Straight match")
  enter(tab, "Roll width", roll_width)
  enter(tab, "Roll length", "33'")
  enter(tab, "Pattern repeat", "36")
  enter(tab, "Trimming allowance", "2")
  tab.click("Motif & seam")
  tab.click("Center on Wall 1")
  tab
}

fn expect_three_repeats(tab: BrowserTab) {
  expect tab.texts(css(".roll .length")) == List.filled(26, Text("108 in"))
  expect all_skips(tab).is_empty() and rolls_to_buy(tab) == "9"
  expect hanging_row(tab, 1).place == "61 1/2 in along Wall 1"
  expect hanging_row(tab, 23).place == "115 1/2 in along Wall 4"
  expect hanging_row(tab, 23).how.contains("Trim 16 1/2 in off its right side")
  expect tab.has_text(css("#seam-status"), "The pattern misses by 3 in sideways.")
}

test "a strip of just three repeats needs no skip, after switching units, a reload or a file" {
  set_time_limit(120s)
  tab = type_room("144", "120", "104", "21")
  expect_three_repeats(tab)
  tab.click("Room")
  tab.type("Measure in", "Centimeters")
  tab.type("Measure in", "Inches")
  tab.click("Motif & seam")
  expect_three_repeats(tab)
  tab.reload()
  expect_three_repeats(tab)
  expect_three_repeats(save_and_open(tab))
}

test "the last quarter inch of a room takes a strip, and a roll" {
  set_time_limit(120s)
  tab = type_room("153", "116", "97", "20 1/2")
  expect tab.texts(css(".roll .length")) == List.filled(28, Text("101 in"))
  expect all_skips(tab) == List.filled(18, Text("7 in")) and rolls_to_buy(tab) == "10"
  expect hanging_row(tab, 24).place == "115 3/4 in along Wall 4"
  expect hanging_row(tab, 24).how.starts_with("Sliver")
  expect tab.texts(css(".slivers li")).has("1/4 in by the inside corner at the right of Wall 4")
}

test "three strips of 9 ft use up an American double roll exactly" {
  set_time_limit(120s)
  tab = type_room("144", "120", "104", "21")
  tab.click("Paper")
  tab.click("American double roll")
  tab.type("Match", "Free match")
  expect (tab.value("Roll width"), tab.value("Roll length")) == ("27", "324")
  expect tab.texts(css(".roll .length")) == List.filled(21, Text("108 in"))
  expect tab.texts(css(".spare")) == List.filled(7, Text("perhaps nothing left"))
  expect rolls_to_buy(tab) == "7"
}

test "a length that's finer than its field shows isn't replaced by what's shown" {
  tab = open_small_room()
  tab.click("Room")
  expect tab.bounding_box("Height to paper").width > 0.0
  enter(tab, "Height to paper", "104 in")
  expect tab.value("Height to paper") == "264.2"
  tab.press("enter")
  tab.press("tab")
  expect stored_job(tab).room.height == 104 * inch
}

test "each limit can be typed as it's shown in inches, and counts as what's typed" {
  set_time_limit(120s)
  tab = open_with(Job { ..two_walls(0), units: :imperial })
  tab.click("Measure A")
  enter(tab, "Height to paper", "236 1/4")
  enter(tab, "Wall's width", "1 15/16")
  tab.click("Paper")
  enter(tab, "Roll width", "59 1/16")
  enter(tab, "Pattern repeat", "118 1/8")
  enter(tab, "Trimming allowance", "11 13/16")
  tab.click("Motif & seam")
  enter(tab, "Too narrow under", "11 13/16")
  Job { room, paper, sliver_width, .. } = stored_job(tab)
  expect [room.height, room.walls[0].width, paper.width, paper.repeat, paper.trim, sliver_width]
    == [3780, 31, 945, 1890, 189, 189].map(marks => marks * sixteenth)
}

test "an opening that's typed in millimeters is measured exactly against a wall in inches" {
  tab = open_with(Job { ..two_walls(0), units: :imperial })
  tab.click("Measure B")
  enter(tab, "Height to paper", "96")
  enter(tab, "Height", "2438 mm")
  expect tab.count(role(:alert)) == 0
  expect stored_job(tab).room.walls[1].openings[0].height == 2438 * mm
  enter(tab, "Height", "2439 mm")
  expect tab.has_text(role(:alert), "goes above the ceiling")
}

test "an opening that reaches the ceiling in tenths of an inch fits, with no strip above it" {
  tab = open_with(Job { ..two_walls(0), units: :imperial })
  tab.click("Measure B")
  (height, bottom, size) = each(("95.2", "32.1", "63.1"), ("95.8", "32.4", "63.4"))
  enter(tab, "Height to paper", height)
  enter(tab, "From the bottom", bottom)
  enter(tab, "Height", size)
  expect tab.count(role(:alert)) == 0
  notes = hanging_rows(tab).map(row => row.how).join(" ")
  expect notes.contains("It goes below the door.") and not notes.contains("It goes above")
}

// A strip is 2438.4 + 100 mm, which is 0.6 mm short of the repeat. The room is 0.4 mm more
// than seven widths round, and the seam takes 0.2 mm off the first strip.
test "she isn't told to skip, trim or mind a length that's shown as nothing" {
  var job = Job { ..two_walls(0), units: :imperial }
  (job.room.height, job.room.walls[1].openings) = (96 * inch, [])
  job.room.walls[1].width = 1500 * mm + 2 * mm / 5
  (job.paper.repeat, job.paper.length) = (2539 * mm, 7617 * mm)
  job.seam.along = mm / 5
  tab = open_with(job)
  expect all_skips(tab).is_empty() and tab.texts(css(".roll li")).size == 8
  expect tab.texts(css(".spare"))[0] == "perhaps nothing left"
  expect hanging_row(tab, 8).how.ends_with("Its left edge is the finishing seam.")
  expect tab.has_text(css("#seam-status"), "By luck, the pattern meets itself.")
}

fn type_american_job(height: Str, repeat: Str) -> BrowserTab {
  tab = open_bare_room_in_inches()
  enter(tab, "Height to paper", height)
  tab.click("Paper")
  tab.click("American double roll")
  enter(tab, "Trimming allowance", "2")
  tab.type("Match", "Straight match")
  enter(tab, "Pattern repeat", repeat)
  tab
}

fn expect_seven_rolls(tab: BrowserTab, spare: Str) {
  expect rolls_to_buy(tab) == "7" and all_skips(tab).is_empty()
  expect tab.count(css(".roll li")) == 21 and tab.count(css(".roll li:nth-child(3)")) == 7
  expect tab.texts(css(".spare")) == List.filled(7, Text("at least {spare} in left"))
}

test "a strip of just five repeats of 20.1 in needs no skip, ticked, reloaded or from a file" {
  set_time_limit(120s)
  tab = type_american_job("96.5", "20.1")
  expect_seven_rolls(tab, "2 3/8")
  tab.click("Cut in hanging order")
  expect_seven_rolls(tab, "2 3/8")
  tab.reload()
  tab.click("Room")
  tab.type("Measure in", "Centimeters")
  tab.type("Measure in", "Inches")
  expect_seven_rolls(tab, "2 3/8")
  expect_seven_rolls(save_and_open(tab), "2 3/8")
}

test "a strip of just eight repeats of 12.57 in needs no skip" {
  set_time_limit(120s)
  expect_seven_rolls(type_american_job("96.56", "12.57"), "9 3/4")
}

test "a strip that's a hundredth of an inch too long does need its skip" {
  expect rolls_to_buy(type_american_job("96.51", "20.1")) == "11"
}

test "five widths of 27.6 in just cover a wall of 138" {
  tab = open_bare_room_in_inches()
  enter(tab, "Wall's width", "138")
  tab.click("Paper only this wall")
  tab.click("Paper")
  enter(tab, "Roll width", "27.6")
  expect tab.texts(css(".summary dd"))[..2] == ["5", "0"] and rolls_to_buy(tab) == "2"
  expect hanging_row(tab, 3).how.ends_with("Its right edge is at the corner.")
  expect hanging_row(tab, 5).how.ends_with("Its left edge is at the corner.")
}

test "the shortest roll can be typed as 39.37 in, though it's too short to print a plan for" {
  tab = open_bare_room_in_inches()
  tab.click("Paper")
  enter(tab, "Roll length", "39.36")
  expect tab.texts(role(:alert)) == ["“39.36” won't do. Enter 39 3/8 to 3937 in."]
  enter(tab, "Roll length", "39.37")
  expect stored_job(tab).paper.length == 3937 * inch / 100 and tab.is_disabled("Print")
  expect tab.texts(role(:alert)) == [
    "These rolls are too short. A strip has to come whole from one roll, which takes a roll of 123 5/8 in.",
  ]

  tab.set_printing(true)
  expect tab.texts(css(".print-heading h2")) == ["New room: the rolls are too short"]
}

test "a window that reaches the ceiling in thirds of an inch fits, with no strip above it" {
  tab = open_bare_room_in_inches()
  enter(tab, "Height to paper", "96")
  tab.click("Add a window")
  enter(tab, "From the bottom", "32 1/3")
  enter(tab, "Height", "63 2/3")
  rows = hanging_rows(tab)
  expect tab.count(role(:alert)) == 0 and rows.size == 27 and rolls_to_buy(tab) == "9"
  expect (rows[22].length, rows[22].how)
    == ("36 1/4 in", "Hang to the left of strip 22. It goes below the window.")
  expect not rows.any(row => row.how.contains("It goes above"))
}
