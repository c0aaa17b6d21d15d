// Jobs in which only some walls are papered, entered as a decorator would and read back from the
// page.
import test_tabs { BrowserTab, css, in_row, open_tab }
import ./orders { cut_line, hanging_row, hanging_rows }
import ./pages {
  enter, open_bare_room, open_with, rolls_to_buy, save_and_open, seam_of, start_of, toggle_walls,
}
import ./rules/examples
import ./rules/helpers { keeping }

with test_tabs

// Papers only Wall 1 of the bare room, at this width, with the motif centered on it.
fn open_feature_wall(width: Str) -> BrowserTab {
  tab = open_bare_room()
  tab.click("Paper only this wall")
  enter(tab, "Wall's width", width)
  tab.click("Motif & seam")
  tab.click("Center on Wall 1")
  tab
}

fn slivers(tab: BrowserTab) -> List<Text> { tab.texts(css(".slivers li")) }
fn worksheets(tab: BrowserTab) -> List<Text> { tab.texts(css(".worksheet")) }

fn hangs_only(tab: BrowserTab, count: Int, length: Str) -> Bool {
  hanging_rows(tab).map(row => row.length) == List.filled(count, Text(length))
}

test "a feature wall is trimmed at both corners, and the other walls don't matter" {
  tab = open_bare_room()
  tab.click("Paper only this wall")
  expect hangs_only(tab, 9, "250 cm") and rolls_to_buy(tab) == "3"
  expect tab.texts(css(".summary dl > div > *"))
    == ["Strips", "9", "Slivers", "0", "Width to paper", "4.00 m"]
  expect (hanging_row(tab, 1).place, hanging_row(tab, 5).place)
    == ("173.5 cm along Wall 1", "385.5 cm along Wall 1")
  expect hanging_row(tab, 5).how.ends_with("Trim 38.5 cm off its right side at the corner.")
  expect hanging_row(tab, 9).how.ends_with("Trim 38.5 cm off its left side at the corner.")
  expect tab.texts(css(".flag")) == ["Start"]
  expect tab.is_disabled("Paper this wall") and tab.is_disabled("Remove this wall")

  before = worksheets(tab)
  tab.click("Choose Wall 2")
  enter(tab, "Wall's width", "517")
  tab.click("Add a door")
  expect tab.count(css(".opening.door")) == 1 and worksheets(tab) == before
}

test "centering a join on a feature wall saves a roll and two slivers" {
  tab = open_feature_wall("280")
  expect hanging_rows(tab).size == 7 and rolls_to_buy(tab) == "3"
  expect slivers(tab) == [
    "7.5 cm by the inside corner at the left of Wall 1",
    "7.5 cm by the inside corner at the right of Wall 1",
  ]

  tab.click("Center a join on Wall 1")
  expect tab.has_text(css("#motif-status"), "A join is centered on Wall 1.")
  expect start_of(tab) == "166.5 cm along Wall 1"
    and hanging_row(tab, 1).place == "140 cm along Wall 1"
  expect hanging_rows(tab).size == 6 and slivers(tab).is_empty() and rolls_to_buy(tab) == "2"
  expect hanging_row(tab, 3).how.ends_with("Trim 19 cm off its right side at the corner.")
  expect hanging_row(tab, 6).how.ends_with("Trim 19 cm off its left side at the corner.")
}

test "five whole widths between two outside corners need no trimming, and leave no sliver" {
  tab = open_feature_wall("265")
  for wall in ["Wall 1", "Wall 4"] {
    tab.click("Measure {wall}")
    tab.type("The corner at its right", "An outside corner, which sticks out")
  }

  expect hanging_rows(tab).size == 5 and rolls_to_buy(tab) == "2"
  expect not hanging_rows(tab).any(row => row.how.contains("Trim"))
  expect tab.texts(css(".summary dd"))[1] == "0"
}

const left_start = "Starting strip for Left alcove"

test "two alcoves each have a Start of their own, and share the motif's height" {
  set_time_limit(120s)
  tab = open_tab("/")
  toggle_walls(tab, [
    "Door wall", "Left return", "Chimney breast", "Right return", "Window wall", "Sofa wall",
  ])

  expect tab.texts(css(".flag")) == ["Start", "Start"]
  expect hangs_only(tab, 6, "255 cm") and rolls_to_buy(tab) == "2"
  expect (hanging_row(tab, 1).place, hanging_row(tab, 4).place)
    == ("27.5 cm along Left alcove", "27.5 cm along Right alcove")
  for strip in [1, 4] {
    expect hanging_row(tab, strip).how.starts_with("Hang to a plumb line")
    expect cut_line(tab, strip).motif == "26 cm"
  }

  before = hanging_rows(tab).map(row => row.place)
  tab.click("Motif & seam")
  enter(tab, in_row("Right alcove", "Along its wall"), "20")
  expect hanging_rows(tab).map(row => row.place)
    == before[..3] + [
      "0 cm along Right alcove, once trimmed",
      "46.5 cm along Right alcove",
      "99.5 cm along Right alcove",
    ]

  enter(tab, "Up the wall", "170")
  expect [1, 4].all(strip => cut_line(tab, strip).motif == "16 cm")

  settled = worksheets(tab)
  tab.hover(left_start)
  tab.pointer_down()
  tab.hover("Starting strip for Right alcove")
  tab.pointer_up()
  expect tab.attribute(left_start, "aria-valuetext") == "108 cm along Left alcove"
  tab.click("Undo")
  expect worksheets(tab) == settled
  tab.reload()
  expect worksheets(tab) == settled
  other = save_and_open(tab)
  expect worksheets(other) == settled and other.texts(css(".flag")) == ["Start", "Start"]
}

test "two walls that take three rolls each take five together" {
  tab = open_bare_room()
  toggle_walls(tab, ["Wall 1", "Wall 3"])
  expect hangs_only(tab, 14, "250 cm") and rolls_to_buy(tab) == "5"
  expect (hanging_row(tab, 1).place, hanging_row(tab, 8).place)
    == ("123.5 cm along Wall 2", "123.5 cm along Wall 4")
  toggle_walls(tab, [each("Wall 2", "Wall 4")])
  expect rolls_to_buy(tab) == "3"
}

test "a run goes on from the last wall to the first" {
  tab = open_tab("/")
  toggle_walls(tab, [
    "Left alcove", "Left return", "Chimney breast", "Right return", "Right alcove", "Window wall",
  ])

  tab.click("Motif & seam")
  expect start_of(tab) == "178 cm along Sofa wall"
  expect hangs_only(tab, 14, "255 cm") and rolls_to_buy(tab) == "5"
  expect [1, 11, 14].map(strip => hanging_row(tab, strip).place) == [
    "151.5 cm along Sofa wall",
    "325.5 cm along Door wall",
    "0 cm along Sofa wall, once trimmed",
  ]
  expect hanging_row(tab, 4).how.contains("It turns an inside corner 45.5 cm from its left edge.")
  expect hanging_row(tab, 11).how.ends_with("Trim 48.5 cm off its right side at the corner.")
  expect hanging_row(tab, 14).how.ends_with("Trim 7.5 cm off its left side at the corner.")
  expect slivers(tab) == [
    "7.5 cm by the inside corner at the left of Door wall",
    "2.5 cm to the right of the door on Door wall",
    "4.5 cm by the inside corner at the right of Door wall",
  ]
}

test "an archway on the first wall is found by a run that comes to it from the last" {
  tab = open_bare_room()
  tab.click("Choose Wall 4")
  tab.click("Paper only this wall")
  toggle_walls(tab, ["Wall 1"])
  tab.click("Add a door")
  for (field, text) in [("Width", "86"), ("Height", "240"), ("From the left", "100")] {
    enter(tab, field, text)
  }

  expect hanging_rows(tab).size == 14 and rolls_to_buy(tab) == "5"
  expect hanging_row(tab, 6).how == "Hang to the right of strip 5. Trim round the door."
  expect hanging_row(tab, 7).place == "141.5 cm along Wall 1"
  expect hanging_row(tab, 7).how
    == "Hang to a plumb line, with 5 cm overlapping at the top. Trim round the door."
}

test "the older Start is still known after Save and Open, and stays when the runs merge" {
  first = open_bare_room()
  toggle_walls(first, ["Wall 2", "Wall 4"])
  expect hanging_rows(first).size == 18 and rolls_to_buy(first) == "6"
  expect hanging_row(first, 1).place == "173.5 cm along Wall 1"

  tab = save_and_open(first)
  toggle_walls(tab, ["Wall 2"])
  expect hanging_row(tab, 1).place == "173.5 cm along Wall 3"
  expect hanging_rows(tab).size == 22 and rolls_to_buy(tab) == "8"
  toggle_walls(tab, ["Wall 4"])
  tab.click("Motif & seam")
  expect hanging_rows(tab).size == 27
    and rolls_to_buy(tab) == "9"
    and seam_of(tab) == "0 cm along Wall 1"
  expect tab.has_text(css("#seam-status"), "The pattern misses by 22 cm sideways.")
}

test "on a phone, the runs fit, and the picture follows whichever Start moves" {
  set_time_limit(120s)
  tab = open_with(keeping(examples.sitting_room(), [1, 5, 6]))
  tab.resize(360, 740)
  tab.reload()
  expect 0.0 < tab.bounding_box(left_start).x < 290.0
  tab.click("Center on the window")
  expect 0.0 < tab.bounding_box("Starting strip for Right alcove and Window wall").x < 290.0
  tab.click("Center a join on Left alcove")
  expect 0.0 < tab.bounding_box(left_start).x < 290.0
  for name in ["Room", "Motif & seam"] {
    tab.click(name)
    expect not tab.overflows_horizontally(css("html"))
  }
}

test "whatever is clicked in a job with several runs, the rolls to buy are the rolls listed" {
  set_time_limit(120s)
  tab = open_with(keeping(examples.sitting_room(), [0, 1, 3, 5, 7]))
  tab.click(each("Room", "Motif & seam"))
  tab.run_random_steps(40)
  listed = tab.count(css(".roll"))
  expect rolls_to_buy(tab) == "{listed}" or (listed == 0 and rolls_to_buy(tab) == "")
}

test "Undo and Redo take runs away and bring them back, while their panels are showing" {
  tab = open_tab("/")
  toggle_walls(tab, ["Door wall", "Left return", "Right return"])
  tab.click("Motif & seam")
  before = tab.screen()
  for count in [2, 1, 1] {
    tab.click("Undo")
    expect tab.count(css(".flag-strip")) == count and tab.count(css(".motif-status")) == count
  }

  expect seam_of(tab) == "68 cm along Door wall" and slivers(tab).size == 3
  for _ in 0..3 { tab.click("Redo") }
  expect tab.screen() == before
}
