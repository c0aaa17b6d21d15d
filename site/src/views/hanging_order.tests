import test_tabs { css }
import ../orders { hanging_row, hanging_rows }
import ../pages { enter, open_bare_room, open_with, rolls_to_buy }
import ../rules/examples
import ../rules/helpers { keeping, two_walls }
import ../rules/room
import ../rules/scale { mm }

with test_tabs

// The joins are at 30, 530, 1030 and so on, and the door is from 2300 to 3200.
test "the small room's hanging order, worked out by hand" {
  rows = hanging_rows(open_with(two_walls(30)))
  expect rows.map(row => row.strip) == [1, 2, 3, 4, 5, 6, 7, 8, 9]
  expect rows.map(row => row.roll) == [1, 1, 1, 3, 2, 2, 2, 3, 3]
  expect rows[2..5].map(row => row.length) == ["250 cm", "50 cm", "250 cm"]
  expect rows.map(row => row.place) == [
    "103 cm along A", "153 cm along A", "3 cm along B", "53 cm along B", "103 cm along B",
    "153 cm along B", "53 cm along A", "3 cm along A", "0 cm along A, once trimmed",
  ]

  expect rows.map(row => row.how) == [
    "Hang to a plumb line, with 5 cm overlapping at the top.",
    "Sliver Hang to the right of strip 1. It turns an inside corner 47 cm from its left edge.",
    "Hang to the right of strip 2. Trim round the door.",
    "Hang to the right of strip 3. It goes above the door.",
    "Hang to the right of strip 4. Trim round the door.",
    "Hang to the right of strip 5. Trim 33 cm off its right side at the finishing seam.",
    "Hang to the left of strip 1.",
    "Hang to the left of strip 7.",
    "Sliver Hang to the left of strip 8. Trim 47 cm off its left side at the finishing seam.",
  ]
}

test "a strip under a window follows the one under the window before it" {
  var job = two_walls(0)
  job.room.walls[1].openings[0] = room.Opening {
    kind: :window,
    left: 0,
    width: 1000 * mm,
    bottom: 900 * mm,
    height: 1000 * mm,
  }

  expect hanging_rows(open_with(job))[2..6].map(row => row.how) == [
    "Hang to the right of strip 2. It goes above the window.",
    "Hang to the right of strip 2. It goes below the window.",
    "Hang to the right of strip 3. It goes above the window.",
    "Hang to the right of strip 4. It goes below the window.",
  ]
}

test "a long order isn't cut off at the end of a page" {
  var job = two_walls(0)
  (job.room.walls[0].width, job.room.walls[1].width, job.paper.width) =
    (20_000 * mm, 20_000 * mm, 250 * mm)
  tab = open_with(job)
  expect hanging_rows(tab).size == 161
}

test "a corner is measured from the strip's own edge, before the seam has trimmed it" {
  // The last strip to the left runs from 1700, and is trimmed at 1900.
  tab = open_with(two_walls(0).with_seam(1900 * mm))
  expect hanging_rows(tab).last()?.place == "190 cm along A, once trimmed"
  expect hanging_rows(tab).last()?.how
    == "Hang to the left of strip 7. It turns an inside corner 30 cm from its left edge, before trimming. Trim 20 cm off its left side at the finishing seam."
}

fn second_card(part: Str) -> Text { css(".hanging tbody tr:nth-child(2) {part}") }

test "on a phone, an instruction has the full width of its card" {
  tab = open_with(keeping(examples.sitting_room(), [1, 5]))
  tab.resize(390, 800)
  expect hanging_row(tab, 2).how
    == "Hang to the right of strip 1. Trim 25.5 cm off its right side at the corner."
  how = tab.bounding_box(second_card("td:last-child"))
  expect how.width == tab.bounding_box(second_card("")).width

  // A length takes one line below its label, and a line is 20 pixels high.
  expect how.height <= tab.bounding_box(second_card("td:nth-child(3)")).height + 2.0 * 20.0
  expect not tab.overflows_horizontally(css("html"))
}

// The cards are laid out another way once any of them has a badge.
test "so does one with a sliver, which has no label beside it" {
  tab = open_with(two_walls(30))
  tab.resize(each(320, 390, 768), 800)
  card = tab.bounding_box(second_card(""))
  expect tab.bounding_box(second_card("td:last-child")).width == card.width
  expect tab.bounding_box(second_card(".badge")).x <= card.x
  expect not tab.overflows_horizontally(css("html"))
}

// The join between strips 23 and 24 is 184.5 cm along Wall 1.
test "a strip is hung to a plumb line if its join is in an archway, or along its side" {
  plumb = "Hang to a plumb line, with 5 cm overlapping at the top."
  (width, height, how) = each(
    ("86", "240", plumb),
    ("34.5", "240", plumb),
    ("86", "198", "Hang to the left of strip 23."),
  )

  tab = open_bare_room()
  tab.click("Add a door")
  for (field, text) in [("Width", width), ("Height", height), ("From the left", "150")] {
    enter(tab, field, text)
  }

  expect hanging_rows(tab)[23..25].map(row => row.how)
    == ["{how} Trim round the door.", "Hang to the left of strip 24."]
  expect hanging_rows(tab).size == 27 and rolls_to_buy(tab) == "9"
}
