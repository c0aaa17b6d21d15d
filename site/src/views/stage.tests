import test_tabs { BrowserTab, css }
import ../pages { open_with }
import ../rules/helpers { keeping, two_walls }
import ../rules/room { Opening }
import ../rules/scale { mm }

with test_tabs

// The seam is at 2000, and a window from 500 to 1500 splits the starting column, and the one to its
// left, into short strips.
fn open_with_window() -> BrowserTab {
  var job = two_walls(0).with_seam(2000 * mm)
  window = Opening {
    kind: :window,
    left: 500 * mm,
    width: 1000 * mm,
    bottom: 900 * mm,
    height: 1000 * mm,
  }

  job.room.walls[0].openings.push(window)
  open_with(job)
}

// Gives where an element's middle is across the room, and how far its top is below the ceiling.
fn place_of(tab: BrowserTab, target: Str) -> (F64, F64) {
  (walls, box) = (tab.bounding_box(css(".walls")), tab.bounding_box(target))
  scale = 3700.0 / walls.width
  ((box.x + box.width / 2.0 - walls.x) * scale, (box.y - walls.y) * scale)
}

test "the strips above and below a window are drawn at their own heights" {
  tab = open_with_window()
  expect tab.attribute(css(`.strip[data-number="1"] rect`), "height") == "500"
  expect tab.attribute(css(`.strip[data-number="2"] rect`), "height") == "900"
  expect tab.attribute(css(".seam-line"), "d") == "M2000 0v2400"
}

test "the handles and the numbers are on the things that they stand for" {
  tab = open_with_window()
  for target in [css(".starting-strip"), css(".motif"), css(".flag-strip")] {
    expect (place_of(tab, target).0 - 1250.0).abs() < 5.0
  }

  expect (place_of(tab, css(".flag-seam")).0 - 2000.0).abs() < 5.0

  // A number sits a few pixels below the top of its strip, which for this one is the sill.
  (across, down) = place_of(tab, css(".strip-number", text: "2"))
  expect (across - 1250.0).abs() < 5.0 and 1500.0 < down < 1550.0
}

test "a start at the right end of the last wall is at the right of the picture" {
  var job = keeping(two_walls(0), [1]).with_start(0, 3700 * mm)
  job.paper.motif_place = each(:middle, :edge)
  tab = open_with(job)
  expect tab.attribute("Starting strip", "aria-valuetext") == "170 cm along B"
  for target in [css(".motif"), css(".flag-strip")] {
    expect (place_of(tab, target).0 - 3700.0).abs() < 5.0
  }

  middle = if job.paper.motif_place == :edge { 3450.0 } else { 3575.0 }
  expect (place_of(tab, css(".starting-strip")).0 - middle).abs() < 5.0
}
