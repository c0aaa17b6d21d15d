import test_tabs { css, open_tab }
import ../pages { enter, open_with }
import ../rules/examples
import ../rules/helpers { keeping }
import ../rules/scale { mm }

with test_tabs

test "the floor plan marks the start and the finish, and notices a wall that's too long" {
  tab = open_tab("/")
  tab.click("Center on the fireplace")
  expect tab.attribute(css(".key-start .dot"), "d") == "M2960 1780h0"
  expect tab.attribute(css(".key-seam .dot"), "d") == "M680 0h0"
  expect tab.attribute(css(".mark-window"), "d") == "M2350 3560L850 3560"
  expect tab.count(css(".gap")) == 0
  tab.click("Measure Sofa wall")
  enter(tab, "Wall's width", "365")
  expect tab.has_text(css(".gap"), "miss meeting by 9 cm")
}

test "the floor plan marks just the papered walls, and each run's start" {
  tab = open_with(keeping(examples.bare_room(), [1, 3]).with_start(1, 14_000 * mm))
  expect tab.count(css(".papered-wall")) == 2 and tab.count(css(".key-seam .dot")) == 0
  for path in ["M4000 0L4000 3000", "M0 3000L0 0", "M4000 1500h0", "M0 0h0"] {
    expect tab.count(css(".summary path:not(.halo)[d=\"{path}\"]")) == 1
  }
}
