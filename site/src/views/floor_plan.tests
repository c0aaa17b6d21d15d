import test_tabs { css, open_tab }
import ../pages { enter }

with test_tabs

test "the floor plan marks the start and the finish, and notices a wall that's too long" {
  tab = open_tab("/")
  tab.click("Center on the fireplace")
  expect tab.attribute(css(".key-start .dot"), "d") == "M2960 1780h0"
  expect tab.attribute(css(".key-seam .dot"), "d") == "M680 0h0"
  expect tab.attribute(css(".mark-window"), "d") == "M2350 3560L850 3560"
  expect tab.count(css(".gap")) == 0
  tab.click("Measure Sofa wall")
  enter(tab, "Wall's width", "365")
  expect tab.has_text(css(".gap"), "miss meeting by 9 cm")
}
