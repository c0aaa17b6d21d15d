import test_tabs { css, open_tab }

with test_tabs

test "the first visit shows a sitting room, unrolled" {
  tab = open_tab("/")
  expect tab.count(css(".wall-label")) == 8 and tab.count(css(".opening")) == 3
  expect tab.attribute(css(".opening.fireplace"), "x") == "4910"
}
