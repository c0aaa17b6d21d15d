import test_tabs { css }
import ../pages { open_with }
import ../rules/helpers { two_walls }
import ../rules/job { Job }

with test_tabs

test "the printout has the job's facts, the picture and both orders, and none of the forms" {
  tab = open_with(Job { ..two_walls(-30), name: "Study" })
  expect tab.is_visible("Print") and not tab.is_visible(css(".print-heading"))
  tab.set_printing(true)
  expect tab.texts(css(".print-heading h2")) == ["Study: buy 3 rolls"]
  expect tab.texts(css(".print-heading dd")) == [
    "50 cm × 10.00 m. Straight match, with a repeat of 60 cm.",
    "240 cm high, and 3.70 m round.",
    "122 cm along A, and 150 cm up.",
    "0 cm along A. The pattern misses by 20 cm sideways.",
    "3 cm by the inside corner at the right of A.",
  ]

  expect tab.texts(css(".roll li")).size == 8 and tab.texts(css(".hanging tbody tr")).size == 8
  expect tab.is_visible(css(".walls")) and not tab.is_visible("Print")
  expect not tab.is_visible(css(".workbench"))
}
