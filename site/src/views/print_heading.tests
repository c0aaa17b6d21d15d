import test_tabs { css }
import ../pages { open_bare_room, open_with }
import ../rules/examples
import ../rules/helpers { keeping, two_walls }
import ../rules/job { Job }

with test_tabs

test "the printout has the job's facts, the picture and both orders, and none of the forms" {
  tab = open_with(Job { ..two_walls(-30), name: "Study" })
  expect tab.is_visible("Print") and not tab.is_visible(css(".print-heading"))
  tab.set_printing(true)
  expect tab.texts(css(".print-heading h2")) == ["Study: buy 3 rolls"]
  expect tab.texts(css(".print-heading dd")) == [
    "50 cm × 10.00 m. Straight match, with a repeat of 60 cm.",
    "240 cm high, and 3.70 m round.",
    "122 cm along A, and 150 cm up.",
    "0 cm along A. The pattern misses by 20 cm sideways.",
    "3 cm by the inside corner at the right of A.",
  ]

  expect tab.texts(css(".roll li")).size == 8 and tab.texts(css(".hanging tbody tr")).size == 8
  expect tab.is_visible(css(".walls")) and not tab.is_visible("Print")
  expect not tab.is_visible(css(".workbench"))
}

test "the printout gives each run's walls and its motif, and says that there's no seam" {
  tab = open_with(keeping(examples.sitting_room(), [0, 1, 3, 7]))
  tab.set_printing(true)
  expect tab.texts(css(".print-heading dt, .print-heading dd"))[2..12] == [
    "Walls",
    "245 cm high.",
    "Width to paper",
    "9.34 m.",
    "Run 1",
    "Chimney breast. Its main motif is 34 cm along Chimney breast, and 160 cm up.",
    "Run 2",
    "Sofa wall, Door wall and Left alcove. Its main motif is 178 cm along Sofa wall, and 160 cm up.",
    "Finishing seam",
    "There's no finishing seam, since the paper doesn't meet itself.",
  ]

  expect not tab.has_text(css(".hanging"), "seam")
}

test "the printout of a free match gives no repeat, and no mismatch" {
  tab = open_bare_room()
  tab.click("Paper")
  tab.type("Match", "Free match")
  tab.set_printing(true)
  facts = tab.texts(css(".print-heading dt, .print-heading dd"))
  expect tab.texts(css(".print-heading h2")) == ["New room: buy 7 rolls"]
  expect facts[..2] == ["Paper", "53 cm × 10.05 m. Free match."]
  expect facts[6..8]
    == ["Finishing seam", "0 cm along Wall 1. A free match has no motif to line up."]
}
