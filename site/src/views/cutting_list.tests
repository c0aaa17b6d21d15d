import test_tabs { css, open_tab, role }
import ../pages { open_small_room, open_with }
import ../rules/helpers { two_walls }

with test_tabs

// A full strip is 240 + 10 cm, which is 50 short of five repeats. Its top edge is at 245 cm, and
// there's a motif at 210. With 60 cm set aside, a roll has 940 cm to give.
test "the small room's cutting list, worked out by hand" {
  tab = open_small_room()
  expect tab.texts(css(".to-buy")) == ["3 rolls to buy"]
  expect tab.texts(css(".summary dd")) == ["8", "0", "3.70 m"]
  expect tab.texts(css(".roll li")) == [
    "Strip 1 250 cm Motif 35 cm down.",
    "Strip 2 250 cm Skip 50 cm. Motif 35 cm down.",
    "Strip 3 250 cm Skip 50 cm. Motif 35 cm down.",
    "Strip 5 250 cm Motif 35 cm down.",
    "Strip 6 250 cm Skip 50 cm. Motif 35 cm down.",
    "Strip 7 250 cm Skip 50 cm. Motif 35 cm down.",
    "Strip 8 250 cm Motif 35 cm down.",
    "Strip 4 50 cm Skip 50 cm. Motif 35 cm down.",
  ]

  expect tab.texts(css(".spare"))
    == ["at least 90 cm left", "at least 90 cm left", "at least 590 cm left"]
  expect tab.attribute(css(".roll:nth-of-type(3) ol"), "start") == "7"
}

test "a roll's picture has each strip where it's cut" {
  tab = open_small_room()
  second = css(".roll:nth-of-type(1) rect:nth-of-type(2)")
  expect tab.attribute(second, "transform") == "translate(3950 250) rotate(-90)"
  expect (tab.attribute(second, "y"), tab.attribute(second, "height")) == ("-350", "2500")
}

test "the rolls to buy are the rolls listed, and each strip is listed once, as the strips slide" {
  tab = open_tab("/")
  for _ in 0..6 {
    tab.press_in("Starting strip", "shift+right")
    expect tab.texts(css(".to-buy strong")) == ["{tab.count(css(".roll"))}"]
    listed = tab.texts(css(".roll li b")).sorted()
    expect listed == tab.texts(css(".strip-number")).map(number => "Strip {number}").sorted()
  }
}

test "a roll that's too short for a strip is explained, and nothing is listed" {
  var job = two_walls(0)
  job.paper.length = 3000
  tab = open_with(job)
  expect tab.has_text(role(:alert), "takes a roll of 310 cm")
  expect tab.count(css(".to-buy")) == 0 and tab.count(css(".roll")) == 0
}
