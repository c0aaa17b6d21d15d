import test_tabs { css, open_blank_tab, open_tab, role }
import ./orders { cut_lines, hanging_row }
import ./pages { enter, open_bare_room, open_stored, open_with, rolls_to_buy }
import ./rules/helpers { random_job }

with test_tabs

test "the first visit shows a sitting room, unrolled" {
  tab = open_tab("/")
  expect tab.count(css(".wall-label")) == 8 and tab.count(css(".opening")) == 3
  expect tab.attribute(css(".opening.fireplace"), "x") == "4910"
}

test "the example in README.md goes as it says" {
  tab = open_bare_room()
  enter(tab, "Height to paper", "250")
  enter(tab, "Wall's width", "420")
  tab.click("Add a door")
  enter(tab, "From the left", "40")
  tab.click("Choose Wall 3")
  enter(tab, "Wall's width", "420")
  tab.click("Add a fireplace")

  tab.click("Paper")
  expect tab.attribute("European standard", "aria-pressed") == "true"
  tab.type("Match", "Straight match")
  enter(tab, "Pattern repeat", "53")

  tab.click("Motif & seam")
  expect tab.has_text(css("#motif-status"), "It's 10 cm left of the middle of the fireplace.")
  tab.click("Center on the fireplace")
  expect tab.is_visible("The pattern misses by 9 cm sideways. The seam is 250 cm long here.")
  tab.click("Over the door")
  expect tab.has_text(css("#seam-status"), "The seam is 52 cm long here.")
  expect tab.is_visible("6.5 cm by the inside corner at the left of Wall 2")
  expect tab.is_visible("Slide 15 cm left to leave none")

  expect tab.texts(css(".summary dd"))[..2] == ["28", "2"] and rolls_to_buy(tab) == "9"
  (cut, hung) = (cut_lines(tab)[0], hanging_row(tab, 1))
  expect (cut.strip, cut.length) == (2, "260 cm")
  expect (hung.length, hung.place) == ("155 cm", "183.5 cm along Wall 3")
}

test "a saved job that's damaged gives way to the example, and she's told" {
  tab = open_stored(`{"name":"Half a job"}`)
  expect tab.count(css(".wall-label")) == 8
  expect tab.texts(role(:alert))
    == ["The job that this browser kept couldn't be read, so this is the example room."]
}

test "on a phone, nothing sticks out, and the picture follows the flag that moves" {
  tab = open_blank_tab()
  tab.resize(360, 740)
  tab.visit("/")
  expect 0.0 < tab.bounding_box("Starting strip").x < 290.0
  tab.click("Corner of Window wall and Sofa wall")
  expect 0.0 < tab.bounding_box("Finishing seam").x < 290.0
  for name in ["Room", "Paper", "Motif & seam"] {
    tab.click(name)
    expect not tab.overflows_horizontally(css("html"))
  }
}

test "whatever is clicked in an odd room, the rolls to buy are the rolls listed" {
  set_time_limit(120s)
  tab = open_with(random_job(each(0..6)))
  tab.run_random_steps(40)
  listed = tab.count(css(".roll"))
  expect rolls_to_buy(tab) == "{listed}" or (listed == 0 and rolls_to_buy(tab) == "")
}
