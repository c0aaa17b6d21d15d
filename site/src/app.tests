import test_tabs { css, open_blank_tab, open_tab, role }
import ./pages { open_stored, open_with, rolls_to_buy }
import ./rules/helpers { random_job }

with test_tabs

test "the first visit shows a sitting room, unrolled" {
  tab = open_tab("/")
  expect tab.count(css(".wall-label")) == 8 and tab.count(css(".opening")) == 3
  expect tab.attribute(css(".opening.fireplace"), "x") == "4910"
}

test "a saved job that's damaged gives way to the example, and she's told" {
  tab = open_stored(`{"name":"Half a job"}`)
  expect tab.count(css(".wall-label")) == 8
  expect tab.texts(role(:alert))
    == ["The job that this browser kept couldn't be read, so this is the example room."]
}

test "on a phone, nothing sticks out, and the picture follows the flag that moves" {
  tab = open_blank_tab()
  tab.resize(360, 740)
  tab.visit("/")
  expect 0.0 < tab.bounding_box("Starting strip").x < 290.0
  tab.click("Corner of Window wall and Sofa wall")
  expect 0.0 < tab.bounding_box("Finishing seam").x < 290.0
  for name in ["Room", "Paper", "Motif & seam"] {
    tab.click(name)
    expect not tab.overflows_horizontally(css("html"))
  }
}

test "whatever is clicked in an odd room, the rolls to buy are the rolls listed" {
  set_time_limit(120s)
  tab = open_with(random_job(each(0..6)))
  tab.run_random_steps(40)
  listed = tab.count(css(".roll"))
  expect rolls_to_buy(tab) == "{listed}" or (listed == 0 and rolls_to_buy(tab) == "")
}
