// Jobs that older pages saved, opened on the page. Their texts are in rules/old_jobs.tests.
import test_tabs { css, open_tab }
import ./orders { hanging_row, hanging_rows, strips_on }
import ./pages {
  enter, open_stored, open_text, open_with, rolls_to_buy, start_of, stored_job, stored_text,
}
import ./rules/examples
import ./rules/helpers { keeping }
import ./rules/old_jobs {
  alcoves_in_version_3, example_in_version_2, hundredths_in_version_3, inches_in_version_1,
}

with test_tabs

test "a job that was saved in whole millimeters keeps them, from the browser or a file" {
  is_in_file = each(false, true)
  tab = if is_in_file { open_tab("/") } else { open_stored(inches_in_version_1) }
  if is_in_file { open_text(tab, inches_in_version_1) }
  expect rolls_to_buy(tab) == "13" and tab.texts(css(".roll .length"))[0] == "108 1/16 in"

  // This saves it again, in ticks.
  tab.click("Room")
  tab.type("Measure in", "Centimeters")
  tab.reload()
  tab.click("Room")
  expect tab.value("Height to paper") == "264.2" and rolls_to_buy(tab) == "13"
  tab.click("Paper")
  expect (tab.value("Trimming allowance"), tab.value("Pattern repeat")) == ("5.1", "91.4")
}

// Each of these already shows what she types, so a browser reports no change.
test "a length that's typed over a rounded one counts, when it's entered or left" {
  tab = open_stored(inches_in_version_1)
  key = each("enter", "tab")
  for (step, field, text) in [
    ("Room", "Height to paper", "104"),
    ("Paper", "Trimming allowance", "2"),
    ("Paper", "Pattern repeat", "36"),
  ] {
    tab.click(step)
    expect tab.value(field) == text

    // Asking where the field is moves this test to Chromium.
    expect tab.bounding_box(field).width > 0.0
    before = stored_text(tab)
    tab.press_in(field, key)
    expect stored_text(tab) == before
    tab.type(field, text)
    tab.press(key)
  }

  expect rolls_to_buy(tab) == "9"
}

// The middle of a wall of 3657 mm used to be rounded down.
test "a motif that was centered in whole millimeters is still said to be" {
  text = inches_in_version_1.replace("3658", "3657").replace("1829", "1828")
  tab = open_stored(text.replace("imperial", each("imperial", "metric")))
  expect tab.has_text(css("#motif-status"), "It's centered on Wall 1.")
  expect tab.attribute("Center on Wall 1", "aria-pressed") == "true"
}

test "a job that was saved before opens with every wall papered, and can have a join centered" {
  is_in_file = each(false, true)
  tab = if is_in_file { open_with(examples.bare_room()) } else { open_stored(example_in_version_2) }
  if is_in_file { open_text(tab, example_in_version_2) }
  expect tab.count(css(".papered-wall")) == 8
    and hanging_rows(tab).size == 30
    and rolls_to_buy(tab) == "8"
  tab.click("Center a join on the fireplace")
  expect start_of(tab) == "96.5 cm along Chimney breast"
  expect hanging_row(tab, 1).place == "70 cm along Chimney breast"
  expect tab.has_text(css("#motif-status"), "A join is centered on the fireplace.")
  expect hanging_rows(tab).size == 30
    and tab.count(css(".slivers li")) == 6
    and rolls_to_buy(tab) == "9"
}

test "a job from before hanging order opens unticked, in place of one that's ticked" {
  tab = open_with(keeping(examples.sitting_room(), [1, 5]))
  tab.click("Cut in hanging order")
  open_text(tab, each(example_in_version_2, alcoves_in_version_3))
  tab.click("Replace")
  expect not tab.is_checked("Cut in hanging order")
  expect not tab.is_visible("The strips are cut in the order that they're hung.")
}

test "a job that the browser kept from before opens unticked" {
  tab = open_stored(alcoves_in_version_3)
  expect strips_on(tab, 1) == [1, 4, 2] and not tab.is_checked("Cut in hanging order")
}

test "a job that was saved with rounded hundredths keeps them, until they're typed again" {
  tab = open_stored(hundredths_in_version_3)
  expect rolls_to_buy(tab) == "11"
  tab.click("Paper")
  enter(tab, "Pattern repeat", "20.1")
  expect rolls_to_buy(tab) == "7"

  // The window still reaches the ceiling while only one of its lengths is exact.
  tab.click("Room")
  for (field, text) in [("From the bottom", "32.2"), ("Height", "64.3")] {
    enter(tab, field, text)
    room = stored_job(tab).room
    expect room.walls[0].openings[0].bottom + room.walls[0].openings[0].height == room.height
  }
}
