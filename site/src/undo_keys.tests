// The keys for Undo and Redo, in a field.
import random
import test_tabs { BrowserTab, css }
import ./pages { enter, open_bare_room, open_with, press_on, rolls_to_buy, stored_job, wall_widths }
import ./rules/examples

with test_tabs

fn measurements(tab: BrowserTab) -> List<Text> {
  [tab.value("Height to paper")] + wall_widths(tab)[1..3]
}

test "Ctrl+Z in a field takes back the last measurement, or else just what's being typed" {
  tab = open_bare_room()
  press_on(tab, "Height to paper")
  enter(tab, "Height to paper", "310")
  tab.click("Choose Wall 2")
  enter(tab, "Wall's width", "350")
  tab.click("Choose Wall 3")
  tab.click("Wall's width")
  tab.press("ctrl+z")
  press_on(tab, css(".to-buy"))
  expect measurements(tab) == ["310", "300 cm", "400 cm"] and rolls_to_buy(tab) == "14"
  tab.click("Redo")
  tab.type("Wall's width", "123")
  tab.press("ctrl+z")
  expect tab.value("Wall's width") == "400"
  press_on(tab, css(".to-buy"))
  expect measurements(tab) == ["310", "350 cm", "400 cm"]
}

const fields: List<Text> = ["Name of the job", "Height to paper", "Wall's name", "Wall's width"]

// README.md's rules for the keys, in these four fields. Each job is what it holds for them.
data Model {
  jobs: List<List<Text>>,
  now: Size = 0,
  focus: Size = 0,
  typing: Text? = none,
  taken_back: Text? = none,
}

fn Model.enter(edit self) {
  @taken_back = none
  var job = copy @jobs[@now]
  job[@focus] = @typing.take() else return
  @now += 1
  @jobs.truncate(@now)
  @jobs.push(job)
}

fn Model.undo(edit self) {
  if @typing is none and @now > 0 { @now -= 1 }
  @taken_back = @typing.take()
}

fn Model.redo(edit self) {
  if @typing is none { @typing = @taken_back.take() }
  if @typing is none and @now + 1 < @jobs.size { @now += 1 }
}

fn kept(tab: BrowserTab) -> List<Text> {
  job = stored_job(tab)
  wall = job.room.walls[0]
  [job.name, job.units.number(job.room.height), wall.name, job.units.number(wall.width)]
}

test "whatever she types, enters and takes back, the keys act on her typing or else as the buttons do" {
  set_time_limit(120s)
  var rng = random.new(each(0..4))
  tab = open_with(examples.bare_room())
  tab.click("Room")
  var model = Model { jobs: [kept(tab)] }

  // Only Chromium has a history of typing, and this moves the test there.
  press_on(tab, fields[0])
  for step in 0..50 {
    match rng.below(8) {
      0 | 1 => {
        (model.typing, model.taken_back) = ("{301 + step}", none)
        tab.type(fields[model.focus], "{301 + step}")
      }
      2 => {
        model.enter()
        tab.press("enter")
      }
      3 | 4 => {
        model.enter()
        model.focus = (model.focus + 1 + rng.below(3)) % 4
        tab.click(fields[model.focus])
      }
      5 | 6 => {
        model.undo()
        tab.press("ctrl+z")
      }
      else => {
        model.redo()
        tab.press(if step % 2 == 0 { "ctrl+shift+z" } else { "ctrl+y" })
      }
    }

    var shown = copy model.jobs[model.now]
    expect kept(tab) == shown and tab.is_focused(fields[model.focus])
    if model.typing is some(text) { shown[model.focus] = text }
    expect fields.map(field => tab.value(field)) == shown
  }
}
