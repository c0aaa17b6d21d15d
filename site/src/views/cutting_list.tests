import test_tabs { BrowserTab, css, open_tab, role }
import ../orders { cut_lines_on, left_on }
import ../pages { enter, open_small_room, open_with, rolls_to_buy }
import ../rules/examples
import ../rules/helpers { read_length, reads_as, two_walls, uneven_job }
import ../rules/room { Opening, Wall }
import ../rules/scale { in_mm, mm }
import ../rules/units { Units }

with test_tabs

// A full strip is 240 + 10 cm, which is 50 short of five repeats. Its top edge is at 245 cm, and
// there's a motif at 210. With 60 cm set aside, a roll has 940 cm to give.
test "the small room's cutting list, worked out by hand" {
  tab = open_small_room()
  expect tab.texts(css(".to-buy")) == ["3 rolls to buy"]
  expect tab.texts(css(".summary dd")) == ["8", "0", "3.70 m"]
  expect tab.texts(css(".roll li")) == [
    "Strip 1 250 cm Motif 35 cm down.",
    "Strip 2 250 cm Skip 50 cm. Motif 35 cm down.",
    "Strip 3 250 cm Skip 50 cm. Motif 35 cm down.",
    "Strip 5 250 cm Motif 35 cm down.",
    "Strip 6 250 cm Skip 50 cm. Motif 35 cm down.",
    "Strip 7 250 cm Skip 50 cm. Motif 35 cm down.",
    "Strip 8 250 cm Motif 35 cm down.",
    "Strip 4 50 cm Skip 50 cm. Motif 35 cm down.",
  ]

  expect tab.texts(css(".spare"))
    == ["at least 90 cm left", "at least 90 cm left", "at least 590 cm left"]
  expect tab.attribute(css(".roll:nth-of-type(3) ol"), "start") == "7"
}

test "a roll's picture has each strip where it's cut" {
  tab = open_small_room()
  second = css(".roll:nth-of-type(1) rect:nth-of-type(2)")
  expect tab.attribute(second, "transform") == "translate(3950 250) rotate(-90)"
  expect (tab.attribute(second, "y"), tab.attribute(second, "height")) == ("-350", "2500")
}

test "the rolls to buy are the rolls listed, and each strip is listed once, as the strips slide" {
  tab = open_tab("/")
  for _ in 0..6 {
    tab.press_in("Starting strip", "shift+right")
    expect tab.texts(css(".to-buy strong")) == ["{tab.count(css(".roll"))}"]
    listed = tab.texts(css(".roll li b")).sorted()
    expect listed == tab.texts(css(".strip-number")).map(number => "Strip {number}").sorted()
  }
}

test "a roll that's too short for a strip is explained, and nothing is listed" {
  var job = two_walls(0)
  job.paper.length = 3000 * mm
  tab = open_with(job)
  expect tab.has_text(role(:alert), "takes a roll of 310 cm")
  expect tab.count(css(".to-buy")) == 0 and tab.count(css(".roll")) == 0
}

test "a skip of a single millimeter is listed" {
  // Three repeats are 250.2 cm, and the strips are a millimeter shorter than that.
  var job = two_walls(0)
  (job.paper.repeat, job.room.height) = (834 * mm, 2401 * mm)
  expect open_with(job).texts(css(".roll li"))[1]
    == "Strip 2 250.1 cm Skip 0.1 cm. Motif 11.7 cm down."
}

fn spare_of(tab: BrowserTab, roll: Int) -> Text {
  text = left_on(tab, roll)
  if text == "perhaps nothing left" { return "0 cm" }
  text.replace("at least ", "").replace(" left", "")
}

// The example room has many short skips. The others have every kind of match.
fn sample_job(index: Int) -> Job {
  if index == 0 { examples.sitting_room() } else { uneven_job(index) }
}

test "the printed cutting order has each figure of the plan that was proved" {
  set_time_limit(120s)
  job = Job { ..sample_job(each(0..10)), units: each(Units.metric, :imperial) }
  planned = Plan(job)
  cuts = planned.cuts else panic("these rolls are long enough")
  tab = open_with(job)
  tab.set_printing(true)
  expect tab.texts(css(".roll h3")) == List.filled_by(planned.rolls_to_buy, i => "Roll {i + 1}")

  var done = 0
  for roll in 1..=planned.rolls_to_buy {
    expect tab.attribute(css(".roll:nth-of-type({roll}) ol"), "start") == "{done + 1}"
    for line in cut_lines_on(tab, roll) {
      cut = cuts[done]
      expect (roll, line.strip) == (cut.roll, cut.strip.number)
      expect reads_as(line.length, cut.strip.length)
      expect (line.skip is none) == (cut.skip == 0) and reads_as(line.skip else "0 cm", cut.skip)
      expect (line.motif is none) == (job.paper.matching == :free)
      expect reads_as(line.motif else "0 cm", cut.strip.to_motif)
      done += 1
    }
  }

  expect done == cuts.size
}

// This has only the page and the roll's label to go by, as the decorator has.
test "cutting just as the page says keeps to the pattern, and leaves what it says" {
  set_time_limit(120s)
  job = sample_job(each(0..10))
  repeat = in_mm(job.paper.repeat)

  // In a half drop with an odd repeat, a figure may be on a half millimeter, and is rounded.
  rounding = in_mm(job.paper.stagger() % mm)
  tab = open_with(job)
  for roll in 1..=tab.count(css(".roll")) {
    lines = cut_lines_on(tab, roll)

    // At worst she unrolls a whole repeat to reach the place where the first strip starts.
    var unrolled = if lines[0].motif is none { 0.0 } else { repeat }
    first_motif = unrolled + read_length(lines[0].motif else "0 cm")
    for skips, line in lines {
      unrolled += read_length(line.skip else "0 cm")
      if line.motif is some(motif) {
        distance = unrolled + read_length(motif) - first_motif
        expect (distance - (distance / repeat).round() * repeat).abs() <= F64(skips + 1) * rounding
      }

      unrolled += read_length(line.length)
    }

    excess = unrolled + read_length(spare_of(tab, roll)) - in_mm(job.paper.length)
    expect 0.0 <= excess <= F64(lines.size) * rounding
  }
}

test "the note above the rolls gives the allowance, and says where to find the motif" {
  var job = two_walls(0)
  (job.paper.trim, job.paper.motif_place) = (65 * mm, :edge)
  note = css(`[aria-label="Cutting order"] > p`)
  expect open_with(job).has_text(note, "Each length includes 6.5 cm for trimming at both ends.")
  expect open_with(job).has_text(note, "the given distance below its top, on its left edge.")
  expect open_small_room().has_text(note, "the given distance below its top. A roll can begin")
}

const caveat = "Fewer rolls may be possible."

fn expect_eight_rolls(tab: BrowserTab) {
  expect tab.texts(css(".to-buy")) == ["8 rolls to buy"] and tab.count(css(".roll")) == 8
  expect tab.texts(css(".roll li b")).sorted() == List.filled_by(30, i => "Strip {i + 1}").sorted()
  expect not tab.has_text(css("body"), caveat)
}

test "the example takes eight rolls with a straight match of 70 cm, where the quick way takes nine" {
  tab = open_tab("/")
  tab.click("Paper")
  tab.type("Match", "Straight match")
  enter(tab, "Pattern repeat", "70")
  expect_eight_rolls(tab)
}

test "the example takes eight rolls with 260 cm to paper" {
  tab = open_tab("/")
  tab.click("Room")
  enter(tab, "Height to paper", "260")
  expect_eight_rolls(tab)
  tab.set_printing(true)
  expect tab.texts(css(".print-heading h2")) == ["Sitting room: buy 8 rolls"]
  expect not tab.has_text(css("body"), caveat)
}

test "twenty-four long bare walls take 303 rolls" {
  set_time_limit(120s)
  var job = examples.bare_room()
  job.room.walls = List.filled(24, Wall { name: "", width: 20_000 * mm })
  tab = open_with(job.with_motif(0, 10_000 * mm, 1600 * mm))
  expect tab.texts(css(".to-buy")) == ["303 rolls to buy"]
  expect tab.texts(css(".summary dd"))[0] == "907" and not tab.has_text(css("body"), caveat)
}

test "a job that's too large to settle says so, beside the count and in print" {
  var job = examples.bare_room()
  for index in 0..4 {
    window = Opening {
      kind: :window,
      left: 200 * mm,
      width: 2600 * mm,
      bottom: (900 + 70 * index) * mm,
      height: 500 * mm,
    }

    job.room.walls[index].openings = [window]
  }

  tab = open_with(job)
  expect tab.is_visible(css(".summary p", text: caveat))
  expect rolls_to_buy(tab) == "{cutting.rolls_used(cutting.plan_cuts(job.paper, Plan(job).strips))}"
  tab.set_printing(true)
  expect tab.is_visible(css(".print-heading p", text: caveat))
}
