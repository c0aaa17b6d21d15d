import random
import test_tabs { css, open_tab, role }
import ../pages { open_small_room, open_with, seam_of, start_of }
import ../rules/examples
import ../rules/helpers { keeping, two_walls }
import ../rules/room { Opening, OpeningKind }
import ../rules/scale { mm }
import ../rules/slivers

with test_tabs

test "centering the motif on the fireplace clears the example's slivers" {
  tab = open_tab("/")
  expect tab.has_text(css("#motif-status"), "It's 36 cm left of the middle of the fireplace.")
  expect tab.count(css(".slivers li")) > 0
  tab.click("Center on the fireplace")
  expect tab.has_text(css("#motif-status"), "It's centered on the fireplace.")
  expect start_of(tab) == "70 cm along Chimney breast"
  expect tab.count(css(".slivers li")) == 0 and tab.count(css(".sliver")) == 0
}

test "the seam is hidden over the door, where less of it shows" {
  tab = open_small_room()

  // 370 cm is 20 more than seven widths.
  expect tab.texts(css("#seam-status"))
    == ["The pattern misses by 20 cm sideways. The seam is 240 cm long here."]
  expect tab.texts(css(".hideout small")) == ["40 cm", "240 cm", "240 cm"]
  tab.click("Over the door")
  expect seam_of(tab) == "75 cm along B" and tab.has_text(css("#seam-status"), "is 40 cm long")
}

test "the close-up shows the last motif of the run, and then the first" {
  tab = open_small_room()

  // They're at 3750 and at 250, and both are 900 below the ceiling.
  expect tab.attribute(css(".seam-report rect:nth-of-type(1)"), "transform") == "translate(50 900)"
  expect tab.attribute(css(".seam-report rect:nth-of-type(2)"), "transform") == "translate(250 900)"
}

test "slivers are listed and marked, and the suggested slide clears them" {
  tab = open_with(two_walls(30))
  expect tab.texts(css(".slivers li"))
    == ["3 cm by the inside corner at the left of A", "3 cm by the inside corner at the left of B"]

  expect tab.count(css(".sliver")) == 2
  expect tab.attribute(css(`.sliver[x="2000"]`), "width") == "30"
  tab.click("Slide 5.5 cm right to leave none")
  expect start_of(tab) == "133.5 cm along A" and tab.count(css(".sliver")) == 0
}

test "what counts as a sliver can be changed" {
  tab = open_with(two_walls(250))
  expect tab.texts(css(".slivers li"))
    == ["5 cm to the left of the door on B", "5 cm to the right of the door on B"]
  tab.type("Too narrow under", "5")
  tab.press("enter")
  expect tab.count(css(".slivers li")) == 0
}

test "a length that won't do is explained, and the last good one is kept" {
  tab = open_small_room()
  tab.type("Up the wall", "241")
  tab.press("enter")
  expect tab.texts(role(:alert)) == ["“241” won't do. Enter 0 to 240 cm."]
  expect tab.value("Up the wall") == "150" and tab.is_disabled("Undo")
  tab.press_in("Starting strip", "up")
  expect tab.value("Up the wall") == "151" and tab.count(role(:alert)) == 0
}

// 1440 cm is 9 more than 27 widths, and an odd number of widths leaves a half drop out of step.
test "the example misses both ways" {
  expect open_tab("/").has_text(css("#seam-status"), "by 9 cm sideways and 32 cm in height.")
}

// The window on the right was entered first.
fn two_windows() -> Job {
  var job = examples.bare_room()
  window = Opening {
    kind: :window,
    left: 2400 * mm,
    width: 1000 * mm,
    bottom: 800 * mm,
    height: 1200 * mm,
  }

  job.room.walls[0].openings = [window, Opening { ..window, left: 600 * mm }]
  job
}

test "two windows on one wall are numbered from the left, until one is removed" {
  tab = open_with(two_windows())
  tab.click("Center on window 1 on Wall 1")
  expect start_of(tab) == "110 cm along Wall 1"
  expect tab.has_text(css("#motif-status"), "It's centered on window 1 on Wall 1.")
  tab.click("Over window 2 on Wall 1")
  expect seam_of(tab) == "290 cm along Wall 1"
  tab.click("Measure Wall 1")
  tab.click(css(`[aria-label="Opening 1"] button`))
  tab.click("Motif & seam")
  expect tab.is_visible("Center on the window") and tab.is_visible("Over the window")
}

test "a sliver says which of two windows it's beside, on the screen and in print" {
  // There are joins at 2360 and 3420.
  tab = open_with(two_windows().with_motif(0, 2625 * mm, 1600 * mm))
  beside_second = "4 cm to the left of window 2 on Wall 1"
  expect tab.texts(css(".slivers li")).has(beside_second)
  tab.set_printing(true)
  expect tab.has_text(css(".print-heading"), beside_second)
}

// There are few places for an opening, so that edges often tie. The widest don't always fit.
fn crowded_job(seed: Int) -> Job {
  var rng = random.new(seed), job = examples.bare_room()
  for edit wall in job.room.walls {
    wall.openings = List.filled_by(rng.below(5), _ => Opening {
      kind: OpeningKind.all[rng.below(3)],
      left: (200 + 700 * rng.below(3)) * mm,
      width: (600 + 700 * rng.below(3)) * mm,
      bottom: 1200 * rng.below(2) * mm,
      height: 1000 * mm,
    })
  }

  Job { ..job, sliver_width: 300 * mm }
}

// An opening with what it should be called on a button, and in the list of slivers.
data Named { kind: OpeningKind, left: Int, right: Int, bottom: Int, name: Text, full_name: Text }

fn name_openings(job: Job) -> List<Named> {
  var named = List<Named>()
  for index, wall in job.room.walls {
    for kind in OpeningKind.all {
      alike = wall.openings.filter(it => it.kind == kind and job.room.has_space_for(wall, it))
      is_only = job.room.holes().count(it => it.kind == kind) == 1
      for i, opening in alike.sorted_by(it => (it.left, it.bottom)) {
        left = job.room.start_of(index) + opening.left
        which = if alike.size > 1 { "{kind.name} {i + 1}" } else { "the {kind.name}" }
        full_name = "{which} on Wall {index + 1}"
        name = if is_only { which } else { full_name }
        (right, bottom) = (left + opening.width, opening.bottom)
        named.push(Named { kind, left, right, bottom, name, full_name })
      }
    }
  }

  named
}

test "each opening has a name of its own, which is used wherever it's mentioned" (seed: Int) {
  job = crowded_job(seed)
  named = name_openings(job)
  expect Set.of(named.map(it => it.name)).size == named.size

  focuses = advice.focuses(job, 0).filter(it => not it.name.starts_with("Wall"))
  expect focuses.map(it => (it.name, it.position)).sorted()
    == named.filter(it => it.kind != :door).map(it => (it.name, (it.left + it.right) / 2)).sorted()

  hideouts = advice.hideouts(job.room).filter(it => it.name.starts_with("Over"))
  expect hideouts.map(it => (it.name, it.position)).sorted()
    == named
      .filter(it => it.kind != :fireplace)
      .map(it => ("Over {it.name}", (it.left + it.right) / 2))
      .sorted()

  for opening in named {
    middle = (opening.left + opening.right) / 2
    expect advice.nearest_focus(job.with_motif(0, middle, 0), 0).position == middle
    aim = advice.nearest_focus(job.with_motif(0, opening.left, 0), 0)
    expect aim.name.starts_with("Wall")
      or named.any(it => (it.name, (it.left + it.right) / 2) == (aim.name, aim.position))
  }

  for sliver in slivers.find_slivers(job).filter(it => it.obstacle.cause is :frame(_)) {
    line = sliver.obstacle
    expect named.any(it => {
      describe_sliver(job, sliver).ends_with(" of {it.full_name}")
        and it.bottom == line.bottom
        and line.position == if line.side == :left { it.left } else { it.right }
    })
  }
}

test "of two windows one above the other, the motif is said to be on the one it's centered on" {
  var job = examples.bare_room()
  lower = Opening { kind: :window, left: 600 * mm, width: 1400 * mm, bottom: 0, height: 900 * mm }
  job.room.walls[0].openings = [Opening { ..lower, width: 1000 * mm, bottom: 1200 * mm }, lower]
  tab = open_with(job)
  for (name, place) in [("window 1", "130 cm"), ("window 2", "110 cm")] {
    tab.click("Center on {name} on Wall 1")
    expect start_of(tab) == "{place} along Wall 1"
    expect tab.has_text(css("#motif-status"), "It's centered on {name} on Wall 1.")
  }
}

test "each run has its own sentence, buttons, slivers and slide, which leave the others alone" {
  tab = open_with(keeping(examples.sitting_room(), [0, 3, 7]))
  (breast, sofa) =
    ("Starting strip for Chimney breast", "Starting strip for Sofa wall and Door wall")
  expect tab.texts(css(".motif-status"))
    == ["It's 36 cm left of the middle of the fireplace.", "It's centered on Sofa wall."]
  expect tab.texts(css("#seam-status")) == [no_seam] and tab.count(css(".hideout")) == 0
  expect tab.texts(css(`[aria-label="Chimney breast"] li`))
    == ["7.5 cm by the outside corner at the left of Chimney breast"]
  expect tab.count(css(`[aria-label="Sofa wall and Door wall"] li`)) == 3

  tab.click(css(`[aria-label="Sofa wall and Door wall"] .slivers + button`))
  expect tab.attribute(breast, "aria-valuetext") == "34 cm along Chimney breast"
  expect tab.attribute(sofa, "aria-valuetext") == "184 cm along Sofa wall"
  expect tab.count(css(".slivers li")) == 1
  tab.click("Center on the fireplace")
  expect tab.texts(css(".motif-status"))
    == ["It's centered on the fireplace.", "It's 6 cm right of the middle of Sofa wall."]

  // The height is shared.
  tab.press_in(sofa, "shift+up")
  tab.press_in(breast, "up")
  expect tab.value("Up the wall") == "171"
}

test "a join can be centered where the motif is in the middle of the roll, and not otherwise" {
  tab = open_with(two_walls(100))
  tab.click("Center a join on A")
  expect start_of(tab) == "125 cm along A"
  expect tab.has_text(css("#motif-status"), "A join is centered on A.")
  expect tab.attribute("Center a join on A", "aria-pressed") == "true"
  expect tab.attribute("Center on A", "aria-pressed") == "false"
  tab.click("Paper")
  tab.type("The main motif is", "Split along the roll's edges")
  tab.click("Motif & seam")
  expect tab.is_visible("Center on A") and not tab.is_visible("Center a join on A")
  expect tab.has_text(css("#motif-status"), "It's 25 cm right of the middle of A.")
}

test "a join isn't offered if the motif would be past the run's end, but may be right at it" {
  var job = keeping(two_walls(0), [0])
  job.room.walls[0].width = 499 * mm
  expect not open_with(job).is_visible("Center a join on A")
  job.room.walls[0].width = 500 * mm
  tab = open_with(job.with_start(0, 0))
  tab.click("Center a join on A")
  expect start_of(tab) == "50 cm along A"
  expect tab.has_text(css("#motif-status"), "A join is centered on A.")
}

test "a join is centered on a narrow wall, though that puts the motif on the next" {
  tab = open_with(examples.sitting_room().with_start(0, 4400 * mm))
  tab.click("Center a join on Left return")
  expect start_of(tab) == "9.5 cm along Chimney breast"
  expect tab.has_text(css("#motif-status"), "A join is centered on Left return.")
}

test "the page says both, if the motif is centered on one thing and a join on another" {
  var job = two_walls(0)
  job.room.walls[0].openings.push(Opening {
    kind: :window,
    left: 1000 * mm,
    width: 500 * mm,
    bottom: 0,
    height: 900 * mm,
  })

  expect describe_motif(job, 0) == "It's centered on the window. A join is centered on A."
}

test "a join isn't said to be centered if the seam comes between it and the motif" {
  expect [1000, 1100, 1250, 1251].map(at => describe_motif(two_walls(0).with_seam(at * mm), 0)) == [
    "A join is centered on A.",
    "A join would be centered on A, but the finishing seam is in the way.",
    "A join would be centered on A, but the finishing seam is in the way.",
    "A join is centered on A.",
  ]
}
