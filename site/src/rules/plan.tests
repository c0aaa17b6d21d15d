import ./examples
import ./advice
import ./hanging
import ./helpers {
  in_hanging_order, keeping, partly_papered, random_job, two_walls, uneven_job, whole_mm,
}
import ./room { Spot, Wall }
import ./scale { mm }
import ./starts { Start }
import ./slivers

test "a small room, worked out by hand" {
  // There are eight columns. Only the one from 2500 to 3000 is wholly over the door.
  plan = Plan(two_walls(0))
  expect plan.strips.map(strip => (whole_mm(strip.column.from), whole_mm(strip.length))) == [
    (1000, 2500), (1500, 2500), (2000, 2500), (2500, 500),
    (3000, 2500), (3500, 2500), (500, 2500), (0, 2500),
  ]

  expect plan.rolls_to_buy == 3
}

test "a seam over the door has a short strip on each side" {
  // The run to the right has a join at 2500. The run to the left wraps round to one at 3200.
  plan = Plan(two_walls(0).with_seam(2800 * mm))
  expect plan.strips
      .filter(strip => strip.bottom == 2000 * mm)
      .map(s => (s.column.from, s.column.to))
    == [(3400 * mm, 3700 * mm), (0, 400 * mm)]
}

test "a roll that's too short gives a layout, but no cutting list" {
  var job = two_walls(0)
  job.paper.length = 3099 * mm
  expect Plan(job).cuts is none and Plan(job).strips.size == 8
  job.paper.length = 3100 * mm
  expect Plan(job).rolls_to_buy == 8
}

test "the examples can be cut" {
  expect Plan(examples.sitting_room()).cuts is not none
  expect Plan(examples.bare_room()).rolls_to_buy == 9
}

// This does what a decorator would do with the printed list. `first_motif` is how far down each
// real roll its first motif happens to be.
test "following the list works, wherever in the pattern the rolls begin" (
  seed: Int,
  first_motif: u16,
) {
  job = each(random_job(seed), partly_papered(random_job(seed), seed))
  plan = Plan(each(job, in_hanging_order(job)))
  paper = plan.job.paper
  var roll = 0, unrolled = 0
  for cut in plan.cuts else panic("these rolls are long enough") {
    if cut.roll != roll {
      (roll, unrolled) = (roll + 1, 0)
      while (Int(first_motif) * mm - unrolled - cut.strip.to_motif) % paper.period() != 0 {
        unrolled += 1
      }
    }

    unrolled += cut.skip
    motif_on_wall = cut.strip.top + paper.trim - (Int(first_motif) * mm - unrolled)
    is_shifted = paper.matching == :half_drop and cut.strip.column.step % 2 != 0
    wanted = plan.job.motif_height - if is_shifted { paper.repeat / 2 } else { 0 }
    expect paper.matching == :free or (motif_on_wall - wanted) % paper.repeat == 0
    unrolled += cut.strip.length
    expect unrolled <= paper.length
  }

  expect plan.rolls_to_buy == roll
}

// Cuts the strips by their numbers with one roll open, and unrolls a repeat at a time to find each
// one's place in the pattern. Gives each strip's number, roll and skip.
fn cut_by_hand(paper: Paper, hung: [Strip]) -> List<(Int, Int, Int)> {
  is_free = paper.matching == :free
  var cuts = List<(Int, Int, Int)>(), roll = 0, unrolled = 0, motif = 0
  for number in 1..=hung.size {
    strip = hung.first_where(it => it.number == number) else panic("each number has a strip")
    while not is_free and motif - strip.to_motif < unrolled { motif += paper.repeat }
    skip = if is_free { 0 } else { motif - strip.to_motif - unrolled }
    if roll > 0 and unrolled + skip + strip.length <= paper.length {
      cuts.push((number, roll, skip))
      unrolled += skip + strip.length
    } else {
      roll += 1
      cuts.push((number, roll, 0))
      set_aside = if is_free { 0 } else { paper.repeat }
      (unrolled, motif) = (set_aside + strip.length, set_aside + strip.to_motif)
    }
  }

  cuts
}

test "in hanging order, the same strips are cut as she'd cut them with one roll open" (seed: Int) {
  job = each(random_job(seed), uneven_job(seed), partly_papered(uneven_job(seed), seed))
  (unticked, ticked) = (Plan(job), Plan(in_hanging_order(job)))
  expect ticked.strips == unticked.strips and ticked.columns == unticked.columns
  cuts = ticked.cuts else panic("these rolls are long enough")
  expect cuts.map(cut => (cut.strip.number, cut.roll, cut.skip))
    == cut_by_hand(job.paper, unticked.strips)
}

// This reads the walls as they were entered, and shares no arithmetic with the planner.
test "each point of bare wall is under just one strip" (seed: Int) {
  plan = Plan(random_job(seed))
  room = plan.job.room
  var x = plan.job.from_origin(0, 0)
  for wall in room.walls {
    for along in (25 * mm)..wall.width by 50 * mm {
      from_seam = (x + along) % room.perimeter()
      here = plan.strips.filter(strip => strip.column.from <= from_seam < strip.column.to)
      for y in (50 * mm)..room.height by 250 * mm {
        is_opening = wall.openings.any(opening => {
          opening.left <= along < opening.left + opening.width
            and opening.bottom <= y < opening.bottom + opening.height
        })

        layers = here.count(strip => strip.bottom <= y < strip.top)
        expect layers == 1 or (layers == 0 and is_opening)
      }
    }

    x += wall.width
  }
}

test "no strip is hung where one opening takes up its whole width" (seed: Int) {
  plan = Plan(each(random_job(seed), uneven_job(seed), partly_papered(random_job(seed), seed)))
  var start = 0
  for wall in plan.job.room.walls {
    for opening in wall.openings.filter(it => plan.job.room.has_space_for(wall, it)) {
      within = plan.strips.filter(it => {
        left = plan.job.from_origin(it.column.run, start + opening.left)
        [left, left - plan.job.room.perimeter()].any(
          at => at <= it.column.from and it.column.to <= at + opening.width
        )
      })

      expect within.all(
        it => it.top <= opening.bottom or opening.bottom + opening.height <= it.bottom
      )
    }

    start += wall.width
  }
}

test "two alcoves each start at their own motif, and their numbers carry on" {
  plan = Plan(keeping(examples.sitting_room(), [1, 5]).with_start(1, 6660 * mm))
  expect plan.strips.map(it => (it.number, it.column.run, whole_mm(it.column.from)))
    == [(1, 0, 275), (2, 0, 805), (3, 0, 0), (4, 1, 0), (5, 1, 465), (6, 1, 995)]
}

test "a split motif at a run's right end starts with the strip to the left of it" {
  var job = keeping(two_walls(0), [0]).with_start(0, 2000 * mm)
  job.paper.motif_place = :edge
  expect Plan(job).strips.map(it => whole_mm(it.column.from)) == [1500, 1000, 500, 0]
}

// A run's strips are those of a ring that has just its walls, with the seam at its left end.
test "each run is papered as if she had faked a ring of it" (seed: Int) {
  job = partly_papered(each(random_job(seed), uneven_job(seed)), seed)
  if job.room.is_all_papered() { return }
  hung = Plan(job).strips
  expect hung.map(it => it.column.run).is_sorted()
  for i, run in job.runs() {
    (indexes, motif) = (run.walls(job.room), job.starts[i].spot)
    wall = indexes.find(motif.wall) else panic("the Start is in its run")

    // In a ring, the right end would be the left one.
    if motif.wall == run.last and motif.along >= job.room.walls[run.last].width { continue }
    ring = Job {
      ..job,
      room: Room { ..job.room, walls: indexes.map(index => job.room.walls[index]) },
      starts: [Start { spot: Spot { ..motif, wall } }],
      seam: Spot { wall: 0, along: 0 },
    }

    expect hung.filter(it => it.column.run == i).map(it => Strip { ..it, number: 0 })
      == Plan(ring).strips
        .map(it => Strip { ..it, number: 0, column: Column { ..it.column, run: i } })
  }
}

test "measuring the walls that are left out again changes no strip and no roll" (
  seed: Int,
  other: Wall,
) {
  job = partly_papered(each(random_job(seed), uneven_job(seed)), seed)
  var changed = copy job
  for edit wall in changed.room.walls {
    if not wall.is_papered { (wall.width, wall.openings) = (other.width, other.openings) }
  }

  (before, after) = (Plan(job), Plan(changed))
  expect after.strips == before.strips and after.cuts == before.cuts
  expect hanging.steps(after, []) == hanging.steps(before, [])
}

// The same room, measured from its second wall.
fn turned(job: Job) -> Job {
  (walls, motif) = (job.room.walls, job.starts[0].spot)
  Job {
    ..job,
    room: Room { ..job.room, walls: walls[1..] + walls[..1] },
    starts: [Start { spot: Spot { ..motif, wall: (motif.wall - 1).floor_mod(walls.size) } }],
    seam: Spot { ..job.seam, wall: (job.seam.wall - 1).floor_mod(walls.size) },
  }
}

test "it doesn't matter which wall she measures first" (seed: Int) {
  job = each(random_job(seed), uneven_job(seed))
  other = turned(job)
  expect Plan(other).cuts == Plan(job).cuts
  expect slivers.find_slivers(other)
      .map(it => (other.from_origin(0, it.left(other)), it.width))
      .sorted()
    == slivers.find_slivers(job).map(it => (job.from_origin(0, it.left(job)), it.width)).sorted()
  expect advice.seam_showing(other) == advice.seam_showing(job)
  expect advice.hideouts(other.room).map(it => it.showing)
    == advice.hideouts(job.room).map(it => it.showing)
}

test "the mismatch that's reported is the one between the strips at the seam" (seed: Int) {
  job = each(random_job(seed), uneven_job(seed))
  (paper, columns) = (job.paper, Plan(job).columns)
  (first, last) = (columns[0], columns[columns.size - 1])

  // The last column's pattern is carried on past the seam, to its width that's nearest the first's.
  gap = first.edge + job.room.perimeter() - last.edge
  widths =
    [1, 0, -1].min_by(count => (gap - count * paper.width).abs()) else panic("there are three")
  is_level = (first.motif_height == last.motif_height) == (widths % 2 == 0)
  miss = layout.mismatch(paper, job.room.perimeter())
  expect miss.sideways
    == if paper.matching == :free { 0 } else { (gap - widths * paper.width).abs() }
  expect miss.vertical
    == if paper.matching == :half_drop and not is_level { paper.repeat / 2 } else { 0 }
}
