import random
import ./helpers { partly_papered, random_job, reads_as, two_walls, uneven_job }
import ./room { Opening, OpeningKind }
import ./scale { mm }

fn job_for(seed: Int, is_on_grid: Bool, is_whole: Bool) -> Job {
  var job = if is_on_grid { random_job(seed) } else { uneven_job(seed) }
  for index in 0..job.room.walls.size { job.room.walls[index].name = "{index}" }
  if is_whole { job } else { partly_papered(job, seed) }
}

fn read_distance(text: Str) -> Int {
  (helpers.read_length(text).to_int() else panic("it's a real number")) * mm
}

// A roll whose width is an odd number of millimeters has its joins on half ones, and those are
// shown rounded up. Any other's are exact.
fn rounding(job: Job) -> Int { job.paper.motif_inset() % mm }

// Reads a place such as "49 cm along 2" as a distance round the room.
fn read_place(job: Job, text: Str) -> Int {
  (length, some(name)) = text.cut_text(" along ") else panic("“{text}” has no wall")
  wall = name.cut(',').0.to_int() else panic("the walls are named by their numbers")
  along = read_distance(length)
  expect 0 <= along < job.room.walls[wall].width + rounding(job)
  job.room.walls[..wall].sum(before => before.width) + along
}

// Gives what comes between each `before` in the text and the `after` that follows it.
fn figures(text: Str, before: Str, after: Str) -> List<Text> {
  text.split_text(before).list()[1..].filter_map(rest => {
    (figure, some(_)) = rest.cut_text(after) else return none
    Text(figure)
  })
}

test "each strip is hung once, from its own roll, at its own length and place" (
  seed: Int,
  is_on_grid: Bool,
) {
  job = job_for(seed, is_on_grid, each(true, false))
  planned = Plan(job)
  order = steps(planned, [])
  expect order.map(step => step.strip) == planned.strips.map(strip => strip.number)
  for cut in planned.cuts else panic("these rolls are long enough") {
    step = order[cut.strip.number - 1]
    expect step.roll == cut.roll and reads_as(step.length, cut.strip.length)
    column = cut.strip.column
    error = if column.from == 0 { 0 } else { rounding(job) }
    expect job.from_origin(column.run, read_place(job, step.place) - error) == column.from
  }
}

// Adds openings that go from the floor to the ceiling, some of them in two parts that don't line
// up.
fn with_archways(take job: Job, seed: Int) -> Job {
  var rng = random.new(seed)
  height = job.room.height
  for edit wall in job.room.walls {
    (left, width) = (50 * rng.below(20) * mm, (50 + 50 * rng.below(20)) * mm)
    lower = if rng.below(2) == 0 { height } else { 1000 * mm }
    wall.openings.push(Opening { kind: :door, left, width, bottom: 0, height: lower })
    if lower < height {
      upper = Opening { kind: :window, left, width, bottom: lower, height: height - lower }
      wall.openings.push(Opening { ..upper, left: left + 50 * rng.below(3) * mm })
    }
  }

  job
}

// Whether there's wall at this position and height, going by her measurements alone.
fn is_on_wall(job: Job, position: Int, up: Int) -> Bool {
  spot = job.room.spot_at(position)
  wall = job.room.walls[spot.wall]
  not wall.openings.any(opening => {
    job.room.has_space_for(wall, opening)
      and opening.left <= spot.along < opening.left + opening.width
      and opening.bottom <= up < opening.bottom + opening.height
  })
}

// Looks at both sides of the join, at every millimeter of the way up.
fn touch(job: Job, left: Strip, right: Strip) -> Bool {
  if left.column.to != right.column.from { return false }
  join = job.origin(left.column.run) + left.column.to
  for up in max(left.bottom, right.bottom)..min(left.top, right.top) by mm {
    if is_on_wall(job, join - 1, up) and is_on_wall(job, join, up) { return true }
  }

  false
}

test "a strip goes against one that's already up and touches it, or else to a plumb line" (
  seed: Int,
  is_on_grid: Bool,
) {
  plain = job_for(seed, is_on_grid, each(true, false))
  job = each(plain, with_archways(plain, seed))
  planned = Plan(job)
  for i, step in steps(planned, []) {
    strip = planned.strips[i]

    // Two strips that meet at the seam aren't counted, since distances start again there.
    can_follow = planned.strips[..i].filter_map(other => {
      if other.column.run != strip.column.run { return none }
      if touch(job, other, strip) { return "right of strip {other.number}" }
      if touch(job, strip, other) { "left of strip {other.number}" } else { none }
    })

    if can_follow.is_empty() {
      expect reads_as(
        figures(step.how, "plumb line, with ", " overlapping")[0],
        planned.job.paper.trim,
      )
    } else {
      expect can_follow.has(figures(step.how, "Hang to the ", ".")[0])
    }
  }
}

test "what's trimmed off at the seam or a run's end leaves just the width that the wall needs" (
  seed: Int,
  is_on_grid: Bool,
) {
  planned = Plan(job_for(seed, is_on_grid, each(true, false)))
  (end, edge) = if planned.job.room.is_all_papered() {
    ("the finishing seam", "the finishing seam")
  } else {
    ("the corner", "at the corner")
  }

  for i, step in steps(planned, []) {
    column = planned.strips[i].column
    for (side, excess, is_at_end) in [
      ("left", column.from - column.edge, column.from == 0),
      (
        "right",
        column.edge + planned.job.paper.width - column.to,
        column.to == planned.job.width_of(column.run),
      ),
    ] {
      trimmed = figures(step.how, "Trim ", " off its {side} side at {end}.")
      expect trimmed.size == (if excess > 0 { 1 } else { 0 })
        and trimmed.all(it => reads_as(it, excess))
      expect step.how.contains("Its {side} edge is {edge}.") == (is_at_end and excess == 0)
    }
  }
}

test "each corner and each opening that a strip meets is mentioned" (seed: Int, is_on_grid: Bool) {
  job = job_for(seed, is_on_grid, each(true, false))
  planned = Plan(job)
  for i, step in steps(planned, []) {
    strip = planned.strips[i]
    var corners = List<(Int, Str)>(), trims = List<Text>(), start = 0
    for wall in job.room.walls {
      corner = job.from_origin(strip.column.run, start + wall.width)
      if strip.column.from < corner < strip.column.to {
        corners.push((corner - strip.column.edge, wall.corner.name))
      }

      for opening in wall.openings {
        left = job.from_origin(strip.column.run, start + opening.left)
        laps = [left, left - job.room.perimeter()]
        is_met = job.room.has_space_for(wall, opening)
          and laps.any(at => at < strip.column.to and strip.column.from < at + opening.width)
          and opening.bottom < strip.top
          and strip.bottom < opening.bottom + opening.height
        if is_met { trims.push(opening.kind.name) }
      }

      start += wall.width
    }

    expect figures(step.how, "It turns an ", " from its left edge")
      == corners.sorted().map(((at, corner)) => "{corner} corner {job.units.show(at)}")
    expect Set.of(figures(step.how, "Trim round the ", ".")) == Set.of(trims)
  }
}

// This has only the strip's own row to go by, as the decorator has.
test "a strip that's placed as its row says has its motif and its corners where they belong" (
  seed: Int,
  is_on_grid: Bool,
) {
  job = job_for(seed, is_on_grid, each(true, false))
  planned = Plan(job)
  for i, step in steps(planned, []) {
    is_trimmed = step.place.ends_with(", once trimmed")
    trimmed = figures(step.how, "Trim ", " off its left side").sum(read_distance) - rounding(job)
    given = read_place(job, step.place) - if is_trimmed { 0 } else { rounding(job) }
    roll_edge = if is_trimmed { given - trimmed } else { given }
    expect job.from_origin(planned.strips[i].column.run, roll_edge)
      == planned.strips[i].column.edge.floor_mod(job.room.perimeter())

    for note in step.how.split_text(". ") {
      distance = figures(note, " corner ", " from its left edge").first() else continue
      edge = if note.contains("before trimming") { roll_edge } else { given }
      expect job.room.spot_at(edge + read_distance(distance) - rounding(job)).along == 0
    }
  }
}

test "a strip is flagged just when a sliver is part of it" (seed: Int, is_on_grid: Bool) {
  job = job_for(seed, is_on_grid, each(true, false))
  (planned, found) = (Plan(job), slivers.find_slivers(job))
  order = steps(planned, found)
  for i, strip in planned.strips {
    expect order[i].has_sliver == found.any(sliver => {
      strip.column.from <= job.from_origin(strip.column.run, sliver.left(job)) < strip.column.to
        and max(strip.bottom, sliver.obstacle.bottom) < min(strip.top, sliver.obstacle.top)
    })
  }
}

test "a short strip says which opening it goes above or below" {
  kind = each(OpeningKind.door, :window, :fireplace)
  var job = two_walls(0)

  // It takes up the whole of the starting column, from 1000 to 1500.
  job.room.walls[0].openings.push(Opening {
    kind,
    left: 1000 * mm,
    width: 500 * mm,
    bottom: 900 * mm,
    height: 1000 * mm,
  })

  expect steps(Plan(job), [])[..2].map(step => figures(step.how, "It goes ", "."))
    == [["above the {kind.name}"], ["below the {kind.name}"]]
}
