// Small jobs for the tests of the rules.
import random
import ./job { Job }
import ./measure { Dimension, Measure }
import ./paper { Match, MotifPlace, Paper }
import ./room { Corner, Opening, OpeningKind, Room, Spot, Wall }
import ./scale { in_mm, mm }
import ./starts { Start }

// Two walls of 2 m and 1.7 m, with the seam in the corner at 0. The joins are at the multiples of
// 500 mm, plus `slide` mm. The second wall has a door from 2300 to 3200.
pub fn two_walls(slide: Int) -> Job {
  door = Opening { kind: :door, left: 300 * mm, width: 900 * mm, bottom: 0, height: 2000 * mm }
  Job {
    name: "",
    room: Room {
      height: 2400 * mm,
      walls: [
        Wall { name: "A", width: 2000 * mm },
        Wall { name: "B", width: 1700 * mm, openings: [door] },
      ],
    },
    paper: Paper {
      width: 500 * mm,
      length: 10_000 * mm,
      repeat: 600 * mm,
      matching: :straight,
      trim: 50 * mm,
    },
    starts: [Start { spot: Spot { wall: 0, along: (1250 + slide) * mm } }],
    motif_height: 1500 * mm,
    seam: Spot { wall: 0, along: 0 },
  }
}

// A room of a likely size, whose openings may overlap or stick out. Its lengths are on a coarse
// grid, so that joins, corners and frames often fall in the very same place.
pub fn random_job(seed: Int) -> Job {
  var rng = random.new(seed), walls = List<Wall>()
  for _ in 0..=rng.below(5) {
    openings = List.filled_by(rng.below(3), _ => Opening {
      kind: OpeningKind.all[rng.below(3)],
      left: 50 * rng.below(20) * mm,
      width: (50 + 50 * rng.below(30)) * mm,
      bottom: 500 * rng.below(3) * mm,
      height: (500 + 500 * rng.below(4)) * mm,
    })

    corner = Corner.all[rng.below(2)]
    walls.push(Wall { name: "", width: (50 + 50 * rng.below(60)) * mm, corner, openings })
  }

  room = Room { height: (2000 + 100 * rng.below(10)) * mm, walls }
  paper = Paper {
    width: (400 + 100 * rng.below(4)) * mm,
    length: (5000 + rng.below(6000)) * mm,
    repeat: (20 + rng.below(900)) * mm,
    matching: Match.all[rng.below(3)],
    trim: rng.below(100) * mm,
    motif_place: MotifPlace.all[rng.below(2)],
  }

  Job {
    name: "",
    room,
    paper,
    starts: [Start { spot: room.spot_at(50 * rng.below(400) * mm) }],
    motif_height: rng.below(2000) * mm,
    seam: room.spot_at(50 * rng.below(400) * mm),
  }
}

// The same room with its lengths taken off the grid, so that an error of a millimeter shows.
pub fn uneven_job(seed: Int) -> Job {
  var rng = random.new(seed), job = random_job(seed)
  for edit wall in job.room.walls {
    wall.width += rng.below(50) * mm
    for edit opening in wall.openings {
      opening.left += rng.below(50) * mm
      opening.width += rng.below(50) * mm
      opening.height += rng.below(50) * mm
      if opening.bottom > 0 { opening.bottom += rng.below(50) * mm }
    }
  }

  job.paper.width += rng.below(50) * mm
  job.starts[0].spot.along += rng.below(50) * mm
  job.seam.along += rng.below(50) * mm
  job
}

// Leaves out every wall but these, one at a time from the first.
pub fn keeping(take job: Job, walls: [Int]) -> Job {
  for index in 0..job.room.walls.size {
    if not walls.has(index) { job = job.with_wall_papered(index, false) }
  }

  job
}

// Leaves out about a third of the walls, and puts each Start anywhere in its run, or at an end.
pub fn partly_papered(take job: Job, seed: Int) -> Job {
  var rng = random.new(seed ^ 0x5eed)
  count = job.room.walls.size
  for _ in 0..=count / 3 {
    index = rng.below(count)
    if job.can_do_without(index) { job = job.with_wall_papered(index, false) }
  }

  for i, run in job.runs() {
    steps = rng.below(run.width(job.room) / (50 * mm) + 20) - 10
    job = job.with_start(i, run.left(job.room) + 50 * steps * mm)
  }

  job
}

pub fn all_measures(job: Job) -> List<Measure> {
  var all: List<Measure> = [
    :room_height, :roll_width, :roll_length, :trim, :repeat, :motif_height, :sliver_width,
  ]

  for index, wall in job.room.walls {
    all.push(:wall_width(index))
    for at in 0..wall.openings.size {
      for dimension in Dimension.all { all.push(:opening(index, at, dimension)) }
    }
  }

  for run in 0..job.starts.size { all.push(:motif_along(run)) }
  all
}

pub fn in_hanging_order(job: Job) -> Job { Job { ..job, is_cut_in_hanging_order: true } }

// For comparing a list of lengths with figures that were worked out by hand.
pub fn whole_mm(length: Int) -> Int {
  if length % mm == 0 { length / mm } else { panic("{in_mm(length)} mm isn't whole") }
}

// Reads a length such as "53.5 cm" or "20 1/2 in" in millimeters, without the page's own reader.
pub fn read_length(text: Str) -> F64 {
  if text.strip_suffix(" cm") is some(number) { return (read_number(number) * 10.0).round() }
  inches = text.strip_suffix(" in") else panic("“{text}” has no unit")
  inches.words().list().sum(read_number) * 25.4
}

fn read_number(text: Str) -> F64 {
  if text.cut('/') is (above, some(below)) { return read_number(above) / read_number(below) }
  text.to_float() else panic("“{text}” isn't a number")
}

// Centimeters have to be exact, and inches within half a sixteenth, which is just under 0.8 mm.
pub fn reads_as(text: Str, length: Int) -> Bool { (read_length(text) - in_mm(length)).abs() < 0.8 }
