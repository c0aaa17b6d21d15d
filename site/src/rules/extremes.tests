// A saved job is opened again at each visit, so one that made the page panic would go on doing so.
// Making the Plan is proved not to. These try the rest of what the page works out.
import ./advice
import ./cutting_order
import ./examples
import ./floor
import ./hanging
import ./helpers
import ./job { Job }
import ./moves { Handle }
import ./paper { Paper }
import ./plan { Plan }
import ./room { Offset, Opening, Room, Spot, Wall }
import ./scale { mm }
import ./starts { Start }
import ./slivers
import ./unrolled

fn work_out(job: Job) {
  (planned, found) = (Plan(job), slivers.find_slivers(job))
  listed = if planned.cuts is none { 0 } else { planned.strips.size }
  expect hanging.steps(planned, found).size == listed
  expect cutting_order.rolls(planned).sum(roll => roll.cuts.size) == listed
  expect unrolled.place_strips(planned).size >= planned.strips.size
  expect advice.hideouts(job.room).all(it => 0 <= it.showing <= job.room.height)
  expect 0 <= advice.seam_showing(job) <= job.room.height
  expect floor.gap(job.room) <= job.room.perimeter()
  for i, run in job.runs() {
    expect (advice.focuses(job, i) + [advice.nearest_focus(job, i)]).all(
      it => run.left(job.room) <= it.position < run.right(job.room)
    )
    if advice.best_slide(job, i) is some(slide) { expect slide.slivers < found.size }
    for handle in Handle.all {
      expect moves.moved(job, i, handle, -1_000_000 * mm, 1_000_000 * mm, 50 * mm).room == job.room
    }
  }
}

test "any job that a file can hold is worked out" (
  room: Room,
  paper: Paper,
  motif: Spot,
  seam: Spot,
  motif_height: Offset,
  is_cut_in_hanging_order: Bool,
) {
  set_time_limit(120s)
  start = Start { spot: Spot { ..motif, wall: motif.wall % room.walls.size } }
  var papered = copy room
  is_whole = each(true, false)
  for index in 0..room.walls.size {
    if is_whole or index == start.spot.wall { papered.walls[index].is_papered = true }
  }

  work_out(Job {
    name: "",
    room: papered,
    paper,
    starts: starts.settle(papered, [start]),
    motif_height,
    seam: Spot { ..seam, wall: seam.wall % room.walls.size },
    is_cut_in_hanging_order,
  })
}

test "the largest room is worked out, in the narrowest paper" {
  set_time_limit(120s)
  openings = List.filled_by(room.max_openings, i => {
    Opening {
      kind: :window,
      left: (2500 * i + 30) * mm,
      width: 2400 * mm,
      bottom: 900 * mm,
      height: 1200 * mm,
    }
  })

  var job = examples.bare_room()
  job.room.walls = List.filled(room.max_walls, Wall { name: "", width: 20_000 * mm, openings })
  (job.room.height, job.paper.width) = (6000 * mm, 200 * mm)
  alternate = helpers.keeping(job, List.filled_by(12, i => 2 * i))
  work_out(each(job, alternate, helpers.in_hanging_order(alternate)))
}

test "a room that's all doorway needs no paper" {
  door = Opening { kind: :door, left: 0, width: 50 * mm, bottom: 0, height: 300 * mm }
  corner = Spot { wall: 0, along: 0 }
  job = Job {
    ..examples.bare_room(),
    room: Room { height: 300 * mm, walls: [Wall { name: "", width: 50 * mm, openings: [door] }] },
    starts: [Start { spot: corner }],
    seam: corner,
  }

  work_out(each(job, helpers.in_hanging_order(job)))
  expect Plan(job).rolls_to_buy == 0 and slivers.find_slivers(job).is_empty()
}
