import ./columns { columns_for }
import ./examples
import ./helpers { keeping, partly_papered, random_job, two_walls, uneven_job, whole_mm }

test "the motif can be centered on a fireplace, a window or its own wall" {
  expect focuses(examples.sitting_room(), 0).map(focus => (focus.name, whole_mm(focus.position)))
    == [("the fireplace", 5420), ("the window", 9240), ("Chimney breast", 5420)]
}

test "the motif is judged against the opening below it, unless it's centered on the wall" {
  expect nearest_focus(two_walls(0), 0).name == "A"
  expect nearest_focus(two_walls(0).with_motif(0, 2400 * mm, 0), 0).name == "the door"
  expect nearest_focus(two_walls(0).with_motif(0, 2850 * mm, 0), 0).name == "B"
}

test "the shortest hideout comes first, and an outside corner isn't one" {
  var room = two_walls(0).room
  room.walls[0].corner = :outside
  expect hideouts(room)
      .map(hideout => (hideout.name, whole_mm(hideout.position), whole_mm(hideout.showing)))
    == [("Over the door", 2750, 400), ("Corner of B and A", 0, 2400)]
}

test "a seam that runs up from the side of a door is short too" {
  expect [2299, 2300, 3200].map(at => whole_mm(seam_showing(two_walls(0).with_seam(at * mm))))
    == [2400, 400, 400]
}

test "a door that's tight in the corner shortens the seam there, even on the last wall" {
  var job = two_walls(0)
  job.room.walls[1].openings[0].left = 800 * mm
  expect seam_showing(job) == 400 * mm
  expect hideouts(job.room).map(hideout => (hideout.name, whole_mm(hideout.showing)))
    == [("Over the door", 400), ("Corner of B and A", 400), ("Corner of A and B", 2400)]
}

test "a slide clears the slivers with a step to spare, and doesn't rely on a perfect corner" {
  // Sliding 30 to the left would put the joins exactly in the corners.
  expect best_slide(two_walls(30), 0) == Slide { right: 55 * mm, slivers: 0 }
  expect best_slide(two_walls(100), 0) is none
}

test "a slide leaves the slivers that it says, which are fewer than before" (seed: u8) {
  job = random_job(seed)
  if best_slide(job, 0) is some(slide) {
    expect slivers.find_slivers(slid(job, 0, slide.right)).size == slide.slivers
    expect slide.slivers < slivers.find_slivers(job).size
  }
}

test "a slide is offered if any would do with half a centimeter to spare, and none is better" (
  seed: u8,
) {
  job = uneven_job(seed)
  reach = job.paper.width / (10 * mm)
  tried = List.filled_by(
    2 * reach + 1,
    i => (worst_near(job, 5 * mm * (i - reach)), 5 * mm * (i - reach).abs()),
  )
  best = tried.min() else panic("some were tried")
  match best_slide(job, 0) {
    some(slide) => expect (worst_near(job, slide.right), slide.right.abs()) == best
    none => expect best.0 >= slivers.find_slivers(job).size
  }
}

fn worst_near(job: Job, right: Int) -> Int {
  counts = [-5, 0, 5].map(error => slivers.find_slivers(slid(job, 0, right + error * mm)).size)
  counts.max() else panic("there are three")
}

test "a run only offers what's on its own walls" {
  job = keeping(examples.sitting_room(), [0, 3, 6, 7])
  expect focuses(job, 0).map(focus => focus.name) == ["the fireplace", "Chimney breast"]
  expect focuses(job, 1).map(focus => focus.name) == ["the window", "Sofa wall"]

  // This is on Door wall, which is the last of its run.
  expect nearest_focus(job.with_start(1, 15_000 * mm), 1)
    == Focus { name: "the door", position: 15_080 * mm }
}

test "a motif at a run's end isn't judged against a door just round the corner" {
  var job = keeping(two_walls(0), [0]).with_start(0, 2000 * mm)
  job.room.walls[1].openings[0].left = 0
  expect nearest_focus(job, 0).name == "A"
}

test "a slide that would go past a run's end gives way to a longer one the other way" {
  // On this wall of 2.2 m, no piece is under 30 cm if the first join is from 30 to 40 cm along.
  var job = Job { ..keeping(two_walls(0), [0]), sliver_width: 300 * mm }
  (job.room.walls[0].width, job.paper.motif_place) = (2200 * mm, :edge)
  expect best_slide(job.with_start(0, 1010 * mm), 0) == Slide { right: -115 * mm, slivers: 0 }
  expect best_slide(job.with_start(0, 10 * mm), 0) == Slide { right: 295 * mm, slivers: 0 }
}

test "a run's slide stays within it, leaves the slivers that it says, and moves no other run" (
  seed: u8,
) {
  job = partly_papered(uneven_job(seed), seed)
  if job.room.is_all_papered() { return }
  for i, run in job.runs() {
    slide = best_slide(job, i) else continue
    wanted = job.motif_position(i) + slide.right
    expect run.left(job.room) < wanted < run.right(job.room)
    (before, after) = (slivers.find_slivers(job), slivers.find_slivers(slid(job, i, slide.right)))
    expect after.count(it => it.column.run == i) == slide.slivers and after.size < before.size
    expect after.filter(it => it.column.run != i) == before.filter(it => it.column.run != i)
  }
}

test "centering a join puts a strip's edge on that middle, unless the seam is in the way" (
  seed: Int,
) {
  job = each(uneven_job(seed), partly_papered(uneven_job(seed), seed))
  for run in 0..job.starts.size {
    for focus in focuses(job, run) {
      joined = job.with_start(run, motif_for_join(job, run, focus) else continue)
      expect focus_of_join(joined, run) is some(said) and is_at(said.position, focus.position)
      if is_join_cut_off(joined, run) {
        expect job.room.is_all_papered()
      } else {
        at = job.from_origin(run, focus.position)
        expect columns_for(joined, run).any(column => column.edge == at)
      }
    }
  }
}
