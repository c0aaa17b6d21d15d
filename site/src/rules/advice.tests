import ./examples
import ./helpers { random_job, two_walls, uneven_job, whole_mm }

test "the motif can be centered on a fireplace, a window or its own wall" {
  expect focuses(examples.sitting_room()).map(focus => (focus.name, whole_mm(focus.position)))
    == [("the fireplace", 5420), ("the window", 9240), ("Chimney breast", 5420)]
}

test "the motif is judged against the opening below it, unless it's centered on the wall" {
  expect nearest_focus(two_walls(0)).name == "A"
  expect nearest_focus(two_walls(0).with_motif(0, 2400 * mm, 0)).name == "the door"
  expect nearest_focus(two_walls(0).with_motif(0, 2850 * mm, 0)).name == "B"
}

test "the shortest hideout comes first, and an outside corner isn't one" {
  var room = two_walls(0).room
  room.walls[0].corner = :outside
  expect hideouts(room)
      .map(hideout => (hideout.name, whole_mm(hideout.position), whole_mm(hideout.showing)))
    == [("Over the door", 2750, 400), ("Corner of B and A", 0, 2400)]
}

test "a seam that runs up from the side of a door is short too" {
  expect [2299, 2300, 3200].map(at => whole_mm(seam_showing(two_walls(0).with_seam(at * mm))))
    == [2400, 400, 400]
}

test "a door that's tight in the corner shortens the seam there, even on the last wall" {
  var job = two_walls(0)
  job.room.walls[1].openings[0].left = 800 * mm
  expect seam_showing(job) == 400 * mm
  expect hideouts(job.room).map(hideout => (hideout.name, whole_mm(hideout.showing)))
    == [("Over the door", 400), ("Corner of B and A", 400), ("Corner of A and B", 2400)]
}

test "a slide clears the slivers with a step to spare, and doesn't rely on a perfect corner" {
  // Sliding 30 to the left would put the joins exactly in the corners.
  expect best_slide(two_walls(30)) == Slide { right: 55 * mm, slivers: 0 }
  expect best_slide(two_walls(100)) is none
}

test "a slide leaves the slivers that it says, which are fewer than before" (seed: u8) {
  job = random_job(seed)
  if best_slide(job) is some(slide) {
    expect slivers.find_slivers(slid(job, slide.right)).size == slide.slivers
    expect slide.slivers < slivers.find_slivers(job).size
  }
}

test "a slide is offered if any would do with half a centimeter to spare, and none is better" (
  seed: u8,
) {
  job = uneven_job(seed)
  reach = job.paper.width / (10 * mm)
  tried = List.filled_by(
    2 * reach + 1,
    i => (worst_near(job, 5 * mm * (i - reach)), 5 * mm * (i - reach).abs()),
  )
  best = tried.min() else panic("some were tried")
  match best_slide(job) {
    some(slide) => expect (worst_near(job, slide.right), slide.right.abs()) == best
    none => expect best.0 >= slivers.find_slivers(job).size
  }
}

fn worst_near(job: Job, right: Int) -> Int {
  counts = [-5, 0, 5].map(error => slivers.find_slivers(slid(job, right + error * mm)).size)
  counts.max() else panic("there are three")
}
