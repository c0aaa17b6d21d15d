import ./examples { bare_room, sitting_room }
import ./helpers { keeping, random_job, whole_mm }
import ./job { Job }
import ./room { Wall, max_walls }
import ./scale { mm }

// Gives each Start's wall, counted from 1, and how many millimeters it is along that.
fn places(job: Job) -> List<(Int, Int)> {
  job.starts.map(start => (Int(start.spot.wall) + 1, whole_mm(start.spot.along)))
}

test "a Start stays while its wall is papered, and a run with none gets one on its widest wall" {
  expect places(keeping(sitting_room(), [3, 4, 6, 7])) == [(4, 340), (8, 1780)]
  expect places(sitting_room().with_only_wall_papered(3)) == [(4, 340)]
  expect places(sitting_room().with_only_wall_papered(1)) == [(2, 540)]
}

test "a Start that was dropped doesn't come back with its wall" {
  job = sitting_room().with_wall_papered(3, false).with_wall_papered(3, true)
  expect places(job) == [(8, 1780)]
}

test "of two widest walls, the lower-numbered gets the Start, even if it's on the right" {
  var job = bare_room()
  job.room.walls[3].width = 4000 * mm
  expect places(keeping(job, [0, 3])) == [(1, 2000)]
}

test "when runs merge, the oldest Start stays, even if it has been moved since" {
  job = keeping(bare_room(), [0, 2]).with_start(1, 7100 * mm)
  expect places(job) == [(1, 2000), (3, 100)]
  expect places(job.with_wall_papered(1, true)) == [(3, 100)]
  expect places(job.without_wall(1)) == [(2, 100)]
}

test "of two Starts that are the same age, the one that's now on the lower-numbered wall stays" {
  var job = bare_room().with_new_wall(4).with_wall_papered(0, false).with_wall_papered(2, false)
  expect places(job) == [(2, 1500), (4, 1500)]
  expect places(job.with_wall_papered(2, true)) == [(2, 1500)]

  // The second run now goes on round to Wall 1, and its Start is moved there.
  job = job.with_new_wall(1).with_wall_papered(0, true).with_start(1, 18_500 * mm)
  expect places(job) == [(3, 1500), (1, 500)]
  expect places(job.with_wall_papered(3, true)) == [(1, 500)]
}

test "a Start whose wall is removed from a run is dropped, and doesn't go to the corner" {
  expect places(bare_room().with_wall_papered(0, false).without_wall(2)) == [(2, 1500)]
  expect places(bare_room().without_wall(2)) == [(3, 0)]
}

test "a new wall is papered if the one before it is" {
  job = keeping(bare_room(), [1]).with_new_wall(2).with_new_wall(1)
  expect job.room.walls.map(wall => wall.is_papered) == [false, false, true, true, false, false]
}

test "only the last papered wall can't be done without" {
  expect [0, 1].map(wall => keeping(bare_room(), [1]).can_do_without(wall)) == [true, false]
  expect keeping(bare_room(), [1, 3]).can_do_without(1)
}

test "the seam is in its place again once every wall is papered" {
  var job = sitting_room().with_only_wall_papered(3)
  for wall in 0..8 { job = job.with_wall_papered(wall, true) }
  expect job == sitting_room()
}

// The slow model writes each Start on its wall, with the time at which it was made.
data Mark { along: Int, made: Int }
data Marked { width: Int, is_papered: Bool, mark: Mark? = none }

fn reachable_from(walls: [Marked], from: Int) -> List<Int> {
  var found = Set.of([from])
  for way in [1, walls.size - 1] {
    var at = from
    for _ in walls {
      at = (at + way) % walls.size
      if not walls[at].is_papered { break }
      found.add(at)
    }
  }

  found.keys().sorted()
}

fn apply_rules(edit walls: List<Marked>, now: Int) {
  for index in 0..walls.size {
    if not walls[index].is_papered {
      walls[index].mark = none
      continue
    }

    var oldest: Int? = none, oldest_made = now, widest: Int? = none, most = 0
    run = reachable_from(walls, index)
    for at in run {
      if walls[at].width > most { (widest, most) = (at, walls[at].width) }
      mark = walls[at].mark else continue
      if oldest is none or mark.made < oldest_made { (oldest, oldest_made) = (at, mark.made) }
    }

    for at in run {
      if oldest is none and widest == at { walls[at].mark = Mark { along: most / 2, made: now } }
      if oldest is not none and oldest != at { walls[at].mark = none }
    }
  }
}

type Deed = toggle(u8) | toggle_next | only(u8) | add(u8) | remove(u8) | move(u8, u8)

test "whatever she does to the walls, the Starts are those of a slow model" (
  seed: Int,
  deeds: List<Deed>,
) {
  var job = if seed % 2 == 0 { sitting_room() } else { random_job(seed) }
  var walls = job.room.walls.map(wall => Marked { width: wall.width, is_papered: true })
  walls[job.starts[0].spot.wall].mark = Mark { along: job.starts[0].spot.along, made: -1 }
  for now, deed in deeds {
    at = match deed {
      :toggle(n) | :only(n) | :add(n) | :remove(n) | :move(n, _) => Int(n) % walls.size
      :toggle_next => 3 * now % walls.size
    }

    is_last = walls[at].is_papered and walls.count(wall => wall.is_papered) == 1
    expect job.can_do_without(at) == not is_last
    match deed {
      :toggle(_) | :toggle_next if not is_last => {
        walls[at].is_papered = not walls[at].is_papered
        job = job.with_wall_papered(at, walls[at].is_papered)
      }
      :only(_) => {
        for i in 0..walls.size { walls[i].is_papered = i == at }
        job = job.with_only_wall_papered(at)
      }
      :add(_) if walls.size < max_walls => {
        walls.insert(at + 1, Marked { width: 2000 * mm, is_papered: walls[at].is_papered })
        job = job.with_new_wall(at + 1)
      }
      :remove(_) if not is_last => {
        was_whole = walls.all(wall => wall.is_papered)
        if walls.remove(at).mark is some(mark) and was_whole {
          next = at % walls.size
          walls[next].mark = Mark { ..mark, along: 0 }
        }

        job = job.without_wall(at)
      }
      :move(_, along) if walls[at].is_papered => {
        run = job.runs().find_where(it => it.has(at)) else panic("it's papered")
        mark = walls[job.starts[run].spot.wall].mark.take() else panic("the model has it too")
        walls[at].mark = Mark { ..mark, along }
        job.starts[run].spot = Spot { wall: at, along }
      }
      else => continue
    }

    apply_rules(edit walls, now)
    expect job.room.walls.map(it => it.is_papered) == walls.map(it => it.is_papered)
    expect job.starts.size == walls.count(wall => wall.mark is not none)
    for start in job.starts {
      expect walls[start.spot.wall].mark?.along == start.spot.along
    }
  }
}
