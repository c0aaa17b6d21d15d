// Each run has one Start, which is where its starting strip has the center of the main motif.
import json { Json }
import ./room { Room, Spot }
import ./runs { Run, runs_of }

// `elders` is how many of the job's other Starts are older than this one.
pub data Start { spot: Spot, elders: Size = 0 }

pub Start is Json

// They're in the same order as the runs.
pub fn has_one_for_each_run(room: Room, starts: [Start]) -> Bool {
  runs = runs_of(room)
  if starts.is_empty() or starts.size != runs.size { return false }
  for i, start in starts {
    if start.spot.wall >= room.walls.size or not runs[i].has(start.spot.wall) { return false }
  }

  true
}

// Gives each run the oldest of the `earlier` Starts that are on its walls, or else a new one.
// Those that are new are all the same age.
pub fn settle(room: Room, earlier: [Start]) -> List<Start> {
  runs = runs_of(room)
  oldest = runs.map(run => {
    earlier.filter(it => run.has(it.spot.wall)).min_by(it => (it.elders, it.spot.wall))
  })

  kept = oldest.filter_map(start => start)
  List.filled_by(runs.size, i => match oldest[i] {
    some(start) => Start { ..start, elders: kept.count(other => other.elders < start.elders) }
    none => Start { spot: middle_of_widest(room, runs[i]), elders: kept.size }
  })
}

fn middle_of_widest(room: Room, run: Run) -> Spot {
  wall = run.walls(room).min_by(it => (-room.walls[it].width, it)) else panic("a run has a wall")
  Spot { wall, along: room.walls[wall].width / 2 }
}
