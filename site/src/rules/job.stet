// All that the decorator has measured and chosen. Everything else is worked out from this.
import json { Json }
import ./job_v3 { JobV3 }
import ./look { Colorway, Design }
import ./measured
import ./paper { Paper }
import ./room { Limits, Offset, Room, Spot, Wall, leeway, max_walls }
import ./runs { Run, runs_of }
import ./scale { mm }
import ./starts { Start, has_one_for_each_run, settle }
import ./units { Units }

pub const sliver_widths = Limits { least: 0, most: 300 * mm }

pub type SliverWidth = Int where sliver_widths.least <= it <= sliver_widths.most + leeway

pub data Job {
  name: Text,
  room: Room,
  paper: Paper,
  // There's one for each run, and a run is known by its place in this list.
  starts: List<Start>,
  motif_height: Offset,
  // The finishing seam, where the pattern doesn't have to match. It's unused, but keeps its place,
  // while any wall is left out.
  seam: Spot,
  // A piece of paper that's narrower than this is awkward to hang.
  sliver_width: SliverWidth = 80 * mm,
  units: Units = :metric,
  design: Design = :pomegranate,
  colorway: Colorway = :forest,
  // She keeps one roll open at a time, even if that takes more of them.
  is_cut_in_hanging_order: Bool = false,
} where has_one_for_each_run(room, starts) and seam.wall < room.walls.size

pub Job is Json {
  is_saved = true
  version = 4
  fn upgrade(take old: JobV3) -> Job { old.in_ticks() }
}

pub fn Job.runs(self) -> List<Run> {
  claim measured.are_runs(@room, result) and result.size == @starts.size
  claim every i, run in result {
    @starts[i].spot.wall < @room.walls.size and measured.is_in_run(run, @starts[i].spot.wall)
  }

  runs_of(@room)
}

pub fn Job.motif_position(self, run: Size) -> Int {
  @runs()[run].position_of(@room, @starts[run].spot)
}

// At the corner between two of a run's walls, it's on the one to the right.
pub fn Job.motif_spot(self, run: Size) -> Spot { @runs()[run].spot_at(@room, @motif_position(run)) }

pub fn Job.seam_position(self) -> Int { @room.position_of(@seam) }

// A motif that's above the ceiling, because the ceiling was lowered, is at the ceiling.
pub fn Job.motif_level(self) -> Int { min(@motif_height, @room.height) }

// The position that a run's strips are measured from. That's its left end, or else the seam.
pub fn Job.origin(self, run: Size) -> Int {
  require run < @starts.size
  claim 0 <= result < @room.perimeter() and result == measured.way_to_left_end(self, @runs()[run])

  if @room.is_all_papered() { @seam_position() } else { @runs()[run].left(@room) }
}

// How far a position is to the right of that.
pub fn Job.from_origin(self, run: Size, position: Int) -> Int {
  (position - @origin(run)).floor_mod(@room.perimeter())
}

pub fn Job.width_of(self, run: Size) -> Int {
  require run < @starts.size
  claim 0 < result <= @room.perimeter() and result == measured.run_width(@room, @runs()[run])

  @runs()[run].width(@room)
}

// How far a run's motif is from its origin.
pub fn Job.motif_distance(self, run: Size) -> Int {
  require run < @starts.size
  claim 0 <= result <= @width_of(run)
  claim result == measured.way_to_motif(self, @runs()[run], @starts[run].spot)

  @from_origin(run, @motif_position(run))
}

pub fn Job.with_start(self, run: Size, position: Int) -> Job {
  require run < @starts.size
  claim has_moved_start(self, result, run, position)
  claim result == Job { ..self, starts: result.starts }

  var starts = copy @starts
  starts[run].spot = @runs()[run].spot_at(@room, position)
  Job { ..self, starts }
}

pub fn Job.with_motif(self, run: Size, position: Int, height: Int) -> Job {
  require run < @starts.size
  claim has_moved_start(self, result, run, position)
  claim if 0 <= height <= @room.height { result.motif_height == height }
  claim result == Job { ..self, starts: result.starts, motif_height: result.motif_height }

  Job { ..@with_start(run, position), motif_height: height.clamp(0, @room.height) }
}

// This run's Start is at the position, or has stopped at the run's end. No other has changed.
spec fn has_moved_start(before: Job, after: Job, run: Size, position: Int) -> Bool {
  (room, walls) = (before.room, before.runs()[run])
  left = measured.way_round(room, walls.first, 0)
  stop = if measured.is_all_papered(room) {
    position
  } else {
    max(left, min(position, left + measured.run_width(room, walls)))
  }

  after.starts.size == before.starts.size
    and (every i, start in before.starts { i == run or after.starts[i] == start })
    and after.starts[run].spot.wall < room.walls.size
    and measured.way_to_spot(room, after.starts[run].spot)
      == stop.floor_mod(measured.whole_way_round(room))
}

pub fn Job.with_seam(self, position: Int) -> Job {
  claim measured.way_to_spot(@room, result.seam) == position.floor_mod(@room.perimeter())
  claim result == Job { ..self, seam: result.seam }

  Job { ..self, seam: @room.spot_at(position) }
}

// Gives a place such as "49 cm along Chimney breast".
pub fn Job.describe(self, spot: Spot) -> Text {
  "{@units.show(spot.along)} along {@room.name_of(spot.wall)}"
}

// At least one wall stays papered, so the only one that is can't be left out or removed.
pub fn Job.can_do_without(self, index: Size) -> Bool {
  @room.walls.count(wall => wall.is_papered) > if @room.walls[index].is_papered { 1 } else { 0 }
}

pub fn Job.with_wall_papered(self, index: Size, is_papered: Bool) -> Job {
  require index < @room.walls.size and (is_papered or @can_do_without(index))

  var room = copy @room
  room.walls[index].is_papered = is_papered
  Job { ..self, room, starts: settle(room, @starts) }
}

pub fn Job.with_only_wall_papered(self, index: Size) -> Job {
  require index < @room.walls.size

  var room = copy @room
  for i in 0..room.walls.size { room.walls[i].is_papered = i == index }
  Job { ..self, room, starts: settle(room, @starts) }
}

// Adds a wall at this place in the ring. The Starts and the seam stay on their own walls.
pub fn Job.with_new_wall(self, index: Size) -> Job {
  require index <= @room.walls.size < max_walls

  var room = copy @room
  before = @room.walls[(index - 1).floor_mod(@room.walls.size)]
  room.walls.insert(index, Wall { name: "", width: 2000 * mm, is_papered: before.is_papered })
  moved = @starts.map(start => Start { ..start, spot: start.spot.after_adding(index) })
  Job { ..self, room, starts: settle(room, moved), seam: @seam.after_adding(index) }
}

// A Start on that wall is dropped, unless every wall is papered. Then it goes to the corner.
pub fn Job.without_wall(self, index: Size) -> Job {
  require index < @room.walls.size and @can_do_without(index)

  var room = copy @room
  _ = room.walls.remove(index)
  moved = @starts
    .filter(start => start.spot.wall != index or @room.is_all_papered())
    .map(start => Start { ..start, spot: start.spot.after_removing(index, room) })
  Job { ..self, room, starts: settle(room, moved), seam: @seam.after_removing(index, room) }
}
