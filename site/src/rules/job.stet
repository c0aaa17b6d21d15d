// All that the decorator has measured and chosen. Everything else is worked out from this.
import json { Json }
import ./job_v1 { JobV1 }
import ./look { Colorway, Design }
import ./measured
import ./paper { Paper }
import ./room { Limits, Offset, Room, Spot, Wall, leeway, max_walls }
import ./scale { mm }
import ./units { Units }

pub const sliver_widths = Limits { least: 0, most: 300 * mm }

pub type SliverWidth = Int where sliver_widths.least <= it <= sliver_widths.most + leeway

pub data Job {
  name: Text,
  room: Room,
  paper: Paper,
  // Where the starting strip has the center of its main motif.
  motif: Spot,
  motif_height: Offset,
  // The finishing seam, where the pattern doesn't have to match.
  seam: Spot,
  // A piece of paper that's narrower than this is awkward to hang.
  sliver_width: SliverWidth = 80 * mm,
  units: Units = :metric,
  design: Design = :pomegranate,
  colorway: Colorway = :forest,
} where motif.wall < room.walls.size and seam.wall < room.walls.size

pub Job is Json {
  is_saved = true
  version = 2
  fn upgrade(take old: JobV1) -> Job { old.in_ticks() }
}

pub fn Job.motif_position(self) -> Int { @room.position_of(@motif) }
pub fn Job.seam_position(self) -> Int { @room.position_of(@seam) }

// A motif that's above the ceiling, because the ceiling was lowered, is at the ceiling.
pub fn Job.motif_level(self) -> Int { min(@motif_height, @room.height) }

// How far a position is to the right of the finishing seam.
pub fn Job.from_seam(self, position: Int) -> Int {
  (position - @seam_position()).floor_mod(@room.perimeter())
}

pub fn Job.with_motif(self, position: Int, height: Int) -> Job {
  claim measured.way_to_spot(@room, result.motif) == position.floor_mod(@room.perimeter())
  claim if 0 <= height <= @room.height { result.motif_height == height }
  claim result == Job { ..self, motif: result.motif, motif_height: result.motif_height }

  Job { ..self, motif: @room.spot_at(position), motif_height: height.clamp(0, @room.height) }
}

pub fn Job.with_seam(self, position: Int) -> Job {
  claim measured.way_to_spot(@room, result.seam) == position.floor_mod(@room.perimeter())
  claim result == Job { ..self, seam: result.seam }

  Job { ..self, seam: @room.spot_at(position) }
}

// Gives a place such as "49 cm along Chimney breast".
pub fn Job.describe(self, position: Int) -> Text {
  spot = @room.spot_at(position)
  "{@units.show(spot.along)} along {@room.name_of(spot.wall)}"
}

// Adds a wall at this place in the ring. The motif and the seam stay on their own walls.
pub fn Job.with_new_wall(self, index: Size) -> Job {
  require index <= @room.walls.size < max_walls

  var room = copy @room
  room.walls.insert(index, Wall { name: "", width: 2000 * mm })
  Job { ..self, room, motif: @motif.after_adding(index), seam: @seam.after_adding(index) }
}

pub fn Job.without_wall(self, index: Size) -> Job {
  require index < @room.walls.size and @room.walls.size > 1

  var room = copy @room
  _ = room.walls.remove(index)
  Job {
    ..self,
    room,
    motif: @motif.after_removing(index, room),
    seam: @seam.after_removing(index, room),
  }
}
