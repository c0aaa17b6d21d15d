// A job as it was saved when every wall was papered. Browsers and files still hold these, so none
// of the types here can change.
import json { Json }
import ./job { Job, SliverWidth }
import ./job_v1 { JobV1 }
import ./look { Colorway, Design }
import ./paper { Paper }
import ./room { Corner, Extent, Offset, Opening, Room, RoomHeight, Spot, Wall }
import ./scale { mm }
import ./starts { Start }
import ./units { Units }

pub data WallV2 {
  name: Text,
  width: Extent,
  corner: Corner = :inside,
  openings: List<Opening> = [],
} where openings.size <= 8

pub data RoomV2 { height: RoomHeight, walls: List<WallV2> } where 1 <= walls.size <= 24

pub data JobV2 {
  name: Text,
  room: RoomV2,
  paper: Paper,
  motif: Spot,
  motif_height: Offset,
  seam: Spot,
  sliver_width: SliverWidth = 80 * mm,
  units: Units = :metric,
  design: Design = :pomegranate,
  colorway: Colorway = :forest,
} where motif.wall < room.walls.size and seam.wall < room.walls.size

pub WallV2 is Json
pub RoomV2 is Json

pub JobV2 is Json {
  version = 2
  fn upgrade(take old: JobV1) -> JobV2 { old.in_ticks() }
}

pub fn JobV2.all_papered(self) -> Job {
  walls = @room.walls.map(wall => Wall {
    name: wall.name,
    width: wall.width,
    corner: wall.corner,
    openings: wall.openings,
    is_papered: true,
  })

  Job {
    name: @name,
    room: Room { height: @room.height, walls },
    paper: @paper,
    starts: [Start { spot: @motif }],
    motif_height: @motif_height,
    seam: @seam,
    sliver_width: @sliver_width,
    units: @units,
    design: @design,
    colorway: @colorway,
  }
}
