// A job as it was saved when every wall was papered. Browsers and files still hold these, so none
// of the types here can change. Only its walls and its one motif differ from version 3, so it uses
// that one's types for the rest. job_v1.stet tells how the versions lead to each other.
import json { Json }
import ./job_v1 { JobV1 }
import ./job_v3 {
  Extent, JobV3, Offset, OpeningV3, PaperV3, RoomHeight, RoomV3, SliverWidth, SpotV3, StartV3,
  WallV3,
}
import ./look { Colorway, Design }
import ./room { Corner }
import ./units { Units }

pub data WallV2 {
  name: Text,
  width: Extent,
  corner: Corner = :inside,
  openings: List<OpeningV3> = [],
} where openings.size <= 8

pub data RoomV2 { height: RoomHeight, walls: List<WallV2> } where 1 <= walls.size <= 24

pub data JobV2 {
  name: Text,
  room: RoomV2,
  paper: PaperV3,
  motif: SpotV3,
  motif_height: Offset,
  seam: SpotV3,
  sliver_width: SliverWidth = 12_800,
  units: Units = :metric,
  design: Design = :pomegranate,
  colorway: Colorway = :forest,
} where motif.wall < room.walls.size and seam.wall < room.walls.size

pub WallV2 is Json
pub RoomV2 is Json

pub JobV2 is Json {
  version = 2
  fn upgrade(take old: JobV1) -> JobV2 { old.in_hairs() }
}

pub fn JobV2.all_papered(self) -> JobV3 {
  walls = @room.walls.map(wall => WallV3 {
    name: wall.name,
    width: wall.width,
    corner: wall.corner,
    openings: wall.openings,
    is_papered: true,
  })

  JobV3 {
    name: @name,
    room: RoomV3 { height: @room.height, walls },
    paper: @paper,
    starts: [StartV3 { spot: @motif }],
    motif_height: @motif_height,
    seam: @seam,
    sliver_width: @sliver_width,
    units: @units,
    design: @design,
    colorway: @colorway,
  }
}
