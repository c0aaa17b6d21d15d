// A job as it was saved when lengths were whole millimeters. Browsers and files still hold these,
// so none of the types here can change.
import json { Json }
import ./job_v2 { JobV2, RoomV2, WallV2 }
import ./look { Colorway, Design }
import ./paper { Match, MotifPlace, Paper }
import ./room { Corner, Opening, OpeningKind, Spot }
import ./scale { mm }
import ./units { Units }

type Extent = Int where 50 <= it <= 20_000
type Offset = Int where 0 <= it <= 20_000
type RoomHeight = Int where 300 <= it <= 6000
type RollWidth = Int where 200 <= it <= 1500
type RollLength = Int where 1000 <= it <= 100_000
type Repeat = Int where 20 <= it <= 3000
type Trim = Int where 0 <= it <= 300
type SliverWidth = Int where 0 <= it <= 300

data OpeningV1 { kind: OpeningKind, left: Offset, width: Extent, bottom: Offset, height: Extent }

data WallV1 { name: Text, width: Extent, corner: Corner = :inside, openings: List<OpeningV1> = [] }
  where openings.size <= 8

data RoomV1 { height: RoomHeight, walls: List<WallV1> } where 1 <= walls.size <= 24
data SpotV1 { wall: Size, along: Offset }

data PaperV1 {
  width: RollWidth,
  length: RollLength,
  repeat: Repeat,
  matching: Match,
  trim: Trim,
  motif_place: MotifPlace = :middle,
}

pub data JobV1 {
  name: Text,
  room: RoomV1,
  paper: PaperV1,
  motif: SpotV1,
  motif_height: Offset,
  seam: SpotV1,
  sliver_width: SliverWidth = 80,
  units: Units = :metric,
  design: Design = :pomegranate,
  colorway: Colorway = :forest,
} where motif.wall < room.walls.size and seam.wall < room.walls.size

pub OpeningV1 is Json
pub WallV1 is Json
pub RoomV1 is Json
pub SpotV1 is Json
pub PaperV1 is Json
pub JobV1 is Json

// Each length stays the millimeters that it is, whatever was typed to give it.
pub fn JobV1.in_ticks(self) -> JobV2 {
  JobV2 {
    name: @name,
    room: RoomV2 { height: @room.height * mm, walls: @room.walls.map(wall => wall.in_ticks()) },
    paper: @paper.in_ticks(),
    motif: Spot { wall: @motif.wall, along: @motif.along * mm },
    motif_height: @motif_height * mm,
    seam: Spot { wall: @seam.wall, along: @seam.along * mm },
    sliver_width: @sliver_width * mm,
    units: @units,
    design: @design,
    colorway: @colorway,
  }
}

fn WallV1.in_ticks(self) -> WallV2 {
  openings = @openings.map(opening => Opening {
    kind: opening.kind,
    left: opening.left * mm,
    width: opening.width * mm,
    bottom: opening.bottom * mm,
    height: opening.height * mm,
  })

  WallV2 { name: @name, width: @width * mm, corner: @corner, openings }
}

fn PaperV1.in_ticks(self) -> Paper {
  Paper {
    width: @width * mm,
    length: @length * mm,
    repeat: @repeat * mm,
    matching: @matching,
    trim: @trim * mm,
    motif_place: @motif_place,
  }
}
