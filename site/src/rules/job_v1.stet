// A job as it was saved when lengths were whole millimeters. Browsers and files still hold these,
// so none of the types here can change.
//
// An old job is brought up to date one version at a time: JobV1, JobV2, JobV3 and then Job. Each
// file turns its version into the next, and the next names it as what to upgrade from, so they
// import each other. Version 2 saved spots, openings and paper just as version 3 did, so it has no
// types of its own for those. That's why `in_hairs` makes a SpotV3, an OpeningV3 and a PaperV3.
import json { Json }
import ./job_v2 { JobV2, RoomV2, WallV2 }
import ./job_v3 { OpeningV3, PaperV3, SpotV3 }
import ./look { Colorway, Design }
import ./paper { Match, MotifPlace }
import ./room { Corner, OpeningKind }
import ./units { Units }

// The next two versions kept lengths in hairs (job_v3.stet).
const hairs_in_mm = 160

type Extent = Int where 50 <= it <= 20_000
type Offset = Int where 0 <= it <= 20_000
type RoomHeight = Int where 300 <= it <= 6000
type RollWidth = Int where 200 <= it <= 1500
type RollLength = Int where 1000 <= it <= 100_000
type Repeat = Int where 20 <= it <= 3000
type Trim = Int where 0 <= it <= 300
type SliverWidth = Int where 0 <= it <= 300

data OpeningV1 { kind: OpeningKind, left: Offset, width: Extent, bottom: Offset, height: Extent }

data WallV1 { name: Text, width: Extent, corner: Corner = :inside, openings: List<OpeningV1> = [] }
  where openings.size <= 8

data RoomV1 { height: RoomHeight, walls: List<WallV1> } where 1 <= walls.size <= 24
data SpotV1 { wall: Size, along: Offset }

data PaperV1 {
  width: RollWidth,
  length: RollLength,
  repeat: Repeat,
  matching: Match,
  trim: Trim,
  motif_place: MotifPlace = :middle,
}

pub data JobV1 {
  name: Text,
  room: RoomV1,
  paper: PaperV1,
  motif: SpotV1,
  motif_height: Offset,
  seam: SpotV1,
  sliver_width: SliverWidth = 80,
  units: Units = :metric,
  design: Design = :pomegranate,
  colorway: Colorway = :forest,
} where motif.wall < room.walls.size and seam.wall < room.walls.size

pub OpeningV1 is Json
pub WallV1 is Json
pub RoomV1 is Json
pub SpotV1 is Json
pub PaperV1 is Json
pub JobV1 is Json

// Each length stays the millimeters that it is, whatever was typed to give it.
pub fn JobV1.in_hairs(self) -> JobV2 {
  JobV2 {
    name: @name,
    room: RoomV2 {
      height: @room.height * hairs_in_mm,
      walls: @room.walls.map(wall => wall.in_hairs()),
    },
    paper: @paper.in_hairs(),
    motif: SpotV3 { wall: @motif.wall, along: @motif.along * hairs_in_mm },
    motif_height: @motif_height * hairs_in_mm,
    seam: SpotV3 { wall: @seam.wall, along: @seam.along * hairs_in_mm },
    sliver_width: @sliver_width * hairs_in_mm,
    units: @units,
    design: @design,
    colorway: @colorway,
  }
}

fn WallV1.in_hairs(self) -> WallV2 {
  openings = @openings.map(opening => OpeningV3 {
    kind: opening.kind,
    left: opening.left * hairs_in_mm,
    width: opening.width * hairs_in_mm,
    bottom: opening.bottom * hairs_in_mm,
    height: opening.height * hairs_in_mm,
  })

  WallV2 { name: @name, width: @width * hairs_in_mm, corner: @corner, openings }
}

fn PaperV1.in_hairs(self) -> PaperV3 {
  PaperV3 {
    width: @width * hairs_in_mm,
    length: @length * hairs_in_mm,
    repeat: @repeat * hairs_in_mm,
    matching: @matching,
    trim: @trim * hairs_in_mm,
    motif_place: @motif_place,
  }
}
