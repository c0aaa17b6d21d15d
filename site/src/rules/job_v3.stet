// A job as it was saved when lengths were in hairs, of 1/160 mm. Browsers and files still hold
// these, so none of the types here can change. Version 2 uses most of them too, and job_v1.stet
// tells how the versions lead to each other.
import json { Json }
import ./job { Job }
import ./job_v2 { JobV2 }
import ./look { Colorway, Design }
import ./paper { Match, MotifPlace, Paper }
import ./room { Corner, Opening, OpeningKind, Room, Spot, Wall }
import ./scale { mm }
import ./starts { Start, has_one_for_each_run }
import ./units { Units }

pub const hair = mm / 160

pub type Extent = Int where 7840 <= it <= 3_200_000
pub type Offset = Int where 0 <= it <= 3_200_000
pub type RoomHeight = Int where 48_000 <= it <= 960_160
pub type SliverWidth = Int where 0 <= it <= 48_160
pub type RollWidth = Int where 32_000 <= it <= 240_160
pub type RollLength = Int where 160_000 <= it <= 16_000_000
pub type Repeat = Int where 3200 <= it <= 480_160
pub type Trim = Int where 0 <= it <= 48_160

pub data OpeningV3 {
  kind: OpeningKind,
  left: Offset,
  width: Extent,
  bottom: Offset,
  height: Extent,
}

pub data WallV3 {
  name: Text,
  width: Extent,
  corner: Corner = :inside,
  openings: List<OpeningV3> = [],
  is_papered: Bool = true,
} where openings.size <= 8

pub data RoomV3 { height: RoomHeight, walls: List<WallV3> } where 1 <= walls.size <= 24
pub data SpotV3 { wall: Size, along: Offset }
pub data StartV3 { spot: SpotV3, elders: Size = 0 }

pub data PaperV3 {
  width: RollWidth,
  length: RollLength,
  repeat: Repeat,
  matching: Match,
  trim: Trim,
  motif_place: MotifPlace = :middle,
}

pub data JobV3 {
  name: Text,
  room: RoomV3,
  paper: PaperV3,
  starts: List<StartV3>,
  motif_height: Offset,
  seam: SpotV3,
  sliver_width: SliverWidth = 12_800,
  units: Units = :metric,
  design: Design = :pomegranate,
  colorway: Colorway = :forest,
  is_cut_in_hanging_order: Bool = false,
}
  where has_one_for_each_run(room.in_ticks(), starts.map(start => start.in_ticks()))
    and seam.wall < room.walls.size

pub OpeningV3 is Json
pub WallV3 is Json
pub RoomV3 is Json
pub SpotV3 is Json
pub StartV3 is Json
pub PaperV3 is Json

pub JobV3 is Json {
  version = 3
  fn upgrade(take old: JobV2) -> JobV3 { old.all_papered() }
}

// Each length stays just what it is, whatever was typed to give it.
pub fn JobV3.in_ticks(self) -> Job {
  Job {
    name: @name,
    room: @room.in_ticks(),
    paper: @paper.in_ticks(),
    starts: @starts.map(start => start.in_ticks()),
    motif_height: @motif_height * hair,
    seam: @seam.in_ticks(),
    sliver_width: @sliver_width * hair,
    units: @units,
    design: @design,
    colorway: @colorway,
    is_cut_in_hanging_order: @is_cut_in_hanging_order,
  }
}

fn RoomV3.in_ticks(self) -> Room {
  Room { height: @height * hair, walls: @walls.map(wall => wall.in_ticks()) }
}

fn WallV3.in_ticks(self) -> Wall {
  openings = @openings.map(opening => Opening {
    kind: opening.kind,
    left: opening.left * hair,
    width: opening.width * hair,
    bottom: opening.bottom * hair,
    height: opening.height * hair,
  })

  Wall { name: @name, width: @width * hair, corner: @corner, openings, is_papered: @is_papered }
}

fn SpotV3.in_ticks(self) -> Spot { Spot { wall: @wall, along: @along * hair } }
fn StartV3.in_ticks(self) -> Start { Start { spot: @spot.in_ticks(), elders: @elders } }

fn PaperV3.in_ticks(self) -> Paper {
  Paper {
    width: @width * hair,
    length: @length * hair,
    repeat: @repeat * hair,
    matching: @matching,
    trim: @trim * hair,
    motif_place: @motif_place,
  }
}
