// A room is a ring of walls, listed from left to right as someone standing inside would see them.
// Every length in this program is a whole number of ticks (scale.stet). A position is a distance
// round the ring from the left end of the first wall, and a height is measured up from the
// baseboard.
import json { Json }
import ./measured
import ./scale { mm }

// The lengths that a measurement may have. The page's fields refuse any other.
pub data Limits { least: Int, most: Int }

// `Units.read_within` keeps two kinds of length that are just outside a limit. One is the limit as
// it's shown, to the nearest sixteenth, such as 236 1/4 in for a height of 6 m. The other is an
// exact length that's all but on the limit, such as 39.37 in for a roll of 1 m. At each limit where
// either can happen, the type has this much to spare.
pub const leeway = mm

pub const max_walls = 24
pub const max_openings = 8
pub const room_heights = Limits { least: 300 * mm, most: 6000 * mm }
pub const offsets = Limits { least: 0, most: 20_000 * mm }

// For a wall's width, and for an opening's width and height.
pub const extents = Limits { least: 50 * mm, most: 20_000 * mm }

pub type RoomHeight = Int where room_heights.least <= it <= room_heights.most + leeway
pub type Extent = Int where extents.least - leeway <= it <= extents.most
pub type Offset = Int where offsets.least <= it <= offsets.most

pub const longest_lap = max_walls * extents.most

// Anything that a plan measures, in either direction, is within two laps of the largest room.
pub type Distance = Int where -2 * longest_lap <= it <= 2 * longest_lap

// An outside corner sticks out into the room, as the edge of a chimney breast does.
pub type Corner = inside | outside
pub type OpeningKind = door | window | fireplace

// `left` is measured from the left end of the opening's wall, to the outside of its frame.
pub data Opening { kind: OpeningKind, left: Offset, width: Extent, bottom: Offset, height: Extent }

// `corner` is the one at the wall's right end.
pub data Wall {
  name: Text,
  width: Extent,
  corner: Corner = :inside,
  openings: List<Opening> = [],
  is_papered: Bool = true,
} where openings.size <= max_openings

pub data Room { height: RoomHeight, walls: List<Wall> } where 1 <= walls.size <= max_walls

// A place on a wall. Unlike a position, it stays where it is when another wall is measured again.
pub data Spot { wall: Size, along: Offset }

// An opening as it lies in the unrolled room, where `left` and `right` are positions. On a second
// lap, those carry on past the perimeter.
pub data Hole {
  kind: OpeningKind,
  wall: Size,
  // It only has one if its wall has others of its kind that fit.
  number: Int? = none,
  left: Distance,
  right: Distance,
  bottom: Offset,
  top: Offset,
}

pub Corner is Json
pub OpeningKind is Json
pub Opening is Json
pub Wall is Json
pub Room is Json
pub Spot is Json

pub fn Room.perimeter(self) -> Int {
  claim 0 < result <= longest_lap and result == measured.whole_way_round(self)

  @walls.sum(wall => wall.width)
}

// With every wall papered, the paper goes all the way round and meets itself.
pub fn Room.is_all_papered(self) -> Bool { @walls.all(wall => wall.is_papered) }

pub fn Room.width_to_paper(self) -> Int {
  @walls.sum(wall => if wall.is_papered { wall.width } else { 0 })
}

pub fn Room.name_of(self, wall: Size) -> Text {
  if @walls[wall].name.is_blank() { "Wall {wall + 1}" } else { @walls[wall].name }
}

// The position of a wall's left end.
pub fn Room.start_of(self, wall: Size) -> Int {
  require wall <= @walls.size
  claim result == measured.way_round(self, wall, 0) and 0 <= result <= longest_lap
  claim never panics

  @walls[..wall].sum(before => before.width)
}

pub fn Room.middle_of(self, wall: Size) -> Int { @start_of(wall) + @walls[wall].width / 2 }

// A spot that's past the end of its wall, because the wall was shortened, is at that end.
pub fn Room.position_of(self, spot: Spot) -> Int {
  claim 0 <= result < @perimeter() and result == measured.way_to_spot(self, spot)

  (@start_of(spot.wall) + min(spot.along, @walls[spot.wall].width)).floor_mod(@perimeter())
}

// Any position will do, since going past the last wall leads back to the first.
pub fn Room.spot_at(self, position: Int) -> Spot {
  claim result.wall < @walls.size and result.along < @walls[result.wall].width
  claim measured.way_round(self, result.wall, result.along)
    == position.floor_mod(measured.whole_way_round(self))

  var along = position.floor_mod(@perimeter())
  for index, wall in @walls {
    if along < wall.width { return Spot { wall: index, along } }
    along -= wall.width
  }

  panic("the walls add up to the perimeter")
}

pub fn Room.has_space_for(self, wall: Wall, opening: Opening) -> Bool {
  opening.left + opening.width <= wall.width and opening.bottom + opening.height <= @height
}

// An opening that doesn't fit on its wall must have been measured wrongly. It's left out, so that
// the mistake can't make anyone buy too little paper.
pub fn Room.holes(self) -> List<Hole> {
  claim every hole in result { 0 <= hole.left < hole.right <= longest_lap }

  // The holes are the openings that fit, and nothing else.
  claim every hole in result { measured.was_measured(self, hole) }
  claim every index, wall in @walls { measured.are_found(self, index, wall.openings, result) }

  var holes = List<Hole>()
  for index, wall in @walls {
    for at, opening in wall.openings {
      if not @has_space_for(wall, opening) { continue }
      left = @start_of(index) + opening.left
      holes.push(Hole {
        kind: opening.kind,
        wall: index,
        number: @number_of(wall, at),
        left,
        right: left + opening.width,
        bottom: opening.bottom,
        top: opening.bottom + opening.height,
      })
    }
  }

  holes
}

// Each hole is followed by itself one lap further on. That's how anything that goes on past the
// last wall finds the openings of the first.
pub fn Room.holes_on_two_laps(self) -> List<Hole> {
  lap = @perimeter()
  @holes().flat_map(hole => [hole, Hole { ..hole, left: hole.left + lap, right: hole.right + lap }])
}

// Openings are numbered from the left. A tie goes to the lower, and then to the one entered first.
fn Room.number_of(self, wall: Wall, at: Size) -> Int? {
  own = wall.openings[at]
  var alike = 0, earlier = 0
  for i, other in wall.openings {
    if other.kind != own.kind or not @has_space_for(wall, other) { continue }
    alike += 1
    if (other.left, other.bottom, i) < (own.left, own.bottom, at) { earlier += 1 }
  }

  if alike > 1 { earlier + 1 } else { none }
}

// Gives a name such as "the door on Wall 1" or "window 2 on Wall 1".
pub fn Room.name_opening(self, wall: Size, kind: OpeningKind, number: Int?) -> Text {
  which = if number is some(it) { "{kind.name} {it}" } else { "the {kind.name}" }
  "{which} on {@name_of(wall)}"
}

pub fn Room.name_opening_at(self, wall: Size, at: Size) -> Text {
  (own, kind) = (@walls[wall], @walls[wall].openings[at].kind)
  if @has_space_for(own, own.openings[at]) {
    @name_opening(wall, kind, @number_of(own, at))
  } else {
    "a {kind.name} that doesn't fit on {@name_of(wall)}"
  }
}

pub fn Hole.center(self) -> Int { (@left + @right) / 2 }

pub fn Spot.after_adding(self, wall: Size) -> Spot {
  if @wall >= wall { Spot { ..self, wall: @wall + 1 } } else { self }
}

// A spot on the wall that has gone moves to the corner where that wall was.
pub fn Spot.after_removing(self, wall: Size, remaining: Room) -> Spot {
  if @wall == wall { return Spot { wall: wall % remaining.walls.size, along: 0 } }
  if @wall > wall { Spot { ..self, wall: @wall - 1 } } else { self }
}

// An opening of the usual size, in the middle of a wall. It's made smaller if it wouldn't fit.
// Its place is rounded down to whole millimeters, so that it's just where its fields say.
pub fn Room.usual_opening(self, wall: Size, kind: OpeningKind) -> Opening {
  (width, bottom, height) = match kind {
    :door => (860 * mm, 0, 1980 * mm)
    :window => (1200 * mm, min(800 * mm, @height / 3 / mm * mm), 1200 * mm)
    :fireplace => (1100 * mm, 0, 1050 * mm)
  }

  space = @walls[wall].width
  Opening {
    kind,
    left: max(space - width, 0) / 2 / mm * mm,
    width: min(width, space),
    bottom,
    height: min(height, @height - bottom),
  }
}

// Says what's wrong with each opening that `holes` leaves out.
pub fn Room.misfits(self) -> List<Text> {
  var problems = List<Text>()
  for index, wall in @walls {
    for opening in wall.openings {
      if @has_space_for(wall, opening) { continue }
      excess = if opening.left + opening.width > wall.width {
        "runs past the corner"
      } else {
        "goes above the ceiling"
      }

      problems.push(
        "A {opening.kind.name} on {@name_of(index)} {excess}, so it's left out of the plan."
      )
    }
  }

  problems
}
