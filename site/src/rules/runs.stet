// Neighboring papered walls form a run. With every wall papered, the whole ring is the only one.
//
// A run may go on from the last wall to the first. Its positions then carry on past the perimeter,
// so that they always grow from its left end to its right.
import ./measured
import ./room { Hole, Room, Spot }

// The walls from `first` rightward to `last`.
pub data Run { first: Size, last: Size }

// They're in the order of their leftmost walls' numbers, which is the order that they're hung in.
pub fn runs_of(room: Room) -> List<Run> {
  claim measured.are_runs(room, result)
  claim never panics

  count = room.walls.size
  if room.is_all_papered() { return [Run { first: 0, last: count - 1 }] }
  var runs = List<Run>()
  for first, wall in room.walls {
    invariant every run in runs { measured.is_run(room, run) and run.first < first }
    invariant every done in 0..first {
      if room.walls[done].is_papered {
        (any run in runs { measured.is_in_run(run, done) }) or is_carried_round(room, done)
      }
    }

    before = room.walls[if first == 0 { count - 1 } else { first - 1 }]
    if wall.is_papered and not before.is_papered {
      runs.push(Run { first, last: last_of_run(room, first) })
    }
  }

  runs
}

// The paper reaches this wall from the last one, so its run is found at the end.
spec fn is_carried_round(room: Room, wall: Int) -> Bool {
  room.walls[room.walls.size - 1].is_papered
    and every index in 0..wall + 1 { room.walls[index].is_papered }
}

fn last_of_run(room: Room, first: Size) -> Size {
  proved require first < room.walls.size and room.walls[first].is_papered
  proved require not room.walls[if first == 0 { room.walls.size - 1 } else { first - 1 }].is_papered
  claim measured.is_run(room, Run { first, last: result })

  for next in first + 1..room.walls.size {
    if not room.walls[next].is_papered { return next - 1 }
  }

  if not room.walls[0].is_papered { return room.walls.size - 1 }
  for next in 1..first {
    if not room.walls[next].is_papered { return next - 1 }
  }

  panic("the wall before the run is left out")
}

pub fn Run.has(self, wall: Size) -> Bool {
  if @first <= @last { @first <= wall <= @last } else { wall >= @first or wall <= @last }
}

// From left to right.
pub fn Run.walls(self, room: Room) -> List<Size> {
  count = room.walls.size
  List.filled_by((@last - @first).floor_mod(count) + 1, i => (@first + i) % count)
}

// Gives a name such as "Wall 1", "Wall 4 and Wall 1" or "Wall 1, Wall 2 and Wall 3".
pub fn Run.name(self, room: Room) -> Text {
  names = @walls(room).map(wall => room.name_of(wall))
  last = names.size - 1
  if last == 0 { names[0] } else { "{names[..last].join(", ")} and {names[last]}" }
}

// What's added to the positions on this wall.
fn Run.lap(self, room: Room, wall: Size) -> Int {
  if wall < @first { room.perimeter() } else { 0 }
}

pub fn Run.left(self, room: Room) -> Int { room.start_of(@first) }

pub fn Run.right(self, room: Room) -> Int {
  room.start_of(@last) + room.walls[@last].width + @lap(room, @last)
}

pub fn Run.width(self, room: Room) -> Int { @right(room) - @left(room) }

pub fn Run.middle_of(self, room: Room, wall: Size) -> Int {
  room.middle_of(wall) + @lap(room, wall)
}

pub fn Run.holes(self, room: Room) -> List<Hole> {
  (left, right) = (@left(room), @right(room))
  room.holes_on_two_laps().filter(hole => left <= hole.left and hole.right <= right)
}

// The spot has to be on one of the run's walls.
pub fn Run.position_of(self, room: Room, spot: Spot) -> Int {
  require spot.wall < room.walls.size
  claim result.floor_mod(room.perimeter()) == measured.way_to_spot(room, spot)
  claim if not room.is_all_papered() and measured.is_run(room, self) and @has(spot.wall) {
    @left(room) <= result <= @right(room)
  }

  if room.is_all_papered() { return room.position_of(spot) }
  room.start_of(spot.wall) + min(spot.along, room.walls[spot.wall].width) + @lap(room, spot.wall)
}

// A position that's past either end of the run is at that end. The whole ring has no ends.
pub fn Run.spot_at(self, room: Room, position: Int) -> Spot {
  if room.is_all_papered() { return room.spot_at(position) }
  if position >= @right(room) { return Spot { wall: @last, along: room.walls[@last].width } }
  room.spot_at(max(position, @left(room)))
}
