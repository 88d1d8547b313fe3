// The planner's working copy of the yard, which writes down the moves that are made in it.
import ../yard { Move }

// A sketch knows a wagon only by its turn to be put in place. Trains are built in the order of the
// list, each from the buffer stop outward.
internal type Turn = u16

// The turn of a wagon that no train wants, which is later than any other.
internal const unwanted: Turn = 65_535

// A train: the wagons from turn `first` on, `size` of them, and no others on the track.
internal data Goal { track: Size, first: Turn, size: Size }

internal fn Goal.turn_at(self, place: Int) -> Turn { Turn(@first + place) }

// Unlike a Track's, these wagons are listed from the buffer stop, so that the list is a stack.
// `wanted_from` is the turn at which a train will need the track. A closed one holds a finished
// train, and is left alone.
internal data Siding {
  wagons: List<Turn>,
  capacity: Size,
  wanted_from: Turn = unwanted,
  is_closed: Bool = false,
}

internal fn Siding.room(self) -> Int {
  if @is_closed { 0 } else { @capacity - @wagons.size }
}

// Whether the wagon at the open end may be moved while `next` is put in place. Those that have an
// earlier turn are in place already.
internal fn Siding.can_give_way_to(self, next: Turn) -> Bool {
  not @is_closed and @wagons.last() is some(wagon) and wagon > next
}

internal data Sketch {
  sidings: List<Siding>,
  coupled: List<Turn>,
  limit: Size,
  moves: List<Move> = [],
}

internal fn Sketch.room_on_locomotive(self) -> Int { @limit - @coupled.size }

// Returns how many of a train's wagons are in place.
internal fn Sketch.placed(self, goal: Goal) -> Size {
  wagons = @sidings[goal.track].wagons
  var count: Size = 0
  while count < min(wagons.size, goal.size) and wagons[count] == goal.turn_at(count) { count += 1 }
  count
}

// Returns the track that a wagon is on and how many are behind it, or none if it's coupled.
internal fn Sketch.find(self, wagon: Turn) -> (Size, Size)? {
  for track, siding in @sidings {
    if siding.wagons.find(wagon) is some(behind) { return (track, behind) }
  }

  none
}

internal fn Sketch.relabel(edit self, new_turn: fn(Turn) -> Turn) {
  for edit wagon in @coupled { wagon = new_turn(wagon) }
  for edit siding in @sidings {
    for edit wagon in siding.wagons { wagon = new_turn(wagon) }
  }
}

internal fn Sketch.pull(edit self, track: Size, count: Size) {
  require count <= @room_on_locomotive()

  transfer(edit @sidings[track].wagons, edit @coupled, count)
  @write_down(track, count)
}

internal fn Sketch.push(edit self, track: Size, count: Size) {
  require count <= @sidings[track].room()

  transfer(edit @coupled, edit @sidings[track].wagons, count)
  @write_down(track, -count)
}

internal fn Sketch.make(edit self, move: Move) {
  match move.direction {
    :pull => @pull(move.track, move.count)
    :push => @push(move.track, move.count)
  }
}

internal fn Sketch.undo(edit self, move: Move) {
  @make(Move { ..move, direction: if move.direction is :pull { :push } else { :pull } })
}

internal fn Sketch.possible_moves(self) -> List<Move> {
  var moves = List<Move>()
  for track, siding in @sidings {
    if siding.is_closed { continue }
    for count in 1..=min(siding.wagons.size, @room_on_locomotive()) {
      moves.push(Move { direction: :pull, track, count })
    }

    for count in 1..=min(@coupled.size, siding.room()) {
      moves.push(Move { direction: :push, track, count })
    }
  }

  moves
}

fn transfer(edit from: List<Turn>, edit to: List<Turn>, count: Size) {
  for _ in 0..count {
    to.push(from.pop() else panic("the planner moved a wagon that isn't there"))
  }
}

// Two moves in a row on one track become one, or none if they cancel out. `pulled` is negative for
// a push.
fn Sketch.write_down(edit self, track: Size, pulled: Int) {
  var net = pulled
  if @moves.last() is some(last) and last.track == track {
    net += if last.direction is :pull { Int(last.count) } else { -last.count }
    _ = @moves.pop()
  }

  if net != 0 {
    @moves.push(Move { direction: if net > 0 { :pull } else { :push }, track, count: net.abs() })
  }
}
