// The trains that left and the wagons that arrived while a plan was kept.
import ./trains { TrainWagons }
import ./yard { Move, Name, Position, moved }

// `place` is where the train was in the list when it left.
pub type Change = arrival(TrainWagons) | departure(train: Name, place: Size)

// `after_move` is the last move that had been reported. `track` is a position, as in a move.
pub data Event { after_move: Size, track: Size, change: Change }

// The yard's limits keep a plan to 20,200 events. This bound only tells the prover that replaying
// them can't outgrow a list.
pub type Traffic = List<Event> where it.size <= 1 << 32

// If the event at `at` is a departure, the list was then long enough for its train's place.
pub spec fn had_a_place(traffic: [Event], at: Int, trains_left: Int) -> Bool {
  event = traffic.get(at) else return false
  :departure(_, place) = event.change else return true
  place < trains_left + traffic[at..].count(later => later.change is :departure(_, _))
}

pub fn have_places(traffic: [Event], trains_left: Size) -> Bool {
  claim result == every at in 0..traffic.size { had_a_place(traffic, at, trains_left) }

  var listed = Int(trains_left)
  for at, event in reverse traffic {
    invariant listed == trains_left + traffic[at..].count(later => later.change is :departure(_, _))
    invariant every later in at..traffic.size { had_a_place(traffic, later, trains_left) }

    :departure(_, place) = event.change else continue
    listed += 1
    if place >= listed { return false }
  }

  true
}

// Where the wagons stand once the events up to move `done` are added to `planned`.
pub spec fn with_traffic(planned: Position, traffic: [Event], done: Int) -> Position {
  claim result.coupled == planned.coupled and result.tracks.size == planned.tracks.size
  claim every track in 0..planned.tracks.size {
    if every event in traffic { event.track != track } {
      result.tracks[track] == planned.tracks[track]
    }
  }

  last = traffic.last() else return planned
  before = with_traffic(planned, traffic[..traffic.size - 1], done)
  if last.after_move > done { return before }
  match last.change {
    :arrival(wagons) => yard.arrived(before, last.track, wagons)
    :departure(_, _) => yard.cleared(before, last.track)
  }
}

// A move that comes after all of the traffic, on another track, could as well have come before it.
pub proof fn move_passes_traffic(planned: Position, traffic: [Event], done: Int, move: Move) {
  require every event in traffic { event.after_move <= done and event.track != move.track }
  claim moved(with_traffic(planned, traffic, done), move)
    == with_traffic(moved(planned, move), traffic, done + 1)

  if not traffic.is_empty() {
    move_passes_traffic(planned, traffic[..traffic.size - 1], done, move)
  }
}
