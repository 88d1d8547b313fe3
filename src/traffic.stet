// The trains that left and the wagons that arrived while a plan was kept.
import ./yard { Name, Position }

// `place` is where the train was in the list when it left.
pub type Change = arrival(List<Name>) | departure(train: Name, place: Size)

// `after_move` is the last move that had been reported. `track` is a position, as in a move.
pub data Event { after_move: Size, track: Size, change: Change }

// Where the wagons stand once the events up to move `done` are added to `planned`.
pub spec fn with_traffic(planned: Position, traffic: [Event], done: Int) -> Position {
  last = traffic.last() else return planned
  before = with_traffic(planned, traffic[..traffic.size - 1], done)
  if last.after_move > done { return before }
  match last.change {
    :arrival(wagons) => yard.arrived(before, last.track, wagons)
    :departure(_, _) => yard.cleared(before, last.track)
  }
}
