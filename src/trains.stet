// The wanted trains, and checking them against the yard.
import json { Json }
import ./yard { Name, Position, Yard }

pub const max_trains = 200

pub type TrainWagons = List<Name> where 1 <= it.size <= 500, "must list 1 to 500 wagons"

// Its first wagon is to stand at the track's open end, where the line's locomotive will couple on.
pub data Train is Json { name: Name, track: Name, wagons: TrainWagons }

// Whether the train's track holds its wagons, in order, and no others.
pub fn Train.stands_in(self, yard: Yard) -> Bool {
  claim result == stands_at(self, yard, yard.position())

  yard.tracks.any(track => track.name == @track and track.wagons == @wagons)
}

// The same for claims, with the yard's wagons standing as in `position`.
pub spec fn stands_at(train: Train, yard: Yard, position: Position) -> Bool {
  any at, track in yard.tracks {
    track.name == train.track and position.tracks.get(at) == some(train.wagons)
  }
}

pub type ProblemKind =
  | unknown_track
  | longer_than_track
  | track_taken
  | unknown_wagon
  | wagon_listed_twice
  | wagon_taken
  // Only the planner finds the rest.
  | no_room_for_other_wagons
  | no_moves_found
  | plan_too_long

// A reason why a train has no plan. `taken_by` is the train that has the track or the wagon.
pub data Problem is Json { kind: ProblemKind, wagon: Name? = none, taken_by: Name? = none }

// Returns each train's problems. The trains that have none share no track and no wagon.
//
// If two want the same, one that already stands complete keeps it, and otherwise the earlier gets
// it. A train that has a problem takes nothing from the others.
pub fn check_trains(trains: [Train], yard: Yard) -> List<List<Problem>> {
  claim result.size == trains.size

  var bookings = Bookings.new(yard), problems = List.filled(trains.size, List<Problem>())
  for at in List.filled_by(trains.size, at => at).sorted_by(at => not trains[at].stands_in(yard)) {
    problems[at] = bookings.problems_of(trains[at], yard)
    if problems[at].is_empty() { bookings.add(trains[at]) }
  }

  problems
}

// `tracks` and `wagons` give the name of the train that has each.
type Bookings {
  known_wagons: Set<Name>,
  tracks: Map<Name, Name> = Map(),
  wagons: Map<Name, Name> = Map(),
}

fn Bookings.new(from: Yard) -> Bookings {
  Bookings { known_wagons: Set.of(yard.all_wagons(from.locomotive, from.tracks)) }
}

fn Bookings.add(edit self, train: Train) {
  @tracks[train.track] = train.name
  for wagon in train.wagons { @wagons[wagon] = train.name }
}

fn Bookings.problems_of(self, train: Train, yard: Yard) -> List<Problem> {
  var problems = List<Problem>()
  if yard.tracks.first_where(track => track.name == train.track) is some(track) {
    if train.wagons.size > track.capacity { problems.push(Problem { kind: :longer_than_track }) }
  } else {
    problems.push(Problem { kind: :unknown_track })
  }

  if @tracks.get(train.track) is some(other) {
    problems.push(Problem { kind: :track_taken, taken_by: other })
  }

  var seen = Set<Name>()
  for wagon in train.wagons {
    if seen.has(wagon) {
      problems.push(Problem { kind: :wagon_listed_twice, wagon })
    } else if not @known_wagons.has(wagon) {
      problems.push(Problem { kind: :unknown_wagon, wagon })
    } else if @wagons.get(wagon) is some(other) {
      problems.push(Problem { kind: :wagon_taken, wagon, taken_by: other })
    }

    seen.add(wagon)
  }

  problems
}
