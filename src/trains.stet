// The wanted trains, and checking them against the yard.
import json { Json }
import ./yard { Name, Position, Yard, are_distinct, places_of }

pub const max_trains = 200

pub type TrainWagons = List<Name> where 1 <= it.size <= 500, "must list 1 to 500 wagons"

// Its first wagon is to stand at the track's open end, where the line's locomotive will couple on.
pub data Train is Json { name: Name, track: Name, wagons: TrainWagons }

// Whether the train's track holds its wagons, in order, and no others.
pub fn Train.stands_in(self, yard: Yard) -> Bool {
  claim result == stands_at(self, yard, yard.position())

  yard.tracks.any(track => track.name == @track and track.wagons == @wagons)
}

// The same for claims, with the yard's wagons standing as in `position`.
pub spec fn stands_at(train: Train, yard: Yard, position: Position) -> Bool {
  any at, track in yard.tracks {
    track.name == train.track and position.tracks.get(at) == some(train.wagons)
  }
}

// The yard has the train's track, which is long enough, and each of its wagons, listed once.
pub spec fn Train.suits(self, yard: Yard) -> Bool {
  (any track in yard.tracks { track.name == @track and @wagons.size <= track.capacity })
    and are_distinct(@wagons)
    and every wagon in @wagons { places_of(wagon, yard.locomotive, yard.tracks) > 0 }
}

// The two want the same track, or the same wagon.
pub spec fn Train.clashes_with(self, other: Train) -> Bool {
  @track == other.track or any wagon in @wagons { other.wagons.has(wagon) }
}

// Another train has the same track and the same wagons.
pub spec fn Train.is_copy_of_any(self, others: [Train]) -> Bool {
  any other in others { other.track == @track and other.wagons == @wagons }
}

proof fn standing_train_suits(train: Train, yard: Yard) {
  require stands_at(train, yard, yard.position())
  claim train.suits(yard)
}

// Two trains that stand complete in one yard clash only if one is a copy of the other.
pub proof fn standing_trains_are_apart(a: Train, b: Train, yard: Yard) {
  require stands_at(a, yard, yard.position()), stands_at(b, yard, yard.position())
  claim if a.clashes_with(b) { a.track == b.track and a.wagons == b.wagons }

  if a.wagons.first_where(wagon => b.wagons.has(wagon)) is some(wagon) {
    prove places_of(wagon, yard.locomotive, yard.tracks) <= 1
  }
}

pub type ProblemKind =
  | unknown_track
  | longer_than_track
  | track_taken
  | unknown_wagon
  | wagon_listed_twice
  | wagon_taken
  // Only the planner finds these four.
  | track_kept_off
  | no_room_for_other_wagons
  | no_moves_found
  | plan_too_long
  // A kept plan left the train out, for reasons that have all gone since.
  | not_planned_yet

// A reason why a train has no plan. `taken_by` is the train that has the track or the wagon.
pub data Problem is Json { kind: ProblemKind, wagon: Name? = none, taken_by: Name? = none }

// What's left of a problem once this train has gone, and taken its wagons with it.
pub fn Problem.after_departure(self, train: Name) -> Problem? {
  if @taken_by != some(train) { return self }
  match @kind {
    :track_taken => none
    :wagon_taken => Problem { kind: :unknown_wagon, wagon: @wagon }
    else => self
  }
}

pub fn Problem.is_solved_by(self, arrived: Set<Name>) -> Bool {
  @kind is :unknown_wagon and @wagon is some(wagon) and arrived.has(wagon)
}

// Returns the problems to report in place of `before`, if only `left` remain. A train that was left
// out always has one, since no moves assemble it.
pub fn still_reported(before: [Problem], take left: List<Problem>) -> List<Problem> {
  claim result.is_empty() == (before.is_empty() and (old left).is_empty())

  if left.is_empty() and not before.is_empty() { return [Problem { kind: :not_planned_yet }] }
  left
}

// A train's rank in the queue for tracks and wagons. The check goes down the list twice: first for
// the trains that are `ahead`, and then for the others.
spec fn rank_of(trains: [Train], at: Size, ahead: [Size]) -> Int {
  if ahead.has(at) { at } else { trains.size + at }
}

// One of the trains that come before `rank` in that queue has no problems, and clashes with this.
spec fn Train.loses_to(
  self,
  trains: [Train],
  problems: [List<Problem>],
  ahead: [Size],
  rank: Int,
) -> Bool {
  any at, other in trains {
    rank_of(trains, at, ahead) < rank and problems.get(at)?.size == 0 and @clashes_with(other)
  }
}

// Each train that comes before `rank` has no problems just when it suits the yard, and loses
// nothing to one ahead of it.
spec fn are_checked_before(
  trains: [Train],
  problems: [List<Problem>],
  yard: Yard,
  ahead: [Size],
  rank: Int,
) -> Bool {
  problems.size == trains.size and every at, train in trains {
    own_rank = rank_of(trains, at, ahead)
    passes = train.suits(yard) and not train.loses_to(trains, problems, ahead, own_rank)
    if own_rank < rank { problems[at].is_empty() == passes }
  }
}

// The same for every train, since each of the two rounds has `trains.size` ranks.
spec fn are_checked(trains: [Train], problems: [List<Problem>], yard: Yard, ahead: [Size]) -> Bool {
  are_checked_before(trains, problems, yard, ahead, 2 * trains.size)
}

// A train that passes names only what's in the yard, and shares no track or wagon with another.
spec fn passing_trains_fit(trains: [Train], problems: [List<Problem>], yard: Yard) -> Bool {
  problems.size == trains.size and every at, train in trains {
    if problems[at].is_empty() {
      train.suits(yard) and every other in 0..at {
        if problems[other].is_empty() { not train.clashes_with(trains[other]) }
      }
    }
  }
}

// Returns the positions in the list of the trains that stand complete.
pub fn complete_trains(trains: [Train], yard: Yard) -> List<Size> {
  claim every at, train in trains { result.has(at) == train.stands_in(yard) }

  var complete = List<Size>()
  for at, train in trains {
    if train.stands_in(yard) { complete.push(at) }
  }

  complete
}

// Returns each train's problems when there's no plan, so that those which stand complete go first.
pub fn check_trains(trains: [Train], yard: Yard) -> List<List<Problem>> {
  claim result.size == trains.size
  claim are_checked(trains, result, yard, complete_trains(trains, yard))
  claim passing_trains_fit(trains, result, yard)

  // A train that stands complete passes, unless the list has an earlier copy of it.
  claim every at, train in trains {
    if train.stands_in(yard) and not train.is_copy_of_any(trains[..at]) { result[at].is_empty() }
  } by {
    standing_train_suits(train, yard)
    prove every other in trains {
      if other.stands_in(yard) and train.clashes_with(other) {
        train.track == other.track and train.wagons == other.wagons
      }
    } by {
      standing_trains_are_apart(train, other, yard)
    }
  }

  check_in_turn(trains, yard, complete_trains(trains, yard))
}

// Returns each train's problems. Those whose positions are in `ahead` get their tracks and wagons
// first.
pub fn check_in_turn(trains: [Train], yard: Yard, ahead: [Size]) -> List<List<Problem>> {
  claim result.size == trains.size
  claim are_checked(trains, result, yard, ahead)
  claim passing_trains_fit(trains, result, yard)

  var bookings = Bookings.new(yard), problems = List.filled(trains.size, List<Problem>())
  for round, is_ahead in [true, false] {
    for at, train in trains {
      spec rank = round * trains.size + at

      invariant are_checked_before(trains, problems, yard, ahead, rank)
      invariant every each in trains {
        bookings.has_part_of(each) == each.loses_to(trains, problems, ahead, rank)
      }

      if ahead.has(at) != is_ahead { continue }
      problems[at] = bookings.problems_of(train, yard)
      if problems[at].is_empty() { bookings.add(train) }
    }
  }

  problems
}

// `tracks` and `wagons` give the name of the train that has each.
type Bookings {
  known_wagons: Set<Name>,
  tracks: Map<Name, Name> = Map(),
  wagons: Map<Name, Name> = Map(),
}

spec fn Bookings.knows_wagons_of(self, yard: Yard) -> Bool {
  every wagon: Name {
    @known_wagons.has(wagon) == (places_of(wagon, yard.locomotive, yard.tracks) > 0)
  }
}

spec fn Bookings.has_part_of(self, train: Train) -> Bool {
  @tracks.has(train.track) or any wagon in train.wagons { @wagons.has(wagon) }
}

fn Bookings.new(from: Yard) -> Bookings {
  claim result.knows_wagons_of(from) and result.tracks.is_empty() and result.wagons.is_empty()

  Bookings { known_wagons: Set.of(yard.all_wagons(from.locomotive, from.tracks)) }
}

fn Bookings.add(edit self, train: Train) {
  claim identical(@known_wagons, old @known_wagons)
  claim every other: Train {
    @has_part_of(other) == ((old self).has_part_of(other) or other.clashes_with(train))
  }

  @tracks[train.track] = train.name
  for wagon in train.wagons { @wagons[wagon] = train.name }
}

fn Bookings.problems_of(self, train: Train, yard: Yard) -> List<Problem> {
  claim if @knows_wagons_of(yard) {
    result.is_empty() == (train.suits(yard) and not @has_part_of(train))
  }

  var problems = List<Problem>()
  if yard.tracks.first_where(track => track.name == train.track) is some(track) {
    if train.wagons.size > track.capacity { problems.push(Problem { kind: :longer_than_track }) }
  } else {
    problems.push(Problem { kind: :unknown_track })
  }

  if @tracks.get(train.track) is some(other) {
    problems.push(Problem { kind: :track_taken, taken_by: other })
  }

  spec is_track_free = problems.is_empty()
  var seen = Set<Name>()
  for at, wagon in train.wagons {
    invariant every other: Name { seen.has(other) == train.wagons[..at].has(other) }
    invariant problems.is_empty()
      == (is_track_free and are_distinct(train.wagons[..at]) and every other in train.wagons[..at] {
        @known_wagons.has(other) and not @wagons.has(other)
      })

    if seen.has(wagon) {
      problems.push(Problem { kind: :wagon_listed_twice, wagon })
    } else if not @known_wagons.has(wagon) {
      problems.push(Problem { kind: :unknown_wagon, wagon })
    } else if @wagons.get(wagon) is some(other) {
      problems.push(Problem { kind: :wagon_taken, wagon, taken_by: other })
    }

    seen.add(wagon)
  }

  problems
}
