// The day's work at the yard, as one value. Its methods are the only ways to change it.
import server/store
import ./trains { Problem, Train, check_trains, max_trains }
import ./yard { Yard, first_repeat }

// `revision` goes up each time that the yard is recorded or changes.
pub type Shift {
  pub readonly yard: Yard = Yard.empty(),
  pub readonly revision: Int = 0,
  pub readonly trains: List<Train> = [],
}

pub Shift is store.Row
pub Shift is Equal

pub fn Shift.new() -> Shift { Shift {} }

pub type Refusal = yard_changed | too_many_trains | train_listed_twice

// Replaces the yard. `seen_revision` is the one that the caller started from, so that they can't
// undo a change that they haven't seen.
pub fn Shift.record_yard(edit self, take yard: Yard, seen_revision: Int) {
  claim if succeeds { seen_revision == old @revision and @yard == old yard }

  if seen_revision != @revision { fail Refusal.yard_changed }
  @yard = yard
  @revision += 1
}

// Replaces the list of wanted trains. One that doesn't match the yard is kept, and is reported by
// `standings`, since its wagons may yet arrive.
pub fn Shift.list_trains(edit self, take trains: List<Train>) {
  claim @yard == old @yard

  if trains.size > max_trains { fail Refusal.too_many_trains }
  if first_repeat(trains.map(train => train.name)) is not none { fail Refusal.train_listed_twice }
  @trains = trains
}

pub type Status = ready | waiting | no_plan
pub data Standing { status: Status, problems: List<Problem> }

// Says how each of the wanted trains stands.
pub fn Shift.standings(self) -> List<Standing> {
  claim result.size == @trains.size
  claim every at, standing in result {
    if standing.status is :ready {
      @trains[at].stands_in(@yard) and standing.problems.is_empty()
    }
  }

  problems = check_trains(@trains, @yard)
  List.filled_by(@trains.size, at => {
    status: Status = if not problems[at].is_empty() {
      :no_plan
    } else if @trains[at].stands_in(@yard) {
      :ready
    } else {
      :waiting
    }

    Standing { status, problems: problems[at] }
  })
}
