// The day's work at the yard, as one value. Its methods are the only ways to change it.
import server/store
import ./plan { Plan }
import ./trains { Problem, Train, check_trains, max_trains }
import ./yard { Yard, first_repeat }

// A plan that has been proposed.
pub data Work { id: Text, plan: Plan }

// `revision` goes up each time that the yard is recorded or changes. `work` is the latest plan,
// which is dropped when the yard or the trains that it was made for are replaced.
pub type Shift {
  pub readonly yard: Yard = Yard.empty(),
  pub readonly revision: Int = 0,
  pub readonly trains: List<Train> = [],
  pub readonly work: Work? = none,
}
  claim if @work is some(work) { work.plan.trains == @trains and work.plan.start == @yard }

pub Shift is store.Row
pub Shift is Equal

pub fn Shift.new() -> Shift { Shift {} }

pub type Refusal =
  | yard_changed
  | too_many_trains
  | train_listed_twice
  | plan_outdated
  | no_such_plan

// Replaces the yard. `seen_revision` is the one that the caller started from, so that they can't
// undo a change that they haven't seen.
pub fn Shift.record_yard(edit self, take yard: Yard, seen_revision: Int) {
  claim if succeeds { seen_revision == old @revision and @yard == old yard }

  if seen_revision != @revision { fail Refusal.yard_changed }
  @work = none
  @yard = yard
  @revision += 1
}

// Replaces the list of wanted trains. One that doesn't match the yard is kept, and is reported by
// `standings`, since its wagons may yet arrive.
pub fn Shift.list_trains(edit self, take trains: List<Train>) {
  claim @yard == old @yard

  if trains.size > max_trains { fail Refusal.too_many_trains }
  if first_repeat(trains.map(train => train.name)) is not none { fail Refusal.train_listed_twice }
  @work = none
  @trains = trains
}

// Makes this the latest plan.
pub fn Shift.propose(edit self, id: Str, take plan: Plan) {
  claim @yard == old @yard

  if plan.start != @yard or plan.trains != @trains { fail Refusal.plan_outdated }
  @work = Work { id, plan }
}

pub fn Shift.work_named(self, id: Str) -> read Work {
  if @work is some(work) and work.id == id { work } else { fail Refusal.no_such_plan }
}

pub type Status = ready | waiting | no_plan
pub data Standing { status: Status, problems: List<Problem> }

// Says how each of the wanted trains stands.
pub fn Shift.standings(self) -> List<Standing> {
  claim result.size == @trains.size
  claim every at, standing in result {
    if standing.status is :ready {
      @trains[at].stands_in(@yard) and standing.problems.is_empty()
    }
  }

  // A train that the plan leaves out is reported.
  claim if @work is some(work) {
    every at, standing in result {
      standing.problems == work.plan.problems[at]
        and (standing.status is :no_plan) == not work.plan.problems[at].is_empty()
    }
  }

  problems = if @work is some(work) {
    copy work.plan.problems
  } else {
    check_trains(@trains, @yard)
  }

  List.filled_by(@trains.size, at => {
    status: Status = if not problems[at].is_empty() {
      :no_plan
    } else if @is_ready(at) {
      :ready
    } else {
      :waiting
    }

    Standing { status, problems: problems[at] }
  })
}

fn Shift.is_ready(self, train_at: Size) -> Bool {
  work = @work else return @trains[train_at].stands_in(@yard)
  work.plan.is_ready(train_at, 0, @yard)
}
