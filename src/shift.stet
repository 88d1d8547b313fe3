// The day's work at the yard, as one value. Its methods are the only ways to change it. This file
// has what they all keep true, and replaces the yard or the list. Each part has another subject.
import server/store
import ./plan { Plan, is_used_after, later_moves_are_undisturbed }
import ./planner/planner { Options, make_plan }
import ./trains {
  Problem, ProblemKind, Train, TrainWagons, check_in_turn, check_trains, max_trains,
  standing_trains_are_apart, stands_at,
}
import ./yard {
  BadLayout, Move, Name, Yard, are_distinct, arrived, carried, cleared, first_repeat, replayed,
}

part shift/standings, shift/planning, shift/crew, shift/traffic

// The crew is at work while a plan is `accepted`. Its report ends that, as `stopped` or
// `completed`.
pub type Stage = proposed | accepted | stopped | completed

// A plan, and how far it has got. `done` is the number of moves that the crew has reported.
pub data Work { id: Text, plan: Plan, stage: Stage = :proposed, done: Size = 0 }

// Whether this has the same moves as `earlier`, under the same id, and has got at least as far.
pub fn Work.continues(self, earlier: Work) -> Bool {
  @id == earlier.id
    and @plan.start == earlier.plan.start
    and @plan.moves == earlier.plan.moves
    and @plan.keep_off == earlier.plan.keep_off
    and @done >= earlier.done
}

// `revision` goes up each time that the yard is recorded or changes. `work` is the latest plan,
// which is dropped when the yard or the trains that it was made for are replaced, or when wagons
// arrive in the way of its moves.
pub type Shift {
  pub readonly yard: Yard = Yard.empty(),
  pub readonly revision: Int = 0,
  pub readonly trains: List<Train> = [],
  pub readonly work: Work? = none,
}
  claim if @work is some(work) {
    work.plan.trains == @trains and work.done <= work.plan.moves.size
  }

  claim if @work is some(work) and work.stage is :proposed { work.done == 0 }

  // The yard is the plan's, with just the reported moves and all of the traffic.
  claim if @work is some(work) {
    @yard.layout() == work.plan.layout_after(work.done)
      and every event in work.plan.traffic { event.after_move <= work.done }
  }

  claim if @work is some(work) and work.stage is not :proposed {
    (work.stage is :completed) == (work.done == work.plan.moves.size)
  }

  // A revision never stands for two different yards, so whoever sends one has seen the yard as it
  // is.
  claim every method {
    @revision > old @revision or (@revision == old @revision and @yard == old @yard)
  }

  // Nothing else adds or loses a wagon.
  claim every method except [record_yard, arrive, depart] { @yard.is_rearranged(old @yard) }

  // Nothing replaces a plan, or takes back its reported moves, while the crew works on it.
  claim every method {
    if (old @work) is some(was) and was.stage is :accepted {
      @work is some(work) and work.continues(was)
    }
  }

  claim every method except [arrive, depart] {
    if (old @work) is some(was) and was.stage is :accepted { @work?.plan == some(was.plan) }
  }

  // A train that's ready stays so, through any plan, until it leaves or the yard or the list is
  // replaced.
  claim every method except [record_yard, list_trains, depart] {
    @trains == old @trains and every at, standing in (old self).standings() {
      if standing.status is :ready { @standings()[at].status is :ready }
    }
  }

  // Until then, a train that has a plan keeps one too, wherever the crew stops. `arrive` and
  // `depart` say which plans they keep.
  claim every method except [record_yard, list_trains, arrive, depart] {
    if (old @work) is some(was) {
      @work is some(work) and every at, problems in was.plan.problems {
        if problems.is_empty() { work.plan.problems.get(at)?.size == 0 }
      }
    }
  }

  // A train that's shown as wanting another's wagon becomes ready only when someone has the trains
  // judged again. `depart` is left out since it changes the trains' places in the list.
  claim every method except [record_yard, list_trains, propose, depart] {
    every at, was in (old self).standings() {
      if was.has_wagon_taken() { @standings()[at].status is not :ready }
    }
  }

  // No plan lets a train jump the queue for a wagon or a track.
  claim every method except [depart] {
    if @work is some(work) { (old self).is_fair(work.plan) }
  }

pub Shift is store.Row
pub Shift is Equal

pub fn Shift.new() -> Shift { Shift {} }

pub type Refusal =
  | yard_changed
  | too_many_trains
  | train_listed_twice
  | plan_outdated
  | no_such_plan
  | crew_at_work
  | not_accepted
  | plan_closed
  | no_such_move
  | already_further
  | no_such_train
  | not_ready
  | unknown_track
  | track_in_use

// While it is, the wagons may not be where the yard says.
pub fn Shift.is_crew_at_work(self) -> Bool {
  claim result == (@work is some(work) and work.stage is :accepted)

  @work?.stage == :accepted
}

// Replaces the yard. `seen_revision` is the one that the caller started from, so that they can't
// undo a change that they haven't seen.
pub fn Shift.record_yard(edit self, take yard: Yard, seen_revision: Int) {
  claim succeeds == (seen_revision == old @revision and not (old self).is_crew_at_work())
  claim if succeeds {
    @yard == old yard and @revision > seen_revision and @trains == old @trains and @work is none
  } else {
    self == old self
  }

  if @is_crew_at_work() { fail Refusal.crew_at_work }
  if seen_revision != @revision { fail Refusal.yard_changed }
  @work = none
  @yard = yard
  @revision += 1
}

// Replaces the list of wanted trains. One that doesn't match the yard is kept, and is reported by
// `standings`, since its wagons may yet arrive.
pub fn Shift.list_trains(edit self, take trains: List<Train>) {
  claim @yard == old @yard and @revision == old @revision
  claim succeeds
    == (not (old self).is_crew_at_work()
      and (old trains).size <= max_trains
      and are_distinct((old trains).map(train => train.name)))
  claim if succeeds { @trains == old trains and @work is none } else { self == old self }

  if @is_crew_at_work() { fail Refusal.crew_at_work }
  if trains.size > max_trains { fail Refusal.too_many_trains }
  if first_repeat(trains.map(train => train.name)) is not none { fail Refusal.train_listed_twice }
  @work = none
  @trains = trains
}

fn Shift.has_move_left_on(self, track: Size) -> Bool {
  @work is some(work) and is_used_after(work.done, track, work.plan.moves)
}

pub fn Shift.work_named(self, id: Str) -> read Work {
  if @work is some(work) and work.id == id { work } else { fail Refusal.no_such_plan }
}
