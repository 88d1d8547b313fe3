// The day's work at the yard, as one value. Its methods are the only ways to change it.
import server/store
import ./plan { Plan, is_used_after, later_moves_are_undisturbed }
import ./planner/planner { Options, make_plan }
import ./trains {
  Problem, ProblemKind, Train, TrainWagons, check_in_turn, check_trains, max_trains,
  standing_trains_are_apart, stands_at,
}
import ./yard {
  BadLayout, Move, Name, Yard, are_distinct, arrived, carried, cleared, first_repeat, replayed,
}

// The crew is at work while a plan is `accepted`. Its report ends that, as `stopped` or
// `completed`.
pub type Stage = proposed | accepted | stopped | completed

// A plan, and how far it has got. `done` is the number of moves that the crew has reported.
pub data Work { id: Text, plan: Plan, stage: Stage = :proposed, done: Size = 0 }

// Whether this has the same moves as `earlier`, under the same id, and has got at least as far.
pub fn Work.continues(self, earlier: Work) -> Bool {
  @id == earlier.id
    and @plan.start == earlier.plan.start
    and @plan.moves == earlier.plan.moves
    and @plan.keep_off == earlier.plan.keep_off
    and @done >= earlier.done
}

// `revision` goes up each time that the yard is recorded or changes. `work` is the latest plan,
// which is dropped when the yard or the trains that it was made for are replaced, or when wagons
// arrive in the way of its moves.
pub type Shift {
  pub readonly yard: Yard = Yard.empty(),
  pub readonly revision: Int = 0,
  pub readonly trains: List<Train> = [],
  pub readonly work: Work? = none,
}
  claim if @work is some(work) {
    work.plan.trains == @trains and work.done <= work.plan.moves.size
  }

  claim if @work is some(work) and work.stage is :proposed { work.done == 0 }

  // The yard is the plan's, with just the reported moves and all of the traffic.
  claim if @work is some(work) {
    @yard.layout() == work.plan.layout_after(work.done)
      and every event in work.plan.traffic { event.after_move <= work.done }
  }

  claim if @work is some(work) and work.stage is not :proposed {
    (work.stage is :completed) == (work.done == work.plan.moves.size)
  }

  // A revision never stands for two different yards, so whoever sends one has seen the yard as it
  // is.
  claim every method {
    @revision > old @revision or (@revision == old @revision and @yard == old @yard)
  }

  // Nothing else adds or loses a wagon.
  claim every method except [record_yard, arrive, depart] { @yard.is_rearranged(old @yard) }

  // Nothing replaces a plan, or takes back its reported moves, while the crew works on it.
  claim every method {
    if (old @work) is some(was) and was.stage is :accepted {
      @work is some(work) and work.continues(was)
    }
  }

  claim every method except [arrive, depart] {
    if (old @work) is some(was) and was.stage is :accepted { @work?.plan == some(was.plan) }
  }

  // A train that's ready stays so, through any plan, until it leaves or the yard or the list is
  // replaced.
  claim every method except [record_yard, list_trains, depart] {
    @trains == old @trains and every at, standing in (old self).standings() {
      if standing.status is :ready { @standings()[at].status is :ready }
    }
  }

  // Until then, a train that has a plan keeps one too, wherever the crew stops. `arrive` and
  // `depart` say which plans they keep.
  claim every method except [record_yard, list_trains, arrive, depart] {
    if (old @work) is some(was) {
      @work is some(work) and every at, problems in was.plan.problems {
        if problems.is_empty() { work.plan.problems.get(at)?.size == 0 }
      }
    }
  }

  // A train that's shown as wanting another's wagon becomes ready only when someone has the trains
  // judged again. `depart` is left out since it changes the trains' places in the list.
  claim every method except [record_yard, list_trains, propose, depart] {
    every at, was in (old self).standings() {
      if was.has_wagon_taken() { @standings()[at].status is not :ready }
    }
  }

  // No plan lets a train jump the queue for a wagon or a track.
  claim every method except [depart] {
    if @work is some(work) { (old self).is_fair(work.plan) }
  }

pub Shift is store.Row
pub Shift is Equal

pub fn Shift.new() -> Shift { Shift {} }

pub type Refusal =
  | yard_changed
  | too_many_trains
  | train_listed_twice
  | plan_outdated
  | no_such_plan
  | crew_at_work
  | not_accepted
  | plan_closed
  | no_such_move
  | already_further
  | no_such_train
  | not_ready
  | unknown_track
  | track_in_use

// While it is, the wagons may not be where the yard says.
pub fn Shift.is_crew_at_work(self) -> Bool {
  claim result == (@work is some(work) and work.stage is :accepted)

  @work?.stage == :accepted
}

// Replaces the yard. `seen_revision` is the one that the caller started from, so that they can't
// undo a change that they haven't seen.
pub fn Shift.record_yard(edit self, take yard: Yard, seen_revision: Int) {
  claim succeeds == (seen_revision == old @revision and not (old self).is_crew_at_work())
  claim if succeeds {
    @yard == old yard and @revision > seen_revision and @trains == old @trains and @work is none
  } else {
    self == old self
  }

  if @is_crew_at_work() { fail Refusal.crew_at_work }
  if seen_revision != @revision { fail Refusal.yard_changed }
  @work = none
  @yard = yard
  @revision += 1
}

// Replaces the list of wanted trains. One that doesn't match the yard is kept, and is reported by
// `standings`, since its wagons may yet arrive.
pub fn Shift.list_trains(edit self, take trains: List<Train>) {
  claim @yard == old @yard and @revision == old @revision
  claim succeeds
    == (not (old self).is_crew_at_work()
      and (old trains).size <= max_trains
      and are_distinct((old trains).map(train => train.name)))
  claim if succeeds { @trains == old trains and @work is none } else { self == old self }

  if @is_crew_at_work() { fail Refusal.crew_at_work }
  if trains.size > max_trains { fail Refusal.too_many_trains }
  if first_repeat(trains.map(train => train.name)) is not none { fail Refusal.train_listed_twice }
  @work = none
  @trains = trains
}

// A train that has a plan, and what would be reported for it if some tracks were kept off.
pub data WouldLosePlan { train: Name, problem: ProblemKind }

// The train is ready, or the latest plan has planned it.
spec fn Shift.goes_first(self, at: Int) -> Bool {
  @standings().get(at)?.status == :ready
    or (@work is some(work) and work.plan.problems.get(at)?.size == 0)
}

// The train suits the yard. No other that does, and is earlier or goes first, clashes with it.
spec fn Shift.is_unrivaled(self, at: Int) -> Bool {
  train = @trains.get(at) else return false
  train.suits(@yard) and every other_at, other in @trains {
    is_ahead = other_at < at or (other_at > at and @goes_first(other_at))
    not (is_ahead and other.suits(@yard) and train.clashes_with(other))
  }
}

// A train that doesn't go first gets no wagon or track that an earlier, unrivaled one wants.
spec fn Shift.is_fair(self, plan: Plan) -> Bool {
  every later, train in @trains {
    if plan.problems.get(later)?.size == 0 and not @goes_first(later) {
      every earlier in 0..later {
        not (@is_unrivaled(earlier) and train.clashes_with(@trains[earlier]))
      }
    }
  }
}

// Plans what's left to do, with no move on a track in `names`. It begins with the latest plan's
// remaining moves if it can. Starting afresh could lose a train, since another may take the room
// that it needs, as one does that only happens to stand at a stop.
pub fn Shift.next_plan(self, names: [Name] = []) -> Plan {
  claim if succeeds {
    every name in names { @yard.find_track(name) is not none }
  }

  // It keeps off just the tracks that this call names.
  claim if succeeds {
    result.start == @yard
      and every at, track in @yard.tracks { result.keep_off.has(at) == names.has(track.name) }
  }

  keep_off = @yard.find_tracks(names) else fail Refusal.unknown_track
  ahead = @trains_ahead()
  options = Options { ahead, keep_off }
  work = @work else return make_plan(@yard, @trains, options)
  if not keep_off.any(track => @has_move_left_on(track)) {
    remaining = work.plan.moves[work.done..]
    return make_plan(@yard, @trains, Options { ..options, first_moves: remaining })
  }

  afresh = make_plan(@yard, @trains, options)
  if not @is_set_back_by(afresh) { return afresh }
  first_moves = @moves_for_planned_trains(keep_off)
  make_plan(@yard, @trains, Options { ..options, first_moves })
}

// Returns the positions of the trains that get their tracks and wagons first in a new plan. Their
// order doesn't matter, since no two of them clash.
fn Shift.trains_ahead(self) -> List<Size> {
  claim every at in result { at < @trains.size }
  claim every at, _ in @trains { result.has(at) == @goes_first(at) }

  var ahead = List<Size>()
  for at, standing in @standings() {
    is_ahead = match standing.status {
      :ready => true
      :waiting => @work is not none
      :no_plan => false
    }

    if is_ahead { ahead.push(at) }
  }

  ahead
}

// Assembles just the trains that have a plan, so that no other takes their tracks, wagons or room.
fn Shift.moves_for_planned_trains(self, keep_off: [Size]) -> List<Move> {
  var planned = List<Train>(), waiting = List<Size>()
  for at, standing in @standings() {
    if standing.status is :no_plan { continue }
    if standing.status is :waiting { waiting.push(planned.size) }
    planned.push(@trains[at])
  }

  plan = make_plan(@yard, planned, Options { keep_off, may_disturb: waiting })
  for at, train in plan.trains {
    if plan.problems[at].first() is some(problem) {
      fail WouldLosePlan { train: train.name, problem: problem.kind }
    }
  }

  plan.moves
}

// Whether `plan` touches or leaves out a ready train, or leaves out one that has a plan.
fn Shift.is_set_back_by(self, plan: Plan) -> Bool {
  require plan.trains == @trains

  // Shift's own claims show that this refuses enough. Nor does it refuse a plan for nothing.
  claim if result {
    any at, standing in @standings() {
      is_left_out = not plan.problems[at].is_empty()
      (standing.status is :ready and (is_left_out or not plan.leaves_alone(@trains[at], 0)))
        or (is_left_out and @work is some(work) and work.plan.problems[at].is_empty())
    }
  }

  for at, standing in @standings() {
    match standing.status {
      :ready => if plan.ready_after(at) != 0 { return true }
      :waiting => if @work is not none and plan.ready_after(at) is none { return true }
      :no_plan => {}
    }
  }

  false
}

// Whether `plan` has a train whose track or wagon should go to another. The planner makes no such
// plan, but a train that it put ahead may have lost its place since.
fn Shift.is_out_of_turn(self, plan: Plan) -> Bool {
  require plan.trains == @trains
  claim result == any at, problems in check_in_turn(@trains, @yard, @trains_ahead()) {
    plan.problems[at].is_empty() and not problems.is_empty()
  }

  claim result or @is_fair(plan)

  checked = check_in_turn(@trains, @yard, @trains_ahead())
  prove every at, problems in checked {
    if @is_unrivaled(at) { problems.is_empty() }
  }

  for at, problems in checked {
    if plan.problems[at].is_empty() and not problems.is_empty() { return true }
  }

  false
}

// Makes this the latest plan.
pub fn Shift.propose(edit self, id: Str, take plan: Plan) {
  claim @yard == old @yard and @revision == old @revision and @trains == old @trains
  claim succeeds
    == (not (old self).is_crew_at_work()
      and (old plan).start == @yard
      and (old plan).traffic.is_empty()
      and (old plan).trains == @trains
      and not (old self).is_set_back_by(old plan)
      and not (old self).is_out_of_turn(old plan))
  claim if succeeds {
    @work is some(work) and work.id == id and work.plan == old plan and work.stage is :proposed
  } else {
    self == old self
  }

  if @is_crew_at_work() { fail Refusal.crew_at_work }
  if plan.start != @yard or not plan.traffic.is_empty() { fail Refusal.plan_outdated }
  if plan.trains != @trains or @is_set_back_by(plan) { fail Refusal.plan_outdated }
  if @is_out_of_turn(plan) { fail Refusal.plan_outdated }

  // The ready trains stay ready.
  prove every at, standing in @standings() {
    if standing.status is :ready {
      plan.problems[at].is_empty() and plan.leaves_alone(@trains[at], 0)
    }
  }

  @work = Work { id, plan }
}

// Hands a plan to the crew. Accepting it again changes nothing.
pub fn Shift.accept(edit self, id: Str) {
  claim @yard == old @yard and @revision == old @revision
  claim succeeds == ((old @work) is some(was) and was.id == id and was.stage is not :stopped)
  claim if self != old self {
    @work is some(work)
      and work.id == id
      and work.done == 0
      and work.plan.layout_after(0) == @yard.layout()
  }

  // The crew is then at work on the plan that the foreman saw, unless it has no moves.
  claim if (old @work) is some(was) and was.id == id and was.stage is :proposed {
    @work is some(work)
      and work.plan == was.plan
      and work.stage == if was.plan.moves.is_empty() { Stage.completed } else { :accepted }
  } else {
    self == old self
  }

  var work = copy @work_named(id)
  match work.stage {
    :proposed => work.stage = if work.plan.moves.is_empty() { :completed } else { :accepted }
    :accepted | :completed => return
    :stopped => fail Refusal.plan_closed
  }

  @work = work
}

// Commits a plan's moves up to and including `last_move`. That ends the crew's work on it, unless
// they're `still_working`. Repeating the latest report changes nothing.
pub fn Shift.report(edit self, id: Str, last_move: Size, still_working: Bool) {
  // Just the moves since the last report are made, and no wagon comes or goes.
  claim if self != old self {
    (old @work) is some(was)
      and was.id == id
      and was.stage is :accepted
      and @yard.position() == replayed((old @yard).position(), was.plan.moves[was.done..last_move])
      and @yard.is_rearranged(old @yard)
  }

  claim if succeeds { @work?.done == some(last_move) } else { self == old self }

  // The crew can always report any move from the last one that it reported.
  claim if (old @work) is some(was) and was.id == id and was.stage is :accepted {
    succeeds == (was.done <= last_move <= was.plan.moves.size)
  }

  // A crew that got no reply can send its report again, and nothing moves twice.
  claim if (old @work) is some(was) and was.id == id and was.done == last_move {
    if was.stage is :completed
        or was.stage == if still_working { Stage.accepted } else { :stopped } {
      succeeds and self == old self
    }
  }

  // The yard stays the crew's just while they say that they're working and have moves left.
  claim if succeeds {
    @work is some(work) and work.id == id and work.plan == (old @work)?.plan and match work.stage {
      :proposed => false
      :accepted => still_working and last_move < work.plan.moves.size
      :stopped => not still_working and last_move < work.plan.moves.size
      :completed => last_move == work.plan.moves.size
    }
  }

  var work = copy @work_named(id)
  if work.stage is :proposed { fail Refusal.not_accepted }
  if last_move > work.plan.moves.size { fail Refusal.no_such_move }
  stage: Stage = if last_move == work.plan.moves.size {
    :completed
  } else if still_working {
    :accepted
  } else {
    :stopped
  }

  if stage == work.stage and last_move == work.done { return }
  if work.stage is not :accepted { fail Refusal.plan_closed }
  if last_move < work.done { fail Refusal.already_further }

  proof remaining_moves_are_undisturbed(self, work, last_move)
  yard = @yard.after(work.plan.moves[work.done..last_move]) catch _ {
    panic("a kept plan's remaining moves are legal")
  }

  if last_move > work.done { @revision += 1 }
  work.stage = stage
  work.done = last_move
  @work = work
  @yard = yard
}

// Whatever has arrived or left, a kept plan's moves up to `last` are legal in the yard as it is.
// They take the wagons that they were planned to, and leave the yard as the plan shows it.
pub proof fn remaining_moves_are_undisturbed(shift: Shift, work: Work, last: Size) {
  require shift.work == some(work), work.done <= last <= work.plan.moves.size

  spec plan = work.plan
  spec reached = replayed(shift.yard.position(), plan.moves[work.done..last])
  claim shift.yard.allows_all(plan.moves[work.done..last])
  claim reached == plan.position_after(last)
  claim if plan.moves.get(last) is some(next) {
    carried(reached, next) == carried(replayed(plan.start.position(), plan.moves[..last]), next)
  }

  decreases last

  later_moves_are_undisturbed(plan, work.done, last)
  if work.done < last {
    remaining_moves_are_undisturbed(shift, work, last - 1)
    later_moves_are_undisturbed(plan, work.done, last - 1)
  }
}

// There's a plan just if `earlier` had one. It has the same id, stage, moves and progress, and
// shows the moves before the last reported one as they were.
spec fn Shift.keeps_plan_of(self, earlier: Shift) -> Bool {
  was = earlier.work else return @work is none
  work = @work else return false
  work.continues(was)
    and work.stage == was.stage
    and work.done == was.done
    and every number in 0..was.done {
      work.plan.position_after(number) == was.plan.position_after(number) and every name: Name {
        work.plan.shows_ready(name, number) == was.plan.shows_ready(name, number)
      }
    }
}

// Takes a ready train out of the yard, the list and the plan, and returns it.
pub fn Shift.depart(edit self, name: Str) -> Train {
  spec listed_at = (old @trains).find_where(train => train.name == name)
  claim succeeds == (listed_at is some(at) and (old self).standings()[at].status is :ready)
  claim if succeeds {
    @revision == old @revision + 1 and @keeps_plan_of(old self)
  } else {
    self == old self
  }

  // Just that train's wagons leave, and no others move.
  claim if succeeds {
    (old @yard).find_track(result.track) is some(track)
      and @yard.position() == cleared((old @yard).position(), track)
      and every wagon: Name {
        @yard.places_of(wagon) == (old @yard).places_of(wagon) - result.wagons.count_of(wagon)
      }
  }

  // The other trains stay listed, and stay ready or planned if they were.
  claim if succeeds and listed_at is some(gone) {
    result == (old @trains)[gone]
      and @trains == (old @trains).without(gone)
      and every at, was in (old self).standings().without(gone) {
        (if was.status is :ready { @standings()[at].status is :ready })
          and if @work is not none { @standings()[at].status == was.status }
      }
  }

  at = @trains.find_where(train => train.name == name) else fail Refusal.no_such_train
  if @standings()[at].status is not :ready { fail Refusal.not_ready }
  track = @yard.find_track(@trains[at].track) else panic("a ready train has a track")

  if edit @work is some(work) { work.plan.depart(at, work.done) }
  @yard.clear(track)
  @revision += 1
  @trains.remove(at)
}

// A train that an arrival would make ready, though it's shown that another has this wagon.
pub data WouldTakeWagon { train: Name, wagon: Name, taken_by: Name }

// The arrival would leave no plan, and a train that's shown with a taken wagon would stand
// complete.
spec fn Shift.would_give_away_wagon(self, track: Size, wagons: [Name]) -> Bool {
  (@work is none or @has_move_left_on(track)) and any at, train in @trains {
    @standings()[at].has_wagon_taken()
      and stands_at(train, @yard, arrived(@yard.position(), track, wagons))
      and not train.is_copy_of_any(@trains[..at])
  }
}

// Puts new wagons at a track's open end. That drops a plan whose remaining moves use the track.
pub fn Shift.arrive(edit self, track_name: Str, wagons: TrainWagons) {
  claim succeeds
    == ((old @yard).find_track(track_name) is some(track)
      and (old @yard).can_take(track, wagons)
      and not (old self).has_ready_train_on(track_name)
      and not ((old self).is_crew_at_work() and (old self).has_move_left_on(track))
      and not (old self).would_give_away_wagon(track, wagons))
  claim if succeeds { @revision == old @revision + 1 } else { self == old self }

  // Just these wagons come, and no others move.
  claim if succeeds and (old @yard).find_track(track_name) is some(track) {
    @yard.position() == arrived((old @yard).position(), track, wagons) and every wagon: Name {
      @yard.places_of(wagon) == (old @yard).places_of(wagon) + wagons.count_of(wagon)
    }
  }

  claim if succeeds and (old @yard).find_track(track_name) is some(track) {
    if (old self).has_move_left_on(track) { @work is none } else { @keeps_plan_of(old self) }
  }

  // A plan never turns wagons away from a track that it keeps off, and isn't dropped for them.
  claim if (old @work) is some(was) and (old @yard).find_track(track_name) is some(track) {
    has_room = (old @yard).can_take(track, wagons) and not (old self).has_ready_train_on(track_name)
    if was.plan.keep_off.has(track) and has_room { succeeds and @work is not none }
  }

  // Under a plan that's kept, no train's status changes.
  claim if @work is not none {
    every at, was in (old self).standings() { @standings()[at].status == was.status }
  }

  track = @yard.find_track(track_name) else fail Refusal.unknown_track
  if @yard.first_listed_twice(wagons) is some(wagon) { fail BadLayout.wagon_listed_twice(wagon) }
  is_in_the_way = @has_move_left_on(track)
  if @has_ready_train_on(track_name) or (is_in_the_way and @is_crew_at_work()) {
    fail Refusal.track_in_use
  }

  yard = @yard.with_arrival(track, wagons)
  leaves_no_plan = @work is none or is_in_the_way
  if leaves_no_plan and @first_to_take_wagon(yard) is some(taken) { fail taken }

  @yard = yard
  @revision += 1
  if is_in_the_way { @work = none }
  if edit @work is some(work) { work.plan.arrive(track, wagons, work.done) }
}

// Returns the first train that's shown with a taken wagon, and is ready in `yard` with no plan.
fn Shift.first_to_take_wagon(self, yard: Yard) -> WouldTakeWagon? {
  claim (result is not none) == any at, train in @trains {
    @standings()[at].has_wagon_taken()
      and train.stands_in(yard)
      and not train.is_copy_of_any(@trains[..at])
  }

  after = Shift { yard, trains: @trains }.standings()
  for at, standing in @standings() {
    if after[at].status is not :ready { continue }
    taken = standing.problems.first_where(problem => problem.kind is :wagon_taken) else continue
    return WouldTakeWagon {
      train: @trains[at].name,
      wagon: taken.wagon else panic("the problem names its wagon"),
      taken_by: taken.taken_by else panic("the problem names the other train"),
    }
  }

  none
}

fn Shift.has_move_left_on(self, track: Size) -> Bool {
  @work is some(work) and is_used_after(work.done, track, work.plan.moves)
}

fn Shift.has_ready_train_on(self, track_name: Str) -> Bool {
  claim result == any at, train in @trains {
    train.track == track_name and @standings()[at].status is :ready
  }

  for at, standing in @standings() {
    if standing.status is :ready and @trains[at].track == track_name { return true }
  }

  false
}

pub fn Shift.work_named(self, id: Str) -> read Work {
  if @work is some(work) and work.id == id { work } else { fail Refusal.no_such_plan }
}

pub type Status = ready | waiting | no_plan
pub data Standing { status: Status, problems: List<Problem> }

spec fn Standing.has_wagon_taken(self) -> Bool {
  any problem in @problems { problem.kind is :wagon_taken }
}

// Says how each of the wanted trains stands.
pub fn Shift.standings(self) -> List<Standing> {
  claim result.size == @trains.size
  claim every at, standing in result {
    if standing.status is :ready {
      @trains[at].stands_in(@yard) and standing.problems.is_empty()
    }
  }

  // No track or wagon is in two ready trains.
  claim every at, standing in result {
    every other in 0..at {
      if standing.status is :ready and result[other].status is :ready {
        not @trains[at].clashes_with(@trains[other])
      }
    }
  } by {
    standing_trains_are_apart(@trains[at], @trains[other], @yard)
  }

  // A planned train is ready just when no move that's still to come is on its track.
  claim if @work is some(work) {
    every at, standing in result {
      (standing.status is :ready)
        == (work.plan.problems[at].is_empty() and work.plan.leaves_alone(@trains[at], work.done))
    }
  }

  // Once the crew has finished, no train is left waiting.
  claim if @work?.stage == :completed {
    every standing in result { standing.status is not :waiting }
  }

  // With no plan, a train has the problems that the check finds, and is ready if it stands
  // complete.
  claim if @work is none {
    every at, standing in result {
      standing.problems == check_trains(@trains, @yard)[at]
        and (standing.status is :no_plan) == not standing.problems.is_empty()
        and (standing.status is :ready)
          == (@trains[at].stands_in(@yard) and not @trains[at].is_copy_of_any(@trains[..at]))
    }
  }

  // A train that the plan leaves out is reported.
  claim if @work is some(work) {
    every at, standing in result {
      standing.problems == work.plan.problems[at]
        and (standing.status is :no_plan) == not work.plan.problems[at].is_empty()
    }
  }

  problems = if @work is some(work) {
    copy work.plan.problems
  } else {
    check_trains(@trains, @yard)
  }

  List.filled_by(@trains.size, at => {
    status: Status = if not problems[at].is_empty() {
      :no_plan
    } else if @is_ready(at) {
      :ready
    } else {
      :waiting
    }

    Standing { status, problems: problems[at] }
  })
}

fn Shift.is_ready(self, train_at: Size) -> Bool {
  require train_at < @trains.size
  claim result
    == if @work is some(work) {
      work.plan.problems[train_at].is_empty()
        and work.plan.leaves_alone(@trains[train_at], work.done)
    } else {
      @trains[train_at].stands_in(@yard)
    }

  claim if result { @trains[train_at].stands_in(@yard) }

  work = @work else return @trains[train_at].stands_in(@yard)
  work.plan.is_ready(train_at, work.done)
}
