// Choosing the next plan, and making it the latest. No train may lose by it.
part of shift

// The train is ready, or the latest plan has planned it.
spec fn Shift.goes_first(self, at: Int) -> Bool {
  @standings().get(at)?.status == :ready
    or (@work is some(work) and work.plan.problems.get(at)?.size == 0)
}

// The train suits the yard. No other that does, and is earlier or goes first, clashes with it.
spec fn Shift.is_unrivaled(self, at: Int) -> Bool {
  train = @trains.get(at) else return false
  train.suits(@yard) and every other_at, other in @trains {
    is_ahead = other_at < at or (other_at > at and @goes_first(other_at))
    not (is_ahead and other.suits(@yard) and train.clashes_with(other))
  }
}

// A train that doesn't go first gets no wagon or track that an earlier, unrivaled one wants.
spec fn Shift.is_fair(self, plan: Plan) -> Bool {
  every later, train in @trains {
    if plan.problems.get(later)?.size == 0 and not @goes_first(later) {
      every earlier in 0..later {
        not (@is_unrivaled(earlier) and train.clashes_with(@trains[earlier]))
      }
    }
  }
}

// A train that has a plan, and what would be reported for it if some tracks were kept off.
pub data WouldLosePlan { train: Name, problem: ProblemKind }

// Plans what's left to do, with no move on a track in `names`. It begins with the latest plan's
// remaining moves if it can. Starting afresh could lose a train, since another may take the room
// that it needs, as one does that only happens to stand at a stop.
pub fn Shift.next_plan(self, names: [Name] = []) -> Plan {
  claim if succeeds {
    every name in names { @yard.find_track(name) is not none }
  }

  // It keeps off just the tracks that this call names.
  claim if succeeds {
    result.start == @yard
      and every at, track in @yard.tracks { result.keep_off.has(at) == names.has(track.name) }
  }

  keep_off = @yard.find_tracks(names) else fail Refusal.unknown_track
  ahead = @trains_ahead()
  options = Options { ahead, keep_off }
  work = @work else return make_plan(@yard, @trains, options)
  if not keep_off.any(track => @has_move_left_on(track)) {
    remaining = work.plan.moves[work.done..]
    return make_plan(@yard, @trains, Options { ..options, first_moves: remaining })
  }

  afresh = make_plan(@yard, @trains, options)
  if not @is_set_back_by(afresh) { return afresh }
  first_moves = @moves_for_planned_trains(keep_off)
  make_plan(@yard, @trains, Options { ..options, first_moves })
}

// A waiting train is planned only if there's a plan. With none, it has merely passed the check.
fn Shift.is_ready_or_planned(self, standing: Standing) -> Bool {
  match standing.status {
    :ready => true
    :waiting => @work is not none
    :no_plan => false
  }
}

// Returns the positions of the trains that get their tracks and wagons first in a new plan. Their
// order doesn't matter, since no two of them clash.
fn Shift.trains_ahead(self) -> List<Size> {
  claim every at in result { at < @trains.size }
  claim every at, _ in @trains { result.has(at) == @goes_first(at) }

  var ahead = List<Size>()
  for at, standing in @standings() {
    if @is_ready_or_planned(standing) { ahead.push(at) }
  }

  ahead
}

// Assembles just the trains that have a plan, so that no other takes their tracks, wagons or room.
fn Shift.moves_for_planned_trains(self, keep_off: [Size]) -> List<Move> {
  var planned = List<Train>(), waiting = List<Size>()
  for at, standing in @standings() {
    if not @is_ready_or_planned(standing) { continue }
    if standing.status is :waiting { waiting.push(planned.size) }
    planned.push(@trains[at])
  }

  plan = make_plan(@yard, planned, Options { keep_off, may_disturb: waiting })
  for at, train in plan.trains {
    if plan.problems[at].first() is some(problem) {
      fail WouldLosePlan { train: train.name, problem: problem.kind }
    }
  }

  plan.moves
}

// Whether `plan` touches or leaves out a ready train, or leaves out one that has a plan.
fn Shift.is_set_back_by(self, plan: Plan) -> Bool {
  require plan.trains == @trains

  // Shift's own claims show that this refuses enough. Nor does it refuse a plan for nothing.
  claim if result {
    any at, standing in @standings() {
      is_left_out = not plan.problems[at].is_empty()
      (standing.status is :ready and (is_left_out or not plan.leaves_alone(@trains[at], 0)))
        or (is_left_out and @work is some(work) and work.plan.problems[at].is_empty())
    }
  }

  for at, standing in @standings() {
    if not @is_ready_or_planned(standing) { continue }
    moves_needed = plan.ready_after(at) else return true
    if standing.status is :ready and moves_needed > 0 { return true }
  }

  false
}

// Whether `plan` has a train whose track or wagon should go to another. The planner makes no such
// plan, but a train that it put ahead may have lost its place since.
fn Shift.is_out_of_turn(self, plan: Plan) -> Bool {
  require plan.trains == @trains
  claim result == any at, problems in check_in_turn(@trains, @yard, @trains_ahead()) {
    plan.problems[at].is_empty() and not problems.is_empty()
  }

  claim result or @is_fair(plan)

  checked = check_in_turn(@trains, @yard, @trains_ahead())
  prove every at, problems in checked {
    if @is_unrivaled(at) { problems.is_empty() }
  }

  for at, problems in checked {
    if plan.problems[at].is_empty() and not problems.is_empty() { return true }
  }

  false
}

// Makes this the latest plan. It came from an earlier reading of the shift, so it may be outdated.
pub fn Shift.propose(edit self, id: Str, take plan: Plan) {
  claim @yard == old @yard and @revision == old @revision and @trains == old @trains
  claim succeeds
    == (not (old self).is_crew_at_work()
      and (old plan).start == @yard
      and (old plan).traffic.is_empty()
      and (old plan).trains == @trains
      and not (old self).is_set_back_by(old plan)
      and not (old self).is_out_of_turn(old plan))
  claim if succeeds {
    @work is some(work) and work.id == id and work.plan == old plan and work.stage is :proposed
  } else {
    self == old self
  }

  if @is_crew_at_work() { fail Refusal.crew_at_work }

  // It has to be a new plan, for the yard and the list as they are now.
  is_current = plan.start == @yard and plan.traffic.is_empty() and plan.trains == @trains
  if not is_current { fail Refusal.plan_outdated }

  // Even so, the latest plan may have changed meanwhile. A newer one can have a train that this
  // lacks, and if it was dropped, its trains no longer go first.
  if @is_set_back_by(plan) or @is_out_of_turn(plan) { fail Refusal.plan_outdated }

  // The ready trains stay ready.
  prove every at, standing in @standings() {
    if standing.status is :ready {
      plan.problems[at].is_empty() and plan.leaves_alone(@trains[at], 0)
    }
  }

  @work = Work { id, plan }
}
