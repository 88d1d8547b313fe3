// These tests break each rule in `State.rules` on purpose. The routes never do, so nothing else
// would notice if a rule were weakened or removed.
import ./helpers { shift_of, train, yard_of }
import ./planner/planner

// Returns whether the rules let this member make the edit.
fn is_allowed(before: State, user_id: Str, make_edit: fn(edit State)) -> Bool {
  role = if user_id == "admin" { access.admin_role } else { 0 }
  var after = copy before, tx = saved_state.fake_tx(user_id, Moment.epoch(), role)
  make_edit(edit after)
  saved_state.run_rules(before, after, edit tx)
  tx.broken_rule is none
}

// A public route's changes are made for "".
const users: List<Text> = ["admin", "dispatcher", "foreman", "crew", ""]

fn who_may(before: State, make_edit: fn(edit State)) -> List<Text> {
  users.filter(user_id => is_allowed(before, user_id, make_edit))
}

// Each member's id is the name of their job.
fn staffed() -> State {
  var state = State {}
  for job in Job.all { state.jobs.insert(job.name, job) }
  state
}

test "only the admin gives out jobs" {
  allowed = who_may(staffed(), state => state.jobs.put("crew", :foreman))
  expect allowed == ["admin"]
}

test "only a dispatcher or a foreman records the yard" {
  allowed = who_may(staffed(), state => {
    state.shift.record_yard(yard_of(1, [(1, "a")]), 0) catch _ { panic("it was refused") }
  })

  expect allowed == ["dispatcher", "foreman"]
}

test "only a dispatcher lists the trains" {
  allowed = who_may(staffed(), state => {
    state.shift.list_trains([train(0, "a")]) catch _ { panic("it was refused") }
  })

  expect allowed == ["dispatcher"]
}

fn with_proposed_plan() -> State {
  var state = staffed()
  state.shift = shift_of(yard_of(1, [(1, "a"), (1, "")]), [train(1, "a")])
  state.shift.propose("p", planner.make_plan(state.shift.yard, state.shift.trains))
  state
}

test "only a dispatcher or a foreman makes a plan" {
  allowed = who_may(with_proposed_plan(), state => {
    plan = planner.make_plan(state.shift.yard, state.shift.trains)
    state.shift.propose("q", plan) catch _ { panic("it was refused") }
  })

  expect allowed == ["dispatcher", "foreman"]
}

test "only a foreman accepts a plan" {
  allowed = who_may(with_proposed_plan(), state => {
    state.shift.accept("p") catch _ { panic("it was refused") }
  })

  expect allowed == ["foreman"]
}

test "only the crew or a foreman reports moves" {
  var before = with_proposed_plan()
  before.shift.accept("p")
  last_move = each(0, 1)  // Reporting 0 calls the plan off, though the yard doesn't change.
  allowed = who_may(before, state => {
    state.shift.report("p", last_move, false) catch _ { panic("it was refused") }
  })

  expect allowed == ["foreman", "crew"]
}

test "only a foreman can put a crew back to work" {
  var before = with_proposed_plan()
  before.shift.accept("p")
  at_work = copy before.shift
  before.shift.report("p", 0, false)
  expect who_may(before, state => state.shift = at_work) == ["foreman"]
}

test "only a foreman can accept a plan under the id of one that was stopped" {
  var before = with_proposed_plan()
  before.shift.accept("p")
  before.shift.report("p", 0, false)
  var finished = copy before.shift
  finished.propose("p", finished.next_plan())
  finished.accept("p")
  finished.report("p", 2, false)
  expect who_may(before, state => state.shift = finished) == ["foreman"]
}

test "only a dispatcher or a foreman drops a plan" {
  before = with_proposed_plan()
  var dropped = copy before.shift
  dropped.list_trains(dropped.trains)
  allowed = who_may(before, state => state.shift = dropped)
  expect allowed == ["dispatcher", "foreman"]
}

test "only a dispatcher or a foreman raises the revision of a yard that's unchanged" {
  var revised = Shift.new()
  revised.record_yard(revised.yard, 0)
  allowed = who_may(staffed(), state => state.shift = revised)
  expect allowed == ["dispatcher", "foreman"]
}

test "nobody can change the yard without raising its revision" {
  var before = staffed(), other = Shift.new()
  before.shift.record_yard(yard_of(1, [(1, "a")]), 0)
  times = each(0, 1, 2)
  for revision in 0..times { other.record_yard(yard_of(1, [(1, "b")]), revision) }
  expect is_allowed(before, "foreman", state => state.shift = other) == (times == 2)
}

test "nobody can take a plan from a crew that's at work" {
  var before = with_proposed_plan()
  var other = copy before.shift
  before.shift.accept("p")
  match each("unaccepted", "dropped", "replaced") {
    "unaccepted" => {}
    "dropped" => other.list_trains(other.trains)
    else => {
      other.propose("q", planner.make_plan(other.yard, other.trains))
      other.accept("q")
    }
  }

  expect not is_allowed(before, "foreman", state => state.shift = other)
}

// "a" is ready, and the crew is at work on "b".
fn with_ready_train() -> State {
  var state = staffed()
  state.shift =
    shift_of(yard_of(1, [(1, "a"), (1, "b"), (1, ""), (1, "")]), [train(0, "a"), train(2, "b")])
  state.shift.propose("p", state.shift.next_plan())
  state.shift.accept("p")
  state
}

fn with_departure() -> State {
  var state = with_ready_train()
  state.register.insert(2, register.depart(edit state.shift, "a", Moment.epoch()))
  state
}

test "only a dispatcher or a foreman records traffic" {
  after = with_departure()
  allowed = who_may(with_ready_train(), state => state = copy after)
  expect allowed == ["dispatcher", "foreman"]
}

test "an entry has to say just what was changed" {
  var after = with_departure()
  match each("no change", "a report too", "other wagons", "another time") {
    "no change" => after.shift = with_ready_train().shift
    "a report too" => after.shift.report("p", 0, false)
    "other wagons" => expect after.register.update(2, entry => entry.wagons = ["b"])
    else => expect after.register.update(2, entry => entry.time += 1h)
  }

  expect not is_allowed(with_ready_train(), "foreman", state => state = copy after)
}

test "nobody can edit or remove an entry" {
  var after = with_departure()
  match each("removed", "edited") {
    "removed" => after.register.remove(2)
    else => expect after.register.update(2, entry => entry.track = "1")
  }

  expect not is_allowed(with_departure(), each("admin", "foreman"), state => state = copy after)
}
