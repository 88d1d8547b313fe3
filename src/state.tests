// These tests break each rule in `State.rules` on purpose. The routes never do, so nothing else
// would notice if a rule were weakened or removed.
import ./helpers { train, yard_of }

// Returns whether the rules let this member make the edit.
fn is_allowed(before: State, user_id: Str, make_edit: fn(edit State)) -> Bool {
  role = if user_id == "admin" { access.admin_role } else { 0 }
  var after = copy before, tx = saved_state.fake_tx(user_id, Moment.epoch(), role)
  make_edit(edit after)
  saved_state.run_rules(before, after, edit tx)
  tx.broken_rule is none
}

// Each member's id is the name of their job.
fn staffed() -> State {
  var state = State {}
  for job in Job.all { state.jobs.insert(job.name, job) }
  state
}

test "only the admin gives out jobs" {
  user_id = each("admin", "dispatcher", "foreman", "crew", "")
  is_promoted = is_allowed(staffed(), user_id, state => state.jobs.put("crew", :foreman))
  expect is_promoted == (user_id == "admin")
}

test "only a dispatcher or a foreman records the yard" {
  user_id = each("admin", "dispatcher", "foreman", "crew", "")
  is_recorded = is_allowed(staffed(), user_id, state => {
    state.shift.record_yard(yard_of(1, [(1, "a")]), 0) catch _ { panic("it was refused") }
  })

  expect is_recorded == (user_id is "dispatcher" | "foreman")
}

test "only a dispatcher lists the trains" {
  user_id = each("admin", "dispatcher", "foreman", "crew", "")
  is_listed = is_allowed(staffed(), user_id, state => {
    state.shift.list_trains([train(0, "a")]) catch _ { panic("it was refused") }
  })

  expect is_listed == (user_id == "dispatcher")
}
