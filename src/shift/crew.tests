import ../helpers { picture, yard_of }

test "a crew that's still working reports as it goes, and only forward" {
  var shift = accepted()
  for _ in 0..2 { shift.report("p", 2, still_working: true) }
  expect picture(shift.yard) == ": bc|a|" and shift.revision == 2
  expect shift.statuses() == [:ready, :waiting] and shift.is_crew_at_work()
  expect shift.report("p", 1, each(false, true)) fails :already_further

  shift.report("p", 4, still_working: true)
  expect shift.statuses() == [:ready, :ready] and shift.work?.stage == :completed
}

test "a plan that the crew stopped takes only a repeat of that report" {
  var shift = accepted()
  for _ in 0..2 { shift.report("p", 1, false) }
  expect picture(shift.yard) == "a: bc||"
  expect shift.report("p", each(0, 2, 4), false) fails :plan_closed
  expect shift.report("p", 1, still_working: true) fails :plan_closed
  expect shift.accept("p") fails :plan_closed
}

test "a plan can't be accepted once its yard, its trains or the plan itself are replaced" {
  var shift = proposed()
  match each("yard", "trains", "plan") {
    "yard" => shift.record_yard(yard_of(1, [(3, "cba"), (1, ""), (1, "")]), 1)
    "trains" => shift.list_trains([])
    else => shift.plan_as("q")
  }

  expect shift.accept("p") fails :no_such_plan
}

test "a plan with no moves is complete once it's accepted" {
  var shift = Shift.new()
  shift.plan_as("p")
  shift.accept("p")
  expect shift.work?.stage == :completed
}
