import random
import ../helpers { picture, train, yard_of }

test "only a ready train leaves, and no report brings it back" {
  var shift = accepted()
  expect shift.depart("a") fails :not_ready
  shift.report("p", 2, still_working: true)
  expect shift.depart("a") == train(1, "a")
  expect shift.depart("a") fails :no_such_train

  (last_move, expected) = each((2, ": bc||"), (3, "b: c||"), (4, ": c||b"))
  shift.report("p", last_move, each(false, true))
  expect picture(shift.yard) == expected and shift.trains == [train(2, "b")]
}

test "a departure changes only the problems that its train caused" {
  var shift = with_plan(yard_of(1, [(1, "a"), (1, "b"), (1, "c")]), [
    train(0, "a"),
    train(1, "b"),
    train(0, "c"),
    train(1, "abx"),
  ])
  _ = shift.depart("a")
  expect shift.statuses() == [:ready, :no_plan, :no_plan]
  expect shift.standings()[1].problems == [Problem { kind: :not_planned_yet }]
  expect shift.standings()[2].problems == [
    Problem { kind: :longer_than_track },
    Problem { kind: :track_taken, taken_by: "b" },
    Problem { kind: :unknown_wagon, wagon: "a" },
    Problem { kind: :wagon_taken, wagon: "b", taken_by: "b" },
    Problem { kind: :unknown_wagon, wagon: "x" },
  ]
}

test "an arrival ends only its own wagons' being unknown" {
  var shift = with_plan(yard_of(1, [(3, "")]), [train(0, "xyx")])
  shift.arrive("0", ["x", "z"])
  expect shift.standings()[0].problems == [
    Problem { kind: :unknown_wagon, wagon: "y" },
    Problem { kind: :wagon_listed_twice, wagon: "x" },
  ]
}

test "a refused arrival names the first train that would take a wagon, and its first" {
  yard = yard_of(1, [(4, "abcd"), (4, ""), (2, ""), (1, "")])
  trains = [train(1, "abcd"), train(3, "b"), train(2, "cb"), train(3, "a")]
  var shift = stopped_after(6, yard, trains)
  expect picture(shift.yard) == ": d||cb|a"
  expect shift.arrive("0", ["x"]) fails WouldTakeWagon { train: "cb", wagon: "c", taken_by: "abcd" }
}

test "a copy of a train doesn't stop an arrival, since it won't be ready" {
  var shift = stopped_after(2, yard_of(1, [(4, "abcd"), (9, ""), (1, "")]), [
    train(1, "a"),
    Train { ..train(1, "a"), name: "copy" },
    train(2, "d"),
  ])
  expect shift.statuses() == [:waiting, :no_plan, :waiting]
  shift.arrive("0", ["x"])
  expect shift.statuses() == [:ready, :no_plan, :waiting]
}

test "among rivals, no arrival makes a train ready that's shown with a taken wagon" (seed: u64) {
  set_time_limit(120s)
  var rng = random.new(seed)
  var shift = rival_day(edit rng)
  for _ in 0..20 {
    shift.take_step(edit rng)
    for track in ["0", "1", "2", "3"] {
      var after = copy shift
      after.arrive(track, [Name(["x", "y"][rng.below(2)])]) catch _ { expect after == shift }
      for at, was in shift.standings() {
        if was.problems.any(problem => problem.kind is :wagon_taken) {
          expect after.statuses()[at] is :no_plan | :waiting
        }
      }
    }
  }
}
