import ./helpers { picture, pull, push, train, yard_of }

// It assembles "ba" on track 1 and "c" on track 2. "d" already stands, and "x" has no plan.
fn draft() -> Draft {
  Draft {
    start: yard_of(2, [(3, "abc"), (2, ""), (2, ""), (1, "d")]),
    trains: [train(1, "ba"), train(2, "c"), train(3, "d"), train(0, "x")],
    moves: [pull(0, 1), push(1, 1), pull(0, 2), push(2, 1), push(1, 1)],
    problems: [[], [], [], [Problem { kind: :unknown_wagon, wagon: "x" }]],
  }
}

test "a plan gives the yard after each move" {
  plan = Plan.new(draft())
  expect picture(plan.planned_yard(0)) == ": abc|||d"
  expect picture(plan.planned_yard(3)) == "bc: |a||d"
  expect picture(plan.planned_yard(5)) == ": |ba|c|d"
}

test "a train is ready after the last move on its track" {
  plan = Plan.new(draft())
  expect plan.ready_after(0) == 5 and plan.ready_after(1) == 4 and plan.ready_after(2) == 0
  expect plan.ready_after(3) is none
}

test "a draft that's wrong doesn't become a plan" {
  good = draft()
  expect Plan.new(Draft { ..good, moves: [pull(0, 3)] }) fails :illegal_move
  expect Plan.new(Draft { ..good, moves: good.moves[..4] }) fails :train_not_assembled
  expect Plan.new(Draft { ..good, problems: [[], [], [], []] }) fails :train_not_assembled
  expect Plan.new(Draft { ..good, problems: [[], [], []] }) fails :train_left_out
}

test "a train that only happens to stand isn't ready" {
  plan = Plan.new(Draft {
    start: yard_of(2, [(2, ""), (2, "ab")]),
    trains: [train(0, "a"), train(1, "b")],
    moves: [pull(1, 1), push(0, 1), pull(0, 1), push(0, 1)],
    problems: [[], [Problem { kind: :no_moves_found }]],
  })

  expect picture(plan.planned_yard(2)) == ": a|b"
  expect not plan.is_ready(0, 2) and plan.is_ready(0, 4)
  expect not plan.is_ready(1, 4)
}

test "a draft can't count the same wagons as two trains" {
  var twice = draft()
  twice.trains.push(Train { ..twice.trains[each(0, 2)], name: "again" })
  twice.problems.push([])
  expect Plan.new(twice) fails :copy_planned

  twice.problems[4].push(Problem { kind: :track_taken })
  expect Plan.new(twice).ready_after(4) is none
}

test "a departure shows from its move on, and earlier moves keep their ready trains in order" {
  var plan = Plan.new(draft())
  plan.depart(2, 4)
  for at in each([0, 0], [1, 0]) { plan.depart(at, 5) }
  expect plan.trains == [train(0, "x")]
  expect [3, 4, 5].map(done => picture(Yard.new(plan.layout_after(done))))
    == ["bc: |a||d", "b: |a|c|", ": |||"]
  expect [3, 4, 5].map(done => plan.ready_trains(done).join(" ")) == ["d", "c", ""]

  plan = Plan.new(draft())
  for at in each([0, 0], [1, 1], [2, 1], [1, 0]) { plan.depart(at, 5) }
  expect plan.ready_trains(4) == ["c", "d"]
}

test "a saved plan isn't read if its traffic is in the way of a move or a train" {
  // Track 0 has a move to come, 3 has a planned train, and there's no 4.
  event = Event { after_move: 2, track: each(0, 3, 4), change: :departure("z", 0) }
  expect Plan.new(Draft { ..draft(), traffic: [event] }) fails :traffic_in_the_way
}

test "a saved plan isn't read if a train left from a place that the list didn't have" {
  event = Event { after_move: 3, track: 0, change: :departure("z", 5) }
  expect Plan.new(Draft { ..draft(), traffic: [event] }) fails :no_such_place
}

test "a draft can't pull from or push to a track that it keeps off" {
  expect Plan.new(Draft { ..draft(), keep_off: [each(0, 1, 2), 3] }) fails :move_on_kept_off_track
  expect Plan.new(Draft { ..draft(), keep_off: [3] }).stand_in().keep_off == [3]
}

test "a draft keeps off only the yard's tracks, each once and in order" {
  idle = Draft { ..draft(), trains: [], moves: [], problems: [] }
  expect Plan.new(Draft { ..idle, keep_off: [2, each(1, 2, 4)] }) fails :bad_keep_off
}
