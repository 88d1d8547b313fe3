import random
import ../helpers {
  Day, Few, can_be_assembled, picture, pull, push, shift_of, train, uneven_day, yard_of,
}
import ../plan { Draft }

test "a plan that was made from an earlier yard or list isn't proposed" {
  var shift = proposed()
  expect shift.propose("q", make_plan(Yard.empty(), shift.trains)) fails :plan_outdated
  expect shift.propose("q", make_plan(shift.yard, [])) fails :plan_outdated
}

// "a" can be assembled in two moves, and "d" is ready. The draft is right for that.
fn with_ready_train() -> (Shift, Draft) {
  shift = shift_of(yard_of(1, [(1, "a"), (1, ""), (1, "d")]), [train(1, "a"), train(2, "d")])
  moves: List<yard.Move> = [pull(0, 1), push(1, 1)]
  (shift, Draft { start: shift.yard, trains: shift.trains, moves, problems: [[], []] })
}

test "a plan can't touch or leave out a train that's ready" {
  var (shift, draft) = with_ready_train()
  if each(false, true) { shift.propose("p", Plan.new(draft)) }
  match each("touched", "left out") {
    "touched" => draft.moves.extend([pull(2, 1), push(2, 1)])
    else => draft.problems[1].push(Problem { kind: :no_moves_found })
  }

  expect shift.propose("q", Plan.new(draft)) fails :plan_outdated
}

test "a plan can leave out a train only if the latest plan doesn't have it" {
  var (shift, draft) = with_ready_train()
  without =
    Plan.new(Draft { ..draft, moves: [], problems: [[Problem { kind: :no_moves_found }], []] })
  shift.propose("p", without)
  shift.propose("q", Plan.new(draft))
  expect shift.propose("r", without) fails :plan_outdated
}

test "a plan that puts a planned train first isn't proposed once that train has lost its plan" {
  var shift =
    with_plan(yard_of(1, [(2, "a"), (2, ""), (1, ""), (1, "")]), [train(1, "xa"), train(2, "a")])
  shift.arrive("3", ["x"])
  plan = shift.next_plan()
  expect plan.ready_after(1) is not none

  shift.list_trains(shift.trains)
  expect shift.propose("q", plan) fails :plan_outdated
}

test "however often the crew stops, each train that had a plan ends up ready" (
  seed: u64,
  capacities: [Few; 5],
) {
  set_time_limit(120s)
  Day { yard, trains } = uneven_day(seed, capacities)
  var shift = with_plan(yard, trains)

  // It stops after every move.
  while shift.statuses().has(:waiting) {
    shift.accept("p")
    shift.report("p", 1, false)
    before = shift.statuses()
    shift.plan_as("p")
    for at, status in shift.statuses() {
      if before[at] is :ready { expect status is :ready }
      if before[at] is :waiting { expect status is not :no_plan }
    }

    expect shift.revision < 1_000  // The plans don't go around in circles.
  }
}

test "a new plan keeps the remaining moves, up to the last on a planned train's track" (seed: u64) {
  set_time_limit(120s)
  var rng = random.new(seed)
  var shift = rival_day(edit rng)
  for _ in 0..20 {
    shift.take_step(edit rng)
    work = shift.work else continue
    next = shift.next_plan()
    for at in 0..shift.trains.size {
      last = work.plan.ready_after(at) else continue
      kept = work.plan.moves[work.done..max(last, work.done)]
      expect next.moves[..kept.size] == kept and next.ready_after(at) == kept.size
    }
  }
}

test "a half-built train keeps its track when the remaining moves are given up" {
  yard = yard_of(2, [(3, "axb"), (3, ""), (3, "")])
  var shift = stopped_after(2, yard, [train(1, "ba"), train(1, "a")])
  expect picture(shift.yard) == ": xb|a|" and shift.has_move_left_on(2)

  shift.propose("q", shift.next_plan(["2"]))
  expect shift.statuses() == [:waiting, :no_plan]
  expect shift.standings()[1].problems[0] == Problem { kind: :track_taken, taken_by: "ba" }
}

test "a train that isn't ready still lends its track when the remaining moves are given up" {
  yard = yard_of(1, [(5, "abcde"), (9, ""), (1, ""), (1, "")])
  var shift = stopped_after(2, yard, [train(1, "a"), train(2, "e")])
  expect picture(shift.yard) == ": bcde|a||" and shift.has_move_left_on(3)
  expect shift.next_plan(["1"]) fails WouldLosePlan { train: "e", problem: :no_moves_found }

  shift.propose("q", shift.next_plan(["3"]))
  expect shift.statuses() == [:waiting, :waiting]
}

test "a left-out train doesn't take the room that a planned one needs" {
  var shift =
    shift_of(yard_of(2, [(2, "xb"), (1, "a"), (2, "y"), (3, "")]), [train(2, "a"), train(0, "b")])
  shift.propose("p", shift.next_plan(["1", "2"]))
  expect shift.statuses() == [:no_plan, :waiting] and shift.has_move_left_on(3)

  shift.propose("q", shift.next_plan(["3"]))
  expect shift.statuses() == [:no_plan, :waiting]
  expect shift.standings()[0].problems == [Problem { kind: :no_room_for_other_wagons }]
}

test "a train that would leave a wagon nowhere to stand isn't kept by a lucky last push" {
  shift = stopped_after(0, yard_of(2, [(1, ""), (1, "")], coupled: "xa"), [train(1, "a")])
  expect shift.next_plan(["0"]) fails WouldLosePlan {
    train: "a",
    problem: :no_room_for_other_wagons,
  }
}

test "at any stop, keeping off a track is refused only if the planned trains need it" (seed: u64) {
  set_time_limit(120s)
  var rng = random.new(seed), letters = copy "abcde".bytes
  rng.shuffle(edit letters)
  tracks = ["abc", "de", "", ""].map(cut => (cut.size + rng.below(3), cut[..]))
  trains = [(0, 2), (1, 2), (2, 3), (3, 5)].map(
    ((from, to)) => train(rng.below(4), letters[from..to].utf8_lossy())
  )
  var shift = stopped_after(0, yard_of(1 + rng.below(3), tracks), trains)

  for _ in 0..8 {
    (named, before) = (Name("{rng.below(4)}"), shift.statuses())
    var planned = List<Train>(), open: List<Size> = [0, 1, 2, 3]
    open.retain(track => "{track}" != named)
    for at, train in trains {
      if before[at] is not :no_plan { planned.push(train) }
      if before[at] is :ready { open.retain(track => "{track}" != train.track) }
    }

    // Trains that already stand need no move, even if the locomotive can't be emptied.
    if planned.all(train => train.stands_in(shift.yard))
        or can_be_assembled(shift.yard, planned, open) {
      plan = shift.next_plan([named])
      expect plan.moves.all(move => open.has(move.track))
      shift.propose("p", plan)
    } else {
      expect shift.next_plan([named]) fails WouldLosePlan { .. }
      shift.plan_as("p")
    }

    shift.accept("p")
    if shift.is_crew_at_work() { shift.report("p", 1, false) }
  }
}

// For each train in a rival day, the problems that other trains should cause it in the next plan.
// It deals out the wagons and tracks by hand, and shares nothing with the planner or its check.
fn deal_out(shift: Shift) -> List<List<Problem>> {
  statuses = shift.statuses()
  queue = List.filled_by(statuses.size, at => at).sorted_by(at => match statuses[at] {
    :ready => 0
    :waiting if shift.work is not none => 1
    else => 2
  })

  var holders = List<Train>(), losses = List.filled(statuses.size, List<Problem>())
  for at in queue {
    train = shift.trains[at]
    for holder in holders.filter(holder => holder.track == train.track) {
      losses[at].push(Problem { kind: :track_taken, taken_by: holder.name })
    }

    for wagon in train.wagons {
      for holder in holders.filter(holder => holder.wagons.has(wagon)) {
        losses[at].push(Problem { kind: :wagon_taken, wagon, taken_by: holder.name })
      }
    }

    has_wagons = train.wagons.all(wagon => picture(shift.yard).contains(wagon))
    if has_wagons and losses[at].is_empty() { holders.push(train) }
  }

  losses
}

test "among rivals, a new plan puts ready trains first, then planned ones, then the earlier" (
  seed: u64,
) {
  set_time_limit(120s)
  var rng = random.new(seed)
  var shift = rival_day(edit rng)
  for _ in 0..20 {
    shift.take_step(edit rng)
    var after = copy shift
    keep_off: List<Name> = if rng.below(2) == 0 { [] } else { ["{rng.below(4)}"] }
    plan = shift.next_plan(keep_off) catch WouldLosePlan(_) { continue }
    after.propose("q", plan)
    expect plan.problems.map(problems => problems.filter(problem => problem.taken_by is not none))
      == deal_out(shift)
  }
}
