import random
import ./helpers {
  Day, Few, can_be_assembled, picture, pull, push, shift_of, train, uneven_day, yard_of,
}
import ./plan { Draft }
import ./planner/planner

fn Shift.plan_as(edit self, id: Str) { @propose(id, @next_plan()) }
fn Shift.statuses(self) -> List<Status> { @standings().map(standing => standing.status) }

fn with_plan(yard: Yard, trains: [Train]) -> Shift {
  var shift = shift_of(yard, trains)
  shift.plan_as("p")
  shift
}

fn stopped_after(last_move: Size, yard: Yard, trains: [Train]) -> Shift {
  var shift = with_plan(yard, trains)
  shift.accept("p")
  shift.report("p", last_move, false)
  shift
}

// Plan "p" has four moves. The first two assemble "a", and the last two "b".
fn proposed() -> Shift {
  with_plan(yard_of(1, [(3, "abc"), (1, ""), (1, "")]), [train(1, "a"), train(2, "b")])
}

fn accepted() -> Shift {
  var shift = proposed()
  shift.accept("p")
  shift
}

test "a crew that's still working reports as it goes, and only forward" {
  var shift = accepted()
  for _ in 0..2 { shift.report("p", 2, still_working: true) }
  expect picture(shift.yard) == ": bc|a|" and shift.revision == 2
  expect shift.statuses() == [:ready, :waiting] and shift.is_crew_at_work()
  expect shift.report("p", 1, each(false, true)) fails :already_further

  shift.report("p", 4, still_working: true)
  expect shift.statuses() == [:ready, :ready] and shift.work?.stage == :completed
}

test "a plan that the crew stopped takes only a repeat of that report" {
  var shift = accepted()
  for _ in 0..2 { shift.report("p", 1, false) }
  expect picture(shift.yard) == "a: bc||"
  expect shift.report("p", each(0, 2, 4), false) fails :plan_closed
  expect shift.report("p", 1, still_working: true) fails :plan_closed
  expect shift.accept("p") fails :plan_closed
}

test "nothing is replaced under a crew, until it reports" {
  var shift = accepted()
  expect shift.record_yard(Yard.empty(), 1) fails :crew_at_work
  expect shift.list_trains([]) fails :crew_at_work
  expect shift.plan_as("q") fails :crew_at_work

  shift.report("p", 0, false)
  expect shift.yard == proposed().yard
  shift.plan_as("q")
}

test "a plan can't be accepted once its yard, its trains or the plan itself are replaced" {
  var shift = proposed()
  match each("yard", "trains", "plan") {
    "yard" => shift.record_yard(yard_of(1, [(3, "cba"), (1, ""), (1, "")]), 1)
    "trains" => shift.list_trains([])
    else => shift.plan_as("q")
  }

  expect shift.accept("p") fails :no_such_plan
}

test "a plan that was made from an earlier yard or list isn't proposed" {
  var shift = proposed()
  expect shift.propose("q", planner.make_plan(Yard.empty(), shift.trains)) fails :plan_outdated
  expect shift.propose("q", planner.make_plan(shift.yard, [])) fails :plan_outdated
}

// "a" can be assembled in two moves, and "d" is ready. The draft is right for that.
fn with_ready_train() -> (Shift, Draft) {
  shift = shift_of(yard_of(1, [(1, "a"), (1, ""), (1, "d")]), [train(1, "a"), train(2, "d")])
  moves: List<yard.Move> = [pull(0, 1), push(1, 1)]
  (shift, Draft { start: shift.yard, trains: shift.trains, moves, problems: [[], []] })
}

test "a plan can't touch or leave out a train that's ready" {
  var (shift, draft) = with_ready_train()
  if each(false, true) { shift.propose("p", Plan.new(draft)) }
  match each("touched", "left out") {
    "touched" => draft.moves.extend([pull(2, 1), push(2, 1)])
    else => draft.problems[1].push(Problem { kind: :no_moves_found })
  }

  expect shift.propose("q", Plan.new(draft)) fails :plan_outdated
}

test "a plan can leave out a train only if the latest plan doesn't have it" {
  var (shift, draft) = with_ready_train()
  without =
    Plan.new(Draft { ..draft, moves: [], problems: [[Problem { kind: :no_moves_found }], []] })
  shift.propose("p", without)
  shift.propose("q", Plan.new(draft))
  expect shift.propose("r", without) fails :plan_outdated
}

test "a plan that puts a planned train first isn't proposed once that train has lost its plan" {
  var shift =
    with_plan(yard_of(1, [(2, "a"), (2, ""), (1, ""), (1, "")]), [train(1, "xa"), train(2, "a")])
  shift.arrive("3", ["x"])
  plan = shift.next_plan()
  expect plan.ready_after(1) is not none

  shift.list_trains(shift.trains)
  expect shift.propose("q", plan) fails :plan_outdated
}

test "a yard that was read before the crew's report can't undo it" {
  var shift = accepted()
  shift.report("p", 2, false)
  expect shift.record_yard(proposed().yard, 1) fails :yard_changed
}

test "a plan with no moves is complete once it's accepted" {
  var shift = Shift.new()
  shift.plan_as("p")
  shift.accept("p")
  expect shift.work?.stage == :completed
}

test "however often the crew stops, each train that had a plan ends up ready" (
  seed: u64,
  capacities: [Few; 5],
) {
  set_time_limit(120s)
  Day { yard, trains } = uneven_day(seed, capacities)
  var shift = with_plan(yard, trains)

  // It stops after every move.
  while shift.statuses().has(:waiting) {
    shift.accept("p")
    shift.report("p", 1, false)
    before = shift.statuses()
    shift.plan_as("p")
    for at, status in shift.statuses() {
      if before[at] is :ready { expect status is :ready }
      if before[at] is :waiting { expect status is not :no_plan }
    }

    expect shift.revision < 1_000  // The plans don't go around in circles.
  }
}

test "only a ready train leaves, and no report brings it back" {
  var shift = accepted()
  expect shift.depart("a") fails :not_ready
  shift.report("p", 2, still_working: true)
  expect shift.depart("a") == train(1, "a")
  expect shift.depart("a") fails :no_such_train

  (last_move, expected) = each((2, ": bc||"), (3, "b: c||"), (4, ": c||b"))
  shift.report("p", last_move, each(false, true))
  expect picture(shift.yard) == expected and shift.trains == [train(2, "b")]
}

test "a departure changes only the problems that its train caused" {
  var shift = with_plan(yard_of(1, [(1, "a"), (1, "b"), (1, "c")]), [
    train(0, "a"),
    train(1, "b"),
    train(0, "c"),
    train(1, "abx"),
  ])
  _ = shift.depart("a")
  expect shift.statuses() == [:ready, :no_plan, :no_plan]
  expect shift.standings()[1].problems == [Problem { kind: :not_planned_yet }]
  expect shift.standings()[2].problems == [
    Problem { kind: :longer_than_track },
    Problem { kind: :track_taken, taken_by: "b" },
    Problem { kind: :unknown_wagon, wagon: "a" },
    Problem { kind: :wagon_taken, wagon: "b", taken_by: "b" },
    Problem { kind: :unknown_wagon, wagon: "x" },
  ]
}

test "an arrival ends only its own wagons' being unknown" {
  var shift = with_plan(yard_of(1, [(3, "")]), [train(0, "xyx")])
  shift.arrive("0", ["x", "z"])
  expect shift.standings()[0].problems == [
    Problem { kind: :unknown_wagon, wagon: "y" },
    Problem { kind: :wagon_listed_twice, wagon: "x" },
  ]
}

test "a refused arrival names the first train that would take a wagon, and its first" {
  yard = yard_of(1, [(4, "abcd"), (4, ""), (2, ""), (1, "")])
  trains = [train(1, "abcd"), train(3, "b"), train(2, "cb"), train(3, "a")]
  var shift = stopped_after(6, yard, trains)
  expect picture(shift.yard) == ": d||cb|a"
  expect shift.arrive("0", ["x"]) fails WouldTakeWagon { train: "cb", wagon: "c", taken_by: "abcd" }
}

test "a copy of a train doesn't stop an arrival, since it won't be ready" {
  var shift = stopped_after(2, yard_of(1, [(4, "abcd"), (9, ""), (1, "")]), [
    train(1, "a"),
    Train { ..train(1, "a"), name: "copy" },
    train(2, "d"),
  ])
  expect shift.statuses() == [:waiting, :no_plan, :waiting]
  shift.arrive("0", ["x"])
  expect shift.statuses() == [:ready, :no_plan, :waiting]
}

test "a half-built train keeps its track when the remaining moves are given up" {
  yard = yard_of(2, [(3, "axb"), (3, ""), (3, "")])
  var shift = stopped_after(2, yard, [train(1, "ba"), train(1, "a")])
  expect picture(shift.yard) == ": xb|a|" and shift.has_move_left_on(2)

  shift.propose("q", shift.next_plan(["2"]))
  expect shift.statuses() == [:waiting, :no_plan]
  expect shift.standings()[1].problems[0] == Problem { kind: :track_taken, taken_by: "ba" }
}

test "a train that isn't ready still lends its track when the remaining moves are given up" {
  yard = yard_of(1, [(5, "abcde"), (9, ""), (1, ""), (1, "")])
  var shift = stopped_after(2, yard, [train(1, "a"), train(2, "e")])
  expect picture(shift.yard) == ": bcde|a||" and shift.has_move_left_on(3)
  expect shift.next_plan(["1"]) fails WouldLosePlan { train: "e", problem: :no_moves_found }

  shift.propose("q", shift.next_plan(["3"]))
  expect shift.statuses() == [:waiting, :waiting]
}

test "a left-out train doesn't take the room that a planned one needs" {
  var shift =
    shift_of(yard_of(2, [(2, "xb"), (1, "a"), (2, "y"), (3, "")]), [train(2, "a"), train(0, "b")])
  shift.propose("p", shift.next_plan(["1", "2"]))
  expect shift.statuses() == [:no_plan, :waiting] and shift.has_move_left_on(3)

  shift.propose("q", shift.next_plan(["3"]))
  expect shift.statuses() == [:no_plan, :waiting]
  expect shift.standings()[0].problems == [Problem { kind: :no_room_for_other_wagons }]
}

test "a train that would leave a wagon nowhere to stand isn't kept by a lucky last push" {
  shift = stopped_after(0, yard_of(2, [(1, ""), (1, "")], coupled: "xa"), [train(1, "a")])
  expect shift.next_plan(["0"]) fails WouldLosePlan {
    train: "a",
    problem: :no_room_for_other_wagons,
  }
}

test "at any stop, keeping off a track is refused only if the planned trains need it" (seed: u64) {
  set_time_limit(120s)
  var rng = random.new(seed), letters = copy "abcde".bytes
  rng.shuffle(edit letters)
  tracks = ["abc", "de", "", ""].map(cut => (cut.size + rng.below(3), cut[..]))
  trains = [(0, 2), (1, 2), (2, 3), (3, 5)].map(
    ((from, to)) => train(rng.below(4), letters[from..to].utf8_lossy())
  )
  var shift = stopped_after(0, yard_of(1 + rng.below(3), tracks), trains)

  for _ in 0..8 {
    (named, before) = (Name("{rng.below(4)}"), shift.statuses())
    var planned = List<Train>(), open: List<Size> = [0, 1, 2, 3]
    open.retain(track => "{track}" != named)
    for at, train in trains {
      if before[at] is not :no_plan { planned.push(train) }
      if before[at] is :ready { open.retain(track => "{track}" != train.track) }
    }

    // Trains that already stand need no move, even if the locomotive can't be emptied.
    if planned.all(train => train.stands_in(shift.yard))
        or can_be_assembled(shift.yard, planned, open) {
      plan = shift.next_plan([named])
      expect plan.moves.all(move => open.has(move.track))
      shift.propose("p", plan)
    } else {
      expect shift.next_plan([named]) fails WouldLosePlan { .. }
      shift.plan_as("p")
    }

    shift.accept("p")
    if shift.is_crew_at_work() { shift.report("p", 1, false) }
  }
}

// Five trains compete for four tracks and a few wagons. "x" and "y" haven't arrived yet.
fn rival_day(edit rng: random.Rng) -> Shift {
  yard = yard_of(1 + rng.below(3), [(3, "ab"), (3, ""), (3, "c"), (3, "")])
  var trains = List<Train>(), letters = copy "abcxy".bytes
  for at in 0..5 {
    rng.shuffle(edit letters)
    wanted = train(rng.below(4), letters[..1 + rng.below(2)].utf8_lossy())
    trains.push(Train { ..wanted, name: "T{at}" })
  }

  shift_of(yard, trains)
}

// Tries one thing that may happen in a day. A refusal is as good a step as any.
fn Shift.take_step(edit self, edit rng: random.Rng) {
  (track, wagon) = (Name("{rng.below(4)}"), Name(["x", "y", "z"][rng.below(3)]))
  {
    match rng.below(8) {
      0 => @plan_as("p")
      1 | 2 => @propose("p", @next_plan([track]))
      3 | 4 => {
        @accept("p")
        @report("p", min(1 + rng.below(3), @work_named("p").plan.moves.size), still_working: false)
      }
      5 | 6 => @arrive(track, [wagon])
      else => _ = @depart("T{rng.below(5)}")
    }
  } catch _ {}
}

test "among rivals, no arrival makes a train ready that's shown with a taken wagon" (seed: u64) {
  set_time_limit(120s)
  var rng = random.new(seed)
  var shift = rival_day(edit rng)
  for _ in 0..20 {
    shift.take_step(edit rng)
    for track in ["0", "1", "2", "3"] {
      var after = copy shift
      after.arrive(track, [Name(["x", "y"][rng.below(2)])]) catch _ { expect after == shift }
      for at, was in shift.standings() {
        if was.problems.any(problem => problem.kind is :wagon_taken) {
          expect after.statuses()[at] is :no_plan | :waiting
        }
      }
    }
  }
}

// For each train in a rival day, the problems that other trains should cause it in the next plan.
// It deals out the wagons and tracks by hand, and shares nothing with the planner or its check.
fn deal_out(shift: Shift) -> List<List<Problem>> {
  statuses = shift.statuses()
  queue = List.filled_by(statuses.size, at => at).sorted_by(at => match statuses[at] {
    :ready => 0
    :waiting if shift.work is not none => 1
    else => 2
  })

  var holders = List<Train>(), losses = List.filled(statuses.size, List<Problem>())
  for at in queue {
    train = shift.trains[at]
    for holder in holders.filter(holder => holder.track == train.track) {
      losses[at].push(Problem { kind: :track_taken, taken_by: holder.name })
    }

    for wagon in train.wagons {
      for holder in holders.filter(holder => holder.wagons.has(wagon)) {
        losses[at].push(Problem { kind: :wagon_taken, wagon, taken_by: holder.name })
      }
    }

    has_wagons = train.wagons.all(wagon => picture(shift.yard).contains(wagon))
    if has_wagons and losses[at].is_empty() { holders.push(train) }
  }

  losses
}

test "among rivals, a new plan puts ready trains first, then planned ones, then the earlier" (
  seed: u64,
) {
  set_time_limit(120s)
  var rng = random.new(seed)
  var shift = rival_day(edit rng)
  for _ in 0..20 {
    shift.take_step(edit rng)
    var after = copy shift
    keep_off: List<Name> = if rng.below(2) == 0 { [] } else { ["{rng.below(4)}"] }
    plan = shift.next_plan(keep_off) catch WouldLosePlan(_) { continue }
    after.propose("q", plan)
    expect plan.problems.map(problems => problems.filter(problem => problem.taken_by is not none))
      == deal_out(shift)
  }
}

test "a new plan keeps the remaining moves, up to the last on a planned train's track" (seed: u64) {
  set_time_limit(120s)
  var rng = random.new(seed)
  var shift = rival_day(edit rng)
  for _ in 0..20 {
    shift.take_step(edit rng)
    work = shift.work else continue
    next = shift.next_plan()
    for at in 0..shift.trains.size {
      last = work.plan.ready_after(at) else continue
      kept = work.plan.moves[work.done..max(last, work.done)]
      expect next.moves[..kept.size] == kept and next.ready_after(at) == kept.size
    }
  }
}
