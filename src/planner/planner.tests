import random
import ../helpers { Day, Few, can_be_assembled, picture, pull, push, train, uneven_day, yard_of }
import ../trains { check_trains, complete_trains }
import ../yard { Layout, Locomotive, Move, Track }

fn kinds(plan: Plan) -> List<List<ProblemKind>> {
  plan.problems.map(problems => problems.map(problem => problem.kind))
}

fn end_of(plan: Plan) -> Yard { plan.planned_yard(plan.moves.size) }

test "wagons that are already in order move together" {
  plan = make_plan(yard_of(3, [(4, "abcd"), (4, "")]), [train(1, "abc")])
  expect plan.moves == [pull(0, 3), push(1, 3)]
}

test "a cut that's too long for the locomotive moves in parts" {
  plan = make_plan(yard_of(2, [(4, "abcd"), (4, ""), (4, "")]), [train(1, "abcd")])
  expect kinds(plan) == [[]] and picture(end_of(plan)) == ": |abcd|"
}

test "a train is sorted on the track where it stands" {
  plan = make_plan(yard_of(3, [(4, "abcd"), (4, ""), (4, "")]), [train(0, "cadb")])
  expect kinds(plan) == [[]] and picture(end_of(plan)) == ": cadb||"
}

test "a plan starts from a loaded locomotive, and leaves it empty" {
  plan = make_plan(yard_of(3, [(4, "a"), (4, "")], coupled: "bx"), [train(1, "ab")])
  expect picture(end_of(plan)) == ": x|ab"
}

test "a train that already stands isn't touched, even to make room" {
  plan = make_plan(yard_of(1, [(2, "ab"), (9, "c"), (1, "")]), [train(2, "b"), train(1, "c")])
  expect kinds(plan) == [[:no_moves_found], []] and plan.moves == []
}

test "a train that has no plan costs no moves, and doesn't hold up the others" {
  yard = yard_of(1, [(4, "abcd"), (1, ""), (1, "")])
  plan = make_plan(yard, [train(1, "d"), train(0, "x"), train(2, "a")])
  expect kinds(plan) == [[:no_moves_found], [:unknown_wagon], []]
  expect plan.moves == [pull(0, 1), push(2, 1)]
}

test "a train isn't planned if it would leave a wagon nowhere to stand" {
  plan = make_plan(yard_of(3, [(3, "abc"), (3, "")]), [train(1, "a"), train(0, "b")])
  expect kinds(plan) == [[], [:no_room_for_other_wagons]]
}

fn moves(listed: [Move]) -> List<Move> { copy listed }

test "the last carried-over move merges with the next on its track, and so on back" {
  yard = yard_of(3, [(3, "abc"), (3, ""), (3, "")])
  first_moves: List<Move> = [pull(0, 2), push(1, 2)]
  (wanted, expected) = each(
    (train(2, "c"), moves([pull(0, 2), push(1, 2), pull(0, 1), push(2, 1)])),
    (train(1, "b"), moves([pull(0, 2), push(1, 1), push(2, 1)])),
    (train(1, "abc"), moves([pull(0, 3), push(1, 3)])),
  )
  expect make_plan(yard, [wanted], Options { first_moves }).moves == expected
}

test "a yard with no locomotive gets no moves" {
  expect kinds(make_plan(yard_of(0, [(1, "a"), (1, "")]), [train(1, "a")])) == [[:no_moves_found]]
  expect make_plan(Yard.empty(), []).moves == []
}

// Scatters the wagons over the tracks, and draws `train_count` trains of `train_size` from them.
fn random_day(
  seed: u64,
  limit: Int,
  capacities: [Int],
  wagon_count: Int,
  train_count: Int,
  train_size: Int,
) -> Day {
  var rng = random.new(seed)
  var layout = Layout {
    locomotive: Locomotive { limit },
    tracks: List.filled_by(capacities.size, at => Track { name: "{at}", capacity: capacities[at] }),
  }

  var places = List<Int>()
  for at, capacity in capacities { places.grow_by(capacity, at) }
  var wagons = List.filled_by(wagon_count, at => Name("w{at}"))
  rng.shuffle(edit places)
  for at, wagon in wagons { layout.tracks[places[at]].wagons.push(wagon) }
  rng.shuffle(edit wagons)
  trains = List.filled_by(train_count, at => Train {
    name: "T{at}",
    track: "{at}",
    wagons: copy wagons[at * train_size..(at + 1) * train_size],
  })

  Day { yard: Yard.new(layout), trains }
}

test "every train is assembled, in order, in a yard that has room" (seed: u64) {
  Day { yard, trains } = random_day(seed, Int(seed % 12) + 1, [15; 8], 60, 3, 12)
  plan = make_plan(yard, trains)
  expect trains.all(train => train.stands_in(end_of(plan))) and kinds(plan) == [[], [], []]
  expect [0, 1, 2].filter_map(at => plan.ready_after(at)).is_sorted()
  expect end_of(plan).locomotive.wagons.is_empty()
}

test "in a full yard, the train's own track holds what's in the way" {
  plan = make_plan(yard_of(1, [(3, "abc"), (3, ""), (1, "d"), (3, "efg")]), [train(1, "abc")])
  expect kinds(plan) == [[]]
}

test "a train is assembled when little more than one track's room is free" (seed: u64) {
  Day { yard, trains } = random_day(seed, Int(seed % 5) + 2, [15; 6], 75, 1, 15)
  expect kinds(make_plan(yard, trains)) == [[]]
}

test "the room in front of a finished train is borrowed, and cleared again" {
  yard = yard_of(1, [(4, "abcd"), (9, ""), (1, "")])
  plan = make_plan(yard, [train(1, "a"), train(2, "d")])
  expect kinds(plan) == [[], []] and plan.ready_after(0) is some(done) and done > 2
}

test "a train is turned around with one other track" {
  expect kinds(make_plan(yard_of(2, [(3, "abc"), (3, "")]), [train(0, "cba")])) == [[]]
}

test "a long train is sorted when ready trains leave only two tracks open" {
  yard = yard_of(10, [(30, "abcdefghijklmnopqrst"), (30, ""), (30, "xyz")])
  expect kinds(make_plan(yard, [train(2, "xyz"), train(1, "hqcmtaejrbolgsdkpfni")])) == [[], []]
}

// A yard isn't tight if its wagons would fit with any one of its tracks left empty.
test "any train is assembled in a yard that isn't tight" (seed: u64) {
  set_time_limit(120s)
  var rng = random.new(seed)
  capacities = List.filled_by(2 + rng.below(3), _ => 1 + rng.below(30))
  room = capacities.sum() - (capacities.max() else panic("there are no tracks"))
  wagon_count = if rng.below(2) == 0 { room } else { 1 + rng.below(room) }
  train_size = 1 + rng.below(min(capacities[0], wagon_count))
  limit = 2 + rng.below(10)
  Day { yard, trains } = random_day(seed, limit, capacities, wagon_count, 1, train_size)

  // The locomotive may start with some of the wagons.
  coupled = rng.below(min(limit, yard.tracks[1].wagons.size) + 1)
  start = if coupled == 0 { yard } else { yard.after([pull(1, coupled)]) }
  plan = make_plan(start, trains)
  expect kinds(plan) == [[]] and end_of(plan).locomotive.wagons.is_empty()
}

// The classic shunting puzzle, in which any five of the eight wagons can be put in any order.
test "the Inglenook puzzle is solved" (seed: u64) {
  var rng = random.new(seed), letters = copy "abcdefgh".bytes
  rng.shuffle(edit letters)
  yard = yard_of(3, [(5, "abcde"), (3, "fgh"), (3, "")])
  expect kinds(make_plan(yard, [train(0, letters[..5].utf8_lossy())])) == [[]]
}

test "in a small yard, every train is planned whenever that's possible" (seed: u64) {
  var rng = random.new(seed)
  (limit, tracks, train_count) = (1 + rng.below(3), 2 + rng.below(2), 1 + rng.below(2))
  Day { yard, trains } =
    random_day(seed, limit, List.filled(tracks, 3), 4 + rng.below(2), train_count, 1 + rng.below(2))
  is_planned = make_plan(yard, trains).problems.all(problems => problems.is_empty())

  // The trains that stand at the start mustn't be touched.
  open = List.filled_by(yard.tracks.size, track => Size(track)).filter(track => {
    not trains.any(train => train.track == "{track}" and train.stands_in(yard))
  })

  expect is_planned == can_be_assembled(yard, trains, open)
}

test "wherever the crew stops, the rest is planned and no ready train is touched" (
  seed: u64,
  stop: u16,
) {
  Day { yard, trains } = random_day(seed, Int(seed % 6) + 1, [10; 6], 30, 3, 6)
  first = make_plan(yard, trains)
  done = Int(stop) % (first.moves.size + 1)
  stopped = first.planned_yard(done)
  rest = make_plan(stopped, trains)
  expect kinds(rest) == [[], [], []] and end_of(rest).locomotive.wagons.is_empty()
  for at in 0..trains.size {
    if first.is_ready(at, done) { expect rest.ready_after(at) == 0 }
  }
}

test "a train that would take over 5,000 moves is given up" {
  Day { yard, trains } = random_day(1, 1, [500; 4], 1_000, 1, 200)
  expect kinds(make_plan(yard, trains)) == [[:no_moves_found]]
}

test "once a plan has 50,000 moves, the other trains are reported" {
  set_time_limit(120s)
  Day { yard, trains } = random_day(1, 1, [100; 60], 3_000, 50, 50)
  plan = make_plan(yard, trains)
  expect 50_000 <= plan.moves.size < 56_000
  expect kinds(plan)[0] == [] and kinds(plan)[49] == [:plan_too_long]

  // Moves that are carried over count too, so a plan grows only as the crew works it off.
  expect make_plan(yard, trains, Options { first_moves: plan.moves }) == plan
  rest = make_plan(plan.planned_yard(40_000), trains, Options { first_moves: plan.moves[40_000..] })
  expect kinds(rest)[49] == []
}

test "any yard and list gets a plan, which spares the trains that are ready" (
  seed: u64,
  capacities: [Few; 5],
) {
  set_time_limit(120s)
  Day { yard, trains } = uneven_day(seed, capacities)
  plan = make_plan(yard, trains, Options { ahead: complete_trains(trains, yard) })
  for at, problems in check_trains(trains, yard) {
    if problems.is_empty() and trains[at].stands_in(yard) { expect plan.ready_after(at) == 0 }
    is_ready = plan.is_ready(at, plan.moves.size) and plan.trains[at].stands_in(end_of(plan))
    expect is_ready == plan.problems[at].is_empty()
  }

  // The locomotive ends up empty, if its wagons had room to start with.
  open_tracks = yard.tracks.filter(track => {
    not trains.any(train => train.track == track.name and train.stands_in(yard))
  })

  if open_tracks.sum(track => track.capacity - track.wagons.size) >= yard.locomotive.wagons.size {
    expect end_of(plan).locomotive.wagons.is_empty()
  }
}

test "a train that needs a kept-off track is reported, and still has its track and its wagons" {
  yard = yard_of(2, [(3, "ab"), (3, ""), (3, "c"), (3, "")])
  trains = [train(1, "ca"), train(1, "b"), train(3, "c"), train(0, "x")]
  plan = make_plan(yard, trains, Options { keep_off: [each(0, 1, 2)] })
  expect kinds(plan) == [[:track_kept_off], [:track_taken], [:wagon_taken], [:unknown_wagon]]
  expect plan.moves == []
}

test "a train on a kept-off track is planned only if it stands complete" {
  yard = yard_of(2, [(3, "ab"), (3, "cd"), (3, "")])
  plan = make_plan(yard, [train(0, "ab"), train(1, "d")], Options { keep_off: [0, 1] })
  expect kinds(plan) == [[], [:track_kept_off]] and plan.ready_after(0) == 0
}

test "wagons stay on the locomotive if only a kept-off track has room" {
  plan = make_plan(yard_of(2, [(1, ""), (3, "")], coupled: "ab"), [], Options { keep_off: [1] })
  expect picture(end_of(plan)) == "a: b|"
}

test "keeping off a track is like planning in a yard that doesn't have it" (
  seed: u64,
  capacities: [Few; 5],
) {
  set_time_limit(120s)
  Day { yard, trains } = uneven_day(seed, capacities)
  place = Size(seed % 5)
  var layout = yard.layout()
  layout.tracks.insert(place, Track { name: "Inbound", capacity: 9, wagons: ["900"] })
  (plan, without) =
    (make_plan(Yard.new(layout), trains, Options { keep_off: [place] }), make_plan(yard, trains))
  expect plan.problems == without.problems
  expect plan.moves
    == without.moves.map(move => Move { ..move, track: move.track + Int(move.track >= place) })
}
