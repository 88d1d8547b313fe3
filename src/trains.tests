import ./helpers { train, yard_of }

fn kinds(trains: [Train]) -> List<List<ProblemKind>> {
  yard = yard_of(2, [(3, "abc"), (2, "d"), (3, "")], coupled: "e")
  check_trains(trains, yard).map(problems => problems.map(problem => problem.kind))
}

test "a train stands only if its track has just its wagons, in order" {
  yard = yard_of(2, [(3, "abc"), (3, "")])
  expect train(0, "abc").stands_in(yard)
  expect not each(train(1, "abc"), train(0, "cba"), train(0, "ab"), train(0, "bc")).stands_in(yard)
}

test "wagons and tracks are checked against the yard" {
  expect kinds([train(2, "ead")]) == [[]]
  expect kinds([train(3, "a")]) == [[:unknown_track]]
  expect kinds([train(1, "abc")]) == [[:longer_than_track]]
  expect kinds([train(2, "xay")]) == [[:unknown_wagon, :unknown_wagon]]
  expect kinds([train(2, "aba")]) == [[:wagon_listed_twice]]
}

test "the earlier train gets a wagon or a track, unless it has a problem of its own" {
  expect kinds([train(2, "ab"), train(1, "cb")]) == [[], [:wagon_taken]]
  expect kinds([train(2, "ab"), train(2, "c")]) == [[], [:track_taken]]
  expect kinds([train(2, "ax"), train(2, "a")]) == [[:unknown_wagon], []]
}

test "a train that already stands keeps its track and its wagons" {
  expect kinds([train(1, "ad"), train(1, "d")]) == [[:track_taken, :wagon_taken], []]
  expect kinds([train(1, "d"), train(1, "d")]) == [[], [:track_taken, :wagon_taken]]
}

test "a problem names its wagon, and the train that has what's wanted" {
  yard = yard_of(2, [(3, "abc"), (4, "")])
  expect check_trains([train(1, "ab"), train(1, "bxcc")], yard)[1] == [
    Problem { kind: :track_taken, taken_by: "ab" },
    Problem { kind: :wagon_taken, wagon: "b", taken_by: "ab" },
    Problem { kind: :unknown_wagon, wagon: "x" },
    Problem { kind: :wagon_listed_twice, wagon: "c" },
  ]
}
