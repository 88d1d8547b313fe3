import ./helpers { layout_of, picture, pull, push, yard_of }

test "a yard may be full to its limits" {
  expect picture(yard_of(1, [(2, "ab"), (0, ""), (3, "c")], coupled: "d")) == "d: ab||c"
}

test "a layout that can't be real is refused" {
  expect yard_of(1, [(2, "abc")]) fails :track_overfull("0")
  expect yard_of(1, [(2, "")], coupled: "ab") fails :locomotive_overloaded
  expect yard_of(1, [(2, "aa")]) fails :wagon_listed_twice("a")
  expect yard_of(1, [(2, "ab"), (2, "cb")]) fails :wagon_listed_twice("b")
  expect yard_of(1, [(2, "ab")], coupled: "a") fails :wagon_listed_twice("a")

  var layout = layout_of(1, [(2, "a"), (2, "b")])
  layout.tracks[1].name = "0"
  expect Yard.new(layout) fails :track_listed_twice("0")
}

test "a yard has at most 200 tracks and 10,000 wagons" {
  var layout = layout_of(1, [])
  for at in 0..200 {
    wagons = List.filled_by(50, i => Name("{at}-{i}"))
    layout.tracks.push(Track { name: "{at}", capacity: 51, wagons })
  }

  expect Yard.new(layout).tracks.size == 200
  expect Yard.new(layout).with_arrival(0, ["one more"]) fails :too_many_wagons
  expect Yard.new(layout).with_arrival(0, ["two", "more"]) fails :track_overfull("0")
  layout.tracks[0].wagons.push("one more")
  expect Yard.new(layout) fails :too_many_wagons
  layout.tracks.push(Track { name: "one more", capacity: 1 })
  expect Yard.new(layout) fails :too_many_tracks
}

test "wagons come off the open end, and keep their order" {
  yard = yard_of(3, [(4, "abc"), (4, "de")])
  expect picture(yard.after([pull(0, 2)])) == "ab: c|de"
  expect picture(yard.after([pull(0, 2), push(1, 2)])) == ": c|abde"
  expect picture(yard.after([pull(0, 2), pull(1, 1)])) == "abd: c|e"
  expect picture(yard.after([pull(0, 2), pull(1, 1), push(0, 2)])) == "a: bdc|e"
}

test "a move that can't be made is refused" {
  yard = yard_of(3, [(4, "abc"), (2, "d")], coupled: "ef")
  expect yard.after([pull(2, 1)]) fails :no_such_track
  expect yard.after([pull(0, 0)]) fails :no_wagons
  expect yard.after([pull(0, 2)]) fails :over_limit
  expect yard.after([pull(1, 2)]) fails :too_few_wagons
  expect yard.after([push(0, 3)]) fails :too_few_wagons
  expect yard.after([push(1, 2)]) fails :overfills_track
}
