import ./helpers { layout_of, picture, yard_of }

test "a yard may be full to its limits" {
  expect picture(yard_of(1, [(2, "ab"), (0, ""), (3, "c")], coupled: "d")) == "d: ab||c"
}

test "a layout that can't be real is refused" {
  expect yard_of(1, [(2, "abc")]) fails :track_overfull("0")
  expect yard_of(1, [(2, "")], coupled: "ab") fails :locomotive_overloaded
  expect yard_of(1, [(2, "aa")]) fails :wagon_listed_twice("a")
  expect yard_of(1, [(2, "ab"), (2, "cb")]) fails :wagon_listed_twice("b")
  expect yard_of(1, [(2, "ab")], coupled: "a") fails :wagon_listed_twice("a")

  var layout = layout_of(1, [(2, "a"), (2, "b")])
  layout.tracks[1].name = "0"
  expect Yard.new(layout) fails :track_listed_twice("0")
}

test "a yard has at most 200 tracks and 10,000 wagons" {
  var layout = layout_of(1, [])
  for at in 0..200 {
    wagons = List.filled_by(50, i => Name("{at}-{i}"))
    layout.tracks.push(Track { name: "{at}", capacity: 51, wagons })
  }

  expect Yard.new(layout).tracks.size == 200
  layout.tracks[0].wagons.push("one more")
  expect Yard.new(layout) fails :too_many_wagons
  layout.tracks.push(Track { name: "one more", capacity: 1 })
  expect Yard.new(layout) fails :too_many_tracks
}
