// The yard, and what a move does to it.
//
// Every list of wagons reads from the locomotive toward the buffer stop. So a track's first wagon
// is at its open end, and the locomotive's last wagon is the first that it can leave behind.
import json { Json }

pub const max_tracks = 200
pub const max_wagons = 10_000

// A wagon's number, or the name of a track or a train.
pub type Name = Text
  where it.size <= 32 and not it.is_blank(), "must have 1 to 32 bytes, and not be blank"

// How many wagons a track holds, or the locomotive may move at once.
pub type Capacity = Int where 0 <= it <= 500

pub data Track is Json { name: Name, capacity: Capacity, wagons: List<Name> = [] }
pub data Locomotive is Json { limit: Capacity, wagons: List<Name> = [] }

// What someone says that the yard looks like. Nothing has checked it yet.
pub data Layout is Json { locomotive: Locomotive, tracks: List<Track> }

pub type BadLayout =
  | too_many_tracks
  | too_many_wagons
  | locomotive_overloaded
  | track_overfull(Text)
  | track_listed_twice(Text)
  | wagon_listed_twice(Text)

pub type Yard { pub readonly locomotive: Locomotive, pub readonly tracks: List<Track> }
  claim @locomotive.wagons.size <= @locomotive.limit
  claim every track in @tracks { track.wagons.size <= track.capacity }
  claim every wagon: Name { places_of(wagon, @locomotive, @tracks) <= 1 }

  // Moves and trains name their tracks, so a name has to mean just one.
  claim have_distinct_names(@tracks)

pub spec fn have_distinct_names(tracks: [Track]) -> Bool {
  every later in 0..tracks.size {
    every earlier in 0..later { tracks[earlier].name != tracks[later].name }
  }
}

// How many places a wagon is in.
pub spec fn places_of(wagon: Name, locomotive: Locomotive, tracks: [Track]) -> Int {
  locomotive.wagons.count_of(wagon) + tracks.sum(track => track.wagons.count_of(wagon))
}

pub spec fn Yard.places_of(self, wagon: Name) -> Int { places_of(wagon, @locomotive, @tracks) }

pub fn Yard.empty() -> Yard { Yard { locomotive: Locomotive { limit: 0 }, tracks: [] } }

// The layout could be a real yard's, and isn't too large.
spec fn Layout.is_possible(self) -> Bool {
  wagons = @locomotive.wagons + @tracks.flat_map(track => track.wagons)
  @tracks.size <= max_tracks
    and wagons.size <= max_wagons
    and @locomotive.wagons.size <= @locomotive.limit
    and (every track in @tracks { track.wagons.size <= track.capacity })
    and have_distinct_names(@tracks)
    and are_distinct(wagons)
}

pub fn Yard.new(take layout: Layout) -> Yard {
  claim succeeds == (old layout).is_possible()
  claim if succeeds {
    result.locomotive == (old layout).locomotive and result.tracks == (old layout).tracks
  }

  Layout { locomotive, tracks } = take layout
  if tracks.size > max_tracks { fail BadLayout.too_many_tracks }
  if locomotive.wagons.size > locomotive.limit { fail BadLayout.locomotive_overloaded }
  if tracks.first_where(track => track.wagons.size > track.capacity) is some(track) {
    fail BadLayout.track_overfull(track.name)
  }

  if first_repeat(tracks.map(track => track.name)) is some(name) {
    fail BadLayout.track_listed_twice(name)
  }

  wagons = all_wagons(locomotive, tracks)
  if wagons.size > max_wagons { fail BadLayout.too_many_wagons }
  if first_repeat(wagons) is some(wagon) { fail BadLayout.wagon_listed_twice(wagon) }
  Yard { locomotive, tracks }
}

pub fn all_wagons(locomotive: Locomotive, tracks: [Track]) -> List<Name> {
  claim result == locomotive.wagons + tracks.flat_map(track => track.wagons)
  claim every wagon: Name {
    result.count_of(wagon) == places_of(wagon, locomotive, tracks)
  }

  var wagons = copy locomotive.wagons
  for at, track in tracks {
    invariant wagons == locomotive.wagons + tracks[..at].flat_map(each => each.wagons)

    wagons.extend(track.wagons)
  }

  wagons
}

pub spec fn are_distinct(names: [Name]) -> Bool {
  every later in 0..names.size {
    every earlier in 0..later { names[earlier] != names[later] }
  }
}

// Returns the first name that comes a second time.
pub fn first_repeat(names: [Name]) -> Text? {
  claim (result is none) == are_distinct(names)
  claim if result is none {
    every name: Name { names.count_of(name) <= 1 }
  }

  var seen = Set<Text>()
  for at, name in names {
    invariant every other: Name { names[..at].count_of(other) == Int(seen.has(other)) }

    if seen.has(name) { return name }
    seen.add(name)
  }

  none
}

// A pull couples wagons from a track's open end to the locomotive, and a push leaves some there.
pub type Direction = pull | push

// `track` is a position in the yard's list of tracks.
pub data Move { direction: Direction, track: Size, count: Size }

pub type IllegalMove = no_such_track | no_wagons | too_few_wagons | over_limit | overfills_track

// Where the wagons stand, for claims.
pub spec data Position { coupled: List<Name>, tracks: List<List<Name>> }

pub spec fn Yard.position(self) -> Position {
  Position { coupled: @locomotive.wagons, tracks: @tracks.map(track => track.wagons) }
}

// The layout has this yard's tracks and limits, with the wagons standing as in `position`.
pub spec fn Layout.shows(self, yard: Yard, position: Position) -> Bool {
  @locomotive.limit == yard.locomotive.limit
    and @locomotive.wagons == position.coupled
    and @tracks.size == yard.tracks.size
    and @tracks.size == position.tracks.size
    and every at, track in @tracks {
      track.name == yard.tracks[at].name
        and track.capacity == yard.tracks[at].capacity
        and track.wagons == position.tracks[at]
    }
}

// While the locomotive is on a track, its wagons and the track's form one line. A move only changes
// where that line is uncoupled, so no wagon can get past another.
pub spec fn moved(before: Position, move: Move) -> Position {
  if move.track >= before.tracks.size { return before }
  line = before.coupled + before.tracks[move.track]
  cut = before.coupled.size + if move.direction is :pull { Int(move.count) } else { -move.count }
  if cut < 0 or cut > line.size { return before }
  Position { coupled: line[..cut], tracks: before.tracks.with_item_at(move.track, line[cut..]) }
}

pub spec fn replayed(start: Position, moves: [Move]) -> Position {
  last = moves.last() else return start
  moved(replayed(start, moves[..moves.size - 1]), last)
}

// Whether a move is legal in this yard, with its wagons standing as in `position`.
pub spec fn Yard.allows(self, position: Position, move: Move) -> Bool {
  if move.track >= min(@tracks.size, position.tracks.size) or move.count == 0 { return false }
  change = if move.direction is :pull { Int(move.count) } else { -move.count }
  0 <= position.coupled.size + change <= @locomotive.limit
    and 0 <= position.tracks[move.track].size - change <= @tracks[move.track].capacity
}

// Each move is legal once those before it have been made.
pub spec fn Yard.allows_all(self, moves: [Move]) -> Bool {
  every at, move in moves { @allows(replayed(@position(), moves[..at]), move) }
}

// The two have the same tracks and limits.
pub spec fn Yard.has_tracks_of(self, other: Yard) -> Bool {
  @locomotive.limit == other.locomotive.limit
    and @tracks.size == other.tracks.size
    and every at, track in @tracks {
      track.name == other.tracks[at].name and track.capacity == other.tracks[at].capacity
    }
}

// They have the same wagons too, wherever those stand.
pub spec fn Yard.is_rearranged(self, other: Yard) -> Bool {
  @has_tracks_of(other) and every wagon: Name { @places_of(wagon) == other.places_of(wagon) }
}

pub fn Yard.apply(edit self, move: Move) {
  claim succeeds == (old self).allows((old self).position(), move)
  claim if succeeds { @position() == moved((old self).position(), move) } else { self == old self }
  claim @is_rearranged(old self)

  if move.track >= @tracks.size { fail IllegalMove.no_such_track }
  if move.count == 0 { fail IllegalMove.no_wagons }
  edit track = @tracks[move.track]
  edit coupled = @locomotive.wagons
  match move.direction {
    :pull => {
      if move.count > track.wagons.size { fail IllegalMove.too_few_wagons }
      if move.count > @locomotive.limit - coupled.size { fail IllegalMove.over_limit }
      behind = track.wagons.split_off(move.count)
      coupled.append(replace(edit track.wagons, behind))
    }
    :push => {
      if move.count > coupled.size { fail IllegalMove.too_few_wagons }
      if move.count > track.capacity - track.wagons.size { fail IllegalMove.overfills_track }
      left = coupled.split_off(coupled.size - move.count)
      behind = replace(edit track.wagons, left)
      track.wagons.append(behind)
    }
  }
}

// Returns the yard as these moves leave it, or fails at the first that can't be made.
pub fn Yard.after(self, moves: [Move]) -> Yard {
  claim succeeds == @allows_all(moves)
  claim if succeeds { result.position() == replayed(@position(), moves) }
  claim if succeeds { result.is_rearranged(self) }
  claim if succeeds {
    every move in moves { move.track < @tracks.size }
  }

  var yard = copy self
  for done, move in moves {
    invariant yard.position() == replayed(@position(), moves[..done]) and yard.is_rearranged(self)

    yard.apply(move)
  }

  yard
}

// The wagons that a move takes: those at the track's open end, or the locomotive's last.
pub spec fn carried(before: Position, move: Move) -> [Name] {
  from = if move.direction is :pull {
    before.tracks.get(move.track) else []
  } else {
    before.coupled
  }

  if move.count > from.size { return [] }
  if move.direction is :pull { from[..move.count] } else { from[from.size - move.count..] }
}

// Returns the wagons that `move` took, if it's the last move that was made.
pub fn Yard.just_moved(self, move: Move) -> [Name] {
  claim every before: Position {
    if @allows(before, move) and @position() == moved(before, move) {
      result == carried(before, move)
    }
  }

  match move.direction {
    :pull => @locomotive.wagons[@locomotive.wagons.size - move.count..]
    :push => @tracks[move.track].wagons[..move.count]
  }
}

// Returns the first of these wagons that's repeated, or is in the yard already.
pub fn Yard.first_listed_twice(self, wagons: [Name]) -> Text? {
  claim (result is none) == every wagon: Name { @places_of(wagon) + wagons.count_of(wagon) <= 1 }

  first_repeat(all_wagons(@locomotive, @tracks) + wagons)
}

pub spec fn arrived(before: Position, track: Size, wagons: [Name]) -> Position {
  if track >= before.tracks.size { return before }
  Position { ..before, tracks: before.tracks.with_item_at(track, wagons + before.tracks[track]) }
}

// The wagons are all new, and neither the track nor the yard would be over its limit.
pub spec fn Yard.can_take(self, track_at: Size, wagons: [Name]) -> Bool {
  track = @tracks.get(track_at) else return false
  (every wagon: Name { @places_of(wagon) + wagons.count_of(wagon) <= 1 })
    and track.wagons.size + wagons.size <= track.capacity
    and @locomotive.wagons.size + @tracks.sum(each => each.wagons.size) + wagons.size <= max_wagons
    and @tracks.size <= max_tracks
}

proof fn wagons_add_up(tracks: [Track]) {
  spec wagons = tracks.flat_map(track => track.wagons)
  claim wagons.size == tracks.sum(track => track.wagons.size)
  claim every wagon: Name {
    wagons.count_of(wagon) == tracks.sum(track => track.wagons.count_of(wagon))
  }

  if not tracks.is_empty() { wagons_add_up(tracks[..tracks.size - 1]) }
}

proof fn single_names_are_distinct(names: [Name]) {
  claim if every name: Name { names.count_of(name) <= 1 } { are_distinct(names) }
}

// Returns the yard with these wagons at a track's open end, or fails as `Yard.new` does.
pub fn Yard.with_arrival(self, track: Size, wagons: [Name]) -> Yard {
  require track < @tracks.size
  claim succeeds == @can_take(track, wagons)
  claim if succeeds {
    result.position() == arrived(@position(), track, wagons) and result.has_tracks_of(self)
  }

  claim if succeeds {
    every wagon: Name {
      result.places_of(wagon) == @places_of(wagon) + wagons.count_of(wagon)
    }
  }

  var layout = @layout()
  layout.tracks[track].receive(wagons)
  prove every wagon: Name {
    places_of(wagon, layout.locomotive, layout.tracks) == @places_of(wagon) + wagons.count_of(wagon)
  }

  proof wagons_add_up(layout.tracks)
  proof single_names_are_distinct(
    layout.locomotive.wagons + layout.tracks.flat_map(each => each.wagons)
  )
  Yard.new(layout)
}

pub fn Track.receive(edit self, wagons: [Name]) {
  behind = replace(edit @wagons, wagons)
  @wagons.append(behind)
}

pub spec fn cleared(before: Position, track: Size) -> Position {
  if track >= before.tracks.size { return before }
  Position { ..before, tracks: before.tracks.with_item_at(track, []) }
}

// Takes all of a track's wagons out of the yard.
pub fn Yard.clear(edit self, track: Size) {
  require track < @tracks.size
  claim @position() == cleared((old self).position(), track) and @has_tracks_of(old self)
  claim every wagon: Name {
    @places_of(wagon) == (old self).places_of(wagon) - (old @tracks)[track].wagons.count_of(wagon)
  }

  @tracks[track].wagons.clear()
}

pub fn Yard.find_track(self, name: Str) -> Size? { @tracks.find_where(track => track.name == name) }

// Returns the positions of the named tracks, each once and in order, or none if one is unknown.
pub fn Yard.find_tracks(self, names: [Name]) -> List<Size>? {
  claim (result is none) == any name in names { @find_track(name) is none }
  claim if result is some(positions) {
    every at, track in @tracks { positions.has(at) == names.has(track.name) }
  }

  (named, known) = (Set.of(names), Set.of(@tracks.map(track => track.name)))
  if not names.all(name => known.has(name)) { return none }

  var found = List<Size>()
  for at, track in @tracks {
    if named.has(track.name) { found.push(at) }
  }

  found
}

pub fn Yard.layout(self) -> Layout {
  Layout { locomotive: copy @locomotive, tracks: copy @tracks }
}

// A yard is saved as its layout, and is checked again when that's read.
pub Yard is StandIn {
  fn stand_in(self) -> Layout { Layout { locomotive: @locomotive, tracks: @tracks } }
  fn from_stand_in(take layout: Layout) -> Yard? {
    Yard.new(layout) catch _ { return none }
  }
}

pub Yard is Equal
