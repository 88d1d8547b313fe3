// Yards and days for tests, in which each wagon's number is one letter.
import random
import ./shift { Shift }
import ./trains { Train }
import ./yard { Capacity, Layout, Locomotive, Move, Name, Track, Yard }

pub fn wagons(letters: Str) -> List<Name> { letters.char_list().map(letter => Name("{letter}")) }

// Each track is its capacity and its wagons. They're named "0", "1" and so on.
pub fn layout_of(limit: Capacity, tracks: [(Int, Str)], coupled: Str = "") -> Layout {
  Layout {
    locomotive: Locomotive { limit, wagons: wagons(coupled) },
    tracks: List.filled_by(tracks.size, at => {
      Track { name: "{at}", capacity: tracks[at].0, wagons: wagons(tracks[at].1) }
    }),
  }
}

pub fn yard_of(limit: Capacity, tracks: [(Int, Str)], coupled: Str = "") -> Yard {
  Yard.new(layout_of(limit, tracks, coupled))
}

// Writes a yard as "locomotive: track|track".
pub fn picture(yard: Yard) -> Text {
  tracks = yard.tracks.map(track => track.wagons.join(""))
  "{yard.locomotive.wagons.join("")}: {tracks.join("|")}"
}

pub fn pull(track: Size, count: Size) -> Move { Move { direction: :pull, track, count } }
pub fn push(track: Size, count: Size) -> Move { Move { direction: :push, track, count } }

// The train is named after its wagons.
pub fn train(track: Int, letters: Str) -> Train {
  Train { name: letters, track: "{track}", wagons: wagons(letters) }
}

// It has recorded the yard and listed the trains, and has no plan.
pub fn shift_of(yard: Yard, trains: [Train]) -> Shift {
  var shift = Shift.new()
  shift.record_yard(yard, 0)
  shift.list_trains(trains)
  shift
}

pub data Day { yard: Yard, trains: List<Train> }
pub type Few = Int where 0 <= it <= 5

// Uneven tracks, a loaded locomotive, and trains that overlap or ask for what isn't there. The
// first of `capacities` is the locomotive's.
pub fn uneven_day(seed: u64, capacities: [Few; 5]) -> Day {
  var rng = random.new(seed), letters = "abcdefghijklmnopqrstuvwxyz".char_list(), used = 0
  var cuts = List<Text>()
  for capacity in capacities {
    size = rng.below(capacity + 1)
    cuts.push(letters[used..used + size].map(letter => "{letter}").join(""))
    used += size
  }

  yard = yard_of(
    capacities[0],
    List.filled_by(4, at => (Int(capacities[at + 1]), cuts[at + 1][..])),
    coupled: cuts[0],
  )
  trains = List.filled_by(4, at => {
    drawn = List.filled_by(1 + rng.below(2), _ => "{letters[rng.below(used + 1)]}")
    Train { ..train(rng.below(5), drawn.join("")), name: "T{at}" }
  })

  Day { yard, trains }
}

// Whether moves on the `open` tracks can leave all of the trains standing and the locomotive empty.
// It tries every sequence on the real Yard, and shares nothing with the planner.
pub fn can_be_assembled(start: Yard, trains: [Train], open: [Size]) -> Bool {
  var to_visit: List<Yard> = [start], seen = Set.of([picture(start)])
  while to_visit.pop() is some(yard) {
    if yard.locomotive.wagons.is_empty() and trains.all(train => train.stands_in(yard)) {
      return true
    }

    for track in open {
      for move in [pull(track, 1), push(track, 1)] {
        next = yard.after([move]) catch _ { continue }
        if seen.add(picture(next)) { to_visit.push(next) }
      }
    }
  }

  false
}
