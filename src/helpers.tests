// Yards for tests, in which each wagon's number is one letter.
import ./trains { Train }
import ./yard { Capacity, Layout, Locomotive, Move, Name, Track, Yard }

pub fn wagons(letters: Str) -> List<Name> { letters.char_list().map(letter => Name("{letter}")) }

// Each track is its capacity and its wagons. They're named "0", "1" and so on.
pub fn layout_of(limit: Capacity, tracks: [(Int, Str)], coupled: Str = "") -> Layout {
  Layout {
    locomotive: Locomotive { limit, wagons: wagons(coupled) },
    tracks: List.filled_by(tracks.size, at => {
      Track { name: "{at}", capacity: tracks[at].0, wagons: wagons(tracks[at].1) }
    }),
  }
}

pub fn yard_of(limit: Capacity, tracks: [(Int, Str)], coupled: Str = "") -> Yard {
  Yard.new(layout_of(limit, tracks, coupled))
}

// Writes a yard as "locomotive: track|track".
pub fn picture(yard: Yard) -> Text {
  tracks = yard.tracks.map(track => track.wagons.join(""))
  "{yard.locomotive.wagons.join("")}: {tracks.join("|")}"
}

pub fn pull(track: Size, count: Size) -> Move { Move { direction: :pull, track, count } }
pub fn push(track: Size, count: Size) -> Move { Move { direction: :push, track, count } }

// The train is named after its wagons.
pub fn train(track: Int, letters: Str) -> Train {
  Train { name: letters, track: "{track}", wagons: wagons(letters) }
}
