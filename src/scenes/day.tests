// Setting up a day, with its team, its yard and its trains, and working through its plans.
import server/scenarios { TestClient }
import ../helpers { layout_of }
import ../trains { Train }
import ../yard { Capacity, Layout, Locomotive, Name, Track }
import ./client { hire, list_trains, names, record_yard, report }

pub fn listed(name: Name, numbers: Str, track: Name) -> Train {
  Train { name, track, wagons: names(numbers) }
}

// Its tracks are "0", "1" and so on, each wagon is a letter, and the locomotive moves 3.
pub fn letter_yard(tracks: [(Int, Str)]) -> Layout { layout_of(3, tracks) }

// Each track is its name, its capacity and its wagons.
pub fn named_yard(limit: Capacity, tracks: [(Str, Int, Str)]) -> Layout {
  Layout {
    locomotive: Locomotive { limit },
    tracks: tracks.map(((name, capacity, numbers)) => Track {
      name,
      capacity,
      wagons: names(numbers),
    }),
  }
}

pub data Team { dispatcher: TestClient, foreman: TestClient, crew: TestClient }

pub fn hire_team() -> Team {
  Team {
    dispatcher: hire("dora", "dispatcher"),
    foreman: hire("frank", "foreman"),
    crew: hire("chris", "crew"),
  }
}

pub fn Team.set_up_day(self, layout: Layout, trains: List<Train>) {
  revision = @dispatcher.get("/yard").int_at("revision")
  expect record_yard(@dispatcher, revision, layout).status() == 200
  expect list_trains(@dispatcher, trains).status() == 200
}

// Hires a team, records the yard and lists the trains.
pub fn start_day(layout: Layout, trains: List<Train>) -> Team {
  team = hire_team()
  team.set_up_day(layout, trains)
  team
}

// These two return the plan's address.
pub fn Team.make_plan(self) -> Text { "/plans/{@dispatcher.post("/plans", "").text_at("id")}" }

pub fn Team.accept_plan(self) -> Text {
  address = @make_plan()
  expect @foreman.post("{address}/accept", "").status() == 200
  address
}

// Makes and accepts a plan. The crew then makes all of its moves, or stops after `last_move`.
pub fn Team.work(self, last_move: Int? = none) {
  address = @accept_plan()
  reported = last_move else @crew.get(address).int_at("moves.size")
  expect report(@crew, address, reported).status() == 200
}

// Sets up a day in which "ba" can be assembled and "x" can't, and returns its plan's address.
pub fn Team.plan_small_day(self) -> Text {
  @set_up_day(letter_yard([(3, "abc"), (3, ""), (3, "")]), [
    listed("ba", "b a", "1"),
    listed("x", "x", "2"),
  ])
  @make_plan()
}

// Wagon 101 stands behind 900, which has to be parked somewhere.
pub fn parking_yard(limit: Capacity = 2) -> Layout {
  named_yard(limit, [
    ("North", 3, "900 101"),
    ("Quay", 3, ""),
    ("Spur", 3, "102"),
    ("Inbound", 3, ""),
  ])
}

pub const t1_on_quay = listed("T1", "101", "Quay")

// Left to itself, the plan for that train in that yard parks 900 on Inbound.
pub const parking_moves = "pull 2 North, push 1 Quay, push 1 Inbound"
