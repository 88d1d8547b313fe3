// The tests in this folder run the real server on a simulated network, disk and clock. This file
// starts it, sends the requests and reads the replies.
import json { Json }
import server/scenarios { Reply, TestClient, anonymous, as_user }
import ../helpers { picture }
import ../main
import ../trains { Train }
import ../yard { Layout, Name, Yard }

pub fn with_server(scene: fn()) {
  scenarios.run(main.main, settings: ["ADMIN_NAME=admin", "ADMIN_PASSWORD=admin password"], scene)
}

// Everyone's password is their name and the word "password".
pub fn send_login(name: Str) -> Reply {
  anonymous().post("/login", "name={name}&password={name}+password", :form)
}

pub fn log_in(name: Str) -> TestClient { as_user(name).with_login(send_login(name)) }

pub fn add_person(by: TestClient, name: Str, job: Str) -> Reply {
  body = json.object().put("name", name).put("password", "{name} password").put("job", job)
  by.post("/people", body.finish())
}

pub fn hire(name: Str, job: Str) -> TestClient {
  expect add_person(log_in("admin"), name, job).status() == 201
  log_in(name)
}

// Wagons or tracks, separated by spaces.
pub fn names(words: Str) -> List<Name> { words.words().map(word => Name(word)) }

pub fn record_yard(by: TestClient, revision: Int, layout: Layout) -> Reply {
  body = json.object()
    .put("revision", revision)
    .put("locomotive", layout.locomotive)
    .put("tracks", layout.tracks)
  by.put("/yard", body.finish())
}

pub fn list_trains(by: TestClient, trains: List<Train>) -> Reply {
  by.put("/trains", json.object().put("trains", trains).finish())
}

pub fn plan_off(by: TestClient, tracks: Str) -> Reply {
  by.post("/plans", json.object().put("keep_off", names(tracks)).finish())
}

pub fn report(by: TestClient, address: Str, last_move: Int) -> Reply {
  by.post("{address}/report", json.object().put("last_completed_move", last_move).finish())
}

pub fn depart(by: TestClient, name: Str) -> Reply {
  by.post("/departures", json.object().put("train", name).finish())
}

pub fn arrive(by: TestClient, track: Str, numbers: Str) -> Reply {
  body = json.object().put("track", track).put("wagons", names(numbers))
  by.post("/arrivals", body.finish())
}

pub fn refusal_in(reply: Reply) -> Text { "{reply.status()} {reply.text_at("error")}" }

// Writes the yard in a reply as "locomotive: track|track".
pub fn picture_in(reply: Reply) -> Text { picture(Yard.new(json.decode<Layout>(reply.body))) }

pub fn statuses_in(reply: Reply) -> List<Text> {
  List.filled_by(reply.int_at("trains.size"), at => reply.text_at("trains.{at}.status"))
}

pub data ShownMove { direction: Text, track: Text, count: Int }
pub data ShownTrain { name: Text }
pub data ShownPlan is Json { id: Text, moves: List<ShownMove>, planned: List<ShownTrain> }

pub fn moves_in(reply: Reply) -> Text {
  moves = json.decode<ShownPlan>(reply.body).moves
  moves.map(move => "{move.direction} {move.count} {move.track}").join(", ")
}

pub fn planned_in(reply: Reply) -> List<Text> {
  json.decode<ShownPlan>(reply.body).planned.map(train => train.name)
}
