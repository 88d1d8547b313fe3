// Compares the server with a model of the crew, over any sequence of requests and crashes.
import json
import server/scenarios { Reply, TestClient, kill, start }
import ../helpers { wagons }
import ./client {
  ShownMove, ShownPlan, arrive, depart, picture_in, plan_off, record_yard, refusal_in, statuses_in,
  with_server,
}
import ./day { Team, letter_yard, listed, start_day }

with scenarios

// The yard as a crew sees it, which knows nothing of a plan but the moves that it was shown. Each
// wagon is a letter, the locomotive moves 3, and each track holds 4.
data Ground { coupled: Text = "", tracks: List<Text> }

fn Ground.picture(self) -> Text { "{@coupled}: {@tracks.join("|")}" }

// Makes a move one wagon at a time, and returns those that it took.
fn Ground.shunt(edit self, move: ShownMove) -> Text {
  at = move.track.to_int() else panic("there's no such track")
  var taken = ""
  for _ in 0..move.count {
    if move.direction == "pull" {
      wagon = copy @tracks[at][..1]
      @tracks[at] = copy @tracks[at][1..]
      @coupled += wagon
      taken += wagon
    } else {
      wagon = copy @coupled[@coupled.size - 1..]
      @coupled.truncate(@coupled.size - 1)
      @tracks[at] = wagon + @tracks[at]
      taken = wagon + taken
    }
  }

  expect @coupled.size <= 3 and @tracks[at].size <= 4
  taken
}

// Those that may arrive. "x" is wanted but missing, nobody wants "y", and the others start in the
// yard.
const arriving_wagons = "xybc"

type ArrivalAt = Int where 0 <= it <= 3
type MoveCount = Int where 0 <= it <= 3

type TrackAt = Int where 0 <= it <= 2

// A report is for this many moves past the last. `finish` reports them all. An arrival has a track
// and a choice of wagon, and a departure has its train's track.
type Step =
  | record(Bool)
  | plan
  | plan_off(TrackAt)
  | accept
  | report(MoveCount, Bool)
  | finish
  | crash
  | arrive(TrackAt, ArrivalAt)
  | depart(TrackAt)

type Steps = List<Step> where it.size <= 16

// The train that's wanted on each track.
const wanted: List<Text> = ["x", "da", "bc"]

// `stage` is "" while there's no plan.
data Model {
  ground: Ground,
  revision: Int = 1,
  shown: ShownPlan,
  stage: Text = "accepted",
  done: Int = 0,
  listed: List<TrackAt> = [2, 0, 1],
  entries: List<Text> = [],
  keep_off: List<Text> = [],
  has_kept_off: Bool = false,
}

fn Model.address(self) -> Text { "/plans/{@shown.id}" }

// `is_stale` sends the revision before the present one.
fn Model.record(edit self, by: TestClient, is_stale: Bool) {
  reply = record_yard(by, @revision - Int(is_stale), letter_yard([(4, "ec"), (4, "a"), (4, "db")]))
  expect reply.status() == if is_stale or @stage == "accepted" { 409 } else { 200 }
  if reply.status() != 200 { return }
  @ground = Ground { tracks: ["ec", "a", "db"] }
  @revision += 1
  @stage = ""
}

fn Model.plan(edit self, by: TestClient) {
  reply = by.post("/plans", "")
  expect reply.status() == if @stage == "accepted" { 409 } else { 201 }
  if reply.status() == 201 { @take_plan(by, reply, []) }
}

// The train that's wanted on `train_track` can't be assembled without a move on `track`.
fn Model.needs(self, train_track: TrackAt, track: TrackAt) -> Bool {
  has_wagon_there = wagons(wanted[train_track]).any(wagon => @ground.tracks[track].contains(wagon))
  @ground.tracks[train_track] != wanted[train_track] and (train_track == track or has_wagon_there)
}

fn Model.plan_off(edit self, by: TestClient, track: TrackAt) {
  reply = plan_off(by, "{track}")
  at_risk = @listed.filter(other => @status(other) == "waiting" and not @is_left_alone(track))
  if @stage == "accepted" {
    expect refusal_in(reply) == "409 crew_at_work"
  } else if at_risk.any(other => @needs(other, track) or reply.status() != 201) {
    // Whether the other tracks have enough room is tested in shift/planning.tests.
    expect refusal_in(reply) == "409 train_would_lose_plan"
  } else {
    expect reply.status() == 201
    @take_plan(by, reply, ["{track}"])
    @has_kept_off = true
    expect @is_left_alone(track)
    expect @listed.all(other => not @needs(other, track) or @status(other) == "no_plan")
  }
}

fn Model.take_plan(edit self, by: TestClient, reply: Reply, keep_off: List<Text>) {
  expect by.get(@address()).status() == 404
  @keep_off = keep_off
  @shown = json.decode<ShownPlan>(reply.body)
  @stage = "proposed"
  @done = 0
}

fn Model.accept(edit self, by: TestClient) {
  expect by.post("{@address()}/accept", "").status() == match @stage {
    "" => 404
    "stopped" => 409
    else => 200
  }

  if @stage == "proposed" {
    @stage = if @shown.moves.is_empty() { "completed" } else { "accepted" }
  }
}

fn Model.report(edit self, by: TestClient, last_move: Int, still_working: Bool) {
  body = json.object().put("last_completed_move", last_move).put("still_working", still_working)
  status = by.post("{@address()}/report", body.finish()).status()
  expect status == match @stage {
    "" => 404
    "proposed" => 409
    _ if last_move > @shown.moves.size => 400
    "accepted" => 200
    "stopped" if still_working => 409
    else => if last_move == @done { 200 } else { 409 }
  }

  if status != 200 { return }
  for at in @done..last_move {
    taken = @ground.shunt(@shown.moves[at])
    inspected = by.get("{@address()}/moves/{at + 1}")
    expect picture_in(inspected) == @ground.picture()
    expect inspected.json_at("moved_wagons") == json.encode(wagons(taken))
  }

  if last_move > @done { @revision += 1 }
  @done = last_move
  @stage = if @done == @shown.moves.size {
    "completed"
  } else if still_working {
    "accepted"
  } else {
    "stopped"
  }
}

fn Model.is_left_alone(self, track: TrackAt) -> Bool {
  @stage == "" or @shown.moves[@done..].all(move => move.track != "{track}")
}

// Whether having its wagons in the yard is all that a train needs. With no plan, that's all that is
// checked, and the yards that the model records have room to plan every such train. But traffic can
// crowd the yard or bring a left-out train's wagon, and keeping off a track takes room away. After
// either, only a planner could tell, so the model takes the plan's word.
fn Model.are_wagons_enough(self) -> Bool {
  @stage == "" or (@entries.is_empty() and not @has_kept_off)
}

// The status of the train that's wanted on a track, or "" if it has left.
fn Model.status(self, track: TrackAt) -> Text {
  if not @listed.has(track) { return "" }
  is_possible = if @are_wagons_enough() {
    wagons(wanted[track]).all(wagon => @ground.picture().contains(wagon))
  } else {
    @shown.planned.any(train => train.name == wanted[track])
  }

  if not is_possible { return "no_plan" }
  if @is_left_alone(track) and @ground.tracks[track] == wanted[track] { "ready" } else { "waiting" }
}

fn Model.arrive(edit self, by: TestClient, track: TrackAt, wagon: Str) {
  reply = arrive(by, "{track}", wagon)
  if @ground.picture().contains(wagon) {
    expect refusal_in(reply) == "400 wagon_listed_twice"
  } else if @status(track) == "ready" or (@stage == "accepted" and not @is_left_alone(track)) {
    expect refusal_in(reply) == "409 track_in_use"
  } else if @ground.tracks[track].size == 4 {
    expect refusal_in(reply) == "400 track_overfull"
  } else {
    if not @is_left_alone(track) { @stage = "" }
    @ground.tracks[track] = wagon + @ground.tracks[track]
    @register(reply)
  }
}

fn Model.depart(edit self, by: TestClient, track: TrackAt) {
  reply = depart(by, wanted[track])
  match @status(track) {
    "" => expect refusal_in(reply) == "404 no_such_train"
    "ready" => {
      @ground.tracks[track] = ""
      @listed.retain(other => other != track)
      @register(reply)
    }
    else => expect refusal_in(reply) == "409 not_ready"
  }
}

fn Model.register(edit self, reply: Reply) {
  @revision += 1
  expect reply.status() == 201 and reply.int_at("revision") == @revision
  @entries.push(reply.body)
}

test "the server agrees with a crew that makes the moves it's shown" (steps: Steps) {
  set_time_limit(120s)
  with_server(() => {
    Team { dispatcher, foreman, crew } = start_day(letter_yard([(4, "abcd"), (4, "e"), (4, "")]), [
      listed("bc", "b c", "2"),
      listed("x", "x", "0"),
      listed("da", "d a", "1"),
    ])
    shown = json.decode<ShownPlan>(dispatcher.post("/plans", "").body)
    var model = Model { ground: Ground { tracks: ["abcd", "e", ""] }, shown }
    model.accept(foreman)

    for step in steps {
      match step {
        :record(is_stale) => model.record(dispatcher, is_stale)
        :plan => model.plan(dispatcher)
        :plan_off(track) => model.plan_off(foreman, track)
        :accept => model.accept(foreman)
        :report(more, still_working) => model.report(crew, model.done + more, still_working)
        :finish => model.report(crew, model.shown.moves.size, false)
        :arrive(track, at) => model.arrive(dispatcher, track, arriving_wagons[at..at + 1])
        :depart(track) => model.depart(foreman, track)
        :crash => {
          kill()
          start([])
        }
      }

      yard = crew.get("/yard")
      expect picture_in(yard) == model.ground.picture()
        and yard.int_at("revision") == model.revision
      statuses = statuses_in(crew.get("/trains"))
      expect statuses == model.listed.map(track => model.status(track))
      if model.stage == "completed" { expect not statuses.has("waiting") }
      expect crew.get("/register").json_at("entries") == "[{model.entries.join(",")}]"

      latest = crew.get("/plans/latest")
      if model.stage == "" {
        expect latest.status() == 404
      } else {
        expect latest.text_at("stage") == model.stage
        expect latest.int_at("last_completed_move") == model.done
        expect latest.json_at("keep_off") == json.encode(model.keep_off)
      }
    }
  })
}
