// Trains that want the same wagon or track, through arrivals and new plans.
import json
import server/scenarios { kill, start }
import ./client {
  arrive, depart, list_trains, moves_in, plan_off, planned_in, refusal_in, report, statuses_in,
  with_server,
}
import ./day { Team, listed, named_yard, parking_yard, start_day, t1_on_quay }

with scenarios

fn taken_by_t1(wagon: Str) -> Text {
  json.object().put("kind", "wagon_taken").put("wagon", wagon).put("taken_by", "T1").finish()
}

// Its plan leaves out T2, and parks T1's wagon 900 on T2's track with move 2.
fn start_rival_day(t2_wagons: Str) -> Team {
  start_day(parking_yard(limit: 1), [
    listed("T1", "900 101", "Quay"),
    listed("T2", t2_wagons, "Inbound"),
  ])
}

test "an arrival can't drop the plan if a left-out train would then have another's wagon" {
  with_server(() => {
    team = start_rival_day("900")
    team.work(last_move: 2)
    paths = ["/yard", "/trains", "/register", "/plans/latest"]
    before = paths.map(path => team.crew.get(path).body)
    refusal = arrive(team.foreman, "North", "201")
    expect refusal.status() == 409 and refusal.text_at("error") == "train_would_take_wagon"
    expect refusal.text_at("message")
      == "Train T2 would become ready with wagon 900, which train T1 has. "
        + "Use another track, or correct the train list."

    // The other refusals come first.
    expect refusal_in(arrive(team.foreman, "North", "102")) == "400 wagon_listed_twice"
    expect refusal_in(arrive(team.foreman, "North", "201 202 203")) == "400 track_overfull"
    expect paths.map(path => team.crew.get(path).body) == before
    expect refusal_in(depart(team.foreman, "T2")) == "409 not_ready"

    expect arrive(team.foreman, "Spur", "201").status() == 201
    plan = team.dispatcher.post("/plans", "")
    expect plan.text_at("planned.0.name") == "T1"
    expect plan.json_at("unplanned.0.problems") == "[{taken_by_t1("900")}]"
  })
}

test "with no plan, an arrival can't complete a train that has another's wagon" {
  with_server(() => {
    team = start_rival_day("202 900")
    team.work(last_move: 2)
    expect arrive(team.foreman, "North", "201").status() == 201
    expect team.crew.get("/plans/latest").status() == 404
    refusal = arrive(team.foreman, "Inbound", "202")
    expect refusal.status() == 409 and refusal.text_at("error") == "train_would_take_wagon"
    expect statuses_in(team.crew.get("/trains")) == ["waiting", "no_plan"]

    expect list_trains(team.dispatcher, [listed("T2", "202 900", "Inbound")]).status() == 200
    expect arrive(team.foreman, "Inbound", "202").status() == 201
    expect statuses_in(team.crew.get("/trains")) == ["ready"]
  })
}

test "an arrival is taken if the train that wants another's wagon stays left out" {
  with_server(() => {
    team = start_rival_day("900")
    (last_move, plan_status) = each((1, 404), (4, 200))
    team.work(last_move)
    expect arrive(team.foreman, "North", "201").status() == 201
    expect team.crew.get("/plans/latest").status() == plan_status
    expect statuses_in(team.crew.get("/trains")) == ["waiting", "no_plan"]
  })
}

test "a train that arrives complete may still take another's track" {
  with_server(() => {
    team = start_day(parking_yard(limit: 1), [t1_on_quay, listed("T2", "201", "Quay")])
    _ = team.make_plan()
    expect arrive(team.foreman, "Quay", "201").status() == 201
    list = team.crew.get("/trains")
    expect statuses_in(list) == ["no_plan", "ready"]
    expect list.json_at("trains.0.problems") == `[{"kind":"track_taken","taken_by":"T2"}]`
  })
}

fn both_taken_by_t1() -> Text { "[{taken_by_t1("101")},{taken_by_t1("102")}]" }

// Its plan keeps off T1's track, and happens to leave T1's wagons on Spur just as T2 wants them.
fn start_kept_off_day() -> Team {
  layout = named_yard(3, [
    ("North", 3, "101 102 103"),
    ("Quay", 3, ""),
    ("Spur", 3, ""),
    ("Inbound", 3, ""),
  ])
  team = start_day(layout, [
    listed("T1", "102 101", "Inbound"),
    listed("T2", "101 102", "Spur"),
    listed("T3", "103", "Quay"),
  ])

  plan = plan_off(team.dispatcher, "Inbound")
  expect moves_in(plan) == "pull 3 North, push 1 Quay, push 2 Spur"
  expect plan.json_at("unplanned.0.problems") == `[{"kind":"track_kept_off"}]`
  expect plan.json_at("unplanned.1.problems") == both_taken_by_t1()
  team
}

test "a train that the remaining moves would complete doesn't get ahead of an earlier one" {
  with_server(() => {
    plan = start_kept_off_day().dispatcher.post("/plans", "")
    expect planned_in(plan) == ["T1", "T3"]
    expect plan.json_at("unplanned.0.problems") == both_taken_by_t1()
  })
}

test "a left-out train that stands complete doesn't get ahead of an earlier one" {
  with_server(() => {
    team = start_kept_off_day()
    address = "/plans/{team.crew.get("/plans/latest").text_at("id")}"
    expect team.foreman.post("{address}/accept", "").status() == 200
    expect report(team.crew, address, 3).status() == 200
    expect team.crew.get("/yard").json_at("tracks.2.wagons") == `["101","102"]`
    expect statuses_in(team.crew.get("/trains")) == ["no_plan", "no_plan", "ready"]

    kill()
    start([])
    _ = team.make_plan()
    list = team.crew.get("/trains")
    expect statuses_in(list) == ["waiting", "no_plan", "ready"]
    expect list.json_at("trains.1.problems") == both_taken_by_t1()
    team.work()
    expect team.crew.get("/yard").json_at("tracks.3.wagons") == `["102","101"]`
  })
}

// T2 is planned with wagon 101. The earlier T1 wants it too, and its other wagon has now arrived.
fn start_late_wagon_day() -> Team {
  team = start_day(parking_yard(), [listed("T1", "201 101", "North"), listed("T2", "101", "Quay")])
  plan = team.dispatcher.post("/plans", "")
  expect planned_in(plan) == ["T2"]
  expect plan.json_at("unplanned.0.problems") == `[{"kind":"unknown_wagon","wagon":"201"}]`
  expect arrive(team.foreman, "Spur", "201").status() == 201
  team
}

test "a train that has a plan keeps its wagon against an earlier one" {
  with_server(() => {
    plan = start_late_wagon_day().dispatcher.post("/plans", "")
    expect planned_in(plan) == ["T2"]
    expect plan.json_at("unplanned.0.problems")
      == `[{"kind":"wagon_taken","wagon":"101","taken_by":"T2"}]`
  })
}
