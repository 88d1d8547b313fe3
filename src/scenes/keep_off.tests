// Plans that keep off some tracks.
import tasks
import server/scenarios { kill, start }
import ./client {
  arrive, depart, list_trains, moves_in, picture_in, plan_off, refusal_in, report, statuses_in,
  with_server,
}
import ./day { Team, listed, parking_moves, parking_yard, start_day, t1_on_quay }

with scenarios

test "a track that the plan keeps off takes an arrival while the crew works" {
  with_server(() => {
    Team { dispatcher, foreman, crew } = start_day(parking_yard(), [t1_on_quay])
    plan = plan_off(dispatcher, "Inbound")
    expect plan.status() == 201 and plan.text_at("planned.0.name") == "T1"
    expect not moves_in(plan).contains("Inbound")

    address = "/plans/{plan.text_at("id")}"
    expect foreman.post("{address}/accept", "").status() == 200
    expect arrive(dispatcher, "Inbound", "201 202 203").status() == 201
    expect report(crew, address, plan.int_at("moves.size")).status() == 200
    expect statuses_in(crew.get("/trains")) == ["ready"]
    expect crew.get("/yard").json_at("tracks.3.wagons") == `["201","202","203"]`

    expect depart(foreman, "T1").status() == 201
    expect crew.get(address).json_at("keep_off") == `["Inbound"]`
  })
}

test "a plan shows each kept-off track once, in the yard's order, even after a restart" {
  with_server(() => {
    Team { dispatcher, crew, .. } = start_day(parking_yard(), [t1_on_quay])
    plan = plan_off(dispatcher, "Inbound Spur Inbound")
    address = "/plans/{plan.text_at("id")}"
    expect plan.json_at("keep_off") == `["Spur","Inbound"]`
    expect picture_in(crew.get("{address}/moves/{plan.int_at("moves.size")}")) == ": 900|101|102|"

    kill()
    start([])
    expect crew.get("/plans/latest").body == plan.body and crew.get(address).body == plan.body
  })
}

test "with no track named, a plan may use them all" {
  with_server(() => {
    plan = start_day(parking_yard(), [t1_on_quay]).dispatcher
      .post("/plans", each("", `{}`, `{"keep_off":[]}`))
    expect moves_in(plan) == parking_moves and plan.json_at("keep_off") == "[]"
  })
}

test "a train whose track or wagon is kept off is reported" {
  with_server(() => {
    team = start_day(parking_yard(), [
      t1_on_quay,
      listed("T2", "102", "Inbound"),
      listed("T3", "999", "Spur"),
    ])
    plan = plan_off(team.dispatcher, each("Inbound", "Spur"))
    (kept_off, unknown) =
      (`[{"kind":"track_kept_off"}]`, `[{"kind":"unknown_wagon","wagon":"999"}]`)
    expect plan.text_at("planned.0.name") == "T1"
    expect plan.json_at("unplanned.0.problems") == kept_off
    expect plan.json_at("unplanned.1.problems") == unknown
    list = team.crew.get("/trains")
    expect statuses_in(list) == ["waiting", "no_plan", "no_plan"]
    expect list.json_at("trains.1.problems") == kept_off
    expect list.json_at("trains.2.problems") == unknown

    // The next plan doesn't keep off it.
    team.work()
    expect statuses_in(team.crew.get("/trains")) == ["ready", "ready", "no_plan"]
  })
}

test "the room on a kept-off track doesn't count" {
  with_server(() => {
    team = start_day(parking_yard(), [listed("T4", "101", "North")])
    plan = plan_off(team.dispatcher, "Quay Spur Inbound")
    expect plan.json_at("moves") == "[]"
    expect plan.json_at("unplanned.0.problems") == `[{"kind":"no_room_for_other_wagons"}]`
  })
}

test "the remaining moves are carried over, unless one uses a kept-off track" {
  with_server(() => {
    team = start_day(parking_yard(), [t1_on_quay])
    team.work(last_move: 2)
    expect moves_in(plan_off(team.dispatcher, "Spur")) == "push 1 Inbound"
    expect moves_in(plan_off(team.dispatcher, "Spur Inbound")) == "push 1 North"
    next = team.dispatcher.post("/plans", "")
    expect moves_in(next) == "push 1 North" and next.json_at("keep_off") == "[]"
    expect moves_in(plan_off(team.dispatcher, "Spur")) == "push 1 North"
  })
}

test "a request to keep off tracks is refused for the first reason, and changes nothing" {
  with_server(() => {
    team = start_day(parking_yard(), [t1_on_quay])
    (address, dispatcher) = (team.make_plan(), team.dispatcher)
    before = dispatcher.get(address).body
    for tracks in ["Nowhere", "Quay Nowhere", "inbound"] {
      expect refusal_in(plan_off(dispatcher, tracks)) == "400 unknown_track"
    }

    for body in [
      `{"keep_off":"Inbound"}`,
      `{"keep_off":null}`,
      `{"keep_off":[3]}`,
      `{"keep_off":[""]}`,
      `{"keepoff":["Inbound"]}`,
      `["Inbound"]`,
      `{"keep_off":`,
    ] {
      expect refusal_in(dispatcher.post("/plans", body)) == "400 bad_request"
    }

    expect refusal_in(team.crew.post("/plans", `{"keepoff":[]}`)) == "400 bad_request"
    expect refusal_in(team.crew.post("/plans", `{"keep_off":[]}`)) == "403 not_your_job"
    expect refusal_in(plan_off(team.crew, "Nowhere")) == "403 not_your_job"
    expect dispatcher.get("/plans/latest").body == before
    expect team.foreman.post("{address}/accept", "").status() == 200
    for tracks in ["Inbound", "Nowhere"] {
      expect refusal_in(plan_off(dispatcher, tracks)) == "409 crew_at_work"
    }
  })
}

test "keeping off a track can't take a train's plan away, until the list is uploaded again" {
  with_server(() => {
    Team { dispatcher, .. } = start_day(parking_yard(), [t1_on_quay])
    (before, track) = (dispatcher.post("/plans", "").body, each("North", "Quay"))
    refusal = plan_off(dispatcher, track)
    expect refusal_in(refusal) == "409 train_would_lose_plan"
    expect refusal.contains("Train T1") and refusal.contains("track_kept_off")
    expect dispatcher.get("/plans/latest").body == before

    expect list_trains(dispatcher, [t1_on_quay]).status() == 200
    expect plan_off(dispatcher, track).text_at("unplanned.0.problems.0.kind") == "track_kept_off"
  })
}

test "of two plans that cross, neither takes the other's train or kept-off tracks" {
  with_server(() => {
    team = start_day(parking_yard(), [t1_on_quay])
    (people, tracks) = ([team.dispatcher, team.foreman], ["Inbound", "Quay"])
    replies = simulate(only: [], () => tasks.map_index(2, i => plan_off(people[i], tracks[i])))

    // The one that keeps off Quay has no T1, so it's taken only if it comes first.
    expect replies[0].json_at("keep_off") == `["Inbound"]`
    expect replies[1].status() == 409 or replies[1].json_at("keep_off") == `["Quay"]`
    expect team.crew.get("/plans/latest").body == replies[0].body
    expect statuses_in(team.crew.get("/trains")) == ["waiting"]
  })
}
