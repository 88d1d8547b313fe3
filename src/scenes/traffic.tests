// Arrivals, departures and the register.
import json
import tasks
import server/scenarios { kill, start }
import ../trains { Train }
import ./client {
  arrive, depart, list_trains, log_in, picture_in, refusal_in, report, statuses_in, with_server,
}
import ./day { Team, listed, named_yard, parking_yard, start_day }

with scenarios

const traffic_yard = named_yard(2, [
  ("North", 5, "101 102 103 104"),
  ("Quay", 3, ""),
  ("Spur", 3, ""),
  ("Inbound", 4, "900"),
])

// Their plan assembles T1 with moves 1 and 2, and T2 with moves 3 and 4. It leaves out T3.
const three_trains: List<Train> = [
  listed("T1", "101 102", "Quay"),
  listed("T2", "103 104", "Spur"),
  listed("T3", "201 202", "Quay"),
]

const still_working_after_2 = `{"last_completed_move":2,"still_working":true}`

const not_planned_yet = `[{"kind":"not_planned_yet"}]`

// The crew reports move 2 of a new plan, and goes on working. Returns the plan's address.
fn Team.get_under_way(self) -> Text {
  address = @accept_plan()
  expect @crew.post("{address}/report", still_working_after_2).status() == 200
  address
}

test "a ready train leaves while the crew works" {
  with_server(() => {
    team = start_day(traffic_yard, three_trains)
    (address, crew) = (team.get_under_way(), team.crew)
    (moves, first_move) = (crew.get(address).json_at("moves"), crew.get("{address}/moves/1"))
    before = Clock.now()
    entry = depart(team.foreman, "T1")
    stamp = entry.text_at("time")
    expect entry.status() == 201
      and entry.body.replace(stamp, "")
        == `{"revision":3,"time":"","kind":"departure","track":"Quay","wagons":["101","102"],"train":"T1"}`
    expect stamp.ends_with("Z")
      and before - 1ms <= json.decode<Moment>(json.quote(stamp)) <= Clock.now()
    expect crew.get("/register").json_at("entries") == "[{entry.body}]"

    unknown = `[{"kind":"unknown_wagon","wagon":"201"},{"kind":"unknown_wagon","wagon":"202"}]`
    (list, plan) = (crew.get("/trains"), crew.get(address))
    expect statuses_in(list) == ["waiting", "no_plan"]
      and list.json_at("trains.1.problems") == unknown
    expect plan.text_at("stage") == "accepted" and plan.int_at("moves.size") == 4
    expect plan.json_at("moves") == moves and plan.json_at("unplanned.0.problems") == unknown
    expect plan.json_at("planned") == `[{"name":"T2","track":"Spur","ready_after_move":4}]`

    last = crew.get("{address}/moves/2")
    expect last.json_at("moved_wagons") == `["101","102"]` and last.json_at("ready_trains") == "[]"
    expect picture_in(last) == ": 103104|||900" and picture_in(first_move) == "101102: 103104|||900"
    expect crew.get("{address}/moves/1").body == first_move.body

    expect crew.post("{address}/report", still_working_after_2).status() == 200
    expect refusal_in(depart(team.foreman, "T1")) == "404 no_such_train"
    yard = crew.get("/yard")
    expect picture_in(yard) == ": 103104|||900" and yard.int_at("revision") == 3
  })
}

test "wagons that arrive outlast a restart and the crew's report, and are then planned" {
  with_server(() => {
    team = start_day(traffic_yard, three_trains)
    (address, crew) = (team.get_under_way(), team.crew)
    left = depart(team.foreman, "T1")
    came = arrive(team.dispatcher, "Inbound", "201 202")
    expect came.status() == 201
      and came.body.replace(came.text_at("time"), "")
        == `{"revision":4,"time":"","kind":"arrival","track":"Inbound","wagons":["201","202"]}`
    expect picture_in(crew.get("/yard")) == ": 103104|||201202900"
    list = crew.get("/trains")
    expect statuses_in(list) == ["waiting", "no_plan"]
    expect list.json_at("trains.1.problems") == not_planned_yet

    kill()
    start([])
    expect report(crew, address, 4).text_at("stage") == "completed"
    yard = crew.get("/yard")
    expect picture_in(yard) == ": ||103104|201202900" and yard.int_at("revision") == 5

    team.work()
    expect crew.get("/plans/latest").json_at("planned.0")
      == `{"name":"T2","track":"Spur","ready_after_move":0}`
    expect picture_in(crew.get("/yard")) == ": |201202|103104|900"
    expect list_trains(team.dispatcher, []).status() == 200
    expect log_in("admin").get("/register").json_at("entries") == "[{left.body},{came.body}]"
  })
}

test "an arrival or a departure is refused for the first reason, and changes nothing" {
  with_server(() => {
    team = start_day(traffic_yard, three_trains)
    paths = ["/yard", "/trains", team.get_under_way()]
    before = paths.map(path => team.crew.get(path).body)
    for name in ["T2", "T3"] {
      expect refusal_in(depart(team.foreman, name)) == "409 not_ready"
    }

    expect refusal_in(depart(team.foreman, "T9")) == "404 no_such_train"
    for (track, numbers, expected) in [
      ("North", "201", "409 track_in_use"),
      ("Spur", "201", "409 track_in_use"),
      ("Quay", "201", "409 track_in_use"),
      ("Quay", "301 302", "409 track_in_use"),
      ("Nowhere", "103", "400 unknown_track"),
      ("North", "103", "400 wagon_listed_twice"),
      ("Inbound", "201 201", "400 wagon_listed_twice"),
      ("Inbound", "301 302 303 900", "400 wagon_listed_twice"),
      ("Inbound", "301 302 303 304", "400 track_overfull"),
      ("Inbound", "", "400 bad_request"),
    ] {
      expect refusal_in(arrive(team.foreman, track, numbers)) == expected
    }

    for person in [team.crew, log_in("admin")] {
      expect refusal_in(depart(person, "T1")) == "403 not_your_job"
      expect refusal_in(arrive(person, "Inbound", "301")) == "403 not_your_job"
    }

    expect paths.map(path => team.crew.get(path).body) == before
    expect team.crew.get("/register").body == `{"entries":[]}`
    expect arrive(team.dispatcher, "Inbound", "301 302 303").int_at("revision") == 3
  })
}

test "a wagon's number is compared exactly, and has 1 to 32 bytes that aren't all blank" {
  with_server(() => {
    Team { foreman, .. } = start_day(parking_yard(), [])
    longest = "é".repeat(16)
    for (number, is_taken) in [
      ("101 ", true),
      (longest, true),
      (longest + "1", false),
      (" ", false),
    ] {
      body = json.object().put("track", "Inbound").put("wagons", [Text(number)])
      reply = foreman.post("/arrivals", body.finish())
      if is_taken {
        expect reply.status() == 201
      } else {
        expect refusal_in(reply) == "400 bad_request"
      }
    }
  })
}

test "a stopped plan is kept through traffic, and the next begins with its remaining moves" {
  with_server(() => {
    team = start_day(traffic_yard, three_trains)
    address = team.accept_plan()
    expect report(team.crew, address, 3).status() == 200
    twice = arrive(team.foreman, "Inbound", "103")
    expect refusal_in(twice) == "400 wagon_listed_twice"
      and twice.text_at("message").contains("103")
    expect arrive(team.foreman, "North", "301").status() == 201
    expect depart(team.dispatcher, "T1").status() == 201
    expect team.crew.get(address).text_at("stage") == "stopped"
    expect team.dispatcher.post("/plans", "").json_at("moves")
      == `[{"number":1,"direction":"push","track":"Spur","count":2}]`
  })
}

test "with no crew at work, only an arrival in the way of a move drops the plan" {
  with_server(() => {
    team = start_day(traffic_yard, three_trains)
    (address, crew) = (team.make_plan(), team.crew)
    expect arrive(team.foreman, "Inbound", "301").status() == 201
    expect refusal_in(arrive(team.foreman, "North", "302 303")) == "400 track_overfull"
    expect crew.get(address).text_at("stage") == "proposed"
    expect picture_in(crew.get("{address}/moves/0")) == ": 101102103104|||301900"

    expect arrive(team.foreman, "North", "302").status() == 201
    expect picture_in(crew.get("/yard")) == ": 302101102103104|||301900"
    expect crew.get(address).status() == 404
    expect statuses_in(crew.get("/trains")) == ["waiting", "waiting", "no_plan"]
  })
}

test "a train that arrives complete isn't ready until the next plan" {
  with_server(() => {
    team = start_day(traffic_yard, three_trains)
    address = team.get_under_way()
    expect depart(team.foreman, "T1").status() == 201
    expect arrive(team.foreman, "Quay", "201 202").status() == 201
    list = team.crew.get("/trains")
    expect statuses_in(list)[1] == "no_plan"
      and list.json_at("trains.1.problems") == not_planned_yet
    expect refusal_in(depart(team.foreman, "T3")) == "409 not_ready"
    expect team.crew.get("{address}/moves/2").json_at("moved_wagons") == `["101","102"]`

    expect report(team.crew, address, 4).status() == 200
    expect team.dispatcher.post("/plans", "").json_at("moves") == "[]"
    expect statuses_in(team.crew.get("/trains")) == ["ready", "ready"]
    expect depart(team.foreman, "T3").status() == 201
  })
}

test "a taken wagon is unknown once it has left, and may come back" {
  with_server(() => {
    team = start_day(traffic_yard, three_trains + [listed("T4", "102", "Inbound")])
    _ = team.get_under_way()
    expect team.crew.get("/trains").json_at("trains.3.problems")
      == `[{"kind":"wagon_taken","wagon":"102","taken_by":"T1"}]`
    expect depart(team.foreman, "T1").status() == 201
    expect team.crew.get("/trains").json_at("trains.2.problems")
      == `[{"kind":"unknown_wagon","wagon":"102"}]`
    expect arrive(team.foreman, "Inbound", "102").status() == 201
    expect team.crew.get("/trains").json_at("trains.2.problems") == not_planned_yet
  })
}

const unknown_102 = `{"kind":"unknown_wagon","wagon":"102"}`
const unknown_999 = `{"kind":"unknown_wagon","wagon":"999"}`

test "a departed wagon that wasn't shown as taken is unknown only in the next plan" {
  with_server(() => {
    team =
      start_day(parking_yard(), [listed("T1", "102 999", "Quay"), listed("T2", "102", "Inbound")])
    team.work()
    expect depart(team.foreman, "T2").status() == 201
    expect team.crew.get("/trains").json_at("trains.0.problems") == "[{unknown_999}]"
    expect team.dispatcher.post("/plans", "").json_at("unplanned.0.problems")
      == "[{unknown_102},{unknown_999}]"
  })
}

test "a wagon that a later, ready train had taken is unknown as soon as that leaves" {
  with_server(() => {
    team = start_day(parking_yard(), [listed("T1", "102 999", "Quay"), listed("T2", "102", "Spur")])
    taken = `{"kind":"wagon_taken","wagon":"102","taken_by":"T2"}`
    expect team.dispatcher.post("/plans", "").json_at("unplanned.0.problems")
      == "[{taken},{unknown_999}]"
    expect depart(team.foreman, "T2").status() == 201
    expect team.crew.get("/trains").json_at("trains.0.problems") == "[{unknown_102},{unknown_999}]"
  })
}

test "traffic needs no plan, and a yard that was read before it can't undo it" {
  with_server(() => {
    Team { foreman, .. } =
      start_day(traffic_yard, [listed("T5", "900", "Inbound"), listed("T6", "201", "Spur")])
    expect depart(foreman, "T5").int_at("revision") == 2
    earlier = foreman.get("/yard").body
    expect arrive(foreman, "Spur", "201").int_at("revision") == 3
    expect statuses_in(foreman.get("/trains")) == ["ready"]

    entries = foreman.get("/register")
    expect refusal_in(foreman.put("/yard", earlier)) == "409 yard_changed"
    expect foreman.put("/yard", foreman.get("/yard").body).status() == 200
    expect entries.int_at("entries.size") == 2 and foreman.get("/register").body == entries.body
  })
}

test "traffic that crosses a report, and itself, is recorded once" {
  with_server(() => {
    team = start_day(traffic_yard, three_trains)
    (address, people) = (team.get_under_way(), [team.dispatcher, team.foreman])
    statuses = simulate(only: [], () => tasks.map_index(5, i => match i {
      0 | 1 => depart(people[i], "T1").status()
      2 | 3 => arrive(people[i - 2], "Inbound", "201").status()
      else => report(team.crew, address, 4).status()
    }))

    expect statuses.sorted() == [200, 201, 201, 400, 404]
    yard = team.crew.get("/yard")
    expect picture_in(yard) == ": ||103104|201900" and yard.int_at("revision") == 5
    expect team.crew.get("/register").int_at("entries.size") == 2
  })
}

test "of an acceptance and an arrival in its way, only one is taken" {
  with_server(() => {
    team = start_day(traffic_yard, three_trains)
    address = team.make_plan()
    statuses = simulate(only: [], () => tasks.map_index(2, i => match i {
      0 => team.foreman.post("{address}/accept", "").status()
      else => arrive(team.dispatcher, "North", "301").status()
    }))

    expect statuses == [200, 409] or statuses == [404, 201]
  })
}

test "whatever fails, traffic is saved with its entry or not at all" {
  set_time_limit(120s)
  with_server(() => {
    team = start_day(traffic_yard, three_trains)
    _ = team.get_under_way()
    is_arrival = each(false, true)
    reply = simulate(() => if is_arrival {
      arrive(team.foreman, "Inbound", "201")
    } else {
      depart(team.foreman, "T1")
    })

    changed = if is_arrival { ": 103104|101102||201900" } else { ": 103104|||900" }
    saved = (team.crew.get("/register").int_at("entries.size"), picture_in(team.crew.get("/yard")))
    expect saved == (1, changed)
      or (saved == (0, ": 103104|101102||900") and reply.end is not :status(201))
  })
}
