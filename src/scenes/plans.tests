// A plan's life: it's made, inspected, accepted and reported on, and the rest is planned again.
import tasks
import server/scenarios { kill, start }
import ./client {
  arrive, list_trains, moves_in, picture_in, record_yard, report, statuses_in, with_server,
}
import ./day {
  Team, hire_team, letter_yard, listed, parking_moves, parking_yard, start_day, t1_on_quay,
}

with scenarios

test "a plan lists its moves, and reports a train that it leaves out" {
  with_server(() => {
    team = hire_team()
    Team { dispatcher, foreman, crew } = team
    expect foreman.get("/plans/latest").status() == 404
    address = team.plan_small_day()
    expect crew.post("/plans", "").status() == 403

    kill()
    start([])
    plan = foreman.get(address)
    expect plan.body == foreman.get("/plans/latest").body
    expect plan.json_at("planned") == `[{"name":"ba","track":"1","ready_after_move":4}]`
    expect plan.json_at("unplanned")
      == `[{"name":"x","problems":[{"kind":"unknown_wagon","wagon":"x"}]}]`
    expect plan.json_at("moves.0") == `{"number":1,"direction":"pull","track":"0","count":1}`
    expect statuses_in(foreman.get("/trains")) == ["waiting", "no_plan"]
  })
}

test "the foreman sees the yard after each move, while the real one stays put" {
  with_server(() => {
    team = hire_team()
    Team { dispatcher, foreman, .. } = team
    address = team.plan_small_day()
    steps = List.filled_by(5, number => foreman.get("{address}/moves/{number}"))
    expect steps.map(step => picture_in(step))
      == [": abc||", "a: bc||", ": bc|a|", "b: c|a|", ": c|ba|"]
    expect steps.map(step => step.json_at("moved_wagons"))
      == ["[]", `["a"]`, `["a"]`, `["b"]`, `["b"]`]
    expect steps.map(step => step.json_at("ready_trains")) == ["[]", "[]", "[]", "[]", `["ba"]`]
    expect foreman.get("{address}/moves/5").status() == 404
    expect foreman.get("{address}/moves/-1").status() == 404
    expect picture_in(foreman.get("/yard")) == ": abc||"
  })
}

test "the crew stops part-way, and the rest is planned from there" {
  with_server(() => {
    team = hire_team()
    Team { dispatcher, foreman, crew } = team
    first = team.plan_small_day()
    expect report(crew, first, 1).text_at("error") == "not_accepted"
    expect dispatcher.post("{first}/accept", "").status() == 403
    expect foreman.post("{first}/accept", "").text_at("stage") == "accepted"
    expect dispatcher.post("/plans", "").text_at("error") == "crew_at_work"

    expect report(dispatcher, first, 3).status() == 403
    expect report(crew, first, -1).status() == 400 and report(crew, first, 5).status() == 400
    expect report(crew, first, 3).text_at("stage") == "stopped"
    expect picture_in(crew.get("/yard")) == "b: c|a|"
    expect statuses_in(crew.get("/trains")) == ["waiting", "no_plan"]

    rest = dispatcher.post("/plans", "")
    expect rest.json_at("moves") == `[{"number":1,"direction":"push","track":"1","count":1}]`
    second = "/plans/{rest.text_at("id")}"
    expect report(crew, first, 4).status() == 404
    expect foreman.post("{second}/accept", "").status() == 200
    expect report(crew, second, 1).text_at("stage") == "completed"
    expect picture_in(crew.get("/yard")) == ": c|ba|"
    expect statuses_in(crew.get("/trains")) == ["ready", "no_plan"]
  })
}

test "a crew that's still working keeps the yard, and an earlier reading can't undo its moves" {
  with_server(() => {
    team = hire_team()
    Team { dispatcher, foreman, crew } = team
    address = team.plan_small_day()
    expect foreman.post("{address}/accept", "").status() == 200
    earlier = dispatcher.get("/yard").body
    expect crew.post("{address}/report", `{"last_completed_move":2,"still_working":true}`).body
      .ends_with(`"stage":"accepted","last_completed_move":2,"moves_left":2}`)

    kill()
    start([])
    expect dispatcher.put("/yard", crew.get("/yard").body).text_at("error") == "crew_at_work"
    expect report(crew, address, 1).text_at("error") == "already_further"
    expect report(crew, address, 2).text_at("stage") == "stopped"
    expect dispatcher.put("/yard", earlier).text_at("error") == "yard_changed"
    expect picture_in(crew.get("/yard")) == ": bc|a|"
  })
}

test "a stop doesn't take away the room that the rest of the plan borrows" {
  with_server(() => {
    team = start_day(letter_yard([(6, "abcdef"), (9, ""), (1, "")]), [
      listed("a", "a", "1"),
      listed("f", "f", "2"),
    ])

    // "f" can only be reached by leaving wagons in front of "a".
    team.work(last_move: 2)
    expect picture_in(team.crew.get("/yard")) == ": bcdef|a|"
    team.work()
    expect statuses_in(team.crew.get("/trains")) == ["ready", "ready"]
  })
}

test "a half-built train doesn't lose its track to a train that it happens to match" {
  with_server(() => {
    team = start_day(letter_yard([(3, "abc"), (3, "")]), [
      listed("ba", "b a", "1"),
      listed("a", "a", "1"),
    ])
    team.work(last_move: 2)
    expect picture_in(team.crew.get("/yard")) == ": bc|a"
    team.work()
    expect statuses_in(team.crew.get("/trains")) == ["ready", "no_plan"]
  })
}

test "the last remaining move is left out if the next would only undo it" {
  with_server(() => {
    team = start_day(parking_yard(), [t1_on_quay, listed("T2", "900 201", "Inbound")])
    team.work(last_move: 2)
    expect moves_in(team.crew.get("/plans/latest")) == parking_moves
    expect arrive(team.foreman, "Spur", "201").status() == 201
    expect moves_in(team.dispatcher.post("/plans", "")) == "pull 1 Spur, push 2 Inbound"
  })
}

test "of two reports that cross, the yard follows the one that was taken" {
  with_server(() => {
    team = hire_team()
    address = team.plan_small_day()
    expect team.foreman.post("{address}/accept", "").status() == 200
    statuses =
      simulate(only: [], () => tasks.map_index(2, i => report(team.crew, address, i + 1).status()))

    winner = statuses.find(200) else panic("both were refused")
    expect statuses.has(409)
    expect picture_in(team.crew.get("/yard")) == ["a: bc||", ": bc|a|"][winner]
  })
}

test "a plan that's accepted as others change things is the one in force" {
  with_server(() => {
    team = hire_team()
    address = team.plan_small_day()
    statuses = simulate(only: [], () => tasks.map_index(4, i => match i {
      0 => team.foreman.post("{address}/accept", "").status()
      1 => record_yard(team.dispatcher, 1, letter_yard([(3, "cba"), (3, ""), (3, "")])).status()
      2 => list_trains(team.dispatcher, [listed("c", "c", "2")]).status()
      else => team.dispatcher.post("/plans", "").status()
    }))

    if statuses[0] == 200 {
      expect statuses[1..] == [409, 409, 409]
      expect team.crew.get(address).text_at("stage") == "accepted"
    } else {
      expect statuses[..3] == [404, 200, 200]
    }

    // Whichever plan is left starts from the yard as it is.
    latest = team.crew.get("/plans/latest")
    if latest.status() == 200 {
      first = team.crew.get("/plans/{latest.text_at("id")}/moves/0")
      expect picture_in(first) == picture_in(team.crew.get("/yard"))
    }
  })
}

// This runs many times, with a crash, a power loss, a full disk or a failed sync at each write.
test "whatever fails, a report is committed whole and once" {
  with_server(() => {
    team = hire_team()
    address = team.plan_small_day()
    expect team.foreman.post("{address}/accept", "").status() == 200
    reply = simulate(() => report(team.crew, address, 3))

    saved =
      (team.crew.get(address).int_at("last_completed_move"), picture_in(team.crew.get("/yard")))
    expect saved == (3, "b: c|a|") or (saved == (0, ": abc||") and reply.end is not :status(200))

    // A crew that got no reply can't tell what was saved, so it reports again.
    expect report(team.crew, address, 3).status() == 200
    yard = team.crew.get("/yard")
    expect picture_in(yard) == "b: c|a|" and yard.int_at("revision") == 2
  })
}
