// These tests run the real server on a simulated network, disk and clock.
import json { Json }
import random
import tasks
import server/access_test { Customer }
import server/request_search
import server/scenarios { Reply, TestClient, anonymous, as_user, kill, start }
import ./helpers { layout_of, picture, wagons }
import ./trains { Train }
import ./yard { Capacity, Layout, Locomotive, Name, Track, Yard }

fn with_server(scene: fn()) {
  scenarios.run(main, settings: ["ADMIN_NAME=admin", "ADMIN_PASSWORD=admin password"], scene)
}

fn log_in(name: Str) -> TestClient {
  as_user(name)
    .with_login(anonymous().post("/login", "name={name}&password={name}+password", :form))
}

fn add_person(by: TestClient, name: Str, job: Str) -> Reply {
  body = json.object().put("name", name).put("password", "{name} password").put("job", job)
  by.post("/people", body.finish())
}

test "only the admin adds people, and they outlast a crash" with scenarios {
  with_server(() => {
    admin = log_in("admin")
    expect add_person(admin, "dora", "dispatcher").status() == 201
    expect add_person(admin, "dora", "crew").status() == 409
    expect add_person(admin, "pat", "pilot").status() == 400
    expect add_person(anonymous(), "eve", "foreman").status() == 401

    kill()
    start([])
    expect add_person(log_in("dora"), "eve", "foreman").status() == 403
  })
}

test "someone who is removed loses their access at once" with scenarios {
  with_server(() => {
    (admin, foreman) = (log_in("admin"), hire("frank", "foreman"))
    address = address_of("frank", admin)
    expect foreman.get("/people").status() == 403 and foreman.delete(address).status() == 403
    expect admin.delete(address).status() == 204
    expect admin.delete(address).status() == 404
    expect foreman.get("/yard").status() == 401
    expect people_seen_by(admin).map(person => person.name) == ["admin"]
  })
}

fn start_with_admin(name: Str) {
  start(["ADMIN_NAME={name}", "ADMIN_PASSWORD={name} password"])
}

data ShownPerson { id: Text, name: Text, job: Text }
data ShownPeople is Json { people: List<ShownPerson> }

fn people_seen_by(admin: TestClient) -> List<ShownPerson> {
  json.decode<ShownPeople>(admin.get("/people").body).people
}

fn address_of(name: Str, admin: TestClient) -> Text {
  people = people_seen_by(admin)
  "/people/{people.first_where(person => person.name == name)?.id else panic("{name} isn't listed")}"
}

fn can_log_in(name: Str) -> Bool {
  anonymous().post("/login", "name={name}&password={name}+password", :form).status() == 200
}

test "a later admin shuts out the first for good, and the people whom they added stay"
    with scenarios {
  scenarios.run(main, settings: ["ADMIN_NAME=first", "ADMIN_PASSWORD=first password"], () => {
    first = log_in("first")
    expect add_person(first, "dora", "dispatcher").status() == 201
    dora = log_in("dora")

    start_with_admin("second")
    second = log_in("second")
    expect people_seen_by(second).map(person => "{person.name} {person.job}")
      == ["first admin", "dora dispatcher", "second admin"]
    for admin in [first, second] {
      expect refusal_in(admin.delete(address_of("second", admin))) == "403 outranked"
    }

    expect second.delete(address_of("first", second)).status() == 204
    expect first.get("/people").status() == 401 and not can_log_in("first")
    start_with_admin("first")
    expect first.get("/yard").status() == 401 and not can_log_in("first")

    expect record_yard(dora, 0, letter_yard([(1, "a")])).status() == 200
    expect add_person(second, "frank", "foreman").status() == 201
    expect add_person(second, "eve", "admin").status() == 400
    expect refusal_in(record_yard(second, 1, letter_yard([]))) == "403 not_your_job"
    expect people_seen_by(second).map(person => person.name) == ["dora", "second", "frank"]
  })
}

// Earlier builds added every admin with role 1.
fn add_old_admins() {
  with saved_state.Store = database.open() {
    members.add_admin_from_env("ANN", "ANN_PASSWORD", database, role: 1)
    members.add_admin_from_env("BO", "BO_PASSWORD", database, role: 1)
  }
}

fn main_with_old_admins() -> u8 {
  add_old_admins() catch _ { return 1 }
  main()
}

// `added_at` is the step at which they were added.
data Admin {
  name: Text,
  client: TestClient,
  address: Text,
  added_at: Int,
  is_removed: Bool = false,
}

fn Admin.new(name: Str, added_at: Int) -> Admin {
  client = log_in(name)
  Admin { name, client, address: address_of(name, client), added_at }
}

test "however admins come and go, just a later one removes another, and for good" (seed: u64)
    with scenarios {
  set_time_limit(120s)
  settings = ["ANN=ann", "ANN_PASSWORD=ann password", "BO=bo", "BO_PASSWORD=bo password"]
  scenarios.run(main_with_old_admins, settings: settings, () => {
    var rng = random.new(seed), admins: List<Admin> = [Admin("ann", 0), Admin("bo", 0)]
    for step in 1..=12 {
      if rng.below(2) == 0 {
        name = ["ann", "cy", "di", "ed"][rng.below(4)]
        start_with_admin(name)
        if not admins.any(admin => admin.name == name) { admins.push(Admin(name, step)) }
      }

      (by, at) = (admins[rng.below(admins.size)], rng.below(admins.size))
      status = by.client.delete(admins[at].address).status()
      expect status
        == if by.is_removed {
          401
        } else if admins[at].is_removed {
          404
        } else if admins[at].added_at < by.added_at {
          204
        } else {
          403
        }

      if status == 204 { admins[at].is_removed = true }
      remaining = admins.filter(admin => not admin.is_removed).map(admin => admin.name)
      for admin in admins {
        if admin.is_removed {
          expect admin.client.get("/yard").status() == 401
        } else {
          expect people_seen_by(admin.client).map(person => person.name) == remaining
        }
      }
    }

    for admin in admins { expect can_log_in(admin.name) == not admin.is_removed }
  })
}

test "an admin who acts as they're being removed can't stay, or add anyone afterward"
    with scenarios {
  with_server(() => {
    first = log_in("admin")
    start_with_admin("second")
    second = log_in("second")
    (first_address, second_address) = (address_of("admin", second), address_of("second", second))
    replies = simulate(only: [], () => tasks.map_index(3, i => match i {
      0 => add_person(first, "eve", "foreman")
      1 => first.delete(second_address)
      else => {
        expect second.delete(first_address).status() == 204
        second.get("/people")
      }
    }))

    expect replies[1].status() is 401 | 403
    expect second.get("/people").body == replies[2].body
    expect can_log_in("eve") == (replies[0].status() == 201) and not can_log_in("admin")
  })
}

test "a person can replace the password that the admin gave them" with scenarios {
  with_server(() => {
    crew = hire("chris", "crew")
    change = `{"old_password":"chris password","new_password":"known only to me"}`
    expect crew.post("/password", change).status() == 200
    expect anonymous().post("/login", "name=chris&password=chris+password", :form).status() == 401
    expect anonymous().post("/login", "name=chris&password=known+only+to+me", :form).status() == 200
  })
}

data Team { dispatcher: TestClient, foreman: TestClient, crew: TestClient }

fn hire(name: Str, job: Str) -> TestClient {
  expect add_person(log_in("admin"), name, job).status() == 201
  log_in(name)
}

fn hire_team() -> Team {
  Team {
    dispatcher: hire("dora", "dispatcher"),
    foreman: hire("frank", "foreman"),
    crew: hire("chris", "crew"),
  }
}

// Wagons or tracks, separated by spaces.
fn names(words: Str) -> List<Name> { words.words().map(word => Name(word)) }

fn listed(name: Name, numbers: Str, track: Name) -> Train {
  Train { name, track, wagons: names(numbers) }
}

// Its tracks are "0", "1" and so on, each wagon is a letter, and the locomotive moves 3.
fn letter_yard(tracks: [(Int, Str)]) -> Layout { layout_of(3, tracks) }

// Each track is its name, its capacity and its wagons.
fn named_yard(limit: Capacity, tracks: [(Str, Int, Str)]) -> Layout {
  Layout {
    locomotive: Locomotive { limit },
    tracks: tracks.map(((name, capacity, numbers)) => Track {
      name,
      capacity,
      wagons: names(numbers),
    }),
  }
}

fn record_yard(by: TestClient, revision: Int, layout: Layout) -> Reply {
  body = json.object()
    .put("revision", revision)
    .put("locomotive", layout.locomotive)
    .put("tracks", layout.tracks)
  by.put("/yard", body.finish())
}

// Writes the yard in a reply as "locomotive: track|track".
fn picture_in(reply: Reply) -> Text { picture(Yard.new(json.decode<Layout>(reply.body))) }

test "the yard is recorded, read by everyone who works there, and outlasts a crash" with scenarios {
  with_server(() => {
    Team { dispatcher, crew, .. } = hire_team()
    expect crew.get("/yard").body
      == `{"revision":0,"locomotive":{"limit":0,"wagons":[]},"tracks":[]}`
    expect record_yard(crew, 0, letter_yard([(3, "ab")])).status() == 403
    expect record_yard(dispatcher, 0, letter_yard([(3, "ab"), (2, "c")])).int_at("revision") == 1

    kill()
    start([])
    expect picture_in(crew.get("/yard")) == ": ab|c"
    expect anonymous().get("/yard").status() == 401
    expect dispatcher.put("/yard", crew.get("/yard").body).int_at("revision") == 2
  })
}

test "a yard that can't be real is refused, with the reason" with scenarios {
  with_server(() => {
    dispatcher = hire("dora", "dispatcher")
    twice = record_yard(dispatcher, 0, letter_yard([(3, "ab"), (2, "b")]))
    expect twice.status() == 400 and twice.text_at("message") == "Wagon b is in two places."
    expect record_yard(dispatcher, 0, letter_yard([(1, "ab")])).text_at("error") == "track_overfull"
    loaded = `{"revision":0,"locomotive":{"limit":1,"wagons":["a","b"]},"tracks":[]}`
    expect dispatcher.put("/yard", loaded).text_at("error") == "locomotive_overloaded"
    many = letter_yard(List.filled(201, (1, "")))
    expect record_yard(dispatcher, 0, many).text_at("error") == "too_many_tracks"
    expect dispatcher.get("/yard").int_at("revision") == 0
  })
}

test "when two people record the same yard, the second is refused" with scenarios {
  with_server(() => {
    team = hire_team()
    (people, contents) = ([team.dispatcher, team.foreman], ["ab", "cd"])
    statuses = simulate(only: [], () => tasks.map_index(2, i => {
      record_yard(people[i], 0, letter_yard([(3, contents[i])])).status()
    }))

    winner = statuses.find(200) else panic("both were refused")
    expect statuses.has(409) and picture_in(team.crew.get("/yard")) == ": {contents[winner]}"
  })
}

fn list_trains(by: TestClient, trains: List<Train>) -> Reply {
  by.put("/trains", json.object().put("trains", trains).finish())
}

fn statuses_in(reply: Reply) -> List<Text> {
  List.filled_by(reply.int_at("trains.size"), at => reply.text_at("trains.{at}.status"))
}

test "an uploaded list is checked against the yard, and again when the yard changes"
    with scenarios {
  with_server(() => {
    Team { dispatcher, foreman, crew } = hire_team()
    expect record_yard(dispatcher, 0, letter_yard([(3, "ab"), (3, "c"), (3, "")])).status() == 200
    list: List<Train> = [listed("ba", "b a", "0"), listed("c", "c", "1"), listed("x", "x", "2")]
    expect list_trains(foreman, list).status() == 403

    checked = list_trains(dispatcher, list)
    expect statuses_in(checked) == ["waiting", "ready", "no_plan"]
    expect checked.json_at("trains.2.problems") == `[{"kind":"unknown_wagon","wagon":"x"}]`

    expect record_yard(dispatcher, 1, letter_yard([(3, "ab"), (3, "xc"), (3, "")])).status() == 200
    expect statuses_in(crew.get("/trains")) == ["waiting", "waiting", "waiting"]
  })
}

test "a malformed list is refused whole" with scenarios {
  with_server(() => {
    dispatcher = hire("dora", "dispatcher")
    twice: List<Train> = [listed("a", "a", "0"), listed("a", "a", "1")]
    expect list_trains(dispatcher, twice).text_at("error") == "train_listed_twice"
    many = List.filled_by(201, at => listed("{at}", "{at}", "0"))
    expect list_trains(dispatcher, many).text_at("error") == "too_many_trains"
    empty = `{"trains":[{"name":"T1","track":"0","wagons":[]}]}`
    expect dispatcher.put("/trains", empty).text_at("field") == "trains[0].wagons"
    expect dispatcher.get("/trains").body == `{"trains":[]}`
  })
}

// Sets up a day in which "ba" can be assembled and "x" can't, and returns its plan's address.
fn Team.plan_small_day(self) -> Text {
  @set_up_day(letter_yard([(3, "abc"), (3, ""), (3, "")]), [
    listed("ba", "b a", "1"),
    listed("x", "x", "2"),
  ])
  @make_plan()
}

test "a plan lists its moves, and reports a train that it leaves out" with scenarios {
  with_server(() => {
    team = hire_team()
    Team { dispatcher, foreman, crew } = team
    expect foreman.get("/plans/latest").status() == 404
    address = team.plan_small_day()
    expect crew.post("/plans", "").status() == 403

    kill()
    start([])
    plan = foreman.get(address)
    expect plan.body == foreman.get("/plans/latest").body
    expect plan.json_at("planned") == `[{"name":"ba","track":"1","ready_after_move":4}]`
    expect plan.json_at("unplanned")
      == `[{"name":"x","problems":[{"kind":"unknown_wagon","wagon":"x"}]}]`
    expect plan.json_at("moves.0") == `{"number":1,"direction":"pull","track":"0","count":1}`
    expect statuses_in(foreman.get("/trains")) == ["waiting", "no_plan"]
  })
}

test "the foreman sees the yard after each move, while the real one stays put" with scenarios {
  with_server(() => {
    team = hire_team()
    Team { dispatcher, foreman, .. } = team
    address = team.plan_small_day()
    steps = List.filled_by(5, number => foreman.get("{address}/moves/{number}"))
    expect steps.map(step => picture_in(step))
      == [": abc||", "a: bc||", ": bc|a|", "b: c|a|", ": c|ba|"]
    expect steps.map(step => step.json_at("moved_wagons"))
      == ["[]", `["a"]`, `["a"]`, `["b"]`, `["b"]`]
    expect steps.map(step => step.json_at("ready_trains")) == ["[]", "[]", "[]", "[]", `["ba"]`]
    expect foreman.get("{address}/moves/5").status() == 404
    expect foreman.get("{address}/moves/-1").status() == 404
    expect picture_in(foreman.get("/yard")) == ": abc||"
  })
}

fn report(by: TestClient, address: Str, last_move: Int) -> Reply {
  by.post("{address}/report", json.object().put("last_completed_move", last_move).finish())
}

test "the crew stops part-way, and the rest is planned from there" with scenarios {
  with_server(() => {
    team = hire_team()
    Team { dispatcher, foreman, crew } = team
    first = team.plan_small_day()
    expect report(crew, first, 1).text_at("error") == "not_accepted"
    expect dispatcher.post("{first}/accept", "").status() == 403
    expect foreman.post("{first}/accept", "").text_at("stage") == "accepted"
    expect dispatcher.post("/plans", "").text_at("error") == "crew_at_work"

    expect report(dispatcher, first, 3).status() == 403
    expect report(crew, first, -1).status() == 400 and report(crew, first, 5).status() == 400
    expect report(crew, first, 3).text_at("stage") == "stopped"
    expect picture_in(crew.get("/yard")) == "b: c|a|"
    expect statuses_in(crew.get("/trains")) == ["waiting", "no_plan"]

    rest = dispatcher.post("/plans", "")
    expect rest.json_at("moves") == `[{"number":1,"direction":"push","track":"1","count":1}]`
    second = "/plans/{rest.text_at("id")}"
    expect report(crew, first, 4).status() == 404
    expect foreman.post("{second}/accept", "").status() == 200
    expect report(crew, second, 1).text_at("stage") == "completed"
    expect picture_in(crew.get("/yard")) == ": c|ba|"
    expect statuses_in(crew.get("/trains")) == ["ready", "no_plan"]
  })
}

// Makes and accepts a plan. The crew then makes all of its moves, or stops after `last_move`.
fn Team.work(self, last_move: Int? = none) {
  address = @accept_plan()
  expect report(@crew, address, last_move else @crew.get(address).int_at("moves.size")).status()
    == 200
}

test "a stop doesn't take away the room that the rest of the plan borrows" with scenarios {
  with_server(() => {
    team = start_day(letter_yard([(6, "abcdef"), (9, ""), (1, "")]), [
      listed("a", "a", "1"),
      listed("f", "f", "2"),
    ])

    // "f" can only be reached by leaving wagons in front of "a".
    team.work(last_move: 2)
    expect picture_in(team.crew.get("/yard")) == ": bcdef|a|"
    team.work()
    expect statuses_in(team.crew.get("/trains")) == ["ready", "ready"]
  })
}

test "a half-built train doesn't lose its track to a train that it happens to match"
    with scenarios {
  with_server(() => {
    team = start_day(letter_yard([(3, "abc"), (3, "")]), [
      listed("ba", "b a", "1"),
      listed("a", "a", "1"),
    ])
    team.work(last_move: 2)
    expect picture_in(team.crew.get("/yard")) == ": bc|a"
    team.work()
    expect statuses_in(team.crew.get("/trains")) == ["ready", "no_plan"]
  })
}

test "of two reports that cross, the yard follows the one that was taken" with scenarios {
  with_server(() => {
    team = hire_team()
    address = team.plan_small_day()
    expect team.foreman.post("{address}/accept", "").status() == 200
    statuses =
      simulate(only: [], () => tasks.map_index(2, i => report(team.crew, address, i + 1).status()))

    winner = statuses.find(200) else panic("both were refused")
    expect statuses.has(409)
    expect picture_in(team.crew.get("/yard")) == ["a: bc||", ": bc|a|"][winner]
  })
}

test "a plan that's accepted as others change things is the one in force" with scenarios {
  with_server(() => {
    team = hire_team()
    address = team.plan_small_day()
    statuses = simulate(only: [], () => tasks.map_index(4, i => match i {
      0 => team.foreman.post("{address}/accept", "").status()
      1 => record_yard(team.dispatcher, 1, letter_yard([(3, "cba"), (3, ""), (3, "")])).status()
      2 => list_trains(team.dispatcher, [listed("c", "c", "2")]).status()
      else => team.dispatcher.post("/plans", "").status()
    }))

    if statuses[0] == 200 {
      expect statuses[1..] == [409, 409, 409]
      expect team.crew.get(address).text_at("stage") == "accepted"
    } else {
      expect statuses[..3] == [404, 200, 200]
    }

    // Whichever plan is left starts from the yard as it is.
    latest = team.crew.get("/plans/latest")
    if latest.status() == 200 {
      first = team.crew.get("/plans/{latest.text_at("id")}/moves/0")
      expect picture_in(first) == picture_in(team.crew.get("/yard"))
    }
  })
}

// This runs many times, with a crash, a power loss, a full disk or a failed sync at each write.
test "whatever fails, a report is committed whole and once" with scenarios {
  with_server(() => {
    team = hire_team()
    address = team.plan_small_day()
    expect team.foreman.post("{address}/accept", "").status() == 200
    reply = simulate(() => report(team.crew, address, 3))

    saved =
      (team.crew.get(address).int_at("last_completed_move"), picture_in(team.crew.get("/yard")))
    expect saved == (3, "b: c|a|") or (saved == (0, ": abc||") and reply.end is not :status(200))

    // A crew that got no reply can't tell what was saved, so it reports again.
    expect report(team.crew, address, 3).status() == 200
    yard = team.crew.get("/yard")
    expect picture_in(yard) == "b: c|a|" and yard.int_at("revision") == 2
  })
}

test "a crew that's still working keeps the yard, and an earlier reading can't undo its moves"
    with scenarios {
  with_server(() => {
    team = hire_team()
    Team { dispatcher, foreman, crew } = team
    address = team.plan_small_day()
    expect foreman.post("{address}/accept", "").status() == 200
    earlier = dispatcher.get("/yard").body
    expect crew.post("{address}/report", `{"last_completed_move":2,"still_working":true}`).body
      .ends_with(`"stage":"accepted","last_completed_move":2,"moves_left":2}`)

    kill()
    start([])
    expect dispatcher.put("/yard", crew.get("/yard").body).text_at("error") == "crew_at_work"
    expect report(crew, address, 1).text_at("error") == "already_further"
    expect report(crew, address, 2).text_at("stage") == "stopped"
    expect dispatcher.put("/yard", earlier).text_at("error") == "yard_changed"
    expect picture_in(crew.get("/yard")) == ": bc|a|"
  })
}

const traffic_yard = named_yard(2, [
  ("North", 5, "101 102 103 104"),
  ("Quay", 3, ""),
  ("Spur", 3, ""),
  ("Inbound", 4, "900"),
])

// Their plan assembles T1 with moves 1 and 2, and T2 with moves 3 and 4. It leaves out T3.
const three_trains: List<Train> = [
  listed("T1", "101 102", "Quay"),
  listed("T2", "103 104", "Spur"),
  listed("T3", "201 202", "Quay"),
]

fn Team.set_up_day(self, layout: Layout, trains: List<Train>) {
  revision = @dispatcher.get("/yard").int_at("revision")
  expect record_yard(@dispatcher, revision, layout).status() == 200
  expect list_trains(@dispatcher, trains).status() == 200
}

// Hires a team, records the yard and lists the trains.
fn start_day(layout: Layout, trains: List<Train>) -> Team {
  team = hire_team()
  team.set_up_day(layout, trains)
  team
}

// These three return the plan's address.
fn Team.make_plan(self) -> Text { "/plans/{@dispatcher.post("/plans", "").text_at("id")}" }

fn Team.accept_plan(self) -> Text {
  address = @make_plan()
  expect @foreman.post("{address}/accept", "").status() == 200
  address
}

fn Team.get_under_way(self) -> Text {
  address = @accept_plan()
  expect @crew.post("{address}/report", still_working_after_2).status() == 200
  address
}

const still_working_after_2 = `{"last_completed_move":2,"still_working":true}`
const not_planned_yet = `[{"kind":"not_planned_yet"}]`

fn depart(by: TestClient, name: Str) -> Reply {
  by.post("/departures", json.object().put("train", name).finish())
}

fn arrive(by: TestClient, track: Str, numbers: Str) -> Reply {
  body = json.object().put("track", track).put("wagons", names(numbers))
  by.post("/arrivals", body.finish())
}

fn refusal_in(reply: Reply) -> Text { "{reply.status()} {reply.text_at("error")}" }

test "a ready train leaves while the crew works" with scenarios {
  with_server(() => {
    team = start_day(traffic_yard, three_trains)
    (address, crew) = (team.get_under_way(), team.crew)
    (moves, first_move) = (crew.get(address).json_at("moves"), crew.get("{address}/moves/1"))
    before = Clock.now()
    entry = depart(team.foreman, "T1")
    stamp = entry.text_at("time")
    expect entry.status() == 201
      and entry.body.replace(stamp, "")
        == `{"revision":3,"time":"","kind":"departure","track":"Quay","wagons":["101","102"],"train":"T1"}`
    expect stamp.ends_with("Z")
      and before - 1ms <= json.decode<Moment>(json.quote(stamp)) <= Clock.now()
    expect crew.get("/register").json_at("entries") == "[{entry.body}]"

    unknown = `[{"kind":"unknown_wagon","wagon":"201"},{"kind":"unknown_wagon","wagon":"202"}]`
    (list, plan) = (crew.get("/trains"), crew.get(address))
    expect statuses_in(list) == ["waiting", "no_plan"]
      and list.json_at("trains.1.problems") == unknown
    expect plan.text_at("stage") == "accepted" and plan.int_at("moves.size") == 4
    expect plan.json_at("moves") == moves and plan.json_at("unplanned.0.problems") == unknown
    expect plan.json_at("planned") == `[{"name":"T2","track":"Spur","ready_after_move":4}]`

    last = crew.get("{address}/moves/2")
    expect last.json_at("moved_wagons") == `["101","102"]` and last.json_at("ready_trains") == "[]"
    expect picture_in(last) == ": 103104|||900" and picture_in(first_move) == "101102: 103104|||900"
    expect crew.get("{address}/moves/1").body == first_move.body

    expect crew.post("{address}/report", still_working_after_2).status() == 200
    expect refusal_in(depart(team.foreman, "T1")) == "404 no_such_train"
    yard = crew.get("/yard")
    expect picture_in(yard) == ": 103104|||900" and yard.int_at("revision") == 3
  })
}

test "wagons that arrive outlast a restart and the crew's report, and are then planned"
    with scenarios {
  with_server(() => {
    team = start_day(traffic_yard, three_trains)
    (address, crew) = (team.get_under_way(), team.crew)
    left = depart(team.foreman, "T1")
    came = arrive(team.dispatcher, "Inbound", "201 202")
    expect came.status() == 201
      and came.body.replace(came.text_at("time"), "")
        == `{"revision":4,"time":"","kind":"arrival","track":"Inbound","wagons":["201","202"]}`
    expect picture_in(crew.get("/yard")) == ": 103104|||201202900"
    list = crew.get("/trains")
    expect statuses_in(list) == ["waiting", "no_plan"]
    expect list.json_at("trains.1.problems") == not_planned_yet

    kill()
    start([])
    expect report(crew, address, 4).text_at("stage") == "completed"
    yard = crew.get("/yard")
    expect picture_in(yard) == ": ||103104|201202900" and yard.int_at("revision") == 5

    team.work()
    expect crew.get("/plans/latest").json_at("planned.0")
      == `{"name":"T2","track":"Spur","ready_after_move":0}`
    expect picture_in(crew.get("/yard")) == ": |201202|103104|900"
    expect list_trains(team.dispatcher, []).status() == 200
    expect log_in("admin").get("/register").json_at("entries") == "[{left.body},{came.body}]"
  })
}

test "an arrival or a departure is refused for the first reason, and changes nothing"
    with scenarios {
  with_server(() => {
    team = start_day(traffic_yard, three_trains)
    paths = ["/yard", "/trains", team.get_under_way()]
    before = paths.map(path => team.crew.get(path).body)
    for name in ["T2", "T3"] {
      expect refusal_in(depart(team.foreman, name)) == "409 not_ready"
    }

    expect refusal_in(depart(team.foreman, "T9")) == "404 no_such_train"
    for (track, numbers, expected) in [
      ("North", "201", "409 track_in_use"),
      ("Spur", "201", "409 track_in_use"),
      ("Quay", "201", "409 track_in_use"),
      ("Quay", "301 302", "409 track_in_use"),
      ("Nowhere", "103", "400 unknown_track"),
      ("North", "103", "400 wagon_listed_twice"),
      ("Inbound", "201 201", "400 wagon_listed_twice"),
      ("Inbound", "301 302 303 900", "400 wagon_listed_twice"),
      ("Inbound", "301 302 303 304", "400 track_overfull"),
      ("Inbound", "", "400 bad_request"),
    ] {
      expect refusal_in(arrive(team.foreman, track, numbers)) == expected
    }

    for person in [team.crew, log_in("admin")] {
      expect refusal_in(depart(person, "T1")) == "403 not_your_job"
      expect refusal_in(arrive(person, "Inbound", "301")) == "403 not_your_job"
    }

    expect paths.map(path => team.crew.get(path).body) == before
    expect team.crew.get("/register").body == `{"entries":[]}`
    expect arrive(team.dispatcher, "Inbound", "301 302 303").int_at("revision") == 3
  })
}

test "a stopped plan is kept through traffic, and the next begins with its remaining moves"
    with scenarios {
  with_server(() => {
    team = start_day(traffic_yard, three_trains)
    address = team.accept_plan()
    expect report(team.crew, address, 3).status() == 200
    twice = arrive(team.foreman, "Inbound", "103")
    expect refusal_in(twice) == "400 wagon_listed_twice"
      and twice.text_at("message").contains("103")
    expect arrive(team.foreman, "North", "301").status() == 201
    expect depart(team.dispatcher, "T1").status() == 201
    expect team.crew.get(address).text_at("stage") == "stopped"
    expect team.dispatcher.post("/plans", "").json_at("moves")
      == `[{"number":1,"direction":"push","track":"Spur","count":2}]`
  })
}

test "with no crew at work, only an arrival in the way of a move drops the plan" with scenarios {
  with_server(() => {
    team = start_day(traffic_yard, three_trains)
    (address, crew) = (team.make_plan(), team.crew)
    expect arrive(team.foreman, "Inbound", "301").status() == 201
    expect refusal_in(arrive(team.foreman, "North", "302 303")) == "400 track_overfull"
    expect crew.get(address).text_at("stage") == "proposed"
    expect picture_in(crew.get("{address}/moves/0")) == ": 101102103104|||301900"

    expect arrive(team.foreman, "North", "302").status() == 201
    expect picture_in(crew.get("/yard")) == ": 302101102103104|||301900"
    expect crew.get(address).status() == 404
    expect statuses_in(crew.get("/trains")) == ["waiting", "waiting", "no_plan"]
  })
}

test "a train that arrives complete isn't ready until the next plan" with scenarios {
  with_server(() => {
    team = start_day(traffic_yard, three_trains)
    address = team.get_under_way()
    expect depart(team.foreman, "T1").status() == 201
    expect arrive(team.foreman, "Quay", "201 202").status() == 201
    list = team.crew.get("/trains")
    expect statuses_in(list)[1] == "no_plan"
      and list.json_at("trains.1.problems") == not_planned_yet
    expect refusal_in(depart(team.foreman, "T3")) == "409 not_ready"
    expect team.crew.get("{address}/moves/2").json_at("moved_wagons") == `["101","102"]`

    expect report(team.crew, address, 4).status() == 200
    expect team.dispatcher.post("/plans", "").json_at("moves") == "[]"
    expect statuses_in(team.crew.get("/trains")) == ["ready", "ready"]
    expect depart(team.foreman, "T3").status() == 201
  })
}

test "a taken wagon is unknown once it has left, and may come back" with scenarios {
  with_server(() => {
    team = start_day(traffic_yard, three_trains + [listed("T4", "102", "Inbound")])
    _ = team.get_under_way()
    expect team.crew.get("/trains").json_at("trains.3.problems")
      == `[{"kind":"wagon_taken","wagon":"102","taken_by":"T1"}]`
    expect depart(team.foreman, "T1").status() == 201
    expect team.crew.get("/trains").json_at("trains.2.problems")
      == `[{"kind":"unknown_wagon","wagon":"102"}]`
    expect arrive(team.foreman, "Inbound", "102").status() == 201
    expect team.crew.get("/trains").json_at("trains.2.problems") == not_planned_yet
  })
}

test "traffic needs no plan, and a yard that was read before it can't undo it" with scenarios {
  with_server(() => {
    Team { foreman, .. } =
      start_day(traffic_yard, [listed("T5", "900", "Inbound"), listed("T6", "201", "Spur")])
    expect depart(foreman, "T5").int_at("revision") == 2
    earlier = foreman.get("/yard").body
    expect arrive(foreman, "Spur", "201").int_at("revision") == 3
    expect statuses_in(foreman.get("/trains")) == ["ready"]

    entries = foreman.get("/register")
    expect refusal_in(foreman.put("/yard", earlier)) == "409 yard_changed"
    expect foreman.put("/yard", foreman.get("/yard").body).status() == 200
    expect entries.int_at("entries.size") == 2 and foreman.get("/register").body == entries.body
  })
}

test "traffic that crosses a report, and itself, is recorded once" with scenarios {
  with_server(() => {
    team = start_day(traffic_yard, three_trains)
    (address, people) = (team.get_under_way(), [team.dispatcher, team.foreman])
    statuses = simulate(only: [], () => tasks.map_index(5, i => match i {
      0 | 1 => depart(people[i], "T1").status()
      2 | 3 => arrive(people[i - 2], "Inbound", "201").status()
      else => report(team.crew, address, 4).status()
    }))

    expect statuses.sorted() == [200, 201, 201, 400, 404]
    yard = team.crew.get("/yard")
    expect picture_in(yard) == ": ||103104|201900" and yard.int_at("revision") == 5
    expect team.crew.get("/register").int_at("entries.size") == 2
  })
}

test "of an acceptance and an arrival in its way, only one is taken" with scenarios {
  with_server(() => {
    team = start_day(traffic_yard, three_trains)
    address = team.make_plan()
    statuses = simulate(only: [], () => tasks.map_index(2, i => match i {
      0 => team.foreman.post("{address}/accept", "").status()
      else => arrive(team.dispatcher, "North", "301").status()
    }))

    expect statuses == [200, 409] or statuses == [404, 201]
  })
}

test "whatever fails, traffic is saved with its entry or not at all" with scenarios {
  set_time_limit(120s)
  with_server(() => {
    team = start_day(traffic_yard, three_trains)
    _ = team.get_under_way()
    is_arrival = each(false, true)
    reply = simulate(() => if is_arrival {
      arrive(team.foreman, "Inbound", "201")
    } else {
      depart(team.foreman, "T1")
    })

    changed = if is_arrival { ": 103104|101102||201900" } else { ": 103104|||900" }
    saved = (team.crew.get("/register").int_at("entries.size"), picture_in(team.crew.get("/yard")))
    expect saved == (1, changed)
      or (saved == (0, ": 103104|101102||900") and reply.end is not :status(201))
  })
}

const t1_on_quay = listed("T1", "101", "Quay")

// Left to itself, the plan for that train in that yard parks 900 on Inbound.
const parking_moves = "pull 2 North, push 1 Quay, push 1 Inbound"

// Wagon 101 stands behind 900, which has to be parked somewhere.
fn parking_yard(limit: Capacity = 2) -> Layout {
  named_yard(limit, [
    ("North", 3, "900 101"),
    ("Quay", 3, ""),
    ("Spur", 3, "102"),
    ("Inbound", 3, ""),
  ])
}

fn plan_off(by: TestClient, tracks: Str) -> Reply {
  by.post("/plans", json.object().put("keep_off", names(tracks)).finish())
}

fn moves_in(reply: Reply) -> Text {
  moves = json.decode<ShownPlan>(reply.body).moves
  moves.map(move => "{move.direction} {move.count} {move.track}").join(", ")
}

test "a track that the plan keeps off takes an arrival while the crew works" with scenarios {
  with_server(() => {
    Team { dispatcher, foreman, crew } = start_day(parking_yard(), [t1_on_quay])
    plan = plan_off(dispatcher, "Inbound")
    expect plan.status() == 201 and plan.text_at("planned.0.name") == "T1"
    expect not moves_in(plan).contains("Inbound")

    address = "/plans/{plan.text_at("id")}"
    expect foreman.post("{address}/accept", "").status() == 200
    expect arrive(dispatcher, "Inbound", "201 202 203").status() == 201
    expect report(crew, address, plan.int_at("moves.size")).status() == 200
    expect statuses_in(crew.get("/trains")) == ["ready"]
    expect crew.get("/yard").json_at("tracks.3.wagons") == `["201","202","203"]`

    expect depart(foreman, "T1").status() == 201
    expect crew.get(address).json_at("keep_off") == `["Inbound"]`
  })
}

test "a plan shows each kept-off track once, in the yard's order, even after a restart"
    with scenarios {
  with_server(() => {
    Team { dispatcher, crew, .. } = start_day(parking_yard(), [t1_on_quay])
    plan = plan_off(dispatcher, "Inbound Spur Inbound")
    address = "/plans/{plan.text_at("id")}"
    expect plan.json_at("keep_off") == `["Spur","Inbound"]`
    expect picture_in(crew.get("{address}/moves/{plan.int_at("moves.size")}")) == ": 900|101|102|"

    kill()
    start([])
    expect crew.get("/plans/latest").body == plan.body and crew.get(address).body == plan.body
  })
}

test "with no track named, a plan may use them all" with scenarios {
  with_server(() => {
    plan = start_day(parking_yard(), [t1_on_quay]).dispatcher
      .post("/plans", each("", `{}`, `{"keep_off":[]}`))
    expect moves_in(plan) == parking_moves and plan.json_at("keep_off") == "[]"
  })
}

test "a train whose track or wagon is kept off is reported" with scenarios {
  with_server(() => {
    team = start_day(parking_yard(), [
      t1_on_quay,
      listed("T2", "102", "Inbound"),
      listed("T3", "999", "Spur"),
    ])
    plan = plan_off(team.dispatcher, each("Inbound", "Spur"))
    (kept_off, unknown) =
      (`[{"kind":"track_kept_off"}]`, `[{"kind":"unknown_wagon","wagon":"999"}]`)
    expect plan.text_at("planned.0.name") == "T1"
    expect plan.json_at("unplanned.0.problems") == kept_off
    expect plan.json_at("unplanned.1.problems") == unknown
    list = team.crew.get("/trains")
    expect statuses_in(list) == ["waiting", "no_plan", "no_plan"]
    expect list.json_at("trains.1.problems") == kept_off
    expect list.json_at("trains.2.problems") == unknown

    // The next plan doesn't keep off it.
    team.work()
    expect statuses_in(team.crew.get("/trains")) == ["ready", "ready", "no_plan"]
  })
}

test "the room on a kept-off track doesn't count" with scenarios {
  with_server(() => {
    team = start_day(parking_yard(), [listed("T4", "101", "North")])
    plan = plan_off(team.dispatcher, "Quay Spur Inbound")
    expect plan.json_at("moves") == "[]"
    expect plan.json_at("unplanned.0.problems") == `[{"kind":"no_room_for_other_wagons"}]`
  })
}

test "the remaining moves are carried over, unless one uses a kept-off track" with scenarios {
  with_server(() => {
    team = start_day(parking_yard(), [t1_on_quay])
    team.work(last_move: 2)
    expect moves_in(plan_off(team.dispatcher, "Spur")) == "push 1 Inbound"
    expect moves_in(plan_off(team.dispatcher, "Spur Inbound")) == "push 1 North"
    next = team.dispatcher.post("/plans", "")
    expect moves_in(next) == "push 1 North" and next.json_at("keep_off") == "[]"
    expect moves_in(plan_off(team.dispatcher, "Spur")) == "push 1 North"
  })
}

test "a request to keep off tracks is refused for the first reason, and changes nothing"
    with scenarios {
  with_server(() => {
    team = start_day(parking_yard(), [t1_on_quay])
    (address, dispatcher) = (team.make_plan(), team.dispatcher)
    before = dispatcher.get(address).body
    for tracks in ["Nowhere", "Quay Nowhere", "inbound"] {
      expect refusal_in(plan_off(dispatcher, tracks)) == "400 unknown_track"
    }

    for body in [
      `{"keep_off":"Inbound"}`,
      `{"keep_off":null}`,
      `{"keep_off":[3]}`,
      `{"keep_off":[""]}`,
      `{"keepoff":["Inbound"]}`,
      `["Inbound"]`,
      `{"keep_off":`,
    ] {
      expect refusal_in(dispatcher.post("/plans", body)) == "400 bad_request"
    }

    expect refusal_in(plan_off(team.crew, "Nowhere")) == "403 not_your_job"
    expect dispatcher.get("/plans/latest").body == before
    expect team.foreman.post("{address}/accept", "").status() == 200
    for tracks in ["Inbound", "Nowhere"] {
      expect refusal_in(plan_off(dispatcher, tracks)) == "409 crew_at_work"
    }
  })
}

test "keeping off a track can't take a train's plan away, until the list is uploaded again"
    with scenarios {
  with_server(() => {
    Team { dispatcher, .. } = start_day(parking_yard(), [t1_on_quay])
    (before, track) = (dispatcher.post("/plans", "").body, each("North", "Quay"))
    refusal = plan_off(dispatcher, track)
    expect refusal_in(refusal) == "409 train_would_lose_plan"
    expect refusal.contains("Train T1") and refusal.contains("track_kept_off")
    expect dispatcher.get("/plans/latest").body == before

    expect list_trains(dispatcher, [t1_on_quay]).status() == 200
    expect plan_off(dispatcher, track).text_at("unplanned.0.problems.0.kind") == "track_kept_off"
  })
}

test "of two plans that cross, neither takes the other's train or kept-off tracks" with scenarios {
  with_server(() => {
    team = start_day(parking_yard(), [t1_on_quay])
    (people, tracks) = ([team.dispatcher, team.foreman], ["Inbound", "Quay"])
    replies = simulate(only: [], () => tasks.map_index(2, i => plan_off(people[i], tracks[i])))

    // The one that keeps off Quay has no T1, so it's taken only if it comes first.
    expect replies[0].json_at("keep_off") == `["Inbound"]`
    expect replies[1].status() == 409 or replies[1].json_at("keep_off") == `["Quay"]`
    expect team.crew.get("/plans/latest").body == replies[0].body
    expect statuses_in(team.crew.get("/trains")) == ["waiting"]
  })
}

fn taken_by_t1(wagon: Str) -> Text {
  json.object().put("kind", "wagon_taken").put("wagon", wagon).put("taken_by", "T1").finish()
}

// Its plan leaves out T2, and parks T1's wagon 900 on T2's track with move 2.
fn start_rival_day(t2_wagons: Str) -> Team {
  start_day(parking_yard(limit: 1), [
    listed("T1", "900 101", "Quay"),
    listed("T2", t2_wagons, "Inbound"),
  ])
}

test "an arrival can't drop the plan if a left-out train would then have another's wagon"
    with scenarios {
  with_server(() => {
    team = start_rival_day("900")
    team.work(last_move: 2)
    paths = ["/yard", "/trains", "/register", "/plans/latest"]
    before = paths.map(path => team.crew.get(path).body)
    refusal = arrive(team.foreman, "North", "201")
    expect refusal.status() == 409 and refusal.text_at("error") == "train_would_take_wagon"
    expect refusal.text_at("message")
      == "Train T2 would become ready with wagon 900, which train T1 has. "
        + "Use another track, or correct the train list."

    // The other refusals come first.
    expect refusal_in(arrive(team.foreman, "North", "102")) == "400 wagon_listed_twice"
    expect refusal_in(arrive(team.foreman, "North", "201 202 203")) == "400 track_overfull"
    expect paths.map(path => team.crew.get(path).body) == before
    expect refusal_in(depart(team.foreman, "T2")) == "409 not_ready"

    expect arrive(team.foreman, "Spur", "201").status() == 201
    plan = team.dispatcher.post("/plans", "")
    expect plan.text_at("planned.0.name") == "T1"
    expect plan.json_at("unplanned.0.problems") == "[{taken_by_t1("900")}]"
  })
}

test "with no plan, an arrival can't complete a train that has another's wagon" with scenarios {
  with_server(() => {
    team = start_rival_day("202 900")
    team.work(last_move: 2)
    expect arrive(team.foreman, "North", "201").status() == 201
    expect team.crew.get("/plans/latest").status() == 404
    refusal = arrive(team.foreman, "Inbound", "202")
    expect refusal.status() == 409 and refusal.text_at("error") == "train_would_take_wagon"
    expect statuses_in(team.crew.get("/trains")) == ["waiting", "no_plan"]

    expect list_trains(team.dispatcher, [listed("T2", "202 900", "Inbound")]).status() == 200
    expect arrive(team.foreman, "Inbound", "202").status() == 201
    expect statuses_in(team.crew.get("/trains")) == ["ready"]
  })
}

test "an arrival is taken if the train that wants another's wagon stays left out" with scenarios {
  with_server(() => {
    team = start_rival_day("900")
    (last_move, plan_status) = each((1, 404), (4, 200))
    team.work(last_move)
    expect arrive(team.foreman, "North", "201").status() == 201
    expect team.crew.get("/plans/latest").status() == plan_status
    expect statuses_in(team.crew.get("/trains")) == ["waiting", "no_plan"]
  })
}

test "a train that arrives complete may still take another's track" with scenarios {
  with_server(() => {
    team = start_day(parking_yard(limit: 1), [t1_on_quay, listed("T2", "201", "Quay")])
    _ = team.make_plan()
    expect arrive(team.foreman, "Quay", "201").status() == 201
    list = team.crew.get("/trains")
    expect statuses_in(list) == ["no_plan", "ready"]
    expect list.json_at("trains.0.problems") == `[{"kind":"track_taken","taken_by":"T2"}]`
  })
}

// Its plan keeps off T1's track, and happens to leave T1's wagons on Spur just as T2 wants them.
fn start_kept_off_day() -> Team {
  layout = named_yard(3, [
    ("North", 3, "101 102 103"),
    ("Quay", 3, ""),
    ("Spur", 3, ""),
    ("Inbound", 3, ""),
  ])
  team = start_day(layout, [
    listed("T1", "102 101", "Inbound"),
    listed("T2", "101 102", "Spur"),
    listed("T3", "103", "Quay"),
  ])

  plan = plan_off(team.dispatcher, "Inbound")
  expect moves_in(plan) == "pull 3 North, push 1 Quay, push 2 Spur"
  expect plan.json_at("unplanned.0.problems") == `[{"kind":"track_kept_off"}]`
  expect plan.json_at("unplanned.1.problems") == both_taken_by_t1()
  team
}

fn both_taken_by_t1() -> Text { "[{taken_by_t1("101")},{taken_by_t1("102")}]" }

fn planned_in(reply: Reply) -> List<Text> {
  json.decode<ShownPlan>(reply.body).planned.map(train => train.name)
}

test "a train that the remaining moves would complete doesn't get ahead of an earlier one"
    with scenarios {
  with_server(() => {
    plan = start_kept_off_day().dispatcher.post("/plans", "")
    expect planned_in(plan) == ["T1", "T3"]
    expect plan.json_at("unplanned.0.problems") == both_taken_by_t1()
  })
}

test "a left-out train that stands complete doesn't get ahead of an earlier one" with scenarios {
  with_server(() => {
    team = start_kept_off_day()
    address = "/plans/{team.crew.get("/plans/latest").text_at("id")}"
    expect team.foreman.post("{address}/accept", "").status() == 200
    expect report(team.crew, address, 3).status() == 200
    expect team.crew.get("/yard").json_at("tracks.2.wagons") == `["101","102"]`
    expect statuses_in(team.crew.get("/trains")) == ["no_plan", "no_plan", "ready"]

    kill()
    start([])
    _ = team.make_plan()
    list = team.crew.get("/trains")
    expect statuses_in(list) == ["waiting", "no_plan", "ready"]
    expect list.json_at("trains.1.problems") == both_taken_by_t1()
    team.work()
    expect team.crew.get("/yard").json_at("tracks.3.wagons") == `["102","101"]`
  })
}

// T2 is planned with wagon 101. The earlier T1 wants it too, and its other wagon has now arrived.
fn start_late_wagon_day() -> Team {
  team = start_day(parking_yard(), [listed("T1", "201 101", "North"), listed("T2", "101", "Quay")])
  plan = team.dispatcher.post("/plans", "")
  expect planned_in(plan) == ["T2"]
  expect plan.json_at("unplanned.0.problems") == `[{"kind":"unknown_wagon","wagon":"201"}]`
  expect arrive(team.foreman, "Spur", "201").status() == 201
  team
}

test "a train that has a plan keeps its wagon against an earlier one" with scenarios {
  with_server(() => {
    plan = start_late_wagon_day().dispatcher.post("/plans", "")
    expect planned_in(plan) == ["T2"]
    expect plan.json_at("unplanned.0.problems")
      == `[{"kind":"wagon_taken","wagon":"101","taken_by":"T2"}]`
  })
}

test "the last remaining move is left out if the next would only undo it" with scenarios {
  with_server(() => {
    team = start_day(parking_yard(), [t1_on_quay, listed("T2", "900 201", "Inbound")])
    team.work(last_move: 2)
    expect moves_in(team.crew.get("/plans/latest")) == parking_moves
    expect arrive(team.foreman, "Spur", "201").status() == 201
    expect moves_in(team.dispatcher.post("/plans", "")) == "pull 1 Spur, push 2 Inbound"
  })
}

data ShownMove { direction: Text, track: Text, count: Int }
data ShownTrain { name: Text }
data ShownPlan is Json { id: Text, moves: List<ShownMove>, planned: List<ShownTrain> }

// The yard as a crew sees it, which knows nothing of a plan but the moves that it was shown. Each
// wagon is a letter, the locomotive moves 3, and each track holds 4.
data Ground { coupled: Text = "", tracks: List<Text> }

fn Ground.picture(self) -> Text { "{@coupled}: {@tracks.join("|")}" }

// Makes a move one wagon at a time, and returns those that it took.
fn Ground.shunt(edit self, move: ShownMove) -> Text {
  at = move.track.to_int() else panic("there's no such track")
  var taken = ""
  for _ in 0..move.count {
    if move.direction == "pull" {
      wagon = copy @tracks[at][..1]
      @tracks[at] = copy @tracks[at][1..]
      @coupled += wagon
      taken += wagon
    } else {
      wagon = copy @coupled[@coupled.size - 1..]
      @coupled.truncate(@coupled.size - 1)
      @tracks[at] = wagon + @tracks[at]
      taken = wagon + taken
    }
  }

  expect @coupled.size <= 3 and @tracks[at].size <= 4
  taken
}

type Few = Int where 0 <= it <= 3
type TrackAt = Int where 0 <= it <= 2

// A report is for this many moves past the last. `finish` reports them all. An arrival has a track
// and a choice of wagon, and a departure has its train's track.
type Step =
  | record(Bool)
  | plan
  | plan_off(TrackAt)
  | accept
  | report(Few, Bool)
  | finish
  | crash
  | arrive(TrackAt, Few)
  | depart(TrackAt)

type Steps = List<Step> where it.size <= 16

// The train that's wanted on each track.
const wanted: List<Text> = ["x", "da", "bc"]

// `stage` is "" while there's no plan.
data Model {
  ground: Ground,
  revision: Int = 1,
  shown: ShownPlan,
  stage: Text = "accepted",
  done: Int = 0,
  listed: List<TrackAt> = [2, 0, 1],
  entries: List<Text> = [],
  keep_off: List<Text> = [],
  has_kept_off: Bool = false,
}

fn Model.address(self) -> Text { "/plans/{@shown.id}" }

// `is_stale` sends the revision before the present one.
fn Model.record(edit self, by: TestClient, is_stale: Bool) {
  reply = record_yard(by, @revision - Int(is_stale), letter_yard([(4, "ec"), (4, "a"), (4, "db")]))
  expect reply.status() == if is_stale or @stage == "accepted" { 409 } else { 200 }
  if reply.status() != 200 { return }
  @ground = Ground { tracks: ["ec", "a", "db"] }
  @revision += 1
  @stage = ""
}

fn Model.plan(edit self, by: TestClient) {
  reply = by.post("/plans", "")
  expect reply.status() == if @stage == "accepted" { 409 } else { 201 }
  if reply.status() == 201 { @take_plan(by, reply, []) }
}

// The train that's wanted on `train_track` can't be assembled without a move on `track`.
fn Model.needs(self, train_track: TrackAt, track: TrackAt) -> Bool {
  has_wagon_there = wagons(wanted[train_track]).any(wagon => @ground.tracks[track].contains(wagon))
  @ground.tracks[train_track] != wanted[train_track] and (train_track == track or has_wagon_there)
}

fn Model.plan_off(edit self, by: TestClient, track: TrackAt) {
  reply = plan_off(by, "{track}")
  at_risk = @listed.filter(other => @status(other) == "waiting" and not @is_left_alone(track))
  if @stage == "accepted" {
    expect refusal_in(reply) == "409 crew_at_work"
  } else if at_risk.any(other => @needs(other, track) or reply.status() != 201) {
    // Whether the other tracks have enough room is tested in shift.tests.
    expect refusal_in(reply) == "409 train_would_lose_plan"
  } else {
    expect reply.status() == 201
    @take_plan(by, reply, ["{track}"])
    @has_kept_off = true
    expect @is_left_alone(track)
    expect @listed.all(other => not @needs(other, track) or @status(other) == "no_plan")
  }
}

fn Model.take_plan(edit self, by: TestClient, reply: Reply, keep_off: List<Text>) {
  expect by.get(@address()).status() == 404
  @keep_off = keep_off
  @shown = json.decode<ShownPlan>(reply.body)
  @stage = "proposed"
  @done = 0
}

fn Model.accept(edit self, by: TestClient) {
  expect by.post("{@address()}/accept", "").status() == match @stage {
    "" => 404
    "stopped" => 409
    else => 200
  }

  if @stage == "proposed" {
    @stage = if @shown.moves.is_empty() { "completed" } else { "accepted" }
  }
}

fn Model.report(edit self, by: TestClient, last_move: Int, still_working: Bool) {
  body = json.object().put("last_completed_move", last_move).put("still_working", still_working)
  status = by.post("{@address()}/report", body.finish()).status()
  expect status == match @stage {
    "" => 404
    "proposed" => 409
    _ if last_move > @shown.moves.size => 400
    "accepted" => 200
    "stopped" if still_working => 409
    else => if last_move == @done { 200 } else { 409 }
  }

  if status != 200 { return }
  for at in @done..last_move {
    taken = @ground.shunt(@shown.moves[at])
    inspected = by.get("{@address()}/moves/{at + 1}")
    expect picture_in(inspected) == @ground.picture()
    expect inspected.json_at("moved_wagons") == json.encode(wagons(taken))
  }

  if last_move > @done { @revision += 1 }
  @done = last_move
  @stage = if @done == @shown.moves.size {
    "completed"
  } else if still_working {
    "accepted"
  } else {
    "stopped"
  }
}

fn Model.is_left_alone(self, track: TrackAt) -> Bool {
  @stage == "" or @shown.moves[@done..].all(move => move.track != "{track}")
}

// The status of the train that's wanted on a track, or "" if it has left.
fn Model.status(self, track: TrackAt) -> Text {
  if not @listed.has(track) { return "" }
  is_possible = if @stage == "" or (@entries.is_empty() and not @has_kept_off) {
    wagons(wanted[track]).all(wagon => @ground.picture().contains(wagon))
  } else {
    @shown.planned.any(train => train.name == wanted[track])
  }

  if not is_possible { return "no_plan" }
  if @is_left_alone(track) and @ground.tracks[track] == wanted[track] { "ready" } else { "waiting" }
}

fn Model.arrive(edit self, by: TestClient, track: TrackAt, wagon: Str) {
  reply = arrive(by, "{track}", wagon)
  if @ground.picture().contains(wagon) {
    expect refusal_in(reply) == "400 wagon_listed_twice"
  } else if @status(track) == "ready" or (@stage == "accepted" and not @is_left_alone(track)) {
    expect refusal_in(reply) == "409 track_in_use"
  } else if @ground.tracks[track].size == 4 {
    expect refusal_in(reply) == "400 track_overfull"
  } else {
    if not @is_left_alone(track) { @stage = "" }
    @ground.tracks[track] = wagon + @ground.tracks[track]
    @register(reply)
  }
}

fn Model.depart(edit self, by: TestClient, track: TrackAt) {
  reply = depart(by, wanted[track])
  match @status(track) {
    "" => expect refusal_in(reply) == "404 no_such_train"
    "ready" => {
      @ground.tracks[track] = ""
      @listed.retain(other => other != track)
      @register(reply)
    }
    else => expect refusal_in(reply) == "409 not_ready"
  }
}

fn Model.register(edit self, reply: Reply) {
  @revision += 1
  expect reply.status() == 201 and reply.int_at("revision") == @revision
  @entries.push(reply.body)
}

test "the server agrees with a crew that makes the moves it's shown" (steps: Steps) with scenarios {
  set_time_limit(120s)
  with_server(() => {
    Team { dispatcher, foreman, crew } = start_day(letter_yard([(4, "abcd"), (4, "e"), (4, "")]), [
      listed("bc", "b c", "2"),
      listed("x", "x", "0"),
      listed("da", "d a", "1"),
    ])
    shown = json.decode<ShownPlan>(dispatcher.post("/plans", "").body)
    var model = Model { ground: Ground { tracks: ["abcd", "e", ""] }, shown }
    model.accept(foreman)

    for step in steps {
      match step {
        :record(is_stale) => model.record(dispatcher, is_stale)
        :plan => model.plan(dispatcher)
        :plan_off(track) => model.plan_off(foreman, track)
        :accept => model.accept(foreman)
        :report(more, still_working) => model.report(crew, model.done + more, still_working)
        :finish => model.report(crew, model.shown.moves.size, false)
        :arrive(track, wagon) => model.arrive(dispatcher, track, "xybc"[wagon..wagon + 1])
        :depart(track) => model.depart(foreman, track)
        :crash => {
          kill()
          start([])
        }
      }

      yard = crew.get("/yard")
      expect picture_in(yard) == model.ground.picture()
        and yard.int_at("revision") == model.revision
      statuses = statuses_in(crew.get("/trains"))
      expect statuses == model.listed.map(track => model.status(track))
      if model.stage == "completed" { expect not statuses.has("waiting") }
      expect crew.get("/register").json_at("entries") == "[{model.entries.join(",")}]"

      latest = crew.get("/plans/latest")
      if model.stage == "" {
        expect latest.status() == 404
      } else {
        expect latest.text_at("stage") == model.stage
        expect latest.int_at("last_completed_move") == model.done
        expect latest.json_at("keep_off") == json.encode(model.keep_off)
      }
    }
  })
}

// Takes a plan through its life, so that the two tests below have working requests to start from.
fn set_up_people(name: Str) -> Customer {
  (dispatcher, foreman) = (hire("{name}-dora", "dispatcher"), hire("{name}-frank", "foreman"))
  var crew = hire("{name}-chris", "crew")
  admin = log_in("admin")
  team = Team { dispatcher, foreman, crew }
  _ = team.plan_small_day()
  team.work()
  _ = depart(foreman, "ba")
  _ = arrive(dispatcher, "1", "x")
  _ = crew.get("/register")

  address = team.plan_small_day()
  _ = foreman.get("{address}/moves/1")
  _ = foreman.post("{address}/accept", "")
  _ = report(crew, address, 1)
  _ = dispatcher.post("/plans", "")
  _ = plan_off(dispatcher, "2 2")

  // This ends the crew's session, so they log in again.
  password = "{name}-chris password"
  change = json.object().put("old_password", password).put("new_password", password)
  _ = crew.post("/password", change.finish())
  crew = log_in("{name}-chris")
  Customer {
    people: [foreman, dispatcher, crew],
    staff: [admin],
    staff_only: ["/people/*"],
    refused: [
      (crew, "PUT POST /* except /plans/:id/report /login /logout /password"),
      (dispatcher, "POST /plans/:id/*"),
      (foreman, "PUT /trains"),
    ],
  }
}

// Everyone works at the same yard, so all of its routes are shared.
test "each route refuses strangers, and those whose job it isn't" with scenarios {
  set_time_limit(5m)
  access_test.run(with_server, set_up_people, [:shared("/*")])
}

test "no sequence of requests breaks a rule or gets a 500" (seed: request_search.Seed)
    with scenarios {
  set_time_limit(5m)
  request_search.run(with_server, seed, set_up_people)
}
