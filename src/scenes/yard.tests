// Recording the yard, and reading it.
import tasks
import server/scenarios { anonymous, kill, start }
import ./client { hire, picture_in, record_yard, refusal_in, statuses_in, with_server }
import ./day { Team, hire_team, letter_yard, parking_yard, start_day, t1_on_quay }

with scenarios

test "the yard is recorded, read by everyone who works there, and outlasts a crash" {
  with_server(() => {
    Team { dispatcher, crew, .. } = hire_team()
    expect crew.get("/yard").body
      == `{"revision":0,"locomotive":{"limit":0,"wagons":[]},"tracks":[]}`
    expect record_yard(crew, 0, letter_yard([(3, "ab")])).status() == 403
    expect record_yard(dispatcher, 0, letter_yard([(3, "ab"), (2, "c")])).int_at("revision") == 1

    kill()
    start([])
    expect picture_in(crew.get("/yard")) == ": ab|c"
    expect anonymous().get("/yard").status() == 401
    expect dispatcher.put("/yard", crew.get("/yard").body).int_at("revision") == 2
  })
}

test "a yard that can't be real is refused, with the reason" {
  with_server(() => {
    dispatcher = hire("dora", "dispatcher")
    twice = record_yard(dispatcher, 0, letter_yard([(3, "ab"), (2, "b")]))
    expect twice.status() == 400 and twice.text_at("message") == "Wagon b is in two places."
    expect record_yard(dispatcher, 0, letter_yard([(1, "ab")])).text_at("error") == "track_overfull"
    loaded = `{"revision":0,"locomotive":{"limit":1,"wagons":["a","b"]},"tracks":[]}`
    expect dispatcher.put("/yard", loaded).text_at("error") == "locomotive_overloaded"
    many = letter_yard(List.filled(201, (1, "")))
    expect record_yard(dispatcher, 0, many).text_at("error") == "too_many_tracks"
    expect dispatcher.get("/yard").int_at("revision") == 0
  })
}

test "a track that's listed twice is named, and nothing changes" {
  with_server(() => {
    Team { dispatcher, .. } = start_day(parking_yard(), [])
    before = dispatcher.get("/yard").body
    var layout = parking_yard()
    layout.tracks.push(layout.tracks[1])
    refusal = record_yard(dispatcher, 1, layout)
    expect refusal_in(refusal) == "400 track_listed_twice"
    expect refusal.text_at("message") == "Track Quay is listed twice."
    expect dispatcher.get("/yard").body == before
  })
}

test "a track that's recorded with no wagons is emptied, with no entry in the register" {
  with_server(() => {
    team = start_day(parking_yard(), [t1_on_quay])
    (address, dispatcher) = (team.make_plan(), team.dispatcher)
    edited = dispatcher.get("/yard").body.replace(`,"wagons":["900","101"]`, "")
    expect picture_in(dispatcher.put("/yard", edited)) == ": ||102|"

    list = dispatcher.get("/trains")
    expect statuses_in(list) == ["no_plan"]
    expect list.json_at("trains.0.problems") == `[{"kind":"unknown_wagon","wagon":"101"}]`
    expect dispatcher.get("/register").body == `{"entries":[]}`
    expect refusal_in(dispatcher.get(address)) == "404 no_such_plan"
  })
}

test "when two people record the same yard, the second is refused" {
  with_server(() => {
    team = hire_team()
    (people, contents) = ([team.dispatcher, team.foreman], ["ab", "cd"])
    statuses = simulate(only: [], () => tasks.map_index(2, i => {
      record_yard(people[i], 0, letter_yard([(3, contents[i])])).status()
    }))

    winner = statuses.find(200) else panic("both were refused")
    expect statuses.has(409) and picture_in(team.crew.get("/yard")) == ": {contents[winner]}"
  })
}
