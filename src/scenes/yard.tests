// Recording the yard, and reading it.
import tasks
import server/scenarios { anonymous, kill, start }
import ./client { hire, picture_in, record_yard, with_server }
import ./day { Team, hire_team, letter_yard }

with scenarios

test "the yard is recorded, read by everyone who works there, and outlasts a crash" {
  with_server(() => {
    Team { dispatcher, crew, .. } = hire_team()
    expect crew.get("/yard").body
      == `{"revision":0,"locomotive":{"limit":0,"wagons":[]},"tracks":[]}`
    expect record_yard(crew, 0, letter_yard([(3, "ab")])).status() == 403
    expect record_yard(dispatcher, 0, letter_yard([(3, "ab"), (2, "c")])).int_at("revision") == 1

    kill()
    start([])
    expect picture_in(crew.get("/yard")) == ": ab|c"
    expect anonymous().get("/yard").status() == 401
    expect dispatcher.put("/yard", crew.get("/yard").body).int_at("revision") == 2
  })
}

test "a yard that can't be real is refused, with the reason" {
  with_server(() => {
    dispatcher = hire("dora", "dispatcher")
    twice = record_yard(dispatcher, 0, letter_yard([(3, "ab"), (2, "b")]))
    expect twice.status() == 400 and twice.text_at("message") == "Wagon b is in two places."
    expect record_yard(dispatcher, 0, letter_yard([(1, "ab")])).text_at("error") == "track_overfull"
    loaded = `{"revision":0,"locomotive":{"limit":1,"wagons":["a","b"]},"tracks":[]}`
    expect dispatcher.put("/yard", loaded).text_at("error") == "locomotive_overloaded"
    many = letter_yard(List.filled(201, (1, "")))
    expect record_yard(dispatcher, 0, many).text_at("error") == "too_many_tracks"
    expect dispatcher.get("/yard").int_at("revision") == 0
  })
}

test "when two people record the same yard, the second is refused" {
  with_server(() => {
    team = hire_team()
    (people, contents) = ([team.dispatcher, team.foreman], ["ab", "cd"])
    statuses = simulate(only: [], () => tasks.map_index(2, i => {
      record_yard(people[i], 0, letter_yard([(3, contents[i])])).status()
    }))

    winner = statuses.find(200) else panic("both were refused")
    expect statuses.has(409) and picture_in(team.crew.get("/yard")) == ": {contents[winner]}"
  })
}
