// Uploading the list of wanted trains.
import server/scenarios
import ../trains { Train }
import ./client { hire, list_trains, record_yard, statuses_in, with_server }
import ./day { Team, hire_team, letter_yard, listed }

with scenarios

test "an uploaded list is checked against the yard, and again when the yard changes" {
  with_server(() => {
    Team { dispatcher, foreman, crew } = hire_team()
    expect record_yard(dispatcher, 0, letter_yard([(3, "ab"), (3, "c"), (3, "")])).status() == 200
    list: List<Train> = [listed("ba", "b a", "0"), listed("c", "c", "1"), listed("x", "x", "2")]
    expect list_trains(foreman, list).status() == 403

    checked = list_trains(dispatcher, list)
    expect statuses_in(checked) == ["waiting", "ready", "no_plan"]
    expect checked.json_at("trains.2.problems") == `[{"kind":"unknown_wagon","wagon":"x"}]`

    expect record_yard(dispatcher, 1, letter_yard([(3, "ab"), (3, "xc"), (3, "")])).status() == 200
    expect statuses_in(crew.get("/trains")) == ["waiting", "waiting", "waiting"]
  })
}

test "a malformed list is refused whole" {
  with_server(() => {
    dispatcher = hire("dora", "dispatcher")
    twice: List<Train> = [listed("a", "a", "0"), listed("a", "a", "1")]
    expect list_trains(dispatcher, twice).text_at("error") == "train_listed_twice"
    many = List.filled_by(201, at => listed("{at}", "{at}", "0"))
    expect list_trains(dispatcher, many).text_at("error") == "too_many_trains"
    empty = `{"trains":[{"name":"T1","track":"0","wagons":[]}]}`
    expect dispatcher.put("/trains", empty).text_at("field") == "trains[0].wagons"
    expect dispatcher.get("/trains").body == `{"trains":[]}`
  })
}
