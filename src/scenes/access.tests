// Tries every route as every kind of caller, and in any order.
import json
import server/access_test { Customer }
import server/request_search
import server/scenarios { anonymous }
import ./client { arrive, depart, hire, log_in, plan_off, report, with_server }
import ./day { Team }

with scenarios

test "the health check needs no sign-in" {
  with_server(() => { expect anonymous().get("/healthz").status() == 200 })
}

// Takes a plan through its life, so that the two tests below have working requests to start from.
fn set_up_people(name: Str) -> Customer {
  (dispatcher, foreman) = (hire("{name}-dora", "dispatcher"), hire("{name}-frank", "foreman"))
  var crew = hire("{name}-chris", "crew")
  admin = log_in("admin")
  team = Team { dispatcher, foreman, crew }
  _ = team.plan_small_day()
  team.work()
  _ = depart(foreman, "ba")
  _ = arrive(dispatcher, "1", "x")
  _ = crew.get("/register")

  address = team.plan_small_day()
  _ = foreman.get("{address}/moves/1")
  _ = foreman.post("{address}/accept", "")
  _ = report(crew, address, 1)
  _ = dispatcher.post("/plans", "")
  _ = plan_off(dispatcher, "2 2")

  // This ends the crew's session, so they log in again.
  password = "{name}-chris password"
  change = json.object().put("old_password", password).put("new_password", password)
  _ = crew.post("/password", change.finish())
  crew = log_in("{name}-chris")
  Customer {
    people: [foreman, dispatcher, crew],
    staff: [admin],
    staff_only: ["/people/*"],
    refused: [
      (crew, "PUT POST /* except /plans/:id/report /login /logout /password"),
      (dispatcher, "POST /plans/:id/*"),
      (foreman, "PUT /trains"),
    ],
  }
}

// Everyone works at the same yard, so all of its routes are shared.
test "each route refuses strangers, and those whose job it isn't" {
  set_time_limit(5m)
  access_test.run(with_server, set_up_people, [:shared("/*")])
}

test "no sequence of requests breaks a rule or gets a 500" (seed: request_search.Seed) {
  set_time_limit(5m)
  request_search.run(with_server, seed, set_up_people)
}
