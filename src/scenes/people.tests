// Signing in, and adding and removing people and admins.
import json { Json }
import random
import tasks
import server/members
import server/saved_state
import server/scenarios { TestClient, anonymous, kill, start }
import ../main
import ../state { database }
import ./client { add_person, hire, log_in, record_yard, refusal_in, send_login, with_server }
import ./day { letter_yard }

with scenarios

fn start_with_admin(name: Str) {
  start(["ADMIN_NAME={name}", "ADMIN_PASSWORD={name} password"])
}

data ShownPerson { id: Text, name: Text, job: Text }

data ShownPeople is Json { people: List<ShownPerson> }

fn people_seen_by(admin: TestClient) -> List<ShownPerson> {
  json.decode<ShownPeople>(admin.get("/people").body).people
}

fn address_of(name: Str, admin: TestClient) -> Text {
  people = people_seen_by(admin)
  "/people/{people.first_where(person => person.name == name)?.id else panic("{name} isn't listed")}"
}

fn can_log_in(name: Str) -> Bool { send_login(name).status() == 200 }

test "only the admin adds people, and they outlast a crash" {
  with_server(() => {
    admin = log_in("admin")
    expect add_person(admin, "dora", "dispatcher").status() == 201
    expect add_person(admin, "dora", "crew").status() == 409
    expect add_person(admin, "pat", "pilot").status() == 400
    expect add_person(anonymous(), "eve", "foreman").status() == 401

    kill()
    start([])
    expect add_person(log_in("dora"), "eve", "foreman").status() == 403
  })
}

test "someone who is removed loses their access at once" {
  with_server(() => {
    (admin, foreman) = (log_in("admin"), hire("frank", "foreman"))
    address = address_of("frank", admin)
    expect foreman.get("/people").status() == 403 and foreman.delete(address).status() == 403
    expect admin.delete(address).status() == 204
    expect admin.delete(address).status() == 404
    expect foreman.get("/yard").status() == 401
    expect people_seen_by(admin).map(person => person.name) == ["admin"]
  })
}

test "a person can replace the password that the admin gave them" {
  with_server(() => {
    crew = hire("chris", "crew")
    change = `{"old_password":"chris password","new_password":"known only to me"}`
    expect crew.post("/password", change).status() == 200
    expect anonymous().post("/login", "name=chris&password=chris+password", :form).status() == 401
    expect anonymous().post("/login", "name=chris&password=known+only+to+me", :form).status() == 200
  })
}

test "logging out ends just that session, for good" {
  with_server(() => {
    (first, second) = (hire("chris", "crew"), log_in("chris"))
    expect first.post("/logout", "").status() == 204
    expect first.get("/yard").status() == 401 and second.get("/yard").status() == 200

    start([])
    expect first.get("/yard").status() == 401 and second.get("/yard").status() == 200
  })
}

test "only a new name becomes an admin, with a higher role than the last" {
  with_server(() => {
    (admin, dispatcher) = (log_in("admin"), hire("dora", "dispatcher"))
    before = admin.get("/people").body
    start_with_admin("dora")
    expect admin.get("/people").body == before and dispatcher.get("/people").status() == 403

    start_with_admin("second")
    expect ["dora", "admin", "second"].map(name => send_login(name).int_at("role")) == [0, 1, 2]
  })
}

test "a later admin shuts out the first for good, and the people whom they added stay" {
  scenarios.run(main.main, settings: ["ADMIN_NAME=first", "ADMIN_PASSWORD=first password"], () => {
    first = log_in("first")
    expect add_person(first, "dora", "dispatcher").status() == 201
    dora = log_in("dora")

    start_with_admin("second")
    second = log_in("second")
    expect people_seen_by(second).map(person => "{person.name} {person.job}")
      == ["first admin", "dora dispatcher", "second admin"]
    for admin in [first, second] {
      expect refusal_in(admin.delete(address_of("second", admin))) == "403 outranked"
    }

    expect second.delete(address_of("first", second)).status() == 204
    expect first.get("/people").status() == 401 and not can_log_in("first")
    start_with_admin("first")
    expect first.get("/yard").status() == 401 and not can_log_in("first")

    expect record_yard(dora, 0, letter_yard([(1, "a")])).status() == 200
    expect add_person(second, "frank", "foreman").status() == 201
    expect add_person(second, "eve", "admin").status() == 400
    expect refusal_in(record_yard(second, 1, letter_yard([]))) == "403 not_your_job"
    expect people_seen_by(second).map(person => person.name) == ["dora", "second", "frank"]
  })
}

// Earlier builds added every admin with role 1.
fn add_old_admins() {
  with saved_state.Store = database.open() {
    members.add_admin_from_env("ANN", "ANN_PASSWORD", database, role: 1)
    members.add_admin_from_env("BO", "BO_PASSWORD", database, role: 1)
  }
}

fn main_with_old_admins() -> u8 {
  add_old_admins() catch _ { return 1 }
  main.main()
}

// `added_at` is the step at which they were added.
data Admin {
  name: Text,
  client: TestClient,
  address: Text,
  added_at: Int,
  is_removed: Bool = false,
}

fn Admin.new(name: Str, added_at: Int) -> Admin {
  client = log_in(name)
  Admin { name, client, address: address_of(name, client), added_at }
}

test "however admins come and go, just a later one removes another, and for good" (seed: u64) {
  set_time_limit(120s)
  settings = ["ANN=ann", "ANN_PASSWORD=ann password", "BO=bo", "BO_PASSWORD=bo password"]
  scenarios.run(main_with_old_admins, settings: settings, () => {
    var rng = random.new(seed), admins: List<Admin> = [Admin("ann", 0), Admin("bo", 0)]
    for step in 1..=12 {
      if rng.below(2) == 0 {
        name = ["ann", "cy", "di", "ed"][rng.below(4)]
        start_with_admin(name)
        if not admins.any(admin => admin.name == name) { admins.push(Admin(name, step)) }
      }

      (by, at) = (admins[rng.below(admins.size)], rng.below(admins.size))
      status = by.client.delete(admins[at].address).status()
      expect status
        == if by.is_removed {
          401
        } else if admins[at].is_removed {
          404
        } else if admins[at].added_at < by.added_at {
          204
        } else {
          403
        }

      if status == 204 { admins[at].is_removed = true }
      remaining = admins.filter(admin => not admin.is_removed).map(admin => admin.name)
      for admin in admins {
        if admin.is_removed {
          expect admin.client.get("/yard").status() == 401
        } else {
          expect people_seen_by(admin.client).map(person => person.name) == remaining
        }
      }
    }

    for admin in admins { expect can_log_in(admin.name) == not admin.is_removed }
  })
}

test "an admin who acts as they're being removed can't stay, or add anyone afterward" {
  with_server(() => {
    first = log_in("admin")
    start_with_admin("second")
    second = log_in("second")
    (first_address, second_address) = (address_of("admin", second), address_of("second", second))
    replies = simulate(only: [], () => tasks.map_index(3, i => match i {
      0 => add_person(first, "eve", "foreman")
      1 => first.delete(second_address)
      else => {
        expect second.delete(first_address).status() == 204
        second.get("/people")
      }
    }))

    expect replies[1].status() is 401 | 403
    expect second.get("/people").body == replies[2].body
    expect can_log_in("eve") == (replies[0].status() == 201) and not can_log_in("admin")
  })
}
