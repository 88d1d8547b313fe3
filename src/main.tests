// These tests run the real server on a simulated network, disk and clock.
import json
import server/scenarios { Reply, TestClient, anonymous, as_user, kill, start }

fn with_server(scene: fn()) {
  scenarios.run(main, settings: ["ADMIN_NAME=admin", "ADMIN_PASSWORD=admin password"], scene)
}

fn log_in(name: Str) -> TestClient {
  as_user(name)
    .with_login(anonymous().post("/login", "name={name}&password={name}+password", :form))
}

fn add_person(by: TestClient, name: Str, job: Str) -> Reply {
  body = json.object().put("name", name).put("password", "{name} password").put("job", job)
  by.post("/people", body.finish())
}

test "only the admin adds people, and they outlast a crash" with scenarios {
  with_server(() => {
    admin = log_in("admin")
    expect add_person(admin, "dora", "dispatcher").status() == 201
    expect add_person(admin, "dora", "crew").status() == 409
    expect add_person(admin, "pat", "pilot").status() == 400
    expect add_person(anonymous(), "eve", "foreman").status() == 401

    kill()
    start([])
    expect add_person(log_in("dora"), "eve", "foreman").status() == 403
  })
}
