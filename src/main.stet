// A service that turns a port's outbound train lists into checked shunting moves. NOTES.md lists
// the rules that must always hold, and README.md says what checks each.

import cores
import settings
import system
import server/auth
import server/config
import server/http
import server/members
import server/saved_state
import ./access
import ./accounts
import ./plan_routes
import ./register_routes
import ./state { database }
import ./train_routes
import ./yard_routes

// For a request that lists wagons or tracks. The largest yard takes about 400 KB to write down.
const max_list_body = 2_000_000

// A request gets 250 ms by default. Planning the largest day takes seconds, and what replays or
// updates such a plan comes near that default: a departure that changes 100,000 problems takes 0.18
// s.
const max_plan_cpu = 30s

fn add_routes(edit router: http.Router<Text>) {
  accounts.add_routes(edit router)
  router.with(http.Options { max_body: max_list_body }, group => {
    yard_routes.add_routes(edit group)
    train_routes.add_routes(edit group)
  })

  router.with(http.Options { max_body: max_list_body, cpu: max_plan_cpu }, group => {
    register_routes.add_routes(edit group)
    plan_routes.add_new_plan_route(edit group)
  })

  router.with(
    http.Options { cpu: max_plan_cpu },
    group => plan_routes.add_kept_plan_routes(edit group),
  )
  router.health("/healthz", () => true)
}

fn sign_in(request: http.SignInRequest) -> auth.SignIn<Text> {
  members.identify_caller(request, database.members())
}

fn main() {
  system.private_file_modes()  // so that this machine's other users can't read what it saves
  host = settings.host("HOST") else "127.0.0.1"
  port = settings.port("PORT") else 8080
  http_config = http.Config {
    max_body: 65_536,
    staff_role: access.admin_role,
    logged_params: ["id"],
  }

  // Check the settings first, since opening the data may upgrade it, and that can't be undone.
  http_config.validate(host)
  with saved_state.Store = database.open() {
    accounts.add_admin_from_settings()
    cores.each(config.core_count(port), _ => {
      http.serve(
        host,
        port,
        http_config,
        sign_in,
        http.coded_errors,
        add_routes,
        store: database.upkeep(),
      )
    })
  }
}
