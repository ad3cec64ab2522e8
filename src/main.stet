// A service that collects each host's subuid and subgid files, reports their conflicts and proposes
// fixes. NOTES.md lists what must always hold, and README.md says what checks each rule.
import cores
import settings
import system
import server/api_keys
import server/auth
import server/config
import server/http
import server/members
import server/saved_state
import ./accounts
import ./agents
import ./conflict_routes
import ./drain_routes
import ./fix_routes
import ./homes
import ./hosts
import ./policy { Policy }
import ./ranges { id_limit }
import ./state { database }

// For the routes that work through every host's files.
const whole_fleet = http.Options { time_limit: 120s, cpu: 60s, memory: 2 << 30 }

// An account or a key outlasts the session that made it. So only a session that's under ten minutes
// old may make one without its owner's password.
claim before members.add_account(_, _, _, _) inside accounts.add {
  any members.confirm_caller(_, _, _, _, grace) returned _ { grace <= 10m }
}

claim never uses members.sign_up
claim never uses members.sign_up_and_log_in
claim never uses members.sign_up_by_name
claim before api_keys.create(_, _, _, _, _, grace, _, _, _, _, _, _) { grace <= 10m }
claim never uses api_keys.add except [api_keys.create]

fn add_routes(edit router: http.Router<Text>) {
  // Every other route refuses a caller who has no session or key.
  claim before http.Router.adds(_, route, _) {
    route.entry is :credential | :staff
      or route.text == "POST /login"
      or route.text == "GET /healthz"
  }

  accounts.add_routes(edit router)
  agents.add_routes(edit router)
  homes.add_routes(edit router)
  hosts.add_routes(edit router)
  router.with(whole_fleet, group => {
    conflict_routes.add_routes(edit group)
    drain_routes.add_routes(edit group)
    fix_routes.add_routes(edit group)
  })

  router.health("/healthz", () => true)
}

fn sign_in(request: http.SignInRequest) -> auth.SignIn<Text> {
  members.identify_caller(request, database.members())
}

fn main() {
  system.private_file_modes()
  host = settings.host("HOST") else "127.0.0.1"
  port = settings.port("PORT") else 8080

  // The default is that of SUB_UID_MIN and SUB_GID_MIN in login.defs.
  first_free = settings.int("FIRST_FREE_ID", min: 0, max: id_limit - 1) else 100_000
  policy = Policy { first_free }
  http_config = http.Config {
    max_body: 65_536,
    staff_role: accounts.staff_role,
    logged_params: ["name", "user", "id"],
  }

  // Check the settings first, since opening the data may upgrade it, and that can't be undone.
  http_config.validate(host)
  with saved_state.Store = database.open(), settings.Given = settings.give(policy) {
    accounts.add_from_settings()
    cores.each(config.core_count(port), _ => {
      http.serve(
        host,
        port,
        http_config,
        sign_in,
        http.coded_errors,
        add_routes,
        store: database.upkeep(),
      )
    })
  }
}
