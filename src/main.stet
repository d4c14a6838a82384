// Books exclusive showing periods for television dramas. NOTES.md lists what must always hold, and
// README.md says what makes sure of each rule.

import cores
import settings
import system
import server/auth
import server/config
import server/http
import server/members
import server/saved_state
import ./access { manager_role }
import ./accounts
import ./airings
import ./deals
import ./dramas
import ./queries { StrictWrites }
import ./report
import ./state { database }

fn add_routes(edit router: http.Router<Text>) {
  // Nobody outside the staff can do anything but log in, and ask whether the server is up.
  claim before http.Router.adds(_, route, _) {
    route.entry is :credential | :staff
      or route.text == "POST /login"
      or route.text == "GET /healthz"
  }

  accounts.add_routes(edit router)
  dramas.add_routes(edit router)
  report.add_routes(edit router)
  router.health("/healthz", () => true)

  // A change to a full drama can take seconds, and the store stops one after a second unless its
  // route has a time limit of its own.
  router.with(http.Options { time_limit: 30s }, group => {
    deals.add_routes(edit group)
    airings.add_routes(edit group)
  })
}

fn sign_in(request: http.SignInRequest) -> auth.SignIn<Text> {
  members.identify_caller(request, database.members())
}

fn main() {
  system.private_file_modes()  // so that this machine's other users can't read what it saves
  host = settings.host("HOST") else "127.0.0.1"
  port = settings.port("PORT") else 8080
  http_config = http.Config { max_body: 65_536, staff_role: manager_role }

  // Check the settings first, since opening the data may upgrade it, and that can't be undone.
  http_config.validate(host)
  with saved_state.Store = database.open() {
    accounts.add_head_manager_from_env()
    cores.each(config.core_count(port), _ => {
      http.serve(
        host,
        port,
        http_config,
        sign_in,
        http.coded_errors,
        add_routes,
        store: database.upkeep(),
        order: StrictWrites { known: deals.write_parameters },
      )
    })
  }
}
