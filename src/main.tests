// Starts the real server on a simulated network, disk and clock, which begins on 2027-03-01. The
// tests here cover every route at once, and scenes/ has a file of tests for each subject.
import server/access_test { Customer }
import server/request_search
import server/rules
import server/scenarios { kill, run_command, start }
import server/store
import ./rights { NamedRights, Rights }
import ./samples { after, amendment, broadcast, holding_back, on, short_streaming }
import ./scenes/examples { new_year, nova_broadcast }
import ./scenes/office { add_colleague, hire, log_in, new_drama_path, Office, spanish_streaming }
import ./state { Drama }
import ./terms { Event, Holdback, Point, Terms }

with scenarios

pub fn with_server(scene: fn()) {
  scenarios.run(main, settings: ["MANAGER_NAME=meral", "MANAGER_PASSWORD=meral password"], scene)
}

pub fn crash_and_restart() {
  kill()
  start([])
}

pub fn start_as(name: Str) {
  start(["MANAGER_NAME={name}", "MANAGER_PASSWORD={name} password"])
}

// The store as it was in a release that had no index of titles, and no rule about them.
type EarlierState { dramas: store.Table<Text, Drama> = store.Table() }

EarlierState is store.Tables

EarlierState is saved_state.Stored {
  keeps_members = true
  fn rules(_before: EarlierState, _after: EarlierState, edit _tx: saved_state.Tx) {}
}

// Saves what that release could: one title twice, and head managers who all have role 2.
fn save_as_earlier_release() {
  earlier = saved_state.Database<EarlierState>.new()
  with saved_state.Store = earlier.open() {
    members.add_admin_from_env("MANAGER_NAME", "MANAGER_PASSWORD", earlier, role: 2)
    earlier.change(rules.no_caller(), (state, _) => {
      for id in ["first", "second"] { state.dramas.put(id, Drama { title: "Kara Sevda" }) }
    })
  }
}

fn either_release() -> u8 {
  if Env.get("RELEASE") != "earlier" { return main() }
  save_as_earlier_release() catch _ { return 1 }
  0
}

// Starts the server, as meral, on the data that the earlier release saved.
pub fn with_earlier_data(scene: fn()) {
  scenarios.run(either_release, autostart: false, () => {
    for name in ["meral", "defne"] {
      variables = "RELEASE=earlier MANAGER_NAME={name} MANAGER_PASSWORD='{name} password'"
      expect run_command(variables).exit_code == 0
    }

    start_as("meral")
    scene()
  })
}

// Hires staff and makes a drama's deals, so that each route gets a request that works. The next two
// tests vary those requests.
fn use_every_route(name: Str) -> Customer {
  meral = log_in("meral")
  (manager, agent) = (hire(meral, "{name}-manager", "manager"), hire(meral, name, "agent"))
  spare = add_colleague(manager, "{name}-spare", "agent").text_at("id")
  dismissed = log_in("{name}-spare")
  expect manager.delete("/staff/{spare}").status() == 204

  drama = new_drama_path(manager, name)
  office = Office { meral: manager, ayla: agent, baran: agent, drama, deals: "{drama}/deals" }
  spain =
    office.sell(holding_back(Terms { ..broadcast("ES", on(new_year)), buyer: name }, "ES", 90))
  andes =
    Rights.of(NamedRights { territories: ["CL", "PE"], languages: ["es", "qu"], media: [:pay_tv] })

  holdbacks = Event.all.map(event => Holdback {
    rights: andes,
    from: Point { event },
    until: Point { event },
  })

  chile = Terms { ..broadcast("CL", after(spain, :finale, 0)), rights: andes, holdbacks }
  (kept, dropped) = (office.reserve(chile), office.reserve(chile))
  for i, terms in [Terms { ..chile, start: on(new_year) }, chile] {
    expect agent.put(office.path(kept), amendment(i + 1, terms)).status() == 200
  }

  expect agent.delete(office.path(dropped)).status() == 204
  _ = office.sell_secured(short_streaming("ES", after(spain, :finale, 91)))
  expect office.record(spain, "premiere", "2027-01-05").status() == 200
  expect office.record(spain, "finale", "2027-02-05").status() == 200
  expect office.withdraw(spain, "finale").status() == 200
  expect office.availability(spanish_streaming).status() == 200
  stale = office.reserve(nova_broadcast())
  expect office.clear("2026-03-02") == [stale]

  expect log_in(name).post("/logout", "").status() == 204

  Customer {
    people: [manager, agent],
    refused: [
      (dismissed, "/dramas/*"),
      (agent, "POST /dramas"),
      (agent, "POST DELETE /staff/*"),
      (agent, "POST /dramas/:drama/deals/:id/confirm"),
      (agent, "POST /dramas/:drama/deals/:id/secure"),
      (agent, "POST /dramas/:drama/reservations/clear"),
      (agent, "PUT DELETE /dramas/:drama/deals/:id/airings/:airing"),
    ],
  }
}

// All of the staff work for one distributor, so they share everything with each other.
test "strangers see nothing, and agents can't use the managers' routes" {
  set_time_limit(5m)
  access_test.run(with_server, use_every_route, [:shared("/*")])
}

test "no sequence of requests breaks a rule or causes a panic" (seed: request_search.Seed) {
  set_time_limit(120s)
  request_search.run(with_server, seed, use_every_route)
}
