// These tests run the real server on a simulated network, disk and clock, which starts on
// 2027-03-01.
import tasks
import server/access_test { Customer }
import server/request_search
import server/rules
import server/scenarios { anonymous, kill, run_command, start }
import server/store
import ./rights { NamedRights, Rights }
import ./samples { after, amendment, body_of, broadcast, holding_back, on, short_streaming }
import ./scenes/examples { mega_broadcast, new_year, nova_broadcast }
import ./scenes/office {
  add_colleague, catalog, clear_as, hire, log_in, new_drama_path, Office, spanish_streaming,
  with_office,
}
import ./scenes/replies { range_at, refusal, unknown_name }
import ./state { Drama }
import ./terms { Event, Holdback, Point, Terms }

with scenarios

pub fn with_server(scene: fn()) {
  scenarios.run(main, settings: ["MANAGER_NAME=meral", "MANAGER_PASSWORD=meral password"], scene)
}

pub fn crash_and_restart() {
  kill()
  start([])
}

const spanish_broadcast = "language=es&medium=broadcast&from=2026-03-01&until=2027-12-31"

test "a report with a misspelled territory is refused, and not answered for the others" {
  with_office(office => {
    _ = office.sell(nova_broadcast())
    misspelled = office.availability("territory=CL&teritory=ES&{spanish_broadcast}")
    expect refusal(misspelled) == "400 unknown_name" and misspelled.text_at("field") == "teritory"

    asked = "territory=CL&territory=ES&{spanish_broadcast}"
    report = office.availability(asked)
    expect report.json_at("safe") == `[{"from":"2027-03-01","until":"2027-12-31"}]`
    expect refusal(office.availability("{asked}&ignore_reservation=true")) == "400 unknown_name"
    expect office.availability("{asked}&ignore_reservations=true").body == report.body
  })
}

// All that README.md says the report takes. Each of these changes the answer to `chilean_streaming`
// once Spain, Catalan and broadcast are each taken for a while.
const report_parameters: List<(Text, Text)> = [
  ("territory", "ES"),
  ("language", "ca"),
  ("medium", "broadcast"),
  ("from", "2028-01-01"),
  ("until", "2030-01-01"),
  ("ignore_reservations", "true"),
]

const chilean_streaming = "territory=CL&language=es&medium=streaming"

// The name with each letter left out, doubled or in capitals, and as a plural or a list.
fn misspellings(name: Str) -> List<Text> {
  var found: List<Text> = ["{name}s", "{name}[]", "{name} "]
  for at in 0..name.size {
    (head, letter, tail) = (name[..at], name[at..at + 1], name[at + 1..])
    for typed in ["", letter.repeat(2), letter.upper_ascii()] { found.push("{head}{typed}{tail}") }
  }

  found.filter(each => each != name)
}

test "each parameter of a report either changes its answer or has it refused" {
  with_office(office => {
    catalan = Rights.of(NamedRights { territories: ["CL"], languages: ["ca"], media: [:streaming] })
    _ = office.sell(short_streaming("ES", on(new_year + 100)))
    _ = office.sell(Terms { ..short_streaming("CL", on(new_year + 200)), rights: catalan })
    _ = office.sell(broadcast("CL", on(new_year + 300)))
    _ = office.reserve(short_streaming("CL", on(new_year + 400)))
    unasked = office.availability(chilean_streaming).json_at("safe")
    for (name, value) in report_parameters {
      escaped = name.bytes.map(byte => "%{Int(byte).hex(2)}").join("")
      for spelled in [name, escaped] {
        expect office.availability("{chilean_streaming}&{spelled}={value}").json_at("safe")
          != unasked
      }

      for wrong in misspellings(name) {
        reply = office.availability("{wrong.percent_encode()}={value}&{chilean_streaming}")
        expect refusal(reply) == "400 unknown_name" and reply.text_at("field") == wrong
      }
    }
  })
}

type QueryText = List<u8> where it.size <= 40

test "a report is refused for any name that it doesn't know, whatever else it's asked" (
  name: QueryText,
  value: QueryText?,
) {
  if report_parameters.any(((known, _)) => known.bytes == name) { return }
  parameter = name.percent_encode() + (value.map(each => "={each.percent_encode()}") else "")
  if parameter.is_empty() { return }
  with_office(office => {
    for rest in [chilean_streaming, "territory=UK", ""] {
      for query in ["{parameter}&{rest}", "{rest}&{parameter}"] {
        expect refusal(office.availability(query)) == "400 unknown_name"
      }
    }
  })
}

test "whatever fails, clearing is saved whole or not at all, and a retry gets the whole list" {
  with_office(office => {
    nova = office.reserve(nova_broadcast())
    _ = office.reserve(mega_broadcast(nova))
    listed = office.list().json_at("deals")
    manager = office.meral.with_header("idempotency-key", "clear")
    reply = simulate(() => clear_as(manager, office.drama, "2026-10-08"))

    left = office.list().json_at("deals")
    expect left == "[]" or left == listed and reply.end is not :status(200)
    expect clear_as(manager, office.drama, "2026-10-08").json_at("canceled") == listed
  })
}

// This runs many times, each with a different fault inside `simulate`: a crash, a power loss, a
// full disk or a failed sync.
test "whatever fails, what was acknowledged is kept and a retry doesn't reserve twice" {
  with_office(office => {
    spain = office.sell(broadcast("ES", on(new_year)))
    chile = office.reserve(broadcast("CL", after(spain, :premiere, 0)))
    agent = office.ayla.with_header("idempotency-key", "mexico")
    mexico = body_of(broadcast("MX", on(new_year)))
    replies = simulate(() => tasks.map_index(3, i => match i {
      0 => office.record(spain, "premiere", "2027-01-05")
      1 => office.confirm(chile)
      else => agent.post(office.deals, mexico)
    }))

    // An airing and the dates that follow from it are saved together, or not at all.
    expect range_at(office.show(chile), "start") == range_at(office.show(spain), "premiere")
    if replies[0].end is :status(200) {
      expect range_at(office.show(chile), "start") == "2027-01-05 to 2027-01-05"
    }

    if replies[1].end is :status(200) { expect office.show(chile).text_at("status") == "confirmed" }
    if replies[2].end is :status(201) {
      expect office.show(replies[2].text_at("id")).status() == 200
    }

    expect agent.post(office.deals, mexico).status() == 201
    expect office.list().int_at("deals.size") == 3
  })
}

test "whatever fails, an amendment, a cancellation and a dispute are kept once acknowledged" {
  with_office(office => {
    spain = office.sell(broadcast("ES", on(new_year)))
    chile = office.sell(broadcast("CL", after(spain, :premiere, 0)))
    _ = office.sell(broadcast("CL", on(new_year + 110)))
    mexico = office.reserve(broadcast("MX", on(new_year)))
    peru = office.reserve(broadcast("PE", on(new_year)))
    replies = simulate(() => tasks.map_index(3, i => match i {
      0 => office.force(spain, "premiere", "2027-01-12")
      1 => office.ayla.put(office.path(mexico), amendment(1, broadcast("MX", on(new_year + 1))))
      else => office.ayla.delete(office.path(peru))
    }))

    // An airing and the dispute that it causes are saved together, or not at all.
    has_aired = office.show(spain).json_at("dates.premiere.aired") == "true"
    expect office.show(chile).text_at("status") == if has_aired { "disputed" } else { "confirmed" }
    if replies[0].end is :status(200) { expect has_aired }
    if replies[1].end is :status(200) { expect office.show(mexico).int_at("revision") == 2 }
    if replies[2].end is :status(204) { expect office.show(peru).status() == 404 }
  })
}

// Hires staff and makes a drama's deals, so that each route gets a request that works. The next two
// tests vary those requests.
fn use_every_route(name: Str) -> Customer {
  meral = log_in("meral")
  (manager, agent) = (hire(meral, "{name}-manager", "manager"), hire(meral, name, "agent"))
  spare = add_colleague(manager, "{name}-spare", "agent").text_at("id")
  dismissed = log_in("{name}-spare")
  expect manager.delete("/staff/{spare}").status() == 204

  drama = new_drama_path(manager, name)
  office = Office { meral: manager, ayla: agent, baran: agent, drama, deals: "{drama}/deals" }
  spain =
    office.sell(holding_back(Terms { ..broadcast("ES", on(new_year)), buyer: name }, "ES", 90))
  andes =
    Rights.of(NamedRights { territories: ["CL", "PE"], languages: ["es", "qu"], media: [:pay_tv] })

  holdbacks = Event.all.map(event => Holdback {
    rights: andes,
    from: Point { event },
    until: Point { event },
  })

  chile = Terms { ..broadcast("CL", after(spain, :finale, 0)), rights: andes, holdbacks }
  (kept, dropped) = (office.reserve(chile), office.reserve(chile))
  for i, terms in [Terms { ..chile, start: on(new_year) }, chile] {
    expect agent.put(office.path(kept), amendment(i + 1, terms)).status() == 200
  }

  expect agent.delete(office.path(dropped)).status() == 204
  _ = office.sell_secured(short_streaming("ES", after(spain, :finale, 91)))
  expect office.record(spain, "premiere", "2027-01-05").status() == 200
  expect office.record(spain, "finale", "2027-02-05").status() == 200
  expect office.withdraw(spain, "finale").status() == 200
  expect office.availability(spanish_streaming).status() == 200
  stale = office.reserve(nova_broadcast())
  expect office.clear("2026-03-02") == [stale]

  expect log_in(name).post("/logout", "").status() == 204

  Customer {
    people: [manager, agent],
    refused: [
      (dismissed, "/dramas/*"),
      (agent, "POST /dramas"),
      (agent, "POST DELETE /staff/*"),
      (agent, "POST /dramas/:drama/deals/:id/confirm"),
      (agent, "POST /dramas/:drama/deals/:id/secure"),
      (agent, "POST /dramas/:drama/reservations/clear"),
      (agent, "PUT DELETE /dramas/:drama/deals/:id/airings/:airing"),
    ],
  }
}

// All of the staff work for one distributor, so they share everything with each other.
test "strangers see nothing, and agents can't use the managers' routes" {
  set_time_limit(5m)
  access_test.run(with_server, use_every_route, [:shared("/*")])
}

test "no sequence of requests breaks a rule or causes a panic" (seed: request_search.Seed) {
  set_time_limit(120s)
  request_search.run(with_server, seed, use_every_route)
}

// The store as it was in a release that had no index of titles, and no rule about them.
type EarlierState { dramas: store.Table<Text, Drama> = store.Table() }

EarlierState is store.Tables

EarlierState is saved_state.Stored {
  keeps_members = true
  fn rules(_before: EarlierState, _after: EarlierState, edit _tx: saved_state.Tx) {}
}

// Saves what that release could: one title twice, and head managers who all have role 2.
fn save_as_earlier_release() {
  earlier = saved_state.Database<EarlierState>.new()
  with saved_state.Store = earlier.open() {
    members.add_admin_from_env("MANAGER_NAME", "MANAGER_PASSWORD", earlier, role: 2)
    earlier.change(rules.no_caller(), (state, _) => {
      for id in ["first", "second"] { state.dramas.put(id, Drama { title: "Kara Sevda" }) }
    })
  }
}

fn either_release() -> u8 {
  if Env.get("RELEASE") != "earlier" { return main() }
  save_as_earlier_release() catch _ { return 1 }
  0
}

// Starts the server, as meral, on the data that the earlier release saved.
pub fn with_earlier_data(scene: fn()) {
  scenarios.run(either_release, autostart: false, () => {
    for name in ["meral", "defne"] {
      variables = "RELEASE=earlier MANAGER_NAME={name} MANAGER_PASSWORD='{name} password'"
      expect run_command(variables).exit_code == 0
    }

    start_as("meral")
    scene()
  })
}

test "a trial clearing is refused, and so is any other write with a parameter it doesn't know" {
  with_office(office => {
    nova = office.reserve(nova_broadcast())
    rival = office.baran.post(office.deals, body_of(nova_broadcast())).text_at("id")
    (listed, agent) = (office.list().body, office.show(nova).text_at("agent"))
    (clear, before) = ("{office.drama}/reservations/clear", `{"before":"2026-03-02"}`)
    expect unknown_name(office.meral.post("{clear}?dry_run=true", before)) == "dry_run"
    expect unknown_name(office.meral.post("{clear}?agent={agent}", before)) == "agent"
    expect anonymous().post("{clear}?dry_run=true", before).status() == 401

    path = office.path(nova)
    for name in ["dry_run", "sold"] {
      expect unknown_name(office.meral.post("{path}/confirm?{name}=true", `{"revision":1}`)) == name
    }

    expect unknown_name(office.meral.delete("{path}?sodl=true")) == "sodl"
    expect unknown_name(office.meral.post("/dramas?x=1", `{"title":"Anne"}`)) == "x"
    expect catalog(office.meral) == ["Ezel"]
    expect office.baran.get("{office.deals}?x=1").body == listed
    expect office.baran.call("HEAD", "{office.deals}?x=1", "").status() == 200
    expect office.clear("2026-03-02") == [nova, rival]
  })
}

data Write { method: Text, path: Text, body: Text = "", takes_sold: Bool = false }

// A request to each route that isn't a GET. They all work if Meral sends them in this order.
fn Office.every_write(self) -> List<Write> {
  (terms, approval) = (nova_broadcast(), `{"revision":2}`)
  (deal, spare) = (@path(@reserve(terms)), @path(@reserve(terms)))
  _ = @reserve(terms)  // for clearing to take
  colleague = `{"name":"mert","password":"mert password","job":"agent"}`
  new_password = `{"password":"meral password","new_password":"only meral knows"}`
  [
    Write { method: "POST", path: "/login", body: `{"name":"ayla","password":"ayla password"}` },
    Write { method: "POST", path: "/staff", body: colleague },
    Write { method: "DELETE", path: "/staff/{@meral.get("/staff").text_at("staff.1.id")}" },
    Write { method: "POST", path: "/dramas", body: `{"title":"Anne"}` },
    Write { method: "POST", path: @deals, body: body_of(terms) },
    Write { method: "PUT", path: deal, body: amendment(1, terms), takes_sold: true },
    Write { method: "DELETE", path: spare, takes_sold: true },
    Write { method: "POST", path: "{deal}/secure", body: approval },
    Write { method: "POST", path: "{deal}/confirm", body: approval },
    Write { method: "PUT", path: "{deal}/airings/premiere", body: `{"date":"2026-03-10"}` },
    Write { method: "DELETE", path: "{deal}/airings/premiere" },
    Write { method: "POST", path: "{@drama}/reservations/clear", body: `{"before":"2026-03-02"}` },
    Write { method: "POST", path: "/logout" },
    Write { method: "POST", path: "/password", body: new_password },
  ]
}

fn Office.expect_writes_to_refuse(self, name: [u8], value: [u8]?) {
  parameter = name.percent_encode() + (value.map(each => "={each.percent_encode()}") else "")
  if parameter.is_empty() { return }
  for write in @every_write() {
    Write { method, path, body, takes_sold } = write
    meral = log_in("meral")
    if not (takes_sold and name == "sold") {
      was = ["/staff", "/dramas", @deals].map(list => meral.get(list).body)
      for query in [parameter, if takes_sold { "sold=true&{parameter}" } else { "&{parameter}" }] {
        for sent in [body, "not json"] {
          expect unknown_name(meral.call(method, "{path}?{query}", sent)) == name.utf8_lossy()
        }
      }

      stranger = anonymous().call(method, "{path}?{parameter}", body)
      expect stranger.status() == if path == "/login" { 400 } else { 401 }
      expect ["/staff", "/dramas", @deals].map(list => meral.get(list).body) == was
    }

    expect meral.call(method, path, body).status() is 200 | 201 | 204
  }
}

test "a write with any name that it doesn't know is refused, and changes nothing" (
  name: QueryText,
  value: QueryText?,
) {
  with_office(office => office.expect_writes_to_refuse(name, value))
}

test "a write doesn't know another route's parameter, a field of its own body, or an empty name" {
  name = each("sold", "Sold", "force", "revision", "before", "password", "limit", "")
  with_office(office => office.expect_writes_to_refuse(name.bytes, "true".bytes))
}

pub fn start_as(name: Str) {
  start(["MANAGER_NAME={name}", "MANAGER_PASSWORD={name} password"])
}
