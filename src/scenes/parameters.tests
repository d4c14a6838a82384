// Query parameters that the report or a write doesn't know.
import server/scenarios { anonymous }
import ../rights { NamedRights, Rights }
import ../samples { amendment, body_of, broadcast, on, short_streaming }
import ../terms { Terms }
import ./examples { new_year, nova_broadcast }
import ./office { catalog, log_in, Office, with_office }
import ./replies { refusal, unknown_name }

with scenarios

const spanish_broadcast = "language=es&medium=broadcast&from=2026-03-01&until=2027-12-31"

test "a report with a misspelled territory is refused, and not answered for the others" {
  with_office(office => {
    _ = office.sell(nova_broadcast())
    misspelled = office.availability("territory=CL&teritory=ES&{spanish_broadcast}")
    expect refusal(misspelled) == "400 unknown_name" and misspelled.text_at("field") == "teritory"

    asked = "territory=CL&territory=ES&{spanish_broadcast}"
    report = office.availability(asked)
    expect report.json_at("safe") == `[{"from":"2027-03-01","until":"2027-12-31"}]`
    expect refusal(office.availability("{asked}&ignore_reservation=true")) == "400 unknown_name"
    expect office.availability("{asked}&ignore_reservations=true").body == report.body
  })
}

// All that README.md says the report takes. Each of these changes the answer to `chilean_streaming`
// once Spain, Catalan and broadcast are each taken for a while.
const report_parameters: List<(Text, Text)> = [
  ("territory", "ES"),
  ("language", "ca"),
  ("medium", "broadcast"),
  ("from", "2028-01-01"),
  ("until", "2030-01-01"),
  ("ignore_reservations", "true"),
]

const chilean_streaming = "territory=CL&language=es&medium=streaming"

// The name with each letter left out, doubled or in capitals, and as a plural or a list.
fn misspellings(name: Str) -> List<Text> {
  var found: List<Text> = ["{name}s", "{name}[]", "{name} "]
  for at in 0..name.size {
    (head, letter, tail) = (name[..at], name[at..at + 1], name[at + 1..])
    for typed in ["", letter.repeat(2), letter.upper_ascii()] { found.push("{head}{typed}{tail}") }
  }

  found.filter(each => each != name)
}

test "each parameter of a report either changes its answer or has it refused" {
  with_office(office => {
    catalan = Rights.of(NamedRights { territories: ["CL"], languages: ["ca"], media: [:streaming] })
    _ = office.sell(short_streaming("ES", on(new_year + 100)))
    _ = office.sell(Terms { ..short_streaming("CL", on(new_year + 200)), rights: catalan })
    _ = office.sell(broadcast("CL", on(new_year + 300)))
    _ = office.reserve(short_streaming("CL", on(new_year + 400)))
    unasked = office.availability(chilean_streaming).json_at("safe")
    for (name, value) in report_parameters {
      escaped = name.bytes.map(byte => "%{Int(byte).hex(2)}").join("")
      for spelled in [name, escaped] {
        expect office.availability("{chilean_streaming}&{spelled}={value}").json_at("safe")
          != unasked
      }

      for wrong in misspellings(name) {
        reply = office.availability("{wrong.percent_encode()}={value}&{chilean_streaming}")
        expect refusal(reply) == "400 unknown_name" and reply.text_at("field") == wrong
      }
    }
  })
}

type QueryText = List<u8> where it.size <= 40

test "a report is refused for any name that it doesn't know, whatever else it's asked" (
  name: QueryText,
  value: QueryText?,
) {
  if report_parameters.any(((known, _)) => known.bytes == name) { return }
  parameter = name.percent_encode() + (value.map(each => "={each.percent_encode()}") else "")
  if parameter.is_empty() { return }
  with_office(office => {
    for rest in [chilean_streaming, "territory=UK", ""] {
      for query in ["{parameter}&{rest}", "{rest}&{parameter}"] {
        expect refusal(office.availability(query)) == "400 unknown_name"
      }
    }
  })
}

test "a trial clearing is refused, and so is any other write with a parameter it doesn't know" {
  with_office(office => {
    nova = office.reserve(nova_broadcast())
    rival = office.baran.post(office.deals, body_of(nova_broadcast())).text_at("id")
    (listed, agent) = (office.list().body, office.show(nova).text_at("agent"))
    (clear, before) = ("{office.drama}/reservations/clear", `{"before":"2026-03-02"}`)
    expect unknown_name(office.meral.post("{clear}?dry_run=true", before)) == "dry_run"
    expect unknown_name(office.meral.post("{clear}?agent={agent}", before)) == "agent"
    expect anonymous().post("{clear}?dry_run=true", before).status() == 401

    path = office.path(nova)
    for name in ["dry_run", "sold"] {
      expect unknown_name(office.meral.post("{path}/confirm?{name}=true", `{"revision":1}`)) == name
    }

    expect unknown_name(office.meral.delete("{path}?sodl=true")) == "sodl"
    expect unknown_name(office.meral.post("/dramas?x=1", `{"title":"Anne"}`)) == "x"
    expect catalog(office.meral) == ["Ezel"]
    expect office.baran.get("{office.deals}?x=1").body == listed
    expect office.baran.call("HEAD", "{office.deals}?x=1", "").status() == 200
    expect office.clear("2026-03-02") == [nova, rival]
  })
}

data Write { method: Text, path: Text, body: Text = "", takes_sold: Bool = false }

// A request to each route that isn't a GET. They all work if Meral sends them in this order.
fn Office.every_write(self) -> List<Write> {
  (terms, approval) = (nova_broadcast(), `{"revision":2}`)
  (deal, spare) = (@path(@reserve(terms)), @path(@reserve(terms)))
  _ = @reserve(terms)  // for clearing to take
  colleague = `{"name":"mert","password":"mert password","job":"agent"}`
  new_password = `{"password":"meral password","new_password":"only meral knows"}`
  [
    Write { method: "POST", path: "/login", body: `{"name":"ayla","password":"ayla password"}` },
    Write { method: "POST", path: "/staff", body: colleague },
    Write { method: "DELETE", path: "/staff/{@meral.get("/staff").text_at("staff.1.id")}" },
    Write { method: "POST", path: "/dramas", body: `{"title":"Anne"}` },
    Write { method: "POST", path: @deals, body: body_of(terms) },
    Write { method: "PUT", path: deal, body: amendment(1, terms), takes_sold: true },
    Write { method: "DELETE", path: spare, takes_sold: true },
    Write { method: "POST", path: "{deal}/secure", body: approval },
    Write { method: "POST", path: "{deal}/confirm", body: approval },
    Write { method: "PUT", path: "{deal}/airings/premiere", body: `{"date":"2026-03-10"}` },
    Write { method: "DELETE", path: "{deal}/airings/premiere" },
    Write { method: "POST", path: "{@drama}/reservations/clear", body: `{"before":"2026-03-02"}` },
    Write { method: "POST", path: "/logout" },
    Write { method: "POST", path: "/password", body: new_password },
  ]
}

fn Office.expect_writes_to_refuse(self, name: [u8], value: [u8]?) {
  parameter = name.percent_encode() + (value.map(each => "={each.percent_encode()}") else "")
  if parameter.is_empty() { return }
  for write in @every_write() {
    Write { method, path, body, takes_sold } = write
    meral = log_in("meral")
    if not (takes_sold and name == "sold") {
      was = ["/staff", "/dramas", @deals].map(list => meral.get(list).body)
      for query in [parameter, if takes_sold { "sold=true&{parameter}" } else { "&{parameter}" }] {
        for sent in [body, "not json"] {
          expect unknown_name(meral.call(method, "{path}?{query}", sent)) == name.utf8_lossy()
        }
      }

      stranger = anonymous().call(method, "{path}?{parameter}", body)
      expect stranger.status() == if path == "/login" { 400 } else { 401 }
      expect ["/staff", "/dramas", @deals].map(list => meral.get(list).body) == was
    }

    expect meral.call(method, path, body).status() is 200 | 201 | 204
  }
}

test "a write with any name that it doesn't know is refused, and changes nothing" (
  name: QueryText,
  value: QueryText?,
) {
  with_office(office => office.expect_writes_to_refuse(name, value))
}

test "a write doesn't know another route's parameter, a field of its own body, or an empty name" {
  name = each("sold", "Sold", "force", "revision", "before", "password", "limit", "")
  with_office(office => office.expect_writes_to_refuse(name.bytes, "true".bytes))
}

test "a caller who may not use a route is told that, and not about an unknown parameter" {
  with_office(office => {
    nova = office.reserve(nova_broadcast())
    listed = office.list().body
    for (path, body) in [
      ("{office.path(nova)}/confirm?x=1", `{"revision":1}`),
      ("{office.drama}/reservations/clear?x=1", `{"before":"2026-03-02"}`),
      ("/dramas?x=1", `{"title":"Anne"}`),
    ] {
      expect refusal(office.baran.post(path, body)) == "403 forbidden"
      expect unknown_name(office.meral.post(path, body)) == "x"
      expect anonymous().post(path, body).status() == 401
    }

    // An agent may use these routes, though not on a colleague's deal.
    expect unknown_name(office.baran.post("{office.deals}?x=1", body_of(nova_broadcast()))) == "x"
    expect unknown_name(office.baran.delete("{office.path(nova)}?x=1")) == "x"
    expect office.list().body == listed and catalog(office.meral) == ["Ezel"]
  })
}
