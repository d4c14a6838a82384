// The report of what's safe to sell.
import json
import server/scenarios { wait }
import ../samples { broadcast, holding_back, on, short_streaming }
import ../terms { Point }
import ./examples { new_year, nova_broadcast, nova_holding_back_until, vix_streaming_after }
import ./office { spanish_streaming, streaming_since_march, with_office }
import ./replies { overdue_in }

with scenarios

test "the report shows what's safe for the next ten years, and what's in the way" {
  with_office(office => {
    nova = office.sell(holding_back(broadcast("ES", on(new_year)), "ES", 90))
    vix = office.reserve(short_streaming("ES", on(new_year + 365)))
    shown = office.availability(spanish_streaming)
    expect shown.json_at("safe")
      == `[{"from":"2027-06-01","until":"2027-12-31"},{"from":"2028-04-10","until":"2037-03-01"}]`
    expect shown.text_at("obstacles.0.deal") == nova
      and shown.text_at("obstacles.0.kind") == "holdback"
    expect shown.text_at("obstacles.1.deal") == vix
      and shown.text_at("obstacles.1.status") == "reserved"
    expect office.availability("{spanish_streaming}&ignore_reservations=true").json_at("safe")
      == `[{"from":"2027-06-01","until":"2037-03-01"}]`
  })
}

test "a day is safe only if it's free in every territory that was asked about" {
  with_office(office => {
    _ = office.sell(short_streaming("ES", on(new_year)))
    _ = office.sell(short_streaming("CL", on(new_year + 101)))
    shown = office.availability("{spanish_streaming}&territory=CL&from=2027-01-01&until=2027-05-01")
    expect shown.json_at("safe") == `[{"from":"2027-04-11","until":"2027-04-11"}]`
  })
}

test "the report warns of an airing whose range has passed with nothing recorded" {
  with_office(office => {
    id = office.sell(broadcast("CL", on(new_year)))
    _ = office.reserve(broadcast("MX", on(new_year)))
    expect office.availability(spanish_streaming).json_at("overdue")
      == `[{"deal":"` + id + `","airing":"premiere","due":"2027-01-11"}]`

    expect office.record(id, "premiere", "2027-01-10").status() == 200  // The finale is due today.
    expect office.availability(spanish_streaming).int_at("overdue.size") == 0
    wait(24h)
    expect office.availability(spanish_streaming).text_at("overdue.0.airing") == "finale"
  })
}

test "a question that makes no sense is refused, and not answered with safe" {
  with_office(office => {
    for query in [
      "territory=UK&language=en&medium=streaming",
      "territories=ES&language=es&medium=streaming",
      "territory=&language=es&medium=streaming",
      "territory=ES&language=es",
      "territory=ES&language=es&medium=streaming&from=2028-01-02&until=2028-01-01",
      "territory=ES&language=es&medium=streaming&from=9999-01-01",
    ] {
      expect office.availability(query).status() == 400
    }
  })
}

fn trigger_json(deal: Str, airing: Str, days: Int) -> Text {
  json.object().put("deal", deal).put("airing", airing).put("days", days).finish()
}

test "the report gives the start that waits out a holdback, and none for an exclusive period" {
  with_office(office => {
    nova = office.sell(nova_broadcast())
    report = office.availability(streaming_since_march)
    expect report.text_at("safe.0.from") == "2026-12-07" and report.int_at("obstacles.size") == 1
    expect report.json_at("obstacles.0.after") == trigger_json(nova, "finale", 91)

    _ = office.reserve(vix_streaming_after(nova))
    expect not office.availability(streaming_since_march).json_at("obstacles.1").contains("after")
  })
}

test "the report gives the least delay that's allowed, if the holdback ends by an airing" {
  (until, least): (Point, Int?) = each(
    (Point { event: :finale, days: -14 }, some(0)),
    (Point { event: :finale, days: -1 }, some(0)),
    (Point { event: :premiere }, some(1)),
    (Point { event: :finale, days: 36_524 }, some(36_525)),
    (Point { event: :finale, days: 36_525 }, none),
    (Point { event: :start, days: 200 }, none),
    (Point { event: :end }, none),
  )

  with_office(office => {
    id = office.reserve(nova_holding_back_until(until))
    report = office.availability(streaming_since_march)
    if least is some(days) {
      expect report.json_at("obstacles.0.after") == trigger_json(id, until.event.name, days)
    } else {
      expect not report.json_at("obstacles.0").contains("after")
    }
  })
}

test "only a deal's first missing airing is overdue" {
  with_office(office => {
    nova = office.sell(nova_broadcast())
    expect overdue_in(office.availability(spanish_streaming)) == ["premiere 2026-03-31"]
    expect office.record(nova, "premiere", "2026-03-10").status() == 200
    expect overdue_in(office.availability(spanish_streaming)) == ["finale 2026-08-17"]
  })
}

test "a holdback that turns out to end before it begins holds nothing back" {
  with_office(office => {
    var terms = nova_holding_back_until(Point { event: :finale, days: 30 })
    terms.holdbacks[0].from.days = 200
    nova = office.sell(terms)
    expect office.show(nova).json_at("widest_holdbacks")
      == `[{"from":"2026-09-17","until":"2026-10-07"}]`

    expect office.record(nova, "premiere", "2026-03-10").status() == 200
    expect office.record(nova, "finale", "2026-07-15").status() == 200
    expect office.show(nova).json_at("widest_holdbacks")
      == `[{"from":"2026-09-17","until":"2026-08-14"}]`
    report = office.availability(streaming_since_march)
    expect report.json_at("obstacles") == "[]"
    expect report.json_at("safe") == "[{report.json_at("period")}]"
  })
}
