import ./samples { body_of, broadcast, holding_back, on, spanish_in }
import ./terms { Event, Offset }

fn is_accepted(body: Str) -> Bool {
  _ = json.decode<NamedTerms>(body).to_terms() catch _ { return false }
  true
}

test "terms are refused if the finale could fall after the period, or a range is backward" {
  sent = body_of(broadcast("ES", on(0)))
  expect is_accepted(sent.replace(`"days":100`, `"days":61`))
  expect not is_accepted(sent.replace(`"days":100`, `"days":60`))
  expect not is_accepted(sent.replace(`"min_days":20`, `"min_days":51`))
}

test "a holdback that would always end before it begins is refused" {
  sent = body_of(holding_back(broadcast("ES", on(0)), "ES", -60))
  expect is_accepted(sent)
  expect not is_accepted(sent.replace("-60", "-61"))
}

// The premiere is 0 to 10 days after the start, and the finale is 20 to 50 days after that.
fn held_back(from: Event, from_days: Offset, until: Event) -> Terms {
  holdback = Holdback {
    rights: spanish_in("ES", :streaming),
    from: Point { event: from, days: from_days },
    until: Point { event: until },
  }

  Terms { ..broadcast("ES", on(0)), holdbacks: [holdback] }
}

test "both ends of a holdback are counted from the same airings" {
  (from, until, most_days) = each(
    (Event.finale, Event.finale, 0),
    (:premiere, :premiere, 0),
    (:premiere, :finale, 50),
    (:finale, :premiere, -20),
    (:finale, :end, 79),
    (:end, :finale, -39),
  )

  days = Offset(most_days + each(0, 1, 30))
  expect is_accepted(body_of(held_back(from, days, until))) == (days == most_days)
}

test "a backward holdback that an earlier release saved can still be shown" {
  expect NamedTerms.of(held_back(:finale, 30, :finale)).holdbacks is some([shown])
    and shown.from.days == 30
}

test "terms are shown as they were sent" {
  sent = `{"buyer":"Nova","rights":{"territories":["ES"],"languages":["es"],"media":["broadcast"]},`
    + `"start":{"after":{"deal":"a","airing":"finale","days":7}},"days":100,`
    + `"premiere":{"min_days":1,"max_days":10},"finale":{"min_days":20,"max_days":50},`
    + `"holdbacks":[{"rights":{"territories":["PT"],"languages":["all"],"media":["streaming"]},`
    + `"from":{"event":"start","days":-30},"until":{"event":"finale","days":90}}]}`

  expect body_of(json.decode<NamedTerms>(sent).to_terms()) == sent
}
