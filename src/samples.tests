// Terms for the tests to start from. The tests count days from 1970-01-01, as the code does.
import json
import time
import ./named_terms { NamedTerms }
import ./rights { Medium, NamedRights, Rights, Territory }
import ./terms { Airing, Days, Holdback, Leeway, Offset, Point, Start, Terms, Trigger }

pub fn spanish_in(territory: Territory, medium: Medium) -> Rights {
  Rights.of(NamedRights { territories: [territory], languages: ["es"], media: [medium] })
}

pub fn on(day: time.DayNumber) -> Start { :on(time.Date.from_day_number(day)) }

pub fn after(deal: Str, airing: Airing, days: Days) -> Start {
  :after(Trigger { deal, airing, days })
}

// 100 days of broadcast. The premiere is in the first 11, and the finale is 20 to 50 days later.
pub fn broadcast(territory: Territory, start: Start) -> Terms {
  Terms {
    buyer: "Nova",
    rights: spanish_in(territory, :broadcast),
    start,
    days: 100,
    premiere: Leeway { min_days: 0, max_days: 10 },
    finale: Leeway { min_days: 20, max_days: 50 },
  }
}

// Nobody else may stream it in that territory from the start until `days` after the finale.
pub fn holding_back(terms: Terms, territory: Territory, days: Offset) -> Terms {
  holdback = Holdback {
    rights: spanish_in(territory, :streaming),
    from: Point { event: :start },
    until: Point { event: :finale, days },
  }

  Terms { ..terms, holdbacks: [holdback] }
}

// Vix's streaming, with the same 100 days and ranges as `broadcast`.
pub fn short_streaming(territory: Territory, start: Start) -> Terms {
  Terms { ..broadcast(territory, start), buyer: "Vix", rights: spanish_in(territory, :streaming) }
}

// The body that a client would send for these terms.
pub fn body_of(terms: Terms) -> Text { json.encode(NamedTerms.of(terms)) }

// The same, for an amendment that replaces this revision.
pub fn amendment(revision: Int, terms: Terms) -> Text {
  `{"revision":` + "{revision}," + body_of(terms)[1..]
}
