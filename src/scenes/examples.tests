// The deals in README.md's example, and others that meet them. src/samples.tests has shorter ones.
import time
import ../rights { Medium, NamedRights, Rights, Territory }
import ../samples { after, broadcast, on, spanish_in }
import ../terms { Days, Holdback, Leeway, Name, Point, Terms }

pub const new_year = 20_819  // 2027-01-01

pub const first_of_march = 20_513  // 2026-03-01

pub const after_the_holdback = 20_794  // 2026-12-07

pub const after_vix_streaming = 21_159  // 2027-12-07

// Nova's deal from README.md. It holds back streaming in these territories, until 2026-12-06 at the
// latest.
pub fn nova_broadcast(held_back: [Territory] = ["ES"]) -> Terms {
  holdbacks = held_back.map(territory => Holdback {
    rights: Rights.of(NamedRights {
      territories: [territory],
      languages: ["all"],
      media: [:streaming],
    }),
    from: Point { event: :start },
    until: Point { event: :finale, days: 90 },
  })

  Terms {
    ..broadcast("ES", on(first_of_march)),
    days: 365,
    premiere: Leeway { min_days: 0, max_days: 30 },
    finale: Leeway { min_days: 100, max_days: 160 },
    holdbacks,
  }
}

pub fn nova_broadcast_from(first_day: time.DayNumber) -> Terms {
  Terms { ..nova_broadcast(), start: on(first_day) }
}

pub fn nova_holding_back_until(until: Point) -> Terms {
  var terms = nova_broadcast()
  terms.holdbacks[0].until = until
  terms
}

// Mega's deal from README.md.
pub fn mega_broadcast(nova: Str) -> Terms {
  Terms {
    ..nova_broadcast([]),
    buyer: "Mega",
    rights: spanish_in("CL", :broadcast),
    start: after(nova, :finale, 30),
  }
}

// 200 days of streaming in Spain for any buyer, from a fixed day. `nova_broadcast` holds that back.
pub fn streaming_for(buyer: Name, first_day: time.DayNumber = first_of_march) -> Terms {
  Terms {
    ..nova_broadcast([]),
    buyer,
    rights: spanish_in("ES", :streaming),
    start: on(first_day),
    days: 200,
  }
}

// Vix's year of streaming in Spain, which follows Nova's finale. With README.md's delay of 91 days,
// it begins as Nova's holdback ends.
pub fn vix_streaming_after(nova: Str, delay: Days = 91) -> Terms {
  Terms { ..streaming_for("Vix"), start: after(nova, :finale, delay), days: 365 }
}

// Mega's year of streaming in Spain, from a fixed day. It's a rival to Vix's.
pub fn mega_streaming_from(first_day: time.DayNumber) -> Terms {
  Terms { ..streaming_for("Mega", first_day), days: 365 }
}

pub fn holdback_of(medium: Medium, until: Point) -> Holdback {
  Holdback { rights: spanish_in("ES", medium), from: Point { event: :start }, until }
}
