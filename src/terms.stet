// What a deal's contract says. Every time in it is a whole number of days.
import json { Json }
import time
import ./rights { Rights }

const century = 36_525

// A change may compare every holdback of a drama with every deal, while other writes wait. The
// scripts in slow/ time that.
pub const max_holdbacks = 5

pub type Days = Int where 0 <= it <= century
pub type Offset = Int where -century <= it <= century
pub type Name = Text where not it.is_blank() and it.size <= 400, "must be 1 to 400 bytes of text"
pub type DealId = Text where it.size <= 64

pub type Airing = premiere | finale
pub Airing is Json

// The period starts `days` after another deal's buyer airs its first or its final episode.
pub data Trigger { deal: DealId, airing: Airing, days: Days }

pub type Start = on(time.Date) | after(Trigger)

// The agreed range for an airing, in days after the event before it.
pub data Leeway { min_days: Days, max_days: Days }
  where min_days <= max_days, "min_days can't be more than max_days"

// The four dates that every deal has. `end` is the last day of its period.
pub type Event = start | premiere | finale | end

// A day that's counted from one of the deal's own events. A negative `days` is before the event.
pub data Point { event: Event, days: Offset = 0 }

// No other buyer may use these rights on these days, including the first and the last.
pub data Holdback { rights: Rights, from: Point, until: Point }

// Which airing an event is, if it's one.
table airing_of(event: Event) -> Airing? {
  :premiere      => :premiere
  :finale        => :finale
  :start or :end => none
}

// Whether this start comes after the holdback has ended, whenever its airing turns out to be.
// `deal` is the id of the holdback's own deal.
pub fn Start.waits_out(self, deal: Str, holdback: Holdback) -> Bool {
  claim result
    == (self is :after(trigger)
      and trigger.deal == deal
      and holdback.until.event
        == (if trigger.airing is :premiere { Event.premiere } else { :finale })
      and holdback.until.days < trigger.days)

  self is :after(trigger)
    and trigger.days > holdback.until.days
    and airing_of(holdback.until.event) == trigger.airing
    and trigger.deal == deal
}

pub data Delay { airing: Airing, days: Days }

// Returns the least delay that waits this holdback out, if any that's allowed does.
pub fn Holdback.least_delay(self) -> Delay? {
  claim every trigger: Trigger {
    Start.after(trigger).waits_out(trigger.deal, self)
      == (result is some(least) and trigger.airing == least.airing and trigger.days >= least.days)
  }

  Delay { airing: try airing_of(@until.event), days: try Days.of(max(@until.days + 1, 0)) }
}

pub type Holdbacks = List<Holdback> where it.size <= max_holdbacks

pub data Terms {
  buyer: Name,
  rights: Rights,
  start: Start,
  days: Days,        // the length of the exclusive period
  premiere: Leeway,  // after the start
  finale: Leeway,    // after the premiere
  holdbacks: Holdbacks = [],
} where premiere.max_days + finale.max_days < days, "the latest finale must be inside the period"

// Whether any airings in the agreed ranges would leave a day from `from` to `until`. Both ends are
// counted from the same airings, and the gap between them is widest at an end of each range.
pub fn can_last_a_day(
  from: Point,
  until: Point,
  days: Days,
  premiere: Leeway,
  finale: Leeway,
) -> Bool {
  [premiere.min_days, premiere.max_days].any(to_premiere => {
    [finale.min_days, finale.max_days].any(to_finale => {
      from.days_after_start(days, to_premiere, to_finale)
        <= until.days_after_start(days, to_premiere, to_finale)
    })
  })
}

fn Point.days_after_start(self, length: Days, to_premiere: Days, to_finale: Days) -> Int {
  @days + match @event {
    :start => 0
    :premiere => to_premiere
    :finale => to_premiere + to_finale
    :end => length - 1
  }
}
