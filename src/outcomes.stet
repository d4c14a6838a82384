// Proofs about what really happens. They're worded from the contracts, for any dates that the
// buyers might choose, and not from the ranges that the service works out.
import time { DayNumber }
import ./availability { availability, is_among, Question }
import ./chains { is_chained }
import ./conflicts { blocks, contests, may_forbid, may_show }
import ./dates { Dates, Day }
import ./deal { Deal, Entry, Windows }
import ./rights { Outlet }
import ./schedule { Schedule }
import ./status { shown_status }
import ./terms { can_last_a_day, Days, Leeway, Point }

// The days on which one deal turns out to start and to air.
pub data Actual { start: Int, premiere: Int, finale: Int }

pub type Outcome = Map<Text, Actual>

spec fn is_allowed(day: Int, recorded: Day?, since: Int, leeway: Leeway) -> Bool {
  match recorded {
    some(known) => day == known
    none => leeway.min_days <= day - since <= leeway.max_days
  }
}

spec fn keeps_contract(deal: Deal, actual: Actual, outcome: Outcome) -> Bool {
  starts_as_agreed = match deal.terms.start {
    :on(date) => actual.start == date.day_number()
    :after(trigger) => outcome.get(trigger.deal) is some(earlier)
      and actual.start - trigger.days
        == if trigger.airing is :premiere { earlier.premiere } else { earlier.finale }
  }

  starts_as_agreed
    and is_allowed(actual.premiere, deal.aired.premiere, actual.start, deal.terms.premiere)
    and is_allowed(actual.finale, deal.aired.finale, actual.premiere, deal.terms.finale)
}

// Whether it agrees with the recorded airings, and has every other one within its agreed range.
pub spec fn is_possible(outcome: Outcome, windows: Windows) -> Bool {
  every id, window in windows {
    outcome.get(id) is some(actual) and keeps_contract(window.deal, actual, outcome)
  }
}

spec fn day_of(point: Point, deal: Deal, actual: Actual) -> Int {
  point.days + match point.event {
    :start => actual.start
    :premiere => actual.premiere
    :finale => actual.finale
    :end => actual.start + deal.terms.days - 1
  }
}

pub spec fn is_licensed(deal: Deal, actual: Actual, outlet: Outlet, day: Int) -> Bool {
  deal.terms.rights.covers(outlet) and actual.start <= day < actual.start + deal.terms.days
}

pub spec fn is_held_back(deal: Deal, actual: Actual, outlet: Outlet, day: Int) -> Bool {
  any holdback in deal.terms.holdbacks {
    holdback.rights.covers(outlet)
      and day_of(holdback.from, deal, actual) <= day <= day_of(holdback.until, deal, actual)
  }
}

spec fn has_a_day(from: Point, until: Point, deal: Deal, first: Days, run: Days) -> Bool {
  actual = Actual { start: 0, premiere: first, finale: first + run }
  day_of(from, deal, actual) <= day_of(until, deal, actual)
}

// A holdback is accepted exactly when some airings in the agreed ranges would give it a day.
pub proof fn only_empty_holdbacks_are_refused(deal: Deal, from: Point, until: Point) {
  claim can_last_a_day(from, until, deal.terms.days, deal.terms.premiere, deal.terms.finale)
    == any first in deal.terms.premiere.min_days..=deal.terms.premiere.max_days {
      any run in deal.terms.finale.min_days..=deal.terms.finale.max_days {
        has_a_day(from, until, deal, first, run)
      }
    }
}

pub proof fn real_dates_are_in_range(windows: Windows, outcome: Outcome, id: Text) {
  require is_chained(windows), is_possible(outcome, windows), windows.has(id)
  decreases windows[id].depth
  claim windows[id].dates.start.has(outcome[id].start)
  claim windows[id].dates.premiere.has(outcome[id].premiere)
  claim windows[id].dates.finale.has(outcome[id].finale)

  if windows[id].deal.terms.start is :after(trigger) {
    real_dates_are_in_range(windows, outcome, trigger.deal)
  }
}

spec fn is_earliest(actual: Actual, dates: Dates) -> Bool {
  actual.start == dates.start.earliest
    and actual.premiere == dates.premiere.earliest
    and actual.finale == dates.finale.earliest
}

spec fn is_latest(actual: Actual, dates: Dates) -> Bool {
  actual.start == dates.start.latest
    and actual.premiere == dates.premiere.latest
    and actual.finale == dates.finale.latest
}

// No range is wider than it has to be. The buyers may all take their earliest dates, or all their
// latest, and each widest period and holdback begins as in the one case and ends as in the other.
pub proof fn extremes_can_happen(schedule: Schedule, early: Outcome, late: Outcome) {
  require every id, window in schedule.windows {
    early.has(id)
      and is_earliest(early[id], window.dates)
      and late.has(id)
      and is_latest(late[id], window.dates)
  }

  claim is_possible(early, schedule.windows) and is_possible(late, schedule.windows)
  claim every id, window in schedule.windows {
    window.dates.widest_period().first == early[id].start
      and window.dates.widest_period().last == late[id].start + window.deal.terms.days - 1
  }

  claim every id, window in schedule.windows {
    every holdback in window.deal.terms.holdbacks {
      widest = window.dates.widest_holdback(holdback)
      widest.first == day_of(holdback.from, window.deal, early[id])
        and widest.last == day_of(holdback.until, window.deal, late[id])
    }
  }
}

proof fn real_days_are_covered(
  windows: Windows,
  outcome: Outcome,
  id: Text,
  outlet: Outlet,
  day: Int,
) {
  require is_chained(windows), is_possible(outcome, windows), windows.has(id)
  claim if is_licensed(windows[id].deal, outcome[id], outlet, day) {
    may_show(windows[id], outlet, day)
  }

  claim if is_held_back(windows[id].deal, outcome[id], outlet, day) {
    may_forbid(windows[id], outlet, day)
  }

  real_dates_are_in_range(windows, outcome, id)
}

// A deal that waits out a holdback never really has one of its days, even if an airing was forced.
proof fn only_contested_days_are_held_back(
  windows: Windows,
  outcome: Outcome,
  a: Text,
  b: Text,
  outlet: Outlet,
  day: Int,
) {
  require is_chained(windows), is_possible(outcome, windows), windows.has(a), windows.has(b)
  require is_licensed(windows[b].deal, outcome[b], outlet, day)
  claim if is_held_back(windows[a].deal, outcome[a], outlet, day)
      and windows[a].deal.terms.buyer != windows[b].deal.terms.buyer {
    contests(Entry(a, windows[a]), windows[b], outlet, day)
  }

  real_dates_are_in_range(windows, outcome, a)
  real_dates_are_in_range(windows, outcome, b)
}

// No buyer with a confirmed or secured deal ever finds that another deal has the same day, or that
// another buyer has held it back.
pub proof fn nothing_is_sold_twice(
  schedule: Schedule,
  outcome: Outcome,
  a: Text,
  b: Text,
  outlet: Outlet,
  day: Int,
) {
  require is_possible(outcome, schedule.windows), a != b
  require schedule.windows.has(a), schedule.windows.has(b)
  require shown_status(schedule.windows[a], schedule.windows) is :confirmed | :secured
  require shown_status(schedule.windows[b], schedule.windows) is :confirmed | :secured
  require is_licensed(schedule.windows[b].deal, outcome[b], outlet, day)
  claim not is_licensed(schedule.windows[a].deal, outcome[a], outlet, day)
  claim if is_held_back(schedule.windows[a].deal, outcome[a], outlet, day) {
    schedule.windows[a].deal.terms.buyer == schedule.windows[b].deal.terms.buyer
  }

  real_days_are_covered(schedule.windows, outcome, a, outlet, day)
  real_days_are_covered(schedule.windows, outcome, b, outlet, day)
  only_contested_days_are_held_back(schedule.windows, outcome, a, b, outlet, day)
}

// A confirmed deal relies on no waiting. Its whole widest period is clear of every confirmed or
// secured deal's, and of all their holdbacks that bind it.
pub proof fn confirmed_days_are_clear(
  schedule: Schedule,
  a: Text,
  b: Text,
  outlet: Outlet,
  day: Int,
) {
  require schedule.windows.has(a), schedule.windows.has(b), a != b
  require shown_status(schedule.windows[a], schedule.windows) is :confirmed | :secured
  require shown_status(schedule.windows[b], schedule.windows) is :confirmed
  require may_show(schedule.windows[b], outlet, day)
  claim not may_show(schedule.windows[a], outlet, day)
  claim if may_forbid(schedule.windows[a], outlet, day) {
    schedule.windows[a].deal.terms.buyer == schedule.windows[b].deal.terms.buyer
  }
}

// A day that was reported as safe never turns out to be sold or held back.
pub proof fn safe_days_stay_free(
  schedule: Schedule,
  outcome: Outcome,
  question: Question,
  id: Text,
  outlet: Outlet,
  day: Int,
) {
  require is_possible(outcome, schedule.windows), question.rights.covers(outlet)
  require schedule.windows.get(id) is some(window)
    and (window.deal.status is not :reserved or not question.ignore_reservations)
  claim if is_among(day, availability(schedule.windows, question).safe) {
    not is_licensed(schedule.windows[id].deal, outcome[id], outlet, day)
      and not is_held_back(schedule.windows[id].deal, outcome[id], outlet, day)
  }

  real_days_are_covered(schedule.windows, outcome, id, outlet, day)
}

// Clearing never takes or changes a deal that's been sold, or one that might really start on or
// after `before`, or today or later.
pub proof fn live_deals_outlast_clearing(
  schedule: Schedule,
  outcome: Outcome,
  before: DayNumber,
  today: DayNumber,
  id: Text,
) {
  require is_possible(outcome, schedule.windows), schedule.windows.has(id)
  require schedule.windows[id].deal.status is not :reserved
    or outcome[id].start >= min(before, today)
  claim if cleared(schedule, before, today) returns left {
    identical(left.windows.get(id), schedule.windows.get(id))
  }

  real_dates_are_in_range(schedule.windows, outcome, id)
}

fn cleared(take schedule: Schedule, before: DayNumber, today: DayNumber) -> Schedule {
  schedule.clear_stale(before, today) catch _ {}
  schedule
}
