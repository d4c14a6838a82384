// What clients are shown of a deal, with days as calendar dates.
import json { Json }
import time { Date }
import ./conflicts { Conflict, listed_conflict }
import ./dates { Day, Period, Range }
import ./deal { Entry, Window, Windows }
import ./named_terms { ShownTerms }
import ./schedule { Schedule }
import ./status { shown_status, ShownStatus }
import ./terms { Leeway }

data DateRange { earliest: Date, latest: Date, aired: Bool? = none, in_breach: Bool? = none }
data DealDates { start: DateRange, premiere: DateRange, finale: DateRange, end: DateRange }
pub data DatePeriod is Json { from: Date, until: Date }

pub data DealView is Json {
  id: Text,
  status: ShownStatus,
  revision: Int,
  agent: Text,
  terms: ShownTerms,
  dates: DealDates,
  widest_period: DatePeriod,
  widest_holdbacks: List<DatePeriod>,     // in the order of `terms.holdbacks`
  conflicts: List<ConflictView>? = none,  // left out of lists, which would have one for each pair
}

data ConflictView { deal: Text, buyer: Text, status: ShownStatus, reason: Conflict }

fn range_view(range: Range) -> DateRange {
  DateRange {
    earliest: Date.from_day_number(range.earliest),
    latest: Date.from_day_number(range.latest),
  }
}

// An airing is in breach if it was forced, but also if the deal that it follows has since aired
// and shown it to be early or late.
fn airing_view(range: Range, recorded: Day?, since: Range, leeway: Leeway) -> DateRange {
  in_breach = recorded.map(day => {
    day < since.earliest + leeway.min_days or day > since.latest + leeway.max_days
  })

  DateRange { ..range_view(range), aired: recorded is not none, in_breach }
}

pub fn period_view(period: Period) -> DatePeriod {
  DatePeriod { from: Date.from_day_number(period.first), until: Date.from_day_number(period.last) }
}

pub fn deal_view(id: Str, window: Window, windows: Windows) -> DealView {
  Window { deal, dates, .. } = window
  DealView {
    id,
    status: shown_status(window, windows),
    revision: deal.revision,
    agent: deal.agent,
    terms: ShownTerms { terms: deal.terms },
    dates: DealDates {
      start: range_view(dates.start),
      premiere: airing_view(dates.premiere, deal.aired.premiere, dates.start, deal.terms.premiere),
      finale: airing_view(dates.finale, deal.aired.finale, dates.premiere, deal.terms.finale),
      end: range_view(dates.end),
    },
    widest_period: period_view(dates.widest_period()),
    widest_holdbacks: deal.terms.holdbacks.map(each => period_view(dates.widest_holdback(each))),
  }
}

// A deal, with every other that it conflicts with, whether that's been sold or only reserved.
pub fn full_view(schedule: Schedule, id: Str) -> DealView {
  window = schedule.window(id)
  found = schedule.windows.filter_map((other_id, other) => {
    if other_id == id { return none }
    ConflictView {
      deal: other_id,
      buyer: other.deal.terms.buyer,
      status: shown_status(other, schedule.windows),
      reason: try listed_conflict(Entry(id, window), Entry(other_id, other)),
    }
  })

  DealView { ..deal_view(id, window, schedule.windows), conflicts: found }
}

pub data Changes is Json { changed: List<DealView> }

// A deal's status can change while its window doesn't, if only a holdback that it waits out moves.
pub fn changes_view(before: Schedule, after: Schedule) -> Changes {
  changed = after.windows.filter_map((id, window) => {
    is_same = before.windows.get(id) == window
      and shown_status(window, before.windows) == shown_status(window, after.windows)

    if is_same { none } else { deal_view(id, window, after.windows) }
  })

  Changes { changed }
}

pub data Canceled is Json { canceled: List<DealView> }

// The deals that are gone, as they were listed before.
pub fn canceled_view(before: Schedule, after: Schedule) -> Canceled {
  claim every id: Text {
    result.canceled.any(view => view.id == id)
      == (before.windows.has(id) and not after.windows.has(id))
  }

  claim every i, view in result.canceled {
    every earlier in result.canceled[..i] { earlier.id != view.id }
  }

  gone = before.windows.filter((id, _) => not after.windows.has(id))
  Canceled { canceled: gone.map((id, window) => deal_view(id, window, before.windows)) }
}
