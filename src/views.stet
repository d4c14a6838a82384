// What clients are shown of a deal, with days as calendar dates.
import json { Json }
import time { Date }
import ./conflicts { conflict, Conflict }
import ./dates { Day, Period, Range }
import ./deal { Status, Window }
import ./named_terms { ShownTerms }
import ./schedule { Schedule }
import ./terms { Leeway }

data DateRange { earliest: Date, latest: Date, aired: Bool? = none, in_breach: Bool? = none }
data DealDates { start: DateRange, premiere: DateRange, finale: DateRange, end: DateRange }
pub data DatePeriod is Json { from: Date, until: Date }

pub data DealView is Json {
  id: Text,
  status: Status,
  revision: Int,
  agent: Text,
  terms: ShownTerms,
  dates: DealDates,
  widest_period: DatePeriod,
  widest_holdbacks: List<DatePeriod>,     // in the order of `terms.holdbacks`
  conflicts: List<ConflictView>? = none,  // left out of lists, which would have one for each pair
}

data ConflictView { deal: Text, buyer: Text, status: Status, reason: Conflict }

fn range_view(range: Range) -> DateRange {
  DateRange {
    earliest: Date.from_day_number(range.earliest),
    latest: Date.from_day_number(range.latest),
  }
}

// An airing is in breach if it was forced, but also if the deal that it follows has since aired
// and shown it to be early or late.
fn airing_view(range: Range, recorded: Day?, since: Range, leeway: Leeway) -> DateRange {
  in_breach = recorded.map(day => {
    day < since.earliest + leeway.min_days or day > since.latest + leeway.max_days
  })

  DateRange { ..range_view(range), aired: recorded is not none, in_breach }
}

pub fn period_view(period: Period) -> DatePeriod {
  DatePeriod { from: Date.from_day_number(period.first), until: Date.from_day_number(period.last) }
}

pub fn deal_view(id: Str, window: Window) -> DealView {
  Window { deal, dates, .. } = window
  DealView {
    id,
    status: deal.status,
    revision: deal.revision,
    agent: deal.agent,
    terms: ShownTerms { terms: deal.terms },
    dates: DealDates {
      start: range_view(dates.start),
      premiere: airing_view(dates.premiere, deal.aired.premiere, dates.start, deal.terms.premiere),
      finale: airing_view(dates.finale, deal.aired.finale, dates.premiere, deal.terms.finale),
      end: range_view(dates.end),
    },
    widest_period: period_view(dates.widest_period()),
    widest_holdbacks: deal.terms.holdbacks.map(each => period_view(dates.widest_holdback(each))),
  }
}

// A deal, with every other that it conflicts with, whether that's been sold or only reserved.
pub fn full_view(schedule: Schedule, id: Str) -> DealView {
  window = schedule.window(id)
  found = schedule.windows.filter_map((other_id, other) => {
    if other_id == id { return none }
    ConflictView {
      deal: other_id,
      buyer: other.deal.terms.buyer,
      status: other.deal.status,
      reason: try conflict(window, other),
    }
  })

  DealView { ..deal_view(id, window), conflicts: found }
}

pub data Changes is Json { changed: List<DealView> }

pub fn changes_view(before: Schedule, after: Schedule) -> Changes {
  changed = after.windows.filter_map((id, window) => {
    if before.windows.get(id) == window { none } else { deal_view(id, window) }
  })

  Changes { changed }
}
