// What clients are shown of a deal, with days as calendar dates.
import json { Json }
import time { Date }
import ./dates { Day, Period, Range }
import ./deal { Window }
import ./terms { Terms }

data DateRange { earliest: Date, latest: Date, aired: Bool? = none }
data DealDates { start: DateRange, premiere: DateRange, finale: DateRange, end: DateRange }
pub data DatePeriod is Json { from: Date, until: Date }

pub data DealView is Json {
  id: Text,
  agent: Text,
  terms: Terms,
  dates: DealDates,
  widest_period: DatePeriod,
}

fn range_view(range: Range) -> DateRange {
  DateRange {
    earliest: Date.from_day_number(range.earliest),
    latest: Date.from_day_number(range.latest),
  }
}

fn airing_view(range: Range, recorded: Day?) -> DateRange {
  DateRange { ..range_view(range), aired: recorded is not none }
}

pub fn period_view(period: Period) -> DatePeriod {
  DatePeriod { from: Date.from_day_number(period.first), until: Date.from_day_number(period.last) }
}

pub fn deal_view(id: Str, window: Window) -> DealView {
  Window { deal, dates, .. } = window
  DealView {
    id,
    agent: deal.agent,
    terms: deal.terms,
    dates: DealDates {
      start: range_view(dates.start),
      premiere: airing_view(dates.premiere, deal.aired.premiere),
      finale: airing_view(dates.finale, deal.aired.finale),
      end: range_view(dates.end),
    },
    widest_period: period_view(dates.widest_period()),
  }
}
