// The earliest and latest dates of one deal, given when it may start and what has aired.
import time { DayNumber }
import ./terms { Airing, Event, Holdback, Leeway, Point, Terms }

// A day from 1900-01-01 to 8999-12-31, counted from 1970. That leaves room in the calendar for a
// holdback on either side.
pub type Day = Int where -25_567 <= it <= 2_567_654

// The days on which one event may happen.
pub data Range { earliest: Day, latest: Day } where earliest <= latest

pub fn Range.only(day: Day) -> Range { Range { earliest: day, latest: day } }

pub fn Range.has(self, day: Int) -> Bool { @earliest <= day <= @latest }

pub fn Range.is_within(self, other: Range) -> Bool {
  other.earliest <= @earliest and @latest <= other.latest
}

// Returns none if that's past the last Day.
pub fn Range.delayed(self, leeway: Leeway) -> Range? {
  Range {
    earliest: try Day.of(@earliest + leeway.min_days),
    latest: try Day.of(@latest + leeway.max_days),
  }
}

// The days from `first` to `last`, including both. It's empty if `last` is the earlier, as a
// holdback can turn out to be once its airings are known.
pub data Period { first: DayNumber, last: DayNumber }

pub spec fn Period.has(self, day: Int) -> Bool { @first <= day <= @last }

pub fn Period.overlaps(self, other: Period) -> Bool {
  claim every day: Int {
    if @has(day) and other.has(day) { result }
  }

  claim if result {
    @has(max(@first, other.first)) and other.has(max(@first, other.first))
  }

  max(@first, other.first) <= min(@last, other.last)
}

// Whether this includes every day that `a` and `b` have in common, given that they overlap.
pub fn Period.has_shared(self, a: Period, b: Period) -> Bool {
  @first <= max(a.first, b.first) and min(a.last, b.last) <= @last
}

// The airings that a manager has recorded.
pub data Aired { premiere: Day? = none, finale: Day? = none }

pub fn Aired.day_of(self, airing: Airing) -> Day? {
  match airing {
    :premiere => @premiere
    :finale => @finale
  }
}

pub fn Aired.with_day(self, airing: Airing, day: Day?) -> Aired {
  match airing {
    :premiere => Aired { ..self, premiere: day }
    :finale => Aired { ..self, finale: day }
  }
}

pub fn Aired.is_in_order(self) -> Bool {
  last = @finale else return true
  @premiere is some(first) and first <= last
}

pub data Dates { start: Range, premiere: Range, finale: Range, end: Range }

// An airing that's been recorded has just its own day. The period's end doesn't move with it.
// Returns none if a date would be past the last Day.
pub fn Dates.of(terms: Terms, aired: Aired, start: Range) -> Dates? {
  premiere = match aired.premiere {
    some(day) => Range.only(day)
    none => try start.delayed(terms.premiere)
  }

  finale = match aired.finale {
    some(day) => Range.only(day)
    none => try premiere.delayed(terms.finale)
  }

  end = try start.delayed(Leeway { min_days: terms.days - 1, max_days: terms.days - 1 })
  Dates { start, premiere, finale, end }
}

pub fn Dates.of_event(self, event: Event) -> Range {
  match event {
    :start => @start
    :premiere => @premiere
    :finale => @finale
    :end => @end
  }
}

pub fn Dates.of_airing(self, airing: Airing) -> Range {
  match airing {
    :premiere => @premiere
    :finale => @finale
  }
}

pub fn Dates.is_within(self, other: Dates) -> Bool {
  // The claims that dates never widen rest on this.
  claim result == Event.all.all(event => {
    (own, theirs) = (@of_event(event), other.of_event(event))
    own.earliest >= theirs.earliest and own.latest <= theirs.latest
  })

  @start.is_within(other.start)
    and @premiere.is_within(other.premiere)
    and @finale.is_within(other.finale)
    and @end.is_within(other.end)
}

// Every day that the exclusive period could cover.
pub fn Dates.widest_period(self) -> Period { Period { first: @start.earliest, last: @end.latest } }

// Every day that the holdback could cover.
pub fn Dates.widest_holdback(self, holdback: Holdback) -> Period {
  Period {
    first: @of_event(holdback.from.event).earliest + holdback.from.days,
    last: @of_event(holdback.until.event).latest + holdback.until.days,
  }
}
