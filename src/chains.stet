// Works out dates along chains of deals, each of which starts after an airing of the one before.
import ./datable { is_datable }
import ./dates { Dates, Day, Range }
import ./deal { Deal, Window, Windows }
import ./refusal { Refusal }
import ./terms { Leeway }

spec fn is_later_by(range: Range, from: Range, min_days: Int, max_days: Int) -> Bool {
  range.earliest == from.earliest + min_days and range.latest == from.latest + max_days
}

spec fn is_airing(range: Range, recorded: Day?, from: Range, leeway: Leeway) -> Bool {
  match recorded {
    some(day) => range.earliest == day and range.latest == day
    none => is_later_by(range, from, leeway.min_days, leeway.max_days)
  }
}

// Whether a window's dates are exactly those that its contract gives. A deal is always deeper than
// the one that it depends on, so there can't be a circle.
pub spec fn follows_contract(window: Window, windows: Windows) -> Bool {
  Window { deal: Deal { terms, aired, .. }, dates, depth } = window
  starts_as_agreed = match terms.start {
    :on(date) => dates.start.earliest == date.day_number() == dates.start.latest
    :after(trigger) => windows.get(trigger.deal) is some(earlier)
      and earlier.depth < depth
      and is_later_by(
        dates.start,
        if trigger.airing is :premiere { earlier.dates.premiere } else { earlier.dates.finale },
        trigger.days,
        trigger.days,
      )
  }

  starts_as_agreed
    and is_airing(dates.premiere, aired.premiere, dates.start, terms.premiere)
    and is_airing(dates.finale, aired.finale, dates.premiere, terms.finale)
    and is_later_by(dates.end, dates.start, terms.days - 1, terms.days - 1)
}

pub spec fn is_chained(windows: Windows) -> Bool {
  every _, window in windows { follows_contract(window, windows) }
}

pub spec fn follows(window: Window, id: Text) -> Bool {
  window.deal.terms.start is :after(trigger) and trigger.deal == id
}

// Whether the deal starts after one that isn't in `windows`.
pub spec fn lacks_trigger(deal: Deal, windows: Windows) -> Bool {
  deal.terms.start is :after(trigger) and not windows.has(trigger.deal)
}

// The calendar that README.md promises, in days from 1970. These repeat the bounds of `Day` on
// purpose, since a claim that used those would hold whatever they were changed to.
const first_day = -25_567   // 1900-01-01
const last_day = 2_567_654  // 8999-12-31

// Whether none of the deal's dates would be outside the calendar, as far as they're known yet.
pub spec fn fits_calendar(deal: Deal, windows: Windows) -> Bool {
  if lacks_trigger(deal, windows) { return true }
  Deal { terms, aired, .. } = deal
  start = match terms.start {
    :on(date) => Int(date.day_number())
    :after(trigger) => windows[trigger.deal].dates.of_airing(trigger.airing).latest + trigger.days
  }

  premiere = if aired.premiere is some(day) { Int(day) } else { start + terms.premiere.max_days }
  finale = if aired.finale is some(day) { Int(day) } else { premiere + terms.finale.max_days }
  start >= first_day and finale <= last_day and start + terms.days - 1 <= last_day
}

// Returns none if the deal starts after one that isn't in `windows`.
pub fn place(deal: Deal, windows: Windows) -> Window? {
  claim if succeeds and result is some(window) {
    identical(window.deal, deal) and follows_contract(window, windows)
  }

  claim every window: Window {
    if identical(window.deal, deal) and follows_contract(window, windows) {
      succeeds and result is not none
    }
  }

  claim succeeds == fits_calendar(deal, windows)
  claim if succeeds { (result is none) == lacks_trigger(deal, windows) }

  (start, depth) = match deal.terms.start {
    :on(date) => (Day.of(date.day_number()).map(day => Range.only(day)), 0)
    :after(trigger) => {
      earlier = try windows.get(trigger.deal)
      delay = Leeway { min_days: trigger.days, max_days: trigger.days }
      (earlier.dates.of_airing(trigger.airing).delayed(delay), earlier.depth + 1)
    }
  }

  dates = Dates.of(deal.terms, deal.aired, start else fail Refusal.outside_calendar)
    else fail Refusal.outside_calendar

  Window { deal, dates, depth }
}

// Dates every deal, and lists each after the one that it depends on. If `deals` is in that order
// but for one of them, this takes two passes at most.
pub fn place_all(deals: Map<Text, Deal>) -> Windows {
  claim succeeds == is_datable(deals)
  claim if succeeds { is_chained(result) }
  claim if succeeds {
    every id: Text { identical(result.get(id)?.deal, deals.get(id)) }
  }

  var windows = Windows()
  loop {
    invariant is_chained(windows)
    invariant every id, window in windows {
      deals.get(id) is some(deal) and identical(window.deal, deal)
    }

    unplaced = deals.keys().filter(id => not windows.has(id))
    if unplaced.is_empty() {
      prove datable.is_plan_for(windows, deals)
      return windows
    }

    placed_before = windows.size
    spec before = windows
    for at, id in unplaced {
      invariant is_chained(windows)
      invariant every key, window in windows {
        deals.get(key) is some(deal) and identical(window.deal, deal)
      }

      invariant windows.size > placed_before or identical(windows, before)
      invariant windows.size > placed_before
        or every done in unplaced[..at] { lacks_trigger(deals[done], before) }

      proof datable.next_fits_calendar(deals, windows, id)
      if place(deals[id], windows) is some(window) { windows[id] = window }
    }

    // Each deal that's left follows another that's left.
    if windows.size == placed_before {
      proof datable.stuck_means_circle(deals, windows, unplaced[0])
      fail Refusal.circle
    }
  }
}
