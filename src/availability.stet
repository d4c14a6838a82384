// What's safe to sell.
import ./conflicts { may_forbid }
import ./dates { Period }
import ./deal { Window, Windows }
import ./rights { Outlet, Rights }
import ./terms { Delay }

pub type Kind = exclusive | holdback

// Days on which a deal might forbid some of the rights that were asked about. `after` is the
// least delay that waits out a holdback.
pub data Obstacle { deal: Text, kind: Kind, period: Period, after: Delay? = none }

pub data Question { rights: Rights, span: Period, ignore_reservations: Bool }

pub data Availability { safe: List<Period>, obstacles: List<Obstacle> }

pub spec fn is_among(day: Int, periods: [Period]) -> Bool {
  any period in periods { period.first <= day <= period.last }
}

// Returns the parts of `span` that aren't taken, in order.
fn gaps(span: Period, taken: [Period]) -> List<Period> {
  claim every day: Int {
    is_among(day, result) == (span.has(day) and not is_among(day, taken))
  }

  in_order = taken.sorted_by(period => period.first)
  var free = List<Period>(), next = Int(span.first)
  for at, period in in_order {
    invariant next >= span.first
    invariant every gap in free { gap.last < next }
    invariant every done in in_order[..at] {
      done.last < next or done.last < done.first or done.first > span.last
    }

    invariant every day: Int {
      if day < next {
        is_among(day, free) == (span.has(day) and not is_among(day, taken))
      }
    }

    if period.last < period.first or period.first > span.last { continue }
    if next < period.first { free.push(Period { first: next, last: period.first - 1 }) }
    next = max(next, period.last + 1)
  }

  if next <= span.last { free.push(Period { first: next, last: span.last }) }
  free
}

spec fn is_obstructed(day: Int, obstacles: [Obstacle]) -> Bool {
  any obstacle in obstacles { obstacle.period.has(day) }
}

// Whether there's an obstacle for every day on which the deal might forbid any of these rights.
spec fn accounts_for(obstacles: [Obstacle], window: Window, rights: Rights) -> Bool {
  every outlet: Outlet, day: Int {
    if rights.covers(outlet) and may_forbid(window, outlet, day) { is_obstructed(day, obstacles) }
  }
}

// Whether the deal might forbid any of these rights on that day.
pub spec fn takes_day(window: Window, rights: Rights, day: Int) -> Bool {
  any outlet: Outlet { rights.covers(outlet) and may_forbid(window, outlet, day) }
}

fn obstacles_from(id: Str, window: Window, rights: Rights) -> List<Obstacle> {
  claim accounts_for(result, window, rights)
  claim every day: Int {
    if is_obstructed(day, result) { takes_day(window, rights, day) }
  }

  Window { deal, dates, .. } = window
  var found = List<Obstacle>()
  if deal.terms.rights.overlaps(rights) {
    found.push(Obstacle { deal: id, kind: :exclusive, period: dates.widest_period() })
  }

  for at, holdback in deal.terms.holdbacks {
    invariant every done in deal.terms.holdbacks[..at] {
      if done.rights.overlaps(rights) {
        any each in found { each.period == dates.widest_holdback(done) }
      }
    }

    if holdback.rights.overlaps(rights) {
      found.push(Obstacle {
        deal: id,
        kind: :holdback,
        period: dates.widest_holdback(holdback),
        after: holdback.least_delay(),
      })
    }
  }

  found
}

pub fn Question.counts(self, window: Window) -> Bool {
  window.deal.is_sold() or not @ignore_reservations
}

pub spec fn is_taken(day: Int, windows: Windows, question: Question) -> Bool {
  any _, window in windows {
    (window.deal.status is not :reserved or not question.ignore_reservations)
      and takes_day(window, question.rights, day)
  }
}

fn all_obstacles(windows: Windows, question: Question) -> List<Obstacle> {
  claim every _, window in windows {
    if question.counts(window) { accounts_for(result, window, question.rights) }
  }

  claim every day: Int {
    if is_obstructed(day, result) { is_taken(day, windows, question) }
  }

  var obstacles = List<Obstacle>()
  for id, window in windows {
    if question.counts(window) {
      obstacles.append(obstacles_from(id, window, question.rights))
    }
  }

  obstacles
}

// A day is safe only if all of the rights are free on it, however the airings turn out.
pub fn availability(windows: Windows, question: Question) -> Availability {
  claim every _, window in windows {
    every outlet: Outlet, day: Int {
      if is_among(day, result.safe)
          and question.rights.covers(outlet)
          and may_forbid(window, outlet, day) {
        question.ignore_reservations and window.deal.status is :reserved
      }
    }
  }

  // No day is kept off the market without cause.
  claim every day: Int {
    is_among(day, result.safe) == (question.span.has(day) and not is_taken(day, windows, question))
  }

  obstacles = all_obstacles(windows, question)
  taken = obstacles.map(each => each.period)

  Availability {
    safe: gaps(question.span, taken),
    obstacles: obstacles.filter(each => each.period.overlaps(question.span)),
  }
}
