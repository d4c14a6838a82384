// When two deals are in each other's way. Holdbacks only keep other buyers from showing the drama,
// so two of them never conflict. Nor does one conflict with a deal that waits it out.
import ./deal { Entry, Window, Windows }
import ./rights { Outlet }
import ./terms { Holdback }

// Whether the buyer might turn out to have the right to show the drama there on that day.
pub spec fn may_show(window: Window, outlet: Outlet, day: Int) -> Bool {
  window.deal.terms.rights.covers(outlet)
    and window.dates.start.earliest <= day <= window.dates.end.latest
}

// Whether the deal might turn out to forbid that to everyone else.
pub spec fn may_forbid(window: Window, outlet: Outlet, day: Int) -> Bool {
  may_show(window, outlet, day) or any holdback in window.deal.terms.holdbacks {
    holdback.rights.covers(outlet) and window.dates.widest_holdback(holdback).has(day)
  }
}

// Whether `holder` might forbid that showing, and `other` might allow it. A buyer's own holdback
// doesn't bind it, but its own exclusive period does. A holdback that's waited out contests
// nothing.
pub spec fn contests(holder: Entry, other: Window, outlet: Outlet, day: Int) -> Bool {
  Entry { id, window } = holder
  is_held = window.deal.terms.buyer != other.deal.terms.buyer
    and any holdback in window.deal.terms.holdbacks {
      holdback.rights.covers(outlet)
        and window.dates.widest_holdback(holdback).has(day)
        and not other.deal.terms.start.waits_out(id, holdback)
    }

  may_show(other, outlet, day) and (may_show(window, outlet, day) or is_held)
}

fn exclusive_blocks(window: Window, other: Window) -> Bool {
  window.dates.widest_period().overlaps(other.dates.widest_period())
    and window.deal.terms.rights.overlaps(other.deal.terms.rights)
}

// Whether the holdbacks of each apply to the other. Buyers are the same only if their texts are.
pub fn are_different_buyers(window: Window, other: Window) -> Bool {
  window.deal.terms.buyer != other.deal.terms.buyer
}

fn holdback_reaches(window: Window, holdback: Holdback, other: Window) -> Bool {
  window.dates.widest_holdback(holdback).overlaps(other.dates.widest_period())
    and holdback.rights.overlaps(other.deal.terms.rights)
}

fn holdback_blocks(holder: Entry, other: Window) -> Bool {
  Entry { id, window } = holder
  window.deal.terms.holdbacks.any(holdback => {
    holdback_reaches(window, holdback, other) and not other.deal.terms.start.waits_out(id, holdback)
  }) and are_different_buyers(window, other)
}

// Whether `holder` has a holdback that binds `other` and overlaps its widest period, but that it
// waits out.
pub fn is_waited_out(holder: Entry, other: Window) -> Bool {
  Entry { id, window } = holder
  window.deal.terms.holdbacks.any(holdback => {
    other.deal.terms.start.waits_out(id, holdback) and holdback_reaches(window, holdback, other)
  }) and are_different_buyers(window, other)
}

// Whether `holder` might forbid a showing that `other` might allow.
pub fn blocks(holder: Entry, other: Window) -> Bool {
  claim every outlet: Outlet, day: Int {
    if contests(holder, other, outlet, day) { result }
  }

  exclusive_blocks(holder.window, other) or holdback_blocks(holder, other)
}

// Two deals are never called in conflict without a day and an outlet to show for it.
pub proof fn blocks_have_cause(holder: Entry, other: Window) {
  claim if blocks(holder, other) {
    any outlet: Outlet, day: Int { contests(holder, other, outlet, day) }
  }
}

pub type Conflict = exclusive | their_holdback | own_holdback | waited_out

// Returns the first reason why `own` and `theirs` can't both be sold.
pub fn conflict(own: Entry, theirs: Entry) -> Conflict? {
  claim (result is not none) == (blocks(own, theirs.window) or blocks(theirs, own.window))

  if exclusive_blocks(theirs.window, own.window) { return :exclusive }
  if holdback_blocks(theirs, own.window) { return :their_holdback }
  if holdback_blocks(own, theirs.window) { return :own_holdback }
  none
}

// The same, but two deals are also listed if they only overlap where one waits the other out.
pub fn listed_conflict(own: Entry, theirs: Entry) -> Conflict? {
  if conflict(own, theirs) is some(reason) { return reason }
  if is_waited_out(own, theirs.window) or is_waited_out(theirs, own.window) { return :waited_out }

  none
}

// Whether this deal conflicts with no other that's been sold.
pub fn is_clear(own: Entry, windows: Windows) -> Bool {
  claim result == every other_id, other in windows {
    if other_id != own.id and other.deal.is_sold() {
      not blocks(own, other) and not blocks(Entry(other_id, other), own.window)
    }
  }

  windows.all((other_id, other) => {
    not other.deal.is_sold() or conflict(own, Entry(other_id, other)) is none or other_id == own.id
  })
}

// Whether no two approved deals conflict, be they confirmed or secured.
pub spec fn is_conflict_free(windows: Windows) -> Bool {
  every id, window in windows {
    window.deal.status is not :approved or every other_id, other in windows {
      other.deal.status is not :approved or not blocks(Entry(id, window), other) or id == other_id
    }
  }
}
