// When two deals are in each other's way. Holdbacks only keep other buyers from showing the drama,
// so two of them never conflict.
import ./deal { Window, Windows }
import ./rights { Outlet }

// Whether the buyer might turn out to have the right to show the drama there on that day.
pub spec fn may_show(window: Window, outlet: Outlet, day: Int) -> Bool {
  window.deal.terms.rights.covers(outlet)
    and window.dates.start.earliest <= day <= window.dates.end.latest
}

// Whether the deal might turn out to forbid that to everyone else.
pub spec fn may_forbid(window: Window, outlet: Outlet, day: Int) -> Bool {
  may_show(window, outlet, day) or any holdback in window.deal.terms.holdbacks {
    holdback.rights.covers(outlet) and window.dates.widest_holdback(holdback).has(day)
  }
}

// Whether `window` might forbid that showing, and `other` might allow it. A buyer's own holdback
// doesn't bind it, but its own exclusive period does.
pub spec fn contests(window: Window, other: Window, outlet: Outlet, day: Int) -> Bool {
  may_show(other, outlet, day)
    and if window.deal.terms.buyer == other.deal.terms.buyer {
      may_show(window, outlet, day)
    } else {
      may_forbid(window, outlet, day)
    }
}

fn exclusive_blocks(window: Window, other: Window) -> Bool {
  window.dates.widest_period().overlaps(other.dates.widest_period())
    and window.deal.terms.rights.overlaps(other.deal.terms.rights)
}

// Whether the holdbacks of each apply to the other. Buyers are the same only if their texts are.
pub fn are_different_buyers(window: Window, other: Window) -> Bool {
  window.deal.terms.buyer != other.deal.terms.buyer
}

fn holdback_blocks(window: Window, other: Window) -> Bool {
  window.deal.terms.holdbacks.any(holdback => {
    window.dates.widest_holdback(holdback).overlaps(other.dates.widest_period())
      and holdback.rights.overlaps(other.deal.terms.rights)
  }) and are_different_buyers(window, other)
}

// Whether `window` might forbid a showing that `other` might allow.
pub fn blocks(window: Window, other: Window) -> Bool {
  claim every outlet: Outlet, day: Int {
    if contests(window, other, outlet, day) { result }
  }

  exclusive_blocks(window, other) or holdback_blocks(window, other)
}

// Two deals are never called in conflict without a day and an outlet to show for it.
pub proof fn blocks_have_cause(window: Window, other: Window) {
  claim if blocks(window, other) {
    any outlet: Outlet, day: Int { contests(window, other, outlet, day) }
  }
}

pub type Conflict = exclusive | their_holdback | own_holdback

// Returns the first reason why `own` and `theirs` can't both be confirmed.
pub fn conflict(own: Window, theirs: Window) -> Conflict? {
  claim (result is not none) == (blocks(own, theirs) or blocks(theirs, own))

  if exclusive_blocks(theirs, own) { return :exclusive }
  if holdback_blocks(theirs, own) { return :their_holdback }
  if holdback_blocks(own, theirs) { return :own_holdback }
  none
}

// Whether `window`, as the deal with this id, conflicts with no other that's been sold.
pub fn is_clear(id: Str, window: Window, windows: Windows) -> Bool {
  claim result == every other_id, other in windows {
    if other_id != id and other.deal.is_sold() {
      not blocks(window, other) and not blocks(other, window)
    }
  }

  windows.all((other_id, other) => {
    not other.deal.is_sold() or conflict(window, other) is none or other_id == id
  })
}

pub spec fn is_conflict_free(windows: Windows) -> Bool {
  every id, window in windows {
    window.deal.status is not :confirmed or every other_id, other in windows {
      other.deal.status is not :confirmed or not blocks(window, other) or id == other_id
    }
  }
}
