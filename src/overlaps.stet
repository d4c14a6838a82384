// Whether a change makes sold deals overlap more than they did. Two that are in dispute overlap
// already, so it isn't enough to ask whether they conflict.
import ./conflicts { are_different_buyers, blocks, conflict, contests, is_conflict_free, may_show }
import ./dates { Period }
import ./deal { Window, Windows }
import ./narrowing { is_narrower }
import ./rights { Outlet, Rights }

// Whether these rights and days overlap `other`'s period anywhere but where that used to overlap
// `was`'s period, or a holdback of `was` that bound it and that it didn't wait out.
fn is_new_overlap(
  rights: Rights,
  days: Period,
  other: Window,
  id: Str,
  was: Window,
  other_was: Window,
) -> Bool {
  claim every outlet: Outlet, day: Int {
    if not result and rights.covers(outlet) and days.has(day) and may_show(other, outlet, day) {
      contests(id, was, other_was, outlet, day)
    }
  }

  (their_rights, their_days) = (other.deal.terms.rights, other.dates.widest_period())
  if not days.overlaps(their_days) or not rights.overlaps(their_rights) { return false }

  was_shown = other_was.dates.widest_period().has_shared(days, their_days)
    and other_was.deal.terms.rights.has_shared(rights, their_rights)

  was_exclusive = was.dates.widest_period().has_shared(days, their_days)
    and was.deal.terms.rights.has_shared(rights, their_rights)

  was_forbidden = was_exclusive
    or are_different_buyers(was, other_was) and was.deal.terms.holdbacks.any(holdback => {
      was.dates.widest_holdback(holdback).has_shared(days, their_days)
        and holdback.rights.has_shared(rights, their_rights)
        and not other_was.deal.terms.start.waits_out(id, holdback)
    })

  not (was_shown and was_forbidden)
}

// Whether the deal has the same rights and holdbacks, and none of its date ranges has widened.
spec fn is_no_wider(now: Window, was: Window) -> Bool {
  identical(now.deal.terms.rights, was.deal.terms.rights)
    and identical(now.deal.terms.holdbacks, was.deal.terms.holdbacks)
    and now.dates.is_within(was.dates)
}

// Whether neither deal is any wider, they still have one buyer if they did before, and `other`
// still waits out each holdback that it did.
spec fn are_no_wider(
  id: Str,
  window: Window,
  other: Window,
  was: Window,
  other_was: Window,
) -> Bool {
  is_no_wider(window, was)
    and is_no_wider(other, other_was)
    and if was.deal.terms.buyer == other_was.deal.terms.buyer {
      window.deal.terms.buyer == other.deal.terms.buyer
    }
    and every holdback in was.deal.terms.holdbacks {
      if other_was.deal.terms.start.waits_out(id, holdback) {
        other.deal.terms.start.waits_out(id, holdback)
      }
    }
}

// Whether `window`'s period, or a holdback that binds `other` and isn't waited out, newly overlaps
// `other`'s period.
pub fn blocks_more(id: Str, window: Window, other: Window, was: Window, other_was: Window) -> Bool {
  claim every outlet: Outlet, day: Int {
    if not result and contests(id, window, other, outlet, day) {
      contests(id, was, other_was, outlet, day)
    }
  }

  claim if result { blocks(id, window, other) }
  claim if are_no_wider(id, window, other, was, other_was) { not result }
  claim if blocks(id, window, other) and not blocks(id, was, other_was) { result } by {
    conflicts.blocks_have_cause(id, window, other)
  }

  Window { deal, dates, .. } = window
  is_new_overlap(deal.terms.rights, dates.widest_period(), other, id, was, other_was)
    or are_different_buyers(window, other) and deal.terms.holdbacks.any(holdback => {
      is_new_overlap(holdback.rights, dates.widest_holdback(holdback), other, id, was, other_was)
        and not other.deal.terms.start.waits_out(id, holdback)
    })
}

// Whether this deal is sold, and has an overlap with another sold deal that it didn't have before.
pub fn gains_overlap(id: Str, before: Windows, after: Windows) -> Bool {
  proved require after.has(id), after.all((key, _) => before.has(key))
  claim result
    == (after[id].deal.is_sold() and any other_id, other in after {
      other_id != id
        and other.deal.is_sold()
        and (blocks_more(id, after[id], other, before[id], before[other_id])
          or blocks_more(other_id, other, after[id], before[other_id], before[id]))
    })

  (was, now) = (before[id], after[id])
  now.deal.is_sold() and after.any((other_id, other) => {
    other.deal.is_sold()
      // This rules most pairs out before any lookup.
      and conflict(id, now, other_id, other) is not none
      and other_id != id
      and (blocks_more(id, now, other, was, before[other_id])
        or blocks_more(other_id, other, now, before[other_id], was))
  })
}

// Whether sold deals only contest a showing in `after` if they were sold and contested it `before`.
pub spec fn keeps_others_out(before: Windows, after: Windows) -> Bool {
  every a, first in after {
    every b, second in after {
      every outlet: Outlet, day: Int {
        if a != b
            and first.deal.is_sold()
            and second.deal.is_sold()
            and contests(a, first, second, outlet, day) {
          before.get(a) is some(old_first)
            and before.get(b) is some(old_second)
            and old_first.deal.is_sold()
            and old_second.deal.is_sold()
            and contests(a, old_first, old_second, outlet, day)
        }
      }
    }
  }
}

// Whether any two sold deals that conflict in `after` are no wider than they were, haven't gone
// from one buyer to two, and haven't stopped waiting out a holdback.
pub spec fn is_harmless(before: Windows, after: Windows) -> Bool {
  every a, first in after {
    every b, second in after {
      if a != b and first.deal.is_sold() and second.deal.is_sold() and blocks(a, first, second) {
        before.get(a) is some(old_first)
          and before.get(b) is some(old_second)
          and are_no_wider(a, first, second, old_first, old_second)
      }
    }
  }
}

pub proof fn narrower_is_harmless(before: Windows, plan: Windows, after: Windows) {
  require every id, now in after {
    plan.get(id) is some(planned)
      and is_narrower(now, planned)
      and now.deal.status == planned.deal.status
  }

  claim if is_harmless(before, plan) { is_harmless(before, after) }

  prove every a, first in after {
    every b, second in after {
      if blocks(a, first, second) { blocks(a, plan[a], plan[b]) }
    }
  }
}

// Whether amending this deal has given any two sold deals an overlap that they didn't have.
pub fn has_new_overlap(amended: Str, before: Windows, after: Windows) -> Bool {
  proved require every id, now in after { before.get(id)?.deal.status == now.deal.status }
  proved require every id, now in after {
    id == amended or identical(before.get(id)?.deal.terms, now.deal.terms)
  }

  claim if is_harmless(before, after) { not result }
  claim result or keeps_others_out(before, after)
  claim if is_conflict_free(before) and not result { is_conflict_free(after) }

  // Of two deals with a new overlap, one has new terms or wider dates.
  is_found = after.any((id, now) => {
    (id == amended or not now.dates.is_within(before[id].dates))
      and gains_overlap(id, before, after)
  })

  prove is_found or every a, first in after {
    every b, second in after {
      if a != b and first.deal.is_sold() and second.deal.is_sold() {
        not blocks_more(a, first, second, before[a], before[b])
      }
    }
  }

  is_found
}
