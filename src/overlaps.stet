// Whether a change makes sold deals overlap more than they did. Two that are in dispute overlap
// already, so it isn't enough to ask whether they conflict.
import ./conflicts { are_different_buyers, blocks, conflict, contests, is_conflict_free, may_show }
import ./dates { Period }
import ./deal { Entry, Versions, Window, Windows }
import ./narrowing { is_narrower }
import ./rights { Outlet, Rights }

// Whether these rights and days overlap `other`'s period anywhere but where that used to overlap
// `holder`'s period, or a holdback of `holder` that bound it and that it didn't wait out.
fn is_new_overlap(rights: Rights, days: Period, holder: Versions, other: Versions) -> Bool {
  claim every outlet: Outlet, day: Int {
    if not result and rights.covers(outlet) and days.has(day) and may_show(other.now, outlet, day) {
      contests(Entry(holder.id, holder.was), other.was, outlet, day)
    }
  }

  (their_rights, their_days) = (other.now.deal.terms.rights, other.now.dates.widest_period())
  if not days.overlaps(their_days) or not rights.overlaps(their_rights) { return false }

  Versions { id, was, .. } = holder
  was_shown = other.was.dates.widest_period().has_shared(days, their_days)
    and other.was.deal.terms.rights.has_shared(rights, their_rights)

  was_exclusive = was.dates.widest_period().has_shared(days, their_days)
    and was.deal.terms.rights.has_shared(rights, their_rights)

  was_forbidden = was_exclusive
    or are_different_buyers(was, other.was) and was.deal.terms.holdbacks.any(holdback => {
      was.dates.widest_holdback(holdback).has_shared(days, their_days)
        and holdback.rights.has_shared(rights, their_rights)
        and not other.was.deal.terms.start.waits_out(id, holdback)
    })

  not (was_shown and was_forbidden)
}

// Whether the deal has the same rights and holdbacks, and none of its date ranges has widened.
spec fn is_no_wider(versions: Versions) -> Bool {
  Versions { was, now, .. } = versions
  identical(now.deal.terms.rights, was.deal.terms.rights)
    and identical(now.deal.terms.holdbacks, was.deal.terms.holdbacks)
    and now.dates.is_within(was.dates)
}

// Whether neither deal is any wider, they still have one buyer if they did before, and `other`
// still waits out each holdback that it did.
spec fn are_no_wider(holder: Versions, other: Versions) -> Bool {
  is_no_wider(holder)
    and is_no_wider(other)
    and if holder.was.deal.terms.buyer == other.was.deal.terms.buyer {
      holder.now.deal.terms.buyer == other.now.deal.terms.buyer
    }
    and every holdback in holder.was.deal.terms.holdbacks {
      if other.was.deal.terms.start.waits_out(holder.id, holdback) {
        other.now.deal.terms.start.waits_out(holder.id, holdback)
      }
    }
}

// Whether `holder`'s period, or a holdback that binds `other` and isn't waited out, newly overlaps
// `other`'s period.
pub fn blocks_more(holder: Versions, other: Versions) -> Bool {
  claim every outlet: Outlet, day: Int {
    if not result and contests(Entry(holder.id, holder.now), other.now, outlet, day) {
      contests(Entry(holder.id, holder.was), other.was, outlet, day)
    }
  }

  claim if result { blocks(Entry(holder.id, holder.now), other.now) }
  claim if are_no_wider(holder, other) { not result }
  claim if blocks(Entry(holder.id, holder.now), other.now)
      and not blocks(Entry(holder.id, holder.was), other.was) {
    result
  } by {
    conflicts.blocks_have_cause(Entry(holder.id, holder.now), other.now)
  }

  Window { deal, dates, .. } = holder.now
  is_new_overlap(deal.terms.rights, dates.widest_period(), holder, other)
    or are_different_buyers(holder.now, other.now) and deal.terms.holdbacks.any(holdback => {
      is_new_overlap(holdback.rights, dates.widest_holdback(holdback), holder, other)
        and not other.now.deal.terms.start.waits_out(holder.id, holdback)
    })
}

fn overlap_more(a: Versions, b: Versions) -> Bool { blocks_more(a, b) or blocks_more(b, a) }

// Whether this deal is sold, and has an overlap with another sold deal that it didn't have before.
pub fn gains_overlap(id: Str, before: Windows, after: Windows) -> Bool {
  proved require after.has(id), after.all((key, _) => before.has(key))
  claim result
    == (after[id].deal.is_sold() and any other_id, other in after {
      own = Versions { id, was: before[id], now: after[id] }
      theirs = Versions { id: other_id, was: before[other_id], now: other }
      other_id != id
        and other.deal.is_sold()
        and (blocks_more(own, theirs) or blocks_more(theirs, own))
    })

  own = Versions { id, was: before[id], now: after[id] }
  own.now.deal.is_sold() and after.any((other_id, other) => {
    other.deal.is_sold()
      // This rules most pairs out before any lookup.
      and conflict(Entry(id, own.now), Entry(other_id, other)) is not none
      and other_id != id
      and overlap_more(own, Versions { id: other_id, was: before[other_id], now: other })
  })
}

// Whether sold deals only contest a showing in `after` if they were sold and contested it `before`.
pub spec fn keeps_others_out(before: Windows, after: Windows) -> Bool {
  every a, first in after {
    every b, second in after {
      every outlet: Outlet, day: Int {
        if a != b
            and first.deal.is_sold()
            and second.deal.is_sold()
            and contests(Entry(a, first), second, outlet, day) {
          before.get(a) is some(old_first)
            and before.get(b) is some(old_second)
            and old_first.deal.is_sold()
            and old_second.deal.is_sold()
            and contests(Entry(a, old_first), old_second, outlet, day)
        }
      }
    }
  }
}

// Whether any two sold deals that conflict in `after` are no wider than they were, haven't gone
// from one buyer to two, and haven't stopped waiting out a holdback.
pub spec fn is_harmless(before: Windows, after: Windows) -> Bool {
  every a, first in after {
    every b, second in after {
      if a != b
          and first.deal.is_sold()
          and second.deal.is_sold()
          and blocks(Entry(a, first), second) {
        before.get(a) is some(old_first)
          and before.get(b) is some(old_second)
          and are_no_wider(
            Versions { id: a, was: old_first, now: first },
            Versions { id: b, was: old_second, now: second },
          )
      }
    }
  }
}

pub proof fn narrower_is_harmless(before: Windows, plan: Windows, after: Windows) {
  require every id, now in after {
    plan.get(id) is some(planned)
      and is_narrower(now, planned)
      and now.deal.status == planned.deal.status
  }

  claim if is_harmless(before, plan) { is_harmless(before, after) }

  prove every a, first in after {
    every b, second in after {
      if blocks(Entry(a, first), second) { blocks(Entry(a, plan[a]), plan[b]) }
    }
  }
}

// Whether amending this deal has given any two sold deals an overlap that they didn't have.
pub fn has_new_overlap(amended: Str, before: Windows, after: Windows) -> Bool {
  proved require every id, now in after { before.get(id)?.deal.status == now.deal.status }
  proved require every id, now in after {
    id == amended or identical(before.get(id)?.deal.terms, now.deal.terms)
  }

  claim if is_harmless(before, after) { not result }
  claim result or keeps_others_out(before, after)
  claim if is_conflict_free(before) and not result { is_conflict_free(after) }

  // Of two deals with a new overlap, one has new terms or wider dates.
  is_found = after.any((id, now) => {
    (id == amended or not now.dates.is_within(before[id].dates))
      and gains_overlap(id, before, after)
  })

  prove is_found or every a, first in after {
    every b, second in after {
      if a != b and first.deal.is_sold() and second.deal.is_sold() {
        not blocks_more(
          Versions { id: a, was: before[a], now: first },
          Versions { id: b, was: before[b], now: second },
        )
      }
    }
  }

  is_found
}
