// What becomes of sold deals when an airing moves them after all.
import ./chains { is_chained }
import ./conflicts { blocks, contests, is_conflict_free }
import ./deal { Deal, Entry, Status, Versions, Window, Windows }
import ./narrowing
import ./overlaps { gains_overlap }
import ./rights { Outlet }

// Whether the deal's dates have widened into the way, or further into the way, of another that's
// sold.
fn is_pushed(id: Str, before: Windows, after: Windows) -> Bool {
  proved require after.has(id), after.all((key, _) => before.has(key))

  not after[id].dates.is_within(before[id].dates) and gains_overlap(id, before, after)
}

pub spec fn has_same_deals(before: Windows, after: Windows) -> Bool {
  every id, now in after {
    before.get(id) is some(was)
      and identical(was.deal.terms, now.deal.terms)
      and was.deal.status == now.deal.status
  }
}

spec fn is_disputed_if_wider(now: Window, was: Window) -> Bool {
  now.deal.status is :disputed or now.dates.is_within(was.dates)
}

// Whether, of any two sold deals that have come to contest a showing, each that widened is
// disputed.
pub spec fn disputes_every_push(before: Windows, after: Windows) -> Bool {
  every a, old_first in before {
    every b, old_second in before {
      after.get(a) is some(first)
        and after.get(b) is some(second)
        and every outlet: Outlet, day: Int {
          if a != b
              and old_first.deal.is_sold()
              and old_second.deal.is_sold()
              and contests(Entry(a, first), second, outlet, day)
              and not contests(Entry(a, old_first), old_second, outlet, day) {
            is_disputed_if_wider(first, old_first) and is_disputed_if_wider(second, old_second)
          }
        }
    }
  }
}

// Whether each deal whose status has changed is in conflict with another that's sold.
pub spec fn disputes_have_cause(before: Windows, after: Windows) -> Bool {
  every id, now in after {
    before.get(id)?.deal.status == now.deal.status or any other_id, other in after {
      other_id != id
        and other.deal.is_sold()
        and (blocks(Entry(id, now), other) or blocks(Entry(other_id, other), now))
    }
  }
}

// Returns `after`, with each deal disputed that was pushed since `before`.
pub fn with_disputes(before: Windows, after: Windows) -> Windows {
  proved require has_same_deals(before, after)
  claim every id: Text { result.has(id) == after.has(id) }
  claim every id, now in after {
    status = if is_pushed(id, before, after) { Status.disputed } else { now.deal.status }
    identical(result[id], Window { ..now, deal: Deal { ..now.deal, status } })
  }

  claim if before.all((id, _) => after.has(id)) { disputes_every_push(before, result) } by {
    every_push_is_disputed(before, after, result)
  }

  claim if is_conflict_free(before) { is_conflict_free(result) } by {
    undisputed_stay_apart(before, after, result)
  }

  claim disputes_have_cause(before, result) by { every_dispute_has_cause(before, after, result) }
  claim if is_chained(after) { is_chained(result) }

  var windows = copy after
  for id, edit window in windows {
    if is_pushed(id, before, after) { window.deal.status = :disputed }
  }

  windows
}

// As a step of `with_disputes`, this is only found by the prover's longer search.
proof fn undisputed_stay_apart(before: Windows, after: Windows, marked: Windows) {
  require has_same_deals(before, after), is_conflict_free(before)
  require every id: Text { marked.has(id) == after.has(id) }
  require every id, now in after {
    status = if is_pushed(id, before, after) { Status.disputed } else { now.deal.status }
    identical(marked[id], Window { ..now, deal: Deal { ..now.deal, status } })
  }

  claim is_conflict_free(marked)

  prove every a, first in marked {
    every b, second in marked {
      first.deal.status is not :approved
        or second.deal.status is not :approved
        or a == b
        or not blocks(Entry(a, first), second)
    }
  } by {
    others_stay_apart(before, after, a, b, first, second)
  }
}

// Two deals that didn't conflict still don't, unless one of them was pushed.
proof fn others_stay_apart(
  before: Windows,
  after: Windows,
  a: Text,
  b: Text,
  first: Window,
  second: Window,
) {
  require has_same_deals(before, after), is_conflict_free(before), after.has(a), after.has(b)
  require identical(first.deal.terms, after[a].deal.terms), first.dates == after[a].dates
  require identical(second.deal.terms, after[b].deal.terms), second.dates == after[b].dates
  claim if a != b
      and after[a].deal.status is :approved
      and after[b].deal.status is :approved
      and blocks(Entry(a, first), second) {
    is_pushed(a, before, after) or is_pushed(b, before, after)
  }

  narrowing.conflicts_narrow(
    Versions { id: a, was: before[a], now: after[a] },
    Versions { id: b, was: before[b], now: after[b] },
  )
}

proof fn every_push_is_disputed(before: Windows, after: Windows, marked: Windows) {
  require has_same_deals(before, after), every id, _ in before { after.has(id) }
  require every id, now in after {
    marked.get(id) is some(window)
      and identical(window.deal.terms, now.deal.terms)
      and window.dates == now.dates
      and (is_disputed_if_wider(window, before[id]) or not gains_overlap(id, before, after))
  }

  claim disputes_every_push(before, marked)

  prove every a, _ in before {
    every b, _ in before {
      every outlet: Outlet, day: Int {
        contests(Entry(a, marked[a]), marked[b], outlet, day)
          == contests(Entry(a, after[a]), after[b], outlet, day)
      }
    }
  }
}

proof fn every_dispute_has_cause(before: Windows, after: Windows, marked: Windows) {
  require has_same_deals(before, after), every id: Text { marked.has(id) == after.has(id) }
  require every id, now in after {
    identical(marked[id].deal.terms, now.deal.terms)
      and marked[id].dates == now.dates
      and (marked[id].deal.status == now.deal.status
        or marked[id].deal.status is :disputed and gains_overlap(id, before, after))
  }

  claim disputes_have_cause(before, marked)

  // The prover needs this to be quick.
  prove every a, first in after {
    every b, second in after {
      blocks(Entry(a, marked[a]), marked[b]) == blocks(Entry(a, first), second)
    }
  }
}
