// What becomes of confirmed deals when an airing moves them after all.
import ./conflicts { blocks, is_conflict_free }
import ./deal { Deal, Status, Window, Windows }
import ./narrowing
import ./overlaps { gains_overlap }

// Whether the deal's dates have widened into the way, or further into the way, of another that's
// sold.
fn is_pushed(id: Str, before: Windows, after: Windows) -> Bool {
  proved require after.has(id), after.all((key, _) => before.has(key))

  not after[id].dates.is_within(before[id].dates) and gains_overlap(id, before, after)
}

pub spec fn has_same_deals(before: Windows, after: Windows) -> Bool {
  every id, now in after {
    before.get(id) is some(was)
      and identical(was.deal.terms, now.deal.terms)
      and was.deal.status == now.deal.status
  }
}

// Returns `after`, with each deal disputed that was pushed since `before`.
pub fn with_disputes(before: Windows, after: Windows) -> Windows {
  proved require has_same_deals(before, after)
  claim every id: Text { result.has(id) == after.has(id) }
  claim every id, now in after {
    status = if is_pushed(id, before, after) { Status.disputed } else { now.deal.status }
    identical(result[id], Window { ..now, deal: Deal { ..now.deal, status } })
  }

  claim if is_conflict_free(before) { is_conflict_free(result) } by {
    prove every a, first in result {
      every b, second in result {
        first.deal.status is not :confirmed
          or second.deal.status is not :confirmed
          or a == b
          or not blocks(first, second)
      }
    } by {
      others_stay_apart(before, after, a, b, first, second)
    }
  }

  var windows = copy after
  for id, edit window in windows {
    if is_pushed(id, before, after) { window.deal.status = :disputed }
  }

  windows
}

// Two deals that didn't conflict still don't, unless one of them was pushed.
proof fn others_stay_apart(
  before: Windows,
  after: Windows,
  a: Text,
  b: Text,
  first: Window,
  second: Window,
) {
  require has_same_deals(before, after), is_conflict_free(before), after.has(a), after.has(b)
  require identical(first.deal.terms, after[a].deal.terms), first.dates == after[a].dates
  require identical(second.deal.terms, after[b].deal.terms), second.dates == after[b].dates
  claim if a != b
      and after[a].deal.status is :confirmed
      and after[b].deal.status is :confirmed
      and blocks(first, second) {
    is_pushed(a, before, after) or is_pushed(b, before, after)
  }

  narrowing.conflicts_narrow(after[a], after[b], before[a], before[b])
}
