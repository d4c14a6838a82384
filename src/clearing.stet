// Which deals stay when a drama's stale reservations are cleared.
import ./chains { follows, is_chained }
import ./deal { Window, Windows }

pub spec fn is_stale(window: Window, before: Int) -> Bool {
  window.deal.status is :reserved and window.dates.start.latest < before
}

// Whether the deal isn't stale, or one in `kept` follows it.
pub spec fn has_to_stay(id: Text, kept: Set<Text>, windows: Windows, before: Int) -> Bool {
  windows.get(id) is some(window)
    and (not is_stale(window, before)
      or any key, other in windows { kept.has(key) and follows(other, id) })
}

// Returns the deals that are sold or could start on or after `before`, and all that come before
// those in their chains.
pub fn kept_deals(windows: Windows, before: Int) -> Set<Text> {
  proved require is_chained(windows)
  claim every id, _ in windows { result.has(id) == has_to_stay(id, result, windows, before) }

  var kept = Set<Text>()
  for id, window in windows {
    invariant every key in kept { has_to_stay(key, kept, windows, before) }
    invariant every key, each in windows {
      if kept.has(key) and each.deal.terms.start is :after(trigger) { kept.has(trigger.deal) }
    }

    invariant every key, each in windows {
      _rest.has(key) or is_stale(each, before) or kept.has(key)
    }

    if not window.deal.is_sold() and window.dates.start.latest < before { continue }

    // Go back along its chain, as far as a fixed date or a deal that's kept already.
    spec earlier = kept
    var next = copy id
    while not kept.has(next) {
      invariant every key in earlier { kept.has(key) }
      invariant kept.has(id) or next == id
      invariant has_to_stay(next, kept, windows, before)
      invariant every key in kept { has_to_stay(key, kept, windows, before) }
      invariant every key, each in windows {
        if kept.has(key) and each.deal.terms.start is :after(trigger) {
          kept.has(trigger.deal) or trigger.deal == next
        }
      }

      kept.add(next)
      if windows[next].deal.terms.start is :after(trigger) { next = trigger.deal }
    }
  }

  kept
}
