// The proof that airings within their ranges only narrow dates, all the way down each chain.
import ./chains { is_chained }
import ./conflicts { blocks }
import ./dates { Day, Range }
import ./deal { Entry, Versions, Window, Windows }
import ./status { has_to_wait }

pub spec fn is_in_range(recorded: Day?, was_recorded: Day?, range: Range) -> Bool {
  match recorded {
    some(day) => range.earliest <= day <= range.latest
    none => was_recorded is none
  }
}

// Whether `after` has the same deals and terms, and each new airing is within its range in
// `before`.
pub spec fn has_aired_as_agreed(before: Windows, after: Windows) -> Bool {
  every id, was in before {
    after.get(id) is some(now)
      and identical(now.deal.terms, was.deal.terms)
      and is_in_range(now.deal.aired.premiere, was.deal.aired.premiere, was.dates.premiere)
      and is_in_range(now.deal.aired.finale, was.deal.aired.finale, was.dates.finale)
  }
}

proof fn dates_narrow(before: Windows, after: Windows, id: Text) {
  require is_chained(before), is_chained(after), has_aired_as_agreed(before, after), before.has(id)
  decreases before[id].depth
  claim after[id].dates.is_within(before[id].dates)

  if before[id].deal.terms.start is :after(trigger) { dates_narrow(before, after, trigger.deal) }
}

pub spec fn is_narrower(now: Window, was: Window) -> Bool {
  identical(now.deal.terms, was.deal.terms) and now.dates.is_within(was.dates)
}

// Narrowing never brings two deals into conflict.
pub proof fn conflicts_narrow(holder: Versions, other: Versions) {
  claim if is_narrower(holder.now, holder.was)
      and is_narrower(other.now, other.was)
      and blocks(Entry(holder.id, holder.now), other.now) {
    blocks(Entry(holder.id, holder.was), other.was)
  }
}

pub proof fn everything_narrows(before: Windows, after: Windows) {
  require is_chained(before), is_chained(after), has_aired_as_agreed(before, after)
  claim every id, was in before { is_narrower(after[id], was) } by {
    dates_narrow(before, after, id)
  }

  claim every a, old_a in before {
    every b, old_b in before {
      if blocks(Entry(a, after[a]), after[b]) { blocks(Entry(a, old_a), old_b) }
    }
  }
}

// Nor does it make a deal wait that didn't have to.
pub proof fn waiting_narrows(before: Windows, after: Windows) {
  require every id, now in after { before.get(id) is some(was) and is_narrower(now, was) }
  claim every id, now in after {
    if has_to_wait(now, after) { has_to_wait(before[id], before) }
  }
}
