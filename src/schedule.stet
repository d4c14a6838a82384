// One drama's deals, and every change that can be made to them.
part schedule_specs, schedule_proofs

import time { DayNumber }
import server/store
import ./access { is_agents_own_change }
import ./chains { follows, follows_contract, is_chained }
import ./clearing { is_stale, kept_deals }
import ./conflicts { is_clear, is_conflict_free }
import ./datable { is_plan_for }
import ./dates { Aired, Day }
import ./deal { Deal, Entry, Window, Windows }
import ./disputes { disputes_every_push, disputes_have_cause, with_disputes }
import ./narrowing
import ./overlaps { has_new_overlap, is_harmless, keeps_others_out }
import ./refusal { Refusal }
import ./status { has_to_wait, shown_status }
import ./terms { Airing, Terms }

pub const max_deals = 1000

// A schedule is saved as one row, so that these claims cover all that's saved.
pub type Schedule { pub readonly windows: Windows }
  claim is_chained(@windows)
  // allow(slow-guard): it's tested as a row is saved or loaded, and that has `max_deals` at most.
  claim is_conflict_free(@windows)
  // Otherwise an agent could move a sold deal, by amending the reservation that it follows.
  claim every _, window in @windows {
    if window.deal.is_sold() { is_trigger_sold(window.deal.terms, @windows) }
  }

  // Only a sold deal has airings, and its finale never comes without a premiere or before it.
  claim every _, window in @windows {
    match (window.deal.aired.premiere, window.deal.aired.finale) {
      (none, none) => true
      (none, some(_)) => false
      (some(first), last) => window.deal.is_sold() and first <= (last else first)
    }
  }

  // A sold deal keeps others out even while it's disputed. Only a fact can put one in its way.
  claim every method except [force_airing] { keeps_others_out(old @windows, @windows) }

  // Only amending or canceling it can undo a sale or change its terms, and both have to be told so.
  claim every method except [amend, cancel] { keeps_sales(old @windows, @windows) }

  // A revision names one version of a deal's terms, so whoever has read it knows what they replace.
  claim every method {
    every id, was in old @windows {
      if @windows.get(id) is some(now) {
        now.deal.revision > was.deal.revision
          or now.deal.revision == was.deal.revision and identical(now.deal.terms, was.deal.terms)
      }
    }
  }

pub Schedule is store.Row

pub fn Schedule.new() -> Schedule { Schedule { windows: Map() } }

pub fn Schedule.window(self, id: Str) -> read Window {
  @windows.get(id) else fail Refusal.no_such_deal
}

// A reservation may overlap other deals. That's only settled when it's approved.
pub fn Schedule.reserve(edit self, id: Str, terms: Terms, agent: Str) {
  require not @windows.has(id)
  claim if fails { identical(self, old self) }
  claim if succeeds {
    @windows.get(id) is some(window) and identical(window.deal, new_deal(terms, agent))
  }

  // It's only refused if the drama is full, or if no dates in the calendar follow from the terms.
  claim succeeds
    == (old @windows.size < promised_deals and any window: Window {
      identical(window.deal, new_deal(terms, agent)) and follows_contract(window, old @windows)
    })

  claim every other: Text {
    other == id or identical(@windows.get(other), old @windows.get(other))
  }

  if @windows.size >= max_deals { fail Refusal.too_many_deals }
  window = chains.place(Deal { terms, agent }, @windows) else fail Refusal.no_such_trigger
  @windows[id] = window
}

fn is_trigger_sold(terms: Terms, windows: Windows) -> Bool {
  match terms.start {
    :on(_) => true
    :after(trigger) => windows.get(trigger.deal) is some(earlier) and earlier.deal.is_sold()
  }
}

// `revision` says which terms the manager has read, since an agent may have amended them since.
fn Schedule.check_approval(self, id: Str, revision: Int) {
  window = @window(id)
  if window.deal.revision != revision { fail Refusal.stale_revision }
  if not is_trigger_sold(window.deal.terms, @windows) { fail Refusal.trigger_not_sold }
  if not is_clear(Entry(id, window), @windows) { fail Refusal.conflict }
}

pub fn Schedule.confirm(edit self, id: Str, revision: Int) {
  claim succeeds
    == (old @windows.get(id) is some(window)
      and window.deal.revision == revision
      and is_trigger_sold(window.deal.terms, old @windows)
      and is_clear(Entry(id, window), old @windows)
      and not has_to_wait(window, old @windows))
  claim if succeeds { shown_status(@windows[id], @windows) is :confirmed }
  claim if succeeds and old @windows.get(id) is some(was) {
    identical(@windows.get(id), Window { ..was, deal: Deal { ..was.deal, status: :approved } })
  }

  claim if fails { identical(self, old self) }
  claim every other: Text {
    other == id or identical(@windows.get(other), old @windows.get(other))
  }

  @check_approval(id, revision)
  if has_to_wait(@windows[id], @windows) { fail Refusal.conflict }
  @windows[id].deal.status = :approved
}

// Works as `confirm` does, but also accepts a deal that has to wait out a holdback.
pub fn Schedule.secure(edit self, id: Str, revision: Int) {
  claim succeeds
    == (old @windows.get(id) is some(window)
      and window.deal.revision == revision
      and is_trigger_sold(window.deal.terms, old @windows)
      and is_clear(Entry(id, window), old @windows))
  claim if succeeds and old @windows.get(id) is some(was) {
    identical(@windows.get(id), Window { ..was, deal: Deal { ..was.deal, status: :approved } })
  }

  claim if fails { identical(self, old self) }
  claim every other: Text {
    other == id or identical(@windows.get(other), old @windows.get(other))
  }

  @check_approval(id, revision)
  @windows[id].deal.status = :approved
}

fn Schedule.deals(self) -> Map<Text, Deal> {
  claim every id: Text { identical(result.get(id), @windows.get(id)?.deal) }

  var deals = Map<Text, Deal>()
  for id, window in @windows { deals[id] = window.deal }
  deals
}

// Returns the windows as they'd be with these terms for the deal, as its next revision.
fn Schedule.with_terms(self, id: Str, terms: Terms) -> Windows {
  claim if succeeds {
    is_chained(result) and only_sets_terms(@windows, result, id, terms)
  }

  claim every plan: Windows {
    if is_amended(@windows, plan, id, terms) { succeeds }
  }

  deal = @window(id).deal
  if terms.start is :after(trigger) and not @windows.has(trigger.deal) {
    fail Refusal.no_such_trigger
  }

  var deals = @deals()
  deals[id] = Deal { ..deal, terms, revision: deal.revision + 1 }
  chains.place_all(deals)
}

// Replaces a deal's terms, which moves the deals that follow it too. A deal that's been sold stays
// sold, so this is refused if that would put any sold deal in another's way, or further into it.
//
// `says_sold` is whether the sender knows of a sale, which may have come since they read the deal.
pub fn Schedule.amend(edit self, id: Str, revision: Int, terms: Terms, says_sold: Bool = false) {
  // It never replaces terms that its sender hasn't read, whatever else is wrong with it.
  claim if old @windows.get(id) is some(was) and was.deal.revision != revision {
    fails Refusal.stale_revision
  }

  claim says_sold or keeps_sales(old @windows, @windows)
  claim if old @windows.get(id) is some(was) and was.deal.revision == revision {
    if was.deal.status is not :reserved and not says_sold { fails Refusal.is_sold }
  }

  claim if succeeds { only_sets_terms(old @windows, @windows, id, terms) }
  claim if fails { identical(self, old self) }

  // Amending a reservation is a change that its agent may make, so it never moves a sold deal.
  claim if old @windows.get(id) is some(was) and was.deal.status is :reserved {
    is_agents_own_change(was.deal.agent, old @windows, @windows)
  }

  // And it compares no deals, which in a dispute can hold up other writes for seconds.
  claim if old @windows.get(id)?.deal.status == :reserved {
    conflicts.conflict never called and overlaps.blocks_more never called
  }

  // It's accepted if its revision is current, and the new terms can be dated, leave no sold deal
  // behind a reservation, and leave no sold deals in conflict but those that `is_harmless` allows.
  claim every plan: Windows {
    if is_amended(old @windows, plan, id, terms)
        and old @windows[id].deal.revision == revision
        and (plan[id].deal.status is :reserved
          or says_sold and is_trigger_sold(terms, old @windows))
        and is_harmless(old @windows, plan) {
      succeeds
    }
  }

  deal = @window(id).deal
  if deal.revision != revision { fail Refusal.stale_revision }
  if deal.is_sold() and not says_sold { fail Refusal.is_sold }

  windows = @with_terms(id, terms)
  proof after_amending(self, windows, id, terms)
  if deal.is_sold() and not is_trigger_sold(terms, windows) { fail Refusal.trigger_not_sold }
  if has_new_overlap(id, @windows, windows) { fail Refusal.conflict }
  @windows = windows
}

pub fn Schedule.cancel(edit self, id: Str, says_sold: Bool = false) {
  claim says_sold or keeps_sales(old @windows, @windows)
  claim if old @windows.get(id) is some(was)
      and was.deal.status is not :reserved
      and not says_sold {
    fails Refusal.is_sold
  }

  claim succeeds
    == (old @windows.get(id) is some(window)
      and (window.deal.status is :reserved or says_sold)
      and window.deal.aired == Aired { premiere: none, finale: none }
      and every _, other in old @windows { not follows(other, id) })

  claim if succeeds { not @windows.has(id) }
  claim if fails { identical(self, old self) }
  claim every other: Text {
    other == id or identical(@windows.get(other), old @windows.get(other))
  }

  deal = @window(id).deal
  if deal.is_sold() and not says_sold { fail Refusal.is_sold }
  if deal.aired.premiere is not none { fail Refusal.has_aired }
  if @windows.any((_, other) => other.deal.terms.start is :after(trigger) and trigger.deal == id) {
    fail Refusal.has_dependents
  }

  @windows.retain((other, _) => other != id)
}

// Cancels each reservation whose latest start is earlier than `before`. One that a remaining deal
// follows has to stay, since that deal's dates come from it.
pub fn Schedule.clear_stale(edit self, before: DayNumber, today: DayNumber) {
  claim succeeds == (before <= today)
  claim if fails { identical(self, old self) }
  claim every id, now in @windows { identical(old @windows.get(id), now) }

  // There are no circles, so whatever stays has a deal that isn't stale at or after it in a chain.
  claim if succeeds {
    every id, was in old @windows {
      @windows.has(id)
        == (not is_stale(was, before) or any _, other in @windows { follows(other, id) })
    }
  }

  if before > today { fail Refusal.not_yet_stale }
  kept = kept_deals(@windows, before)
  @windows.retain((id, _) => kept.has(id))
}

// Returns the windows as they'd be with this day for the airing.
fn Schedule.with_airing(self, id: Str, airing: Airing, day: Day?) -> Windows {
  claim if succeeds {
    is_chained(result) and only_sets_airing(@windows, result, id, airing, day)
  }

  claim if succeeds { may_air(@windows[id].deal, airing, day) }
  claim if succeeds {
    every key, was in @windows { result[key].deal.status == was.deal.status }
  }

  claim if @windows.get(id) is some(window)
      and may_air(window.deal, airing, day)
      and day is some(known)
      and is_agreed(window, airing, known) {
    succeeds
  }

  claim every plan: Windows {
    if is_chained(plan)
        and only_sets_airing(@windows, plan, id, airing, day)
        and may_air(@windows[id].deal, airing, day) {
      succeeds
    }
  }

  deal = @window(id).deal
  if not deal.is_sold() { fail Refusal.not_sold }
  aired = deal.aired.with_day(airing, day)
  if not aired.is_in_order() { fail Refusal.out_of_order }

  var deals = @deals()
  deals[id] = Deal { ..deal, aired }
  prove if day is some(known) and is_agreed(@windows[id], airing, known) {
    is_plan_for(@windows, deals)
  }

  prove every plan: Windows {
    if is_chained(plan) and only_sets_airing(@windows, plan, id, airing, day) {
      is_plan_for(plan, deals)
    }
  }

  chains.place_all(deals)
}

// Records an airing that's within its agreed range.
pub fn Schedule.record(edit self, id: Str, airing: Airing, day: Day) {
  claim succeeds
    == (old @windows.get(id) is some(window)
      and may_air(window.deal, airing, day)
      and is_agreed(window, airing, day))
  claim if succeeds { only_sets_airing(old @windows, @windows, id, airing, day) }
  claim if fails { identical(self, old self) }

  // No date range widens, and no deal is lost or changes its terms or its saved status.
  claim every key, was in old @windows {
    @windows.get(key) is some(now)
      and narrowing.is_narrower(now, was)
      and now.deal.status == was.deal.status
  }

  claim loses_no_status(old @windows, @windows) by {
    narrowing_loses_no_status(old @windows, @windows)
  }

  windows = @with_airing(id, airing, day)
  if not @window(id).dates.of_airing(airing).has(day) { fail Refusal.outside_range }
  proof narrowing.everything_narrows(@windows, windows)
  @windows = windows
}

// Sets an airing to any day, or to none, for a buyer who broke the contract or a record that was
// wrong. This can widen ranges. It's a fact, so a conflict that it causes can't refuse it.
pub fn Schedule.force_airing(edit self, id: Str, airing: Airing, day: Day?) {
  claim if succeeds { may_air(old @windows[id].deal, airing, day) }

  // Otherwise it's only refused if the chain would run off the calendar.
  claim every plan: Windows {
    if is_chained(plan)
        and only_sets_airing(old @windows, plan, id, airing, day)
        and may_air(old @windows[id].deal, airing, day) {
      succeeds
    }
  }

  claim if succeeds { only_sets_airing(old @windows, @windows, id, airing, day) }
  claim if fails { identical(self, old self) }

  // No deal is lost or changes its terms, and one whose dates haven't widened isn't disputed.
  claim every key, was in old @windows {
    @windows.get(key) is some(now)
      and identical(now.deal.terms, was.deal.terms)
      and now.deal.is_sold() == was.deal.is_sold()
      and (now.deal.status == was.deal.status
        or now.deal.status is :disputed and not now.dates.is_within(was.dates))
  }

  // A day within its range widens nothing, even if it's forced.
  claim if day is some(known)
      and old @windows.get(id) is some(window)
      and is_agreed(window, airing, known) {
    every key, was in old @windows { @windows[key].dates.is_within(was.dates) }
  }

  claim if day is some(known)
      and old @windows.get(id) is some(window)
      and is_agreed(window, airing, known) {
    loses_no_status(old @windows, @windows)
  } by {
    narrowing_loses_no_status(old @windows, @windows)
  }

  claim disputes_every_push(old @windows, @windows)
  claim disputes_have_cause(old @windows, @windows)

  windows = @with_airing(id, airing, day)
  prove if day is some(known) and is_agreed(@windows[id], airing, known) {
    every key, was in @windows { windows[key].dates.is_within(was.dates) }
  } by {
    narrowing.everything_narrows(@windows, windows)
  }

  @windows = with_disputes(@windows, windows)
}
