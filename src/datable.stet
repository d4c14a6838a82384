// The proof that deals which can be given dates are never refused for a circle or for the calendar.
import ./chains { follows_contract, is_chained, place }
import ./deal { Deal, Windows }
import ./narrowing { is_in_range }

// Whether `plan` has dates for just these deals, and each of their airings is within its range
// there.
pub spec fn is_plan_for(plan: Windows, deals: Map<Text, Deal>) -> Bool {
  is_chained(plan) and (every id, _ in plan { deals.has(id) }) and every id, deal in deals {
    plan.get(id) is some(planned)
      and identical(deal.terms, planned.deal.terms)
      and is_in_range(deal.aired.premiere, planned.deal.aired.premiere, planned.dates.premiere)
      and is_in_range(deal.aired.finale, planned.deal.aired.finale, planned.dates.finale)
  }
}

pub spec fn is_datable(deals: Map<Text, Deal>) -> Bool {
  any plan: Windows { is_plan_for(plan, deals) }
}

// Whether `windows` has dates for some of these deals.
pub spec fn is_part_of(windows: Windows, deals: Map<Text, Deal>) -> Bool {
  is_chained(windows)
    and every id, window in windows { deals.get(id) is some(deal) and identical(window.deal, deal) }
}

proof fn stays_within_plan(deals: Map<Text, Deal>, plan: Windows, windows: Windows, id: Text) {
  require is_plan_for(plan, deals), is_part_of(windows, deals), windows.has(id)
  decreases windows[id].depth
  claim windows[id].dates.is_within(plan[id].dates)

  if deals[id].terms.start is :after(trigger) {
    stays_within_plan(deals, plan, windows, trigger.deal)
  }
}

proof fn fits_plan(deals: Map<Text, Deal>, plan: Windows, windows: Windows, id: Text) {
  require is_plan_for(plan, deals), is_part_of(windows, deals), deals.has(id)
  claim chains.fits_calendar(deals[id], windows)

  if deals[id].terms.start is :after(trigger) and windows.has(trigger.deal) {
    stays_within_plan(deals, plan, windows, trigger.deal)
  }
}

pub proof fn next_fits_calendar(deals: Map<Text, Deal>, windows: Windows, id: Text) {
  require is_part_of(windows, deals), deals.has(id)
  claim if is_datable(deals) { chains.fits_calendar(deals[id], windows) }

  prove every plan: Windows {
    if is_plan_for(plan, deals) { chains.fits_calendar(deals[id], windows) }
  } by {
    fits_plan(deals, plan, windows, id)
  }
}

// Whether each deal that isn't in `windows` follows another that isn't.
pub spec fn is_stuck(deals: Map<Text, Deal>, windows: Windows) -> Bool {
  every id, deal in deals { windows.has(id) or chains.lacks_trigger(deal, windows) }
}

proof fn planned_is_placed(deals: Map<Text, Deal>, plan: Windows, windows: Windows, id: Text) {
  require is_plan_for(plan, deals), is_stuck(deals, windows), deals.has(id)
  decreases plan[id].depth
  claim windows.has(id)

  if deals[id].terms.start is :after(trigger) {
    planned_is_placed(deals, plan, windows, trigger.deal)
  }
}

pub proof fn stuck_means_circle(deals: Map<Text, Deal>, windows: Windows, left: Text) {
  require is_stuck(deals, windows), deals.has(left), not windows.has(left)
  claim not is_datable(deals)

  prove every plan: Windows {
    if is_plan_for(plan, deals) { windows.has(left) }
  } by {
    planned_is_placed(deals, plan, windows, left)
  }
}
