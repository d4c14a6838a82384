// The lemmas that Schedule's claims need.
part of schedule

// What `amend` needs to know about the windows that new terms give.
proof fn after_amending(schedule: Schedule, after: Windows, id: Text, terms: Terms) {
  require is_chained(after), only_sets_terms(schedule.windows, after, id, terms)
  claim every plan: Windows {
    if is_amended(schedule.windows, plan, id, terms) and is_harmless(schedule.windows, plan) {
      is_harmless(schedule.windows, after)
    }
  } by {
    prove every key, now in after { now.dates.is_within(plan[key].dates) } by {
      same_deals_same_dates(plan, after, key)
    }

    overlaps.narrower_is_harmless(schedule.windows, plan, after)
  }

  claim every key, now in after {
    if key != id and now.deal.is_sold() { is_trigger_sold(now.deal.terms, after) }
  } by {
    triggers_stay_sold(schedule, after, id)
  }

  claim every key, was in schedule.windows {
    if not schedule.windows[id].deal.is_sold() and was.deal.is_sold() {
      after[key].dates == was.dates
    }
  } by {
    sold_dates_stay(schedule, after, key)
  }
}

// Dates come from the terms and the airings alone.
proof fn same_deals_same_dates(plan: Windows, after: Windows, id: Text) {
  require is_chained(plan), is_chained(after), after.has(id)
  require every key, now in after {
    plan.get(key) is some(planned)
      and identical(now.deal.terms, planned.deal.terms)
      and now.deal.aired == planned.deal.aired
  }

  decreases after[id].depth
  claim after[id].dates == plan[id].dates

  if after[id].deal.terms.start is :after(trigger) {
    same_deals_same_dates(plan, after, trigger.deal)
  }
}

proof fn triggers_stay_sold(schedule: Schedule, after: Windows, id: Text) {
  require every key: Text {
    after.get(key)?.deal.status == schedule.windows.get(key)?.deal.status
  }

  require every key, now in after {
    key == id or identical(now.deal.terms, schedule.windows[key].deal.terms)
  }

  claim every key, now in after {
    if key != id and now.deal.is_sold() { is_trigger_sold(now.deal.terms, after) }
  }
}

// A sold deal only follows other sold deals, so nothing else can move it.
proof fn sold_dates_stay(schedule: Schedule, after: Windows, id: Text) {
  require is_chained(after), schedule.windows.get(id) is some(window) and window.deal.is_sold()
  require every key, was in schedule.windows {
    if was.deal.is_sold() { identical(after.get(key)?.deal, was.deal) }
  }

  decreases schedule.windows[id].depth
  claim after[id].dates == schedule.windows[id].dates

  if schedule.windows[id].deal.terms.start is :after(trigger) {
    sold_dates_stay(schedule, after, trigger.deal)
  }
}

proof fn narrowing_loses_no_status(before: Windows, after: Windows) {
  require every id, _ in after { before.has(id) }
  require every id, was in before {
    after.get(id) is some(now)
      and narrowing.is_narrower(now, was)
      and now.deal.status == was.deal.status
  }

  claim loses_no_status(before, after)

  narrowing.waiting_narrows(before, after)
}
