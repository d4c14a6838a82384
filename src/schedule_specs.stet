// The terms that Schedule's claims are worded in. They repeat some of the code on purpose, so that
// one slip can't change both.
part of schedule

// README.md promises room for this many deals. A claim that used `max_deals` would hold whatever
// that was changed to.
const promised_deals = 1000

spec fn keeps_sales(before: Windows, after: Windows) -> Bool {
  every id, was in before {
    if was.deal.status is not :reserved {
      after.get(id) is some(now)
        and now.deal.status is not :reserved
        and identical(now.deal.terms, was.deal.terms)
    }
  }
}

spec fn new_deal(terms: Terms, agent: Text) -> Deal {
  Deal {
    terms,
    agent,
    status: :reserved,
    revision: 1,
    aired: Aired { premiere: none, finale: none },
  }
}

// Whether this deal has those terms as its next revision, and nothing else about any deal has
// changed but its dates.
spec fn only_sets_terms(before: Windows, after: Windows, id: Text, terms: Terms) -> Bool {
  before.get(id) is some(was)
    and identical(after.get(id)?.deal, Deal { ..was.deal, terms, revision: was.deal.revision + 1 })
    and every other: Text {
      other == id or identical(after.get(other)?.deal, before.get(other)?.deal)
    }
}

// Whether `plan` has the same deals with dates that follow from them, but one has these terms.
spec fn is_amended(before: Windows, plan: Windows, id: Text, terms: Terms) -> Bool {
  is_chained(plan)
    and before.has(id)
    and (every key, _ in plan { before.has(key) })
    and every key, was in before {
      plan.get(key) is some(now)
        and identical(now.deal.terms, if key == id { terms } else { was.deal.terms })
        and now.deal.status == was.deal.status
        and now.deal.aired == was.deal.aired
    }
}

// Whether this airing has that day, and nothing else about any deal has changed but its status.
spec fn only_sets_airing(
  before: Windows,
  after: Windows,
  id: Text,
  airing: Airing,
  day: Day?,
) -> Bool {
  before.has(id) and (every key, _ in after { before.has(key) }) and every key, was in before {
    aired = Aired {
      premiere: if key == id and airing is :premiere { day } else { was.deal.aired.premiere },
      finale: if key == id and airing is :finale { day } else { was.deal.aired.finale },
    }

    after.get(key) is some(now)
      and identical(now.deal, Deal { ..was.deal, aired, status: now.deal.status })
  }
}

// Whether the deal is sold, and this would leave its finale with a premiere on or before its day.
spec fn may_air(deal: Deal, airing: Airing, day: Day?) -> Bool {
  premiere = if airing is :premiere { day } else { deal.aired.premiere }
  finale = if airing is :finale { day } else { deal.aired.finale }
  deal.status is not :reserved
    and if finale is some(last) { premiere is some(first) and first <= last }
}

spec fn is_agreed(window: Window, airing: Airing, day: Day) -> Bool {
  range = if airing is :premiere { window.dates.premiere } else { window.dates.finale }
  range.earliest <= day <= range.latest
}

// Whether each deal has the status that it was shown with, or has gone from secured to confirmed.
spec fn loses_no_status(before: Windows, after: Windows) -> Bool {
  every id, was in before {
    after.get(id) is some(now)
      and (shown_status(now, after) == shown_status(was, before)
        or shown_status(now, after) is :confirmed and shown_status(was, before) is :secured)
  }
}
