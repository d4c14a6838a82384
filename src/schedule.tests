import ./deal { Status }
import ./rights { NamedRights, Rights, Territory }
import ./samples { after, broadcast, holding_back, on, short_streaming, spanish_in }
import ./terms { Holdback, Point }

fn Schedule.sell(edit self, id: Str, terms: Terms) {
  @reserve(id, terms, "ayla")
  @confirm(id, 1)
}

fn Schedule.amend_sold(edit self, id: Str, revision: Int, terms: Terms) {
  @amend(id, revision, terms, says_sold: true)
}

// Returns a schedule in which these deals are confirmed, under the ids "a", "b" and so on.
fn sold(deals: [Terms]) -> Schedule {
  var schedule = Schedule.new()
  for i, terms in deals { schedule.sell("{Char(u8('a' + i))}", terms) }
  schedule
}

test "one exclusive period can follow another, but can't share a day with it" {
  first = broadcast("ES", on(1000))
  expect sold([first, broadcast("ES", on(each(901, 1000, 1099)))]) fails :conflict
  _ = sold([first, broadcast("ES", on(900)), broadcast("ES", on(1100))])
  _ = sold([first, broadcast("CL", on(1000)), short_streaming("ES", on(1000))])
}

test "a period whose start isn't known takes every day that it could cover" {
  // It starts between days 1020 and 1060, so it may last until 1159.
  chain: List<Terms> = [broadcast("ES", on(1000)), broadcast("CL", after("a", :finale, 0))]
  expect sold(chain + [broadcast("CL", on(each(921, 1159)))]) fails :conflict
  _ = sold(chain + [broadcast("CL", on(920)), broadcast("CL", on(1160))])
}

test "a holdback keeps others out, whichever deal is confirmed first" {
  held = holding_back(broadcast("ES", on(1000)), "ES", 90)  // until day 1150 at the latest
  expect sold([held, short_streaming("ES", on(1150))]) fails :conflict
  expect sold([short_streaming("ES", on(1150)), held]) fails :conflict
  _ = sold([held, short_streaming("ES", on(1151)), short_streaming("CL", on(1000))])
}

test "holdbacks may overlap each other, and their own deal's period" {
  spain = holding_back(broadcast("ES", on(1000)), "MX", 90)
  _ = sold([spain, Terms { ..holding_back(broadcast("CL", on(1000)), "MX", 90), buyer: "Mega" }])
  _ = sold([holding_back(short_streaming("ES", on(1000)), "ES", 90)])
}

test "a reservation doesn't keep another deal from being confirmed" {
  var schedule = Schedule.new()
  schedule.reserve("early", broadcast("ES", on(1000)), "ayla")
  schedule.sell("late", broadcast("ES", on(1000)))
  expect schedule.confirm("early", 1) fails :conflict
}

test "a chain is confirmed from its beginning" {
  var schedule = Schedule.new()
  schedule.reserve("a", broadcast("ES", on(1000)), "ayla")
  expect schedule.sell("b", broadcast("CL", after("a", :premiere, 7))) fails :trigger_not_sold
  for id in ["a", "b"] { schedule.confirm(id, 1) }
}

test "a drama has room for 1,000 deals" {
  var schedule = Schedule.new()
  terms = broadcast("ES", on(1000))
  for i in 0..1000 { schedule.reserve("{i}", terms, "ayla") }
  expect schedule.reserve("more", terms, "ayla") fails :too_many_deals
}

// Each of these starts when the one before it ends its run.
fn chain_of_three() -> Schedule {
  sold([
    broadcast("ES", on(1000)),
    broadcast("CL", after("a", :finale, 0)),
    broadcast("MX", after("b", :finale, 0)),
  ])
}

fn Schedule.start_of(self, id: Str) -> (Int, Int) {
  start = @window(id).dates.start
  (start.earliest, start.latest)
}

test "an amendment moves the whole chain" {
  var schedule = chain_of_three()
  expect schedule.start_of("c") == (1040, 1120)
  schedule.amend_sold("a", 1, broadcast("ES", on(2000)))
  expect schedule.start_of("c") == (2040, 2120)
  expect schedule.window("c").deal.status is :approved
}

test "a deal can be moved behind one that was reserved later" {
  var schedule = chain_of_three()
  schedule.sell("d", broadcast("AR", on(3000)))
  schedule.amend_sold("b", 1, broadcast("CL", after("d", :premiere, 5)))
  expect schedule.start_of("c") == (3025, 3075)
}

test "an amendment that would close a circle, or depend on nothing, is refused" {
  var schedule = chain_of_three()
  expect schedule.amend_sold(
    "a",
    1,
    broadcast("ES", after(each("a", "b", "c"), :premiere, 0)),
  ) fails :circle
  expect schedule.amend_sold(
    "a",
    1,
    broadcast("ES", after("z", :premiere, 0)),
  ) fails :no_such_trigger
}

test "an amendment can't push a confirmed deal further down the chain onto another" {
  var schedule = chain_of_three()
  schedule.sell("d", broadcast("MX", on(1221)))  // The last day that "c" can have is 1219.
  schedule.amend_sold("a", 1, broadcast("ES", on(1001)))
  expect schedule.amend_sold("a", 2, broadcast("ES", on(1002))) fails :conflict
}

test "a confirmed deal can't be made to follow a reservation" {
  var schedule = chain_of_three()
  schedule.reserve("d", broadcast("AR", on(3000)), "ayla")
  expect schedule.amend_sold(
    "b",
    1,
    broadcast("CL", after("d", :finale, 0)),
  ) fails :trigger_not_sold
}

test "an amendment is refused as stale, and then as sold, whatever else is wrong with it" {
  var schedule = chain_of_three()
  schedule.reserve("d", broadcast("AR", on(3000)), "ayla")
  (terms, reason) = each(
    (broadcast("CL", after("c", :finale, 0)), Refusal.circle),
    (broadcast("CL", after("d", :finale, 0)), Refusal.trigger_not_sold),
    (broadcast("CL", after("z", :finale, 0)), Refusal.no_such_trigger),
    (broadcast("ES", on(1000)), Refusal.conflict),
  )

  expect schedule.amend("b", each(0, 2), terms, says_sold: each(false, true)) fails :stale_revision
  expect schedule.amend("b", 1, terms) fails :is_sold
  expect schedule.amend_sold("b", 1, terms) fails reason
}

test "a chain is canceled from its end, which frees its days" {
  var schedule = chain_of_three()
  expect schedule.cancel("b", says_sold: true) fails :has_dependents
  for id in ["c", "b"] { schedule.cancel(id, says_sold: true) }
  expect schedule.cancel("b", says_sold: true) fails :no_such_deal
  schedule.sell("d", broadcast("CL", on(1020)))
}

// "a" starts on day 1000, "b" by 1060, "c" by 1120, and "d", which also follows "a", by 1010.
fn reserved_chains() -> Schedule {
  var schedule = Schedule.new()
  schedule.reserve("a", broadcast("ES", on(1000)), "ayla")
  schedule.reserve("b", broadcast("CL", after("a", :finale, 0)), "ayla")
  schedule.reserve("c", broadcast("MX", after("b", :finale, 0)), "baran")
  schedule.reserve("d", broadcast("PE", after("a", :premiere, 0)), "baran")
  schedule
}

test "a stale reservation is cleared unless a live one follows it, however far down its chain" {
  (before, left) = each((1010, "abcd"), (1011, "abc"), (1061, "abc"), (1120, "abc"), (1121, ""))
  var schedule = reserved_chains()
  schedule.clear_stale(before, today: 2000)
  expect schedule.windows.keys().join("") == left
}

test "clearing leaves a sold deal, however old" {
  var schedule = reserved_chains()
  schedule.confirm("a", 1)
  schedule.clear_stale(2000, today: 2000)
  expect schedule.windows.keys() == ["a"]
}

test "nothing is cleared before a day that's still to come" {
  var schedule = reserved_chains()
  expect schedule.clear_stale(2001, today: 2000) fails :not_yet_stale
  expect schedule.windows.size == 4
}

test "each airing narrows the deals that follow it" {
  var schedule = chain_of_three()
  schedule.record("a", :premiere, 1004)
  expect schedule.start_of("b") == (1024, 1054) and schedule.start_of("c") == (1044, 1114)
  schedule.record("a", :finale, 1030)
  expect schedule.start_of("b") == (1030, 1030) and schedule.start_of("c") == (1050, 1090)
}

test "a deal that was in the way of its own trigger is confirmed once that has aired" {
  var schedule = sold([holding_back(broadcast("ES", on(1000)), "ES", 90)])
  expect schedule.sell("b", short_streaming("ES", after("a", :finale, 91))) fails :conflict
  schedule.record("a", :premiere, 1000)
  schedule.record("a", :finale, 1050)
  schedule.confirm("b", 1)
}

test "airings may be reported out of their chain's order, but a premiere comes before its finale" {
  var schedule = chain_of_three()
  expect schedule.record("b", :finale, 1080) fails :out_of_order
  schedule.record("b", :premiere, 1040)
  expect schedule.start_of("b") == (1020, 1060) and schedule.start_of("c") == (1060, 1090)
}

test "an airing is refused a day outside its range, or on a reservation" {
  var schedule = chain_of_three()
  expect schedule.record("a", :premiere, each(999, 1011)) fails :outside_range
  schedule.reserve("d", broadcast("AR", on(1000)), "ayla")
  expect schedule.record("d", :premiere, 1000) fails :not_sold
}

test "a recorded airing can be repeated, but not quietly changed or canceled" {
  var schedule = sold([broadcast("ES", on(1000))])
  for _ in 0..2 { schedule.record("a", :premiere, 1010) }
  expect schedule.record("a", :premiere, 1009) fails :outside_range
  expect schedule.cancel("a", says_sold: true) fails :has_aired
}

fn Schedule.statuses(self) -> List<Status> { @windows.map((_, window) => window.deal.status) }

// "b" was to end by day 1159, and "d" begins the day after. Then "a" airs its finale a day late.
fn after_late_finale() -> Schedule {
  var schedule = chain_of_three()
  schedule.sell("d", broadcast("CL", on(1160)))
  schedule.record("a", :premiere, 1010)
  schedule.force_airing("a", :finale, 1061)
  schedule
}

test "a late airing moves the chain, and disputes only the deal that it pushed onto another" {
  schedule = after_late_finale()
  expect schedule.start_of("b") == (1061, 1061) and schedule.start_of("c") == (1081, 1121)
  expect schedule.statuses() == [:approved, :disputed, :approved, :approved]
}

test "a disputed deal still keeps others out, and is confirmed again once it's clear" {
  var schedule = after_late_finale()
  expect schedule.sell("e", broadcast("CL", on(1000))) fails :conflict
  expect schedule.confirm("b", 1) fails :conflict
  schedule.amend_sold("b", 1, Terms { ..broadcast("CL", after("a", :finale, 0)), days: 99 })
  schedule.confirm("b", 2)
}

test "a dispute doesn't hold up other changes, and can't be spread by an amendment" {
  var schedule = after_late_finale()
  schedule.record("d", :premiere, 1160)
  schedule.amend_sold("d", 1, Terms { ..broadcast("CL", on(1160)), buyer: "Mega" })
  schedule.sell("e", broadcast("AR", on(1100)))
  expect schedule.amend_sold("b", 1, broadcast("AR", after("a", :finale, 0))) fails :conflict
  expect schedule.statuses() == [:approved, :disputed, :approved, :approved, :approved]
}

test "an amendment can't take more of a disputed deal's days, or give it more of its rival's" {
  var schedule = after_late_finale()
  (id, terms) = each(
    ("d", broadcast("CL", on(1159))),
    ("d", Terms { ..broadcast("CL", on(1061)), days: 365 }),
    ("b", Terms { ..broadcast("CL", after("a", :finale, 0)), days: 101 }),
    ("b", broadcast("CL", after("a", :finale, 1))),
  )

  expect schedule.amend_sold(id, 1, terms) fails :conflict
}

test "an amendment can only add a holdback over a disputed deal's days if it's that buyer's own" {
  var schedule = after_late_finale()
  holdback = Holdback {
    rights: spanish_in("CL", :broadcast),
    from: Point { event: :start, days: -1 },
    until: Point { event: :start },
  }

  terms = Terms { ..broadcast("CL", on(1160)), holdbacks: [holdback] }
  expect schedule.amend_sold("d", 1, Terms { ..terms, buyer: "Mega" }) fails :conflict
  schedule.amend_sold("d", 1, terms)
}

test "a deal in dispute can change its buyer only if its holdback then binds no more days" {
  var schedule = after_late_finale()
  holdback = Holdback {
    rights: spanish_in("CL", :broadcast),
    from: Point { event: :start, days: each(0, -1) },
    until: Point { event: :end },
  }

  terms = Terms { ..broadcast("CL", on(1160)), holdbacks: [holdback] }
  schedule.amend_sold("d", 1, terms)
  _ = schedule.amend_sold("d", 2, Terms { ..terms, buyer: "Mega" }) catch :conflict {}
  expect schedule.window("d").deal.terms.buyer
    == if holdback.from.days == 0 { "Mega" } else { "Nova" }
}

fn in_territories(territories: List<Territory>, terms: Terms) -> Terms {
  rights = Rights.of(NamedRights { territories, languages: ["es"], media: [:broadcast] })
  Terms { ..terms, rights }
}

test "a deal in dispute can gain what its rival doesn't have, but not what it has" {
  var schedule = after_late_finale()
  schedule.amend_sold("b", 1, in_territories(["CL", "PE"], broadcast("CL", after("a", :finale, 0))))
  longer = Terms { ..broadcast("CL", on(1160)), days: 365 }
  schedule.amend_sold("d", 1, in_territories(["CL", "BO"], longer))
  expect schedule.amend_sold("d", 2, in_territories(["CL", "PE"], longer)) fails :conflict
}

test "a confirmed deal is disputed too if it's pushed further onto a disputed one" {
  var schedule = sold([
    broadcast("ES", on(1000)),
    broadcast("MX", on(1000)),
    broadcast("CL", after("a", :premiere, 0)),
    broadcast("CL", after("b", :premiere, 110)),
  ])

  schedule.force_airing("a", :premiere, 1011)
  expect schedule.statuses() == [:approved, :approved, :disputed, :approved]
  schedule.force_airing("b", :premiere, 950)
  expect schedule.statuses() == [:approved, :approved, :disputed, :disputed]
}

test "withdrawing an airing widens the chain again, and disputes what was sold on the strength of it" {
  var schedule = chain_of_three()
  schedule.record("a", :premiere, 1000)
  schedule.record("a", :finale, 1020)
  schedule.sell("d", broadcast("CL", on(1120)))
  expect schedule.force_airing("a", :premiere, each(none, some(1021))) fails :out_of_order
  schedule.force_airing("a", :finale, none)
  expect schedule.start_of("b") == (1020, 1050) and schedule.window("b").deal.status is :disputed
}

test "in a dispute, an amendment can end the waiting only on days that were contested anyway" {
  // The second holdback isn't waited out. The early premiere brings "b" into it, from day 1011.
  var terms = holding_back(broadcast("ES", on(1000)), "ES", 90)
  last_day = each(1039, 1040)
  terms.holdbacks.push(Holdback {
    ..terms.holdbacks[0],
    until: Point { event: :start, days: last_day - 1000 },
  })

  var schedule = sold([terms])
  schedule.reserve("b", short_streaming("ES", after("a", :finale, 91)), "ayla")
  schedule.secure("b", 1)
  schedule.force_airing("a", :premiere, 900)
  expect schedule.statuses() == [:disputed, :disputed]

  terms.holdbacks[0].until = Point { event: :start, days: 40 }  // the same widest days
  _ = schedule.amend_sold("a", 1, terms) catch :conflict {}
  expect schedule.window("a").deal.revision == if last_day == 1040 { 2 } else { 1 }
}
