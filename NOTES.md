# Notes

## Open questions about the spec
- **Should a title that an earlier release saved twice be merged or retired?** The ticket says that
  such doubles keep working, so each has its own deals, and rule 1 holds only within each. The same
  rights can still be sold once on each, and no route renames or removes a drama.

## Rules that must always hold
1. Nothing is sold twice. For any dates that the contracts and recorded airings allow, two deals
   that are each confirmed or secured never license the same rights on the same day, and neither
   licenses what the other holds back unless they have the same buyer, however they're amended. A
   disputed deal still keeps others out: only a forced or withdrawn airing can add to an overlap
   between sold deals, apart from one that's waited out.
2. A deal's dates follow from its contract and from the deals before it. However the buyers use
   their agreed ranges, the real dates fall between the earliest and the latest that we were shown.
3. Recording an airing for the first time, within its agreed range, never widens any date range,
   disputes a deal, or turns a confirmed one into a secured one.
4. Deals never depend on each other in a circle, or on a deal that's gone.
5. What's reported as safe to sell is safe: while buyers keep to their agreed ranges, no deal or
   holdback can reach those days.
6. Only a manager confirms or secures a deal, changes a sold one, records an airing or clears stale
   reservations, and nobody outside the staff sees anything.
7. A change that was acknowledged survives a crash, and one that was refused changes nothing.
8. An amendment never replaces any revision but the one that it names, however many arrive at once.
9. A report answers for everything that was asked, or is refused.
10. A confirmed deal's widest period avoids every conflicting exclusive and holdback of every
    confirmed or secured deal.
11. A sold deal that isn't disputed is secured exactly when its widest period overlaps a holdback
    that binds it and that it waits out. Otherwise it's confirmed.
12. Clearing never cancels or changes a sold deal, or a reservation that could still start on or
    after `before`.
13. `canceled` lists exactly the deals that clearing removed.
14. No amendment loses a holdback by leaving the field out.
15. No drama is added under a title that the catalog already has, however many arrive at once.
16. A sold deal is amended or canceled only by a request that says it's sold, however requests
    interleave.
17. A write with a parameter that it doesn't know changes nothing.

## Other rules
- Titles ignore capitals as Unicode does, so ß is ss, and any kind of space at either end. A dot
  above an i never counts, even beside another accent. Spaces inside a title count as they were
  typed.
- If an earlier release saved a title twice, `title_taken` names the one that the catalog lists
  first.
- Every length and delay is in days, and every deal is exclusive.
- A deal follows at most one other, which has to be for the same drama and is sold first.
- A deal waits out a holdback when it starts after an airing of the holdback's own deal, the
  holdback's `until` counts from that same airing, and the delay is greater than `until`'s `days`.
  Nothing else counts, and each holdback is judged separately.
- An overlap that's waited out stops only the waiting deal from being plainly confirmed. It never
  stops securing, refuses an amendment or causes a dispute, and it doesn't count as an overlap that
  the two deals already had.
- A deal stays secured while the deal whose holdback it waits out is disputed.
- A reservation never expires by itself, and doesn't keep a rival from being sold. The first to be
  confirmed or secured wins.
- Clearing goes by a reservation's latest start as it's shown, even if the airing that it follows is
  overdue. It names no revisions, so it judges a reservation that was just amended by its new dates.
- Clearing leaves a stale reservation that a live one follows, and those before it in its chain. The
  reply is still 200, and doesn't name them.
- Clearing checks the caller, then the query, then that `before` is a date, then the drama, and then
  that `before` isn't after today. A `before` earlier than 1900 is accepted, and clears nothing.
- Reservations have no limit for each agent, so one agent can use up a drama's 1,000 deals. Until
  it's canceled, a reservation also blocks any change that would push its dates past 8999.
- Two holdbacks never conflict.
- Terms are refused if the latest agreed finale is after the period, or if a holdback would always
  end before it begins. One that only turns out that way shows an `until` before its `from`, and
  holds nothing back.
- Data that an earlier release saved still opens, and isn't repaired. A backward holdback that it
  accepted stays, and keeps others out of its widest period, until the deal is amended. Its deal can
  still be confirmed.
- An earlier release could leave a deal confirmed while it overlapped a disputed deal's holdback
  that it waits out. That deal is now shown as secured.
- A holdback's end that leaves out its `days` is on the day of its event, in an amendment too.
- Only an accepted amendment raises a deal's revision. So a manager's edit with `sold=true` applies
  whether or not the deal has been sold since they read it.
- `sold` is read as the report's flag is. `1`, `on` and `yes` count as true, and an empty or
  repeated one gets 400.
- An amendment is refused if it would make two sold deals overlap anywhere new, all down the chain.
  It changes no status but between confirmed and secured, and keeps the deal's recorded airings even
  if that puts them in breach.
- An amendment that changes a sold deal's buyer is judged like any other. It gets `conflict` if a
  holdback would then bind a sold deal on days when the two didn't already contest those rights.
- In a dispute, each overlap that an amendment leaves has to lie inside a single one that the two
  deals had. That refuses a few harmless ones, such as joining two holdbacks that overlap a rival,
  or shortening a period so that its holdback takes days that the period had.
- In a dispute, an amendment may end the waiting on days that the two deals contest anyway.
- A forced or withdrawn airing disputes each sold deal whose dates it widens, if that deal then
  overlaps another anywhere new, as for an amendment. That includes a rival which it already
  overlapped. The deal that didn't move isn't disputed, and a manager can still amend it.
- A canceled deal is deleted. A deal can't be canceled if it has aired, or if another follows it,
  unless both are cleared in one call.
- Canceling names no revision, so a manager can cancel a deal that a colleague has just amended.
- Airings are only recorded on sold deals, a premiere before its finale, and not before their date
  has begun somewhere in the world.
- An airing may be recorded before the one that its deal follows. It narrows the deals after it, but
  not those before it or its own start, since one buyer's airing doesn't bind an earlier buyer.
- An airing outside its range takes `force`. So does correcting a recorded date, even to another day
  of the agreed range, which shifts the chain and can dispute a deal.
- A late airing never lengthens its own deal's period, even if the finale then falls after it. Those
  days are reported as safe, and a rival that has them stays confirmed. More days take an amendment.
- A dispute doesn't clear by itself, even if the airing is withdrawn or the two deals come to have
  the same buyer. A manager confirms or secures it again.
- Time passing never narrows a range, since an airing may have happened without being recorded.
  "Today" in the report is the date in UTC.
- The report gives an `after` even if a deal with that start would pass 8999. Reserving that deal
  gets `outside_calendar`.
- The report refuses an unknown parameter before it looks at any value. An empty `from` or `until`
  counts as left out.
- A write refuses an unknown parameter before it looks at the caller's job, the ids in its path, its
  body or its idempotency key. So an agent who sends one to a managers' route gets 400, and not 403.
- A manager chooses a colleague's first password, and can sign in as them until they change it.
  Nobody can reset a password, enable an account again or disable the newest head manager.
- Head managers that an earlier release added rank equally, so neither can disable the other. The
  staff list shows every head manager as a `manager`.
- Only a head manager can disable a manager. The accounts that a disabled manager made still work,
  and a disabled agent's reservations stay.
