# Notes

The spec has no open questions.

## Rules that must always hold
1. Nothing is sold twice. For any dates that the contracts and recorded airings allow, two deals
   that are each confirmed or secured never license the same rights on the same day, and neither
   licenses what the other holds back unless they have the same buyer, however they're amended. A
   disputed deal still keeps others out: only a forced or withdrawn airing can add to an overlap
   between sold deals, apart from one that's waited out.
2. A sold deal that isn't disputed is secured exactly when its widest period overlaps a holdback
   that binds it and that it waits out. Otherwise it's confirmed, and its widest period avoids every
   conflicting exclusive and holdback of every confirmed or secured deal.
3. A deal's dates follow from its contract and from the deals before it, which never form a circle
   or include a deal that's gone. However the buyers use their agreed ranges, the real dates fall
   between the earliest and the latest that we were shown.
4. Recording an airing for the first time, within its agreed range, never widens any date range,
   disputes a deal, or turns a confirmed one into a secured one.
5. A report answers for everything that was asked, or is refused. What it calls safe is safe: while
   buyers keep to their agreed ranges, no deal or holdback can reach those days.
6. Only a manager confirms or secures a deal, changes a sold one, records an airing or clears stale
   reservations, and nobody outside the staff sees anything.
7. A change that was acknowledged survives a crash or an upgrade. One that was refused changes
   nothing, and a write with a parameter that it doesn't know is always refused.
8. Nobody changes more of a deal than they said, however requests interleave. An amendment replaces
   only the revision that it names, and loses no holdback by leaving the field out. A sold deal is
   amended or canceled only by a request that says it's sold.
9. Clearing never cancels or changes a sold deal, or a reservation that could still start on or
   after `before`, and `canceled` lists exactly the deals that it removed.
10. No drama is added under a title that the catalog already has, however many arrive at once.

## Other rules

### The catalog
- Titles ignore capitals as Unicode does, so ß is ss, and any kind of space at either end. A dot
  above an i never counts, even beside another accent. Spaces inside a title count as they were
  typed.
- No route renames or removes a drama, so a title that an earlier release saved twice is neither
  merged nor retired. Rule 1 holds only within each copy, and `title_taken` names the one that the
  catalog lists first.
- A false `from` restarts `GET /dramas` at its first page.

### Terms and selling
- A deal follows at most one other, which has to be for the same drama.
- Terms are refused if the latest agreed finale is after the period, or if a holdback would always
  end before it begins. One that only turns out that way shows an `until` before its `from`, and
  holds nothing back.
- Two holdbacks never conflict.
- A reservation never expires by itself.
- Reservations have no limit for each agent, so one agent can use up a drama's 1,000 deals. Until
  it's canceled, a reservation also blocks any change that would push its dates past 8999.
- Each holdback is waited out separately, and never through a longer chain. An overlap that's waited
  out stops only the waiting deal from being plainly confirmed. It never stops securing, refuses an
  amendment or causes a dispute, and it doesn't count as an overlap that the two deals already had.
- A deal stays secured while the deal whose holdback it waits out is disputed.

### Amending and canceling
- An amendment moves the deals that follow, without listing them or raising their revisions. It
  changes no status but between confirmed and secured.
- Only an accepted amendment raises a deal's revision, and canceling names none. So a manager's edit
  with `sold=true` applies whether or not the deal has been sold since they read it, and they can
  cancel a deal that a colleague has just amended.
- An amendment is refused if it would make two sold deals overlap anywhere new, all down the chain.
  That includes a change of buyer after which a holdback would bind a sold deal, on days when the
  two didn't already contest those rights.
- In a dispute, each overlap that an amendment leaves has to lie inside a single one that the two
  deals had. That refuses a few harmless ones, such as joining two holdbacks that overlap a rival,
  or shortening a period so that its holdback takes days that the period had.
- A canceled deal is deleted.
- A deal that has aired can't be canceled, but its rights can be amended, like its other terms. It
  keeps its recorded airings, even if that puts them in breach.

### Airings and disputes
- An airing can't be recorded before its date has begun somewhere in the world.
- An airing may be recorded before the one that its deal follows. It narrows the deals after it, but
  not those before it or its own start, since one buyer's airing doesn't bind an earlier buyer.
- Correcting a recorded date takes `force`, even to another day of the agreed range. It shifts the
  chain, and can dispute a deal.
- A late airing never lengthens its own deal's period, even if the finale then falls after it. Those
  days are reported as safe, and a rival that has them stays confirmed. More days take an amendment.
- A forced or withdrawn airing disputes each sold deal whose dates it widens, if that deal then
  overlaps another anywhere new, as for an amendment. That includes a rival which it already
  overlapped. The deal that didn't move isn't disputed, and a manager can still amend it.
- A dispute doesn't clear by itself, even if the airing is withdrawn or the two deals come to have
  the same buyer.
- Time passing never narrows a range, since an airing may have happened without being recorded.

### The report
- "Today" is the date in UTC, and an empty `from` or `until` counts as left out.
- `overdue` lists only a deal's first missing airing.
- The report gives an `after` even if a deal with that start would pass 8999. Reserving that deal
  gets `outside_calendar`.

### Clearing
- Clearing goes by a reservation's latest start as it's shown, even if the airing that it follows is
  overdue. It names no revisions, so it judges a reservation that was just amended by its new dates.
- The reply is 200 even if stale reservations had to stay, and doesn't name them.
- Clearing checks the caller, then the query, then that `before` is a date, then the drama, and then
  that `before` isn't after today. A `before` earlier than 1900 is accepted, and clears nothing.

### Query parameters
- `sold` and `ignore_reservations` take `1`, `on` and `yes` as true, and `0`, `off` and `no` as
  false. An empty or repeated one gets 400.
- The report refuses an unknown parameter before it looks at any value.
- A write checks that the caller may use its route before it looks at the query. So an agent who
  sends an unknown parameter to a managers' route gets 403, and not 400. The parameter is refused
  before the write looks at the ids in its path, whose deal it is, its body or its idempotency key.

### Staff
- A manager chooses a colleague's first password, and can sign in as them until they change it.
  Nobody can reset a password, enable an account again or disable the newest head manager.
- Only a head manager can disable a manager. The accounts that a disabled manager made still work,
  and a disabled agent's reservations stay.
- The staff list shows every head manager as a `manager`.
- A 21st login ends that person's least recently used session.
- Repeating `POST /staff` with its idempotency key gets 409 `already_done`.

### Saved data
- A bulk load such as slow/largest.py can leave over 2 GB of files, and starting on them can take a
  minute.
- What an earlier release saved isn't repaired. A backward holdback that it accepted stays, and
  keeps others out of its widest period, until the deal is amended. Its deal can still be confirmed.
- An earlier release could leave a deal confirmed while it overlapped a disputed deal's holdback
  that it waits out. That deal is shown as secured.
- Head managers that an earlier release added rank equally, so neither can disable the other.
