# Reviews

## 2027-01-07, at 32f3acd

**No bug was found.** All of this was tried on the built server, over HTTP:
- 90,000 random changes to 1,286 small dramas, by a manager and two agents, with 32 restarts. The
  refusals, dates, statuses, `conflicts`, `changed`, `canceled` and reports agreed with a separate
  model that works day by day.
- Misspelled, repeated, null and oversized fields and parameters, Turkish names, and the calendar's
  ends. Strangers, agents and a disabled manager on the routes that aren't theirs.
- Races between rivals, between clearing and confirming, and between repeats of an idempotency key.
  Ten kills during writes lost nothing that was acknowledged. A second server on the same data
  doesn't start. A data file that's cut short opens without its last changes, and the log says so.
- Data from three earlier releases, which reads back the same, and both scripts in slow/.

### For the owner to decide
These don't break SPEC.md as NOTES.md reads it, but each could hurt someone. Nova, Mega and Vix have
the terms in README.md's example.

1. **A buyer who airs outside its own period disputes nothing.** Sell Nova's rights from 2025-03-01,
   and to a rival from 2026-03-01. Force Nova's premiere to 2026-02-01. Its finale is now shown as
   2026-05-12 at the earliest, inside the rival's exclusive, yet both stay confirmed with no
   `conflicts`. An early airing can do it without `force`: secure Vix's deal, and record Nova's
   premiere on 2026-03-10, Vix's on 2026-09-20 and Nova's finale on 2026-08-15. Vix premiered inside
   Nova's holdback, and becomes confirmed. The only sign is `in_breach`.
2. **Days are sold as safe behind an overdue airing.** With nothing recorded for Nova, whose premiere
   was due by 2026-03-31, a rival is confirmed for streaming from 2026-12-07. The report lists the
   overdue airing, but confirming gives no warning. Likewise, clearing before 2026-10-08 deletes
   Mega's reservation, which a late finale would have kept live.
3. **A deal that's in a dispute can still read `confirmed`.** Go on from 2: record Nova's premiere on
   2026-03-10, and force its finale to 2026-12-01. Nova is disputed. The rival, now inside Nova's
   holdback, stays confirmed and isn't in `changed`. It only shows in a single deal's `conflicts`.
4. **Canceling what looked like a reservation can delete a sale.** One manager reads a reservation,
   another confirms it, and the first sends `DELETE`. That gets 204, the deal is gone for good, and
   its days are reported as safe. A `PUT` in its place changes the sold terms, still as confirmed.
5. **A disabled manager can keep a way in.** A manager adds a second manager, choosing its password,
   and is then disabled. The second account still works, and `GET /staff` doesn't say who added it.
6. **A large clear's list can't be had twice.** Clearing 1,000 reservations with long buyers' names
   replies with 1.3 MB. A retry with the same key gets 409 `already_done`, and the deals are gone.
7. **Clearing doesn't name the stale reservations that it leaves.** Reserve Nova's and Mega's, and
   clear before 2026-10-07. The reply is an empty list, as if none were stale (NOTES.md's question).
8. **One agent can block others.** Their 1,000 reservations give a colleague `too_many_deals`. A
   chain of 70 that runs from Nova's finale to 8999-12-31 has Nova's real, late premiere refused
   with `outside_calendar`, which doesn't say which deal is in the way.
9. **A bulk load takes gigabytes of disk for a while, and slows a restart.** slow/largest.py makes
   about 8,000 changes in five minutes. It left over 2 GB of files for 6 MB of data, and starting on
   those took 66 s. Nothing was lost, and the files then shrank. README.md's limits don't say so.

## 2027-01-07, at daa71d4

**No bug was found.** This looked where the review above didn't, on the built server:
- The data folder removed, swapped or overwritten while in use (writes get 503), and reached through
  a link. Each of its files missing or with a bit flipped (it reads back whole, or won't start).
  Writes failing for lack of room, and SIGTERM while busy, which lost nothing acknowledged.
- A sold chain of 1,000 deals with every code and 17 MB replies: re-rooted, closed into a circle,
  and hit by 160 reads and writes at once, which all succeeded within 10 s. It works in 256 MB of
  memory. In 128 MB, some of the largest requests fail and say why.
- 300 dramas of 60 sold deals each, which restart in under a second. Paging through 451 dramas.
- Staff names and passwords, ending sessions, who can disable whom, and one idempotency key across
  people, sessions and dramas. No password or token that was looked for is in the data or the log.
- Odd separators, escapes and flags in a report's query, and bodies of the wrong shape or encoding.
- 13,500 random changes on top of three earlier releases' data, with no panic or 5xx. Going back to
  one of those releases is refused at startup, and loses nothing.

### For the owner to decide
These go on from the list above. None breaks SPEC.md as NOTES.md reads it.

10. **A drama that's entered twice can be sold twice.** Add "Kara Sevda" twice, and both get 201.
    Confirm Nova's terms on one, and the same terms for a rival on the other. Neither shows a
    conflict. A drama can't be renamed or removed, so the double stays in the catalog. A remake may
    share a title, but no note says that titles can repeat.
11. **A manager can confirm dates that they never saw.** Confirm Nova's deal, reserve Mega's, and
    read it: it starts from 2026-07-09. A colleague amends Nova's start to 2027-03-01. Confirming
    Mega's at revision 1 gets 200, and sells it from 2027-07-09. An amendment moves a sold follower
    just as quietly, since its reply doesn't list the deals that moved, as an airing's does.
12. **An amendment that leaves out `holdbacks` removes them.** Confirm Nova's deal, and `PUT` its
    terms at revision 1 without that field. That gets 200, and Spanish streaming is then safe from
    2026-03-01, not 2026-12-07. The old terms aren't kept. `"holdbacks": null` gets 400.
13. **Clearing ignores a parameter that was meant to limit it.** Two agents reserve Nova's terms.
    `POST …/reservations/clear?agent=ID&dry_run=true`, before 2026-03-02, deletes both.
14. **A deal that has aired can't be canceled, but can be amended away.** Record both of Nova's
    airings, and amend its territory to PT. Nothing is `in_breach`, and Spanish broadcast is safe
    from 2026-03-01, though Nova showed the whole drama there.
15. **Two companies with one name count as one buyer.** Confirm Nova's deal. Spanish streaming from
    2026-04-01 is then confirmed for any other buyer that's typed as "Nova", inside the holdback,
    and Nova isn't in its `conflicts`.
16. **The head manager can't be shut out or recovered.** Restarting with a new `MANAGER_PASSWORD`
    changes nothing, and the log doesn't say so: the old one still works. A new `MANAGER_NAME` adds
    a second head manager, who gets 403 `outranked` on disabling the first. So whoever steals that
    account and changes its password keeps it.
