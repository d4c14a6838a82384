# Notes

## Open questions about the spec
- **Should a deal be confirmed while its widest period overlaps that of the deal it follows?** Say
  that streaming starts the day after a broadcaster's holdback ends, 90 days after its finale. The
  two can never really overlap, but their widest periods do. The spec says widest, so the second
  stays reserved until airings have narrowed them apart.
- **What should an airing outside its agreed range do?** The spec only covers those inside. It's
  refused unless the manager sends `force`. Then the chain moves, and a confirmed deal that's pushed
  into another's way becomes `disputed`. The one that didn't move stays confirmed, though they
  overlap, and a manager can even amend it to another buyer. The alternative is to dispute both.
- **What if a late premiere puts the finale after the period?** The period doesn't grow, so those
  days are reported as safe, and a rival that has them stays confirmed, though the finale is expected
  then. The alternative is to dispute the deal, or to hold those days until the finale.
- **Is a correction within the agreed range "recording an airing"?** We assume not. It takes `force`,
  shifts the chain, and can dispute a deal if days were sold on the strength of the first date.
- **Should a dispute allow every amendment that adds no contested day?** It refuses a few (see
  "Other rules"), such as shortening a period so that its holdback takes days that the period had.
  One that ends the overlap isn't affected.
- **Should an amendment name the revision that it replaces, as confirming does?** It doesn't, so the
  last one wins, and a manager's edit to a reservation applies even if it's since been confirmed.
- **Should reservations expire, or be limited for each agent?** They aren't, so one agent can use up
  a drama's 1,000 deals. A reservation also keeps the deal that it follows from being canceled, or
  from being pushed so far that the chain passes 8999, until a manager cancels it.
- **Who should control the staff's accounts?** A manager chooses a colleague's first password, and
  can sign in as them until they change it. Accounts that a manager made still work once that manager
  is disabled. Nobody can reset a password, enable an account again or disable the head manager.
- **Does "nobody else" let a holdback's own buyer take a second deal?** We assume not. A buyer is
  only a name here, so two deals conflict even if they have the same one.
- **Do contracts count in months?** Every length and delay is in days.
- **Are any deals non-exclusive?** We assume not.

## Rules that must always hold
1. Nothing is sold twice. A deal is confirmed only if its widest possible period avoids every
   conflicting exclusive and holdback, so two confirmed deals never claim the same day, territory,
   language and medium. A disputed deal still keeps others out: only a forced or withdrawn airing
   can add to an overlap between sold deals.
2. A deal's dates follow from its contract and from the deals before it. However the buyers use
   their agreed ranges, the real dates fall between the earliest and the latest that we were shown.
3. Recording an airing for the first time, within its agreed range, never widens any date range, and
   never costs anyone a confirmed deal.
4. Deals never depend on each other in a circle, or on a deal that's gone.
5. What's reported as safe to sell is safe: while buyers keep to their agreed ranges, no deal or
   holdback can reach those days.
6. Only a manager confirms a deal, changes a confirmed one or records an airing, and nobody outside
   the staff sees anything.
7. A change that was acknowledged survives a crash, and one that was refused changes nothing.

## Other rules
- A deal follows at most one other, which has to be for the same drama and is confirmed first.
- A reservation never expires, and doesn't keep a rival from being confirmed. The first to be
  confirmed wins.
- Two holdbacks never conflict, and a deal's holdback doesn't bind that deal.
- Terms are refused if the latest agreed finale is after the period, or if a holdback would always
  end before it begins. One that only turns out that way shows an `until` before its `from`, and
  holds nothing back. A backward holdback that an earlier release accepted stays, and keeps others
  out of its widest period, until the deal is amended. Its deal can still be confirmed.
- An amendment is refused if it would make two confirmed or disputed deals overlap anywhere new, all
  down the chain. Each overlap that's left has to lie inside a single one that the two had, so two
  holdbacks that overlap a rival can't be joined. It keeps the deal's status, and its recorded
  airings even if that puts them in breach.
- A forced or withdrawn airing disputes each sold deal whose dates it widens, if that deal then
  overlaps another anywhere new, as for an amendment. That includes a rival which it already
  overlapped.
- A canceled deal is deleted. A deal can't be canceled if it has aired, or if another follows it.
- Airings are only recorded on confirmed or disputed deals, a premiere before its finale, and not
  before their date has begun somewhere in the world.
- An airing may be recorded before the one that its deal follows. It narrows the deals after it, but
  not those before it or its own start, since one buyer's airing doesn't bind an earlier buyer.
- Changing a recorded date takes `force`, even to another day of the agreed range.
- A late airing doesn't lengthen its own deal's period.
- A dispute doesn't clear by itself, even if the airing is withdrawn. A manager confirms it again.
- Time passing never narrows a range, since an airing may have happened without being recorded.
  "Today" in the report is the date in UTC.
- The report ignores a parameter that it doesn't know, so `territory=CL&territories=ES` only asks
  about Chile.
- Only the head manager can disable a manager. A disabled agent's reservations stay.
