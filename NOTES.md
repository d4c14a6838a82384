# Notes

## Rules that must always hold
1. Nothing is sold twice. A deal is confirmed only if its widest possible period avoids every
   conflicting exclusive and holdback, so two confirmed deals never claim the same day, territory,
   language and medium.
2. A deal's dates follow from its contract and from the deals before it. However the buyers use
   their agreed ranges, the real dates fall between the earliest and the latest that we were shown.
3. Recording an airing within its agreed range never widens any date range, and never costs anyone
   a confirmed deal.
4. Deals never depend on each other in a circle, or on a deal that's gone.
5. What's reported as safe to sell is safe: no deal or holdback can reach those days.
6. Only a manager confirms a deal, changes a confirmed one or records an airing, and nobody outside
   the staff sees anything.
7. A change that was acknowledged survives a crash, and one that was refused changes nothing.
