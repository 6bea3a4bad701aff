# Notes

## Open questions about the spec
- **Is an address "claimed twice" when both ranges name the same center?** Taken as yes, since the
  table is still at fault. If that center is the county's, edits treat the address as already right.
- **What should happen to house numbers that the county doesn't list?** Taken as: guess as little as
  possible. A split moves only the stretch from the first wrong address to the last, even if that
  leaves a short stub of the old range, because the stub may serve homes that the list lacks.
- **What if the county gives one house number two centers,** as for 12A and 12B? No range can suit
  both, so edits leave that number's centers alone, and the report leaves it for a person.
- **What if no split or extension can reach an uncovered address?** A new range is drafted, but only
  on a street that the table already has. An unknown street may only lack an alias.

## Rules that must always hold
1. Every county address is counted once: as agreeing, uncovered, claimed twice or misrouted.
2. A proposed edit never changes the center for an address that was already right, whichever of the
   other edits I accept.
3. Streets that differ by a direction word are never joined unless I supply an alias.
4. If I accept every edit, each address goes to the county's center, apart from those that the
   report leaves for a person.
5. No edit leaves a house number without a center if it had one, listed by the county or not.
6. A row that can't be read is never skipped or guessed at. I'm told where it is, and get no report.
