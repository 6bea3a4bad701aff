# Notes

## Open questions about the spec
- **What if a file has something else under a heading that another file uses,** such as `side` or
  `current` in the county's list? `--ignore` refuses all nine of the program's headings, whichever
  files are given, so that heading has to be changed. Should it pass where the column isn't used?
- **Should a drafted range always have the street's current name?** Today, numbers that were only
  under a former name can stay under it, and an extension or a new range can take that name too. The
  call system won't find those by the current name.
- **Has a row for both sides come out the same if it's added back as an odd range and an even one?**
  Taken as no, so it's removed and its halves are added. That can happen where it overlaps a row for
  one side.

## Rules that must always hold
1. Every county address is counted once: as agreeing, uncovered, claimed twice or misrouted.
2. A proposed edit never changes the center for an address that was already right, whichever of the
   other edits I accept.
3. Streets that differ by a direction word are never joined unless I supply an alias.
4. If I accept every edit, each address goes to the county's center, apart from those that the
   report leaves for a person.
5. No edit leaves a house number without a center if it had one, listed by the county or not.
6. A row that can't be read is never skipped or guessed at. I'm told where it is, and get no report.
7. I get no report while a column with anything in it is neither used nor listed by me.
8. No choice of edits leaves a house number only under a former name, if the table had it under the
   current one.

## Other rules
- Each row of the county's list counts as an address, even if it repeats another. A row of blank
  cells isn't one.
- An address is claimed twice even if both ranges name the same center. If that center is the county's,
  edits treat the address as already right.
- A heading or a cell that's used can't have a line break, since a stray quote could hide whole rows
  in it. Any other cell can, unless its row's cells hold enough commas to make up another row.
- A cell that has only spaces is empty. `column 4` in `--ignore` doesn't cover a fourth column that can
  be listed by its heading.
- Every bad row of the first bad file is named, up to one that isn't valid CSV. If the file isn't
  UTF-8, only the first such line is.
- A range includes both of its ends, which needn't be on its side. `side` may be just O, E or B.
- A house number has at most 18 digits. One like 12-14 is refused, since it could mean several things.
  11S and 11-S are units, and count as 11.
- Centers' names match regardless of case and spacing, and are shown as they were first written.
  Towns match regardless of case. Neither is abbreviated, and a blank town is a town of its own.
- In a street's name, punctuation counts as a space, except for an apostrophe or the dot between two
  initials. So N.E. Main St is NE Main St, but N. E. Main St isn't. Accents count.
- Where a name has only directions and a street type, a single letter is taken as the street's own
  name. So E St isn't East St, Avenue N isn't Avenue North, and N West St isn't North West St.
- An alias renames one whole name, in both files: one for Mill Rd says nothing about N Mill Rd.
  A town's own comes before one for every town. A name with two current names is refused. An alias
  from a name to itself, in any spelling, is ignored if it has no town. With a town, it counts as that
  name's current name there, and needs the other files to have towns.
- Every line that's in a chain of aliases is named, with a line that it's chained to. Two aliases for
  every town are a chain even if each town in the files overrides one of them.
- A split moves only the stretch from the first wrong address to the last, even if that leaves a short
  stub of the old range, because the stub may serve homes that the list lacks.
- If the county gives one house number two centers, as for 12A and 12B, edits leave that number's
  centers alone, and the report leaves it for a person.
- If no split or extension can reach an uncovered address, a new range is drafted, but only on a street
  that the table already has. An unknown street may only lack an alias, so it's left for a person.
- An extension takes only numbers that no range has, and never passes over another center's address.
  The closer of the center's ranges is extended, however far away it is.
- Ranges that claim the same address are redrawn in one edit. Overlaps are only reported where the
  county has an address.
- A drafted range spells its street as the row that it came from does. One that joins rows under a
  former name and the current one has the current one. All of a street's new ranges are in one edit,
  and each is for one side.
- A row comes out the same, and is a `keep` step, if a drafted range has just its house numbers and
  its center, however either is written. But a former name is never the same as the current one. An
  edit lists the table's rows by line, and then the added ones.
- In CSV output, a cell that a spreadsheet would run as a formula gets a ' in front.
