# Notes
These are the program's rules, in its user's words. README.md explains the terms.

## Rules that must always hold
**Reading and counting**

1. Every county address is counted once: as agreeing, uncovered, claimed twice or misrouted.
2. Streets that differ by a direction word are never joined unless I supply an alias.
3. A row that can't be read is never skipped or guessed at. I'm told where it is, and get no report.
4. I get no report while a column with anything in it is neither used nor listed by me.

**Edits, whichever of them I accept**

5. No edit changes the center for an address that was already right.
6. No house number that had a center is left without one, listed by the county or not.
7. No house number that had one center gets two.
8. No house number is left only under a former name, if the table had it under the current one.
9. An unlisted number that had a center only gets a new one in a short stub, or between two neighboring
   addresses (on one side, if the sides are redrawn apart). The county has to give both to that center,
   neither can be right already, and at least one has to be in none of that center's ranges.
10. `--stubs N` never moves a stub of more than N numbers, and never changes a verdict or a count for
    the table that I gave.

**The new table**

11. If I accept every edit, each address goes to the county's center, apart from those that the report
    leaves for a person.
12. The new table differs from the old only by whole edits that I accepted, exactly as I reviewed them.
13. No cell of an unused column is copied to a row with another center.
14. Checking the printed table gives the counts that came with it, and every address that was right
    still goes to its center.

## Other rules
Neither SPEC.md nor README.md gives these.

### Reading the files
- Each row of the county's list counts as an address, even if it repeats another. A row of blank cells
  isn't one, and a cell that has only spaces is blank.
- A heading or a cell that's used can't have a line break, since a stray quote could hide whole rows
  in it. Any other cell can, unless its row's cells hold enough commas to make up another row.
- `column 4` in `--ignore` doesn't cover a fourth column that can be listed by its heading.
- Every bad row of the first bad file is named, up to one that isn't valid CSV. If the file isn't
  UTF-8, only the first such line is.
- A range includes both of its ends, which needn't be on its side. `side` may be just O, E or B.
- A house number has at most 18 digits. One like 12-14 is refused, since it could mean several things.
  11S and 11-S are units, and count as 11.

### Names and aliases
- Centers' names match regardless of case and spacing, and are shown as they were first written.
  Towns match regardless of case. Neither is abbreviated, and a blank town is a town of its own.
- In a street's name, punctuation counts as a space, except for an apostrophe or the dot between two
  initials. So N.E. Main St is NE Main St, but N. E. Main St isn't. Accents count.
- Where a name has only directions and a street type, a single letter is taken as the street's own
  name. So E St isn't East St, Avenue N isn't Avenue North, and N West St isn't North West St.
- An alias renames one whole name, in both files: one for Mill Rd says nothing about N Mill Rd.
  A town's own comes before one for every town. A name with two current names is refused.
- An alias from a name to itself, in any spelling, is ignored if it has no town. With a town, it counts
  as that name's current name there, and needs the other files to have towns.
- Every line that's in a chain of aliases is named, with a line that it's chained to. Two aliases for
  every town are a chain even if each town in the files overrides one of them.

### Splits and trims
- If the county gives one house number two centers, edits leave that number's centers alone.
- Ranges that claim the same address are redrawn in one edit. Overlaps are only reported where the
  county has an address.
- Every address on the street counts as a neighbor for rule 9, even if the edit has no row for it.
- Between two addresses for one center, numbers that it has in the edit's rows go to it alone, even if
  rule 9 leaves the numbers around them as they were.
- A number is *held* if it has one center, and a row outside the edit has it too. If a stretch that
  moves on both sides meets several numbers that are held on just one, the sides are redrawn apart, and
  each moves only between its own addresses. So another row's 41-49 odd parts the sides, and its 41-41
  doesn't.

### Stubs and extensions
- Stubs move after a row is split, and before extensions are drafted. So if the sides were redrawn
  apart, each has its own stubs, and they aren't joined again. A range that took a stub can be extended,
  and an address beyond it that's for the stub's old center may need a new range.
- An address that's left for a person holds stubs back as any other does: the stub that it's in, even
  if neither of its centers is the row's, and all the stubs of two rows that both claim it. An overlap
  with another center's row, where the county has no address, holds none back.
- An uncovered address extends its center's nearest range below or nearest above, out of those for its
  side or for both. The closer is tried first, however far away it is. It can only take numbers that no
  range has, and never passes over another center's address. If neither can be extended, a new range is
  drafted, even if one that's farther off could be. Each new range is for one side, and all of a
  street's are in one edit. A street that the table lacks gets none, since it may only need an alias.

### An edit's steps
- A drafted range spells its street as the row that it came from does. One that joins rows under a
  former name and the current one has the current one. Numbers that were only under a former name can
  stay under it, and an extension or a new range can take that name too.
- A row is a `keep` step if one drafted range has just its house numbers and its center, however either
  is written. But a former name is never the same as the current one, and a row that's redrawn as an odd
  range and an even one is removed.
- An edit lists the table's rows by line, and then the added ones.
- An edit that fixes a misrouted address is headed "split", even if its whole row moves.

### The report and the lists
- In a list of more than 1,000 addresses, a line that ends its rows with "and N more" sticks out, and
  doesn't widen the others' "routed to". In a shorter list, they're all padded to match.
- Centers that the table lacks are named in the county's order, before any other output, and even if the
  review is then refused. The count has all of a center's addresses, even those left for a person.
- In `--csv` output, a cell that a spreadsheet would run as a formula gets a ' in front. A review may
  have that ' or not, and the new table never gets one.

### The review and the new table
- A review's street, town and center have to be spelled just as they're drafted, apart from outer
  spaces. Its numbers, sides and actions go by what they mean, so 007 is 7 and O is odd.
- A review is refused for a row that can't be read, even in an edit that I haven't accepted. Such an
  edit's rows needn't match the draft.
- If the program would refuse to check the new table, `--apply` is refused too, and says why. That can
  happen if the edits leave a listed column with only directions, as when a Y/N column loses its last Y,
  or copy a note of several lines into a row with many commas.
- In the new table, an edit's added rows go where its first removed row was, and a kept row doesn't
  count as removed. Edits that remove nothing go at the very end, even after blank lines. Both are in
  their drafted order, whatever the review's is.
- An added row has the table's columns, ends as its heading does, and has quotes only where CSV needs
  them. Its side is O, E or B if the first row that isn't blank has one letter there.
- Unused cells are the same only if their text is, spaces and case included. If they're all empty, the
  added row's is a copy, and isn't named as left blank.
