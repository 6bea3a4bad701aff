# Reviews

## 2027-01-08, at 815d93f
One bug, and some gaps for the owner to decide.

### Bug: an edit gives away a stretch of road where no address is wrong
With no options, and these ranges and addresses:

    street,low,high,side,center         number,street,center
    Mill Rd,1,100,both,North            11,Mill Rd,North
    Mill Rd,100,200,both,Harbor         100,Mill Rd,Harbor
    Mill Rd,200,300,both,North          200,Mill Rd,Harbor
    Mill Rd,300,398,even,North          251,Mill Rd,North
                                        300,Mill Rd,North

**The right answer** leaves all of 100-200 with Harbor. Nothing is misrouted: the rows only share their
ends, so 100, 200 and 300 are claimed twice. Both odd addresses agree, and every listed address in
Harbor's row is Harbor's. README.md says that a split moves only the stretch from the first wrong
address to the last, and NOTES.md says why: the rest may serve homes that the list lacks.

**The program** moves the 50 odd numbers from 101 to 199 to North, and calls that a trim. `--apply`
prints those rows and exits with 0, and a later check shows nothing.

    Edit 1: trim Mill Rd, to fix 3 addresses
      remove  Mill Rd  1-100    both  North   (line 2)
      remove  Mill Rd  100-200  both  Harbor  (line 3)
      remove  Mill Rd  200-300  both  North   (line 4)
      remove  Mill Rd  300-398  even  North   (line 5)
      add     Mill Rd  1-299    odd   North
      add     Mill Rd  2-98     even  North
      add     Mill Rd  100-200  even  Harbor
      add     Mill Rd  202-398  even  North

Without address 300, it keeps Harbor's row whole.

It happens to a split too. Take just the first two rows, with 11, 191 and 193 for North, and 100 and 192
for Harbor. Only 191-193 odd should move, but the edit adds `1-193 odd North`, which takes 101-189 odd
from Harbor as well. Without address 11, or without address 100, those numbers stay with Harbor.

### For the owner to decide
README.md or NOTES.md allows each of these. I ran them all.
1. **A listed column of directions passes if one cell says `NULL`.** The table has Main St 1-99 North with
   `pre` N, the county has 5 Main St Harbor with `pre` S, and Oak St has `NULL` there. With
   `--ignore pre`, the two streets are joined, and an edit gives 5 N Main St to Harbor.
2. **An alias for a name that's in use again merges two streets.** With Main St 1-99 North, Elm St 1-99
   Harbor and the alias Main St to Elm St, right addresses on each are claimed twice. The edit removes
   Main St from the table altogether.
3. **A new range can get a former name.** With the alias Farm Rd to Mill Rd, and a row under each in that
   order, 301 Mill Rd gets `Farm Rd 301-301`. It then agrees, as does any address that's only under
   Farm Rd, though a call system without the aliases wouldn't find it.
4. **A stub can move onto another row.** With 101-299 and 295-399 odd North, 105 and 291 for Harbor, and
   `--stubs 4`, both centers claim 295-299, which only went to North. No overlap is reported unless the
   county lists an address in it.
5. **An added row can get another street's ID,** and not just that of the row that it's split from. If
   Harbor's only row is Oak St with `id` 18, a piece of Mill Rd that moves to Harbor gets 18 too.
6. **A trim can drop a routing code.** With 1-199 odd North (ESN 011), 51-61 odd North (ESN 012) and an
   address at 51, the second row is removed. Neither the review nor `--apply` shows that the ESNs differ.
7. **A mistyped address stretches a range any distance.** 55555 Mill Rd extends 1-99 to 1-55555.
8. **A list that's cut off in its last cell makes up a center.** `3,Mill Rd,Nor` gets a split for "Nor",
   with no word that the table has no such center.
9. **Some lettered streets are paired with a direction.** County Road E is County Road East, and
   `N.E St`, which may be North E Street, is Northeast St.

### What else I tried, and found right
- About 30,000 random streets with towns and former names, against my own model, with and without
  `--stubs`, applying half of the edits and all of them from a shuffled review. I compared verdicts,
  stubs, copied cells, numbers with two centers, and a second check of the new table.
- 2,000 random alias files, none of which caused a panic, and 25 pairs of names that are nearly alike.
- Line endings, byte-order marks, notes of several lines, and names with quotes, formula signs and
  control characters, each through `--csv edits` and `--apply`. Odd values of N, and 18-digit numbers.
- An empty table, a folder, the wrong file, a full disk, and piping the new table into the program.
- Three million addresses took under 2 seconds. One street with 2,000 overlapping ranges and 40,000
  addresses took about 4.
