# Reviews
Each review describes the program as it was then. Since the second, all three bugs and gaps 4, 8, 10, 11
and 13 have been settled. The new range in place of an extension is now a rule, and a center that the
table lacks is named but still used. The other gaps stand.

## 2027-01-08, at 815d93f
One bug, and some gaps for the owner to decide.

### Bug: an edit gives away a stretch of road where no address is wrong
With no options, and these ranges and addresses:

    street,low,high,side,center         number,street,center
    Mill Rd,1,100,both,North            11,Mill Rd,North
    Mill Rd,100,200,both,Harbor         100,Mill Rd,Harbor
    Mill Rd,200,300,both,North          200,Mill Rd,Harbor
    Mill Rd,300,398,even,North          251,Mill Rd,North
                                        300,Mill Rd,North

**The right answer** leaves all of 100-200 with Harbor. Nothing is misrouted: the rows only share their
ends, so 100, 200 and 300 are claimed twice. Both odd addresses agree, and every listed address in
Harbor's row is Harbor's. README.md says that a split moves only the stretch from the first wrong
address to the last, and NOTES.md says why: the rest may serve homes that the list lacks.

**The program** moves the 50 odd numbers from 101 to 199 to North, and calls that a trim. `--apply`
prints those rows and exits with 0, and a later check shows nothing.

    Edit 1: trim Mill Rd, to fix 3 addresses
      remove  Mill Rd  1-100    both  North   (line 2)
      remove  Mill Rd  100-200  both  Harbor  (line 3)
      remove  Mill Rd  200-300  both  North   (line 4)
      remove  Mill Rd  300-398  even  North   (line 5)
      add     Mill Rd  1-299    odd   North
      add     Mill Rd  2-98     even  North
      add     Mill Rd  100-200  even  Harbor
      add     Mill Rd  202-398  even  North

Without address 300, it keeps Harbor's row whole.

It happens to a split too. Take just the first two rows, with 11, 191 and 193 for North, and 100 and 192
for Harbor. Only 191-193 odd should move, but the edit adds `1-193 odd North`, which takes 101-189 odd
from Harbor as well. Without address 11, or without address 100, those numbers stay with Harbor.

### For the owner to decide
README.md or NOTES.md allows each of these. I ran them all.
1. **A listed column of directions passes if one cell says `NULL`.** The table has Main St 1-99 North with
   `pre` N, the county has 5 Main St Harbor with `pre` S, and Oak St has `NULL` there. With
   `--ignore pre`, the two streets are joined, and an edit gives 5 N Main St to Harbor.
2. **An alias for a name that's in use again merges two streets.** With Main St 1-99 North, Elm St 1-99
   Harbor and the alias Main St to Elm St, right addresses on each are claimed twice. The edit removes
   Main St from the table altogether.
3. **A new range can get a former name.** With the alias Farm Rd to Mill Rd, and a row under each in that
   order, 301 Mill Rd gets `Farm Rd 301-301`. It then agrees, as does any address that's only under
   Farm Rd, though a call system without the aliases wouldn't find it.
4. **A stub can move onto another row.** With 101-299 and 295-399 odd North, 105 and 291 for Harbor, and
   `--stubs 4`, both centers claim 295-299, which only went to North. No overlap is reported unless the
   county lists an address in it.
5. **An added row can get another street's ID,** and not just that of the row that it's split from. If
   Harbor's only row is Oak St with `id` 18, a piece of Mill Rd that moves to Harbor gets 18 too.
6. **A trim can drop a routing code.** With 1-199 odd North (ESN 011), 51-61 odd North (ESN 012) and an
   address at 51, the second row is removed. Neither the review nor `--apply` shows that the ESNs differ.
7. **A mistyped address stretches a range any distance.** 55555 Mill Rd extends 1-99 to 1-55555.
8. **A list that's cut off in its last cell makes up a center.** `3,Mill Rd,Nor` gets a split for "Nor",
   with no word that the table has no such center.
9. **Some lettered streets are paired with a direction.** County Road E is County Road East, and
   `N.E St`, which may be North E Street, is Northeast St.

### What else I tried, and found right
- About 30,000 random streets with towns and former names, against my own model, with and without
  `--stubs`, applying half of the edits and all of them from a shuffled review. I compared verdicts,
  stubs, copied cells, numbers with two centers, and a second check of the new table.
- 2,000 random alias files, none of which caused a panic, and 25 pairs of names that are nearly alike.
- Line endings, byte-order marks, notes of several lines, and names with quotes, formula signs and
  control characters, each through `--csv edits` and `--apply`. Odd values of N, and 18-digit numbers.
- An empty table, a folder, the wrong file, a full disk, and piping the new table into the program.
- Three million addresses took under 2 seconds. One street with 2,000 overlapping ranges and 40,000
  addresses took about 4.

## 2027-01-08, at 8100b5a
Two small bugs, neither of which misroutes a call, and more gaps. The code hasn't changed since the
review above, so its bug is still open, and matters more than these.

### Bug: one address can make the report over a thousand times larger
A table that's exported from a map may have thousands of placeholder rows under one name. These files
come to 260 KB:

    (echo street,low,high,side,center
     for s in $(seq 0 199) $(seq 0 199); do echo "S$s Rd,1,99,both,North"; done
     yes Driveway,0,0,both,North | head -5000) > ranges.csv
    (echo number,street,center
     for s in $(seq 0 199); do seq -f "%g,S$s Rd,North" 40; done
     echo 0,Driveway,North) > addresses.csv

**The right answer** is a report of under 1 MB that a person can read. Without the last address, it's
656 KB, and no line is over 78 columns. With it, `--csv addresses` says the same in under 1 MB.

**The program** prints 876 MB, and takes 1.7 GB of memory. Each of the 8,000 other addresses that are
claimed twice gets a line of over 100,000 columns, with its "fix" at the far end. With 160,000 such
addresses and just 1,000 placeholder rows, it printed 3.5 GB, and took 6.8 GB and 11 seconds.

### Bug: a new range is drafted where an extension can reach
The rows are Mill Rd 1-99 odd North, 100-100 both North and 102-198 even Harbor. The county has
105 Mill Rd for North.

**The right answer** extends 1-99 odd to 1-105, as it does if the second row says `even`, which is the
same number. NOTES.md only allows a new range "if no split or extension can reach" the address.

**The program** adds `105-105 odd North`, and leaves 101 and 103 with no center. NOTES.md also says that
the closer range is extended, and 100-100 both can't be, so the owner may prefer to reword the rule.

### For the owner to decide
These go on from the list above. I ran them all.

10. **A trim can remove a center from a street.** With 1-100 North, 100-200 Harbor and 200-300 North, all
    for both sides, and just 100 and 200 listed, for North, the edit leaves `1-300 both North`. Harbor
    loses 101-199, where no address is wrong. Here the stretch does lie between two wrongly claimed
    addresses, so settle this along with the first review's bug.
11. **Any text in the county's `center` becomes a center,** and not just a cell that's cut off, as in 8.
    With 1-999 both North, and `NULL` at 11 and 901, `--apply` sends 11-901 to "NULL" and exits with 0.
    If the table says 041 and a spreadsheet has made the county's 41, that stretch is drafted for "41".
12. **A mistyped town in an alias is passed over, and can give a false pass.** Take Main St to N Main St
    for every town, with an exemption for "Ashe" that was meant for Ash. Then 5 N Main St in Ash agrees
    by Main St's row, and the exit code is 0. Nothing says that neither file has an Ashe.
13. **A split can give numbers a second center without `--stubs`,** as a stub does in 4. With 1-999 and
    400-500, both North, and 11 and 901 for Harbor, the new table has 400-500 under North and Harbor.
    It exits with 0, and so does a later check.
14. **An added row's ESN can be empty, or another town's, with no warning.** If Harbor's only row has no
    ESN, a piece that moves to Harbor gets none, and isn't named as left blank. If that row is in Birch
    with ESN 052, a piece in Ash gets 052.
15. **The table's own `North Loop` and `N Loop` are two streets,** by the rule for lettered names. With
    North Loop 1-99 North and N Loop 100-199 Harbor, 150 North Loop for North is called uncovered, and
    the edit extends North's row to 150, over Harbor's.
16. **A spreadsheet may spoil a review that nobody changed.** `--csv edits` has no byte-order mark, and
    doesn't protect a center such as 041. If Peña Rd comes back as `PeÃ±a Rd`, or 041 as 41, `--apply`
    refuses it and says to list the edits again, which won't help. I had no spreadsheet, so I made those
    changes myself, following what `stet doc csv.Writer.for_people` says of Excel.

### What else I tried, and found right
- About 100,000 damaged tables, lists and alias files, with stray quotes, invisible characters, formula
  signs and cut ends. None caused a panic. For the 47,000 that weren't refused, every edit applied, and
  the new table gave the same counts again and needed no more edits.
- 60,000 random streets, with and without `--stubs`, including rows of one number or none. No disputed
  number changed centers, and no edit removed a row and added it back. Shuffling the rows and doubling
  the county's list changed the result on 54. In those that I read, two ranges tied to be extended.
- Files through a link, a slow pipe and standard input, a closed standard output, and a slow or full
  standard error. All of a million bad rows, 100,000 blank cells and 400 unlisted columns were named.
- Odd apostrophes, accents, fractions and initials in names, and odd house numbers. A lone CR is refused,
  except inside quotes, where it doesn't count as a line break.
