// Wording that several tests expect. It's written out here, and not taken from the program.

pub const review_heading = "edit,action,line,street,town,low,high,side,center,accept\n"

// The counts are in the report's order, and add up to less than 10.
fn summary(counts: [Int]) -> Text {
  [agreeing, uncovered, claimed_twice, misrouted] = counts else panic("there are four verdicts")
  """
    County addresses
    agreeing       {agreeing}
    uncovered      {uncovered}
    claimed twice  {claimed_twice}
    misrouted      {misrouted}
    total          {counts.sum()}

    """
}

pub fn all_agreeing(count: Int) -> Text { summary([count, 0, 0, 0]) }

pub fn applied(edits: Str, counts: [Int]) -> Text {
  "rangecheck: applied {edits}\n{summary(counts)}"
}

pub fn left_blank(line: Int, heading: Str) -> Text {
  "rangecheck: new table, line {line}: {heading} is left blank for you to fill\n"
}

// The line on standard error for a center that only the county has, in a file "a".
pub fn new_center(line: Int, center: Str, count: Int) -> Text {
  "rangecheck: a, line {line}: center \"{center}\" isn't in the table. "
    + "The county gives it {count.with_noun("address", "addresses")}, starting here\n"
}

pub fn not_drafted(number: Int) -> Text {
  "edit {number} isn't one that's drafted now. "
    + "Its rows or the other files have changed, or --stubs has. "
    + "--stubs has to be as it was when the edits were listed. If it is, list the edits again"
}
