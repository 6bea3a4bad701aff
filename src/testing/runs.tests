// Runs the real main on a simulated machine. The table is in a file "r", and the county's list in
// "a". Tests that have aliases put them in "n".
import server/scenarios { CommandResult, run_command, write_file }
import ../main
import ./counties { County }
import ./messages { review_heading }

// Between them, these two files give each verdict.
pub const mill_ranges = """
  street,low,high,side,center
  MILL RD,101,399,odd,North
  MILL RD,391,499,odd,South
  """

pub const mill_addresses = """
  number,street,center
  101,Mill Road,North
  201,Mill Road,South
  395,Mill Road,South
  501,Mill Road,South
  101,North Mill Road,North
  """

pub fn with_files(ranges: Str, addresses: Str, scene: fn()) {
  scenarios.run(main.main, autostart: false, files: [("r", ranges), ("a", addresses)], scene)
}

// Takes the files' rows, and supplies their usual headings.
pub fn with_rows(ranges: Str, addresses: Str, scene: fn()) {
  with_files("street,low,high,side,center\n{ranges}", "number,street,center\n{addresses}", scene)
}

pub fn write_county(county: County) {
  write_file("r", county.ranges_file())
  write_file("a", county.addresses_file())
  write_file("n", county.aliases_file())
}

// None of the texts has its headings. `steps` is what `--csv edits` should list, with no warning.
pub fn expect_edits(ranges: Str, addresses: Str, steps: Str, options: Str = "") {
  with_rows(ranges, addresses, () => {
    expect run_command("r a --csv edits {options}")
      == CommandResult { exit_code: 1, stdout: "{review_heading}{steps}\n" }
  })
}

// Returns the steps that are drafted where County Farm Rd has become Orchard Ln.
pub fn steps_with_alias(ranges: [Str], addresses: [Str]) -> List<Text> {
  write_file("r", "street,low,high,side,center\n{ranges.join("\n")}")
  write_file("a", "number,street,center\n{addresses.join("\n")}")
  write_file("n", "former,current\nCounty Farm Road,Orchard Lane\n")
  run_command("r a --aliases n --csv edits").stdout.lines()[1..].map(line => "{line}")
}

pub fn apply(review: Str, options: Str = "") -> CommandResult {
  write_file("review.csv", review)
  run_command("r a --apply review.csv {options}")
}

pub fn refusal(message: Str) -> CommandResult {
  CommandResult { exit_code: 2, stderr: "rangecheck: {message}\n" }
}
