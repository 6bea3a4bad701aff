// The command: reads the files that it's given, and prints the report or the new table. It changes
// no file.
import cli
import io
import system
import unicode
import ./aliases { Aliases }
import ./comparison { Comparison }
import ./directory { Directory }
import ./export
import ./input
import ./new_centers
import ./new_table { NewTable }
import ./report
import ./review
import ./routing { Verdict }
import ./sheet { Unreadable }

type WholeNumber = Text
  where not it.is_empty() and it.bytes.all(byte => byte.is_digit()),
    "must be a whole number, 0 or more"

// Compares a routing table's street ranges with a county's addresses. Exits with 0 if every address
// agrees, with 1 if some don't, and with 2 if a file can't be read.
data Options {
  ranges: cli.File,      // CSV with the columns street, low, high, side, center and maybe town
  addresses: cli.File,   // CSV with the columns number, street, center and maybe town
  aliases: cli.File?,    // CSV of street names, with the columns former, current and maybe town
  ignore: Text?,         // headings of unused columns to pass over, with commas between them
  stubs: WholeNumber?,   // let a split take with it each stub of up to N house numbers
  csv: export.Listing?,  // print one of these lists as CSV, in place of the report
  apply: cli.File?,      // print the table with the edits that this marked list accepts
} where csv is none or apply is none, "--apply can't be used with --csv"

Options is cli.Cli {
  ranges as "RANGES",
  addresses as "ADDRESSES",
  ignore as "--ignore LIST",
  stubs as "--stubs N",
  csv as "--csv",
  apply as "--apply REVIEW"
}

data Refusal { messages: List<Text> }

fn print_message(message: Str) { Log.line("rangecheck: {system.unquoted_line(message)}") }

fn load<T: Owned>(file: cli.File, parse: fn(Str) -> T fails Unreadable) -> T {
  bytes = io.read(file.path()) catch e { fail Refusal { messages: ["{e.unquoted()}"] } }
  parse(sheet.text_of(bytes)) catch e {
    fail Refusal { messages: e.mistakes.map(it => "{file.path()}, line {it.line}: {it.message}") }
  }
}

fn Options.ignored(self) -> List<Text> {
  (@ignore else "").split(',').map(name => unicode.name_key(name))
}

// No stub has as many numbers as the largest Int, so that means the same as any larger N.
fn Options.stub_limit(self) -> Int {
  digits = @stubs else return 0
  digits.parse_digits(10) else Int.max_value()
}

// The table's text is kept, so that edits are applied to just what they were drafted from.
data Run { found: Comparison, table_text: Text, names: Directory }

fn compare(options: Options) -> Run {
  // A run never passes without having tested an address.
  claim if succeeds { not result.found.verdicts.is_empty() }

  ignored = options.ignored()
  renamings = if options.aliases is some(file) {
    load(file, text => aliases.read(text, ignored))
  } else {
    Aliases()
  }

  var names = Directory(renamings), table_text = ""
  (ranges, range_layout) = load(options.ranges, text => {
    table_text = text
    input.read_ranges(text, edit names, ignored)
  })

  (addresses, address_layout) =
    load(options.addresses, text => input.read_addresses(text, edit names, ignored))
  if addresses.is_empty() {
    fail Refusal { messages: ["{options.addresses.path()}: it has no addresses"] }
  }

  if range_layout.has_towns != address_layout.has_towns {
    fail Refusal { messages: ["the ranges and the addresses both need a town column, or neither"] }
  }

  if renamings.name_towns() and not range_layout.has_towns {
    fail Refusal { messages: ["an alias names a town, but the other files have no town column"] }
  }

  // These come before any output, since a pipe that closes early ends the run.
  for center in new_centers.find(ranges, addresses) {
    print_message("{options.addresses.path()}, line {center.first_line}: {center.warning()}")
  }

  Run { found: Comparison(ranges, addresses, options.stub_limit()), table_text, names }
}

fn exit_code(verdicts: [Verdict]) -> u8 {
  if verdicts.all(verdict => verdict == :agreeing) { 0 } else { 1 }
}

fn print_report(options: Options) -> u8 {
  found = compare(options).found
  output = if options.csv is some(listing) {
    export.text(found, listing)
  } else {
    report.text(found)
  }

  io.with_stdout(print => print(output)) catch e {
    return io.report(3, "rangecheck: the report is incomplete: {e}")
  }

  exit_code(found.verdicts)
}

fn print_new_table(options: Options, review_file: cli.File) -> u8 {
  var run = compare(options)
  ignored = options.ignored()
  accepted = load(review_file, text => {
    review.find_drafted(review.read_accepted(text, ignored), run.found.draft.edits)
  })

  new = NewTable(run.table_text, run.found, accepted, edit run.names, ignored) catch e {
    opening = "{review_file.path()}: these edits give a table that can't be checked, on its line"
    fail Refusal { messages: e.mistakes.map(it => "{opening} {it.line}: {it.message}") }
  }

  // Unlike with_stdout, this leaves the exit code to us if a pipe has closed.
  io.write_stdout(new.text) catch e {
    return io.report(3, "rangecheck: the new table is incomplete: {e}")
  }

  for blank in new.blanks {
    print_message("new table, line {blank.line}: {blank.heading} is left blank for you to fill")
  }

  print_message("applied {accepted.size.with_noun("edit", "edits")}")
  io.print_error(report.summary(new.verdicts).trim_end())
  exit_code(new.verdicts)
}

fn main() -> u8 {
  options = cli.read<Options>("rangecheck", reject_repeats: true) catch e { return cli.report(e) }
  {
    if options.apply is some(file) { print_new_table(options, file) } else { print_report(options) }
  } catch refusal {
    for message in refusal.messages { print_message(message) }
    2
  }
}
