// The command: reads the files that it's given, and prints the report. It changes no file.
import cli
import io
import system
import unicode
import ./aliases { Aliases }
import ./comparison { Comparison }
import ./directory { Directory }
import ./export
import ./input
import ./report
import ./sheet { Layout, Unreadable }

// Compares a routing table's street ranges with a county's addresses. Exits with 0 if every address
// agrees, with 1 if some don't, and with 2 if a file can't be read.
data Options {
  ranges: cli.File,      // CSV with the columns street, low, high, side, center and maybe town
  addresses: cli.File,   // CSV with the columns number, street, center and maybe town
  aliases: cli.File?,    // CSV of street names, with the columns former, current and maybe town
  ignore: Text?,         // headings of unused columns to pass over, with commas between them
  csv: export.Listing?,  // print one of these lists as CSV, in place of the report
}

Options is cli.Cli {
  ranges as "RANGES", addresses as "ADDRESSES", ignore as "--ignore LIST", csv as "--csv"
}

data Refusal { messages: List<Text> }

fn print_message(message: Str) { Log.line("rangecheck: {system.unquoted_line(message)}") }

fn load<T: Owned>(file: cli.File, parse: fn(Str) -> (T, Layout) fails Unreadable) -> (T, Layout) {
  bytes = io.read(file.path()) catch e { fail Refusal { messages: ["{e.unquoted()}"] } }
  parse(sheet.text_of(bytes)) catch e {
    fail Refusal { messages: e.mistakes.map(it => "{file.path()}, line {it.line}: {it.message}") }
  }
}

fn Options.ignored(self) -> List<Text> {
  (@ignore else "").split(',').map(name => unicode.name_key(name))
}

fn compare(options: Options) -> Comparison {
  // A run never passes without having tested an address.
  claim if succeeds { not result.verdicts.is_empty() }

  ignored = options.ignored()
  renamings = if options.aliases is some(file) {
    load(file, text => aliases.read(text, ignored)).0
  } else {
    Aliases()
  }

  var names = Directory(renamings)
  (ranges, range_layout) =
    load(options.ranges, text => input.read_ranges(text, edit names, ignored))
  (addresses, address_layout) =
    load(options.addresses, text => input.read_addresses(text, edit names, ignored))
  if addresses.is_empty() {
    fail Refusal { messages: ["{options.addresses.path()}: it has no addresses"] }
  }

  if range_layout.has_towns != address_layout.has_towns {
    fail Refusal { messages: ["the ranges and the addresses both need a town column, or neither"] }
  }

  if renamings.name_towns() and not range_layout.has_towns {
    fail Refusal { messages: ["an alias names a town, but the other files have no town column"] }
  }

  Comparison(ranges, addresses)
}

fn main() -> u8 {
  options = cli.read<Options>("rangecheck", reject_repeats: true) catch e { return cli.report(e) }
  found = compare(options) catch refusal {
    for message in refusal.messages { print_message(message) }
    return 2
  }

  output = if options.csv is some(listing) {
    export.text(found, listing)
  } else {
    report.text(found)
  }

  io.with_stdout(print => print(output)) catch e {
    return io.report(3, "rangecheck: the report is incomplete: {e}")
  }

  if found.all_agree() { 0 } else { 1 }
}
