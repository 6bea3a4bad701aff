// Applies the accepted edits to the table's text, and judges the addresses by what that reads as.
import ./added_rows { RowMaker }
import ./comparison { Comparison }
import ./directory { Directory }
import ./edits { Edit }
import ./input
import ./routing { RoutingTable, Verdict }
import ./table_file { Blank, NewRow, Printout, TableFile }

pub type NewTable {
  pub readonly text: Text,
  pub readonly blanks: List<Blank>,
  pub readonly verdicts: List<Verdict>,
}

fn write(file: TableFile, found: Comparison, accepted: [Edit]) -> Printout {
  maker = RowMaker(file, found.routes.ranges)
  var replacements = Map<Size, List<NewRow>>(), at_end = List<NewRow>()
  for proposal in accepted {
    removed = proposal.rows_to(:remove)
    added = proposal.rows_to(:add).map(range => maker.row(range, removed))
    for gone in removed { replacements[gone.origin.line] = [] }
    if removed.first() is some(first) {
      replacements[first.origin.line] = added
    } else {
      at_end.append(added)
    }
  }

  file.rewrite(replacements, at_end)
}

// `old_text` and `names` are what `found` was read from, and with. Fails if the program would
// refuse to check the new table, as when the edits leave a listed column with only directions.
pub fn NewTable.new(
  old_text: Str,
  found: Comparison,
  accepted: [Edit],
  edit names: Directory,
  ignored: [Text],
) -> NewTable {
  printout = write(TableFile(old_text), found, accepted)
  routes = RoutingTable(input.read_ranges(printout.text, edit names, ignored).0)
  verdicts = routes.verdicts(found.addresses)
  NewTable { text: printout.text, blanks: printout.blanks, verdicts }
}
