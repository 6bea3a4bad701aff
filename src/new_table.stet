// Applies the accepted edits to the table's text, and judges the addresses by what that reads as.
import ./added_rows { RowMaker }
import ./comparison { Comparison }
import ./directory { Directory }
import ./edits { Edit, added_by, is_right, removed_by }
import ./input
import ./routing { Origin, Range, RoutingTable, Verdict }
import ./table_file { Blank, NewRow, Printout, TableFile }

pub type NewTable {
  pub readonly text: Text,
  pub readonly blanks: List<Blank>,
  // The rows that the text reads as.
  pub readonly routes: RoutingTable,
  pub readonly verdicts: List<Verdict>,
}

fn write(file: TableFile, found: Comparison, accepted: [Edit]) -> Printout {
  maker = RowMaker(file, found.routes.ranges)
  var replacements = Map<Size, List<NewRow>>(), at_end = List<NewRow>()
  for proposal in accepted {
    removed = proposal.rows_to(:remove)
    added = proposal.rows_to(:add).map(range => maker.row(range, removed))
    for gone in removed { replacements[gone.origin.line] = [] }
    if removed.first() is some(first) {
      replacements[first.origin.line] = added
    } else {
      at_end.append(added)
    }
  }

  file.rewrite(replacements, at_end)
}

fn without_line(range: Range) -> Range {
  Range { ..range, origin: Origin { ..range.origin, line: 0 } }
}

// The rows are the old ones, less all that the edits remove, plus all that they add.
pub spec fn differs_by(accepted: [Edit], before: [Range], after: [Range]) -> Bool {
  is_permutation(
    (after + removed_by(accepted)).map(range => without_line(range)),
    (before + added_by(accepted)).map(range => without_line(range)),
  )
}

fn comparable(ranges: [Range]) -> List<Range> {
  claim is_permutation(result, ranges.map(range => without_line(range)))

  var rows = ranges.map(range => without_line(range))
  rows.sort_by(it => {
    (
      it.street,
      it.low,
      it.high,
      Int(it.side),
      it.center[..],
      it.origin.street[..],
      it.origin.town[..],
    )
  })

  rows
}

fn has_just(accepted: [Edit], before: [Range], after: [Range]) -> Bool {
  claim if result { differs_by(accepted, before, after) }

  comparable(after + accepted.flat_map(proposal => proposal.removed))
    == comparable(before + accepted.flat_map(proposal => proposal.added))
}

// `verdicts` are the ones that the addresses get from `after`.
fn keeps_right_addresses(found: Comparison, after: RoutingTable, verdicts: [Verdict]) -> Bool {
  proved require verdicts.size == found.addresses.size
  proved require every at, address in found.addresses {
    verdicts[at] == routing.deserved_verdict(after.ranges, address)
  }

  claim result == every address in found.addresses {
    if is_right(found.routes.ranges, address) { is_right(after.ranges, address) }
  }

  for at, address in found.addresses {
    if verdicts[at] == :agreeing or edits.routes_rightly(after, address) { continue }
    if edits.routes_rightly(found.routes, address) { return false }
  }

  true
}

// `old_text` and `names` are what `found` was read from, and with. Fails if the program would
// refuse to check the new table, as when the edits leave a listed column with only directions.
pub fn NewTable.new(
  old_text: Str,
  found: Comparison,
  accepted: [Edit],
  edit names: Directory,
  ignored: [Text],
) -> NewTable {
  claim if succeeds {
    differs_by(accepted, found.routes.ranges, result.routes.ranges)
  }

  claim if succeeds {
    result.verdicts.size == found.addresses.size and every at, address in found.addresses {
      result.verdicts[at] == routing.deserved_verdict(result.routes.ranges, address)
    }
  }

  // No call that reached the county's center is lost, or goes anywhere else.
  claim if succeeds {
    every address in found.addresses {
      if is_right(found.routes.ranges, address) { is_right(result.routes.ranges, address) }
    }
  }

  printout = write(TableFile(old_text), found, accepted)
  routes = RoutingTable(input.read_ranges(printout.text, edit names, ignored).0)
  verdicts = routes.verdicts(found.addresses)
  if not has_just(accepted, found.routes.ranges, routes.ranges) {
    panic("the new table differs from the old by just the accepted edits")
  }

  if not keeps_right_addresses(found, routes, verdicts) {
    panic("every address that was right is still right in the new table")
  }

  NewTable { text: printout.text, blanks: printout.blanks, routes, verdicts }
}
