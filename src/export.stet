// Writes a comparison as CSV, for review in a spreadsheet.
import csv
import ./comparison { Comparison }
import ./report

pub type Listing = addresses | edits

// Has a row for every county address, in the county's order.
fn write_addresses(edit out: csv.Writer, comparison: Comparison) {
  out.write_row(["line", "address", "verdict", "county says", "routed to", "fix"])
  for at, address in comparison.addresses {
    claims = comparison.routes.claims_on(address)
    out.write_row([
      "{address.line}",
      address.label,
      comparison.verdicts[at].label,
      address.center,
      report.routed_to(claims, claims.size),
      if comparison.draft.remedies.get(at) is some(remedy) { report.next_step(remedy) } else { "" },
    ])
  }
}

// The columns from street to center are the routing table's. The last is for the reviewer.
fn write_edits(edit out: csv.Writer, comparison: Comparison) {
  out.write_row([
    "edit", "action", "line", "street", "town", "low", "high", "side", "center", "accept",
  ])
  for position, proposal in comparison.draft.edits {
    for (action, range) in proposal.steps() {
      out.write_row([
        "{position + 1}",
        action.name,
        if action == :add { "" } else { "{range.origin.line}" },
        range.origin.street,
        range.origin.town,
        "{range.low}",
        "{range.high}",
        range.side.name,
        range.center,
        "",
      ])
    }
  }
}

pub fn text(comparison: Comparison, listing: Listing) -> Text {
  var out = csv.Writer.for_people(',', line_ending: :lf)
  match listing {
    :addresses => write_addresses(edit out, comparison)
    :edits => write_edits(edit out, comparison)
  }

  out.take_text()
}
