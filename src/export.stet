// Writes a comparison as CSV, for review in a spreadsheet.
import csv
import ./comparison { Comparison }
import ./report
import ./review

pub type Listing = addresses | edits

// Has a row for every county address, in the county's order.
fn write_addresses(edit out: csv.Writer, comparison: Comparison) {
  out.write_row(["line", "address", "verdict", "county says", "routed to", "fix"])
  for at, address in comparison.addresses {
    claims = comparison.routes.claims_on(address)
    out.write_row([
      "{address.line}",
      address.label,
      comparison.verdicts[at].label,
      address.center,
      report.routed_to(claims, claims.size),
      if comparison.draft.remedies.get(at) is some(remedy) { report.next_step(remedy) } else { "" },
    ])
  }
}

pub fn text(comparison: Comparison, listing: Listing) -> Text {
  var out = csv.Writer.for_people(',', line_ending: :lf)
  match listing {
    :addresses => write_addresses(edit out, comparison)
    :edits => review.write(edit out, comparison.draft.edits)
  }

  out.take_text()
}
