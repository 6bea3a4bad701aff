// Words a comparison for a person to read.
import unicode
import ./comparison { Comparison }
import ./routing { Address, RoutingTable, Verdict }

fn summary(comparison: Comparison) -> Text {
  counts = routing.tally(comparison.verdicts)
  rows: List<List<Text>> = [
    [Verdict.agreeing.label, counts.agreeing.with_commas()],
    [Verdict.uncovered.label, counts.uncovered.with_commas()],
    [Verdict.claimed_twice.label, counts.claimed_twice.with_commas()],
    [Verdict.misrouted.label, counts.misrouted.with_commas()],
    ["total", comparison.addresses.size.with_commas()],
  ]

  "County addresses\n" + unicode.format_table(rows, [:left, :right])
}

fn routed_to(routes: RoutingTable, address: Address) -> Text {
  claims = routes.on_street(address.street).filter(range => range.covers(address))
  if claims.is_empty() { return "nowhere" }
  claims.map(range => "{range.center} (line {range.origin.line})").join(" and ")
}

fn findings(comparison: Comparison, verdict: Verdict) -> Text {
  var rows: List<List<Text>> = [["line", "address", "county says", "routed to"]]
  for at, address in comparison.addresses {
    if comparison.verdicts[at] != verdict { continue }
    rows.push([
      "{address.line}",
      address.label,
      address.center,
      routed_to(comparison.routes, address),
    ])
  }

  if rows.size == 1 { return "" }
  "\nAddresses {verdict.label}\n" + unicode.format_table(rows, [:right])
}

pub fn text(comparison: Comparison) -> Text {
  var out = summary(comparison)
  for verdict in Verdict.all {
    if verdict != :agreeing { out += findings(comparison, verdict) }
  }

  out
}
