// Words a comparison for a person to read.
import printf
import unicode
import ./comparison { Comparison }
import ./draft { Remedy }
import ./edits { Edit }
import ./routing { Address, RoutingTable, Verdict }

pub fn summary(verdicts: [Verdict]) -> Text {
  counts = routing.tally(verdicts)
  rows: List<List<Text>> = [
    [Verdict.agreeing.label, counts.agreeing.with_commas()],
    [Verdict.uncovered.label, counts.uncovered.with_commas()],
    [Verdict.claimed_twice.label, counts.claimed_twice.with_commas()],
    [Verdict.misrouted.label, counts.misrouted.with_commas()],
    ["total", verdicts.size.with_commas()],
  ]

  "County addresses\n" + unicode.format_table(rows, [:left, :right])
}

pub fn routed_to(routes: RoutingTable, address: Address) -> Text {
  claims = routes.on_street(address.street).filter(range => range.covers(address))
  if claims.is_empty() { return "nowhere" }
  claims.map(range => "{range.center} (line {range.origin.line})").join(" and ")
}

pub fn next_step(remedy: Remedy) -> Text {
  match remedy {
    :fixed_by(position) => "edit {position + 1}"
    :disputed => "by hand: the county gives this number more than one center"
    :unknown_street => "by hand: the table has no such street, so add an alias or a range"
  }
}

fn findings(comparison: Comparison, verdict: Verdict) -> Text {
  var rows: List<List<Text>> = [["line", "address", "county says", "routed to", "fix"]]
  for at, address in comparison.addresses {
    if comparison.verdicts[at] != verdict { continue }
    rows.push([
      "{address.line}",
      address.label,
      address.center,
      routed_to(comparison.routes, address),
      next_step(comparison.draft.remedies[at]),
    ])
  }

  if rows.size == 1 { return "" }
  "\nAddresses {verdict.label}\n" + unicode.format_table(rows, [:right])
}

// Names an edit by what's wrong with the addresses that it fixes.
fn heading(proposal: Edit, fixed: [Verdict]) -> Text {
  var verbs = List<Text>()
  if fixed.has(:misrouted) { verbs.push("split") }
  if fixed.has(:claimed_twice) { verbs.push("trim") }
  if fixed.has(:uncovered) {
    verbs.push(if proposal.removed.is_empty() { "add to" } else { "extend" })
  }

  last = verbs.pop() else panic("every edit fixes some address")
  work = if verbs.is_empty() { last } else { "{verbs.join(", ")} and {last}" }
  origin = proposal.added[0].origin
  town = if origin.town.is_empty() { "" } else { " in {origin.town}" }
  "{work} {origin.street}{town}, to fix {fixed.size.with_noun("address", "addresses")}"
}

fn edit_table(proposal: Edit) -> Text {
  var rows = List<List<Text>>()
  for (action, range) in proposal.steps() {
    rows.push([
      "  {action.name}",
      range.origin.street,
      "{range.low}-{range.high}",
      range.side.name,
      range.center,
      if action == :add { "" } else { "(line {range.origin.line})" },
    ])
  }

  unicode.format_table(rows, [])
}

fn proposed_edits(comparison: Comparison) -> Text {
  var fixed = List.filled(comparison.draft.edits.size, List<Verdict>())
  for at, remedy in comparison.draft.remedies {
    if remedy is :fixed_by(position) { fixed[position].push(comparison.verdicts[at]) }
  }

  var out = ""
  for position, proposal in comparison.draft.edits {
    title = printf.replace_control_chars(heading(proposal, fixed[position]))
    out.add("\nEdit {position + 1}: {title}\n{edit_table(proposal)}")
  }

  out
}

pub fn text(comparison: Comparison) -> Text {
  var out = summary(comparison.verdicts)
  for verdict in Verdict.all {
    if verdict != :agreeing { out += findings(comparison, verdict) }
  }

  out + proposed_edits(comparison)
}
