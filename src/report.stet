// Words a comparison for a person to read.
import printf
import unicode
import ./comparison { Comparison }
import ./draft { Remedy }
import ./edits { Edit }
import ./routing { Address, Range, Verdict }
import ./steps { steps_of }

const max_named_rows = 3

// In a longer list, padding every line to match one wide cell would add a lot to the report.
const max_short_list = 1000

pub fn summary(verdicts: [Verdict]) -> Text {
  counts = routing.tally(verdicts)
  rows: List<List<Text>> = [
    [Verdict.agreeing.label, counts.agreeing.with_commas()],
    [Verdict.uncovered.label, counts.uncovered.with_commas()],
    [Verdict.claimed_twice.label, counts.claimed_twice.with_commas()],
    [Verdict.misrouted.label, counts.misrouted.with_commas()],
    ["total", verdicts.size.with_commas()],
  ]

  "County addresses\n" + unicode.format_table(rows, [:left, :right])
}

// Names the first `limit` of the rows that claim an address, and counts any others.
pub fn routed_to(claims: [Range], limit: Size) -> Text {
  if claims.is_empty() { return "nowhere" }
  var parts = claims.first_items(limit).map(range => "{range.center} (line {range.origin.line})")
  if claims.size > limit { parts.push("{(claims.size - limit).with_commas()} more") }
  parts.join(" and ")
}

pub fn next_step(remedy: Remedy) -> Text {
  match remedy {
    :fixed_by(position) => "edit {position + 1}"
    :disputed => "by hand: the county gives this number more than one center"
    :unknown_street => "by hand: the table has no such street, so add an alias or a range"
  }
}

// One line of a list of addresses. It's crowded if "routed to" ends with "and N more".
data Finding {
  line: Text,
  address: Text,
  county_says: Text,
  routed_to: Text,
  fix: Text,
  is_crowded: Bool = false,
}

const headings = Finding {
  line: "line",
  address: "address",
  county_says: "county says",
  routed_to: "routed to",
  fix: "fix",
}

// format_table replaces or drops some characters, so any but plain ASCII are measured as it shows
// them.
fn shown_width(cell: Str) -> Int {
  if cell.bytes.all(byte => byte is ' '..='~') { return cell.size }
  unicode.display_width(unicode.format_table([[cell]], []).trim_suffix("\n"))
}

// In a long list, crowded lines pad "routed to" to one width, and the rest to a narrower one.
// format_table gives a column just one width, so it gets that and "fix" as one cell.
fn findings_table(take lines: List<Finding>, is_long: Bool) -> Text {
  var full_width = 0, usual_width = 0
  for finding in lines {
    width = shown_width(finding.routed_to)
    full_width = max(full_width, width)
    if not finding.is_crowded { usual_width = max(usual_width, width) }
  }

  var rows = List<List<Text>>()
  for finding in take lines {
    Finding { line, address, county_says, routed_to, fix, is_crowded } = take finding
    width = if is_long and not is_crowded { usual_width } else { full_width }
    padding = " ".repeat(width - shown_width(routed_to))
    rows.push([line, address, county_says, "{routed_to}{padding}  {fix}"])
  }

  unicode.format_table(rows, [:right])
}

fn findings(comparison: Comparison, verdict: Verdict) -> Text {
  var lines: List<Finding> = [headings]
  for at, address in comparison.addresses {
    if comparison.verdicts[at] != verdict { continue }
    claims = comparison.routes.claims_on(address)
    lines.push(Finding {
      line: "{address.line}",
      address: address.label,
      county_says: address.center,
      routed_to: routed_to(claims, max_named_rows),
      fix: next_step(comparison.draft.remedies[at]),
      is_crowded: claims.size > max_named_rows,
    })
  }

  address_count = lines.size - 1
  if address_count == 0 { return "" }
  "\nAddresses {verdict.label}\n" + findings_table(lines, is_long: address_count > max_short_list)
}

// Names an edit by what's wrong with the addresses that it fixes.
fn heading(proposal: Edit, fixed: [Verdict]) -> Text {
  var verbs = List<Text>()
  if fixed.has(:misrouted) { verbs.push("split") }
  if fixed.has(:claimed_twice) { verbs.push("trim") }
  if fixed.has(:uncovered) {
    verbs.push(if proposal.removed.is_empty() { "add to" } else { "extend" })
  }

  last = verbs.pop() else panic("every edit fixes some address")
  work = if verbs.is_empty() { last } else { "{verbs.join(", ")} and {last}" }
  origin = proposal.added[0].origin
  town = if origin.town.is_empty() { "" } else { " in {origin.town}" }
  "{work} {origin.street}{town}, to fix {fixed.size.with_noun("address", "addresses")}"
}

fn edit_table(proposal: Edit) -> Text {
  var rows = List<List<Text>>()
  for step in steps_of(proposal) {
    rows.push([
      "  {step.action.name}",
      step.street,
      "{step.low}-{step.high}",
      step.side.name,
      step.center,
      if step.line is some(line) { "(line {line})" } else { "" },
    ])
  }

  unicode.format_table(rows, [])
}

fn proposed_edits(comparison: Comparison) -> Text {
  var fixed = List.filled(comparison.draft.edits.size, List<Verdict>())
  for at, remedy in comparison.draft.remedies {
    if remedy is :fixed_by(position) { fixed[position].push(comparison.verdicts[at]) }
  }

  var out = ""
  for position, proposal in comparison.draft.edits {
    title = printf.replace_control_chars(heading(proposal, fixed[position]))
    out.add("\nEdit {position + 1}: {title}\n{edit_table(proposal)}")
  }

  out
}

pub fn text(comparison: Comparison) -> Text {
  var out = summary(comparison.verdicts)
  for verdict in Verdict.all {
    if verdict != :agreeing { out += findings(comparison, verdict) }
  }

  out + proposed_edits(comparison)
}
