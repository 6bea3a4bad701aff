// Words a comparison for a person to read.
import printf
import unicode
import ./comparison { Comparison }
import ./draft { Remedy }
import ./edits { Edit }
import ./routing { Address, Range, Verdict }
import ./steps { steps_of }

const max_named_rows = 3

// In a longer list, padding every line to match one wide cell would add a lot to the report.
const max_short_list = 1000

pub fn summary(verdicts: [Verdict]) -> Text {
  counts = routing.tally(verdicts)
  rows: List<List<Text>> = [
    [Verdict.agreeing.label, counts.agreeing.with_commas()],
    [Verdict.uncovered.label, counts.uncovered.with_commas()],
    [Verdict.claimed_twice.label, counts.claimed_twice.with_commas()],
    [Verdict.misrouted.label, counts.misrouted.with_commas()],
    ["total", verdicts.size.with_commas()],
  ]

  "County addresses\n" + unicode.format_table(rows, [:left, :right])
}

// Names the first `limit` of the rows that claim an address, and counts any others.
pub fn routed_to(claims: [Range], limit: Size) -> Text {
  if claims.is_empty() { return "nowhere" }
  var parts = claims.first_items(limit).map(range => "{range.center} (line {range.origin.line})")
  if claims.size > limit { parts.push("{(claims.size - limit).with_commas()} more") }
  parts.join(" and ")
}

pub fn next_step(remedy: Remedy) -> Text {
  match remedy {
    :fixed_by(position) => "edit {position + 1}"
    :disputed => "by hand: the county gives this number more than one center"
    :unknown_street => "by hand: the table has no such street, so add an alias or a range"
  }
}

// One line of a list of addresses. It's crowded if "routed to" ends with "and N more".
data Finding {
  line: Text,
  address: Text,
  county_says: Text,
  routed_to: Text,
  fix: Text,
  is_crowded: Bool = false,
}

const headings = Finding {
  line: "line",
  address: "address",
  county_says: "county says",
  routed_to: "routed to",
  fix: "fix",
}

// Returns the cell as format_table would show it, with nothing that a terminal would act on.
fn printable(take cell: Text) -> Text {
  if not cell.chars.any(c => c.is_unsafe_to_print()) { return cell }
  unicode.format_table([[cell]], []).trim_suffix("\n")
}

// These are in columns of the screen. "fix" comes last, so it isn't padded.
data Widths { line: Int = 0, address: Int = 0, county_says: Int = 0, routed_to: Int = 0 }

fn Finding.padded_to(self, widths: Widths) -> Text {
  line = unicode.pad_start(@line, widths.line)
  address = unicode.pad_end(@address, widths.address)
  county_says = unicode.pad_end(@county_says, widths.county_says)
  "{line}  {address}  {county_says}  {unicode.pad_end(@routed_to, widths.routed_to)}  {@fix}\n"
}

// In a long list, crowded lines stick out, and don't widen the others' "routed to". format_table
// can't give one column two widths.
fn findings_table(lines: [Finding], is_long: Bool) -> Text {
  var full = Widths {}, uncrowded_width = 0
  for finding in lines {
    full.line = max(full.line, finding.line.size)
    full.address = max(full.address, unicode.display_width(finding.address))
    full.county_says = max(full.county_says, unicode.display_width(finding.county_says))
    width = unicode.display_width(finding.routed_to)
    full.routed_to = max(full.routed_to, width)
    if not finding.is_crowded { uncrowded_width = max(uncrowded_width, width) }
  }

  usual = if is_long { Widths { ..full, routed_to: uncrowded_width } } else { full }
  var out = ""
  for finding in lines {
    out += finding.padded_to(if finding.is_crowded { full } else { usual })
  }

  out
}

fn findings(comparison: Comparison, verdict: Verdict) -> Text {
  var lines: List<Finding> = [headings]
  for at, address in comparison.addresses {
    if comparison.verdicts[at] != verdict { continue }
    claims = comparison.routes.claims_on(address)
    lines.push(Finding {
      line: "{address.line}",
      address: printable(address.label),
      county_says: printable(address.center),
      routed_to: printable(routed_to(claims, max_named_rows)),
      fix: next_step(comparison.draft.remedies[at]),
      is_crowded: claims.size > max_named_rows,
    })
  }

  address_count = lines.size - 1
  if address_count == 0 { return "" }
  "\nAddresses {verdict.label}\n" + findings_table(lines, is_long: address_count > max_short_list)
}

// Names an edit by what's wrong with the addresses that it fixes.
fn heading(proposal: Edit, fixed: [Verdict]) -> Text {
  var verbs = List<Text>()
  if fixed.has(:misrouted) { verbs.push("split") }
  if fixed.has(:claimed_twice) { verbs.push("trim") }
  if fixed.has(:uncovered) {
    verbs.push(if proposal.removed.is_empty() { "add to" } else { "extend" })
  }

  last = verbs.pop() else panic("every edit fixes some address")
  work = if verbs.is_empty() { last } else { "{verbs.join(", ")} and {last}" }
  origin = proposal.added[0].origin
  town = if origin.town.is_empty() { "" } else { " in {origin.town}" }
  "{work} {origin.street}{town}, to fix {fixed.size.with_noun("address", "addresses")}"
}

fn edit_table(proposal: Edit) -> Text {
  var rows = List<List<Text>>()
  for step in steps_of(proposal) {
    rows.push([
      "  {step.action.name}",
      step.street,
      "{step.low}-{step.high}",
      step.side.name,
      step.center,
      if step.line is some(line) { "(line {line})" } else { "" },
    ])
  }

  unicode.format_table(rows, [])
}

fn proposed_edits(comparison: Comparison) -> Text {
  var fixed = List.filled(comparison.draft.edits.size, List<Verdict>())
  for at, remedy in comparison.draft.remedies {
    if remedy is :fixed_by(position) { fixed[position].push(comparison.verdicts[at]) }
  }

  var out = ""
  for position, proposal in comparison.draft.edits {
    title = printf.replace_control_chars(heading(proposal, fixed[position]))
    out.add("\nEdit {position + 1}: {title}\n{edit_table(proposal)}")
  }

  out
}

pub fn text(comparison: Comparison) -> Text {
  var out = summary(comparison.verdicts)
  for verdict in Verdict.all {
    if verdict != :agreeing { out += findings(comparison, verdict) }
  }

  out + proposed_edits(comparison)
}
