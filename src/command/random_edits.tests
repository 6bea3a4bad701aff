// Follows the edits that are printed for random counties, and compares the result with a model.
import random
import server/scenarios { run_command }
import ../testing/counties { County, center_of, row_in }
import ../testing/listings { Finding, Step }
import ../testing/runs { with_files, write_county }

fn output_for(county: County, options: Str) -> Text {
  write_county(county)
  outcome = run_command("r a --aliases n {options}")
  all_agree = county.verdicts().all(verdict => verdict == "agreeing")
  expect outcome.exit_code == (if all_agree { 0 } else { 1 })
  expect outcome.stderr == county.warnings()
  outcome.stdout
}

fn list_steps(county: County, options: Str) -> List<Step> {
  listings.read_steps(output_for(county, "--csv edits {options}"))
}

fn single_spaced(line: Str) -> Text { line.words().list().join(" ") }

// Returns what the report should have for a "routed to" cell of the listing.
fn first_three(routed_to: Str) -> Text {
  rows = routed_to.split_text(" and ").list()
  if rows.size <= 3 { routed_to } else { "{rows[..3].join(" and ")} and {rows.size - 3} more" }
}

// The report has to say what the two listings do, and no more.
fn expect_same_report(county: County, findings: [Finding], steps: [Step], options: Str) {
  var lines: List<Text> = ["County addresses"]
  kinds = ["agreeing", "uncovered", "claimed twice", "misrouted"]
  for kind in kinds {
    lines.push("{kind} {findings.count(row => row.verdict == kind)}")
  }

  lines.push("total {county.homes.size}")
  for kind in kinds[1..] {
    rows = findings.filter(row => row.verdict == kind)
    if rows.is_empty() { continue }
    lines.append(["Addresses {kind}", "line address county says routed to fix"])
    for row in rows {
      lines.push(
        "{row.line} {row.address} {row.county_says} {first_three(row.routed_to)} {row.fix}"
      )
    }
  }

  for own in steps.chunks_by(step => step.edit_number) {
    lines.push("Edit {own[0].edit_number}")
    for step in own {
      line = if step.line is some(number) { "(line {number})" } else { "" }
      lines.push(
        "{step.action} {step.street} {step.low}-{step.high} {step.side} {step.center} {line}"
      )
    }
  }

  printed = output_for(county, options).lines().filter(line => not line.is_empty())
  expect printed.map(
    line => single_spaced(if line.starts_with("Edit") { line.cut(':').0 } else { line })
  ) == lines.map(line => single_spaced(line))
}

// Follows the accepted edits as they were printed, and looks at where calls go then.
fn expect_safe_choice(county: County, findings: [Finding], accepted: [Step]) {
  edited = county.following(accepted)
  (before, after) = (county.calls(), edited.calls())
  for place, centers in before {
    expect after.has(place)
    if Set.of(centers).size == 1 { expect Set.of(after[place]).size == 1 }
  }

  by_current_name = edited.calls_by_current_name()
  for place, _ in county.calls_by_current_name() { expect by_current_name.has(place) }
  for at, home in county.homes {
    (was, now) = (county.centers_for(before, home), county.centers_for(after, home))
    wanted = center_of(home.center)
    if Set.of(was) == Set.of([wanted]) { expect Set.of(now) == Set.of([wanted]) }
    if was == [wanted] or accepted.any(step => findings[at].fix == "edit {step.edit_number}") {
      expect now == [wanted]
    }
  }
}

// An edit has the table's rows by line and then the added ones, and adds back none that it removes.
fn expect_tidy_steps(county: County, steps: [Step]) {
  expect steps.all(step => (step.line is none) == (step.action == "add"))
  expect steps == steps.sorted_by(step => step.line else Int.max_value())
  for gone in steps.filter(step => step.action == "remove") {
    expect not steps.any(
      step => step.action == "add" and county.are_alike(row_in(gone), row_in(step))
    )
  }
}

fn expect_sound_output(county: County, edit rng: random.Rng, options: Str = "") {
  findings = listings.read_findings(output_for(county, "--csv addresses {options}"))
  steps = list_steps(county, options)
  expect findings.map(row => row.line) == List.filled_by(county.homes.size, at => at + 2)
  expect findings.map(row => row.verdict) == county.verdicts()
  expect_same_report(county, findings, steps, options)

  proposals = listings.by_edit(steps)
  for proposal in proposals {
    expect_tidy_steps(county, proposal)
    expect_safe_choice(county, findings, proposal)
  }

  expect_safe_choice(
    county,
    findings,
    proposals.filter(_ => rng.below(2) == 0).flat_map(own => own),
  )
  expect_safe_choice(county, findings, steps)

  mended = county.following(steps)
  verdicts = mended.verdicts()
  for at, home in county.homes {
    fix = findings[at].fix
    if findings[at].verdict == "agreeing" {
      expect fix == ""
    } else if county.excuse(home) is some(excuse) {
      expect fix.starts_with("by hand") and fix.contains(excuse)
    } else {
      expect fix.starts_with("edit ") and verdicts[at] == "agreeing"
    }
  }

  expect list_steps(mended, options).is_empty()
}

test "the printed edits mend counties that have towns, aliases and several spellings" (seed: u64)
    with scenarios {
  with_files("", "", () => {
    var rng = random.new(seed)
    for _ in 0..3 { expect_sound_output(County.draw(edit rng), edit rng) }
  })
}

test "the printed edits mend counties with --stubs too, which changes no verdict or count" (
  seed: u64,
) with scenarios {
  with_files("", "", () => {
    var rng = random.new(seed)
    for _ in 0..3 {
      options = "--stubs {1 + rng.below(6)}"
      expect_sound_output(County.draw(edit rng), edit rng, options)
    }
  })
}
