// Applies random choices of edits to untidy tables, and compares the new table with a model's.
import csv
import random { Rng }
import server/scenarios { run_command, write_file }
import ../testing/counties { County, Row, center_of }
import ../testing/listings { ListedEdit, by_edit, number_in, read_steps }
import ../testing/messages { left_blank, review_heading }
import ../testing/runs { apply, with_files, write_county }
import ../testing/written_tables { WrittenTable }

fn list_edits(options: Str) -> List<ListedEdit> {
  by_edit(read_steps(run_command("r a {options} --csv edits").stdout))
}

// Marks the edits as a person might: renumbered, sorted anyhow, and with an answer on only some
// rows.
fn review_of(edit rng: Rng, drafted: [ListedEdit], accepted: [ListedEdit]) -> Text {
  var numbers = List.filled_by(drafted.size, at => at + 1), lines = List<Text>()
  rng.shuffle(edit numbers)
  for at, steps in drafted {
    words = if accepted.has(steps) { ["yes", "Y", ""] } else { ["NO", "n", ""] }
    sure = if accepted.has(steps) { rng.below(steps.size) } else { -1 }
    for position, step in steps {
      word = words[rng.below(if position == sure { 2 } else { 3 })]
      lines.push(step.marked(numbers[at], word))
    }
  }

  rng.shuffle(edit lines)
  review_heading + lines.join("")
}

// Looks at the printed table alone, without the model of how it's put together.
fn expect_no_harm(county: County, printed: Str) {
  var reader = csv.named_reader(printed, ','), rows = List<Row>()
  while reader.next() {
    [street, town, low, high, side, center, esn] = [
      "street", "town", "low", "high", "side", "center", "esn",
    ].map(it => reader.get(it) else "") else panic("there are seven")
    if street.is_blank() { continue }
    expect esn == "" or esn.starts_with("{center_of(center)}-")
    rows.push(Row { street, town, low: number_in(low), high: number_in(high), side, center })
  }

  (before, after) = (county.calls(), County { ..county, rows }.calls())
  for home in county.homes {
    wanted = Set.of([center_of(home.center)])
    if Set.of(county.centers_for(before, home)) == wanted {
      expect Set.of(county.centers_for(after, home)) == wanted
    }
  }
}

fn expect_sound_table(county: County, edit rng: Rng, stubs: Str = "") {
  written = WrittenTable.draw(edit rng, county)
  write_county(county)
  write_file("r", written.text())
  options = "--aliases n --ignore esn,note {stubs}"
  drafted = list_edits(options)
  accepted = drafted.filter(_ => rng.below(4) > 0)
  outcome = apply(review_of(edit rng, drafted, accepted), options)

  expected = written.applying(accepted)
  expect outcome.stdout == expected.text
  expect_no_harm(county, outcome.stdout)

  write_file("r", outcome.stdout)
  check = run_command("r a {options}")
  expect outcome.exit_code == check.exit_code
  expect outcome.stderr
    == county.warnings()
      + expected.blanks.map(((line, column)) => left_blank(line, column)).join("")
      + "rangecheck: applied {accepted.size.with_noun("edit", "edits")}\n"
      + check.stdout.lines()[..6].join("\n")
      + "\n"
}

test "any choice of edits gives the model's table, and the counts that checking it gives" (
  seed: u64,
) with scenarios {
  with_files("", "", () => {
    var rng = random.new(seed)
    for _ in 0..3 { expect_sound_table(County.draw(edit rng), edit rng) }
  })
}

test "with --stubs, any choice of edits gives the model's table, and that table's counts" (
  seed: u64,
) with scenarios {
  with_files("", "", () => {
    var rng = random.new(seed)
    for _ in 0..3 {
      stubs = "--stubs {1 + rng.below(6)}"
      expect_sound_table(County.draw(edit rng), edit rng, stubs)
    }
  })
}

test "if only --stubs has changed, the table is the same or the refusal names that" (seed: u64)
    with scenarios {
  with_files("", "", () => {
    var rng = random.new(seed)
    county = County.draw(edit rng)
    write_county(county)
    var choices = ["--aliases n", "--aliases n --stubs 1", "--aliases n --stubs 9"]
    rng.shuffle(edit choices)
    drafted = list_edits(choices[0])
    review = review_of(edit rng, drafted, drafted)
    outcome = apply(review, choices[1])
    if outcome.exit_code == 2 {
      reasons = outcome.stderr.trim_prefix(county.warnings()).lines()
      expect outcome.stdout == "" and not reasons.is_empty()
      expect reasons.all(reason => reason.contains("--stubs has to be as it was"))
    } else {
      expect outcome == apply(review, choices[0])
    }
  })
}
