// These tests run the real main on a simulated machine.
import random
import server/scenarios { CommandResult, run_command, write_file }
import ./testing/counties { County, center_of, row_in }
import ./testing/listings { Finding, Step }
import ./testing/messages { all_agreeing }
import ./testing/runs { mill_addresses, mill_ranges, refusal, with_files, write_county }

test "the report counts every address, lists those that don't agree, and drafts edits"
    with scenarios {
  stdout = """
    County addresses
    agreeing       1
    uncovered      2
    claimed twice  1
    misrouted      1
    total          5

    Addresses uncovered
    line  address              county says  routed to  fix
       5  501 Mill Road        South        nowhere    edit 1
       6  101 North Mill Road  North        nowhere    by hand: the table has no such street, so add an alias or a range

    Addresses claimed twice
    line  address        county says  routed to                          fix
       4  395 Mill Road  South        North (line 2) and South (line 3)  edit 1

    Addresses misrouted
    line  address        county says  routed to       fix
       3  201 Mill Road  South        North (line 2)  edit 1

    Edit 1: split, trim and extend MILL RD, to fix 3 addresses
      remove  MILL RD  101-399  odd  North  (line 2)
      remove  MILL RD  391-499  odd  South  (line 3)
      add     MILL RD  101-199  odd  North
      add     MILL RD  201-501  odd  South

    """

  with_files(mill_ranges, mill_addresses, () => {
    expect run_command("r a") == CommandResult { exit_code: 1, stdout }
  })
}

test "a name can't send codes to the terminal" with scenarios {
  ranges = "street,low,high,side,center\nMill\u{1b}[2J Rd,1,9,odd,A"
  with_files(ranges, "number,street,center,\u{1b}x\n1,Mill\u{1b}[2J Rd,\u{1b}[2J,\n", () => {
    outcome = run_command("r a")
    expect outcome.exit_code == 1 and not (outcome.stdout + outcome.stderr).contains("\u{1b}")
    write_file("a", "number,street,center,\u{1b}x\n1,Mill Rd,A,x\n")
    refused = run_command("r a")
    expect refused.exit_code == 2 and not refused.stderr.contains("\u{1b}")
  })
}

test "an alias pairs a former name" with scenarios {
  with_files(mill_ranges, "number,street,center\n101,River Road,North\n", () => {
    expect run_command("r a").exit_code == 1
    write_file("n", "former,current\nMill Road,River Rd\n")
    expect run_command("r a --aliases n").exit_code == 0
    write_file("n", "former,current,town\nMill Road,{each("River Rd", "Mill Rd")},Ash\n")
    expect run_command("r a --aliases n")
      == refusal("an alias names a town, but the other files have no town column")
  })
}

test "edits are numbered across streets, and a disputed number is left alone" with scenarios {
  ranges = """
    street,town,low,high,side,center
    Oak St,Ash,1,9,odd,A
    Oak St,Ash,1,9,odd,A
    Oak St,Elm,1,9,odd,B
    """

  addresses = """
    number,street,town,center
    1,Oak St,Ash,A
    2,Oak St,Elm,B
    3A,Oak St,Elm,B
    3B,Oak St,Elm,A
    """

  ending = """
       5  3B Oak St, Elm  A            B (line 4)  by hand: the county gives this number more than one center

    Edit 1: trim Oak St in Ash, to fix 1 address
      keep    Oak St  1-9  odd  A  (line 2)
      remove  Oak St  1-9  odd  A  (line 3)

    Edit 2: add to Oak St in Elm, to fix 1 address
      add  Oak St  2-2  even  B

    """

  with_files(ranges, addresses, () => { expect run_command("r a").stdout.ends_with(ending) })
}

test "the addresses and the edits can be listed as CSV" with scenarios {
  addresses = """
    line,address,verdict,county says,routed to,fix
    2,101 Mill Road,agreeing,North,North (line 2),
    3,201 Mill Road,misrouted,South,North (line 2),edit 1
    4,395 Mill Road,claimed twice,South,North (line 2) and South (line 3),edit 1
    5,501 Mill Road,uncovered,South,nowhere,edit 1
    6,101 North Mill Road,uncovered,North,nowhere,"by hand: the table has no such street, so add an alias or a range"

    """

  changes = """
    edit,action,line,street,town,low,high,side,center,accept
    1,remove,2,MILL RD,,101,399,odd,North,
    1,remove,3,MILL RD,,391,499,odd,South,
    1,add,,MILL RD,,101,199,odd,North,
    1,add,,MILL RD,,201,501,odd,South,

    """

  with_files(mill_ranges, mill_addresses, () => {
    expect run_command("r a --csv addresses") == CommandResult { exit_code: 1, stdout: addresses }
    expect run_command("r a --csv edits") == CommandResult { exit_code: 1, stdout: changes }
  })
}

test "a name can't run as a spreadsheet formula" with scenarios {
  with_files(mill_ranges, "number,street,center\n101,Mill Rd,=1+1\n", () => {
    expect run_command("r a --csv {each("addresses", "edits")}").stdout.contains("'=1+1")
  })
}

fn output_for(county: County, options: Str) -> Text {
  write_county(county)
  outcome = run_command("r a --aliases n {options}")
  all_agree = county.verdicts().all(verdict => verdict == "agreeing")
  expect outcome.exit_code == (if all_agree { 0 } else { 1 })
  expect outcome.stderr == county.warnings()
  outcome.stdout
}

fn list_steps(county: County, options: Str) -> List<Step> {
  listings.read_steps(output_for(county, "--csv edits {options}"))
}

fn single_spaced(line: Str) -> Text { line.words().list().join(" ") }

// Returns what the report should have for a "routed to" cell of the listing.
fn first_three(routed_to: Str) -> Text {
  rows = routed_to.split_text(" and ").list()
  if rows.size <= 3 { routed_to } else { "{rows[..3].join(" and ")} and {rows.size - 3} more" }
}

// The report has to say what the two listings do, and no more.
fn expect_same_report(county: County, findings: [Finding], steps: [Step], options: Str) {
  var lines: List<Text> = ["County addresses"]
  kinds = ["agreeing", "uncovered", "claimed twice", "misrouted"]
  for kind in kinds {
    lines.push("{kind} {findings.count(row => row.verdict == kind)}")
  }

  lines.push("total {county.homes.size}")
  for kind in kinds[1..] {
    rows = findings.filter(row => row.verdict == kind)
    if rows.is_empty() { continue }
    lines.append(["Addresses {kind}", "line address county says routed to fix"])
    for row in rows {
      lines.push(
        "{row.line} {row.address} {row.county_says} {first_three(row.routed_to)} {row.fix}"
      )
    }
  }

  for own in steps.chunks_by(step => step.edit_number) {
    lines.push("Edit {own[0].edit_number}")
    for step in own {
      line = if step.line is some(number) { "(line {number})" } else { "" }
      lines.push(
        "{step.action} {step.street} {step.low}-{step.high} {step.side} {step.center} {line}"
      )
    }
  }

  printed = output_for(county, options).lines().filter(line => not line.is_empty())
  expect printed.map(
    line => single_spaced(if line.starts_with("Edit") { line.cut(':').0 } else { line })
  ) == lines.map(line => single_spaced(line))
}

// Follows the accepted edits as they were printed, and looks at where calls go then.
fn expect_safe_choice(county: County, findings: [Finding], accepted: [Step]) {
  edited = county.following(accepted)
  (before, after) = (county.calls(), edited.calls())
  for place, centers in before {
    expect after.has(place)
    if Set.of(centers).size == 1 { expect Set.of(after[place]).size == 1 }
  }

  by_current_name = edited.calls_by_current_name()
  for place, _ in county.calls_by_current_name() { expect by_current_name.has(place) }
  for at, home in county.homes {
    (was, now) = (county.centers_for(before, home), county.centers_for(after, home))
    wanted = center_of(home.center)
    if Set.of(was) == Set.of([wanted]) { expect Set.of(now) == Set.of([wanted]) }
    if was == [wanted] or accepted.any(step => findings[at].fix == "edit {step.edit_number}") {
      expect now == [wanted]
    }
  }
}

// An edit has the table's rows by line and then the added ones, and adds back none that it removes.
fn expect_tidy_steps(county: County, steps: [Step]) {
  expect steps.all(step => (step.line is none) == (step.action == "add"))
  expect steps == steps.sorted_by(step => step.line else Int.max_value())
  for gone in steps.filter(step => step.action == "remove") {
    expect not steps.any(
      step => step.action == "add" and county.are_alike(row_in(gone), row_in(step))
    )
  }
}

fn expect_sound_output(county: County, edit rng: random.Rng, options: Str = "") {
  findings = listings.read_findings(output_for(county, "--csv addresses {options}"))
  steps = list_steps(county, options)
  expect findings.map(row => row.line) == List.filled_by(county.homes.size, at => at + 2)
  expect findings.map(row => row.verdict) == county.verdicts()
  expect_same_report(county, findings, steps, options)

  proposals = listings.by_edit(steps)
  for proposal in proposals {
    expect_tidy_steps(county, proposal)
    expect_safe_choice(county, findings, proposal)
  }

  expect_safe_choice(
    county,
    findings,
    proposals.filter(_ => rng.below(2) == 0).flat_map(own => own),
  )
  expect_safe_choice(county, findings, steps)

  mended = county.following(steps)
  verdicts = mended.verdicts()
  for at, home in county.homes {
    fix = findings[at].fix
    if findings[at].verdict == "agreeing" {
      expect fix == ""
    } else if county.excuse(home) is some(excuse) {
      expect fix.starts_with("by hand") and fix.contains(excuse)
    } else {
      expect fix.starts_with("edit ") and verdicts[at] == "agreeing"
    }
  }

  expect list_steps(mended, options).is_empty()
}

test "the printed edits mend counties that have towns, aliases and several spellings" (seed: u64)
    with scenarios {
  with_files("", "", () => {
    var rng = random.new(seed)
    for _ in 0..3 { expect_sound_output(County.draw(edit rng), edit rng) }
  })
}

test "and so do those with --stubs, which changes no verdict or count" (seed: u64) with scenarios {
  with_files("", "", () => {
    var rng = random.new(seed)
    for _ in 0..3 {
      options = "--stubs {1 + rng.below(6)}"
      expect_sound_output(County.draw(edit rng), edit rng, options)
    }
  })
}

test "a name that was given to another street doesn't join the two" with scenarios {
  ranges = "street,low,high,side,center\nOLD MAIN ST,1,99,both,North\n"
  with_files(ranges, "number,street,center\n5,Bypass Rd,North\n", () => {
    write_file("n", "former,current\nMain St,Old Main St\nBypass Rd,Main Street\n")
    expect run_command("r a --aliases n") == refusal(
      "n, line 3: its current name is the former name on line 2. "
        + "Point each former name straight at today's name"
    )
  })
}

test "a town can be exempted from a renaming for every town" with scenarios {
  ranges = """
    street,low,high,side,center,town
    MAIN ST,1,99,both,North,Ash
    N MAIN ST,1,99,both,Harbor,Ash
    MAIN ST,1,99,both,Harbor,Birch
    """

  addresses = """
    number,street,center,town
    5,Main St,North,Ash
    5,N Main St,Harbor,Ash
    5,N Main St,Harbor,Birch
    """

  with_files(ranges, addresses, () => {
    write_file("n", "former,current,town\nMain St,N Main St,\nMain St,Main Street,Ash\n")
    expect run_command("r a --aliases n") == CommandResult { stdout: all_agreeing(3) }
  })
}

// Returns the steps that are drafted where County Farm Rd has become Orchard Ln.
fn steps_for(ranges: [Str], addresses: [Str]) -> List<Text> {
  write_file("r", "street,low,high,side,center\n{ranges.join("\n")}")
  write_file("a", "number,street,center\n{addresses.join("\n")}")
  write_file("n", "former,current\nCounty Farm Road,Orchard Lane\n")
  run_command("r a --aliases n --csv edits").stdout.lines()[1..].map(line => "{line}")
}

test "an edit keeps a street's current name, whichever row comes first" with scenarios {
  (farm, orchard) = ("COUNTY FARM RD,1,99,both,North", "ORCHARD LN,1,99,both,North")
  with_files("", "", () => {
    expect steps_for([farm, orchard], ["5,Orchard Lane,North"])
      == ["1,remove,2,COUNTY FARM RD,,1,99,both,North,", "1,keep,3,ORCHARD LN,,1,99,both,North,"]
    expect steps_for([orchard, farm], ["5,Orchard Lane,North"])
      == ["1,keep,2,ORCHARD LN,,1,99,both,North,", "1,remove,3,COUNTY FARM RD,,1,99,both,North,"]
  })
}

test "and whichever center wins" with scenarios {
  ranges = ["COUNTY FARM RD,1,99,both,North", "ORCHARD LN,90,199,both,Harbor"]
  removals: List<Text> = [
    "1,remove,2,COUNTY FARM RD,,1,99,both,North,",
    "1,remove,3,ORCHARD LN,,90,199,both,Harbor,",
  ]
  with_files("", "", () => {
    expect steps_for(ranges, ["95,Orchard Lane,North"])
      == removals
        + ["1,add,,ORCHARD LN,,1,99,both,North,", "1,add,,ORCHARD LN,,100,199,both,Harbor,"]
    expect steps_for(ranges, ["95,Orchard Lane,Bay"])
      == removals + [
        "1,add,,COUNTY FARM RD,,1,94,both,North,",
        "1,add,,ORCHARD LN,,90,94,both,Harbor,",
        "1,add,,ORCHARD LN,,95,95,both,Bay,",
        "1,add,,ORCHARD LN,,96,199,both,Harbor,",
        "1,add,,COUNTY FARM RD,,96,99,both,North,",
      ]
  })
}

test "an option that's given twice is refused, and named" with scenarios {
  (option, first, second) = each(
    ("--aliases", "m", "n"),
    ("--csv", "edits", "addresses"),
    ("--ignore", "zip", "unit"),
    ("--apply", "m", "n"),
    ("--stubs", "0", "4"),
  )
  with_files(mill_ranges, mill_addresses, () => {
    write_file("m", "former,current\nPond Rd,Mill Rd\n")
    write_file("n", "former,current\nElm Rd,Oak Rd\n")
    expect run_command("{option} {first} r a {option}{each(" ", "=")}{each(first, second)}")
      == refusal("{option} was given twice (see --help)")
  })
}

test "a row that comes out the same is kept, as it was written" with scenarios {
  street = each("N MAIN ST", "North Main Street")
  ranges = [
    "COUNTY FARM RD,1,99,both,North",
    "ORCHARD LN,1,99,both,North",
    "N MAIN ST,1,120,both,North",
    "{street},100,299,both,Harbor",
  ]

  with_files("", "", () => {
    expect steps_for(ranges, ["5,Orchard Lane,North", "110,North Main Street,Harbor"]) == [
      "1,remove,2,COUNTY FARM RD,,1,99,both,North,",
      "1,keep,3,ORCHARD LN,,1,99,both,North,",
      "2,remove,4,N MAIN ST,,1,120,both,North,",
      "2,keep,5,{street},,100,299,both,Harbor,",
      "2,add,,N MAIN ST,,1,99,both,North,",
    ]
  })
}

test "and so is one whose ends aren't on its side" with scenarios {
  ranges = ["MILL RD,0,100,odd,North", "MILL RD,91,199,odd,Harbor"]
  with_files("", "", () => {
    expect steps_for(ranges, ["95,Mill Rd,North"]) == [
      "1,keep,2,MILL RD,,0,100,odd,North,",
      "1,remove,3,MILL RD,,91,199,odd,Harbor,",
      "1,add,,MILL RD,,101,199,odd,Harbor,",
    ]
  })
}
