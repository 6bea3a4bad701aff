// These tests run the real main on a simulated machine.
import random
import server/scenarios { CommandResult, run_command, write_file }
import ./testing/counties { County, center_of, row_in }
import ./testing/extra_columns { Sheet }
import ./testing/listings { Finding, Step }
import ./testing/messages { all_agreeing }
import ./testing/runs { refusal, with_files, write_county }

const mill_ranges = """
  street,low,high,side,center
  MILL RD,101,399,odd,North
  MILL RD,391,499,odd,South
  """

const mill_addresses = """
  number,street,center
  101,Mill Road,North
  201,Mill Road,South
  395,Mill Road,South
  501,Mill Road,South
  101,North Mill Road,North
  """

test "the report counts every address, lists those that don't agree, and drafts edits"
    with scenarios {
  stdout = """
    County addresses
    agreeing       1
    uncovered      2
    claimed twice  1
    misrouted      1
    total          5

    Addresses uncovered
    line  address              county says  routed to  fix
       5  501 Mill Road        South        nowhere    edit 1
       6  101 North Mill Road  North        nowhere    by hand: the table has no such street, so add an alias or a range

    Addresses claimed twice
    line  address        county says  routed to                          fix
       4  395 Mill Road  South        North (line 2) and South (line 3)  edit 1

    Addresses misrouted
    line  address        county says  routed to       fix
       3  201 Mill Road  South        North (line 2)  edit 1

    Edit 1: split, trim and extend MILL RD, to fix 3 addresses
      remove  MILL RD  101-399  odd  North  (line 2)
      remove  MILL RD  391-499  odd  South  (line 3)
      add     MILL RD  101-199  odd  North
      add     MILL RD  201-501  odd  South

    """

  with_files(mill_ranges, mill_addresses, () => {
    expect run_command("r a") == CommandResult { exit_code: 1, stdout }
  })
}

fn unlisted(path: Str, names: Str) -> Text {
  "{path}, line 1: these columns aren't used, and aren't empty: {names}. "
    + "Head a column of towns \"town\", and move any part of a street's name into that name. "
    + "List the rest in --ignore, with commas between them"
}

test "when all agree the exit code is 0, and an empty column gets no warning" with scenarios {
  with_files(mill_ranges, "number,predir,street,center\n101,,Mill Rd,north\n", () => {
    expect run_command("r a") == CommandResult { stdout: all_agreeing(1) }
  })
}

test "a column whose heading is blank or has a comma goes by its position" with scenarios {
  ranges = "street,,low,high,side,center\nMAIN,ST,1,99,both,North\n"
  with_files(ranges, "number,city,street,center,,\"st, ave\"\n11,Ash,Main,North,,Ave\n", () => {
    expect run_command("r a") == refusal(unlisted("r", "column 2"))
    expect run_command("r a --ignore 'column 2,st, ave'")
      == refusal(unlisted("a", "city, column 6"))
    expect run_command("r a --ignore 'column 2,city,column 6'").exit_code == 0
  })
}

test "every unused column is named, however many there are" with scenarios {
  names = List.filled_by(300, at => "field {at}")
  addresses = "number,street,center,{names.join(",")}\n101,Mill Rd,North{",x".repeat(300)}"
  with_files(mill_ranges, addresses, () => {
    expect run_command("r a") == refusal(unlisted("a", names.join(", ")))
  })
}

test "listing a heading changes nothing in a file that uses it" with scenarios {
  name = each("street", "low", "high", "side", "center", "number", "former", "current", "town")
  ranges = "street,town,low,high,side,center\nMill Rd,Ash,1,9,odd,A\n"
  with_files(ranges, "number,street,town,center\n1,Elm Rd,Ash,A\n1,Elm Rd,Fir,A\n", () => {
    write_file("n", "former,current\nMill Rd,Elm Rd\n")
    plain = run_command("r a --aliases n")
    expect plain.exit_code == 1
    expect run_command("r a --aliases n --ignore 'zip, {name.upper_ascii()}'") == plain
  })
}

test "a heading that only another file uses is passed over if it's listed" with scenarios {
  name = each("side", "low", "current")
  with_files(mill_ranges, "number,street,center,{name}\n101,Mill Rd,North,left\n", () => {
    expect run_command("r a") == refusal(unlisted("a", name))
    expect run_command("r a --ignore {name}") == CommandResult { stdout: all_agreeing(1) }
  })
}

test "a direction in a column of its own is refused, in any of the files" with scenarios {
  advice = "which may be the street's direction. "
    + "A column with nothing but directions can't be ignored. "
    + "Move the directions into the streets' names, or remove the column"
  ranges = "predir,street,low,high,side,center\nN,MAIN ST,1,99,both,North\n"
  with_files(ranges, "number,predir,street,center\n11,S,Main St,Harbor\n7,,Main St,North\n", () => {
    expect run_command("r a")
      == refusal("{unlisted("r", "predir")}\nrangecheck: r, line 2: predir is \"N\", {advice}")
    command = "r a --ignore predir"
    expect run_command(command) == refusal("r, line 2: predir is \"N\", {advice}")
    write_file("r", "street,low,high,side,center\nMAIN ST,1,99,both,North\n")
    expect run_command(command) == refusal("a, line 2: predir is \"S\", {advice}")
    write_file("n", "predir,former,current\nW,Mill Rd,Main St\n")
    expect run_command("{command} --aliases n") == refusal("n, line 2: predir is \"W\", {advice}")
  })
}

test "11 S on Main St isn't passed as 11 Main St" with scenarios {
  ranges = "street,low,high,side,center\nMAIN ST,1,99,both,A\nS MAIN ST,1,99,both,B\n"
  with_files(ranges, "number,street,center\n11 S,Main St,A\n", () => {
    expect run_command("r a") == refusal(
      "a, line 2: number is \"11 S\", which may end in the street's direction. "
        + "Move that into the street's name, or write a unit without the space"
    )
  })
}

test "a highway's northbound side isn't paired with its southbound one" with scenarios {
  ranges = "street,travel,low,high,side,center\nRoute 9,NB,1,99,both,A\n"
  with_files(ranges, "number,street,travel,center\n11,Route 9,SB,A\n", () => {
    outcome = run_command("r a {each("", "--ignore travel")}")
    expect outcome.exit_code == 2 and outcome.stderr.contains("r, line 2: travel is \"NB\"")
  })
}

test "a bad row or a missing file means no report" with scenarios {
  with_files(mill_ranges, "number,street,center\n1,Mill Rd,\n3,Mill Rd,North\n5,,North", () => {
    expect run_command("r a")
      == refusal("a, line 2: center is blank\nrangecheck: a, line 4: street is blank")
    expect run_command("r x") == refusal("x: no such file or folder")
  })
}

test "a bad row of ranges or aliases means no report either" with scenarios {
  with_files(mill_ranges + "\nMILL RD,9,1,odd,North", mill_addresses, () => {
    listing = each("", "--csv addresses", "--csv edits")
    expect run_command("r a {listing}") == refusal("r, line 4: low is 9, which is above high, 1")
    write_file("r", mill_ranges)
    write_file("n", "former,current\nPond Ln,Mill Rd\nElm Ln,Mill Rd\n-,Mill Rd\n")
    expect run_command("r a --aliases n {listing}")
      == refusal("n, line 4: former is \"-\", but should be a name")
  })
}

test "ditto marks in a column that isn't used can't hide an address" with scenarios {
  addresses = """
    number,street,center,source
    101,Mill Rd,North,survey
    103,Mill Rd,North,"
    105,Mill Rd,South,"
    """

  with_files(mill_ranges, addresses, () => {
    expect run_command("r a --ignore source")
      == refusal("a, line 3: source runs over several lines, so a quote may be out of place")
    write_file("a", "number,street,center,\"pipe\n105,Mill Rd,South,6\"\n101,Mill Rd,North,\n")
    expect run_command("r a")
      == refusal("a, line 1: a heading runs over several lines, so a quote may be out of place")
  })
}

test "a row that isn't UTF-8 is named" with scenarios {
  with_files(mill_ranges, "", () => {
    write_file("a", concat(["number,street,center\n1,Cañon Rd,A\n3,Ca", [0xf1], "on Rd,A\n"]))
    expect run_command("r a") == refusal("a, line 3: it isn't UTF-8 text")
  })
}

test "towns in just one file are refused" with scenarios {
  with_files(mill_ranges, "number,street,town,center\n101,Mill Rd,Ash,North\n", () => {
    expect run_command("r a")
      == refusal("the ranges and the addresses both need a town column, or neither")
  })
}

test "a name can't send codes to the terminal" with scenarios {
  ranges = "street,low,high,side,center\nMill\u{1b}[2J Rd,1,9,odd,A"
  with_files(ranges, "number,street,center,\u{1b}x\n1,Mill\u{1b}[2J Rd,\u{1b}[2J,\n", () => {
    outcome = run_command("r a")
    expect outcome.exit_code == 1 and not (outcome.stdout + outcome.stderr).contains("\u{1b}")
    write_file("a", "number,street,center,\u{1b}x\n1,Mill Rd,A,x\n")
    refused = run_command("r a")
    expect refused.exit_code == 2 and not refused.stderr.contains("\u{1b}")
  })
}

test "an alias pairs a former name" with scenarios {
  with_files(mill_ranges, "number,street,center\n101,River Road,North\n", () => {
    expect run_command("r a").exit_code == 1
    write_file("n", "former,current\nMill Road,River Rd\n")
    expect run_command("r a --aliases n").exit_code == 0
    write_file("n", "former,current,town\nMill Road,{each("River Rd", "Mill Rd")},Ash\n")
    expect run_command("r a --aliases n")
      == refusal("an alias names a town, but the other files have no town column")
  })
}

test "edits are numbered across streets, and a disputed number is left alone" with scenarios {
  ranges = """
    street,town,low,high,side,center
    Oak St,Ash,1,9,odd,A
    Oak St,Ash,1,9,odd,A
    Oak St,Elm,1,9,odd,B
    """

  addresses = """
    number,street,town,center
    1,Oak St,Ash,A
    2,Oak St,Elm,B
    3A,Oak St,Elm,B
    3B,Oak St,Elm,A
    """

  ending = """
       5  3B Oak St, Elm  A            B (line 4)  by hand: the county gives this number more than one center

    Edit 1: trim Oak St in Ash, to fix 1 address
      keep    Oak St  1-9  odd  A  (line 2)
      remove  Oak St  1-9  odd  A  (line 3)

    Edit 2: add to Oak St in Elm, to fix 1 address
      add  Oak St  2-2  even  B

    """

  with_files(ranges, addresses, () => { expect run_command("r a").stdout.ends_with(ending) })
}

test "the addresses and the edits can be listed as CSV" with scenarios {
  addresses = """
    line,address,verdict,county says,routed to,fix
    2,101 Mill Road,agreeing,North,North (line 2),
    3,201 Mill Road,misrouted,South,North (line 2),edit 1
    4,395 Mill Road,claimed twice,South,North (line 2) and South (line 3),edit 1
    5,501 Mill Road,uncovered,South,nowhere,edit 1
    6,101 North Mill Road,uncovered,North,nowhere,"by hand: the table has no such street, so add an alias or a range"

    """

  changes = """
    edit,action,line,street,town,low,high,side,center,accept
    1,remove,2,MILL RD,,101,399,odd,North,
    1,remove,3,MILL RD,,391,499,odd,South,
    1,add,,MILL RD,,101,199,odd,North,
    1,add,,MILL RD,,201,501,odd,South,

    """

  with_files(mill_ranges, mill_addresses, () => {
    expect run_command("r a --csv addresses") == CommandResult { exit_code: 1, stdout: addresses }
    expect run_command("r a --csv edits") == CommandResult { exit_code: 1, stdout: changes }
  })
}

test "a name can't run as a spreadsheet formula" with scenarios {
  with_files(mill_ranges, "number,street,center\n101,Mill Rd,=1+1\n", () => {
    expect run_command("r a --csv {each("addresses", "edits")}").stdout.contains("'=1+1")
  })
}

fn output_for(county: County, options: Str) -> Text {
  write_county(county)
  outcome = run_command("r a --aliases n {options}")
  all_agree = county.verdicts().all(verdict => verdict == "agreeing")
  expect outcome.exit_code == (if all_agree { 0 } else { 1 })
  expect outcome.stderr == county.warnings()
  outcome.stdout
}

fn list_steps(county: County, options: Str) -> List<Step> {
  listings.read_steps(output_for(county, "--csv edits {options}"))
}

fn single_spaced(line: Str) -> Text { line.words().list().join(" ") }

// Returns what the report should have for a "routed to" cell of the listing.
fn first_three(routed_to: Str) -> Text {
  rows = routed_to.split_text(" and ").list()
  if rows.size <= 3 { routed_to } else { "{rows[..3].join(" and ")} and {rows.size - 3} more" }
}

// The report has to say what the two listings do, and no more.
fn expect_same_report(county: County, findings: [Finding], steps: [Step], options: Str) {
  var lines: List<Text> = ["County addresses"]
  kinds = ["agreeing", "uncovered", "claimed twice", "misrouted"]
  for kind in kinds {
    lines.push("{kind} {findings.count(row => row.verdict == kind)}")
  }

  lines.push("total {county.homes.size}")
  for kind in kinds[1..] {
    rows = findings.filter(row => row.verdict == kind)
    if rows.is_empty() { continue }
    lines.append(["Addresses {kind}", "line address county says routed to fix"])
    for row in rows {
      lines.push(
        "{row.line} {row.address} {row.county_says} {first_three(row.routed_to)} {row.fix}"
      )
    }
  }

  for own in steps.chunks_by(step => step.edit_number) {
    lines.push("Edit {own[0].edit_number}")
    for step in own {
      line = if step.line is some(number) { "(line {number})" } else { "" }
      lines.push(
        "{step.action} {step.street} {step.low}-{step.high} {step.side} {step.center} {line}"
      )
    }
  }

  printed = output_for(county, options).lines().filter(line => not line.is_empty())
  expect printed.map(
    line => single_spaced(if line.starts_with("Edit") { line.cut(':').0 } else { line })
  ) == lines.map(line => single_spaced(line))
}

// Follows the accepted edits as they were printed, and looks at where calls go then.
fn expect_safe_choice(county: County, findings: [Finding], accepted: [Step]) {
  edited = county.following(accepted)
  (before, after) = (county.calls(), edited.calls())
  for place, centers in before {
    expect after.has(place)
    if Set.of(centers).size == 1 { expect Set.of(after[place]).size == 1 }
  }

  by_current_name = edited.calls_by_current_name()
  for place, _ in county.calls_by_current_name() { expect by_current_name.has(place) }
  for at, home in county.homes {
    (was, now) = (county.centers_for(before, home), county.centers_for(after, home))
    wanted = center_of(home.center)
    if Set.of(was) == Set.of([wanted]) { expect Set.of(now) == Set.of([wanted]) }
    if was == [wanted] or accepted.any(step => findings[at].fix == "edit {step.edit_number}") {
      expect now == [wanted]
    }
  }
}

// An edit has the table's rows by line and then the added ones, and adds back none that it removes.
fn expect_tidy_steps(county: County, steps: [Step]) {
  expect steps.all(step => (step.line is none) == (step.action == "add"))
  expect steps == steps.sorted_by(step => step.line else Int.max_value())
  for gone in steps.filter(step => step.action == "remove") {
    expect not steps.any(
      step => step.action == "add" and county.are_alike(row_in(gone), row_in(step))
    )
  }
}

fn expect_sound_output(county: County, edit rng: random.Rng, options: Str = "") {
  findings = listings.read_findings(output_for(county, "--csv addresses {options}"))
  steps = list_steps(county, options)
  expect findings.map(row => row.line) == List.filled_by(county.homes.size, at => at + 2)
  expect findings.map(row => row.verdict) == county.verdicts()
  expect_same_report(county, findings, steps, options)

  proposals = listings.by_edit(steps)
  for proposal in proposals {
    expect_tidy_steps(county, proposal)
    expect_safe_choice(county, findings, proposal)
  }

  expect_safe_choice(
    county,
    findings,
    proposals.filter(_ => rng.below(2) == 0).flat_map(own => own),
  )
  expect_safe_choice(county, findings, steps)

  mended = county.following(steps)
  verdicts = mended.verdicts()
  for at, home in county.homes {
    fix = findings[at].fix
    if findings[at].verdict == "agreeing" {
      expect fix == ""
    } else if county.excuse(home) is some(excuse) {
      expect fix.starts_with("by hand") and fix.contains(excuse)
    } else {
      expect fix.starts_with("edit ") and verdicts[at] == "agreeing"
    }
  }

  expect list_steps(mended, options).is_empty()
}

test "the printed edits mend counties that have towns, aliases and several spellings" (seed: u64)
    with scenarios {
  with_files("", "", () => {
    var rng = random.new(seed)
    for _ in 0..3 { expect_sound_output(County.draw(edit rng), edit rng) }
  })
}

test "and so do those with --stubs, which changes no verdict or count" (seed: u64) with scenarios {
  with_files("", "", () => {
    var rng = random.new(seed)
    for _ in 0..3 {
      options = "--stubs {1 + rng.below(6)}"
      expect_sound_output(County.draw(edit rng), edit rng, options)
    }
  })
}

test "a home isn't passed against another town's range, or another type of street" with scenarios {
  (heading, listed, actual) = each(("city", "Ash", "Birch"), ("type", "St", "Ave"))
  ranges = "street,low,high,side,center,{heading}\nMAIN,1,99,both,North,{listed}\n"
  with_files(ranges, "number,street,center,{heading}\n5,Main,North,{actual}\n", () => {
    outcome = run_command("r a")
    expect outcome.exit_code == 2 and outcome.stdout == ""
    expect outcome.stderr.contains(heading) and outcome.stderr.contains("--ignore")
  })
}

test "columns that are listed or empty pass without a warning" with scenarios {
  ranges = "street,low,high,side,center,ESN\nMAIN ST,1,99,both,North,041\n"
  addresses = "number,street,center,occupied,notes,\n5,Main St,North,N,,x\n7,Main St,North,Y,,\n"
  with_files(ranges, addresses, () => {
    expect run_command("r a --ignore 'Occupied, esn,column 6,parcel'")
      == CommandResult { stdout: all_agreeing(2) }
  })
}

fn expect_columns_accounted_for(edit rng: random.Rng, has_list: Bool) {
  // These are in the order that they're read.
  paths = ["n", "r", "a"]
  sheets: List<Sheet> = [
    Sheet.draw(edit rng, [["former", "Elm Ln", "Fir Ln"], ["current", "Oak St", "Oak St"]]),
    Sheet.draw(edit rng, [
      ["street", "Oak St", "Oak St"],
      ["low", "1", "2"],
      ["high", "9", "8"],
      ["side", "O", "E"],
      ["center", "North", "North"],
    ]),
    Sheet.draw(edit rng, [
      ["number", "1", "2", "3"],
      ["street", "Oak St", "Elm Ln", "Fir Ln"],
      ["center", "North", "North", "North"],
    ]),
  ]

  for at, drawn in sheets { write_file(paths[at], drawn.text) }
  listed = if has_list { extra_columns.draw_list(edit rng, sheets) } else { [] }
  list = listed.map(name => extra_columns.respell(edit rng, name)).join(",")
  outcome = run_command("r a --aliases n" + if has_list { " --ignore '{list}'" } else { "" })

  at = sheets.find_where(it => it.extras.any(column => column.stops_a_run(listed))) else {
    expect outcome == CommandResult { stdout: all_agreeing(3) }
    return
  }

  expect outcome.exit_code == 2 and outcome.stdout == ""
  expect outcome.stderr.lines().all(line => line.starts_with("rangecheck: {paths[at]}, line "))
  for column in sheets[at].extras {
    is_named = [",", " ", "."].any(after => outcome.stderr.contains(" {column.name}{after}"))
    expect is_named == column.stops_a_run(listed)
  }
}

test "there's a report just when each column of each file is used, empty or rightly listed" (
  seed: u64,
) with scenarios {
  with_files("", "", () => {
    var rng = random.new(seed)
    for round in 0..10 { expect_columns_accounted_for(edit rng, has_list: round >= 2) }
  })
}

test "a name that was given to another street doesn't join the two" with scenarios {
  ranges = "street,low,high,side,center\nOLD MAIN ST,1,99,both,North\n"
  with_files(ranges, "number,street,center\n5,Bypass Rd,North\n", () => {
    write_file("n", "former,current\nMain St,Old Main St\nBypass Rd,Main Street\n")
    expect run_command("r a --aliases n") == refusal(
      "n, line 3: its current name is the former name on line 2. "
        + "Point each former name straight at today's name"
    )
  })
}

test "a town can be exempted from a renaming for every town" with scenarios {
  ranges = """
    street,low,high,side,center,town
    MAIN ST,1,99,both,North,Ash
    N MAIN ST,1,99,both,Harbor,Ash
    MAIN ST,1,99,both,Harbor,Birch
    """

  addresses = """
    number,street,center,town
    5,Main St,North,Ash
    5,N Main St,Harbor,Ash
    5,N Main St,Harbor,Birch
    """

  with_files(ranges, addresses, () => {
    write_file("n", "former,current,town\nMain St,N Main St,\nMain St,Main Street,Ash\n")
    expect run_command("r a --aliases n") == CommandResult { stdout: all_agreeing(3) }
  })
}

// Returns the steps that are drafted where County Farm Rd has become Orchard Ln.
fn steps_for(ranges: [Str], addresses: [Str]) -> List<Text> {
  write_file("r", "street,low,high,side,center\n{ranges.join("\n")}")
  write_file("a", "number,street,center\n{addresses.join("\n")}")
  write_file("n", "former,current\nCounty Farm Road,Orchard Lane\n")
  run_command("r a --aliases n --csv edits").stdout.lines()[1..].map(line => "{line}")
}

test "an edit keeps a street's current name, whichever row comes first" with scenarios {
  (farm, orchard) = ("COUNTY FARM RD,1,99,both,North", "ORCHARD LN,1,99,both,North")
  with_files("", "", () => {
    expect steps_for([farm, orchard], ["5,Orchard Lane,North"])
      == ["1,remove,2,COUNTY FARM RD,,1,99,both,North,", "1,keep,3,ORCHARD LN,,1,99,both,North,"]
    expect steps_for([orchard, farm], ["5,Orchard Lane,North"])
      == ["1,keep,2,ORCHARD LN,,1,99,both,North,", "1,remove,3,COUNTY FARM RD,,1,99,both,North,"]
  })
}

test "and whichever center wins" with scenarios {
  ranges = ["COUNTY FARM RD,1,99,both,North", "ORCHARD LN,90,199,both,Harbor"]
  removals: List<Text> = [
    "1,remove,2,COUNTY FARM RD,,1,99,both,North,",
    "1,remove,3,ORCHARD LN,,90,199,both,Harbor,",
  ]
  with_files("", "", () => {
    expect steps_for(ranges, ["95,Orchard Lane,North"])
      == removals
        + ["1,add,,ORCHARD LN,,1,99,both,North,", "1,add,,ORCHARD LN,,100,199,both,Harbor,"]
    expect steps_for(ranges, ["95,Orchard Lane,Bay"])
      == removals + [
        "1,add,,COUNTY FARM RD,,1,94,both,North,",
        "1,add,,ORCHARD LN,,90,94,both,Harbor,",
        "1,add,,ORCHARD LN,,95,95,both,Bay,",
        "1,add,,ORCHARD LN,,96,199,both,Harbor,",
        "1,add,,COUNTY FARM RD,,96,99,both,North,",
      ]
  })
}

test "a county list with no addresses is refused" with scenarios {
  with_files(mill_ranges, "number,street,center{each("", "\n", "\n,,\n", "\n\n , ,\n")}", () => {
    listing = each("", "--csv addresses", "--csv edits")
    expect run_command("r a {listing}") == refusal("a: it has no addresses")
  })
}

test "an option that's given twice is refused, and named" with scenarios {
  (option, first, second) = each(
    ("--aliases", "m", "n"),
    ("--csv", "edits", "addresses"),
    ("--ignore", "zip", "unit"),
    ("--apply", "m", "n"),
    ("--stubs", "0", "4"),
  )
  with_files(mill_ranges, mill_addresses, () => {
    write_file("m", "former,current\nPond Rd,Mill Rd\n")
    write_file("n", "former,current\nElm Rd,Oak Rd\n")
    expect run_command("{option} {first} r a {option}{each(" ", "=")}{each(first, second)}")
      == refusal("{option} was given twice (see --help)")
  })
}

test "a row that comes out the same is kept, as it was written" with scenarios {
  street = each("N MAIN ST", "North Main Street")
  ranges = [
    "COUNTY FARM RD,1,99,both,North",
    "ORCHARD LN,1,99,both,North",
    "N MAIN ST,1,120,both,North",
    "{street},100,299,both,Harbor",
  ]

  with_files("", "", () => {
    expect steps_for(ranges, ["5,Orchard Lane,North", "110,North Main Street,Harbor"]) == [
      "1,remove,2,COUNTY FARM RD,,1,99,both,North,",
      "1,keep,3,ORCHARD LN,,1,99,both,North,",
      "2,remove,4,N MAIN ST,,1,120,both,North,",
      "2,keep,5,{street},,100,299,both,Harbor,",
      "2,add,,N MAIN ST,,1,99,both,North,",
    ]
  })
}

test "and so is one whose ends aren't on its side" with scenarios {
  ranges = ["MILL RD,0,100,odd,North", "MILL RD,91,199,odd,Harbor"]
  with_files("", "", () => {
    expect steps_for(ranges, ["95,Mill Rd,North"]) == [
      "1,keep,2,MILL RD,,0,100,odd,North,",
      "1,remove,3,MILL RD,,91,199,odd,Harbor,",
      "1,add,,MILL RD,,101,199,odd,Harbor,",
    ]
  })
}
