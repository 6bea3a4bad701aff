// These tests run the real main on a simulated machine.
import server/scenarios { CommandResult, run_command, write_file }
import ./testing/messages { all_agreeing }
import ./testing/runs { mill_addresses, mill_ranges, refusal, with_files }

test "the report counts every address, lists those that don't agree, and drafts edits"
    with scenarios {
  stdout = """
    County addresses
    agreeing       1
    uncovered      2
    claimed twice  1
    misrouted      1
    total          5

    Addresses uncovered
    line  address              county says  routed to  fix
       5  501 Mill Road        South        nowhere    edit 1
       6  101 North Mill Road  North        nowhere    by hand: the table has no such street, so add an alias or a range

    Addresses claimed twice
    line  address        county says  routed to                          fix
       4  395 Mill Road  South        North (line 2) and South (line 3)  edit 1

    Addresses misrouted
    line  address        county says  routed to       fix
       3  201 Mill Road  South        North (line 2)  edit 1

    Edit 1: split, trim and extend MILL RD, to fix 3 addresses
      remove  MILL RD  101-399  odd  North  (line 2)
      remove  MILL RD  391-499  odd  South  (line 3)
      add     MILL RD  101-199  odd  North
      add     MILL RD  201-501  odd  South

    """

  with_files(mill_ranges, mill_addresses, () => {
    expect run_command("r a") == CommandResult { exit_code: 1, stdout }
  })
}

test "a name can't send codes to the terminal" with scenarios {
  ranges = "street,low,high,side,center\nMill\u{1b}[2J Rd,1,9,odd,A"
  with_files(ranges, "number,street,center,\u{1b}x\n1,Mill\u{1b}[2J Rd,\u{1b}[2J,\n", () => {
    outcome = run_command("r a")
    expect outcome.exit_code == 1 and not (outcome.stdout + outcome.stderr).contains("\u{1b}")
    write_file("a", "number,street,center,\u{1b}x\n1,Mill Rd,A,x\n")
    refused = run_command("r a")
    expect refused.exit_code == 2 and not refused.stderr.contains("\u{1b}")
  })
}

test "an alias pairs a former name" with scenarios {
  with_files(mill_ranges, "number,street,center\n101,River Road,North\n", () => {
    expect run_command("r a").exit_code == 1
    write_file("n", "former,current\nMill Road,River Rd\n")
    expect run_command("r a --aliases n").exit_code == 0
    write_file("n", "former,current,town\nMill Road,{each("River Rd", "Mill Rd")},Ash\n")
    expect run_command("r a --aliases n")
      == refusal("an alias names a town, but the other files have no town column")
  })
}

test "edits are numbered across streets, and a disputed number is left alone" with scenarios {
  ranges = """
    street,town,low,high,side,center
    Oak St,Ash,1,9,odd,A
    Oak St,Ash,1,9,odd,A
    Oak St,Elm,1,9,odd,B
    """

  addresses = """
    number,street,town,center
    1,Oak St,Ash,A
    2,Oak St,Elm,B
    3A,Oak St,Elm,B
    3B,Oak St,Elm,A
    """

  ending = """
       5  3B Oak St, Elm  A            B (line 4)  by hand: the county gives this number more than one center

    Edit 1: trim Oak St in Ash, to fix 1 address
      keep    Oak St  1-9  odd  A  (line 2)
      remove  Oak St  1-9  odd  A  (line 3)

    Edit 2: add to Oak St in Elm, to fix 1 address
      add  Oak St  2-2  even  B

    """

  with_files(ranges, addresses, () => { expect run_command("r a").stdout.ends_with(ending) })
}

test "the addresses and the edits can be listed as CSV" with scenarios {
  addresses = """
    line,address,verdict,county says,routed to,fix
    2,101 Mill Road,agreeing,North,North (line 2),
    3,201 Mill Road,misrouted,South,North (line 2),edit 1
    4,395 Mill Road,claimed twice,South,North (line 2) and South (line 3),edit 1
    5,501 Mill Road,uncovered,South,nowhere,edit 1
    6,101 North Mill Road,uncovered,North,nowhere,"by hand: the table has no such street, so add an alias or a range"

    """

  changes = """
    edit,action,line,street,town,low,high,side,center,accept
    1,remove,2,MILL RD,,101,399,odd,North,
    1,remove,3,MILL RD,,391,499,odd,South,
    1,add,,MILL RD,,101,199,odd,North,
    1,add,,MILL RD,,201,501,odd,South,

    """

  with_files(mill_ranges, mill_addresses, () => {
    expect run_command("r a --csv addresses") == CommandResult { exit_code: 1, stdout: addresses }
    expect run_command("r a --csv edits") == CommandResult { exit_code: 1, stdout: changes }
  })
}

test "a name can't run as a spreadsheet formula" with scenarios {
  with_files(mill_ranges, "number,street,center\n101,Mill Rd,=1+1\n", () => {
    expect run_command("r a --csv {each("addresses", "edits")}").stdout.contains("'=1+1")
  })
}

test "a name that was given to another street doesn't join the two" with scenarios {
  ranges = "street,low,high,side,center\nOLD MAIN ST,1,99,both,North\n"
  with_files(ranges, "number,street,center\n5,Bypass Rd,North\n", () => {
    write_file("n", "former,current\nMain St,Old Main St\nBypass Rd,Main Street\n")
    expect run_command("r a --aliases n") == refusal(
      "n, line 3: its current name is the former name on line 2. "
        + "Point each former name straight at today's name"
    )
  })
}

test "a town can be exempted from a renaming for every town" with scenarios {
  ranges = """
    street,low,high,side,center,town
    MAIN ST,1,99,both,North,Ash
    N MAIN ST,1,99,both,Harbor,Ash
    MAIN ST,1,99,both,Harbor,Birch
    """

  addresses = """
    number,street,center,town
    5,Main St,North,Ash
    5,N Main St,Harbor,Ash
    5,N Main St,Harbor,Birch
    """

  with_files(ranges, addresses, () => {
    write_file("n", "former,current,town\nMain St,N Main St,\nMain St,Main Street,Ash\n")
    expect run_command("r a --aliases n") == CommandResult { stdout: all_agreeing(3) }
  })
}

// Returns the steps that are drafted where County Farm Rd has become Orchard Ln.
fn steps_for(ranges: [Str], addresses: [Str]) -> List<Text> {
  write_file("r", "street,low,high,side,center\n{ranges.join("\n")}")
  write_file("a", "number,street,center\n{addresses.join("\n")}")
  write_file("n", "former,current\nCounty Farm Road,Orchard Lane\n")
  run_command("r a --aliases n --csv edits").stdout.lines()[1..].map(line => "{line}")
}

test "an edit keeps a street's current name, whichever row comes first" with scenarios {
  (farm, orchard) = ("COUNTY FARM RD,1,99,both,North", "ORCHARD LN,1,99,both,North")
  with_files("", "", () => {
    expect steps_for([farm, orchard], ["5,Orchard Lane,North"])
      == ["1,remove,2,COUNTY FARM RD,,1,99,both,North,", "1,keep,3,ORCHARD LN,,1,99,both,North,"]
    expect steps_for([orchard, farm], ["5,Orchard Lane,North"])
      == ["1,keep,2,ORCHARD LN,,1,99,both,North,", "1,remove,3,COUNTY FARM RD,,1,99,both,North,"]
  })
}

test "and whichever center wins" with scenarios {
  ranges = ["COUNTY FARM RD,1,99,both,North", "ORCHARD LN,90,199,both,Harbor"]
  removals: List<Text> = [
    "1,remove,2,COUNTY FARM RD,,1,99,both,North,",
    "1,remove,3,ORCHARD LN,,90,199,both,Harbor,",
  ]
  with_files("", "", () => {
    expect steps_for(ranges, ["95,Orchard Lane,North"])
      == removals
        + ["1,add,,ORCHARD LN,,1,99,both,North,", "1,add,,ORCHARD LN,,100,199,both,Harbor,"]
    expect steps_for(ranges, ["95,Orchard Lane,Bay"])
      == removals + [
        "1,add,,COUNTY FARM RD,,1,94,both,North,",
        "1,add,,ORCHARD LN,,90,94,both,Harbor,",
        "1,add,,ORCHARD LN,,95,95,both,Bay,",
        "1,add,,ORCHARD LN,,96,199,both,Harbor,",
        "1,add,,COUNTY FARM RD,,96,99,both,North,",
      ]
  })
}

test "an option that's given twice is refused, and named" with scenarios {
  (option, first, second) = each(
    ("--aliases", "m", "n"),
    ("--csv", "edits", "addresses"),
    ("--ignore", "zip", "unit"),
    ("--apply", "m", "n"),
    ("--stubs", "0", "4"),
  )
  with_files(mill_ranges, mill_addresses, () => {
    write_file("m", "former,current\nPond Rd,Mill Rd\n")
    write_file("n", "former,current\nElm Rd,Oak Rd\n")
    expect run_command("{option} {first} r a {option}{each(" ", "=")}{each(first, second)}")
      == refusal("{option} was given twice (see --help)")
  })
}

test "a row that comes out the same is kept, as it was written" with scenarios {
  street = each("N MAIN ST", "North Main Street")
  ranges = [
    "COUNTY FARM RD,1,99,both,North",
    "ORCHARD LN,1,99,both,North",
    "N MAIN ST,1,120,both,North",
    "{street},100,299,both,Harbor",
  ]

  with_files("", "", () => {
    expect steps_for(ranges, ["5,Orchard Lane,North", "110,North Main Street,Harbor"]) == [
      "1,remove,2,COUNTY FARM RD,,1,99,both,North,",
      "1,keep,3,ORCHARD LN,,1,99,both,North,",
      "2,remove,4,N MAIN ST,,1,120,both,North,",
      "2,keep,5,{street},,100,299,both,Harbor,",
      "2,add,,N MAIN ST,,1,99,both,North,",
    ]
  })
}

test "and so is one whose ends aren't on its side" with scenarios {
  ranges = ["MILL RD,0,100,odd,North", "MILL RD,91,199,odd,Harbor"]
  with_files("", "", () => {
    expect steps_for(ranges, ["95,Mill Rd,North"]) == [
      "1,keep,2,MILL RD,,0,100,odd,North,",
      "1,remove,3,MILL RD,,91,199,odd,Harbor,",
      "1,add,,MILL RD,,101,199,odd,Harbor,",
    ]
  })
}
