// How the report and the two --csv lists are laid out.
import server/scenarios { CommandResult, run_command, write_file }
import ../testing/counties { County }
import ../testing/messages { new_center }
import ../testing/runs { mill_addresses, mill_ranges, with_files, with_rows }

test "the report counts every address, lists those that don't agree, and drafts edits"
    with scenarios {
  stdout = """
    County addresses
    agreeing       1
    uncovered      2
    claimed twice  1
    misrouted      1
    total          5

    Addresses uncovered
    line  address              county says  routed to  fix
       5  501 Mill Road        South        nowhere    edit 1
       6  101 North Mill Road  North        nowhere    by hand: the table has no such street, so add an alias or a range

    Addresses claimed twice
    line  address        county says  routed to                          fix
       4  395 Mill Road  South        North (line 2) and South (line 3)  edit 1

    Addresses misrouted
    line  address        county says  routed to       fix
       3  201 Mill Road  South        North (line 2)  edit 1

    Edit 1: split, trim and extend MILL RD, to fix 3 addresses
      remove  MILL RD  101-399  odd  North  (line 2)
      remove  MILL RD  391-499  odd  South  (line 3)
      add     MILL RD  101-199  odd  North
      add     MILL RD  201-501  odd  South

    """

  with_files(mill_ranges, mill_addresses, () => {
    expect run_command("r a") == CommandResult { exit_code: 1, stdout }
  })
}

test "edits are numbered across streets, and a disputed number is left alone" with scenarios {
  ranges = """
    street,town,low,high,side,center
    Oak St,Ash,1,9,odd,A
    Oak St,Ash,1,9,odd,A
    Oak St,Elm,1,9,odd,B
    """

  addresses = """
    number,street,town,center
    1,Oak St,Ash,A
    2,Oak St,Elm,B
    3A,Oak St,Elm,B
    3B,Oak St,Elm,A
    """

  ending = """
       5  3B Oak St, Elm  A            B (line 4)  by hand: the county gives this number more than one center

    Edit 1: trim Oak St in Ash, to fix 1 address
      keep    Oak St  1-9  odd  A  (line 2)
      remove  Oak St  1-9  odd  A  (line 3)

    Edit 2: add to Oak St in Elm, to fix 1 address
      add  Oak St  2-2  even  B

    """

  with_files(ranges, addresses, () => { expect run_command("r a").stdout.ends_with(ending) })
}

test "the report names three of an address's rows, and the list names them all" with scenarios {
  ranges = "street,low,high,side,center\n"
    + "Driveway,0,0,both,North\n".repeat(5)
    + "Mill Rd,1,99,both,North\n".repeat(3)
  addresses = "number,street,center\n0,Driveway,North\n5,Mill Rd,North\n"
  stdout = """
    County addresses
    agreeing       0
    uncovered      0
    claimed twice  2
    misrouted      0
    total          2

    Addresses claimed twice
    line  address     county says  routed to                                                        fix
       2  0 Driveway  North        North (line 2) and North (line 3) and North (line 4) and 2 more  edit 1
       3  5 Mill Rd   North        North (line 7) and North (line 8) and North (line 9)             edit 2

    Edit 1: trim Driveway, to fix 1 address
      keep    Driveway  0-0  both  North  (line 2)
      remove  Driveway  0-0  both  North  (line 3)
      remove  Driveway  0-0  both  North  (line 4)
      remove  Driveway  0-0  both  North  (line 5)
      remove  Driveway  0-0  both  North  (line 6)

    Edit 2: trim Mill Rd, to fix 1 address
      keep    Mill Rd  1-99  both  North  (line 7)
      remove  Mill Rd  1-99  both  North  (line 8)
      remove  Mill Rd  1-99  both  North  (line 9)

    """

  with_files(ranges, addresses, () => {
    expect run_command("r a") == CommandResult { exit_code: 1, stdout }
    expect run_command("r a --csv addresses").stdout.contains(
      ",North (line 2) and North (line 3) and North (line 4) and North (line 5) and North (line 6),"
    )
  })
}

test "the addresses and the edits can be listed as CSV" with scenarios {
  addresses = """
    line,address,verdict,county says,routed to,fix
    2,101 Mill Road,agreeing,North,North (line 2),
    3,201 Mill Road,misrouted,South,North (line 2),edit 1
    4,395 Mill Road,claimed twice,South,North (line 2) and South (line 3),edit 1
    5,501 Mill Road,uncovered,South,nowhere,edit 1
    6,101 North Mill Road,uncovered,North,nowhere,"by hand: the table has no such street, so add an alias or a range"

    """

  changes = """
    edit,action,line,street,town,low,high,side,center,accept
    1,remove,2,MILL RD,,101,399,odd,North,
    1,remove,3,MILL RD,,391,499,odd,South,
    1,add,,MILL RD,,101,199,odd,North,
    1,add,,MILL RD,,201,501,odd,South,

    """

  with_files(mill_ranges, mill_addresses, () => {
    expect run_command("r a --csv addresses") == CommandResult { exit_code: 1, stdout: addresses }
    expect run_command("r a --csv edits") == CommandResult { exit_code: 1, stdout: changes }
  })
}

test "a name can't send codes to the terminal" with scenarios {
  ranges = "street,low,high,side,center\nMill\u{1b}[2J Rd,1,9,odd,A"
  with_files(ranges, "number,street,center,\u{1b}x\n1,Mill\u{1b}[2J Rd,\u{1b}[2J,\n", () => {
    outcome = run_command("r a")
    expect outcome.exit_code == 1 and not (outcome.stdout + outcome.stderr).contains("\u{1b}")
    write_file("a", "number,street,center,\u{1b}x\n1,Mill Rd,A,x\n")
    refused = run_command("r a")
    expect refused.exit_code == 2 and not refused.stderr.contains("\u{1b}")
  })
}

test "a name can't run as a spreadsheet formula" with scenarios {
  with_files(mill_ranges, "number,street,center\n101,Mill Rd,=1+1\n", () => {
    expect run_command("r a --csv {each("addresses", "edits")}").stdout.contains("'=1+1")
  })
}

test "the report gives each reason for leaving an address to a person" with scenarios {
  ranges = """
    MILL RD,101,399,odd,North
    N MAIN ST,1,99,both,Harbor
    """

  addresses = """
    101,Mill Road,North
    405,Mill Road,North
    10,S Main St,Harbor
    12A,N Main St,Harbor
    12B,N Main St,North
    """

  stdout = """
    County addresses
    agreeing       2
    uncovered      2
    claimed twice  0
    misrouted      1
    total          5

    Addresses uncovered
    line  address        county says  routed to  fix
       3  405 Mill Road  North        nowhere    edit 1
       4  10 S Main St   Harbor       nowhere    by hand: the table has no such street, so add an alias or a range

    Addresses misrouted
    line  address        county says  routed to        fix
       6  12B N Main St  North        Harbor (line 3)  by hand: the county gives this number more than one center

    Edit 1: extend MILL RD, to fix 1 address
      remove  MILL RD  101-399  odd  North  (line 2)
      add     MILL RD  101-405  odd  North

    """

  with_rows(ranges, addresses, () => {
    expect run_command("r a") == CommandResult { exit_code: 1, stdout }
  })
}

test "the list has addresses as the county wrote them, and centers as the table did"
    with scenarios {
  ranges = """
    ST JOHNS LN,1,99,B,North
    E ST,1,99,B,North
    Driveway,0,0,B,North
    Driveway,0,0,B,North
    Driveway,0,0,B,North
    Driveway,0,0,B,North
    """

  addresses = """
    12 1/2,Saint John's Lane,north
    5,East Street,North
    7,E Street,Bay
    0,Driveway,North
    """

  stdout = """
    line,address,verdict,county says,routed to,fix
    2,12 1/2 Saint John's Lane,agreeing,North,North (line 2),
    3,5 East Street,uncovered,North,nowhere,"by hand: the table has no such street, so add an alias or a range"
    4,7 E Street,misrouted,Bay,North (line 3),edit 1
    5,0 Driveway,claimed twice,North,North (line 4) and North (line 5) and North (line 6) and North (line 7),edit 2

    """

  with_rows(ranges, addresses, () => {
    expect run_command("r a --csv addresses")
      == CommandResult { exit_code: 1, stdout, stderr: new_center(4, "Bay", 1) }
  })
}
