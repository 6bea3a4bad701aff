// What --stubs changes in the report, the list of edits and the new table.
import server/scenarios { CommandResult, run_command }
import ../testing/counties { County }
import ../testing/messages { new_center, not_drafted }
import ../testing/runs { apply, expect_edits, refusal, with_files }

const north_ranges = "street,low,high,side,center\nMILL RD,101,299,odd,North\n"
const harbor_addresses = "number,street,center\n105,Mill Road,Harbor\n291,Mill Road,Harbor\n"

test "a row that moves whole with its stubs is headed as a split" with scenarios {
  stdout = """
    County addresses
    agreeing       0
    uncovered      0
    claimed twice  0
    misrouted      2
    total          2

    Addresses misrouted
    line  address        county says  routed to       fix
       2  105 Mill Road  Harbor       North (line 2)  edit 1
       3  291 Mill Road  Harbor       North (line 2)  edit 1

    Edit 1: split MILL RD, to fix 2 addresses
      remove  MILL RD  101-299  odd  North   (line 2)
      add     MILL RD  101-299  odd  Harbor

    """

  with_files(north_ranges, harbor_addresses, () => {
    expect run_command("r a --stubs {each("4", "004", "99999999999999999999")}")
      == CommandResult { exit_code: 1, stdout, stderr: new_center(2, "Harbor", 2) }
  })
}

test "the stub at each end of a row is judged by itself" with scenarios {
  stdout = """
    edit,action,line,street,town,low,high,side,center,accept
    1,remove,2,MILL RD,,101,299,odd,North,
    1,add,,MILL RD,,101,291,odd,Harbor,
    1,add,,MILL RD,,293,299,odd,North,

    """

  with_files(north_ranges, harbor_addresses, () => {
    expect run_command("r a --stubs 3 --csv edits")
      == CommandResult { exit_code: 1, stdout, stderr: new_center(2, "Harbor", 2) }
  })
}

test "whether a row is split by side is decided before its stubs move" with scenarios {
  ranges = """
    street,low,high,side,center
    OAK ST,1,99,both,Harbor
    ELM ST,1,99,both,Harbor

    """

  addresses = """
    number,street,center
    4,Oak Street,North
    95,Oak Street,North
    4,Elm Street,North
    51,Elm Street,Harbor
    96,Elm Street,North

    """

  stdout = """
    edit,action,line,street,town,low,high,side,center,accept
    1,remove,2,OAK ST,,1,99,both,Harbor,
    1,add,,OAK ST,,1,95,both,North,
    1,add,,OAK ST,,96,99,both,Harbor,
    2,remove,3,ELM ST,,1,99,both,Harbor,
    2,add,,ELM ST,,1,99,odd,Harbor,
    2,add,,ELM ST,,2,98,even,North,

    """

  with_files(ranges, addresses, () => {
    expect run_command("r a --stubs 3 --csv edits")
      == CommandResult { exit_code: 1, stdout, stderr: new_center(2, "North", 4) }
  })
}

test "a piece in the middle stays, and so do the stubs of rivals" with scenarios {
  ranges = """
    street,low,high,side,center
    MILL RD,101,199,odd,North
    N MAIN ST,1,20,both,North
    N MAIN ST,3,40,both,Harbor

    """

  addresses = """
    number,street,center
    103,Mill Road,Harbor
    149,Mill Road,Harbor
    155,Mill Road,Sheriff
    197,Mill Road,Sheriff
    10,North Main Street,Harbor

    """

  stdout = """
    edit,action,line,street,town,low,high,side,center,accept
    1,remove,2,MILL RD,,101,199,odd,North,
    1,add,,MILL RD,,101,149,odd,Harbor,
    1,add,,MILL RD,,151,153,odd,North,
    1,add,,MILL RD,,155,199,odd,Sheriff,
    2,remove,3,N MAIN ST,,1,20,both,North,
    2,keep,4,N MAIN ST,,3,40,both,Harbor,
    2,add,,N MAIN ST,,1,2,both,North,

    """

  with_files(ranges, addresses, () => {
    expect run_command("r a --stubs 5 --csv edits")
      == CommandResult { exit_code: 1, stdout, stderr: new_center(4, "Sheriff", 2) }
  })
}

test "a range that has taken a stub can be extended" with scenarios {
  ranges = """
    street,low,high,side,center
    MILL RD,101,199,odd,North

    """

  addresses = """
    number,street,center
    151,Mill Road,Harbor
    195,Mill Road,Harbor
    205,Mill Road,Harbor

    """

  stdout = """
    edit,action,line,street,town,low,high,side,center,accept
    1,remove,2,MILL RD,,101,199,odd,North,
    1,add,,MILL RD,,101,149,odd,North,
    1,add,,MILL RD,,151,205,odd,Harbor,

    """

  with_files(ranges, addresses, () => {
    expect run_command("r a --stubs 2 --csv edits")
      == CommandResult { exit_code: 1, stdout, stderr: new_center(2, "Harbor", 3) }
  })
}

test "a review is applied with the --stubs that it was listed with" with scenarios {
  ranges = """
    street,low,high,side,center,ESN
    MILL RD,101,299,O,North,011
    OAK ST,1,99,B,Harbor,022

    """

  review = """
    edit,action,line,street,town,low,high,side,center,accept
    1,remove,2,MILL RD,,101,299,odd,North,yes
    1,add,,MILL RD,,101,299,odd,Harbor,

    """

  stdout = """
    street,low,high,side,center,ESN
    MILL RD,101,299,O,Harbor,022
    OAK ST,1,99,B,Harbor,022

    """

  with_files(ranges, harbor_addresses, () => {
    applied = apply(review, "--ignore esn --stubs 4")
    expect applied.exit_code == 0 and applied.stdout == stdout
    expect applied.stderr.starts_with("rangecheck: applied 1 edit\n")

    expect apply(review, "--ignore esn {each("", "--stubs 0", "--stubs 3")}")
      == refusal("review.csv, line 2: {not_drafted(1)}")
  })
}

test "a review that's refused for want of its --stubs says so" with scenarios {
  review = """
    edit,action,line,street,town,low,high,side,center,accept
    1,remove,2,MILL RD,,101,299,odd,North,yes
    1,add,,MILL RD,,101,299,odd,Harbor,

    """

  with_files(north_ranges + "PIER RD,1,99,both,Harbor\n", harbor_addresses, () => {
    expect apply(review) == refusal("review.csv, line 2: {not_drafted(1)}")
  })
}

test "--stubs 0 is the same as leaving the option out" with scenarios {
  with_files(north_ranges, harbor_addresses.replace("105", "103"), () => {
    listing = each("", "--csv addresses", "--csv edits")
    expect run_command("r a --stubs 0 {listing}") == run_command("r a {listing}")
  })
}

test "a stub with an address that's right stays, however large N is" with scenarios {
  ranges = """
    Mill Rd,101,299,odd,North
    Pier Rd,1,99,both,Harbor
    """

  addresses = """
    101,Mill Rd,North
    111,Mill Rd,Harbor
    291,Mill Rd,Harbor
    """

  steps = """
    1,remove,2,Mill Rd,,101,299,odd,North,
    1,add,,Mill Rd,,101,109,odd,North,
    1,add,,Mill Rd,,111,299,odd,Harbor,
    """

  expect_edits(ranges, addresses, steps, "--stubs 99")
}
