// The table that --apply prints, and the reviews that it refuses.
import server/scenarios { CommandResult, run_command, write_file }
import ../testing/messages { applied, left_blank, new_center, not_drafted, review_heading }
import ../testing/runs { apply, refusal, with_files, with_rows }

const coded_ranges = """
  street,low,high,side,center,esn,state
  MILL RD,101,399,odd,North,041,ME
  MILL RD,100,398,even,North,041,ME
  N MAIN ST,1,120,both,North,042,ME
  N MAIN ST,100,299,both,Harbor,051,ME
  PIER RD,1,99,both,Harbor,052,ME

  """

const coded_addresses = """
  number,street,center
  101,Mill Road,North
  301,Mill Road,Harbor
  399,Mill Road,Harbor
  410,Mill Road,North
  110,North Main Street,Harbor

  """

const coded_review = """
  edit,action,line,street,town,low,high,side,center,accept
  1,remove,2,MILL RD,,101,399,odd,North,yes
  1,add,,MILL RD,,101,299,odd,North,
  1,add,,MILL RD,,301,399,odd,Harbor,
  2,remove,3,MILL RD,,100,398,even,North,no
  2,add,,MILL RD,,100,410,even,North,
  3,remove,4,N MAIN ST,,1,120,both,North,
  3,keep,5,N MAIN ST,,100,299,both,Harbor,Y
  3,add,,N MAIN ST,,1,99,both,North,

  """

test "the accepted edits are applied in place, and the rest aren't" with scenarios {
  stdout = """
    street,low,high,side,center,esn,state
    MILL RD,101,299,odd,North,041,ME
    MILL RD,301,399,odd,Harbor,,ME
    MILL RD,100,398,even,North,041,ME
    N MAIN ST,1,99,both,North,042,ME
    N MAIN ST,100,299,both,Harbor,051,ME
    PIER RD,1,99,both,Harbor,052,ME

    """

  with_files(coded_ranges, coded_addresses, () => {
    expect apply(coded_review, "--ignore esn,state") == CommandResult {
      exit_code: 1,
      stdout,
      stderr: left_blank(3, "esn") + applied("2 edits", [4, 1, 0, 0]),
    }
  })
}

test "the new table keeps the old one's bytes, and added rows take its style" with scenarios {
  ranges = "Center,Street,Side,Low,High,lon,note\r\n"
    + "\"North\", Pond Rd ,B,001,099,-70.25,\"gate, locked\"\r\n"
    + "\r\n"
    + "North,MILL RD,B,100,199,-70.5,\"ford, \"\"deep\"\"\"\r\n"
    + "Harbor,PIER RD,b,1,99,-70.75,\r\n"

  addresses = """
    number,street,center
    105,Pier Road,Harbor
    150,Mill Road,North
    151,Mill Road,Harbor
    199,Mill Road,Harbor

    """

  review = """
    edit,action,line,street,town,low,high,side,center,accept
    7,add,,MILL RD,,151,199,both,Harbor,YES
    9,add,,PIER RD,,1,105,both,Harbor,y
    7,add,,MILL RD,,100,150,both,North,yes
    7,remove,4,MILL RD,,100,199,both,North,
    9,remove,5,PIER RD,,1,99,both,Harbor,

    """

  stdout = "Center,Street,Side,Low,High,lon,note\r\n"
    + "\"North\", Pond Rd ,B,001,099,-70.25,\"gate, locked\"\r\n"
    + "\r\n"
    + "North,MILL RD,B,100,150,-70.5,\"ford, \"\"deep\"\"\"\r\n"
    + "Harbor,MILL RD,B,151,199,-70.75,\r\n"
    + "Harbor,PIER RD,B,1,105,-70.75,\r\n"

  with_files(ranges, addresses, () => {
    expect apply(review, "--ignore lon,note")
      == CommandResult { stdout, stderr: applied("2 edits", [4, 0, 0, 0]) }
  })
}

test "edits that remove nothing go at the end, as they were drafted" with scenarios {
  ranges = """
    town,street,low,high,side,center,esn
    Ash,COUNTY FARM RD,1,99,odd,North,041
    Birch,PIER RD,1,99,both,Harbor,052
    Birch,DOCK ST,1,99,both,Harbor,052
    """

  addresses = """
    number,street,center,town
    5,Orchard Lane,North,Ash
    12A,Orchard Lane,harbor,Ash
    20,Orchard Lane,Harbor,Ash
    150,Pier Road,Sheriff,Birch

    """

  review = """
    edit,action,line,street,town,low,high,side,center,accept
    1,add,,PIER RD,Birch,150,150,even,Sheriff,yes
    2,add,,COUNTY FARM RD,Ash,12,20,even,Harbor,yes

    """

  stdout = """
    town,street,low,high,side,center,esn
    Ash,COUNTY FARM RD,1,99,odd,North,041
    Birch,PIER RD,1,99,both,Harbor,052
    Birch,DOCK ST,1,99,both,Harbor,052
    Ash,COUNTY FARM RD,12,20,even,Harbor,052
    Birch,PIER RD,150,150,even,Sheriff,

    """

  with_files(ranges, addresses, () => {
    write_file("n", "former,current\nCounty Farm Road,Orchard Lane\n")
    expect apply(review, "--aliases n --ignore esn") == CommandResult {
      stdout,
      stderr: new_center(5, "Sheriff", 1) + left_blank(6, "esn") + applied("2 edits", [4, 0, 0, 0]),
    }
  })
}

test "rows with different codes are joined into one with none" with scenarios {
  ranges = """
    street,low,high,side,center,esn
    PIER RD,1,99,both,Harbor,052
    ELM ST,1,60,both,North,041
    DOCK ST,1,99,both,Harbor,052
    ELM ST,50,99,both,North,042

    """

  addresses = """
    number,street,center
    55,Elm Street,North

    """

  review = """
    edit,action,line,street,town,low,high,side,center,accept
    1,remove,3,ELM ST,,1,60,both,North,yes
    1,remove,5,ELM ST,,50,99,both,North,
    1,add,,ELM ST,,1,99,both,North,

    """

  stdout = """
    street,low,high,side,center,esn
    PIER RD,1,99,both,Harbor,052
    ELM ST,1,99,both,North,
    DOCK ST,1,99,both,Harbor,052

    """

  with_files(ranges, addresses, () => {
    expect apply(review, "--ignore esn")
      == CommandResult { stdout, stderr: left_blank(3, "esn") + applied("1 edit", [1, 0, 0, 0]) }
  })
}

test "accepting nothing prints the old table" with scenarios {
  ranges = "street,low,high,side,center\n" + "\"Mill Rd\",101,399,Odd,North"

  addresses = """
    number,street,center,side
    301,Mill Road,Harbor,left

    """

  review = """
    edit,action,line,street,town,low,high,side,center,accept,comment
    1,remove,2,Mill Rd,,101,399,odd,North,N,ask the county
    1,add,,Mill Rd,,101,399,odd,Harbor,,
    2,add,,Pond Rd,,2,8,even,North,,

    """

  stdout = "street,low,high,side,center\n" + "\"Mill Rd\",101,399,Odd,North"

  with_files(ranges, addresses, () => {
    expect apply(review, "--ignore side,comment") == CommandResult {
      exit_code: 1,
      stdout,
      stderr: new_center(2, "Harbor", 1) + applied("0 edits", [0, 0, 0, 1]),
    }
  })
}

test "an edit is refused if the county's list has changed it" with scenarios {
  with_files(coded_ranges, coded_addresses + "351,Mill Road,North\n", () => {
    review = coded_review.replace("North,no", "North,yes").replace("Harbor,Y", "Harbor,")
    expect apply(review, "--ignore esn,state") == refusal("review.csv, line 2: {not_drafted(1)}")
  })
}

test "part of an edit can't be accepted" with scenarios {
  review = coded_review.replace("North,no", "North,").replace("Harbor,Y", "Harbor,")
  with_files(coded_ranges, coded_addresses, () => {
    expect apply(review.replace("1,add,,MILL RD,,101,299,odd,North,\n", ""), "--ignore esn,state")
      == refusal("review.csv, line 2: {not_drafted(1)}")
    expect apply(review.replace("odd,Harbor,", "odd,Harbor,no"), "--ignore esn,state")
      == refusal("review.csv, line 4: edit 1 has both yes and no")
  })
}

test "an edit is refused if its rows have moved" with scenarios {
  with_files(coded_ranges.replace("state\n", "state\n\n"), coded_addresses, () => {
    review = coded_review.replace("Harbor,Y", "Harbor,")
    expect apply(review, "--ignore esn,state") == refusal("review.csv, line 2: {not_drafted(1)}")
  })
}

test "an edit can't be accepted under two numbers" with scenarios {
  step = "add,,Mill Rd,,2,2,even,North,yes\n"
  with_rows("Mill Rd,1,99,odd,North\n", "2,Mill Rd,North\n", () => {
    expect apply("{review_heading}1,{step}2,{step}")
      == refusal("review.csv, line 3: edit 2 is the same as edit 1, and both are accepted")
  })
}

test "a review is read like the other files" with scenarios {
  with_files(coded_ranges, coded_addresses, () => {
    expect run_command("r a --ignore esn,state --apply x") == refusal("x: no such file or folder")
    expect apply(review_heading.replace(",accept", ""), "--ignore esn,state")
      == refusal("review.csv, line 1: no column is headed \"accept\"")
    review = "\u{feff}Why, ACCEPT,Edit,action,line,street,low,high,side,center\r\n"
      + "new homes,Y,1,remove,3,MILL RD,100,398,even,North\r\n,,1,add,,MILL RD,100,410,even,North"
    refused = apply(review, "--ignore esn,state")
    expect refused.exit_code == 2 and refused.stdout == "" and refused.stderr.contains(": why. ")
    expect apply(review, "--ignore esn,state,why").stdout == coded_ranges.replace("398", "410")
  })
}

test "--apply is refused with --csv" with scenarios {
  with_files(coded_ranges, coded_addresses, () => {
    expect apply(coded_review, "--ignore esn,state --csv {each("edits", "addresses")}")
      == refusal("--apply can't be used with --csv (see --help)")
  })
}

test "a name that looks like a formula is printed plain, with or without the review's mark"
    with scenarios {
  ranges = "street,low,high,side,center\n-Mill Rd,1,9,odd,A\n"
  with_files(ranges, "number,street,center\n1,Mill Rd,=B\n9,Mill Rd,=B\n", () => {
    review = run_command("r a --csv edits").stdout.replace(",\n", ",y\n").replace(",\"\"\n", ",y\n")
    expect review.contains("'=B") and review.contains("'-Mill")
    expect apply(each(review, review.replace("'", ""))).stdout == ranges.replace(",A", ",=B")
  })
}

test "a table that couldn't be checked isn't printed" with scenarios {
  ranges = "street,low,high,side,center,paved\nMill Rd,1,1,odd,A,Y\nElm St,1,9,odd,B,N\n"
  with_files(ranges, "number,street,center\n1,Mill Rd,B\n", () => {
    review = review_heading + "1,remove,2,Mill Rd,,1,1,odd,A,y\n1,add,,Mill Rd,,1,1,odd,B,\n"
    refused = apply(review, "--ignore paved")
    expect refused.exit_code == 2 and refused.stdout == ""
    expect refused.stderr.starts_with(
      "rangecheck: review.csv: these edits give a table that can't be checked, on its line 2: "
        + "paved is \"N\""
    )
  })
}
