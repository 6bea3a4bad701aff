// Files and rows that can't be read, and so mean no report.
import server/scenarios { run_command, write_file }
import ../testing/runs { mill_addresses, mill_ranges, refusal, with_files, with_rows }

test "a bad row or a missing file means no report" with scenarios {
  with_files(mill_ranges, "number,street,center\n1,Mill Rd,\n3,Mill Rd,North\n5,,North", () => {
    expect run_command("r a")
      == refusal("a, line 2: center is blank\nrangecheck: a, line 4: street is blank")
    expect run_command("r x") == refusal("x: no such file or folder")
  })
}

test "a bad row of ranges or aliases means no report either" with scenarios {
  with_files(mill_ranges + "\nMILL RD,9,1,odd,North", mill_addresses, () => {
    listing = each("", "--csv addresses", "--csv edits")
    expect run_command("r a {listing}") == refusal("r, line 4: low is 9, which is above high, 1")
    write_file("r", mill_ranges)
    write_file("n", "former,current\nPond Ln,Mill Rd\nElm Ln,Mill Rd\n-,Mill Rd\n")
    expect run_command("r a --aliases n {listing}")
      == refusal("n, line 4: former is \"-\", but should be a name")
  })
}

test "a county list with no addresses is refused" with scenarios {
  with_files(mill_ranges, "number,street,center{each("", "\n", "\n,,\n", "\n\n , ,\n")}", () => {
    listing = each("", "--csv addresses", "--csv edits")
    expect run_command("r a {listing}") == refusal("a: it has no addresses")
  })
}

const ends_in_direction = "number is \"11 S\", which may end in the street's direction. "
  + "Move that into the street's name, or write a unit without the space"

test "11 S on Main St isn't passed as 11 Main St" with scenarios {
  ranges = "street,low,high,side,center\nMAIN ST,1,99,both,A\nS MAIN ST,1,99,both,B\n"
  with_files(ranges, "number,street,center\n11 S,Main St,A\n", () => {
    expect run_command("r a") == refusal("a, line 2: {ends_in_direction}")
  })
}

test "ditto marks in a column that isn't used can't hide an address" with scenarios {
  addresses = """
    number,street,center,source
    101,Mill Rd,North,survey
    103,Mill Rd,North,"
    105,Mill Rd,South,"
    """

  with_files(mill_ranges, addresses, () => {
    expect run_command("r a --ignore source")
      == refusal("a, line 3: source runs over several lines, so a quote may be out of place")
    write_file("a", "number,street,center,\"pipe\n105,Mill Rd,South,6\"\n101,Mill Rd,North,\n")
    expect run_command("r a")
      == refusal("a, line 1: a heading runs over several lines, so a quote may be out of place")
  })
}

test "a row that isn't UTF-8 is named" with scenarios {
  with_files(mill_ranges, "", () => {
    write_file("a", concat(["number,street,center\n1,Cañon Rd,A\n3,Ca", [0xf1], "on Rd,A\n"]))
    expect run_command("r a") == refusal("a, line 3: it isn't UTF-8 text")
  })
}

test "each house number that could mean several things is named" with scenarios {
  addresses = "5,Mill Rd,North\n11 S,Mill Rd,North\n12-14,Mill Rd,North\n"
  with_rows("Mill Rd,1,99,both,North\n", addresses, () => {
    expect run_command("r a") == refusal(
      "a, line 3: {ends_in_direction}\nrangecheck: a, line 4: number is \"12-14\", "
        + "but should be a house number such as 12, 12A or 12 1/2"
    )
  })
}
