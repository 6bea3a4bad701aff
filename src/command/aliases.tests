// Which streets --aliases pairs, and which of a street's names its edits use.
import server/scenarios { CommandResult, run_command, write_file }
import ../testing/messages { all_agreeing }
import ../testing/runs { mill_ranges, refusal, steps_with_alias, with_files }

test "an alias pairs a former name" with scenarios {
  with_files(mill_ranges, "number,street,center\n101,River Road,North\n", () => {
    expect run_command("r a").exit_code == 1
    write_file("n", "former,current\nMill Road,River Rd\n")
    expect run_command("r a --aliases n").exit_code == 0
    write_file("n", "former,current,town\nMill Road,{each("River Rd", "Mill Rd")},Ash\n")
    expect run_command("r a --aliases n")
      == refusal("an alias names a town, but the other files have no town column")
  })
}

test "a name that was given to another street doesn't join the two" with scenarios {
  ranges = "street,low,high,side,center\nOLD MAIN ST,1,99,both,North\n"
  with_files(ranges, "number,street,center\n5,Bypass Rd,North\n", () => {
    write_file("n", "former,current\nMain St,Old Main St\nBypass Rd,Main Street\n")
    expect run_command("r a --aliases n") == refusal(
      "n, line 3: its current name is the former name on line 2. "
        + "Point each former name straight at today's name"
    )
  })
}

test "a town can be exempted from a renaming for every town" with scenarios {
  ranges = """
    street,low,high,side,center,town
    MAIN ST,1,99,both,North,Ash
    N MAIN ST,1,99,both,Harbor,Ash
    MAIN ST,1,99,both,Harbor,Birch
    """

  addresses = """
    number,street,center,town
    5,Main St,North,Ash
    5,N Main St,Harbor,Ash
    5,N Main St,Harbor,Birch
    """

  with_files(ranges, addresses, () => {
    write_file("n", "former,current,town\nMain St,N Main St,\nMain St,Main Street,Ash\n")
    expect run_command("r a --aliases n") == CommandResult { stdout: all_agreeing(3) }
  })
}

test "an edit keeps a street's current name, whichever row comes first" with scenarios {
  (farm, orchard) = ("COUNTY FARM RD,1,99,both,North", "ORCHARD LN,1,99,both,North")
  with_files("", "", () => {
    expect steps_with_alias([farm, orchard], ["5,Orchard Lane,North"])
      == ["1,remove,2,COUNTY FARM RD,,1,99,both,North,", "1,keep,3,ORCHARD LN,,1,99,both,North,"]
    expect steps_with_alias([orchard, farm], ["5,Orchard Lane,North"])
      == ["1,keep,2,ORCHARD LN,,1,99,both,North,", "1,remove,3,COUNTY FARM RD,,1,99,both,North,"]
  })
}

test "an edit keeps a street's current name, whichever center gets the overlap" with scenarios {
  ranges = ["COUNTY FARM RD,1,99,both,North", "ORCHARD LN,90,199,both,Harbor"]
  removals: List<Text> = [
    "1,remove,2,COUNTY FARM RD,,1,99,both,North,",
    "1,remove,3,ORCHARD LN,,90,199,both,Harbor,",
  ]
  with_files("", "", () => {
    expect steps_with_alias(ranges, ["95,Orchard Lane,North"])
      == removals
        + ["1,add,,ORCHARD LN,,1,99,both,North,", "1,add,,ORCHARD LN,,100,199,both,Harbor,"]
    expect steps_with_alias(ranges, ["95,Orchard Lane,Bay"])
      == removals + [
        "1,add,,COUNTY FARM RD,,1,94,both,North,",
        "1,add,,ORCHARD LN,,90,94,both,Harbor,",
        "1,add,,ORCHARD LN,,95,95,both,Bay,",
        "1,add,,ORCHARD LN,,96,199,both,Harbor,",
        "1,add,,COUNTY FARM RD,,96,99,both,North,",
      ]
  })
}
