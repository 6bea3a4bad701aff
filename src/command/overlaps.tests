// The edits that are drafted where rows overlap.
import server/scenarios
import ../testing/runs { expect_edits, steps_with_alias, with_files }

test "a trim leaves a center the road between two addresses that it shares" with scenarios {
  ranges = """
    Mill Rd,1,100,both,North
    Mill Rd,100,200,both,Harbor
    Mill Rd,200,300,both,North
    Oak St,1,120,both,North
    Oak St,100,299,both,Harbor
    """

  addresses = """
    100,Mill Rd,North
    200,Mill Rd,North
    81,Oak St,Harbor
    92,Oak St,Harbor
    111,Oak St,Harbor
    """

  steps = """
    1,keep,2,Mill Rd,,1,100,both,North,
    1,remove,3,Mill Rd,,100,200,both,Harbor,
    1,keep,4,Mill Rd,,200,300,both,North,
    1,add,,Mill Rd,,101,199,both,Harbor,
    2,remove,5,Oak St,,1,120,both,North,
    2,remove,6,Oak St,,100,299,both,Harbor,
    2,add,,Oak St,,1,80,both,North,
    2,add,,Oak St,,81,299,both,Harbor,
    """

  expect_edits(ranges, addresses, steps)
}

test "a trim leaves a center the road between two of another's addresses that agree"
    with scenarios {
  ranges = """
    Mill Rd,1,100,both,North
    Mill Rd,100,200,both,Harbor
    Mill Rd,200,300,both,North
    Mill Rd,300,398,even,North
    """

  addresses = """
    11,Mill Rd,North
    100,Mill Rd,Harbor
    200,Mill Rd,Harbor
    251,Mill Rd,North
    300,Mill Rd,North
    """

  steps = """
    1,remove,2,Mill Rd,,1,100,both,North,
    1,remove,3,Mill Rd,,100,200,both,Harbor,
    1,remove,4,Mill Rd,,200,300,both,North,
    1,remove,5,Mill Rd,,300,398,even,North,
    1,add,,Mill Rd,,1,99,odd,North,
    1,add,,Mill Rd,,101,199,odd,Harbor,
    1,add,,Mill Rd,,201,299,odd,North,
    1,add,,Mill Rd,,2,98,even,North,
    1,add,,Mill Rd,,100,200,even,Harbor,
    1,add,,Mill Rd,,202,398,even,North,
    """

  expect_edits(ranges, addresses, steps)
}

test "a split doesn't reach back to an address that agrees" with scenarios {
  ranges = """
    Mill Rd,1,100,both,North
    Mill Rd,100,200,both,Harbor
    """

  addresses = """
    11,Mill Rd,North
    100,Mill Rd,Harbor
    191,Mill Rd,North
    192,Mill Rd,Harbor
    193,Mill Rd,North
    194,Mill Rd,Harbor
    195,Mill Rd,North
    """

  steps = """
    1,remove,2,Mill Rd,,1,100,both,North,
    1,remove,3,Mill Rd,,100,200,both,Harbor,
    1,add,,Mill Rd,,1,99,odd,North,
    1,add,,Mill Rd,,101,189,odd,Harbor,
    1,add,,Mill Rd,,191,195,odd,North,
    1,add,,Mill Rd,,197,199,odd,Harbor,
    1,add,,Mill Rd,,2,98,even,North,
    1,add,,Mill Rd,,100,200,even,Harbor,
    """

  expect_edits(ranges, addresses, steps)
}

test "a split goes around a row that has the same numbers for the same center" with scenarios {
  ranges = """
    Mill Rd,1,999,both,North
    Mill Rd,400,500,both,North
    Pier Rd,1,99,both,Harbor
    """

  steps = """
    1,remove,2,Mill Rd,,1,999,both,North,
    1,add,,Mill Rd,,1,10,both,North,
    1,add,,Mill Rd,,11,399,both,Harbor,
    1,add,,Mill Rd,,400,500,both,North,
    1,add,,Mill Rd,,501,901,both,Harbor,
    1,add,,Mill Rd,,902,999,both,North,
    """

  expect_edits(ranges, "11,Mill Rd,Harbor\n901,Mill Rd,Harbor", steps)
}

test "a stub stays whole if another row has some of it, unless that's for another center"
    with scenarios {
  ranges = """
    Mill Rd,101,299,odd,North
    Mill Rd,295,399,odd,North
    Oak St,101,299,odd,North
    Oak St,295,399,odd,Harbor
    """

  addresses = """
    105,Mill Rd,Harbor
    291,Mill Rd,Harbor
    105,Oak St,Harbor
    291,Oak St,Harbor
    """

  steps = """
    1,remove,2,Mill Rd,,101,299,odd,North,
    1,add,,Mill Rd,,101,291,odd,Harbor,
    1,add,,Mill Rd,,293,299,odd,North,
    2,remove,4,Oak St,,101,299,odd,North,
    2,add,,Oak St,,101,299,odd,Harbor,
    """

  expect_edits(ranges, addresses, steps, "--stubs 4")
}

test "a row that comes out the same is kept, as it was written" with scenarios {
  street = each("N MAIN ST", "North Main Street")
  ranges = [
    "COUNTY FARM RD,1,99,both,North",
    "ORCHARD LN,1,99,both,North",
    "N MAIN ST,1,120,both,North",
    "{street},100,299,both,Harbor",
  ]

  with_files("", "", () => {
    expect steps_with_alias(ranges, ["5,Orchard Lane,North", "110,North Main Street,Harbor"]) == [
      "1,remove,2,COUNTY FARM RD,,1,99,both,North,",
      "1,keep,3,ORCHARD LN,,1,99,both,North,",
      "2,remove,4,N MAIN ST,,1,120,both,North,",
      "2,keep,5,{street},,100,299,both,Harbor,",
      "2,add,,N MAIN ST,,1,99,both,North,",
    ]
  })
}

test "a row that comes out the same is kept, even if its ends aren't on its side" with scenarios {
  ranges = ["MILL RD,0,100,odd,North", "MILL RD,91,199,odd,Harbor"]
  with_files("", "", () => {
    expect steps_with_alias(ranges, ["95,Mill Rd,North"]) == [
      "1,keep,2,MILL RD,,0,100,odd,North,",
      "1,remove,3,MILL RD,,91,199,odd,Harbor,",
      "1,add,,MILL RD,,101,199,odd,Harbor,",
    ]
  })
}

test "the sides are redrawn apart around several held numbers, but not around one" with scenarios {
  ranges = """
    Mill Rd,1,99,both,North
    Mill Rd,41,49,odd,North
    Oak St,1,99,both,North
    Oak St,41,41,odd,North
    Pier Rd,1,99,both,Harbor
    """

  addresses = """
    1,Mill Rd,Harbor
    2,Mill Rd,Harbor
    98,Mill Rd,Harbor
    99,Mill Rd,Harbor
    1,Oak St,Harbor
    2,Oak St,Harbor
    98,Oak St,Harbor
    99,Oak St,Harbor
    """

  steps = """
    1,remove,2,Mill Rd,,1,99,both,North,
    1,add,,Mill Rd,,1,39,odd,Harbor,
    1,add,,Mill Rd,,41,49,odd,North,
    1,add,,Mill Rd,,51,99,odd,Harbor,
    1,add,,Mill Rd,,2,98,even,Harbor,
    2,remove,4,Oak St,,1,99,both,North,
    2,add,,Oak St,,1,40,both,Harbor,
    2,add,,Oak St,,41,41,both,North,
    2,add,,Oak St,,42,99,both,Harbor,
    """

  expect_edits(ranges, addresses, steps)
}

test "an overlap ends at one boundary, and a disputed number keeps its center" with scenarios {
  ranges = """
    Mill Rd,1,100,both,North
    Mill Rd,90,200,both,Harbor
    Oak St,1,5,odd,North
    """

  addresses = """
    92,Mill Rd,North
    96,Mill Rd,Harbor
    1,Oak St,Harbor
    3A,Oak St,North
    3B,Oak St,Harbor
    5,Oak St,Harbor
    """

  steps = """
    1,remove,2,Mill Rd,,1,100,both,North,
    1,remove,3,Mill Rd,,90,200,both,Harbor,
    1,add,,Mill Rd,,1,95,both,North,
    1,add,,Mill Rd,,96,200,both,Harbor,
    2,remove,4,Oak St,,1,5,odd,North,
    2,add,,Oak St,,1,1,odd,Harbor,
    2,add,,Oak St,,3,3,odd,North,
    2,add,,Oak St,,5,5,odd,Harbor,
    """

  expect_edits(ranges, addresses, steps)
}
