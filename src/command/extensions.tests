// The edits that are drafted for uncovered addresses.
import server/scenarios
import ../testing/runs { expect_edits }

test "the closer range is extended, and a new one is added if the nearest can't be" with scenarios {
  ranges = """
    Mill Rd,1,99,odd,North
    Mill Rd,100,100,both,North
    Mill Rd,102,198,even,Harbor
    Oak St,1,10,both,North
    Oak St,90,99,both,North
    """

  addresses = """
    105,Mill Rd,North
    80,Oak St,North
    """

  steps = """
    1,add,,Mill Rd,,105,105,odd,North,
    2,remove,6,Oak St,,90,99,both,North,
    2,add,,Oak St,,80,99,both,North,
    """

  expect_edits(ranges, addresses, steps)
}
