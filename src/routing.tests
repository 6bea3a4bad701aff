import ./testing/samples

test "a range covers both of its ends, on its own side and street only" {
  mill = samples.range(:odd, 101, 399, "A")
  expect mill.covers(samples.address(each(101, 251, 399), "A"))
  expect not mill.covers(samples.address(each(99, 100, 250, 400, 401), "A"))
  expect not mill.covers(samples.address(101, "A", street: 1))
}

test "each address gets one verdict, and is counted under it" {
  ranges: List<Range> = [
    samples.range(:odd, 1, 99, "A"),
    samples.range(:both, 1, 9, "B", street: 1),
    samples.range(:both, 90, 120, "A"),
  ]

  verdicts = RoutingTable(ranges).verdicts([
    samples.address(1, "A"),
    samples.address(2, "A"),
    samples.address(3, "B"),
    samples.address(91, "A"),
    samples.address(3, "B", street: 1),
    samples.address(3, "B", street: 2),
  ])

  expect verdicts == [:agreeing, :uncovered, :misrouted, :claimed_twice, :agreeing, :uncovered]
  expect tally(verdicts) == Tally { agreeing: 2, uncovered: 2, claimed_twice: 1, misrouted: 1 }
}
