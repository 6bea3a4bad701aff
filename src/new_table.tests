import ./testing/samples { address, range }

test "the check refuses a table that has part of an edit, or any other change" {
  (whole, other) = (range(:odd, 1, 9, "A"), range(:even, 2, 8, "A"))
  (low, high) = (range(:odd, 1, 5, "A"), range(:odd, 7, 9, "B"))
  split = Edit { street: 0, removed: [whole], added: [low, high] }
  moved = Range { ..other, origin: Origin { ..other.origin, line: 9 } }
  expect has_just([split], [whole, other], [high, moved, low])
  expect not has_just([split], [whole, other], [low, other])
  expect not has_just([split], [whole, other], [whole, low, high, other])
  expect not has_just([split], [whole, other], [low, high, range(:even, 2, 8, "B")])
  expect not has_just([], [whole, other], [low, high, other])
}

fn keeps_right(ranges: [Range]) -> Bool {
  found = Comparison([range(:odd, 1, 9, "A")], [address(1, "A"), address(9, "B")])
  after = RoutingTable(ranges)
  keeps_right_addresses(found, after, after.verdicts(found.addresses))
}

test "the check refuses a table that loses or moves an address that was right" {
  expect keeps_right([range(:odd, 1, 1, "A"), range(:both, 1, 9, "A")])
  expect not keeps_right([range(:odd, 3, 9, "A")])
  expect not keeps_right([range(:odd, 1, 9, "A"), range(:odd, 1, 9, "B")])
}
