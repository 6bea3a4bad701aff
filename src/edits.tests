import ./testing/samples { address, range }

// Tries replacing the first of two ranges. Only 51 is routed wrongly, and 95 is claimed by both.
fn allows(added: [Range]) -> Bool {
  routes = RoutingTable([range(:odd, 1, 99, "A"), range(:odd, 91, 199, "A")])
  addresses = [address(11, "A"), address(51, "B"), address(95, "A"), address(151, "A")]
  are_harmless([Edit { street: 0, removed: [routes.ranges[0]], added }], routes, addresses)
}

test "the check allows a split around a wrong address" {
  expect allows([range(:odd, 1, 49, "A"), range(:odd, 51, 51, "B"), range(:odd, 53, 99, "A")])
}

test "the check refuses to move, uncover or claim again an address that's right" {
  expect not allows([range(:odd, 1, 51, "B"), range(:odd, 53, 99, "A")])
  expect not allows([range(:odd, 1, 49, "A"), range(:odd, 51, 99, "B")])
  expect not allows([range(:odd, 13, 99, "A")])
  expect not allows([range(:odd, 1, 151, "A")])
}

test "a range that's removed twice and added once is only kept once" {
  row = range(:odd, 1, 9, "A")
  expect Edit { street: 0, removed: [row, row], added: [row] }.steps()
    == [(:keep, row), (:remove, row)]
  expect Edit { street: 0, removed: [row], added: [row, row] }.steps()
    == [(:keep, row), (:add, row)]
}

test "an edit can only remove a row of the table that no other edit removes" {
  (mill, oak) = (range(:odd, 1, 9, "A"), range(:odd, 1, 9, "A", street: 1))
  drop_mill = Edit { street: 0, removed: [mill], added: [] }
  drop_oak = Edit { street: 1, removed: [oak], added: [] }
  expect can_all_be_applied([drop_mill, drop_oak], RoutingTable([oak, mill]))
  expect can_all_be_applied([drop_mill, drop_mill], RoutingTable([mill, mill]))
  expect not can_all_be_applied([drop_mill, drop_mill], RoutingTable([oak, mill]))
  expect not can_all_be_applied([drop_mill], RoutingTable([oak, range(:odd, 1, 9, "B")]))
}
