import ./testing/samples { range }

fn covered(take ranges: List<Range>, rows: [(Int, Str)]) -> Text {
  cover(edit ranges, samples.street_with([], rows).points)
  samples.show(ranges)
}

test "a range grows in either direction, as far as its center's addresses go" {
  expect covered([range(:odd, 101, 399, "A")], [(91, "A"), (95, "A"), (401, "A"), (451, "A")])
    == "odd 91-451 A"
}

test "a gap is shared by center, and otherwise goes to the closer range" {
  expect covered([range(:both, 1, 10, "A"), range(:both, 90, 99, "B")], [(80, "A"), (85, "B")])
    == "both 1-80 A, both 85-99 B"
  expect covered([range(:both, 1, 10, "A"), range(:both, 90, 99, "A")], [(80, "A")])
    == "both 1-10 A, both 80-99 A"
}

test "a range doesn't grow over another range, even on one side" {
  expect covered([range(:both, 1, 10, "A"), range(:even, 12, 20, "B")], [(15, "A"), (17, "A")])
    == "both 1-10 A, even 12-20 B, odd 15-17 A"
}

test "a range doesn't grow over another center's address, or a disputed one" {
  expect covered([range(:odd, 1, 9, "A")], [(11, "B"), (13, "A")])
    == "odd 1-9 A, odd 11-11 B, odd 13-13 A"
  expect covered([range(:odd, 1, 9, "A")], [(11, "A"), (11, "B"), (13, "A")])
    == "odd 1-9 A, odd 13-13 A"
}

test "only the center's nearest range in each direction can grow" {
  rows = [range(:odd, 1, 99, "A"), range(:both, 100, 100, "A"), range(:even, 102, 198, "B")]
  expect covered(rows, [(105, "A")]) == "odd 1-99 A, both 100-100 A, even 102-198 B, odd 105-105 A"
  expect covered([rows[0], rows[1], rows[2], range(:odd, 301, 399, "A")], [(105, "A")])
    == "odd 1-99 A, both 100-100 A, even 102-198 B, odd 105-399 A"
  expect covered([rows[0], range(:even, 100, 100, "A"), rows[2]], [(105, "A")])
    == "odd 1-105 A, even 100-100 A, even 102-198 B"
}

test "the other side of the street gets a range of its own" {
  expect covered([range(:odd, 1, 9, "A")], [(2, "B"), (8, "B"), (10, "B"), (11, "A")])
    == "odd 1-11 A, even 2-10 B"
}
