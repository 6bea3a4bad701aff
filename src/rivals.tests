import ./testing/samples { range, street_with }

test "ranges are rivals if a chain of listed numbers links them" {
  ranges = [
    range(:both, 1, 10, "A"),
    range(:both, 20, 30, "B"),
    range(:both, 30, 40, "C"),
    range(:both, 10, 20, "D"),
  ]

  expect groups(street_with(ranges, [(10, "A"), (20, "A")])).map(it => samples.show(it))
    == ["both 1-10 A, both 20-30 B, both 10-20 D", "both 30-40 C"]
}
