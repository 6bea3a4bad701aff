import ./testing/samples { range, street_with }

// `others` are the street's ranges that aren't in the group.
fn redrawn(group: [Range], rows: [(Int, Str)], others: [Range] = []) -> Text {
  ranges = group + others
  samples.show(redraw(group, street_with(ranges, rows)))
}

test "a range that's right is left as it was written" {
  expect redrawn([range(:odd, 100, 400, "A")], [(101, "A"), (102, "B")]) == "odd 100-400 A"
}

test "a split moves the first wrong address, the last, and the numbers between them" {
  mill = [range(:odd, 101, 399, "A")]
  expect redrawn(mill, [(101, "A"), (399, "B"), (301, "B")]) == "odd 101-299 A, odd 301-399 B"
  expect redrawn(mill, [(201, "B"), (251, "B"), (301, "A")])
    == "odd 101-199 A, odd 201-251 B, odd 253-399 A"
  expect redrawn(mill, [(101, "B"), (399, "B")]) == "odd 101-399 B"
}

test "a range on both sides is split by side only if that takes fewer ranges" {
  mill = [range(:both, 1, 6, "A")]
  expect redrawn(mill, [(1, "B"), (2, "A"), (3, "B"), (4, "A"), (5, "B")])
    == "odd 1-5 B, even 2-6 A"
  expect redrawn(mill, [(1, "A"), (2, "A"), (5, "B"), (6, "B")]) == "both 1-4 A, both 5-6 B"
}

test "an overlap ends at one boundary, which is the table's own if it can be" {
  rivals = [range(:both, 1, 100, "A"), range(:both, 90, 200, "B")]
  expect redrawn(rivals, [(92, "A"), (96, "B")]) == "both 1-95 A, both 96-200 B"
  expect redrawn(rivals, [(50, "A"), (96, "B")]) == "both 1-89 A, both 90-200 B"
  expect redrawn(rivals, [(95, "A")]) == "both 1-100 A, both 101-200 B"
}

test "the road between two addresses only passes to a center that lacks one, if neither is right" {
  rivals = [range(:odd, 1, 21, "A"), range(:odd, 21, 41, "B"), range(:odd, 41, 61, "A")]
  expect redrawn(rivals, [(11, "A"), (21, "A"), (41, "A")])
    == "odd 1-21 A, odd 23-39 B, odd 41-61 A"
  expect redrawn(rivals, [(21, "A"), (31, "A"), (41, "A")]) == "odd 1-61 A"
  expect redrawn(rivals, [(11, "A"), (31, "A"), (41, "A")])
    == "odd 1-21 A, odd 23-29 B, odd 31-61 A"
}

test "an overlap is settled even where the road around it keeps its center" {
  rivals = [
    range(:both, 1, 10, "A"),
    range(:both, 10, 50, "B"),
    range(:both, 50, 60, "A"),
    range(:both, 25, 35, "A"),
  ]

  expect redrawn(rivals, [(10, "A"), (50, "A")])
    == "both 1-10 A, both 11-24 B, both 25-35 A, both 36-49 B, both 50-60 A"
}

test "an address comes between two others even if the edit has no row for it" {
  rivals = [range(:odd, 1, 9, "A"), range(:odd, 21, 29, "A")]
  expect redrawn(rivals, [(5, "B"), (15, "B"), (25, "B")])
    == "odd 1-3 A, odd 5-9 B, odd 21-25 B, odd 27-29 A"
  expect redrawn(rivals, [(5, "B"), (15, "A"), (25, "B")])
    == "odd 1-3 A, odd 5-5 B, odd 7-9 A, odd 21-23 A, odd 25-25 B, odd 27-29 A"
}

test "a range inside another is cut out of it, and a repeated one is dropped" {
  nested = [range(:both, 1, 999, "A"), range(:both, 100, 200, "B")]
  expect redrawn(nested, [(50, "A"), (150, "B"), (300, "A")])
    == "both 1-99 A, both 100-200 B, both 201-999 A"
  expect redrawn([range(:odd, 1, 9, "A"), range(:odd, 1, 9, "A")], [(5, "A")]) == "odd 1-9 A"
}

test "another row only holds the numbers that have one center" {
  mill = [range(:odd, 1, 99, "A")]
  homes: List<(Int, Str)> = [(1, "B"), (99, "B")]
  expect redrawn(mill, homes, [range(:both, 20, 40, each("B", "C"))]) == "odd 1-99 B"
  expect redrawn(mill, homes, [range(:even, 20, 40, "A")]) == "odd 1-99 B"
  expect redrawn([mill[0], mill[0]], homes) == "odd 1-99 B"
  expect redrawn(mill, homes, [range(:both, 20, 40, "A"), range(:odd, 31, 61, "C")])
    == "odd 1-19 B, odd 21-29 A, odd 31-99 B"
}

test "the sides are redrawn apart if a stretch meets numbers that are held on just one" {
  mill = [range(:both, 1, 99, "A")]
  homes: List<(Int, Str)> = [(1, "B"), (2, "B"), (98, "B"), (99, "B")]
  (odd, even) = (range(:odd, 41, 49, "A"), range(:even, 40, 50, "A"))
  expect redrawn(mill, homes, [odd]) == "odd 1-39 B, odd 41-49 A, odd 51-99 B, even 2-98 B"
  expect redrawn(mill, homes, [odd, even]) == "both 1-39 B, both 40-50 A, both 51-99 B"
  expect redrawn(mill, homes, [range(:odd, 41, 42, "A")])
    == "both 1-40 B, both 41-41 A, both 42-99 B"
  expect redrawn(mill, [(1, "A"), (60, "A"), (98, "B"), (99, "B")], [odd])
    == "both 1-97 A, both 98-99 B"
}

test "a disputed number keeps its center" {
  expect redrawn([range(:odd, 1, 5, "A")], [(1, "B"), (3, "A"), (3, "B"), (5, "B")])
    == "odd 1-1 B, odd 3-3 A, odd 5-5 B"
}

test "a split works at both ends of the numbers" {
  top = 999_999_999_999_999_999
  expect redrawn([range(:both, 0, top, "A")], [(0, "B"), (1, "A"), (top, "B")])
    == "both 0-0 B, both 1-{top - 1} A, both {top}-{top} B"
  expect redrawn(
    [range(:both, 0, top, "A")],
    [(0, "B"), (top - 9, "B")],
    [range(:both, 5, top - 10, "A"), range(:odd, top, top, "A")],
  ) == "both 0-4 B, both 5-{top - 10} A, both {top - 9}-{top - 9} B, both {top - 8}-{top} A"
}
