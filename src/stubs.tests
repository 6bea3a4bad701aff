import ./splits { redraw }
import ./testing/samples { range, street_with }

fn without_stubs(row: Range, rows: [(Int, Str)], limit: Int) -> Text {
  group = [row]
  street = street_with(group, rows)
  samples.show(move_short(group, redraw(group, street), street, limit))
}

test "each stub goes if it's short enough, counting the numbers on its side" {
  mill = range(:odd, each(100, 101), each(299, 300), "A")
  homes: List<(Int, Str)> = [(105, "B"), (291, "B")]
  expect without_stubs(mill, homes, each(0, 1)) == "odd 101-103 A, odd 105-291 B, odd 293-299 A"
  expect without_stubs(mill, homes, each(2, 3)) == "odd 101-291 B, odd 293-299 A"
  expect without_stubs(mill, homes, 4) == "odd 101-299 B"

  oak = range(:both, 1, 99, "A")
  expect without_stubs(oak, [(4, "B"), (97, "B")], 2) == "both 1-3 A, both 4-99 B"
  expect without_stubs(oak, [(4, "B"), (97, "B")], 3) == "both 1-99 B"
}

test "only a piece that's at an end, and kept the row's center, is a stub" {
  mill = range(:odd, 1, 19, "A")
  expect without_stubs(mill, [(3, "B"), (7, "B"), (11, "C"), (17, "C")], 99)
    == "odd 1-7 B, odd 9-9 A, odd 11-19 C"
  expect without_stubs(mill, [(1, "B"), (3, "C"), (17, "C"), (19, "B")], 99)
    == "odd 1-1 B, odd 3-17 C, odd 19-19 B"
  expect without_stubs(mill, [(1, "B")], 99) == "odd 1-19 B"
}

test "a stub stays if it has an address that's right, or a disputed number" {
  mill = range(:odd, 1, 19, "A")
  expect without_stubs(mill, [(1, "A"), (7, "B"), (15, "B")], 99) == "odd 1-5 A, odd 7-19 B"
  expect without_stubs(mill, [(7, "B"), (17, each("A", "C")), (17, "B")], 99)
    == "odd 1-7 B, odd 9-19 A"
}

test "an address across the road doesn't hold a stub back" {
  expect without_stubs(range(:odd, 1, 19, "A"), [(2, "A"), (7, "B"), (18, "A")], 9) == "odd 1-19 B"
}

test "a row is split by side before its stubs go, and each side has its own" {
  mill = range(:both, 1, 20, "A")
  expect without_stubs(mill, [(3, "B"), (6, "C"), (9, "B"), (12, "C"), (13, "B"), (18, "C")], 2)
    == "odd 1-13 B, odd 15-19 A, even 2-20 C"

  // Without their stubs, an odd range and an even one would have been fewer than these.
  expect without_stubs(mill, [(9, "B"), (12, "C")], 99) == "both 1-9 B, both 10-11 A, both 12-20 C"

  // A side that doesn't change has no stub, however short it is.
  expect without_stubs(range(:both, 1, 5, "A"), [(1, "B"), (2, "A"), (5, "B")], 99)
    == "odd 1-5 B, even 2-4 A"
}

test "a stub can be as long as the numbers allow" {
  top = 999_999_999_999_999_999
  mill = range(:both, 0, top, "A")
  expect without_stubs(mill, [(top, "B")], top - 1) == "both 0-{top - 1} A, both {top}-{top} B"
  expect without_stubs(mill, [(top, "B")], each(top, Int.max_value())) == "both 0-{top} B"
}
