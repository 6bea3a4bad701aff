import ./routing { Origin, Range }
import ./testing/samples { address, range }

type RowCount = Int where 2 <= it <= 200
type RowCounts = List<RowCount> where it.size <= 4

// Each count gives a street with one address, and that many rows for it. They come after
// `plain_count` addresses that two rows claim. Returns the list's line for each address.
fn lines_for(plain_count: Int, row_counts: [RowCount]) -> List<Text> {
  var ranges = List.filled(2, range(:both, 0, plain_count, "A"))
  var addresses = List.filled_by(plain_count, number => address(number, "A"))
  for at, count in row_counts {
    row = range(:both, 0, 0, "A", street: at + 1)
    for line in 1..=count {
      ranges.push(Range { ..row, origin: Origin { ..row.origin, line } })
    }

    addresses.push(address(0, "A", street: at + 1))
  }

  findings(Comparison(ranges, addresses), :claimed_twice).lines()[3..].map(line => "{line}")
}

test "an address's line accounts for all of its rows, and no line is long" (counts: RowCounts) {
  lines = lines_for(1, counts)
  expect lines.size == 1 + counts.size and lines.all(line => line.size <= 100)
  expect Set.of(lines.map(line => line.find_bytes("edit") else -1)).size == 1
  for at, count in counts {
    var parts = List.filled_by(min(count, 3), row => "A (line {row + 1})")
    if count > 3 { parts.push("{count - 3} more") }
    expect lines[at + 1].contains("  {parts.join(" and ")}  ")
  }
}

test "in a long list, addresses with many rows leave the other lines as they were" (
  counts: RowCounts,
) {
  crowded = counts.filter(count => count > 3)
  lines = lines_for(1000, crowded)
  expect lines[..1000] == lines_for(1000, [])
  expect lines.size == 1000 + crowded.size and lines.all(line => line.size <= 100)
  for at, count in crowded {
    expect lines[1000 + at].contains(" and A (line 3) and {count - 3} more  ")
    expect lines[1000 + at].ends_with("  edit {at + 2}")
  }
}

test "a line with many rows only sticks out in a list of more than 1,000 addresses" {
  plain = "   2  0 Mill Road    A            A (line 2) and A (line 2)"
  crowded = "   2  0 Mill Road    A            A (line 1) and A (line 2) and A (line 3) and"
  short = lines_for(998, [4, 200])
  long = lines_for(999, [4, 200])
  expect short[0] == "{plain}{" ".repeat(28)}  edit 1"
  expect long[0] == "{plain}  edit 1"

  // Those that stick out line up with each other.
  expect each(short, long).last_items(2)
    == ["{crowded} 1 more    edit 2", "{crowded} 197 more  edit 3"]
}

test "the fixes line up, however wide a center's name is on the screen" {
  center = each("北区", "Pen\u{303}a", "A\u{1b}\t", "A\u{200e}", "❤\u{200e}\u{fe0f}")
  ranges = [range(:odd, 1, 1, center), range(:odd, 3, 3, "North")]
  lines = findings(Comparison(ranges, [address(1, "B"), address(3, "B")]), :misrouted).lines()
  expect unicode.display_width(lines[3]) == unicode.display_width(lines[4])
}

test "a list of addresses shows each character as the report's other tables do" {
  for code in 0..0x110000 {
    character = Char.of(u32(code)) else continue
    cell = "a{character}b"
    expect printable(cell) + "\n" == unicode.format_table([[cell]], [])
  }
}
