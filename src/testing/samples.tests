// Short ways to write ranges and addresses in tests. They're on street 0 unless one is given.
import ../routing { Address, HouseNumber, Origin, Range, Side, StreetId }
import ../streets { Street }

pub fn range(
  side: Side,
  low: HouseNumber,
  high: HouseNumber,
  center: Str,
  street: StreetId = 0,
) -> Range {
  origin = Origin { line: 2, street: "Mill Rd", town: "", has_former_name: false }
  Range { street, side, low, high, center, origin }
}

pub fn address(number: HouseNumber, center: Str, street: StreetId = 0) -> Address {
  Address { street, number, center, line: 2, label: "{number} Mill Road" }
}

// Each row is a house number and its center.
pub fn street_with(ranges: [Range], rows: [(Int, Str)]) -> Street {
  Street(ranges, rows.map(((number, center)) => address(number, center)))
}

pub fn show(ranges: [Range]) -> Text {
  ranges.map(it => "{it.side.name} {it.low}-{it.high} {it.center}").join(", ")
}
