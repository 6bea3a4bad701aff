// Short ways to write ranges and addresses in tests. They're on street 0 unless one is given.
import ./routing { Address, HouseNumber, Origin, Range, Side, StreetId }

pub fn range(
  side: Side,
  low: HouseNumber,
  high: HouseNumber,
  center: Str,
  street: StreetId = 0,
) -> Range {
  Range { street, side, low, high, center, origin: Origin { line: 2, street: "Mill Rd", town: "" } }
}

pub fn address(number: HouseNumber, center: Str, street: StreetId = 0) -> Address {
  Address { street, number, center, line: 2, label: "{number} Mill Road" }
}
