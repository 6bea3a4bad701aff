// Finds the centers that the county has and the table doesn't. Each may be new, or a mistake.
import ./routing { Address, Range }

pub data NewCenter { name: Text, first_line: Size, address_count: Int }

// Returns them in the county's order.
pub fn find(ranges: [Range], addresses: [Address]) -> List<NewCenter> {
  known = Set.of(ranges.map(range => range.center))
  var found = Map<Text, NewCenter>()
  for address in addresses {
    if known.has(address.center) { continue }
    first = NewCenter { name: address.center, first_line: address.line, address_count: 0 }
    found.get_or_insert(address.center, first).address_count += 1
  }

  found.values()
}

pub fn NewCenter.warning(self) -> Text {
  "center \"{@name}\" isn't in the table. "
    + "The county gives it {@address_count.with_noun("address", "addresses")}, starting here"
}
