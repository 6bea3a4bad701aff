// Street ranges, county addresses, and the verdict that the ranges earn for each address.

// Eighteen digits leave room in an Int to step past the end of any range.
pub type HouseNumber = Int where 0 <= it <= 999_999_999_999_999_999

// Names that were paired, in one town, have the same id.
pub type StreetId = Size

pub type Side = odd | even | both

pub table Side.has(self, number: Int) -> Bool {
  :odd  | _ => number % 2 != 0
  :even | _ => number % 2 == 0
  :both | _ => true
}

pub fn Side.of_number(number: Int) -> Side {
  if Side.odd.has(number) { :odd } else { :even }
}

// The distance from one of this side's house numbers to the next.
pub fn Side.step(self) -> Int {
  if self == :both { 1 } else { 2 }
}

// The row of the routing table that a range came from, with its names as they were written there.
// The call system doesn't have the aliases, so it can't find a street by its current name in a row
// that has a former one.
pub data Origin { line: Size, street: Text, town: Text, has_former_name: Bool }

pub data Range {
  street: StreetId,
  side: Side,
  low: HouseNumber,
  high: HouseNumber,
  center: Text,
  origin: Origin,
} where low <= high

// One row of the county's list. `label` is the address as it was written there.
pub data Address { street: StreetId, number: HouseNumber, center: Text, line: Size, label: Text }

pub table Verdict | label: Str {
  agreeing        | "agreeing"
  uncovered       | "uncovered"
  claimed_twice   | "claimed twice"
  misrouted       | "misrouted"
}

pub fn Range.has(self, number: Int) -> Bool {
  claim result
    == (@low <= number <= @high
      and not (@side == :odd and number % 2 == 0)
      and not (@side == :even and number % 2 != 0))

  @low <= number <= @high and @side.has(number)
}

pub fn Range.covers(self, address: Address) -> Bool {
  @street == address.street and @has(address.number)
}

pub spec fn Range.has_its_ends(self) -> Bool { @has(@low) and @has(@high) }

// Returns the part of this range that's from `low` to `high` on `side`, or none if that part has no
// numbers. Both of its ends are numbers that it has.
pub fn Range.part(self, low: Int, high: Int, side: Side) -> Range? {
  claim every number: Int {
    (result is some(piece) and piece.has(number))
      == (@has(number) and low <= number <= high and side.has(number))
  }

  claim if result is some(piece) {
    piece.side == if side == :both { @side } else { side }
  }

  claim if result is some(piece) { piece.origin == @origin and piece.has_its_ends() }

  if @side != :both and side != :both and @side != side { return none }
  shared_side = if side == :both { @side } else { side }
  var first = max(low, @low), last = min(high, @high)
  if first > last { return none }
  if not shared_side.has(first) { first += 1 }
  if not shared_side.has(last) { last -= 1 }
  if first > last { none } else { Range { ..self, side: shared_side, low: first, high: last } }
}

// The two have a house number in common, if they're on one street.
pub fn Range.overlaps(self, other: Range) -> Bool {
  @part(other.low, other.high, other.side) is not none
}

fn Range.first_number(self) -> Int {
  if @side.has(@low) { @low } else { @low + 1 }
}

fn Range.last_number(self) -> Int {
  if @side.has(@high) { @high } else { @high - 1 }
}

// Only the numbers on the range's side count.
pub fn Range.number_count(self) -> Int {
  claim result == range_list(@low, @high + 1).count(number => @has(number))

  proof count_numbers_below(self, @high + 1)
  (@last_number() - @first_number()) / @side.step() + 1
}

proof fn count_numbers_below(range: Range, end: Int) {
  require range.low <= end <= range.high + 1
  decreases end - range.low

  claim range_list(range.low, end).count(number => range.has(number))
    == if range.side == :both { end - range.low } else { (end + 1 - range.first_number()) / 2 }

  if end > range.low { count_numbers_below(range, end - 1) }
}

// The two may be written differently, as odd 0-10 and odd 1-9 are.
pub fn Range.has_same_numbers(self, other: Range) -> Bool {
  claim if result {
    every number: Int { @has(number) == other.has(number) }
  }

  @first_number() == other.first_number()
    and @last_number() == other.last_number()
    and (@side == other.side or @first_number() == @last_number())
}

pub fn goes_to(ranges: [Range], number: Int, center: Str) -> Bool {
  ranges.any(range => range.has(number) and range.center == center)
}

pub fn goes_only_to(ranges: [Range], number: Int, center: Str) -> Bool {
  goes_to(ranges, number, center)
    and not ranges.any(range => range.has(number) and range.center != center)
}

pub spec fn has_number(ranges: [Range], number: Int) -> Bool {
  any range in ranges { range.has(number) }
}

pub spec fn sends_to(ranges: [Range], number: Int, center: Str) -> Bool {
  any range in ranges { range.has(number) and range.center == center }
}

pub spec fn has_one_center(ranges: [Range], number: Int, center: Str) -> Bool {
  sends_to(ranges, number, center) and every range in ranges {
    if range.has(number) { range.center == center }
  }
}

pub spec fn has_under_current_name(ranges: [Range], number: Int) -> Bool {
  any range in ranges { range.has(number) and not range.origin.has_former_name }
}

// This is about every number, whether or not the county lists it.
pub spec fn loses_no_number(before: [Range], after: [Range]) -> Bool {
  every number: Int {
    (if has_number(before, number) { has_number(after, number) })
      and (if has_under_current_name(before, number) { has_under_current_name(after, number) })
  }
}

pub spec fn claim_count(ranges: [Range], address: Address) -> Int {
  ranges.count(range => range.covers(address))
}

pub spec fn wrong_claim_count(ranges: [Range], address: Address) -> Int {
  ranges.count(range => range.covers(address) and range.center != address.center)
}

pub spec fn deserved_verdict(ranges: [Range], address: Address) -> Verdict {
  if claim_count(ranges, address) == 0 { return :uncovered }
  if claim_count(ranges, address) > 1 { return :claimed_twice }
  if wrong_claim_count(ranges, address) > 0 { :misrouted } else { :agreeing }
}

pub fn judge(ranges: [Range], address: Address) -> Verdict {
  claim result == deserved_verdict(ranges, address)

  // No address is passed as agreeing while some range would send its calls elsewhere.
  claim if result == :agreeing {
    every range in ranges {
      if range.covers(address) { range.center == address.center }
    }
  }

  var verdict = Verdict.uncovered
  for range in ranges {
    if not range.covers(address) { continue }
    verdict = if verdict != :uncovered {
      :claimed_twice
    } else if range.center == address.center {
      :agreeing
    } else {
      :misrouted
    }
  }

  verdict
}

// All the ranges, indexed by street.
pub type RoutingTable { pub readonly ranges: List<Range>, by_street: Map<StreetId, List<Range>> }
  claim every range in @ranges { @by_street.has(range.street) }
  claim every street, own in @by_street { own == @ranges.filter(range => range.street == street) }

pub fn RoutingTable.new(take ranges: List<Range>) -> RoutingTable {
  claim result.ranges == old ranges

  by_street = ranges.group_by(range => range.street)
  RoutingTable { ranges, by_street }
}

pub fn RoutingTable.on_street(self, street: StreetId) -> [Range] {
  claim result == @ranges.filter(range => range.street == street)

  if @by_street.get(street) is some(own) { own } else { [] }
}

// Returns the ranges that cover an address, in the table's order.
pub fn RoutingTable.claims_on(self, address: Address) -> List<Range> {
  @on_street(address.street).filter(range => range.covers(address))
}

pub fn RoutingTable.verdict(self, address: Address) -> Verdict {
  claim result == deserved_verdict(@ranges, address)

  judge(@on_street(address.street), address)
}

pub fn RoutingTable.verdicts(self, addresses: [Address]) -> List<Verdict> {
  claim result.size == addresses.size
  claim every at, address in addresses { result[at] == deserved_verdict(@ranges, address) }

  addresses.map(address => @verdict(address))
}

pub data Tally { agreeing: Int, uncovered: Int, claimed_twice: Int, misrouted: Int }

pub fn tally(verdicts: [Verdict]) -> Tally {
  claim result.agreeing + result.uncovered + result.claimed_twice + result.misrouted
    == verdicts.size
  claim result.agreeing == verdicts.count(verdict => verdict == :agreeing)
  claim result.uncovered == verdicts.count(verdict => verdict == :uncovered)
  claim result.claimed_twice == verdicts.count(verdict => verdict == :claimed_twice)
  claim result.misrouted == verdicts.count(verdict => verdict == :misrouted)

  var counts = Tally { agreeing: 0, uncovered: 0, claimed_twice: 0, misrouted: 0 }
  for verdict in verdicts {
    match verdict {
      :agreeing => counts.agreeing += 1
      :uncovered => counts.uncovered += 1
      :claimed_twice => counts.claimed_twice += 1
      :misrouted => counts.misrouted += 1
    }
  }

  counts
}
