// These tests apply the edits, and look at where calls would then go. They work that out for
// themselves, without the program's own idea of what a range covers.
import random
import ./routing { Origin, Side }
import ./testing/samples { address, range }

const last_number = 24

type Center = a | b | c
type Number = Int where 0 <= it <= last_number

fn centers_for(ranges: [Range], street: Int, number: Int) -> List<Text> {
  var centers = List<Text>()
  for row in ranges {
    is_on_side =
      row.side == :both or row.side == (if number % 2 == 1 { Side.odd } else { Side.even })
    if row.street == street and row.low <= number and number <= row.high and is_on_side {
      centers.push(row.center)
    }
  }

  centers
}

fn applied(ranges: [Range], accepted: [Edit]) -> List<Range> {
  var rows = copy ranges
  for proposal in accepted {
    for gone in proposal.removed {
      _ = rows.remove(rows.find(gone) else panic("no two edits remove the same range"))
    }
  }

  rows + accepted.flat_map(proposal => proposal.added)
}

fn draft_for(ranges: [Range], addresses: [Address], stub_limit: Int = 0) -> Draft {
  routes = RoutingTable(ranges)
  Draft(routes, addresses, routes.verdicts(addresses), stub_limit)
}

// Returns what the draft leaves in place of a row, and of any rivals that it has.
fn Draft.in_place_of(self, row: Range) -> List<Range> {
  @edits.first_where(proposal => proposal.removed.has(row))?.added else [row]
}

// The number has one center, and is in some row of the table besides those that are `edited`.
fn is_held_elsewhere(ranges: [Range], edited: [Range], street: Int, number: Int) -> Bool {
  centers = centers_for(ranges, street, number)
  Set.of(centers).size == 1 and centers.size > centers_for(edited, street, number).size
}

// A stub that should move, and the center that it should go to.
data Stub { street: Int, numbers: List<Int>, center: Text }

// Works out a row's short stubs a number at a time, from the draft that moves none.
fn short_stubs(
  row: Range,
  plain: Draft,
  ranges: [Range],
  addresses: [Address],
  limit: Int,
) -> List<Stub> {
  own = List
    .filled_by(last_number + 1, number => number)
    .filter(number => not centers_for([row], row.street, number).is_empty())
  listed =
    own.filter(number => addresses.any(it => it.street == row.street and it.number == number))
  if listed.any(number => centers_for(ranges, row.street, number).size > 1) { return [] }

  var stubs = List<Stub>()
  for _, on_side in plain.in_place_of(row).group_by(piece => piece.side) {
    runs = own
      .flat_map(number => centers_for(on_side, row.street, number).map(it => (number, it)))
      .chunks_by(it => it.1)
    if runs.size < 2 { continue }
    for (end, neighbor) in [(0, 1), (runs.size - 1, runs.size - 2)] {
      numbers = runs[end].map(it => it.0)
      if runs[end][0].1 == row.center
          and numbers.size <= limit
          and not numbers.any(
            it => listed.has(it) or is_held_elsewhere(ranges, [row], row.street, it)
          ) {
        stubs.push(Stub { street: row.street, numbers, center: runs[neighbor][0].1 })
      }
    }
  }

  stubs
}

// The draft differs from the plain one by just the short stubs, which are returned.
fn expect_moved_stubs(
  draft: Draft,
  ranges: [Range],
  addresses: [Address],
  limit: Int,
) -> List<Stub> {
  plain = draft_for(ranges, addresses)
  var all_stubs = List<Stub>()
  for row in ranges {
    stubs = short_stubs(row, plain, ranges, addresses, limit)
    (was, now) = (plain.in_place_of(row), draft.in_place_of(row))
    expect now.size == was.size - stubs.size
    for number in 0..=last_number {
      if centers_for([row], row.street, number).is_empty() { continue }
      if stubs.first_where(stub => stub.numbers.has(number)) is some(stub) {
        expect centers_for(now, row.street, number) == [stub.center]
      } else {
        expect centers_for(now, row.street, number) == centers_for(was, row.street, number)
      }
    }

    all_stubs.append(stubs)
  }

  all_stubs
}

// Returns the addresses that are next below a number on one side, and those that are next above.
fn neighbors_of(addresses: [Address], street: Int, side: Side, number: Int) -> List<Address> {
  on_side = range(side, 0, last_number, "any", street)
  homes = addresses.filter(home => not centers_for([on_side], home.street, home.number).is_empty())
  below = homes.map(home => home.number).filter(it => it < number).max() else return []
  above = homes.map(home => home.number).filter(it => it > number).min() else return []
  homes.filter(home => home.number == below or home.number == above)
}

// A center that didn't claim the numbers between these addresses may take them.
fn may_take_between(ranges: [Range], neighbors: [Address], center: Str) -> Bool {
  routed = neighbors.map(home => centers_for(ranges, home.street, home.number))
  neighbors.all(home => home.center == center)
    and not routed.any(centers => centers.size > 0 and centers.all(it => it == center))
    and routed.any(centers => not centers.has(center))
}

// Between two of an edit's addresses that have one center, that center alone gets the numbers that
// it claimed or may take, unless they're held elsewhere. The rest keep the centers that they had.
fn expect_whole_stretches(proposal: Edit, ranges: [Range], addresses: [Address]) {
  street = proposal.street
  for piece in proposal.added {
    for number in 0..=last_number {
      was = Set.of(centers_for(proposal.removed, street, number))
      if was.is_empty() or centers_for([piece], street, number).is_empty() { continue }
      if addresses.any(home => home.street == street and home.number == number) { continue }

      neighbors = neighbors_of(addresses, street, piece.side, number)
      center = neighbors.first()?.center else continue
      is_stretch = neighbors.all(home => {
        home.center == center and not centers_for(proposal.removed, street, home.number).is_empty()
      })

      if not is_stretch { continue }
      moves = (was.has(center) or may_take_between(ranges, neighbors, center))
        and not is_held_elsewhere(ranges, proposal.removed, street, number)
      expect Set.of(centers_for(proposal.added, street, number))
        == if moves { Set.of([center]) } else { was }
    }
  }
}

fn expect_no_harm(before: [Range], after: [Range], addresses: [Address], stubs: [Stub]) {
  for home in addresses {
    was = centers_for(before, home.street, home.number)
    now = centers_for(after, home.street, home.number)
    if was.size > 0 and was.all(center => center == home.center) {
      expect 1 <= now.size <= was.size and now.all(center => center == home.center)
    }

    // Even an address that's wrong never gains a wrong center.
    expect now.all(center => center == home.center or was.has(center))
  }

  for street in 0..2 {
    for number in 0..=last_number {
      was = centers_for(before, street, number)
      now = centers_for(after, street, number)
      expect min(was.size, 1) <= now.size <= max(was.size, 1)
      if Set.of(was).size == 1 { expect Set.of(now).size == 1 }

      // An unlisted number that had a center only gets a new one between two addresses that call
      // for it, or in a short stub.
      if was.is_empty() or addresses.any(home => home.street == street and home.number == number) {
        continue
      }

      for row in after {
        [center] = centers_for([row], street, number) else continue
        expect was.has(center)
          or may_take_between(before, neighbors_of(addresses, street, row.side, number), center)
          or stubs.any(it => it.street == street and it.center == center and it.numbers.has(number))
      }
    }
  }
}

// Returns all that a row does for a call.
fn effect_of(row: Range) -> (List<List<Text>>, Bool) {
  centers = List.filled_by(last_number + 1, number => centers_for([row], row.street, number))
  (centers, row.origin.has_former_name)
}

fn expect_nothing_added_back(proposal: Edit) {
  steps = proposal.steps()
  removed = steps.filter(step => step.0 == :remove).map(step => effect_of(step.1))
  expect not steps.any(step => step.0 == :add and removed.has(effect_of(step.1)))
}

fn expect_sound_draft(ranges: [Range], addresses: [Address], choice: u64, stub_limit: Int = 0) {
  draft = draft_for(ranges, addresses, stub_limit)
  stubs = if stub_limit == 0 {
    []
  } else {
    expect_moved_stubs(draft, ranges, addresses, stub_limit)
  }

  all_applied = applied(ranges, draft.edits)
  each_applied = draft.edits.map(proposal => applied(ranges, [proposal]))
  var rng = random.new(choice)
  some_applied = applied(ranges, draft.edits.filter(_ => rng.below(2) == 0))
  for after in each_applied + [all_applied, some_applied] {
    expect_no_harm(ranges, after, addresses, stubs)
  }

  for proposal in draft.edits {
    expect_nothing_added_back(proposal)
    expect_whole_stretches(proposal, ranges, addresses)
  }

  var useful = Set<Int>()
  for at, home in addresses {
    is_known = ranges.any(row => row.street == home.street)
    is_disputed = addresses.any(other => {
      other.street == home.street and other.number == home.number and other.center != home.center
    })

    agrees = centers_for(ranges, home.street, home.number) == [home.center]
    expect draft.remedies.has(at) == not agrees
    match draft.remedies.get(at) else continue {
      :unknown_street => expect not is_known
      :disputed => {
        expect is_disputed
        expect Set.of(centers_for(all_applied, home.street, home.number))
          == Set.of(centers_for(ranges, home.street, home.number))
      }
      :fixed_by(position) => {
        useful.add(position)
        expect not is_disputed
        expect centers_for(each_applied[position], home.street, home.number) == [home.center]
        expect centers_for(all_applied, home.street, home.number) == [home.center]
      }
    }
  }

  expect useful.size == draft.edits.size
  expect draft_for(all_applied, addresses, stub_limit).edits.is_empty()
}

test "edits fix what they say and harm nothing, whichever are accepted" (
  rows: List<(Side, Number, Number, Center)>,
  homes: List<(Number, Center)>,
  choice: u64,
  stub_limit: Number,
) {
  ranges = rows.map(((side, a, b, center)) => range(side, min(a, b), max(a, b), center.name))
  addresses = homes.map(((number, center)) => address(number, center.name))
  expect_sound_draft(ranges, addresses, choice)
  expect_sound_draft(ranges, addresses, choice, stub_limit)
}

// Generated lists are mostly overlaps and disputes, so these towns have short ranges, and centers
// that come in runs.
test "edits fix what they say and harm nothing, in towns with gaps and boundaries" {
  var rng = random.new(1)
  for town in 0..3000 {
    var ranges = List<Range>(), addresses = List<Address>()
    for line in 2..2 + rng.below(9) {
      low = rng.below(last_number)
      high = min(low + rng.below(10), last_number)
      side = Side.all[rng.below(3)]
      row = range(side, low, high, Center.all[rng.below(3)].name, rng.below(2))
      origin = Origin { ..row.origin, line, has_former_name: rng.below(4) == 0 }
      ranges.push(Range { ..row, origin })
    }

    var center = Center.a
    for number in 0..=last_number {
      for _ in 0..2 {
        if rng.below(6) == 0 { center = Center.all[rng.below(3)] }
        if rng.below(2) == 0 { addresses.push(address(number, center.name, rng.below(2))) }
      }
    }

    rng.shuffle(edit addresses)
    expect_sound_draft(ranges, addresses, u64(town))
  }
}

// These have longer rows and fewer homes, so that most towns have stubs.
test "short stubs move, and do no harm, in thinly settled towns" {
  var rng = random.new(2)
  for town in 0..2000 {
    var ranges = List<Range>(), addresses = List<Address>()
    for _ in 0..=rng.below(3) {
      low = rng.below(last_number - 6)
      high = min(low + 4 + rng.below(16), last_number)
      ranges.push(range(Side.all[rng.below(3)], low, high, Center.all[rng.below(3)].name))
    }

    for _ in 0..=rng.below(7) {
      addresses.push(address(rng.below(last_number + 1), Center.all[rng.below(3)].name))
    }

    expect_sound_draft(ranges, addresses, u64(town), stub_limit: 1 + rng.below(8))
  }
}

// These have homes at the ends of rows, which is where rows overlap, and few others.
test "unlisted numbers only move as they may, in towns whose rows run into each other" {
  var rng = random.new(3)
  for town in 0..2000 {
    var ranges = List<Range>(), addresses = List<Address>(), low = rng.below(4)
    has_sides = rng.below(2) == 0
    for _ in 0..2 + rng.below(5) {
      high = min(low + 2 + rng.below(10), last_number)
      side = if has_sides { Side.all[rng.below(3)] } else { :both }
      ranges.push(range(side, low, high, Center.all[rng.below(2)].name))
      low = if rng.below(4) == 0 { rng.below(last_number) } else { high - rng.below(2) }
    }

    var center = Center.a
    for number in 0..=last_number {
      is_end = ranges.any(row => row.low == number or row.high == number)
      if rng.below(if is_end { 2 } else { 10 }) > 0 { continue }
      if rng.below(4) == 0 { center = Center.all[rng.below(3)] }
      addresses.push(address(number, center.name))
    }

    expect_sound_draft(ranges, addresses, u64(town), stub_limit: rng.below(2) * rng.below(8))
  }
}

test "a range that's both split and extended has one edit" {
  draft = draft_for(
    [range(:odd, 101, 399, "A")],
    [address(301, "B"), address(399, "B"), address(411, "B")],
  )
  expect draft.edits.map(proposal => samples.show(proposal.added))
    == ["odd 101-299 A, odd 301-411 B"]
}

fn added_with_stubs(ranges: [Range], addresses: [Address]) -> List<Text> {
  draft_for(ranges, addresses, stub_limit: 2).edits.map(proposal => samples.show(proposal.added))
}

test "a stub goes before extensions are drafted" {
  mill = [range(:odd, 101, 199, "A")]
  expect added_with_stubs(mill, [address(151, "B"), address(195, "B"), address(205, "B")])
    == ["odd 101-149 A, odd 151-205 B"]
  expect added_with_stubs(mill, [address(151, "B"), address(195, "B"), address(205, "A")])
    == ["odd 101-149 A, odd 151-199 B", "odd 205-205 A"]
}

test "rows keep their stubs if they claim the same address, and not for just overlapping" {
  rows = [range(:odd, 1, 9, "A"), range(:odd, 9, 19, "B")]
  homes: List<Address> = [address(3, "C")]
  expect added_with_stubs(rows, homes) == ["odd 1-3 C, odd 5-9 A"]
  expect added_with_stubs(rows, homes + [address(9, "B")])
    == ["odd 1-1 A, odd 3-3 C, odd 5-7 A, odd 9-19 B"]
  expect added_with_stubs(rows, homes + [address(9, "A"), address(9, "B")])
    == ["odd 1-1 A, odd 3-3 C, odd 5-9 A"]
}

// Says that the first edit fixes number 5, which two ranges claim and which should go to B.
fn passes_as_a_fix(removed: [Int], added: [Range], added_elsewhere: [Range] = []) -> Bool {
  routes = RoutingTable([range(:odd, 1, 5, "A"), range(:odd, 5, 9, "B")])
  draft = Draft {
    edits: [
      Edit { street: 0, removed: removed.map(at => routes.ranges[at]), added },
      Edit { street: 0, removed: [], added: added_elsewhere },
    ],
    remedies: Map.of_pairs([(0, Remedy.fixed_by(0))]),
  }

  draft.fixes_what_it_says(routes, [address(5, "B")])
}

test "the check refuses a fix that leaves a rival, misses, or is undone by another edit" {
  trimmed = [range(:odd, 1, 3, "A"), range(:odd, 5, 9, "B")]
  expect passes_as_a_fix([0, 1], trimmed)
  expect not passes_as_a_fix([1], trimmed)
  expect not passes_as_a_fix([0, 1], [range(:odd, 1, 9, "A")])
  expect not passes_as_a_fix([0, 1], [range(:odd, 7, 9, "B")], [range(:odd, 5, 5, "B")])
  expect not passes_as_a_fix([0, 1], trimmed, [range(:odd, 5, 5, "A")])
}
