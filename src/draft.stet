// Drafts the edits for the whole table, and says what becomes of each address that doesn't agree.
// On each street it groups the rivals, splits each group, moves short stubs, and then extends.
import ./edits { Edit }
import ./extensions
import ./held_numbers
import ./rivals
import ./routing { Address, Range, RoutingTable, StreetId, Verdict }
import ./splits
import ./streets { Street, points_between }
import ./stubs

pub type Remedy =
  | fixed_by(Size)  // This is a position in the draft's edits.
  | disputed
  | unknown_street

// `remedies` has a key for the position of each address that doesn't agree.
pub data Draft { edits: List<Edit>, remedies: Map<Int, Remedy> }

// An address is only left for a person for the reason that's given.
pub spec fn is_justified(
  remedy: Remedy,
  ranges: [Range],
  addresses: [Address],
  address: Address,
) -> Bool {
  match remedy {
    :fixed_by(_) => true
    :unknown_street => every range in ranges { range.street != address.street }
    :disputed => any other in addresses {
      other.street == address.street
        and other.number == address.number
        and other.center != address.center
    }
  }
}

// Each remedy is for an address that doesn't agree, and is justified.
pub spec fn are_justified(
  remedies: Map<Int, Remedy>,
  ranges: [Range],
  addresses: [Address],
  verdicts: [Verdict],
) -> Bool {
  every at, remedy in remedies {
    0 <= at < addresses.size
      and verdicts.get(at) != :agreeing
      and is_justified(remedy, ranges, addresses, addresses[at])
  }
}

// Each of a group's numbers is in one of the redrawn ranges that the group owns, and one that
// was under the street's current name still is.
spec fn own_their_numbers(groups: [List<Range>], redrawn: [Range], owners: [Int]) -> Bool {
  every owner, group in groups {
    every number: Int {
      if routing.has_number(group, number) {
        any at, range in redrawn {
          owners.get(at) == owner
            and range.has(number)
            and not (range.origin.has_former_name and routing.has_under_current_name(group, number))
        }
      }
    }
  }
}

// Returns the table's own row in place of a redrawn range that comes out the same, so that the edit
// keeps that row. Redrawing may have tidied its ends, or given it a rival's line and spelling.
fn as_in_table(redrawn: Range, group: [Range]) -> Range {
  group.first_where(row => {
    row.has_same_numbers(redrawn)
      and row.center == redrawn.center
      and row.origin.has_former_name == redrawn.origin.has_former_name
  }) else redrawn
}

// Returns what should replace one group of the street's ranges.
fn split(group: [Range], street: Street, stub_limit: Int) -> List<Range> {
  proved require every row in group { street.ranges.has(row) }
  claim routing.loses_no_number(group, result)
  claim held_numbers.moves_no_held_number(group, result, street.ranges)
  claim stubs.moves_only_short_pieces(
    splits.redraw(group, street),
    result,
    street.points,
    stub_limit,
  )

  stubs.move_short(group, splits.redraw(group, street), street, stub_limit)
}

// Returns an edit for each group of ranges that changes, and one more for any new ranges. No range
// is in two of them.
fn street_edits(id: StreetId, street: Street, stub_limit: Int) -> List<Edit> {
  claim edits.keep_every_number(result)

  if street.ranges.is_empty() { return [] }

  var groups = rivals.groups(street)
  var redrawn = List<Range>(), owners = List<Int>()
  for owner, group in groups {
    invariant owners.size == redrawn.size
    invariant own_their_numbers(groups[..owner], redrawn, owners)

    redrawn.append(split(group, street, stub_limit))
    owners.grow_to(redrawn.size, owner)
  }

  // Splitting comes first, so that a piece which has just changed center can be extended.
  extensions.cover(edit redrawn, street.points)
  owners.grow_to(redrawn.size, groups.size)
  groups.push([])

  var replacements = List.filled(groups.size, List<Range>())
  prove own_their_numbers(groups, redrawn, owners)
  for at, range in redrawn {
    invariant every done in 0..at {
      0 <= owners[done] < groups.size and replacements[owners[done]].has(redrawn[done])
    }

    replacements[owners[at]].push(range)
  }

  // So each group's replacement has all of its numbers, and no edit leans on another for them.
  prove every owner, group in groups { routing.loses_no_number(group, replacements[owner]) }

  var proposals = List<Edit>()
  for owner, removed in groups {
    added = replacements[owner].map(range => as_in_table(range, removed))
    if added != removed { proposals.push(Edit { street: id, removed, added }) }
  }

  proposals
}

// Adds the edits for one street, whose addresses are at `positions`.
fn Draft.add_street(
  edit self,
  routes: RoutingTable,
  addresses: [Address],
  verdicts: [Verdict],
  positions: [Int],
  stub_limit: Int,
) {
  proved require verdicts.size == addresses.size
  proved require every at in positions { 0 <= at < addresses.size }
  proved require every at in positions { addresses[at].street == addresses[positions[0]].street }
  proved require are_justified(@remedies, routes.ranges, addresses, verdicts)
  claim are_justified(@remedies, routes.ranges, addresses, verdicts)
  claim every at: Int {
    if (old @remedies).has(at) { @remedies.has(at) }
  }

  claim every at in positions { verdicts[at] == :agreeing or @remedies.has(at) }
  claim if edits.keep_every_number(old @edits) { edits.keep_every_number(@edits) }

  id = addresses[positions[0]].street
  street = Street(routes.on_street(id), positions.map(at => addresses[at]))
  proposals = street_edits(id, street, stub_limit)
  for at in positions {
    if verdicts[at] == :agreeing { continue }
    address = addresses[at]
    @remedies[at] = if street.ranges.is_empty() {
      :unknown_street
    } else if points_between(street.points, address.number, address.number)[0].center is none {
      :disputed
    } else {
      fix = proposals.find_where(proposal => routing.judge(proposal.added, address) == :agreeing)
        else panic("some edit fixes each undisputed address on a street that has ranges")
      :fixed_by(@edits.size + fix)
    }
  }

  @edits.append(proposals)
}

fn propose(
  routes: RoutingTable,
  addresses: [Address],
  verdicts: [Verdict],
  stub_limit: Int,
) -> Draft {
  proved require verdicts.size == addresses.size
  claim edits.keep_every_number(result.edits)
  claim are_justified(result.remedies, routes.ranges, addresses, verdicts)
  claim every at, verdict in verdicts { verdict == :agreeing or result.remedies.has(at) }

  var by_street = Map<StreetId, List<Int>>()
  for at, address in addresses {
    invariant every street, positions in by_street {
      every other in positions { 0 <= other < at and addresses[other].street == street }
    }

    invariant every other in 0..at {
      by_street.get(addresses[other].street) is some(positions) and positions.has(other)
    }

    by_street.get_or_insert(address.street, []).push(at)
  }

  var draft = Draft { edits: [], remedies: Map() }
  for _, positions in by_street {
    invariant edits.keep_every_number(draft.edits)
    invariant are_justified(draft.remedies, routes.ranges, addresses, verdicts)
    invariant every at, address in addresses {
      _rest.has(address.street) or verdicts[at] == :agreeing or draft.remedies.has(at)
    }

    if positions.any(at => verdicts[at] != :agreeing) {
      draft.add_street(routes, addresses, verdicts, positions, stub_limit)
    }
  }

  draft
}

pub spec fn keeps_promises(draft: Draft, ranges: [Range], addresses: [Address]) -> Bool {
  every at, remedy in draft.remedies {
    if remedy is :fixed_by(position) {
      addresses.get(at) is some(address) and edits.fixes(draft.edits, position, ranges, address)
    }
  }
}

fn Draft.fixes_what_it_says(self, routes: RoutingTable, addresses: [Address]) -> Bool {
  claim result == keeps_promises(self, routes.ranges, addresses)

  all_added = RoutingTable(@edits.flat_map(proposal => proposal.added))
  for at, remedy in @remedies {
    :fixed_by(position) = remedy else continue
    address = addresses.get(at) else return false
    if not edits.is_fix(@edits, position, routes, all_added, address) { return false }
  }

  true
}

// A split takes with it the stubs that have up to `stub_limit` house numbers.
pub fn Draft.new(
  routes: RoutingTable,
  addresses: [Address],
  verdicts: [Verdict],
  stub_limit: Int = 0,
) -> Draft {
  require verdicts.size == addresses.size
  claim edits.keep_every_number(result.edits)
  claim are_justified(result.remedies, routes.ranges, addresses, verdicts)
  claim every at, verdict in verdicts { verdict == :agreeing or result.remedies.has(at) }
  claim keeps_promises(result, routes.ranges, addresses)
  claim edits.fit(result.edits, routes.ranges)
  claim every address in addresses {
    every proposal in result.edits {
      if edits.is_right(routes.ranges, address) { edits.spares(proposal, address) }
    }
  }

  draft = propose(routes, addresses, verdicts, stub_limit)
  if not edits.can_all_be_applied(draft.edits, routes) {
    panic("each row that's removed is in the table, and no other edit removes it")
  }

  if not edits.are_harmless(draft.edits, routes, addresses) {
    panic("no drafted edit disturbs an address that's already right")
  }

  if not draft.fixes_what_it_says(routes, addresses) {
    panic("each edit fixes the addresses that it's said to")
  }

  draft
}
