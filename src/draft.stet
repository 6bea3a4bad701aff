// Drafts the edits for the whole table, and says what becomes of each address that doesn't agree.
import ./edits { Edit }
import ./extensions
import ./points { Point }
import ./routing { Address, Range, RoutingTable, StreetId, Verdict }
import ./splits

pub type Remedy =
  | fixed_by(Size)  // This is a position in the draft's edits.
  | disputed
  | unknown_street

// `remedies` has a key for the position of each address that doesn't agree.
pub data Draft { edits: List<Edit>, remedies: Map<Int, Remedy> }

// Each of a group's numbers is in one of the redrawn ranges that the group owns.
spec fn own_their_numbers(groups: [List<Range>], redrawn: [Range], owners: [Int]) -> Bool {
  every owner, group in groups {
    every number: Int {
      if routing.has_number(group, number) {
        any at, range in redrawn { owners.get(at) == owner and range.has(number) }
      }
    }
  }
}

// Returns an edit for each group of ranges that changes, and one more for any new ranges. No range
// is in two of them.
fn street_edits(street: StreetId, ranges: [Range], wanted: [Point]) -> List<Edit> {
  claim edits.keep_every_number(result)

  if ranges.is_empty() { return [] }

  var groups = splits.rival_groups(ranges, wanted)
  var redrawn = List<Range>(), owners = List<Int>()
  for owner, group in groups {
    invariant owners.size == redrawn.size
    invariant own_their_numbers(groups[..owner], redrawn, owners)

    redrawn.append(splits.redraw(group, wanted))
    owners.grow_to(redrawn.size, owner)
  }

  // Splitting comes first, so that a piece which has just changed center can be extended.
  extensions.cover(edit redrawn, wanted)
  owners.grow_to(redrawn.size, groups.size)
  groups.push([])

  var replacements = List.filled(groups.size, List<Range>())
  prove own_their_numbers(groups, redrawn, owners)
  for at, range in redrawn {
    invariant replacements.size == groups.size
    invariant every done in 0..at {
      0 <= owners[done] < groups.size and replacements[owners[done]].has(redrawn[done])
    }

    replacements[owners[at]].push(range)
  }

  prove every owner, group in groups { routing.loses_no_number(group, replacements[owner]) }

  var proposals = List<Edit>()
  for owner, removed in groups {
    added = replacements[owner]
    if added != removed { proposals.push(Edit { street, removed, added }) }
  }

  proposals
}

// Adds the edits for one street, whose addresses are at `positions`.
fn Draft.add_street(
  edit self,
  routes: RoutingTable,
  addresses: [Address],
  verdicts: [Verdict],
  positions: [Int],
) {
  claim if edits.keep_every_number(old @edits) { edits.keep_every_number(@edits) }

  street = addresses[positions[0]].street
  ranges = routes.on_street(street)
  wanted = points.of(positions.map(at => addresses[at]))
  proposals = street_edits(street, ranges, wanted)
  for at in positions {
    if verdicts[at] == :agreeing { continue }
    address = addresses[at]
    @remedies[at] = if ranges.is_empty() {
      :unknown_street
    } else if points.between(wanted, address.number, address.number)[0].center is none {
      :disputed
    } else {
      fix = proposals.find_where(proposal => routing.judge(proposal.added, address) == :agreeing)
        else panic("some edit fixes each undisputed address on a street that has ranges")
      :fixed_by(@edits.size + fix)
    }
  }

  @edits.append(proposals)
}

fn propose(routes: RoutingTable, addresses: [Address], verdicts: [Verdict]) -> Draft {
  claim edits.keep_every_number(result.edits)

  var by_street = Map<StreetId, List<Int>>()
  for at, address in addresses { by_street.get_or_insert(address.street, []).push(at) }

  var draft = Draft { edits: [], remedies: Map() }
  for _, positions in by_street {
    if positions.any(at => verdicts[at] != :agreeing) {
      draft.add_street(routes, addresses, verdicts, positions)
    }
  }

  draft
}

pub fn Draft.new(routes: RoutingTable, addresses: [Address], verdicts: [Verdict]) -> Draft {
  require verdicts.size == addresses.size
  claim edits.keep_every_number(result.edits)
  claim edits.fit(result.edits, routes.ranges)
  claim every address in addresses {
    every proposal in result.edits {
      if edits.is_right(routes.ranges, address) { edits.spares(proposal, address) }
    }
  }

  draft = propose(routes, addresses, verdicts)
  if not edits.can_all_be_applied(draft.edits, routes) {
    panic("each row that's removed is in the table, and no other edit removes it")
  }

  if not edits.are_harmless(draft.edits, routes, addresses) {
    panic("no drafted edit disturbs an address that's already right")
  }

  draft
}
