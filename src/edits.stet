// Edits to the routing table, and the check that they do no harm. Nothing here depends on how the
// edits were drafted.
import ./routing { Address, Range, RoutingTable, StreetId, claim_count, wrong_claim_count }

// Replaces some of one street's ranges with others.
pub data Edit { street: StreetId, removed: List<Range>, added: List<Range> }
  where removed.all(range => range.street == street) and added.all(range => range.street == street)

pub type Action = keep | remove | add

pub spec fn step_count(steps: [(Action, Range)], action: Action, range: Range) -> Int {
  steps.count(step => step.0 == action and step.1 == range)
}

// Returns the edit a row at a time. A range that it removes and adds back is kept.
pub fn Edit.steps(self) -> List<(Action, Range)> {
  // The steps name just the edit's rows, each as often as the edit does. So following them gives
  // the table that accepting the edit does.
  claim every range: Range {
    step_count(result, :keep, range) + step_count(result, :remove, range)
        == @removed.count_of(range)
      and step_count(result, :keep, range) + step_count(result, :add, range)
        == @added.count_of(range)
  }

  var steps = List<(Action, Range)>(), unmatched = copy @added
  for at, gone in @removed {
    invariant every range: Range {
      step_count(steps, :keep, range) + step_count(steps, :remove, range)
          == @removed[..at].count_of(range)
        and step_count(steps, :keep, range) + unmatched.count_of(range) == @added.count_of(range)
        and step_count(steps, :add, range) == 0
    }

    if unmatched.find(gone) is some(found) {
      steps.push((:keep, unmatched.remove(found)))
    } else {
      steps.push((:remove, gone))
    }
  }

  for at, new in unmatched {
    invariant every range: Range {
      step_count(steps, :keep, range) + step_count(steps, :remove, range)
          == @removed.count_of(range)
        and step_count(steps, :keep, range) + unmatched.count_of(range) == @added.count_of(range)
        and step_count(steps, :add, range) == unmatched[..at].count_of(range)
    }

    steps.push((:add, new))
  }

  steps
}

pub fn Edit.rows_to(self, action: Action) -> List<Range> {
  @steps().filter(step => step.0 == action).map(step => step.1)
}

// A call from this address goes to the county's center and no other, by one range or by several.
pub spec fn is_right(ranges: [Range], address: Address) -> Bool {
  claim_count(ranges, address) > 0 and wrong_claim_count(ranges, address) == 0
}

pub spec fn spares(proposal: Edit, address: Address) -> Bool {
  before = claim_count(proposal.removed, address)
  after = claim_count(proposal.added, address)
  wrong_claim_count(proposal.added, address) == 0 and after <= before and (after > 0 or before == 0)
}

fn count_claims(ranges: [Range], address: Address) -> Int {
  ranges.count(range => range.covers(address))
}

fn has_wrong_claim(ranges: [Range], address: Address) -> Bool {
  claim result == (wrong_claim_count(ranges, address) > 0)

  ranges.any(range => range.covers(address) and range.center != address.center)
}

pub fn routes_rightly(routes: RoutingTable, address: Address) -> Bool {
  claim result == is_right(routes.ranges, address)

  own = routes.on_street(address.street)
  count_claims(own, address) > 0 and not has_wrong_claim(own, address)
}

fn Edit.disturbs(self, address: Address) -> Bool {
  claim result == not spares(self, address)

  before = count_claims(@removed, address)
  after = count_claims(@added, address)
  has_wrong_claim(@added, address) or after > before or (after == 0 and before > 0)
}

// Returns true if every edit spares every address that's already right.
pub fn are_harmless(proposals: [Edit], routes: RoutingTable, addresses: [Address]) -> Bool {
  claim if result {
    every address in addresses {
      every proposal in proposals {
        if is_right(routes.ranges, address) { spares(proposal, address) }
      }
    }
  }

  by_street = proposals.group_by(proposal => proposal.street)
  for address in addresses {
    own = by_street.get(address.street) else continue
    if routes_rightly(routes, address) and own.any(proposal => proposal.disturbs(address)) {
      return false
    }
  }

  true
}

pub spec fn keep_every_number(proposals: [Edit]) -> Bool {
  every proposal in proposals { routing.loses_no_number(proposal.removed, proposal.added) }
}

pub spec fn removed_by(proposals: [Edit]) -> [Range] {
  proposals.flat_map(proposal => proposal.removed)
}

pub spec fn added_by(proposals: [Edit]) -> [Range] {
  proposals.flat_map(proposal => proposal.added)
}

// Every row that the edits remove is a row of the table, and none is removed twice.
pub spec fn fit(proposals: [Edit], ranges: [Range]) -> Bool {
  every range: Range {
    removed_by(proposals).count_of(range) <= ranges.count_of(range)
  }
}

fn count_copies(routes: RoutingTable, range: Range) -> Int {
  claim result == routes.ranges.count_of(range)

  routes.on_street(range.street).count(other => other == range)
}

pub fn can_all_be_applied(proposals: [Edit], routes: RoutingTable) -> Bool {
  claim result == fit(proposals, routes.ranges)

  removed = RoutingTable(proposals.flat_map(proposal => proposal.removed))
  removed.ranges.all(range => count_copies(removed, range) <= count_copies(routes, range))
}

// The edit at `position` removes every range that claims the address, and adds one for the county's
// center. No other edit claims it again.
pub spec fn fixes(proposals: [Edit], position: Int, ranges: [Range], address: Address) -> Bool {
  proposals.get(position) is some(proposal)
    and claim_count(proposal.removed, address) == claim_count(ranges, address)
    and routing.deserved_verdict(proposal.added, address) == :agreeing
    and claim_count(added_by(proposals), address) == 1
}

// `all_added` has the ranges that all of the edits add.
pub fn is_fix(
  proposals: [Edit],
  position: Int,
  routes: RoutingTable,
  all_added: RoutingTable,
  address: Address,
) -> Bool {
  proved require all_added.ranges == added_by(proposals)
  claim result == fixes(proposals, position, routes.ranges, address)

  proposal = proposals.get(position) else return false
  count_claims(proposal.removed, address) == count_claims(routes.on_street(address.street), address)
    and routing.judge(proposal.added, address) == :agreeing
    and count_claims(all_added.on_street(address.street), address) == 1
}
