// What becomes of the table once a person has accepted some of the edits and rejected the rest.
// This module has only proofs.
import ./comparison { Comparison }
import ./edits { Edit, added_by, is_right, removed_by }
import ./routing { Address, Range, claim_count, deserved_verdict, wrong_claim_count }

// Any choice among the edits, in any order, and the table that it gives.
pub spec data Outcome { accepted: List<Edit>, rejected: List<Edit>, ranges: List<Range> }

// The outcome's rows are the table's, less those that the accepted edits remove, plus those that
// they add.
pub spec fn is_outcome(found: Comparison, outcome: Outcome) -> Bool {
  is_permutation(found.draft.edits, outcome.accepted + outcome.rejected)
    and is_permutation(
      outcome.ranges + removed_by(outcome.accepted),
      found.routes.ranges + added_by(outcome.accepted),
    )
}

// The rows that are left once each of `removed` has been struck out.
spec fn struck_out(ranges: [Range], removed: [Range]) -> [Range] {
  decreases removed.size

  last = removed.last() else return ranges
  rest = struck_out(ranges, removed[..removed.size - 1])
  if rest.find(last) is some(at) { rest.without(at) } else { rest }
}

// Every choice has an outcome, so the claims below leave none out.
pub proof fn every_choice_has_an_outcome(found: Comparison, accepted: [Edit], rejected: [Edit]) {
  require is_permutation(found.draft.edits, accepted + rejected)

  spec ranges = struck_out(found.routes.ranges, removed_by(accepted)) + added_by(accepted)
  claim is_outcome(found, Outcome { accepted, rejected, ranges })

  any_choice_fits(found, accepted, rejected)
  striking_out_subtracts(found.routes.ranges, removed_by(accepted))
}

pub proof fn a_right_address_stays_right(found: Comparison, outcome: Outcome, address: Address) {
  require is_outcome(found, outcome), found.addresses.has(address)
  require is_right(found.routes.ranges, address)

  claim any range in outcome.ranges { range.covers(address) }
  claim every range in outcome.ranges {
    if range.covers(address) { range.center == address.center }
  }

  claim if deserved_verdict(found.routes.ranges, address) == :agreeing {
    deserved_verdict(outcome.ranges, address) == :agreeing
  }

  claims_add_up(found, outcome, address)
  sparing_adds_up(outcome.accepted, address)
}

// `address` needn't be one of the county's, so this covers every number on every street.
pub proof fn no_number_loses_its_center(found: Comparison, outcome: Outcome, address: Address) {
  require is_outcome(found, outcome)

  claim if claim_count(found.routes.ranges, address) > 0 {
    claim_count(outcome.ranges, address) > 0
  }

  claims_add_up(found, outcome, address)
  keeping_adds_up(outcome.accepted, address)
}

pub spec fn is_current_for(range: Range, address: Address) -> Bool {
  range.covers(address) and not range.origin.has_former_name
}

// This too covers every number on every street.
pub proof fn no_number_loses_its_current_name(
  found: Comparison,
  outcome: Outcome,
  address: Address,
  row: Range,
) {
  require is_outcome(found, outcome), found.routes.ranges.has(row), is_current_for(row, address)

  claim any range in outcome.ranges { is_current_for(range, address) }

  // Either the row is still there, or the edit that removes it adds another.
  if outcome.accepted.first_where(proposal => proposal.removed.has(row)) is some(remover) {
    prove found.draft.edits.has(remover)
    prove routing.has_under_current_name(remover.removed, address.number)
    prove routing.has_under_current_name(remover.added, address.number)
    prove every range in remover.added { outcome.ranges.has(range) } by {
      an_added_row_is_there(found, outcome, remover, range)
    }
  } else {
    prove not removed_by(outcome.accepted).has(row)
    prove outcome.ranges.has(row)
  }
}

// Accepting the edit that the report names is enough, whatever becomes of the others.
pub proof fn the_named_edit_fixes_an_address(
  found: Comparison,
  outcome: Outcome,
  at: Int,
  position: Size,
) {
  require is_outcome(found, outcome), found.draft.remedies.get(at) == :fixed_by(position)
  require outcome.accepted.has(found.draft.edits[position])

  claim deserved_verdict(outcome.ranges, found.addresses[at]) == :agreeing

  spec address = found.addresses[at]
  spec fix = found.draft.edits[position]
  claims_add_up(found, outcome, address)
  claims_by_edit(outcome.accepted, address)
  claims_by_edit(found.draft.edits, address)
  permutation_sum(
    found.draft.edits,
    outcome.accepted + outcome.rejected,
    proposal => claim_count(proposal.added, address),
  )
  prove claim_count(removed_by(outcome.accepted), address) >= claim_count(fix.removed, address)
  prove claim_count(added_by(outcome.accepted), address) == 1
  prove claim_count(outcome.ranges, address) == 1
  agreeing_takes_one_right_claim(fix.added, address)
  agreeing_takes_one_right_claim(outcome.ranges, address)
  prove every range in fix.added { outcome.ranges.has(range) } by {
    an_added_row_is_there(found, outcome, fix, range)
  }
}

pub proof fn accepting_every_edit_mends_the_table(found: Comparison, outcome: Outcome, at: Size) {
  require is_outcome(found, outcome), outcome.rejected.is_empty(), at < found.addresses.size

  claim deserved_verdict(outcome.ranges, found.addresses[at]) == :agreeing
    or found.draft.remedies.get(at) is some(:disputed | :unknown_street)

  if found.draft.remedies.get(at) is some(:fixed_by(position)) {
    the_named_edit_fixes_an_address(found, outcome, at, position)
  }

  if found.verdicts[at] == :agreeing {
    a_right_address_stays_right(found, outcome, found.addresses[at])
  }
}

proof fn agreeing_takes_one_right_claim(ranges: [Range], address: Address) {
  claim (deserved_verdict(ranges, address) == :agreeing)
    == (claim_count(ranges, address) == 1
      and any range in ranges { range.covers(address) and range.center == address.center })
}

proof fn an_added_row_is_there(found: Comparison, outcome: Outcome, proposal: Edit, range: Range) {
  require is_outcome(found, outcome), outcome.accepted.has(proposal), proposal.added.has(range)

  claim outcome.ranges.has(range)

  any_choice_fits(found, outcome.accepted, outcome.rejected)
}

proof fn claims_by_edit(proposals: [Edit], address: Address) {
  claim claim_count(removed_by(proposals), address)
    == proposals.sum(proposal => claim_count(proposal.removed, address))
  claim claim_count(added_by(proposals), address)
    == proposals.sum(proposal => claim_count(proposal.added, address))
}

proof fn keeping_adds_up(proposals: [Edit], address: Address) {
  require edits.keep_every_number(proposals)

  claim if claim_count(removed_by(proposals), address) > 0 {
    claim_count(added_by(proposals), address) > 0
  }
}

proof fn sparing_adds_up(proposals: [Edit], address: Address) {
  require every proposal in proposals { edits.spares(proposal, address) }

  spec before = claim_count(removed_by(proposals), address)
  spec after = claim_count(added_by(proposals), address)
  claim wrong_claim_count(added_by(proposals), address) == 0
  claim after <= before and (after > 0 or before == 0)
}

// Counts the claims on an address in an outcome. The rows that are removed were really there.
proof fn claims_add_up(found: Comparison, outcome: Outcome, address: Address) {
  require is_outcome(found, outcome)

  spec before = found.routes.ranges
  spec removed = removed_by(outcome.accepted)
  spec added = added_by(outcome.accepted)
  claim claim_count(removed, address) <= claim_count(before, address)
  claim claim_count(outcome.ranges, address) + claim_count(removed, address)
    == claim_count(before, address) + claim_count(added, address)
  claim wrong_claim_count(outcome.ranges, address) + wrong_claim_count(removed, address)
    == wrong_claim_count(before, address) + wrong_claim_count(added, address)

  any_choice_fits(found, outcome.accepted, outcome.rejected)
  fewer_rows_claim_less(removed, before, address)
}

// Whichever edits are accepted, each finds the rows that it removes.
pub proof fn any_choice_fits(found: Comparison, accepted: [Edit], rejected: [Edit]) {
  require is_permutation(found.draft.edits, accepted + rejected)

  claim edits.fit(accepted, found.routes.ranges)

  prove every range: Range {
    removed_by(accepted).count_of(range) <= removed_by(found.draft.edits).count_of(range)
  } by {
    removals_add_up(accepted, range)
  }
}

proof fn removals_add_up(proposals: [Edit], range: Range) {
  claim removed_by(proposals).count_of(range)
    == proposals.sum(proposal => proposal.removed.count_of(range))
}

proof fn fewer_rows_claim_less(part: [Range], whole: [Range], address: Address) {
  require every range: Range { part.count_of(range) <= whole.count_of(range) }
  decreases part.size

  claim claim_count(part, address) <= claim_count(whole, address)

  if part.last() is some(last) {
    if whole.find(last) is some(at) {
      fewer_rows_claim_less(part[..part.size - 1], whole.without(at), address)
    }
  }
}

proof fn striking_out_subtracts(ranges: [Range], removed: [Range]) {
  require every range: Range { removed.count_of(range) <= ranges.count_of(range) }
  decreases removed.size

  claim every range: Range {
    struck_out(ranges, removed).count_of(range) + removed.count_of(range) == ranges.count_of(range)
  }

  if removed.last() is some(last) { striking_out_subtracts(ranges, removed[..removed.size - 1]) }
}
