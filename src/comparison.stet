// Everything that a run finds out, ready to be reported.
import ./draft { Draft }
import ./edits
import ./routing { Address, Range, RoutingTable, Verdict }

pub type Comparison {
  pub readonly routes: RoutingTable,
  pub readonly addresses: List<Address>,
  pub readonly verdicts: List<Verdict>,
  pub readonly draft: Draft,
}
  claim @verdicts.size == @addresses.size
  claim every at, address in @addresses {
    @verdicts[at] == routing.deserved_verdict(@routes.ranges, address)
  }
  // Every address that doesn't agree has an edit, or a true reason to be left for a person.
  claim every at, verdict in @verdicts { verdict == :agreeing or @draft.remedies.has(at) }
  claim draft.are_justified(@draft.remedies, @routes.ranges, @addresses, @verdicts)
  claim draft.keeps_promises(@draft, @routes.ranges, @addresses)
  claim edits.keep_every_number(@draft.edits)
  claim edits.fit(@draft.edits, @routes.ranges)
  claim every address in @addresses {
    every proposal in @draft.edits {
      if edits.is_right(@routes.ranges, address) { edits.spares(proposal, address) }
    }
  }

pub fn Comparison.new(
  take ranges: List<Range>,
  take addresses: List<Address>,
  stub_limit: Int = 0,
) -> Comparison {
  claim result.routes.ranges == old ranges and result.addresses == old addresses

  routes = RoutingTable(ranges)
  verdicts = routes.verdicts(addresses)
  drafted = Draft(routes, addresses, verdicts, stub_limit)
  Comparison { routes, addresses, verdicts, draft: drafted }
}
