// An edit's steps, as the report and the review show them.
import ./edits { Action, Edit }
import ./routing { Range, Side }

// All that a person sees of one step. An added row isn't in the table yet, so it has no line.
pub data Step {
  action: Action,
  line: Int?,
  street: Text,
  town: Text,
  low: Int,
  high: Int,
  side: Side,
  center: Text,
}

fn step_of(action: Action, range: Range) -> Step {
  Step {
    action,
    line: if action == :add { none } else { range.origin.line },
    street: range.origin.street,
    town: range.origin.town,
    low: range.low,
    high: range.high,
    side: range.side,
    center: range.center,
  }
}

pub fn steps_of(proposal: Edit) -> List<Step> {
  proposal.steps().map(((action, range)) => step_of(action, range))
}
