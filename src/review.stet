// The review is the list of edits, for a person to mark. This writes it, reads it back, and finds
// the drafted edits that it accepts.
import csv
import ./edits { Action, Edit }
import ./input
import ./sheet { BadRow, Mistake, Row, Unreadable }
import ./steps { Step, steps_of }

// Those from street to center are the routing table's. The last is for the reviewer.
const columns: List<Text> = [
  "edit", "action", "line", "street", "town", "low", "high", "side", "center", "accept",
]

pub fn write(edit out: csv.Writer, drafted: [Edit]) {
  out.write_row(columns)
  for position, proposal in drafted {
    for step in steps_of(proposal) {
      out.write_row([
        "{position + 1}",
        step.action.name,
        if step.line is some(line) { "{line}" } else { "" },
        step.street,
        step.town,
        "{step.low}",
        "{step.high}",
        step.side.name,
        step.center,
        "",
      ])
    }
  }
}

// The key has every field, so the order that the steps came in makes no difference.
fn in_order(steps: [Step]) -> List<Step> {
  claim is_permutation(result, steps)

  steps.sorted_by(it => {
    names = (it.street[..], it.town[..], it.center[..])
    (Int(it.action), it.line else -1, it.low, it.high, Int(it.side), names)
  })
}

// All of the review's rows that have one edit number. `line` is the first one's.
pub data MarkedEdit { number: Int, line: Size, steps: List<Step> = [], answer: Answer = :blank }

pub type Answer = yes | no | blank

table answer_of(word: Str) -> Answer? {
  "yes" or "y" => :yes
  "no" or "n"  => :no
  ""           => :blank
  else         => none
}

fn read_step(row: Row) -> Step {
  action = Action.from_name(row.cell("action").lower_ascii())
    else fail row.bad_cell("action", "keep, remove or add")
  has_line = not row.cell_or_blank("line").is_empty()
  Step {
    action,
    line: if has_line { input.read_whole_number(row, "line") } else { none },
    street: csv.unescape_formula(row.cell("street")),
    town: csv.unescape_formula(row.town()),
    low: input.read_whole_number(row, "low"),
    high: input.read_whole_number(row, "high"),
    side: input.read_side(row),
    center: csv.unescape_formula(row.cell("center")),
  }
}

fn MarkedEdit.add_row(edit self, row: Row) {
  @steps.push(read_step(row))
  answer = answer_of(row.cell_or_blank("accept").lower_ascii())
    else fail row.bad_cell("accept", "yes, no or blank")
  if answer == :blank { return }
  if @answer != :blank and @answer != answer {
    fail BadRow { message: "edit {@number} has both yes and no" }
  }

  @answer = answer
}

// Returns the edits that are marked yes.
pub fn read_accepted(text: Str, ignored: [Text] = []) -> List<MarkedEdit> {
  var marked = Map<Int, MarkedEdit>()
  _ = sheet.each_row(text, columns, ignored, row => {
    number = input.read_whole_number(row, "edit")
    marked.get_or_insert(number, MarkedEdit { number, line: row.line() }).add_row(row)
  })

  marked.values().filter(it => it.answer == :yes)
}

// Returns the drafted edits that have the accepted ones' steps, in their drafted order. Names are
// compared as they're spelled, because an added row is printed with the draft's spelling.
pub fn find_drafted(accepted: [MarkedEdit], drafted: [Edit]) -> List<Edit> {
  // Nothing is applied that wasn't accepted, step for step, and nothing that was is left out.
  claim if succeeds {
    every proposal in result {
      drafted.has(proposal)
        and any marked in accepted { is_permutation(marked.steps, steps_of(proposal)) }
    }
  }

  claim if succeeds {
    every marked in accepted {
      any proposal in result { is_permutation(marked.steps, steps_of(proposal)) }
    }
  }

  known = Set.of(drafted.map(proposal => in_order(steps_of(proposal))))
  var numbers = Map<List<Step>, Int>(), mistakes = List<Mistake>()
  for at, marked in accepted {
    invariant every steps, _ in numbers {
      known.has(steps) and any other in accepted { in_order(other.steps) == steps }
    }

    invariant if mistakes.is_empty() {
      every other in accepted[..at] { numbers.has(in_order(other.steps)) }
    }

    steps = in_order(marked.steps)
    if not known.has(steps) {
      message = "edit {marked.number} isn't one that's drafted now. "
        + "Its rows or the other files have changed, or --stubs has. "
        + "--stubs has to be as it was when the edits were listed. If it is, list the edits again"
      mistakes.push(Mistake { line: marked.line, message })
    } else if numbers.get(steps) is some(earlier) {
      message = "edit {marked.number} is the same as edit {earlier}, and both are accepted"
      mistakes.push(Mistake { line: marked.line, message })
    } else {
      numbers[steps] = marked.number
    }
  }

  if not mistakes.is_empty() { fail Unreadable { mistakes } }
  chosen = drafted.filter(proposal => numbers.has(in_order(steps_of(proposal))))
  prove every marked in accepted {
    any proposal in chosen { in_order(marked.steps) == in_order(steps_of(proposal)) }
  } by {
    prove known.has(in_order(marked.steps))
    prove any proposal in drafted { in_order(marked.steps) == in_order(steps_of(proposal)) }
  }

  chosen
}
