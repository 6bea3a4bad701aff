// Reads the lists that `--csv` prints. Nothing here uses the program's own code.
import csv

// A row of `--csv addresses`.
pub data Finding {
  line: Int,
  address: Text,
  verdict: Text,
  county_says: Text,
  routed_to: Text,
  fix: Text,
}

// A row of `--csv edits`.
pub data Step {
  edit_number: Int,
  action: Text,
  line: Int?,
  street: Text,
  town: Text,
  low: Int,
  high: Int,
  side: Text,
  center: Text,
}

// All the steps that have one edit number.
pub type ListedEdit = List<Step>

pub fn number_in(cell: Str) -> Int {
  number = cell.to_int() else panic("\"{cell}\" isn't a number")
  expect "{number}" == cell
  number
}

pub fn read_findings(listing: Str) -> List<Finding> {
  csv.rows(listing, ',')[1..].map(cells => {
    [line, address, verdict, county_says, routed_to, fix] =
      cells else panic("an address has 6 cells")
    Finding { line: number_in(line), address, verdict, county_says, routed_to, fix }
  })
}

fn read_step(cells: [Text]) -> Step {
  [edit_number, action, line, street, town, low, high, side, center, _] =
    cells else panic("a step has 10 cells")
  Step {
    edit_number: number_in(edit_number),
    action,
    line: if line == "" { none } else { number_in(line) },
    street,
    town,
    low: number_in(low),
    high: number_in(high),
    side,
    center,
  }
}

pub fn read_steps(listing: Str) -> List<Step> {
  csv.rows(listing, ',')[1..].map(cells => read_step(cells))
}

pub fn by_edit(steps: [Step]) -> List<ListedEdit> {
  steps.group_by(step => step.edit_number).values()
}

// Returns the step as a row of a review, under an edit number of the reviewer's choosing.
pub fn Step.marked(self, edit_number: Int, answer: Str) -> Text {
  line = if @line is some(number) { "{number}" } else { "" }
  "{edit_number},{@action},{line},{@street},{@town},{@low},{@high},{@side},{@center},{answer}\n"
}
