import ./testing/messages { not_drafted, review_heading }
import ./testing/samples { range }

fn split() -> Edit {
  Edit {
    street: 0,
    removed: [range(:odd, 1, 9, "A")],
    added: [range(:odd, 1, 5, "A"), range(:odd, 7, 9, "B")],
  }
}

fn addition() -> Edit {
  Edit { street: 0, removed: [], added: [range(:even, 2, 2, "=B")] }
}

// Returns the split's rows, with these cells under `accept`.
fn split_rows(number: Int, marks: [Str] = ["yes", "", ""]) -> List<Text> {
  [
    "{number},remove,2,Mill Rd,,1,9,odd,A,{marks[0]}",
    "{number},add,,Mill Rd,,1,5,odd,A,{marks[1]}",
    "{number},add,,Mill Rd,,7,9,odd,B,{marks[2]}",
  ]
}

fn chosen_by(rows: [Text]) -> List<Edit> {
  find_drafted(read_accepted(review_heading + rows.join("\n")), [split(), addition()])
}

fn mistakes_in(rows: [Text]) -> List<Text> {
  _ = chosen_by(rows) catch e { return e.mistakes.map(it => "{it.line}: {it.message}") }
  []
}

test "an edit is accepted if some row says yes, and refused if another says no" {
  words = ["", " ", "yes", " Y", "no", "N"]
  marks = [each(words), each(words), each(words)]
  has_yes = marks.any(mark => mark is "yes" | " Y")
  if has_yes and marks.any(mark => mark is "no" | "N") {
    mistakes = mistakes_in(split_rows(4, marks))
    expect mistakes.size > 0 and mistakes.all(it => it.ends_with(": edit 4 has both yes and no"))
  } else {
    expect chosen_by(split_rows(4, marks)) == if has_yes { [split()] } else { [] }
  }
}

test "an answer that isn't yes, no or blank is refused" {
  word = each("x", "ok", "yes?", "1", "true", "nope")
  expect mistakes_in(split_rows(1, [each("", "yes", "no"), word, ""]))
    == ["3: accept is \"{word}\", but should be yes, no or blank"]
}

test "rows may be in any order and under any number, and edits come out as drafted" {
  rows: List<Text> = [
    "07,ADD,,Mill Rd,,7,9,O,B,",
    "0,add,,Mill Rd,,2,2,even,{each("'=B", "=B")},YES",
    "7,remove,2, Mill Rd ,,001,9,Odd,A,",
    "7,add,,Mill Rd,,1,5,odd,A,y",
  ]

  expect chosen_by(each(rows, rows.reversed())) == [split(), addition()]
}

test "an accepted edit is refused if any cell of a step has changed" {
  changed = each(
    "keep,2,Mill Rd,,1,9,odd,A",
    "remove,3,Mill Rd,,1,9,odd,A",
    "remove,,Mill Rd,,1,9,odd,A",
    "remove,2,Mill Road,,1,9,odd,A",
    "remove,2,Mill Rd,Ash,1,9,odd,A",
    "remove,2,Mill Rd,,0,9,odd,A",
    "remove,2,Mill Rd,,1,10,odd,A",
    "remove,2,Mill Rd,,1,9,both,A",
    "remove,2,Mill Rd,,1,9,odd,a",
  )

  rest = split_rows(1)[1..]
  expect mistakes_in(["1,{changed},yes"] + rest) == ["2: {not_drafted(1)}"]
  expect chosen_by(["1,{changed},{each("no", "")}"] + rest).is_empty()
}

test "an accepted edit is refused if a step is missing, repeated or from another edit" {
  rows = split_rows(1)
  expect mistakes_in(each(rows[..2], rows + [rows[2]], rows + ["1,add,,Mill Rd,,2,2,even,=B,"]))
    == ["2: {not_drafted(1)}"]
}

test "each edit that doesn't match is named, and so is one that's accepted twice" {
  expect mistakes_in(split_rows(5)[..1] + split_rows(1) + split_rows(2) + split_rows(6)[..2]) == [
    "2: {not_drafted(5)}",
    "6: edit 2 is the same as edit 1, and both are accepted",
    "9: {not_drafted(6)}",
  ]

  expect chosen_by(split_rows(1) + split_rows(2, ["no", "", ""])) == [split()]
}

test "a row that can't be read is refused, even if its edit isn't accepted" {
  rows: List<Text> = [
    ",add,,Mill Rd,,2,2,even,B,no",
    "2,move,,Mill Rd,,2,2,even,B,no",
    "3,keep,x,Mill Rd,,2,2,even,B,",
  ]

  expect mistakes_in(rows) == [
    "2: edit is blank",
    "3: action is \"move\", but should be keep, remove or add",
    "4: line is \"x\", but should be a number of up to 18 digits",
  ]
}
