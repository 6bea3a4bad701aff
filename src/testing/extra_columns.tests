// Random columns that the program has no use for, and a plain model of which of them should stop a
// run. Nothing here uses the program's own code.
import random { Rng }
import ./draws { pick }

const exempt: List<Text> = ["unit", "apt", "apartment", "suite", "state"]
const headings: List<Text> = ["city", "type", "pre dir", "", "town, or city"]
const directions: List<Text> = ["N", " sw ", "East"]
const blanks: List<Text> = ["", " ", "\u{a0}"]
const others: List<Text> = ["Ash", "Y", "0", "-"]

// `name` is how the user would list it.
pub data Column { name: Text, cells: List<Text> }

pub data Sheet { text: Text, extras: List<Column> }

pub fn respell(edit rng: Rng, name: Str) -> Text {
  pick(edit rng, [name, name.upper_ascii(), " {name} "])
}

// Puts up to three more columns among a file's own, each of which is a heading and its cells.
pub fn Sheet.draw(edit rng: Rng, own: [List<Text>]) -> Sheet {
  var columns = copy own, unused = headings + ["", pick(edit rng, exempt)]
  rng.shuffle(edit unused)
  for heading in unused[..rng.below(4)] {
    var column: List<Text> = [heading]
    for _ in 1..own[0].size {
      kind = [blanks, directions, others][rng.below(3)]
      column.push(pick(edit rng, kind))
    }

    columns.push(column)
  }

  rng.shuffle(edit columns)
  var extras = List<Column>()
  for at, edit column in columns {
    name = if column[0] == "" or column[0].has(',') { "column {at + 1}" } else { column[0] }
    if not own.has(column) { extras.push(Column { name, cells: column[1..] }) }
    column[0] = respell(edit rng, column[0])
  }

  lines = List.filled_by(own[0].size, line => columns.map(it => "\"{it[line]}\"").join(","))
  Sheet { text: lines.join("\n"), extras }
}

// Returns most of the sheets' extra columns, and perhaps a position that one of them doesn't have.
pub fn draw_list(edit rng: Rng, sheets: [Sheet]) -> List<Text> {
  names = sheets.flat_map(sheet => sheet.extras.map(column => column.name))
  (names + ["column {1 + rng.below(6)}", "parcel", ""]).filter(_ => rng.below(4) > 0)
}

pub fn Column.stops_a_run(self, listed: [Text]) -> Bool {
  filled = @cells.filter(cell => not blanks.has(cell))
  if filled.is_empty() { return false }
  not listed.has(@name) or (filled.all(cell => directions.has(cell)) and not exempt.has(@name))
}
