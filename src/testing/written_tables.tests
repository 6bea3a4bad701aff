// A random county's table as an untidy file, and a plain model of what applying edits should make
// of it. Nothing here uses the program's own code.
import random { Rng }
import ./counties { County, Row, center_of, row_in }
import ./draws { pick }
import ./listings { ListedEdit, Step }

pub const unused: List<Text> = ["esn", "note", "spare"]

const notes: List<Text> = [
  "", "=1+1", "gate, locked", "6\" pipe", "two\nlines", "two\r\nlines", " spaced ",
]

// `text` is just as it's written. A line with nothing in it has no row.
data Piece { text: Text, row: Row? = none, cells: Map<Text, Text> = Map(), line: Int = 0 }

pub type WrittenTable { county: County, columns: List<Text>, ending: Text, pieces: List<Piece> }

fn quoted(cell: Str, is_forced: Bool = false) -> Text {
  is_needed = cell.has(',') or cell.has('"') or cell.has('\n')
  if is_forced or is_needed { "\"{cell.replace("\"", "\"\"")}\"" } else { cell }
}

fn used_cells(row: Row) -> Map<Text, Text> {
  var cells = Map<Text, Text>()
  cells["street"] = row.street
  cells["town"] = row.town
  cells["low"] = "{row.low}"
  cells["high"] = "{row.high}"
  cells["side"] = row.side
  cells["center"] = row.center
  cells
}

pub fn WrittenTable.text(self) -> Text { @pieces.map(piece => piece.text).join("") }

pub fn WrittenTable.draw(edit rng: Rng, county: County) -> WrittenTable {
  var columns: List<Text> = unused + ["street", "town", "low", "high", "side", "center"]
  rng.shuffle(edit columns)
  ending = pick(edit rng, ["\n", "\r\n"])
  above = pick(edit rng, ["", "\u{feff}"]) + pick(edit rng, ["", "\n", "\r\n"])
  heading = Piece { text: above + columns.join(",") + ending }
  var written = WrittenTable { county, columns, ending, pieces: [heading] }
  for row in county.rows {
    written.add_gap(edit rng)
    var cells = used_cells(row)

    // No two centers have a code in common, and most of a center's rows have the same one.
    cells["esn"] = "{center_of(row.center)}-{pick(edit rng, ["1", "1", "1", "1", "2"])}"
    cells["note"] = pick(edit rng, notes)
    cells["spare"] = ""
    text = columns.map(column => quoted(cells[column], is_forced: rng.below(4) == 0)).join(",")
      + pick(edit rng, ["\n", "\r\n"])
    written.pieces.push(Piece { text, row, cells, line: written.text().count("\n") + 1 })
  }

  written.add_gap(edit rng)
  if rng.below(3) == 0 and edit written.pieces.last() is some(last) {
    last.text = copy last.text.trim_suffix("\n").trim_suffix("\r")
  }

  written
}

fn WrittenTable.add_gap(edit self, edit rng: Rng) {
  if rng.below(4) == 0 {
    @pieces.push(Piece { text: pick(edit rng, ["\n", "\r\n", ",,,, ,,,,\n"]) })
  }
}

fn WrittenTable.share_a_number(self, a: Row, b: Row) -> Bool {
  others = County { ..@county, rows: [b] }.calls()
  County { ..@county, rows: [a] }.calls().any((place, _) => others.has(place))
}

// `blanks` has a line and a heading for each cell that should be named.
pub data Expected { text: Text = "", blanks: List<(Int, Text)> = [] }

fn WrittenTable.add_rows(self, edit out: Expected, steps: [Step]) {
  removed = lines_removed_by(steps)
  rows = @pieces.filter(piece => piece.row is not none)
  for step in steps.filter(step => step.action == "add") {
    added = row_in(step)
    var cells = used_cells(added)
    if rows[0].cells["side"].size == 1 { cells["side"] = added.side[..1].upper_ascii() }

    own = rows.filter(piece => center_of(piece.cells["center"]) == center_of(added.center))
    near = own.filter(piece => {
      removed.has(piece.line) and piece.row is some(row) and @share_a_number(row, added)
    })

    if not out.text.ends_with("\n") { out.text.add(@ending) }
    for column in @columns.filter(column => unused.has(column)) {
      texts = Set.of((if near.is_empty() { own } else { near }).map(it => it.cells[column])).keys()
      cells[column] = if texts.size == 1 { texts[0] } else { "" }
      if texts.size != 1 and rows.any(piece => piece.cells[column] != "") {
        out.blanks.push((out.text.count("\n") + 1, column))
      }
    }

    out.text.add(@columns.map(column => quoted(cells[column])).join(",") + @ending)
  }
}

fn lines_removed_by(steps: [Step]) -> List<Int> {
  steps
    .filter(step => step.action == "remove")
    .map(step => step.line else panic("a row of the table has a line"))
}

pub fn WrittenTable.applying(self, accepted: [ListedEdit]) -> Expected {
  var out = Expected {}
  for piece in @pieces {
    if accepted.first_where(steps => lines_removed_by(steps).has(piece.line)) is some(steps) {
      if lines_removed_by(steps).min() == piece.line { @add_rows(edit out, steps) }
    } else {
      out.text.add(piece.text)
    }
  }

  for steps in accepted {
    if lines_removed_by(steps).is_empty() { @add_rows(edit out, steps) }
  }

  out
}
