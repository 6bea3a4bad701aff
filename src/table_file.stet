// The routing table as it was written, so that rows can be replaced and every other byte kept.
//
// csv.with_changes won't do: it ends a new row as the first line ends, even if that's a blank one
// above the headings, and it leaves off the last line ending if the old text did.
import csv
import unicode

// `start` and `end` are offsets in the text, and take in the row's line ending.
data WrittenRow { start: Size, end: Size, cells: List<Text> }

// Rows go by the line that they start on.
pub type TableFile {
  pub readonly headings: List<Text>,
  text: Text,
  rows: Map<Size, WrittenRow>,
  line_ending: csv.LineEnding,
}

// Takes the text of a table that has been read without a mistake.
pub fn TableFile.new(text: Str) -> TableFile {
  var line_starts: List<Size> = [0]
  for at, byte in text.bytes {
    if byte == '\n' { line_starts.push(at + 1) }
  }

  var reader = csv.reader(text, ','), rows = Map<Size, WrittenRow>()
  while (reader.next() catch _ { panic("the table has been read before") }) {
    last_line = reader.line + reader.row.sum(cell => cell.count("\n"))
    rows[reader.line] = WrittenRow {
      start: line_starts[reader.line - 1],
      end: line_starts.get(last_line) else text.size,
      cells: reader.row,
    }
  }

  heading = rows[rows.keys()[0]]
  line_ending: csv.LineEnding = if text[..heading.end].ends_with("\r\n") { :crlf } else { :lf }
  TableFile { headings: heading.cells, text, rows, line_ending }
}

pub spec fn TableFile.holds(self, line: Size, column: Int, text: Str) -> Bool {
  @rows.get(line) is some(row) and row.cells.get(column) == text
}

pub fn TableFile.cell(self, line: Size, column: Int) -> Str {
  claim @holds(line, column, result)

  @rows[line].cells[column]
}

fn TableFile.label(self, column: Int) -> Text {
  heading = unicode.trim(@headings[column])
  if heading.is_empty() { "column {column + 1}" } else { heading }
}

// A cell is none if it's left blank for a person to fill.
pub type NewRow = List<Text?>

pub data Blank { line: Int, heading: Text }

pub type Printout {
  pub readonly text: Text = "",
  pub readonly blanks: List<Blank> = [],
  line: Int = 1,
}

fn Printout.add(edit self, text: Str) {
  @text.add(text)
  @line += text.count("\n")
}

fn Printout.add_rows(edit self, rows: [NewRow], file: TableFile) {
  for row in rows {
    if not @text.ends_with("\n") { @add(file.line_ending.text()) }
    for column, cell in row {
      if cell is none {
        @blanks.push(Blank { line: @line, heading: file.label(column) })
      }
    }

    var written = ""
    csv.add_exact_row(edit written, row.map(cell => cell else ""), ',', file.line_ending)
    @add(written)
  }
}

// The keys of `replacements` are the lines of the rows to take out.
pub fn TableFile.rewrite(
  self,
  replacements: Map<Size, List<NewRow>>,
  at_end: [NewRow],
) -> Printout {
  var out = Printout {}, done: Size = 0
  for line in replacements.keys().sorted() {
    out.add(@text[done..@rows[line].start])
    out.add_rows(replacements[line], self)
    done = @rows[line].end
  }

  out.add(@text[done..])
  out.add_rows(at_end, self)
  out
}
