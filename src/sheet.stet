// Reads a CSV file by its headings, and gathers every mistake in it, so that one run shows them
// all.
import csv
import unicode

pub data Mistake { line: Size, message: Text }

// The failure of a whole file.
pub data Unreadable { mistakes: List<Mistake> }

// The failure of one row.
pub data BadRow { message: Text }

// Any file may have a town column. Without one, every row's town is blank.
pub data Layout { has_towns: Bool, unused_columns: List<Text> }

pub type Row { reader: read csv.Reader }

pub fn Row.line(self) -> Size { @reader.line }

pub fn Row.town(self) -> Str { unicode.trim(@reader.get("town") else "") }

// Returns a cell that has to be filled in, from one of the columns that `each_row` was given.
pub fn Row.cell(self, column: Str) -> Str {
  text = unicode.trim(@reader.get(column) else panic("the headings were checked"))
  if text.is_empty() { fail BadRow { message: "{column} is blank" } }
  text
}

pub fn Row.bad_cell(self, column: Str, expected: Str) -> BadRow {
  BadRow { message: "{column} is \"{@reader.get(column) else ""}\", but should be {expected}" }
}

fn syntax_mistake(error: csv.ParseError) -> Mistake {
  Mistake { line: error.line, message: "{error.kind.message()}" }
}

fn open(text: Str, columns: [Str]) -> csv.Reader {
  var reader = csv.named_reader(text, ',') catch e {
    fail Unreadable { mistakes: [syntax_mistake(e)] }
  }

  reader.rename_columns(name => unicode.name_key(name)) catch e {
    fail Unreadable { mistakes: [syntax_mistake(e)] }
  }

  mistakes = columns
    .filter(column => not reader.names.has(column))
    .map(column => Mistake { line: reader.line, message: "no column is headed \"{column}\"" })
  if not mistakes.is_empty() { fail Unreadable { mistakes } }
  reader
}

pub fn each_row(text: Str, columns: [Str], handle: fn(Row) fails BadRow) -> Layout {
  var reader = open(text, columns), mistakes = List<Mistake>()
  loop {
    has_row = reader.next() catch e {
      mistakes.push(syntax_mistake(e))
      false
    }

    if not has_row { break }

    // Spreadsheets often end a file with rows of bare commas.
    if reader.row.all(cell => cell.is_blank()) { continue }
    handle(Row { reader }) catch e {
      mistakes.push(Mistake { line: reader.line, message: e.message })
    }
  }

  if not mistakes.is_empty() { fail Unreadable { mistakes } }

  Layout {
    has_towns: reader.names.has("town"),
    unused_columns: reader.names.filter(name => not (name is "" | "town" or columns.has(name))),
  }
}
