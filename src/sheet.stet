// Reads a CSV file by its headings, and gathers every mistake in it, so that one run shows them
// all.
import csv
import unicode
import ./street_names

pub data Mistake { line: Size, message: Text }

// The failure of a whole file.
pub data Unreadable { mistakes: List<Mistake> }

// The failure of one row.
pub data BadRow { message: Text }

// Any file may have a town column. Without one, every row's town is blank.
pub data Layout { has_towns: Bool, unused_columns: List<Text> }

pub type Row { reader: read csv.Reader }

pub fn Row.line(self) -> Size { @reader.line }

pub fn Row.town(self) -> Str { unicode.trim(@reader.get("town") else "") }

// Returns a cell that has to be filled in, from one of the columns that `each_row` was given.
pub fn Row.cell(self, column: Str) -> Str {
  text = unicode.trim(@reader.get(column) else panic("the headings were checked"))
  if text.is_empty() { fail BadRow { message: "{column} is blank" } }
  text
}

pub fn Row.bad_cell(self, column: Str, expected: Str) -> BadRow {
  BadRow { message: "{column} is \"{@reader.get(column) else ""}\", but should be {expected}" }
}

pub fn text_of(bytes: [u8]) -> Str {
  if bytes.utf8() is some(text) { return text }
  at = bytes.find_invalid_utf8() else panic("the bytes aren't UTF-8")
  line = bytes[..at].count(byte => byte == '\n') + 1
  fail Unreadable { mistakes: [Mistake { line, message: "it isn't UTF-8 text" }] }
}

fn syntax_mistake(error: csv.ParseError) -> Mistake {
  Mistake { line: error.line, message: "{error.kind.message()}" }
}

fn stray_quote(reader: csv.Reader, place: Str) -> Mistake {
  message = "{place} runs over several lines, so a quote may be out of place"
  Mistake { line: reader.line, message }
}

fn open(text: Str, columns: [Str]) -> csv.Reader {
  var reader = csv.named_reader(text, ',') catch e {
    fail Unreadable { mistakes: [syntax_mistake(e)] }
  }

  if reader.names.any(name => name.has('\n')) {
    fail Unreadable { mistakes: [stray_quote(reader, "a heading")] }
  }

  reader.rename_columns(name => unicode.name_key(name)) catch e {
    fail Unreadable { mistakes: [syntax_mistake(e)] }
  }

  mistakes = columns
    .filter(column => not reader.names.has(column))
    .map(column => Mistake { line: reader.line, message: "no column is headed \"{column}\"" })
  if not mistakes.is_empty() { fail Unreadable { mistakes } }
  reader
}

fn is_used(heading: Str, columns: [Str]) -> Bool { heading == "town" or columns.has(heading) }

fn column_name(reader: csv.Reader, at: Int) -> Text {
  if reader.names[at].is_empty() { "column {at + 1}" } else { reader.names[at] }
}

// A stray quote makes one cell of all the rows up to the next one, and they would go uncounted. If
// there's still a cell for each column, the cells have taken in a whole row's commas. With fewer
// than that, a line break in an unused cell is just part of a note.
fn find_stray_quote(reader: csv.Reader, columns: [Str]) -> Mistake? {
  if not reader.row.any(cell => cell.has('\n')) { return none }

  may_hide_row = reader.row.sum(cell => cell.count(",")) >= reader.row.size - 1
  for at, cell in reader.row {
    if cell.has('\n') and (may_hide_row or is_used(reader.names[at], columns)) {
      return stray_quote(reader, column_name(reader, at))
    }
  }

  none
}

// Apartment E and the state NE say nothing about the street. Counties have so many headings for a
// street's direction that any other column might be one.
fn may_hold_street_direction(heading: Str) -> Bool {
  heading is not "unit" | "apt" | "apartment" | "suite" | "state"
}

fn stray_direction(reader: csv.Reader, at: Int) -> Mistake {
  column = column_name(reader, at)
  message = "{column} is \"{reader.row[at]}\", which may be the street's direction. "
    + "Move the directions into the streets' names, or remove the column"
  Mistake { line: reader.line, message }
}

// Refuses a file that has a direction in a column that isn't used, since reading the names without
// it would join N Main St to S Main St.
pub fn each_row(text: Str, columns: [Str], handle: fn(Row) fails BadRow) -> Layout {
  var reader = open(text, columns), mistakes = List<Mistake>()
  unused =
    List.filled_by(reader.names.size, at => at).filter(at => not is_used(reader.names[at], columns))
  var watched = unused.filter(at => may_hold_street_direction(reader.names[at]))

  // Spreadsheets often end each line with bare commas, which aren't worth naming as columns.
  var empty = unused.filter(at => reader.names[at].is_empty())

  loop {
    has_row = reader.next() catch e {
      mistakes.push(syntax_mistake(e))
      false
    }

    if not has_row { break }

    // Spreadsheets often end a file with rows of bare commas.
    if reader.row.all(cell => cell.is_blank()) { continue }

    if find_stray_quote(reader, columns) is some(mistake) {
      mistakes.push(mistake)
      continue
    }

    empty.retain(at => reader.row[at].is_blank())

    // The whole column has to be mended, so it's only named once.
    while watched.find_where(at => street_names.is_direction(reader.row[at])) is some(found) {
      mistakes.push(stray_direction(reader, watched.remove(found)))
    }

    handle(Row { reader }) catch e {
      mistakes.push(Mistake { line: reader.line, message: e.message })
    }
  }

  if not mistakes.is_empty() { fail Unreadable { mistakes } }

  Layout {
    has_towns: reader.names.has("town"),
    unused_columns: unused.filter(at => not empty.has(at)).map(at => column_name(reader, at)),
  }
}
