// Reads a CSV file by its headings, and gathers every mistake in it, so that one run shows them
// all.
import csv
import unicode
import ./street_names

pub data Mistake { line: Size, message: Text }

// The failure of a whole file.
pub data Unreadable { mistakes: List<Mistake> }

// The failure of one row.
pub data BadRow { message: Text }

// Any file may have a town column. Without one, every row's town is blank.
pub data Layout { has_towns: Bool }

// Stands in for csv.named_reader, which takes two headings of just a space as a repeated name.
type Reader { rows: csv.Reader, names: List<Text> }

fn Reader.next(edit self) -> Bool {
  has_row = @rows.next()
  if has_row and @rows.row.size != @names.size {
    fail csv.ParseError { line: @rows.line, kind: :wrong_cell_count }
  }

  has_row
}

fn Reader.line(self) -> Size { @rows.line }

fn Reader.cells(self) -> [Text] { @rows.row }

fn Reader.get(self, column: Str) -> Str? { @rows.row[try @names.find(column)] }

pub type Row { reader: read Reader }

pub fn Row.line(self) -> Size { @reader.line() }

pub fn Row.town(self) -> Str { unicode.trim(@reader.get("town") else "") }

// Returns the cell in one of the columns that `each_row` requires.
pub fn Row.cell_or_blank(self, column: Str) -> Str {
  unicode.trim(@reader.get(column) else panic("the headings were checked"))
}

// Returns a cell that has to be filled in.
pub fn Row.cell(self, column: Str) -> Str {
  text = @cell_or_blank(column)
  if text.is_empty() { fail BadRow { message: "{column} is blank" } }
  text
}

pub fn Row.bad_cell(self, column: Str, expected: Str) -> BadRow {
  BadRow { message: "{column} is \"{@reader.get(column) else ""}\", but should be {expected}" }
}

pub fn text_of(bytes: [u8]) -> Str {
  if bytes.utf8() is some(text) { return text }
  at = bytes.find_invalid_utf8() else panic("the bytes aren't UTF-8")
  line = bytes[..at].count(byte => byte == '\n') + 1
  fail Unreadable { mistakes: [Mistake { line, message: "it isn't UTF-8 text" }] }
}

fn syntax_mistake(error: csv.ParseError) -> Mistake {
  Mistake { line: error.line, message: "{error.kind.message()}" }
}

fn stray_quote(line: Size, place: Str) -> Mistake {
  message = "{place} runs over several lines, so a quote may be out of place"
  Mistake { line, message }
}

fn open(text: Str, columns: [Text]) -> Reader {
  var rows = csv.reader(text, ',')
  _ = rows.next() catch e { fail Unreadable { mistakes: [syntax_mistake(e)] } }
  if rows.row.any(name => name.has('\n')) {
    fail Unreadable { mistakes: [stray_quote(rows.line, "a heading")] }
  }

  names = rows.row.map(name => unicode.name_key(name))
  headings = names.filter(name => not name.is_empty())
  if Set.of(headings).size < headings.size {
    fail Unreadable {
      mistakes: [Mistake { line: rows.line, message: "two columns have the same name" }],
    }
  }

  mistakes = columns
    .filter(column => column != "town" and not names.has(column))
    .map(column => Mistake { line: rows.line, message: "no column is headed \"{column}\"" })
  if not mistakes.is_empty() { fail Unreadable { mistakes } }
  Reader { rows, names }
}

fn is_used(heading: Str, columns: [Text]) -> Bool { heading == "town" or columns.has(heading) }

// Returns the name that `--ignore` knows a column by. That list can't hold a blank or a comma.
fn column_name(reader: Reader, at: Int) -> Text {
  heading = reader.names[at]
  if heading.is_empty() or heading.has(',') { "column {at + 1}" } else { heading }
}

// A stray quote makes one cell of all the rows up to the next one, and they would go uncounted. If
// there's still a cell for each column, the cells have taken in a whole row's commas. With fewer
// than that, a line break in an unused cell is just part of a note.
fn find_stray_quote(reader: Reader, columns: [Text]) -> Mistake? {
  if not reader.cells().any(cell => cell.has('\n')) { return none }

  may_hide_row = reader.cells().sum(cell => cell.count(",")) >= reader.cells().size - 1
  for at, cell in reader.cells() {
    if cell.has('\n') and (may_hide_row or is_used(reader.names[at], columns)) {
      return stray_quote(reader.line(), column_name(reader, at))
    }
  }

  none
}

// Apartment E and the state NE say nothing about the street. Counties have so many headings for a
// street's direction that any other column might be one.
fn may_hold_street_direction(heading: Str) -> Bool {
  heading is not "unit" | "apt" | "apartment" | "suite" | "state"
}

type Contents = nothing | only_directions(line: Size, first: Text) | anything_else

data UnusedColumn { at: Int, name: Text, contents: Contents = :nothing }

fn UnusedColumn.note_row(edit self, reader: Reader) {
  cell = reader.cells()[@at]
  if @contents is :anything_else or cell.is_blank() { return }

  if not street_names.is_direction(cell) {
    @contents = :anything_else
  } else if @contents is :nothing {
    @contents = :only_directions(reader.line(), cell)
  }
}

fn UnusedColumn.stray_direction(self) -> Mistake? {
  :only_directions(line, first) = @contents else return none
  if not may_hold_street_direction(@name) { return none }

  message = "{@name} is \"{first}\", which may be the street's direction. "
    + "A column with nothing but directions can't be ignored. "
    + "Move the directions into the streets' names, or remove the column"
  Mistake { line, message }
}

fn find_unlisted(unused: [UnusedColumn], ignored: [Text], line: Size) -> Mistake? {
  unlisted = unused.filter(column => column.contents != :nothing and not ignored.has(column.name))
  if unlisted.is_empty() { return none }

  message =
    "these columns aren't used, and aren't empty: {unlisted.map(it => it.name).join(", ")}. "
      + "Head a column of towns \"town\", and move any part of a street's name into that name. "
      + "List the rest in --ignore, with commas between them"
  Mistake { line, message }
}

// The file has to have each of `columns`, except that a town column is always optional.
//
// A column that isn't used may be all that tells two streets apart, as a town or a street type
// does. So the file is refused unless each one is empty, or is named in `ignored` by its name_key.
pub fn each_row(
  text: Str,
  columns: [Text],
  ignored: [Text],
  handle: fn(Row) fails BadRow,
) -> Layout {
  var reader = open(text, columns), mistakes = List<Mistake>()
  heading_line = reader.line()
  var unused = List<UnusedColumn>()
  for at, heading in reader.names {
    if not is_used(heading, columns) {
      unused.push(UnusedColumn { at, name: column_name(reader, at) })
    }
  }

  loop {
    has_row = reader.next() catch e {
      mistakes.push(syntax_mistake(e))
      false
    }

    if not has_row { break }

    // Spreadsheets often end a file with rows of bare commas.
    if reader.cells().all(cell => cell.is_blank()) { continue }

    for edit column in unused { column.note_row(reader) }

    if find_stray_quote(reader, columns) is some(mistake) {
      mistakes.push(mistake)
      continue
    }

    handle(Row { reader }) catch e {
      mistakes.push(Mistake { line: reader.line(), message: e.message })
    }
  }

  if find_unlisted(unused, ignored, heading_line) is some(mistake) { mistakes.push(mistake) }
  mistakes.append(unused.filter_map(column => column.stray_direction()))
  if not mistakes.is_empty() {
    fail Unreadable { mistakes: mistakes.sorted_by(it => it.line) }
  }

  Layout { has_towns: reader.names.has("town") }
}
