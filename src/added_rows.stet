// Fills in the cells of a row that an edit adds, in the table's own columns and style.
import unicode
import ./input { RangeColumn }
import ./routing { Range }
import ./table_file { NewRow, TableFile }

// What an added row can copy from a column that the program has no use for, such as a center's own
// routing code.
type CopiedColumn {
  is_empty: Bool,
  // For each center, the text that all of its rows have, or none if they differ.
  by_center: Map<Text, Text?>,
}

type Column = used(RangeColumn) | unused(CopiedColumn)

// One of the rows has this center, and has this text in the column.
spec fn is_centers_own(
  file: TableFile,
  column: Int,
  rows: [Range],
  center: Str,
  text: Str,
) -> Bool {
  any row in rows {
    row.center == center and file.holds(row.origin.line, column, text)
  }
}

spec fn CopiedColumn.is_from(self, file: TableFile, column: Int, rows: [Range]) -> Bool {
  every center, cell in @by_center {
    if cell is some(text) { is_centers_own(file, column, rows, center, text) }
  }
}

pub type RowMaker {
  file: read TableFile,
  ranges: [Range],
  columns: List<Column>,
  has_letter_sides: Bool,
}
  claim every at, column in @columns {
    if column is :unused(unused) { unused.is_from(@file, at, @ranges) }
  }

// Returns none if the rows' cells differ, or there are no rows.
fn common_cell(file: TableFile, column: Int, rows: [Range]) -> Text? {
  claim if result is some(text) {
    not rows.is_empty() and file.holds(rows[0].origin.line, column, text)
  }

  first = file.cell((try rows.first()).origin.line, column)
  if rows.all(row => file.cell(row.origin.line, column) == first) { first } else { none }
}

fn CopiedColumn.new(
  file: TableFile,
  column: Int,
  ranges: [Range],
  centers: Map<Text, List<Range>>,
) -> CopiedColumn {
  proved require every center, rows in centers {
    every row in rows { row.center == center and ranges.has(row) }
  }

  claim result.is_from(file, column, ranges)

  var by_center = Map<Text, Text?>()
  for center, rows in centers { by_center[center] = common_cell(file, column, rows) }

  is_empty = ranges.all(row => file.cell(row.origin.line, column).is_blank())
  CopiedColumn { is_empty, by_center }
}

// `ranges` are the ones that were read from `file`.
pub fn RowMaker.new(file: TableFile, ranges: [Range]) -> RowMaker {
  centers = ranges.group_by(range => range.center)
  var columns = List<Column>(), has_letter_sides = false
  for at, heading in file.headings {
    invariant columns.size == at and every done, column in columns {
      if column is :unused(unused) { unused.is_from(file, done, ranges) }
    }

    column: Column = if RangeColumn.from_name(unicode.name_key(heading)) is some(used) {
      :used(used)
    } else {
      :unused(CopiedColumn(file, at, ranges, centers))
    }

    if column is :used(:side) and ranges.first() is some(first) {
      has_letter_sides = unicode.trim(file.cell(first.origin.line, at)).size == 1
    }

    columns.push(column)
  }

  RowMaker { file, ranges, columns, has_letter_sides }
}

fn RowMaker.copied_cell(
  self,
  at: Int,
  column: CopiedColumn,
  added: Range,
  removed: [Range],
) -> Text? {
  sources = removed.filter(row => row.center == added.center and row.overlaps(added))
  cell = if sources.is_empty() {
    column.by_center.get(added.center) else none
  } else {
    common_cell(@file, at, sources)
  }

  // There's nothing for a person to fill in a column that no row has filled.
  if cell is none and column.is_empty { "" } else { cell }
}

// `removed` has the rows that the same edit removes, and not those that it keeps.
pub fn RowMaker.row(self, added: Range, removed: [Range]) -> NewRow {
  // No cell of an unused column is copied from a row with another center.
  claim result.size == @columns.size and every at, cell in result {
    if @columns[at] is :unused(_) and cell is some(text) and not text.is_empty() {
      is_centers_own(@file, at, removed, added.center, text)
        or is_centers_own(@file, at, @ranges, added.center, text)
    }
  }

  side = added.side.name
  List.filled_by(@columns.size, at => match @columns[at] {
    :used(:street) => added.origin.street
    :used(:town) => added.origin.town
    :used(:low) => "{added.low}"
    :used(:high) => "{added.high}"
    :used(:side) => if @has_letter_sides { side[..1].upper_ascii() } else { side }
    :used(:center) => added.center
    :unused(column) => @copied_cell(at, column, added, removed)
  })
}
