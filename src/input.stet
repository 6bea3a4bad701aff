// Reads the routing table and the county's list.
import ./directory { Directory, keeps_ids }
import ./routing { Address, HouseNumber, Origin, Range, Side, StreetId }
import ./sheet { BadRow, Layout, Row }
import ./street_names

// The columns that the routing table uses. Each one's name is its heading.
pub type RangeColumn = street | town | low | high | side | center

const range_columns: List<Text> = RangeColumn.all.map(column => "{column.name}")
const address_columns: List<Text> = ["number", "street", "center"]

table side_of(word: Str) -> Side? {
  "odd" or "o"  => :odd
  "even" or "e" => :even
  "both" or "b" => :both
  else          => none
}

fn whole_number(text: Str) -> HouseNumber? { HouseNumber.of(try text.parse_digits(10)) }

const digits = ascii_set("0123456789")

// Reads 12, 12A or 12 1/2 as 12, which is the number that a range routes it by.
fn house_number(text: Str) -> HouseNumber? {
  end = text.skip(0, digits)
  suffix = text[end..]
  mark = suffix.strip_prefix(" ") else suffix.strip_prefix("-") else suffix
  is_letter = mark.size == 1 and mark[0].is_letter()
  if suffix.is_empty() or is_letter or mark is "1/2" | "½" {
    whole_number(text[..end])
  } else {
    none
  }
}

// The S of "11 S" may be a unit, or the start of S Main St.
fn read_number(row: Row) -> HouseNumber {
  text = row.cell("number")
  if text.cut(' ').1 is some(suffix) and street_names.is_direction(suffix) {
    fail BadRow {
      message: "number is \"{text}\", which may end in the street's direction. "
        + "Move that into the street's name, or write a unit without the space",
    }
  }

  house_number(text) else fail row.bad_cell("number", "a house number such as 12, 12A or 12 1/2")
}

fn read_street(row: Row, edit directory: Directory) -> StreetId {
  directory.street_id(row.town(), row.cell("street")) else fail row.bad_cell("street", "a name")
}

pub fn read_whole_number(row: Row, column: Str) -> HouseNumber {
  whole_number(row.cell(column)) else fail row.bad_cell(column, "a number of up to 18 digits")
}

pub fn read_side(row: Row) -> Side {
  side_of(row.cell("side").lower_ascii()) else fail row.bad_cell("side", "odd, even or both")
}

pub spec fn knows_its_name(origin: Origin, directory: Directory) -> Bool {
  origin.has_former_name == directory.aliases.is_former_name(origin.town, origin.street)
}

fn read_range(row: Row, edit directory: Directory) -> Range {
  claim keeps_ids(old directory, directory)
  claim if succeeds {
    directory.gave(result.origin.town, result.origin.street, result.street)
  }

  claim if succeeds {
    result.origin.town == row.town() and result.origin.street == row.cell("street")
  }

  claim if succeeds { knows_its_name(result.origin, directory) }

  street = read_street(row, edit directory)
  low = read_whole_number(row, "low")
  high = read_whole_number(row, "high")
  if low > high {
    fail BadRow { message: "low is {low}, which is above high, {high}" }
  }

  side = read_side(row)
  center = directory.center(row.cell("center"))
  has_former_name = directory.aliases.is_former_name(row.town(), row.cell("street"))
  origin = Origin {
    line: row.line(),
    street: row.cell("street"),
    town: row.town(),
    has_former_name,
  }

  Range { street, side, low, high, center, origin }
}

fn read_address(row: Row, edit directory: Directory) -> Address {
  claim keeps_ids(old directory, directory)
  claim if succeeds {
    directory.gave(row.town(), row.cell("street"), result.street)
  }

  number = read_number(row)
  street = read_street(row, edit directory)
  center = directory.center(row.cell("center"))
  var label = "{row.cell("number")} {row.cell("street")}"
  if not row.town().is_empty() { label.add(", {row.town()}") }
  Address { street, number, center, line: row.line(), label }
}

pub fn read_ranges(
  text: Str,
  edit directory: Directory,
  ignored: [Text] = [],
) -> (List<Range>, Layout) {
  claim keeps_ids(old directory, directory)
  claim if succeeds {
    every range in result.0 {
      directory.gave(range.origin.town, range.origin.street, range.street)
        and knows_its_name(range.origin, directory)
    }
  }

  var ranges = List<Range>()
  layout = sheet.each_row(text, range_columns, ignored, row => {
    ranges.push(read_range(row, edit directory))
  })

  (ranges, layout)
}

pub fn read_addresses(
  text: Str,
  edit directory: Directory,
  ignored: [Text] = [],
) -> (List<Address>, Layout) {
  claim keeps_ids(old directory, directory)

  var addresses = List<Address>()
  layout = sheet.each_row(text, address_columns, ignored, row => {
    addresses.push(read_address(row, edit directory))
  })

  (addresses, layout)
}
