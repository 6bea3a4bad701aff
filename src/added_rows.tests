import ./directory { Directory }
import ./input
import ./testing/samples { range }

// `removed` has the lines of the rows that the edit removes.
fn row_for(text: Str, added: Range, removed: [Int] = []) -> NewRow {
  var names = Directory()
  (ranges, _) = input.read_ranges(text, edit names, ["esn"])
  file = TableFile(text)
  RowMaker(file, ranges).row(added, ranges.filter(row => removed.has(row.origin.line)))
}

test "a row has the table's columns, and writes its side as the first row does" {
  (first, expected) = each((" b ", "E"), ("O", "E"), ("Both", "even"))
  text = " Center,HIGH,low,town,side,street\n,,,,,\nA,9,1,Ash,{first},Oak St\nA,9,1,,odd,Elm St"
  expect row_for(text, range(:even, 2, 8, "B")).filter_map(cell => cell)
    == ["B", "8", "2", "", expected, "Mill Rd"]
}

const coded = """
  esn,street,low,high,side,center
  041,Mill Rd,1,99,odd,North
  042,Mill Rd,2,98,even,NORTH
  043,Mill Rd,99,199,odd,North
  051,Mill Rd,1,99,both,Harbor
  051,Pier Rd,1,99,both,harbor
  ,Pier Rd,100,199,both,Bay
  061,Dock St,1,9,both,Hill
  061 ,Dock St,10,19,both,Hill
  """

fn code_for(added: Range, removed: [Int] = []) -> Text? { row_for(coded, added, removed)[0] }

test "an unused cell comes from the removed rows with its center and one of its numbers" {
  expect code_for(range(:odd, 1, 97, "North"), [2, 3, 4, 5]) == "041"
  expect code_for(range(:even, 50, 300, "North"), [2, 3, 4, 5]) == "042"
  expect code_for(range(:odd, 99, 99, "North"), [4]) == "043"
}

test "an unused cell is left blank if the removed rows that it would come from differ" {
  expect code_for(range(:odd, 1, 99, "North"), [2, 4]) is none
  expect code_for(range(:both, 1, 2, "North"), [2, 3]) is none
}

test "with no removed row to copy, an unused cell is what all of the center's rows have" {
  expect code_for(range(:odd, 1, 9, "Harbor"), [2]) == "051"
  expect code_for(range(:odd, 1, 9, "Bay"), [2]) == ""
  expect code_for(range(:odd, 201, 209, "North"), [2]) is none
  expect code_for(range(:odd, 1, 9, each("Hill", "Sheriff")), [2]) is none
}

test "a column that's empty throughout leaves nothing to fill" {
  text = "esn,street,low,high,side,center\n,Oak St,1,9,odd,A\n ,Elm St,1,9,odd,A"
  expect row_for(text, range(:odd, 1, 9, each("A", "B")))[0] == ""
}
