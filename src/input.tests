fn mistakes_in(read: fn() fails sheet.Unreadable) -> List<Text> {
  read() catch e {
    return e.mistakes.map(mistake => "{mistake.line}: {mistake.message}")
  }

  []
}

fn range_mistakes(text: Str, ignored: [Text] = []) -> List<Text> {
  var names = Directory()
  mistakes_in(() => { _ = read_ranges(text, edit names, ignored) })
}

test "a house number has up to 18 digits, and then perhaps a letter or a half" {
  expect house_number(each("12", "012", "12A", "12 b", "12-C", "12 1/2", "12½")) == 12
  expect house_number(each("A", "-12", "+12", "12-14", "12 14", "12.5", "121/2", "1e5", "12-"))
    is none
  expect house_number("999999999999999999") == 999_999_999_999_999_999
  expect house_number(each("1000000000000000000", "99999999999999999999999")) is none
}

test "the two files share their streets and centers" {
  var names = Directory()
  (ranges, _) = read_ranges(
    "\u{feff}Center, Street ,TOWN,Side,Low,High\r\nNorth Fire,MILL RD,Ash,O, 101 ,399\r\n",
    edit names,
  )

  (addresses, layout) = read_addresses(
    "number,street,town,center,unit\n101A,Mill Road,ASH,north  fire,\n,,,,\n\n101,Mill Rd,Elm,B,2\n",
    edit names,
    ["unit"],
  )

  origin = Origin { line: 2, street: "MILL RD", town: "Ash", has_former_name: false }
  expect ranges
    == [Range { street: 0, side: :odd, low: 101, high: 399, center: "North Fire", origin }]
  expect addresses == [
    Address { street: 0, number: 101, center: "North Fire", line: 2, label: "101A Mill Road, ASH" },
    Address { street: 1, number: 101, center: "B", line: 5, label: "101 Mill Rd, Elm" },
  ]

  expect layout == Layout { has_towns: true }
}

test "every bad row is named" {
  text = """
    street,low,high,side,center
    Mill Rd,9,1,odd,A
    Mill Rd,1,9,odd,A
    Mill Rd,1,9A,odd,A
    Mill Rd,1,9,left,A
    Mill Rd,1,9,odd,
    ...,1,9,odd,A
    "Mill Rd,1,9,odd,A
    """

  expect range_mistakes(text) == [
    "2: low is 9, which is above high, 1",
    "4: high is \"9A\", but should be a number of up to 18 digits",
    "5: side is \"left\", but should be odd, even or both",
    "6: center is blank",
    "7: street is \"...\", but should be a name",
    "8: a quote isn't closed",
  ]
}

test "a stray quote can't swallow the rows after it" {
  header = "street,town,low,high,side,center,note\n"
  advice = "runs over several lines, so a quote may be out of place"
  expect range_mistakes(header + "\"Mill Rd,,1,9,odd,A,\nOak St\",,1,9,odd,A,")
    == ["2: street {advice}"]

  // These quotes were meant as ditto marks.
  expect range_mistakes(header + "Mill Rd,\",1,9,odd,A,\nOak St,\",1,9,odd,A,")
    == ["2: town {advice}"]
  expect range_mistakes(header + "Mill Rd,,1,9,odd,\",\nOak St,,1,9,odd,\",")
    == ["2: center {advice}"]

  // A note may have several lines, and the rows after it keep their numbers.
  expect range_mistakes(header + "Mill Rd,,1,9,odd,A,\"long\nnote\"\nOak St,,1,9,odd,,", ["note"])
    == ["4: center is blank"]
}

test "a row with too few cells or too many is refused" {
  expect range_mistakes("street,low,high,side,center\n{each("Oak St,1,9,o", "Oak St,1,9,o,A,B")}")
    == ["2: a row has a different number of cells than the header"]
}

test "a listed column of directions is refused once, whatever its heading" {
  heading = each("predir", "St_PosDir", "quadrant", "x", "")
  text = "street,low,high,side,center,{heading}\n"
    + ["", " ", "S.W.", "North"].map(cell => "Main St,1,9,odd,A,{cell}\n").join("")
  column = if heading == "" { "column 6" } else { heading.lower_ascii() }
  mistakes = range_mistakes(text, [column])
  expect mistakes.size == 1 and mistakes[0].starts_with("4: {column} is \"S.W.\", which may be")

  // With anything else in it, the column is only refused if it isn't listed.
  mixed = text + "Main St,1,9,odd,A,?\n"
  expect range_mistakes(mixed, [column]).is_empty() and range_mistakes(mixed).size == 1
}

const directions: List<Text> = [
  "N", "S", "E", "W", "NE", "NW", "SE", "SW", "North", "South", "East", "West", "Northeast",
  "Northwest", "Southeast", "Southwest", "NB", "SB", "EB", "WB", "Northbound", "Southbound",
  "Eastbound", "Westbound",
]

test "a direction that's a word of its own is refused, or makes another street" {
  direction = each(directions)
  word = each(direction, direction.lower_ascii(), "{direction}.")
  row = each(
    "11 {word},Main St,,A",
    "{word} 11,Main St,,A",
    "11,{word} Main St,,A",
    "11,Main St {word},,A",
    "11,Main St,{word},A",
  )

  var names = Directory()
  text = "number,street,other,center\n11,Main St,,A\n{row}"
  (addresses, _) = read_addresses(text, edit names, ["other"]) catch e {
    expect e.mistakes.map(mistake => mistake.line) == [3]
    return
  }

  expect addresses[0].street != addresses[1].street
}

test "a unit can be any letter, if no space comes before a direction's" {
  var names = Directory()
  number = each("11S", "11-S", "11 A", "11 1/2", "11 ½")
  expect read_addresses("number,street,center\n{number},Main St,A", edit names).0[0].number == 11
}

test "each column with a direction is named" {
  text = "pre,street,post,low,high,side,center\nN,Main St,W,1,9,odd,A"
  expect range_mistakes(text, ["pre", "post"]).size == 2
}

test "a side, a center, a town, a unit or a state may look like a direction" {
  text = "street,low,high,side,center,town,Unit,apt,apartment,suite,state,zip\n"
    + "Broadway,2,8,E,North,West,E,N,S,W,NE,68102"
  expect range_mistakes(text, ["unit", "apt", "apartment", "suite", "state", "zip"]).is_empty()
}

test "missing and repeated headings are refused" {
  expect range_mistakes("street,low,high,center\n") == ["1: no column is headed \"side\""]
  expect range_mistakes("street,low,high,side,center,Center\n").size == 1
  expect range_mistakes("").size == 5
  expect range_mistakes("\"street,low,high,side,center\n") == ["1: a quote isn't closed"]
}

test "any text in a cell is read or refused" (number: Text, street: Text) {
  var names = Directory()
  _ = mistakes_in(() => {
    _ = read_addresses("number,street,center\n{number},{street},A", edit names)
  })
}
