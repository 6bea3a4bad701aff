fn is_same(a: Str, b: Str) -> Bool { StreetName.read(a) == StreetName.read(b) }

test "abbreviations, case and punctuation don't matter" {
  expect is_same("Mill Road", each("MILL RD", " mill   rd. ", "Mill\u{a0}Rd"))
  expect is_same("North Main Street", each("N Main St", "N. Main St.", "N.Main St"))
  expect is_same("Oak Avenue Northeast", each("Oak Ave NE", "Oak Av, N.E."))
  expect is_same("Saint John's Street", each("St Johns St", "St. John’s Street"))
  expect is_same("Wilkes-Barre Turnpike", "Wilkes Barre Tpke")
  expect is_same("West Fifth Street", "W 5th St")
  expect is_same("North Court Street", "N Court St")
  expect is_same("N Broadway", "North Broadway")
  expect is_same("CAÑON RD", "Can\u{303}on Road")
}

test "a word processor's dashes and quotes, brackets, and initials that run on don't matter" {
  expect is_same("Wilkes-Barre Tpke", "Wilkes–Barre Tpke")
  expect is_same("O'Brien Rd", each("O‘Brien Rd", "O`Brien Rd", "O´Brien Rd", "OʼBrien Rd"))
  expect is_same("Kaʻahumanu Ave", "Kaahumanu Ave")
  expect is_same("Hwy 5", "Hwy #5")
  expect is_same("Main St N", "Main St (N)")
  expect is_same("NE Main St", "N.E.Main St")
  expect is_same("US 1", "U.S.1")
}

test "every punctuation mark is a space or nothing, and never hides or changes a direction" {
  for code in 0..0x20000 {
    mark = Char.of(u32(code)) else continue
    if not unicode.category(mark).label.starts_with("P") { continue }
    expect is_same("Mill{mark}Pond Rd", "Mill Pond Rd")
      or is_same("Mill{mark}Pond Rd", "Millpond Rd")
    expect is_same("{mark}N{mark} Main St{mark}", "North Main Street")
    expect not is_same("N{mark}Main St", "Main St")
      and not is_same("N{mark}Main St", "S{mark}Main St")
    expect StreetName.read("{mark}") is none
  }
}

test "the space after initials can be left out" {
  before = each("", "Old ", "St. ")
  initials = each("N.E.", "M.L.K.", "U.S.", "N.")
  after = each("Main St", "Blvd", "1")
  expect is_same("{before.replace(". ", ".")}{initials}{after}", "{before}{initials} {after}")
}

test "names that differ by a word or a number are different streets" {
  expect not is_same("Mill Road", each("Mill Lane", "Mill", "Old Mill Road", "Mills Road"))
  expect not is_same("Route 15", each("Route 1.5", "Route 1-5"))
}

test "a direction that's added, changed or moved makes another street" {
  spellings = [
    ["N", "North"],
    ["S", "South"],
    ["E", "East"],
    ["W", "West"],
    ["NE", "Northeast"],
    ["NW", "Northwest"],
    ["SE", "Southeast"],
    ["SW", "Southwest"],
  ]

  i = each(0..8)
  j = each(0..8)
  a = spellings[i][each(0, 1)]
  b = spellings[j][each(0, 1)]
  expect is_direction(a)
  expect is_same("{a} Main St", "{b} Main St") == (i == j)
  expect is_same("Main St {a}", "Main St {b}") == (i == j)
  expect not is_same("{a} Main St", "Main St {b}")
  expect not is_same("{a} Main St", "Main St")
  expect not is_same("Main St {a}", "Main St")
}

test "a lettered street isn't a direction" {
  expect not is_same("E St", "East St")
  expect not is_same("Avenue N", "Avenue North")
  expect not is_same("N West St", "North West St")
  expect not is_same("E St Ext", "East St Ext")
  expect not is_same("E St NW", "East St NW")
  expect is_same("E St NW", "E Street Northwest")
}

test "punctuation alone isn't a name" { expect StreetName.read(each("", " ", ". - ,'")) is none }

test "no word has two short forms, or hides a direction" {
  for entry in street_types + other_words {
    for word in entry.words() {
      expect shorten(word) == entry.cut(' ').0
      expect direction_of(word) is none
    }
  }
}

test "any text can be read" (text: Text) { _ = StreetName.read(text) }

test "a direction is known by itself, however it's written" {
  expect is_direction(each("S", " w ", "N.", "n.e.", "North West", "SOUTH-EAST", "(N)", "\u{a0}E"))
  expect not is_direction(each("", " ", "A", "No", "2N", "Northfield", "N Main St"))
}
