import random
import ./directory { Directory }

fn are_joined(rows: Str, a: Str, b: Str, town: Str = "") -> Bool {
  var names = Directory(read("former,current,town\n{rows}"))
  names.street_id(town, a) == names.street_id(town, b)
}

fn mistakes_in(rows: Str) -> List<Text> {
  _ = read("former,current,town\n{rows}") catch e {
    return e.mistakes.map(mistake => "{mistake.line}: {mistake.message}")
  }

  []
}

test "a former name is paired however it's abbreviated, and a street may have several" {
  rows = "Mill Rd,River Road,\nPond Lane,River Road,\nPond Ln,River Rd,\nRiver Rd,River Road,"
  expect are_joined(rows, each("MILL ROAD", "Pond Ln"), "River Rd")
  expect not are_joined(rows, "Mill Lane", "River Rd")
}

test "an alias joins the directions that it names, and no others" {
  rows = "Main St,N Main St,"
  expect are_joined(rows, "Main Street", "North Main Street")
  expect not are_joined(rows, "S Main St", each("Main St", "N Main St"))
  expect not are_joined("Mill Rd,River Rd,", "N Mill Rd", each("River Rd", "N River Rd"))
}

test "a town's alias applies only there, and comes before one for every town" {
  rows = "Mill Rd,River Rd,Ash\nMill Rd,Pond Rd,"
  expect are_joined(rows, "Mill Rd", "River Rd", "ASH")
  expect not are_joined(rows, "Mill Rd", "Pond Rd", "Ash")
  expect not are_joined(rows, "Mill Rd", "River Rd", "Elm")
  expect are_joined(rows, "Mill Rd", "Pond Rd", "Elm")
}

test "a name that became two streets is refused" {
  expect mistakes_in("Main St,N Main St,\nMain Street,S Main St,")
    == ["3: line 2 gives Main Street another current name"]
}

test "a circle is refused, even if it only closes in one town" {
  expect mistakes_in("A Rd,B Rd,\nB Rd,A Rd,").size == 2
  expect mistakes_in("A Rd,B Rd,Ash\nB Rd,A Rd,") == [chain_mistake(2, 3), chain_mistake(3, 2)]
  expect mistakes_in("A Rd,B Rd,Ash\nB Rd,A Rd,Elm").is_empty()
}

test "two aliases are only a chain in a town where both apply" {
  expect mistakes_in("A Rd,B Rd,\nB Rd,C Rd,Ash") == [chain_mistake(2, 3)]
  expect mistakes_in("A Rd,B Rd,\nB Rd,C Rd,Ash\nA Rd,C Rd,Ash").is_empty()
  expect mistakes_in("A Rd,B Rd,Ash\nB Rd,C Rd,Elm").is_empty()
}

test "a town's alias from a name to itself is no part of a chain, and can break one" {
  expect are_joined("A Rd,B Rd,\nB Rd,B Rd,Ash", "A Rd", "B Rd", "Ash")
  expect are_joined("A Rd,B Rd,Ash\nB Rd,C Rd,\nB Rd,B Rd,Ash", "A Rd", "B Rd", "Ash")
  expect not are_joined("A Rd,B Rd,\nB Rd,C Rd,Ash\nA Rd,A Rd,Ash", "A Rd", "C Rd", "Ash")
  expect are_joined("A Rd,A Rd,\nA Rd,B Rd,", "A Rd", "B Rd")
}

type Street = oak | elm | fir | yew
type Town = anywhere | ash | birch

test "aliases that are accepted give every name a current one" (
  rows: List<(Street, Street, Town)>,
) {
  var text = "former,current,town\n"
  for (former, current, town) in rows {
    text.add("{former.name},{current.name},{if town == :anywhere { "" } else { town.name }}\n")
  }

  aliases = read(text) catch _ { return }
  var names = Directory(aliases)
  for town in Town.all {
    for street in Street.all { expect names.street_id(town.name, street.name) is not none }
  }
}

type Alias = (Street, Street, Town)
type Renamings = List<Alias> where it.size <= 6

// An alias from a name to itself means nothing unless it has a town.
fn counts(row: Alias) -> Bool { row.0 != row.1 or row.2 != :anywhere }

// Returns the position of the row that renames a street in a town. Those that have no aliases of
// their own are like `anywhere`.
fn renamer(rows: [Alias], town: Town, street: Street) -> Int? {
  at = try (rows.find_where(row => counts(row) and row.0 == street and row.2 == town)
    else rows.find_where(row => counts(row) and row.0 == street and row.2 == :anywhere))
  if rows[at].1 == street { none } else { at }
}

fn todays_name(rows: [Alias], town: Town, street: Street) -> Street {
  rows[renamer(rows, town, street) else return street].1
}

// Returns the two lines of each chain.
fn chains_in(rows: [Alias]) -> List<(Int, Int)> {
  var chains = List<(Int, Int)>()
  for town in Town.all {
    for street in Street.all {
      first = renamer(rows, town, street) else continue
      second = renamer(rows, town, rows[first].1) else continue
      chains.push((first + 2, second + 2))
    }
  }

  chains
}

fn chain_mistake(first: Int, second: Int) -> Text {
  "{first}: its current name is the former name on line {second}. "
    + "Point each former name straight at today's name"
}

fn expect_same_as_plain_list(rows: [Alias]) {
  text = rows
    .map(((former, current, town)) => {
      "{former.name},{current.name},{if town == :anywhere { "" } else { town.name }}\n"
    })
    .join("")

  mistakes = mistakes_in(text)
  counted = rows.filter(row => counts(row))
  has_fork = counted.any(a => counted.any(b => a.0 == b.0 and a.2 == b.2 and a.1 != b.1))
  chains = chains_in(rows)
  expect mistakes.is_empty() == (not has_fork and chains.is_empty())
  if has_fork { return }

  // Each mistake is a chain, and each line that's in a chain is named.
  named = chains.filter(chain => mistakes.has(chain_mistake(chain.0, chain.1)))
  expect Set.of(named).size == mistakes.size
  expect Set.of(named.map(it => it.0) + named.map(it => it.1))
    == Set.of(chains.map(it => it.0) + chains.map(it => it.1))
  if not chains.is_empty() { return }

  var names = Directory(read("former,current,town\n{text}"))
  for town in Town.all {
    for a in Street.all {
      for b in Street.all {
        expect (names.street_id(town.name, a.name) == names.street_id(town.name, b.name))
          == (todays_name(rows, town, a) == todays_name(rows, town, b))
      }
    }
  }
}

test "aliases are refused, or join streets, just when a plain list of them says so" (
  rows: Renamings,
) {
  expect_same_as_plain_list(rows)
}

// A long list is nearly always refused, so these are short.
test "short lists of aliases are refused, or join streets, just when a plain list says so" (
  seed: u64,
) {
  var rng = random.new(seed)
  for _ in 0..30 {
    var rows = List<Alias>()
    for _ in 0..2 + rng.below(3) {
      rows.push((Street.all[rng.below(4)], Street.all[rng.below(4)], Town.all[rng.below(3)]))
    }

    expect_same_as_plain_list(rows)
  }
}
