import ./directory { Directory }

fn are_joined(rows: Str, a: Str, b: Str, town: Str = "") -> Bool {
  var names = Directory(read("former,current,town\n{rows}").0)
  names.street_id(town, a) == names.street_id(town, b)
}

fn mistakes_in(rows: Str) -> List<Text> {
  _ = read("former,current,town\n{rows}") catch e {
    return e.mistakes.map(mistake => "{mistake.line}: {mistake.message}")
  }

  []
}

test "a former name is paired however it's abbreviated, through any number of renamings" {
  rows = "Mill Rd,River Road,\nPond Lane,Mill Road,\nPond Ln,Mill Rd,\nRiver Rd,River Road,"
  expect are_joined(rows, each("MILL ROAD", "Pond Ln"), "River Rd")
  expect not are_joined(rows, "Mill Lane", "River Rd")
}

test "an alias joins the directions that it names, and no others" {
  rows = "Main St,N Main St,"
  expect are_joined(rows, "Main Street", "North Main Street")
  expect not are_joined(rows, "S Main St", each("Main St", "N Main St"))
  expect not are_joined("Mill Rd,River Rd,", "N Mill Rd", each("River Rd", "N River Rd"))
}

test "a town's alias applies only there, and comes before one for every town" {
  rows = "Mill Rd,River Rd,Ash\nMill Rd,Pond Rd,"
  expect are_joined(rows, "Mill Rd", "River Rd", "ASH")
  expect not are_joined(rows, "Mill Rd", "Pond Rd", "Ash")
  expect not are_joined(rows, "Mill Rd", "River Rd", "Elm")
  expect are_joined(rows, "Mill Rd", "Pond Rd", "Elm")
}

test "a name that became two streets is refused" {
  expect mistakes_in("Main St,N Main St,\nMain Street,S Main St,")
    == ["3: line 2 gives Main Street another current name"]
}

test "a circle is refused, even if it only closes in one town" {
  expect mistakes_in("A Rd,B Rd,\nB Rd,A Rd,").size == 2
  expect mistakes_in("A Rd,B Rd,Ash\nB Rd,A Rd,") == ["2: the renamings go in a circle"]
  expect mistakes_in("A Rd,B Rd,Ash\nB Rd,A Rd,Elm").is_empty()
}

type Street = oak | elm | fir | yew
type Town = anywhere | ash | birch

test "aliases that are accepted give every name a current one" (
  rows: List<(Street, Street, Town)>,
) {
  var text = "former,current,town\n"
  for (former, current, town) in rows {
    text.add("{former.name},{current.name},{if town == :anywhere { "" } else { town.name }}\n")
  }

  (aliases, _) = read(text) catch _ { return }
  var names = Directory(aliases)
  for town in Town.all {
    for street in Street.all { expect names.street_id(town.name, street.name) is not none }
  }
}

type Renamings = List<(Street, Street, Town)> where it.size <= 6

// Returns none if the renamings never end.
fn latest_name(rows: Renamings, town: Town, street: Street) -> Street? {
  var name = street
  for _ in Street.all {
    own = rows.filter(row => row.0 == name and row.1 != name)
    row = own.first_where(it => it.2 == town)
      else own.first_where(it => it.2 == :anywhere)
      else return name
    name = row.1
  }

  none
}

test "aliases are refused, or join streets, just when a plain list of them says so" (
  rows: Renamings,
) {
  text = rows
    .map(((former, current, town)) => {
      "{former.name},{current.name},{if town == :anywhere { "" } else { town.name }}\n"
    })
    .join("")

  changes = rows.filter(row => row.0 != row.1)
  has_fork = changes.any(a => changes.any(b => a.0 == b.0 and a.2 == b.2 and a.1 != b.1))
  has_circle = Town.all.any(town => Street.all.any(name => latest_name(rows, town, name) is none))
  expect mistakes_in(text).is_empty() == not (has_fork or has_circle)
  if has_fork or has_circle { return }

  for town in Town.all {
    for a in Street.all {
      for b in Street.all {
        expect are_joined(text, a.name, b.name, town.name)
          == (latest_name(rows, town, a) == latest_name(rows, town, b))
      }
    }
  }
}
