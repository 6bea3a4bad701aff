// Small random counties, written out as the files that a user would have, and a plain model of
// where their calls go. Nothing here uses the program's own code.
import random { Rng }
import ./draws { pick }
import ./listings { Step }
import ./messages

// Each entry has the ways to write one name.
const names: List<List<Text>> = [
  ["Mill Rd", "MILL ROAD", "mill  rd."],
  ["N Mill Rd", "North Mill Road", "N. MILL RD"],
  ["S Mill Rd", "South Mill Road"],
  ["Mill Rd N", "Mill Road North"],
  ["St Johns Ln", "Saint John's Lane"],
]

const towns: List<List<Text>> = [["Ash", "ASH"], ["Elm", "elm"]]
const centers: List<List<Text>> = [["North", "NORTH"], ["Bay Fire", "bay  fire"], ["Harbor"]]
const sides: List<List<Text>> = [["even", "E"], ["odd", "o", "O"], ["both", "Both", "B"]]

const last_number = 16

fn meaning(entries: [List<Text>], written: Str) -> Int {
  entries.find_where(entry => entry.has(written)) else panic("nobody wrote \"{written}\"")
}

fn any_of(edit rng: Rng, entries: [List<Text>]) -> Text {
  entry = rng.below(entries.size)
  pick(edit rng, entries[entry])
}

// These hold their cells as they're written. An alias's town may be blank.
pub data Row { street: Text, town: Text, low: Int, high: Int, side: Text, center: Text }
pub data Home { number: Int, unit: Text, street: Text, town: Text, center: Text }
pub data Alias { former: Text, current: Text, town: Text }

pub data County { rows: List<Row>, homes: List<Home>, aliases: List<Alias> }

// Returns the position of a name's current name in a town, which is given by its spellings.
fn renamed(aliases: [Alias], town: [Text], name: Int) -> Int {
  own = aliases.filter(it => names[name].has(it.former))
  alias = own.first_where(it => town.has(it.town))
    else own.first_where(it => it.town == "")
    else return name
  meaning(names, alias.current)
}

fn has_chain(aliases: [Alias]) -> Bool {
  for town in towns + [[""]] {
    for name in 0..names.size {
      current = renamed(aliases, town, name)
      if renamed(aliases, town, current) != current { return true }
    }
  }

  false
}

fn draw_aliases(edit rng: Rng) -> List<Alias> {
  var aliases = List<Alias>()
  for name in names {
    for town in ["", any_of(edit rng, towns)] {
      if rng.below(2) > 0 { continue }
      current = any_of(edit rng, names)
      alias = Alias { former: pick(edit rng, name), current, town }
      if not has_chain(aliases + [alias]) { aliases.push(alias) }
    }
  }

  rng.shuffle(edit aliases)
  aliases
}

pub fn County.draw(edit rng: Rng) -> County {
  var county = County { rows: [], homes: [], aliases: draw_aliases(edit rng) }
  for _ in 0..rng.below(16) {
    low = rng.below(last_number)
    county.rows.push(Row {
      street: any_of(edit rng, names),
      town: any_of(edit rng, towns),
      low,
      high: min(low + rng.below(12), last_number),
      side: any_of(edit rng, sides),
      center: any_of(edit rng, centers),
    })
  }

  for _ in 0..=rng.below(40) {
    county.homes.push(Home {
      number: rng.below(last_number + 1),
      unit: pick(edit rng, ["", "", "A", " 1/2"]),
      street: any_of(edit rng, names),
      town: any_of(edit rng, towns),
      center: any_of(edit rng, centers),
    })
  }

  county
}

pub fn County.ranges_file(self) -> Text {
  "street,town,low,high,side,center\n"
    + @rows.map(it => "{it.street},{it.town},{it.low},{it.high},{it.side},{it.center}\n").join("")
}

pub fn County.addresses_file(self) -> Text {
  "center,number,street,town\n"
    + @homes.map(it => "{it.center},{it.number}{it.unit},{it.street},{it.town}\n").join("")
}

pub fn County.aliases_file(self) -> Text {
  "former,current,town\n" + @aliases.map(it => "{it.former},{it.current},{it.town}\n").join("")
}

// A town and a current name, by their positions in the lists above.
pub type Street = (Int, Int)

pub fn County.street(self, town: Str, street: Str) -> Street {
  place = meaning(towns, town)
  (place, renamed(@aliases, towns[place], meaning(names, street)))
}

pub fn center_of(written: Str) -> Int { meaning(centers, written) }

// Returns what standard error should say of the centers that only the county has, in a file "a".
pub fn County.warnings(self) -> Text {
  var out = ""
  for at, home in @homes {
    spellings = centers[center_of(home.center)]
    if @rows.any(row => spellings.has(row.center)) { continue }
    if @homes[..at].any(earlier => spellings.has(earlier.center)) { continue }
    out += messages.new_center(at + 2, home.center, @homes.count(it => spellings.has(it.center)))
  }

  out
}

// The centers that a call from each house number would go to.
pub type Calls = Map<(Street, Int), List<Int>>

pub fn County.calls(self) -> Calls {
  var calls = Calls()
  for row in @rows {
    street = @street(row.town, row.street)
    side = meaning(sides, row.side)
    for number in row.low..=row.high {
      if side == 2 or side == number % 2 {
        calls.get_or_insert((street, number), []).push(center_of(row.center))
      }
    }
  }

  calls
}

// The calls that would find a row if they gave the street's current name, with no aliases to help.
pub fn County.calls_by_current_name(self) -> Calls {
  County { ..self, rows: @rows.filter(row => @has_current_name(row)) }.calls()
}

fn County.has_current_name(self, row: Row) -> Bool {
  @street(row.town, row.street).1 == meaning(names, row.street)
}

// Putting one of these rows in the other's place would change no call, with or without the aliases.
pub fn County.are_alike(self, a: Row, b: Row) -> Bool {
  County { ..self, rows: [a] }.calls() == County { ..self, rows: [b] }.calls()
    and @has_current_name(a) == @has_current_name(b)
}

pub fn County.centers_for(self, calls: Calls, home: Home) -> List<Int> {
  calls.get((@street(home.town, home.street), home.number)) else []
}

pub fn County.verdicts(self) -> List<Text> {
  calls = @calls()
  @homes.map(home => match @centers_for(calls, home) {
    [] => "uncovered"
    [center] => if center == center_of(home.center) { "agreeing" } else { "misrouted" }
    else => "claimed twice"
  })
}

// Returns the words that should explain why no edit can fix this home, if none can.
pub fn County.excuse(self, home: Home) -> Text? {
  street = @street(home.town, home.street)
  if not @rows.any(row => @street(row.town, row.street) == street) { return "no such street" }
  is_disputed = @homes.any(other => {
    other.number == home.number
      and center_of(other.center) != center_of(home.center)
      and @street(other.town, other.street) == street
  })

  if is_disputed { "more than one center" } else { none }
}

pub fn row_in(step: Step) -> Row {
  Step { street, town, low, high, side, center, .. } = step
  Row { street, town, low, high, side, center }
}

// Does what a person would with these rows of `--csv edits`.
pub fn County.following(self, steps: [Step]) -> County {
  var gone = Set<Int>(), added = List<Row>()
  for step in steps {
    row = row_in(step)
    if step.action == "add" {
      added.push(row)
      continue
    }

    at = (step.line else panic("a row of the table has a line")) - 2
    named = @rows[at]
    expect (row.street, row.town, center_of(row.center))
      == (named.street, named.town, center_of(named.center))
    expect meaning(sides, row.side) == meaning(sides, named.side)
    expect (row.low, row.high) == (named.low, named.high)
    if step.action != "keep" { expect step.action == "remove" and gone.add(at) }
  }

  var rows = List<Row>()
  for at, row in @rows {
    if not gone.has(at) { rows.push(row) }
  }

  County { ..self, rows: rows + added }
}
