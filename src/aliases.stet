// Former street names, and the names that replaced them.
//
// An alias points one way, and a name can only point to one other. If aliases simply grouped names,
// then a Main St that became both N Main St and S Main St would join those two streets.
import unicode
import ./sheet { BadRow, Layout, Row }
import ./street_names { StreetName }

pub const columns: List<Text> = ["former", "current"]

data Renaming { current: StreetName, line: Size }

// The keys are towns and former names. A blank town stands for every town.
pub type Aliases { renamings: Map<(Text, StreetName), Renaming> = Map() }

pub fn Aliases.new() -> Aliases {
  claim every town: Text {
    every name: StreetName { not result.renames(town, name) }
  }

  Aliases {}
}

pub fn Aliases.name_towns(self) -> Bool { @renamings.any((key, _) => not key.0.is_empty()) }

// Some alias has this former name, in this town or in every town.
pub spec fn Aliases.renames(self, town_key: Str, name: StreetName) -> Bool {
  @renamings.has((town_key, name)) or @renamings.has(("", name))
}

// One alias, in this town or in every town, has both of these names.
spec fn Aliases.pairs(self, town_key: Str, former: StreetName, current: StreetName) -> Bool {
  (@renamings.get((town_key, former)) is some(local) and local.current == current)
    or (@renamings.get(("", former)) is some(general) and general.current == current)
}

fn Aliases.renaming(self, town: Str, name: StreetName) -> Renaming? {
  if @renamings.get((town, copy name)) is some(local) { return local }
  try @renamings.get(("", copy name))
}

// Follows a name through each renaming in a town, given as its name_key. Returns none if they go
// round in a circle.
fn Aliases.follow(self, town: Str, name: StreetName) -> StreetName? {
  claim if not @renames(town, name) { result == name }
  claim if result is some(latest) { not @renames(town, latest) }

  var current = copy name, passed = Set<StreetName>()
  while @renaming(town, current) is some(renaming) {
    if not passed.add(current) { return none }
    current = renaming.current
  }

  current
}

pub fn Aliases.current_name(self, town: Str, name: StreetName) -> StreetName {
  claim if not @renames(unicode.name_key(town), name) { result == name }
  claim not @renames(unicode.name_key(town), result)

  // No name is reached by way of another, which may since have been given to a different street.
  claim result == name or @pairs(unicode.name_key(town), name, result)

  @follow(unicode.name_key(town), name) else panic("circles are refused when aliases are read")
}

fn read_name(row: Row, column: Str) -> StreetName {
  StreetName.read(row.cell(column)) else fail row.bad_cell(column, "a name")
}

fn Aliases.add(edit self, row: Row) {
  former = read_name(row, "former")
  current = read_name(row, "current")
  if former == current { return }

  key = (unicode.name_key(row.town()), former)
  earlier = @renamings.get_or_insert(key, Renaming { current, line: row.line() })
  if earlier.current != current {
    fail BadRow { message: "line {earlier.line} gives {row.cell("former")} another current name" }
  }
}

pub fn read(text: Str, ignored: [Text] = []) -> (Aliases, Layout) {
  var aliases = Aliases()
  layout = sheet.each_row(text, columns, ignored, row => aliases.add(row))

  var mistakes = List<sheet.Mistake>()
  for (town, former), renaming in aliases.renamings {
    if aliases.follow(town, former) is none {
      mistakes.push(sheet.Mistake { line: renaming.line, message: "the renamings go in a circle" })
    }
  }

  if not mistakes.is_empty() { fail sheet.Unreadable { mistakes } }
  (aliases, layout)
}
