// Former street names, and the names that replaced them.
//
// An alias points one way, and a name can only point to one other. If aliases simply grouped names,
// then a Main St that became both N Main St and S Main St would join those two streets.
//
// Nor is one renaming followed by another. A street that was renamed twice looks just like a name
// that was passed on to a different street, so such a chain is refused.
import unicode
import ./sheet { BadRow, Row }
import ./street_names { StreetName }

const columns: List<Text> = ["former", "current"]

data Renaming { town: Text, former: StreetName, current: StreetName, line: Size }

// The keys are towns and former names. A blank town stands for every town. A town's alias from a
// name to itself renames nothing, and is kept only to override the one for every town.
pub type Aliases { renamings: Map<(Text, StreetName), Renaming> = Map() }

pub fn Aliases.new() -> Aliases {
  claim every town: Text {
    every name: StreetName { not result.renames(town, name) }
  }

  Aliases {}
}

pub fn Aliases.name_towns(self) -> Bool { @renamings.any((key, _) => not key.0.is_empty()) }

// The alias that applies to this name in this town gives it another name.
pub spec fn Aliases.renames(self, town_key: Str, name: StreetName) -> Bool {
  (@renamings.get((town_key, name)) else @renamings.get(("", name))) is some(alias)
    and alias.current != name
}

// One alias, in this town or in every town, has both of these names.
spec fn Aliases.pairs(self, town_key: Str, former: StreetName, current: StreetName) -> Bool {
  (@renamings.get((town_key, former)) is some(local) and local.current == current)
    or (@renamings.get(("", former)) is some(general) and general.current == current)
}

fn Aliases.renaming(self, town: Str, name: StreetName) -> Renaming? {
  alias = try (@renamings.get((town, copy name)) else @renamings.get(("", copy name)))
  if alias.current == name { none } else { alias }
}

pub fn Aliases.current_name(self, town: Str, name: StreetName) -> StreetName {
  claim (result != name) == @renames(unicode.name_key(town), name)
  claim not @renames(unicode.name_key(town), result)

  // No name is reached by way of another, which may since have been given to a different street.
  claim result == name or @pairs(unicode.name_key(town), name, result)

  town_key = unicode.name_key(town)
  renaming = @renaming(town_key, name) else return name
  if @renaming(town_key, renaming.current) is not none {
    panic("chains are refused when aliases are read")
  }

  renaming.current
}

pub fn Aliases.is_former_name(self, town: Str, street: Str) -> Bool {
  claim result == (StreetName.read(street) is some(name) and @renames(unicode.name_key(town), name))

  StreetName.read(street) is some(name) and @renaming(unicode.name_key(town), name) is not none
}

fn read_name(row: Row, column: Str) -> StreetName {
  StreetName.read(row.cell(column)) else fail row.bad_cell(column, "a name")
}

fn Aliases.add(edit self, row: Row) {
  former = read_name(row, "former")
  current = read_name(row, "current")
  town = unicode.name_key(row.town())
  if former == current and town.is_empty() { return }

  earlier =
    @renamings.get_or_insert((town, former), Renaming { town, former, current, line: row.line() })
  if earlier.current != current {
    fail BadRow { message: "line {earlier.line} gives {row.cell("former")} another current name" }
  }
}

// Returns pairs of lines whose aliases apply in one town, where the first's current name is the
// second's former name. Every line that's in a chain is in some pair, but there may be more chains.
fn Aliases.chains(self) -> List<(Size, Size)> {
  all = @renamings.values().filter(it => it.former != it.current)
  general_by_current = all.filter(it => it.town.is_empty()).group_by(it => it.current)
  local_by_former = all.filter(it => not it.town.is_empty()).group_by(it => it.former)

  var chains = Set<(Size, Size)>()
  for alias in all {
    if @renaming(alias.town, alias.current) is some(next) { chains.add((alias.line, next.line)) }

    // An alias for every town also leads on to a town's own, unless that town overrides it.
    if alias.town.is_empty() {
      later = local_by_former.get(alias.current) else continue
      next = later.first_where(it => not @renamings.has((it.town, alias.former))) else continue
      chains.add((alias.line, next.line))
    } else {
      earlier = general_by_current.get(alias.former) else continue
      first = earlier.first_where(it => not @renamings.has((alias.town, it.former))) else continue
      chains.add((first.line, alias.line))
    }
  }

  chains.keys().sorted()
}

pub fn read(text: Str, ignored: [Text] = []) -> Aliases {
  var aliases = Aliases()
  _ = sheet.each_row(text, columns, ignored, row => aliases.add(row))

  mistakes = aliases.chains().map(((line, next_line)) => sheet.Mistake {
    line,
    message: "its current name is the former name on line {next_line}. "
      + "Point each former name straight at today's name",
  })

  if not mistakes.is_empty() { fail sheet.Unreadable { mistakes } }
  aliases
}
