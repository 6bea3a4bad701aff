// Decides which of the names in the two files mean the same street, or the same center.
import unicode
import ./aliases { Aliases }
import ./routing { StreetId }
import ./street_names { StreetName }

// A town's name_key, and a street's current name in that town.
type StreetKey = (Text, StreetName)

fn key_of(aliases: Aliases, town: Str, street: Str) -> StreetKey? {
  (unicode.name_key(town), aliases.current_name(town, try StreetName.read(street)))
}

pub type Directory {
  pub readonly aliases: Aliases,
  streets: Map<StreetKey, StreetId> = Map(),
  // The answer for each town and street as written, since a county repeats them on row after row.
  spellings: Map<(Text, Text), StreetId> = Map(),
  centers: Map<Text, Text> = Map(),
}
  // No two streets have one id.
  claim every at, entry in @streets.entry_list() { entry.value == at }
  // A remembered answer is the one that would be worked out again.
  claim every spelling, id in @spellings {
    key_of(@aliases, spelling.0, spelling.1) is some(key) and @streets.get(key) == id
  }
  claim every method { keeps_ids(old self, self) }

// The directory has given out this id for a town and a street, as they were written.
pub spec fn Directory.gave(self, town: Str, street: Str, id: StreetId) -> Bool {
  @spellings.get((town, street)) == id
}

pub spec fn keeps_ids(before: Directory, after: Directory) -> Bool {
  identical(before.aliases, after.aliases) and every spelling: (Text, Text) {
    not before.spellings.has(spelling)
      or after.spellings.get(spelling) == before.spellings.get(spelling)
  }
}

pub fn Directory.new(take aliases: Aliases = Aliases()) -> Directory {
  claim identical(result.aliases, old aliases)

  Directory { aliases }
}

// Returns none if `street` has no words.
pub fn Directory.street_id(edit self, town: Str, street: Str) -> StreetId? {
  claim (result is none) == street_names.split_words(street).is_empty()
  claim if result is some(id) { @gave(town, street, id) }

  spelling: (Text, Text) = (town, street)
  if @spellings.get(spelling) is some(known) { return known }

  next_id = @streets.size
  id = @streets.get_or_insert(try key_of(@aliases, town, street), next_id)
  @spellings[spelling] = id
  id
}

// Two rows share a street exactly when they have the same town and the same current name. Unless an
// alias renames one of them, they then have the same directions in the same places.
pub proof fn only_an_alias_joins_directions(
  names: Directory,
  town_a: Str,
  a: Str,
  id_a: StreetId,
  town_b: Str,
  b: Str,
  id_b: StreetId,
) {
  require names.gave(town_a, a, id_a), names.gave(town_b, b, id_b)

  claim StreetName.read(a) is some(name_a)
    and StreetName.read(b) is some(name_b)
    and (id_a == id_b)
      == (unicode.name_key(town_a) == unicode.name_key(town_b)
        and names.aliases.current_name(town_a, name_a)
          == names.aliases.current_name(town_b, name_b))

  claim if id_a == id_b {
    (StreetName.read(a) is some(name_a) and names.aliases.renames(unicode.name_key(town_a), name_a))
      or (StreetName.read(b) is some(name_b)
        and names.aliases.renames(unicode.name_key(town_b), name_b))
      or street_names.have_same_directions(street_names.split_words(a), street_names.split_words(b))
  }
}

// Returns the first spelling that was seen of this center, so that centers can be compared by `==`.
pub fn Directory.center(edit self, name: Str) -> Text {
  @centers.get_or_insert(unicode.words(unicode.name_key(name)).join(" "), name)
}
