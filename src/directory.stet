// Decides which of the names in the two files mean the same street, or the same center.
import unicode
import ./aliases { Aliases }
import ./routing { StreetId }
import ./street_names { StreetName }

pub type Directory {
  aliases: Aliases,
  streets: Map<(Text, StreetName), StreetId> = Map(),
  // The answer for each town and street as written, since a county repeats them on row after row.
  spellings: Map<(Text, Text), StreetId> = Map(),
  centers: Map<Text, Text> = Map(),
}

pub fn Directory.new(take aliases: Aliases = Aliases()) -> Directory { Directory { aliases } }

// Returns none if `street` has no words.
pub fn Directory.street_id(edit self, town: Str, street: Str) -> StreetId? {
  spelling: (Text, Text) = (town, street)
  if @spellings.get(spelling) is some(known) { return known }

  name = @aliases.current_name(town, try StreetName.read(street))
  next_id = @streets.size
  id = @streets.get_or_insert((unicode.name_key(town), name), next_id)
  @spellings[spelling] = id
  id
}

// Returns the first spelling that was seen of this center, so that centers can be compared by `==`.
pub fn Directory.center(edit self, name: Str) -> Text {
  @centers.get_or_insert(unicode.words(unicode.name_key(name)).join(" "), name)
}
