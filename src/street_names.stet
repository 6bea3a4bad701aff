// Reduces a street's name to a form that's the same however it was abbreviated.
import unicode

pub type Direction = north | south | east | west | northeast | northwest | southeast | southwest

pub table direction_of(word: Str) -> Direction? {
  "n" or "north"      => :north
  "s" or "south"      => :south
  "e" or "east"       => :east
  "w" or "west"       => :west
  "ne" or "northeast" => :northeast
  "nw" or "northwest" => :northwest
  "se" or "southeast" => :southeast
  "sw" or "southwest" => :southwest
  else                => none
}

// Returns true if the whole text is one direction, as "S", "n.e.", "North West" and "NB" are.
pub fn is_direction(text: Str) -> Bool {
  var word = ""
  for c in text.chars {
    if c is not 'a'..='z' | 'A'..='Z' | '0'..='9' { continue }

    // Every unused cell comes here, and most can be ruled out before any text is built.
    if word.is_empty() and c.lower_ascii() is not 'n' | 's' | 'e' | 'w' { return false }
    word.push_char(c.lower_ascii())
  }

  direction_of(word) is not none
    or word is "nb" | "sb" | "eb" | "wb" | "northbound" | "southbound" | "eastbound" | "westbound"
}

// In these lists, the first word of an entry stands for the rest. It's the short form, so that
// nothing has to guess whether "St" means Street or Saint.
const street_types: List<Text> = [
  "aly alley", "ave avenue av", "blvd boulevard", "byp bypass", "cir circle", "cres crescent",
  "cswy causeway", "ct court", "cv cove", "dr drive", "expy expressway", "fwy freeway",
  "hwy highway", "ln lane", "loop", "pkwy parkway pky", "pl place", "plz plaza", "rd road",
  "rte route rt", "sq square", "st street str", "ter terrace terr", "tpke turnpike", "trl trail",
  "way wy", "xing crossing",
]

const other_words: List<Text> = [
  "brg bridge", "co county", "crk creek", "ctr center centre", "dr doctor", "ext extension",
  "ft fort", "hbr harbor", "hl hill", "holw hollow", "hts heights", "jct junction", "jr junior",
  "lk lake", "lndg landing", "mdw meadow", "mt mount", "mtn mountain", "pt point", "rdg ridge",
  "spg spring", "spgs springs", "st saint", "sta station", "vly valley",
  "1st first", "2nd second", "3rd third", "4th fourth", "5th fifth", "6th sixth", "7th seventh",
  "8th eighth", "9th ninth", "10th tenth", "11th eleventh", "12th twelfth", "13th thirteenth",
  "14th fourteenth", "15th fifteenth", "16th sixteenth", "17th seventeenth", "18th eighteenth",
  "19th nineteenth", "20th twentieth",
]

const short_types = short_forms(street_types)
const short_others = short_forms(other_words)

fn short_forms(entries: [Text]) -> Map<Text, Text> {
  var forms = Map<Text, Text>()
  for entry in entries {
    (short, _) = entry.cut(' ')
    for word in entry.words() { forms[word] = short }
  }

  forms
}

fn shorten(word: Str) -> Text { short_types.get(word) else short_others.get(word) else word }

// A direction word has no text, unless it's a letter that may be the street's own name.
pub data Word { direction: Direction?, text: Text }

pub data StreetName { words: List<Word> }

pub spec fn has_directions_of(name: StreetName, words: [Text]) -> Bool {
  name.words.size == words.size
    and every at, word in words { name.words[at].direction == direction_of(word) }
}

pub spec fn have_same_directions(a: [Text], b: [Text]) -> Bool {
  a.size == b.size and every at in 0..a.size { direction_of(a[at]) == direction_of(b[at]) }
}

// Returns none if the text has no words.
pub fn StreetName.read(text: Str) -> StreetName? {
  claim (result is none) == split_words(text).is_empty()
  claim if result is some(name) { has_directions_of(name, split_words(text)) }

  words = split_words(text)
  if words.is_empty() { none } else { name_of(words) }
}

fn is_apostrophe(c: Char) -> Bool { c is '\'' | '’' | '‘' | '`' | '´' | 'ʼ' | 'ʻ' }

fn is_punctuation(c: Char) -> Bool { unicode.category(c).label.starts_with("P") }

fn is_initial(part: Str) -> Bool { part.size == 1 and part[0].is_letter() }

// Drops case and punctuation. Initials stay together, so that "N.E." is "ne".
pub fn split_words(text: Str) -> List<Text> {
  key = unicode.name_key(text)
  plain = unicode.split_where(key, is_apostrophe).join("")
  var words = List<Text>()
  for chunk in unicode.split_where(plain, c => c.is_space() or (is_punctuation(c) and c != '.')) {
    parts = chunk.split('.').filter(part => not part.is_empty())
    for run in parts.chunks_by(part => is_initial(part)) {
      if is_initial(run[0]) {
        words.push(run.join(""))
      } else {
        for part in run { words.push(part) }
      }
    }
  }

  words
}

// In "E St" or "Avenue N", the letter is all the name there is, so it isn't short for anything.
fn may_be_lettered(words: [Text]) -> Bool {
  rest = words.filter(word => direction_of(word) is none and shorten(word) != "ext")
  rest.size <= 1 and rest.all(word => short_types.has(word))
}

fn read_word(word: Str, keep_letter: Bool) -> Word {
  claim result.direction == direction_of(word)

  direction = direction_of(word) else return Word { direction: none, text: shorten(word) }
  Word { direction, text: if keep_letter and word.size == 1 { word } else { "" } }
}

fn name_of(words: [Text]) -> StreetName {
  claim result.words.size == words.size
  claim every at, word in words { result.words[at].direction == direction_of(word) }

  keep_letter = may_be_lettered(words)
  StreetName { words: words.map(word => read_word(word, keep_letter)) }
}
