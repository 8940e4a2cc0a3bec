// Postal addresses, and whether what someone typed could mean one.
import json { Json }
import unicode

// One line of an envelope.
pub type Line = Text
  where is_line(it), "must be one line of at most 100 characters, with a letter or a digit"

fn is_line(text: Str) -> Bool {
  chars = text.char_list()
  chars.size <= 100 and chars.any(is_word_char) and not chars.any(c => c.is_unsafe_to_print())
}

fn is_word_char(c: Char) -> Bool { unicode.is_letter(c) or unicode.is_digit(c) }

// `street` has the house number too, as in "12 Oak Street". `unit` is an apartment, such as "2B".
pub data Address { street: Line, unit: Line? = none, town: Line, postcode: Line }
pub Address is Json

fn Address.lines(self) -> List<Text> {
  var lines: List<Text> = [@street]
  if @unit is some(unit) {
    lines.push(if key(unit).words().has("apt") { unit } else { "Apt {unit}" })
  }

  lines + ["{@town} {@postcode}"]
}

pub fn Address.envelope(self, addressee: Line) -> List<Text> {
  claim result.size >= 3 and result[0] == addressee and result[1] == @street

  [addressee] + @lines()
}

// A whole address as a person types it. There's room for four lines of the longest kind.
pub type Typed = Text where it.char_count() <= 500, "must be at most 500 characters"

// Two words that share a short form can't be told apart, as with "Saint" and "Street".
table short_form(word: Str) -> Str? {
  "street" or "saint" => "st"
  "road"              => "rd"
  "avenue" or "av"    => "ave"
  "boulevard"         => "blvd"
  "drive"             => "dr"
  "lane"              => "ln"
  "court"             => "ct"
  "place"             => "pl"
  "square"            => "sq"
  "terrace"           => "ter"
  "highway"           => "hwy"
  "north"             => "n"
  "south"             => "s"
  "east"              => "e"
  "west"              => "w"
  "apartment" or "flat" or "unit" or "suite" or "ste" => "apt"
  else                => none
}

// Returns the form in which texts are compared. Case, accents and punctuation are dropped, digits
// are parted from letters, and common words are shortened. Every word is followed by a space, so
// that "12 " isn't the start of "123 ".
pub fn key(text: Str) -> Text {
  claim is_word_break(result, result.size)

  // Folding makes digits of characters such as "²" and "½", so numbers are parted before it too.
  folded = unicode.fold_full(unicode.nfkd(part_numbers(text)))
  var spaced = ""
  for c in part_numbers(folded).chars {
    if c is '\u{300}'..='\u{36f}' | '\'' | '’' { continue }
    if c == '#' {
      spaced.add(" apt ")
    } else if is_word_char(c) or unicode.category(c).label.starts_with("M") {
      spaced.push_char(c)  // In many scripts, a vowel is a mark.
    } else {
      spaced.push(' ')
    }
  }

  var words = ""
  for word in spaced.words() { words.add("{short_form(word) else word} ") }
  words
}

// Puts a space wherever a run of digits starts or ends.
fn part_numbers(text: Str) -> Text {
  var parted = "", was_digit = false
  for c in text.chars {
    is_digit = unicode.is_digit(c)
    if is_digit != was_digit { parted.push(' ') }
    was_digit = is_digit
    parted.push_char(c)
  }

  parted
}

// Whether this position in a key is at its start, or just after a word's space.
pub fn is_word_break(key_text: Str, at: Int) -> Bool {
  at == 0 or key_text.get(at - 1) == some(' ')
}

// This is empty if the dwelling is a whole house.
fn Address.unit_key(self) -> Text {
  claim is_word_break(result, result.size)
  claim if @unit is none { result == "" }

  without_apt(key(@unit else return ""))
}

fn without_apt(unit_key: Str) -> Text {
  var unit: Text = unit_key
  while unit.strip_prefix("apt ") is some(rest) and rest != "" { unit = rest }
  unit
}

// A typed text's punctuation is dropped, so no text can tell apartment "-1" from "1".
pub fn Address.has_minus_sign(self) -> Bool { unicode.words(@unit else "").any(is_negative) }

fn is_negative(word: Str) -> Bool {
  word.char_list() is ['-' | '−', next, ..] and unicode.is_digit(next)
}

// This is `unit_key` with its minus signs left in.
fn Address.signed_unit_key(self) -> Text {
  keys = unicode.words(@unit else "")
    .map(word => if is_negative(word) { "-{key(word)}" } else { key(word) })
  without_apt(keys.join(""))
}

// Two addresses have the same identity if they're only spelled differently.
pub fn Address.identity(self) -> Text {
  "{key(@street)}/{@signed_unit_key()}/{key(@town)}/{key(@postcode).replace(" ", "")}"
}

pub fn Address.is_same_as(self, other: Address) -> Bool { @identity() == other.identity() }

// `unmarked` means that the text has the apartment's name, but doesn't mark it as one, so it may be
// a postcode, or part of a town or a house number. `building` means that the text leaves it out.
pub type Fit = exact | unmarked | building

// Returns none if the text can't mean this address. The text has to have the street, and may have
// the apartment on either side of it, and then the town and the postcode in either order. A word
// that's left over rules the address out, since a guess could send a letter to the wrong door.
pub fn Address.fit(self, typed_key: Str) -> Fit? {
  // The search for dwellings relies on this.
  claim if result is not none {
    key(@street) returns _ and has_words(typed_key, key(@street))
  }

  // The street without an apartment always fits, and nothing else fits a house or a building.
  spec is_bare = is_spelled(typed_key, key(@street), place_endings(@town, @postcode))
  claim if is_bare { result is not none }
  claim if result is some(fit) and (fit is :building or @unit is none) { is_bare }

  (street, unit, endings) = (key(@street), @unit_key(), place_endings(@town, @postcode))

  // This comes first, since "Flat Rock" may be the town even where there's an apartment "Rock".
  if is_spelled(typed_key, street, endings) {
    return if unit == "" { :exact } else { :building }
  }

  if unit == "" { return none }

  // "Apt #2" says "apt" twice.
  for named in [unit, "apt {unit}", "apt apt {unit}", key(@unit else "")] {
    if is_spelled(typed_key, street + named, endings)
        or is_spelled(typed_key, named + street, endings) {
      return if named.words().has("apt") { :exact } else { :unmarked }
    }
  }

  none
}

// A text that leaves out the apartment could mean any dwelling in the building.
pub proof fn whole_building_fits(one: Address, neighbor: Address, typed_key: Str) {
  require one.street == neighbor.street,
    one.town == neighbor.town,
    one.postcode == neighbor.postcode
  claim if one.fit(typed_key) is some(fit) and (fit is :building or one.unit is none) {
    neighbor.fit(typed_key) is not none
  }
}

// Whether `part` is a run of whole words in a key.
pub spec fn has_words(key_text: Str, part: Str) -> Bool {
  any at in 0..=key_text.size {
    appears_at(key_text, part, at)
      and is_word_break(key_text, at)
      and is_word_break(key_text, at + part.size)
  }
}

fn place_endings(town: Str, postcode: Str) -> List<Text> {
  (town_key, code_key) = (key(town), key(postcode))
  ["", town_key, code_key, town_key + code_key, code_key + town_key]
}

// Spaces don't count in the ending, since people leave them out of postcodes.
fn is_spelled(typed_key: Str, start: Str, endings: [Text]) -> Bool {
  claim if result { typed_key.starts_with(start) }

  rest = typed_key.strip_prefix(start) else return false

  // This runs for each apartment, so it doesn't read a long text. At most half of a key is spaces.
  endings.any(
    ending => rest.size <= 2 * ending.size and ending.replace(" ", "") == rest.replace(" ", "")
  )
}
