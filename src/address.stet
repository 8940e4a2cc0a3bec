// Postal addresses, and whether what someone typed could mean one.
import json { Json }
import unicode
import ./spelling { Word, is_same, joined, key, letters, without_apt, words }

// One line of an envelope.
pub type Line = Text
  where is_line(it), "must be one line of at most 100 characters, with a letter or a digit"

fn is_line(text: Str) -> Bool {
  chars = text.char_list()
  chars.size <= 100 and chars.any(is_word_char) and not chars.any(c => c.is_unsafe_to_print())
}

pub fn is_word_char(c: Char) -> Bool { unicode.is_letter(c) or unicode.is_digit(c) }

// `street` has the house number too, as in "12 Oak Street". `unit` is an apartment, such as "2B".
pub data Address { street: Line, unit: Line? = none, town: Line, postcode: Line }
pub Address is Json

fn Address.lines(self) -> List<Text> {
  var lines: List<Text> = [@street]
  if @unit is some(unit) {
    lines.push(if says_apartment(unit) { unit } else { "Apt {unit}" })
  }

  lines + ["{@town} {@postcode}"]
}

const apartment_words: List<Text> = ["apartment", "apt", "flat", "unit", "suite", "ste"]

// Whether the line has a "#" or a word for "apartment", in any case and with any accents. This
// shares nothing with how addresses are matched, which may become looser. If an envelope changed
// with it, the letters that are already printed couldn't be mailed.
fn says_apartment(unit: Str) -> Bool {
  var spaced = ""
  for c in unicode.fold_full(unicode.nfkd(unit)).chars {
    if c == '#' { return true }
    if c is '\u{300}'..='\u{36f}' | '\'' | '’' { continue }
    is_in_word = unicode.is_letter(c) or unicode.category(c).label.starts_with("M")
    spaced.push_char(if is_in_word { c } else { ' ' })
  }

  spaced.words().any(word => apartment_words.has(word))
}

pub fn Address.envelope(self, addressee: Line) -> List<Text> {
  claim result.size >= 3 and result[0] == addressee and result[1] == @street

  [addressee] + @lines()
}

// A whole address as a person types it. There's room for four lines of the longest kind.
pub type Typed = Text where it.char_count() <= 500, "must be at most 500 characters"

// ## Which addresses are the same

// A typed text's punctuation is dropped, so no text can tell apartment "-1" from "1".
pub fn Address.has_minus_sign(self) -> Bool { unicode.words(@unit else "").any(is_negative) }

fn is_negative(word: Str) -> Bool {
  word.char_list() is ['-' | '−', next, ..] and unicode.is_digit(next)
}

// Returns the apartment's name, with each minus sign as a word of its own.
fn Address.signed_name(self) -> List<Word> {
  without_apt(unicode.words(@unit else "").flat_map(word => {
    if is_negative(word) { [Word { text: "-" }] + words(word) } else { words(word) }
  }))
}

// Every spelling of an address has the same outline, and few other addresses do.
pub fn Address.outline(self) -> Text {
  "{key(@street)}/{letters(@signed_name())}/{key(@town)}/{key(@postcode)}"
}

// Whether two addresses are only spelled differently.
pub fn Address.is_same_as(self, other: Address) -> Bool {
  is_same(words(@street), words(other.street))
    and (@unit is none) == (other.unit is none)
    and is_same(@signed_name(), other.signed_name())
    and is_same(words(@town), words(other.town))
    and key(@postcode) == key(other.postcode)
}

// ## What a typed address fits

// `unmarked` means that the text has the apartment's name, but doesn't mark it as one, so it may be
// a postcode, or part of a town or a house number. `building` means that the text leaves it out.
pub type Fit = exact | unmarked | building

// Returns none if the text can't mean this address. The text has to have the street, and may have
// the apartment on either side of it, and then the town and the postcode in either order. A word
// that's left over rules the address out, since a guess could send a letter to the wrong door.
pub fn Address.fit(self, typed: [Word]) -> Fit? {
  // The search for dwellings relies on this.
  claim if result is not none { key(@street) returns _ and has_letters(typed, key(@street)) }

  // The street without an apartment always fits, and nothing else fits a house or a building.
  spec is_bare = is_building(typed, words(@street), Place(@town, @postcode))
  claim if is_bare { result is not none }
  claim if result is some(fit) and (fit is :building or @unit is none) { is_bare }

  // An apartment fits exactly only if the text has a mark that's no part of its other lines.
  claim if result == some(:exact) and @unit is not none {
    not is_bare and any to in 0..=typed.size {
      any from in 0..=to {
        is_left_over(typed, from, to, words(@street), Place(@town, @postcode))
          and typed[from..to].any(word => word.text == "apt" or word.has_hash)
      }
    }
  }

  (street, place) = (words(@street), Place(@town, @postcode))

  // This comes first, since "Flat Rock" may be the town even where there's an apartment "Rock".
  if is_building(typed, street, place) {
    return if @unit is none { :exact } else { :building }
  }

  found = readings(typed, street, without_apt(words(try @unit)), place)
  if found.is_empty() { return none }
  if found.all(((from, to)) => has_mark(typed[from..to])) { :exact } else { :unmarked }
}

fn has_mark(run: [Word]) -> Bool { run.any(word => word.is_apt() or word.has_hash) }

// A text that leaves out the apartment could mean any dwelling in the building.
pub proof fn whole_building_fits(one: Address, neighbor: Address, typed: [Word]) {
  require one.street == neighbor.street,
    one.town == neighbor.town,
    one.postcode == neighbor.postcode
  claim if one.fit(typed) is some(fit) and (fit is :building or one.unit is none) {
    if neighbor.fit(typed) returns found { found is not none }
  }
}

// Whether some run of whole words has just these letters.
pub spec fn has_letters(typed: [Word], wanted: Str) -> Bool {
  any from in 0..=typed.size {
    any to in from..=typed.size { joined(typed[from..to]) == wanted }
  }
}

// Whether the words outside this range are the street, and then at most the town and the postcode.
spec fn is_left_over(typed: [Word], from: Int, to: Int, street: [Word], place: Place) -> Bool {
  0 <= from <= to <= typed.size
    and ((spelled_by(typed, street) == some(from) and place.is_spelled(typed[to..]))
      or (from == 0 and is_building(typed[to..], street, place)))
}

// Returns each range of words that could be this apartment's name, after the street or before it.
fn readings(typed: [Word], street: [Word], name: [Word], place: Place) -> List<(Size, Size)> {
  claim every (from, to) in result { is_left_over(typed, from, to, street, place) }

  var found = List<(Size, Size)>()
  if spelled_by(typed, street) is some(from) {
    for count in named_by(typed[from..], name) {
      if place.is_spelled(typed[from + count..]) { found.push((from, from + count)) }
    }
  }

  for count in named_by(typed, name) {
    if is_building(typed[count..], street, place) { found.push((0, count)) }
  }

  found
}

// Whether the text is the street, and then at most the town and the postcode.
fn is_building(typed: [Word], street: [Word], place: Place) -> Bool {
  spelled_by(typed, street) is some(count) and place.is_spelled(typed[count..])
}

// Returns how many words at the start of the text spell this line.
fn spelled_by(typed: [Word], line: [Word]) -> Size? {
  claim if result is some(count) {
    count <= typed.size and joined(typed[..count]) == joined(line)
  }

  count = try count_with_letters(typed, letters(line))
  if is_same(typed[..count], line) { count } else { none }
}

// Returns each number of words at the start of the text that could name this apartment. There may
// be several, since a "Flat" after the name could also begin the street or the town.
fn named_by(typed: [Word], name: [Word]) -> List<Size> {
  wanted = letters(name)
  var rest: Str = wanted, counts = List<Size>()
  for at, word in typed {
    if not word.is_apt() { rest = rest.strip_prefix(word.text) else break }
    if rest == "" { counts.push(at + 1) }
  }

  if counts is [fewest, ..] and is_same(without_apt(typed[..fewest]), name) { counts } else { [] }
}

// Returns how many words at the start of the text have just these letters. This runs for each
// apartment, so it doesn't read on through a long text.
fn count_with_letters(typed: [Word], wanted: Str) -> Size? {
  var rest = wanted, count = 0
  while rest != "" {
    rest = try rest.strip_prefix((try typed.get(count)).text)
    count += 1
  }

  count
}

// The letters that may end a typed address, and whether its town or postcode has a "#".
data Place { endings: List<Text>, has_hash: Bool }

fn Place.new(town: Str, postcode: Str) -> Place {
  (town_words, code_words) = (words(town), words(postcode))
  (town_key, code_key) = (letters(town_words), letters(code_words))
  Place {
    endings: ["", town_key, code_key, town_key + code_key, code_key + town_key],
    has_hash: town_words.any(word => word.has_hash) or code_words.any(word => word.has_hash),
  }
}

// Spaces don't count here, since people leave them out of postcodes. But "#101" isn't postcode 101.
fn Place.is_spelled(self, typed: [Word]) -> Bool {
  @endings.any(ending => count_with_letters(typed, ending) == some(typed.size))
    and (@has_hash or not typed.any(word => word.has_hash))
}
