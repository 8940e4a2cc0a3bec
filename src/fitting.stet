// Whether what someone typed could mean an address, and how exactly.
import ./address { Address }
import ./spelling { Word, characters, is_same, joined, key, without_apt, words }

// `unmarked` means that the text has the apartment's name, but doesn't mark it as one, so it may be
// a postcode, or part of a town or a house number. `building` means that the text leaves it out.
pub type Fit = exact | unmarked | building

// Returns none if the text can't mean this address. The text has to have the street, and may have
// the apartment on either side of it, and then the town and the postcode in either order. A word
// that's left over rules the address out, since a guess could send a letter to the wrong door.
pub fn fit(address: Address, typed: [Word]) -> Fit? {
  // The search for dwellings relies on this.
  claim if result is not none {
    key(address.street) returns _ and has_characters(typed, key(address.street))
  }

  // The street without an apartment always fits, and nothing else fits a house or a building.
  spec is_bare = is_building(typed, words(address.street), Place(address.town, address.postcode))
  claim if is_bare { result is not none }
  claim if result is some(how) and (how is :building or address.unit is none) { is_bare }

  // An apartment fits exactly only if the text has a mark that's no part of its other lines.
  claim if result == some(:exact) and address.unit is not none {
    not is_bare and any to in 0..=typed.size {
      any from in 0..=to {
        is_left_over(typed, from, to, words(address.street), Place(address.town, address.postcode))
          and typed[from..to].any(word => word.text == "apt" or word.has_hash)
      }
    }
  }

  (street, place) = (words(address.street), Place(address.town, address.postcode))

  // This comes first, since "Flat Rock" may be the town even where there's an apartment "Rock".
  if is_building(typed, street, place) {
    return if address.unit is none { :exact } else { :building }
  }

  found = readings(typed, street, without_apt(words(try address.unit)), place)
  if found.is_empty() { return none }
  if found.all(((from, to)) => has_mark(typed[from..to])) { :exact } else { :unmarked }
}

fn has_mark(run: [Word]) -> Bool { run.any(word => word.is_apt() or word.has_hash) }

// A text that leaves out the apartment could mean any dwelling in the building.
pub proof fn whole_building_fits(one: Address, neighbor: Address, typed: [Word]) {
  require one.street == neighbor.street,
    one.town == neighbor.town,
    one.postcode == neighbor.postcode
  claim if fit(one, typed) is some(how) and (how is :building or one.unit is none) {
    if fit(neighbor, typed) returns found { found is not none }
  }
}

// Whether some run of whole words has just these characters.
pub spec fn has_characters(typed: [Word], wanted: Str) -> Bool {
  any from in 0..=typed.size {
    any to in from..=typed.size { joined(typed[from..to]) == wanted }
  }
}

// Whether the words outside this range are the street, and then at most the town and the postcode.
spec fn is_left_over(typed: [Word], from: Int, to: Int, street: [Word], place: Place) -> Bool {
  0 <= from <= to <= typed.size
    and ((spelled_by(typed, street) == some(from) and place.is_spelled(typed[to..]))
      or (from == 0 and is_building(typed[to..], street, place)))
}

// Returns each range of words that could be this apartment's name, after the street or before it.
fn readings(typed: [Word], street: [Word], name: [Word], place: Place) -> List<(Size, Size)> {
  claim every (from, to) in result { is_left_over(typed, from, to, street, place) }

  var found = List<(Size, Size)>()
  if spelled_by(typed, street) is some(from) {
    for count in named_by(typed[from..], name) {
      if place.is_spelled(typed[from + count..]) { found.push((from, from + count)) }
    }
  }

  for count in named_by(typed, name) {
    if is_building(typed[count..], street, place) { found.push((0, count)) }
  }

  found
}

// Whether the text is the street, and then at most the town and the postcode.
fn is_building(typed: [Word], street: [Word], place: Place) -> Bool {
  spelled_by(typed, street) is some(count) and place.is_spelled(typed[count..])
}

// Returns how many words at the start of the text spell this line.
fn spelled_by(typed: [Word], line: [Word]) -> Size? {
  claim if result is some(count) {
    count <= typed.size and joined(typed[..count]) == joined(line)
  }

  count = try count_with_characters(typed, characters(line))
  if is_same(typed[..count], line) { count } else { none }
}

// Returns each number of words at the start of the text that could name this apartment. There may
// be several, since a "Flat" after the name could also begin the street or the town.
fn named_by(typed: [Word], name: [Word]) -> List<Size> {
  wanted = characters(name)
  var rest: Str = wanted, counts = List<Size>()
  for at, word in typed {
    if not word.is_apt() { rest = rest.strip_prefix(word.text) else break }
    if rest == "" { counts.push(at + 1) }
  }

  if counts is [fewest, ..] and is_same(without_apt(typed[..fewest]), name) { counts } else { [] }
}

// Returns how many words at the start of the text have just these characters. This runs for each
// apartment, so it doesn't read on through a long text.
fn count_with_characters(typed: [Word], wanted: Str) -> Size? {
  var rest = wanted, count = 0
  while rest != "" {
    rest = try rest.strip_prefix((try typed.get(count)).text)
    count += 1
  }

  count
}

// The characters that may end a typed address, and whether its town or postcode has a "#".
data Place { endings: List<Text>, has_hash: Bool }

fn Place.new(town: Str, postcode: Str) -> Place {
  (town_words, code_words) = (words(town), words(postcode))
  (town_key, code_key) = (characters(town_words), characters(code_words))
  Place {
    endings: ["", town_key, code_key, town_key + code_key, code_key + town_key],
    has_hash: town_words.any(word => word.has_hash) or code_words.any(word => word.has_hash),
  }
}

// Spaces don't count here, since people leave them out of postcodes. But "#101" isn't postcode 101.
fn Place.is_spelled(self, typed: [Word]) -> Bool {
  @endings.any(ending => count_with_characters(typed, ending) == some(typed.size))
    and (@has_hash or not typed.any(word => word.has_hash))
}
