// Which addresses in the register are the same, however they're spelled.
import unicode
import ./address { Address }
import ./spelling { Word, characters, is_same, key, without_apt, words }

// A typed text's punctuation is dropped, so no text can tell apartment "-1" from "1".
pub fn has_minus_sign(address: Address) -> Bool {
  unicode.words(address.unit else "").any(is_negative)
}

fn is_negative(word: Str) -> Bool {
  word.char_list() is ['-' | '−', next, ..] and unicode.is_digit(next)
}

// Returns the apartment's name, with each minus sign as a word of its own.
fn signed_name(address: Address) -> List<Word> {
  without_apt(unicode.words(address.unit else "").flat_map(word => {
    if is_negative(word) { [Word { text: "-" }] + words(word) } else { words(word) }
  }))
}

// Every spelling of an address has the same outline, and few other addresses do.
pub fn outline(address: Address) -> Text {
  name = characters(signed_name(address))
  "{key(address.street)}/{name}/{key(address.town)}/{key(address.postcode)}"
}

// Whether two addresses are only spelled differently.
pub fn is_same_address(one: Address, other: Address) -> Bool {
  is_same(words(one.street), words(other.street))
    and (one.unit is none) == (other.unit is none)
    and is_same(signed_name(one), signed_name(other))
    and is_same(words(one.town), words(other.town))
    and key(one.postcode) == key(other.postcode)
}
