// Postal addresses, and how one is written on an envelope.
import json { Json }
import unicode

// One line of an envelope.
pub type Line = Text
  where is_line(it), "must be one line of at most 100 characters, with a letter or a digit"

fn is_line(text: Str) -> Bool {
  chars = text.char_list()
  chars.size <= 100 and chars.any(is_word_char) and not chars.any(c => c.is_unsafe_to_print())
}

pub fn is_word_char(c: Char) -> Bool { unicode.is_letter(c) or unicode.is_digit(c) }

// `street` has the house number too, as in "12 Oak Street". `unit` is an apartment, such as "2B".
pub data Address { street: Line, unit: Line? = none, town: Line, postcode: Line }
pub Address is Json

fn Address.lines(self) -> List<Text> {
  var lines: List<Text> = [@street]
  if @unit is some(unit) {
    lines.push(if says_apartment(unit) { unit } else { "Apt {unit}" })
  }

  lines + ["{@town} {@postcode}"]
}

const apartment_words: List<Text> = ["apartment", "apt", "flat", "unit", "suite", "ste"]

// Whether the line has a "#" or a word for "apartment", in any case and with any accents. This
// shares nothing with how addresses are matched, which may become looser. If an envelope changed
// with it, the letters that are already printed couldn't be mailed.
fn says_apartment(unit: Str) -> Bool {
  var spaced = ""
  for c in unicode.fold_full(unicode.nfkd(unit)).chars {
    if c == '#' { return true }
    if c is '\u{300}'..='\u{36f}' | '\'' | '’' { continue }
    is_in_word = unicode.is_letter(c) or unicode.category(c).label.starts_with("M")
    spaced.push_char(if is_in_word { c } else { ' ' })
  }

  spaced.words().any(word => apartment_words.has(word))
}

pub fn Address.envelope(self, addressee: Line) -> List<Text> {
  claim result.size >= 3 and result[0] == addressee and result[1] == @street

  [addressee] + @lines()
}

// A whole address as a person types it. There's room for four lines of the longest kind.
pub type Typed = Text where it.char_count() <= 500, "must be at most 500 characters"
