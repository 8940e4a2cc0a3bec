// Postal addresses.
import json { Json }
import unicode

// One line of an envelope.
pub type Line = Text
  where is_line(it), "must be one line of at most 100 characters, with a letter or a digit"

fn is_line(text: Str) -> Bool {
  chars = text.char_list()
  chars.size <= 100 and chars.any(is_word_char) and not chars.any(c => c.is_unsafe_to_print())
}

fn is_word_char(c: Char) -> Bool { unicode.is_letter(c) or unicode.is_digit(c) }

// `street` has the house number too, as in "12 Oak Street". `unit` is an apartment, such as "2B".
pub data Address { street: Line, unit: Line? = none, town: Line, postcode: Line }
pub Address is Json
