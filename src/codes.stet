// The codes that letters carry. Only a code's hash is ever saved.
import sha256
import unicode

// This is Crockford's alphabet, which leaves out letters that are easily misread.
const alphabet = "0123456789ABCDEFGHJKMNPQRSTVWXYZ"

pub type Hash = [u8; 32]

// Returns a code such as 7KQ2-M9XD-04TB-HW5E. It has 80 random bits, which is too many to guess, so
// wrong tries needn't lock anyone out.
pub fn generate() -> Text {
  var code = ""
  for at in 0..16 {
    if at > 0 and at % 4 == 0 { code.push('-') }
    code.push_char(Char(alphabet[Random.below(alphabet.size)]))
  }

  code
}

// Ignores case, spaces and dashes, and takes O for 0, and I or L for 1.
pub fn hash(typed: Str) -> Hash {
  var plain = ""
  for c in typed.upper_ascii().chars {
    match c {
      'O' => plain.push('0')
      'I' | 'L' => plain.push('1')
      else => if not is_space_or_dash(c) { plain.push_char(c) }
    }
  }

  sha256.sha256(plain)
}

fn is_space_or_dash(c: Char) -> Bool {
  match c {
    '\u{200b}' | '\u{feff}' => true            // spaces that have no width
    '\u{ad}' | '⁃' | '⁓' | '・' | '･' => true  // hyphens and dashes that have another category
    '−' | '⁻' | '₋' => true                    // minus signs
    else => c.is_space() or unicode.category(c) is :dash_punctuation
  }
}

expect hash("7KQ2-M9XD-04TB-HW1E") == hash(" 7kq2 m9xd o4tb hwle\n")
expect hash("7KQ2-M9XD-04TB-HW1E") != hash("7KQ2-M9XD-04TB-HW1F")

test "a code is four groups of four, and differs each time" {
  code = generate()
  expect code.split('-').map(group => group.size) == [4, 4, 4, 4] and code != generate()
}

test "a code ignores all that Unicode calls a space, a hyphen or a dash" {
  for property in ["White_Space", "Hyphen", "Dash"] {
    for range in (unicode.property_ranges(property) else panic("it's a property")).chunks(2) {
      for point in range[0]..=range[1] {
        c = Char.of(u32(point)) else panic("it's a character")
        expect hash("{c}7KQ2{c}M9XD{c}{c}") == hash("7KQ2-M9XD")
      }
    }
  }

  // Unicode names these as spaces and hyphens, but gives them none of those properties.
  for c in "\u{200b}\u{feff}\u{2043}".chars { expect hash("7KQ2{c}M9XD") == hash("7KQ2-M9XD") }

  for c in "0Aé٣._".chars { expect hash("7KQ2{c}M9XD") != hash("7KQ2-M9XD") }
}
