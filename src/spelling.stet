// Reads a text as words, in a form that leaves out the differences in spelling that don't matter.
import unicode
import ./address { is_word_char }

// Two words that share a short form can't be told apart, as with "Saint" and "Street". "Av" is the
// one for "Avenue" so that it's the same as the initials "A.V.".
table short_form(word: Str) -> Str? {
  "street" or "saint" => "st"
  "road"              => "rd"
  "avenue" or "ave"   => "av"
  "boulevard"         => "blvd"
  "drive"             => "dr"
  "lane"              => "ln"
  "court"             => "ct"
  "place"             => "pl"
  "square"            => "sq"
  "terrace"           => "ter"
  "highway"           => "hwy"
  "north"             => "n"
  "south"             => "s"
  "east"              => "e"
  "west"              => "w"
  "apartment" or "flat" or "unit" or "suite" or "ste" => "apt"
  else                => none
}

// What a character counts as, once it's folded. Unicode has no accent to split off these letters.
table plain_form(c: Char) -> Char {
  'ı'                      => 'i'
  'ø'                      => 'o'
  'ł'                      => 'l'
  'đ'                      => 'd'
  '‘' or '`' or 'ʼ' or 'ʻ' => '\''
  else                     => c
}

// A word in the form in which texts are compared, and whether a "#" goes with it.
pub data Word { text: Text, has_hash: Bool = false }

pub fn Word.is_apt(self) -> Bool { @text == "apt" }

fn Word.is_initial(self) -> Bool { @text.char_list() is [c] and not unicode.is_digit(c) }

// Case, accents and punctuation are dropped, digits are parted from letters, and common words are
// shortened.
pub fn words(text: Str) -> List<Word> {
  var plain = ""
  for c in fold(before_folding(text)).chars { plain.push_char(plain_form(c)) }
  split(plain)
}

// Keeps two things that folding would lose: that "´" is an apostrophe, and that a "#" ends a word,
// as in "12# Elmford". A comma after it tells `split` so.
fn before_folding(text: Str) -> Text {
  var kept = "", follows_word = false, follows_hash = false
  for c in text.chars {
    if follows_hash and c.is_space() { kept.push(',') }
    kept.push_char(if c == '´' { '\'' } else { c })
    follows_hash = c == '#' and follows_word
    follows_word = is_word_char(c)
  }

  kept
}

// Folding makes digits of characters such as "²" and "½", so numbers are parted before it too.
fn fold(text: Str) -> Text {
  part_numbers(unicode.fold_full(unicode.nfkd(part_numbers(text))))
}

// A "#" goes with the word after it, or with the one before if a comma or the end comes first.
fn split(folded: Str) -> List<Word> {
  var found = List<Word>(), text = "", has_hash = false
  for c in "{folded},".chars {
    if c is '\u{300}'..='\u{36f}' | '\'' | '’' { continue }
    if is_word_char(c) or unicode.category(c).label.starts_with("M") {
      text.push_char(c)  // In many scripts, a vowel is a mark.
      continue
    }

    if text != "" {
      found.push(Word { text: short_form(text) else text, has_hash })
      text.clear()
      has_hash = false
    }

    if c == '#' { has_hash = true }
    if c == ',' and has_hash and not found.is_empty() {
      found[found.size - 1].has_hash = true
      has_hash = false
    }
  }

  found
}

// Puts a space wherever a run of digits starts or ends.
fn part_numbers(text: Str) -> Text {
  var parted = "", was_digit = false
  for c in text.chars {
    is_digit = unicode.is_digit(c)
    if is_digit != was_digit { parted.push(' ') }
    was_digit = is_digit
    parted.push_char(c)
  }

  parted
}

// Runs the words together. Every spelling of a line has the same characters, so they serve as its
// key.
pub fn characters(run: [Word]) -> Text {
  claim result == joined(run)

  var text = ""
  for word in run { text.add(word.text) }
  text
}

pub spec fn joined(run: [Word]) -> [u8] { run.flat_map(word => word.text.bytes) }

pub fn key(line: Str) -> Text { characters(words(line)) }

// Whether two runs of words differ only by spaces between initials. No single form could stand for
// them all, since "K S E" is the same as "K SE" and as "KS E", which differ.
pub fn is_same(one: [Word], other: [Word]) -> Bool {
  characters(one) == characters(other) and has_breaks_of(one, other) and has_breaks_of(other, one)
}

// Whether `run` starts a word wherever `model` does, except between initials.
fn has_breaks_of(run: [Word], model: [Word]) -> Bool {
  var ahead = 0, next = 0  // by how many bytes the first `next` words of `run` are longer
  for at in 1..model.size {
    ahead -= model[at - 1].text.size
    while ahead < 0 {
      word = run.get(next) else return false
      ahead += word.text.size
      next += 1
    }

    if ahead > 0 and not (model[at - 1].is_initial() and model[at].is_initial()) { return false }
  }

  true
}

pub fn without_apt(run: [Word]) -> List<Word> { run.filter(word => not word.is_apt()) }
