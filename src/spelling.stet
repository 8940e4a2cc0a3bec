// Reads a text as words, in a form that leaves out the differences in spelling that don't matter.
import unicode
import ./address { is_word_char }

// A word in the form in which texts are compared, and whether a "#" goes with it.
pub data Word { text: Text, has_hash: Bool = false }

pub fn Word.is_apt(self) -> Bool { @text == "apt" }

fn Word.is_initial(self) -> Bool {
  @text.char_count() == 1 and not @text.chars.any(unicode.is_digit)
}

// ## Reading words

// Case, accents and punctuation are dropped, digits are parted from letters, and common words are
// shortened.
pub fn words(text: Str) -> List<Word> {
  var reader = Reader {}, rest = text
  while rest != "" {
    decreases rest.size

    end = after_closing_hash(rest) else rest.size
    for c in fold(rest[..end]).chars { reader.read(plain_form(c) else continue) }
    reader.end_phrase()
    rest = rest[end..]
  }

  reader.words
}

// Returns the offset just after the first "#" that closes a word, as in "12# Elmford". It takes
// text that isn't folded, since folding adds spaces, and the one in "St#2" would then close "St".
fn after_closing_hash(text: Str) -> Size? {
  claim result != some(0)

  var follows_word = false, follows_word_and_hash = false
  for (at, c) in unicode.char_indices(text) {
    if follows_word_and_hash and c.is_space() { return at }
    follows_word_and_hash = follows_word and c == '#'
    follows_word = is_word_char(c)
  }

  none
}

// Splits folded text into words. A "#" goes with the next word of its phrase, or if there's none,
// with the word before it. A phrase ends at a comma, after a closing "#", and with the text.
data Reader { words: List<Word> = [], unfinished: Text = "", has_loose_hash: Bool = false }

fn Reader.read(edit self, c: Char) {
  if is_word_char(c) or unicode.category(c).label.starts_with("M") {
    @unfinished.push_char(c)  // In many scripts, a vowel is a mark.
    return
  }

  @end_word()
  if c == '#' { @has_loose_hash = true }
  if c == ',' { @end_phrase() }
}

fn Reader.end_word(edit self) {
  if @unfinished == "" { return }
  @words.push(Word { text: short_form(@unfinished) else @unfinished, has_hash: @has_loose_hash })
  @unfinished.clear()
  @has_loose_hash = false
}

fn Reader.end_phrase(edit self) {
  @end_word()
  if not @has_loose_hash { return }
  edit last = @words.last() else return
  last.has_hash = true
  @has_loose_hash = false
}

// Two words that share a short form can't be told apart, as with "Saint" and "Street". "Av" is the
// one for "Avenue" so that it's the same as the initials "A.V.".
table short_form(word: Str) -> Str? {
  "street" or "saint" => "st"
  "road"              => "rd"
  "avenue" or "ave"   => "av"
  "boulevard"         => "blvd"
  "drive"             => "dr"
  "lane"              => "ln"
  "court"             => "ct"
  "place"             => "pl"
  "square"            => "sq"
  "terrace"           => "ter"
  "highway"           => "hwy"
  "north"             => "n"
  "south"             => "s"
  "east"              => "e"
  "west"              => "w"
  "apartment" or "flat" or "unit" or "suite" or "ste" => "apt"
  else                => none
}

// ## Folding characters

// Drops case, splits accents off their letters, and puts spaces around each number. That makes
// digits of characters such as "²" and "½", so numbers are parted before it too.
fn fold(text: Str) -> Text {
  kept = text.replace("´", "'")  // This apostrophe would be split into a space and an accent.
  part_numbers(unicode.fold_full(unicode.nfkd(part_numbers(kept))))
}

// What a character counts as, once it's folded. Apostrophes and accents count as nothing. Unicode
// has no accent to split off the four letters.
table plain_form(c: Char) -> Char? {
  '\'' or '’' or '‘' or '`' or 'ʼ' or 'ʻ' => none
  '\u{300}'..='\u{36f}'                   => none
  'ı'                                     => 'i'
  'ø'                                     => 'o'
  'ł'                                     => 'l'
  'đ'                                     => 'd'
  else                                    => c
}

// Puts a space wherever a run of digits starts or ends.
fn part_numbers(text: Str) -> Text {
  var parted = "", was_digit = false
  parted.reserve(2 * text.size)
  for c in text.chars {
    is_digit = unicode.is_digit(c)
    if is_digit != was_digit { parted.push(' ') }
    was_digit = is_digit
    parted.push_char(c)
  }

  parted
}

// ## Comparing words

// Runs the words together. Every spelling of a line has the same characters, so they serve as its
// key.
pub fn characters(run: [Word]) -> Text {
  claim result == joined(run)

  var text = ""
  for word in run { text.add(word.text) }
  text
}

pub spec fn joined(run: [Word]) -> [u8] { run.flat_map(word => word.text.bytes) }

pub fn key(line: Str) -> Text { characters(words(line)) }

// Whether two runs of words differ only by spaces between initials. No single form could stand for
// them all, since "K S E" is the same as "K SE" and as "KS E", which differ.
pub fn is_same(one: [Word], other: [Word]) -> Bool {
  characters(one) == characters(other) and pair_off(one, other)
}

// Whether each word of either run comes at the same point in the other, whole or as initials.
fn pair_off(one: [Word], other: [Word]) -> Bool {
  var left = one, right = other
  while not left.is_empty() and not right.is_empty() {
    decreases left.size + right.size

    if left[0].text == right[0].text {
      (left, right) = (left[1..], right[1..])
    } else if initials_for(left[0], right) is some(count) {
      (left, right) = (left[1..], right[count..])
    } else if initials_for(right[0], left) is some(count) {
      (left, right) = (left[count..], right[1..])
    } else {
      return false
    }
  }

  left.is_empty() and right.is_empty()
}

// Returns how many initials at the start of the run spell this word, as "N W" spells "NW".
fn initials_for(word: Word, run: [Word]) -> Size? {
  var count = 0
  for c in word.text.chars {
    initial = try run.get(count)
    if not initial.is_initial() or initial.text.chars.first() != some(c) { return none }
    count += 1
  }

  count
}

pub fn without_apt(run: [Word]) -> List<Word> { run.filter(word => not word.is_apt()) }
