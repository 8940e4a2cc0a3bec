fn spaced(text: Str) -> Text { words(text).map(word => word.text).join(" ") }

expect spaced("12B, Saint Mary’s  AVENUE.") == "12 b st marys av"
expect words("Königstraße 7") == words("KONIGSTRASSE 7")
expect spaced("#2-B") == "2 b" and spaced("flat 2b") == "apt 2 b"
expect spaced("１２ Oak") == "12 oak"
expect words("किला") != words("कुल")
expect words(" ,. ").is_empty()

// A number that gained a digit would be another house's, or another apartment's.
test "no character but a digit changes the numbers beside it" {
  for point in 0..=0x10ffff {
    c = Char.of(u32(point)) else continue
    if unicode.is_digit(c) { continue }
    typed = spaced("12{c}34")
    expect typed.starts_with("12 ") and typed.ends_with(" 34")
  }
}

test "case never matters, in any alphabet" {
  for point in 0..=0x10ffff {
    c = Char.of(u32(point)) else continue
    if not unicode.is_upper(c) and not unicode.is_lower(c) { continue }
    word = "x{c}x"
    expect spaced(unicode.upper(word)) == spaced(word)
      and spaced(unicode.lower(word)) == spaced(word)
  }
}

fn hashed(text: Str) -> List<Text> {
  words(text).filter_map(word => if word.has_hash { word.text } else { none })
}

expect hashed("a# b# c #d") == ["a", "b", "d"] and hashed("St#2") == ["2"]
expect hashed("a #, b") == ["a"] and hashed("#, a b") == ["a"] and hashed("#").is_empty()

test "only spaces between initials are ignored" {
  (one, other, expected) = each(
    ("K S E", "KSE", true),
    ("K S E", "K SE", true),
    ("AB C D", "A B CD", true),
    ("Ж Я", "ЖЯ", true),
    ("K SE", "KS E", false),
    ("K SE", "KSE", false),
    ("1 2", "12", false),
    ("K S", "KSE", false),
  )

  expect is_same(words(one), words(other)) == expected
  expect is_same(words(other), words(one)) == expected
}
