expect key("12B, Saint Mary’s  AVENUE.") == "12 b st marys ave "
expect key("Königstraße 7") == key("KONIGSTRASSE 7")
expect key("#2-B") == key("flat 2b")
expect key("１２ Oak") == "12 oak "
expect key("किला") != key("कुल")
expect key(" ,. ") == ""

// A number that gained a digit would be another house's, or another apartment's.
test "no character but a digit changes the numbers beside it" {
  for point in 0..=0x10ffff {
    c = Char.of(u32(point)) else continue
    if unicode.is_digit(c) { continue }
    typed_key = key("12{c}34")
    expect typed_key.starts_with("12 ") and typed_key.ends_with(" 34 ")
  }
}

fn oak_street(unit: Line?) -> Address {
  Address { street: "12 Oak Street", unit, town: "Elmford", postcode: "EF1 4AB" }
}

test "an apartment can be written in the usual ways" {
  (typed, fit) = each(
    ("12 Oak Street 2B", Fit.unmarked),
    ("12 oak st., apt. 2-b, elmford", Fit.exact),
    ("12 Oak St #2B EF14AB", Fit.exact),
    ("12 Oak St, Apt. #2-B", Fit.exact),
    ("Flat 2B, 12 Oak Street, Elmford, EF1 4AB", Fit.exact),
    ("2B/12 Oak St, EF1 4AB Elmford", Fit.unmarked),
  )

  expect oak_street(each("2B", "Apt 2B")).fit(key(typed)) == some(fit)
  expect oak_street("2").fit(key(typed)) is none
  expect oak_street(none).fit(key(typed)) is none
}

test "an address with no apartment fits the house, and the building of each apartment" {
  expect oak_street(none).fit(key("12 Oak St, Elmford")) == some(:exact)
  expect oak_street("2B").fit(key("12 Oak St, Elmford")) == some(:building)
}

test "a wrong or missing part rules an address out" {
  typed =
    each("", "Oak St", "1 Oak St", "112 Oak St", "12A Oak St", "12 Oak Rd", "12 Oak St, Ashby")
  expect oak_street(each(none, "2B")).fit(key(typed)) is none
}

test "every address fits its own lines" (address: Address) {
  typed = "{address.street}, {address.unit else ""}, {address.town}, {address.postcode}"
  expect address.fit(key(typed)) is not none
  expect address.fit(key(address.lines().join(", "))) == some(:exact)
}

test "a postcode may be typed with no spaces, or with all of them" {
  address = Address { ..oak_street(none), postcode: each("EFGH", "E F G H") }
  expect address.fit(key("12 Oak St {each("EFGH", "E F G H")}")) == some(:exact)
}

test "a word for an apartment may end one line and begin the next" {
  address = Address { street: "a", unit: none, town: "a#", postcode: "#a" }
  expect address.fit(key("a, a#, #a")) == some(:exact)
}

expect oak_street("2B").lines() == ["12 Oak Street", "Apt 2B", "Elmford EF1 4AB"]
expect oak_street("Garden Flat").lines()[1] == "Garden Flat"
expect oak_street(none).lines().size == 2
