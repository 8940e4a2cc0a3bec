fn oak_street(unit: Line?) -> Address {
  Address { street: "12 Oak Street", unit, town: "Elmford", postcode: "EF1 4AB" }
}

test "an apartment can be written in the usual ways" {
  (typed, fit) = each(
    ("12 Oak Street 2B", Fit.unmarked),
    ("12 oak st., apt. 2-b, elmford", Fit.exact),
    ("12 Oak St #2B EF14AB", Fit.exact),
    ("12 Oak St, Apt. #2-B", Fit.exact),
    ("Flat 2B, 12 Oak Street, Elmford, EF1 4AB", Fit.exact),
    ("2B/12 Oak St, EF1 4AB Elmford", Fit.unmarked),
  )

  expect oak_street(each("2B", "Apt 2B")).fit(words(typed)) == some(fit)
  expect oak_street("2").fit(words(typed)) is none
  expect oak_street(none).fit(words(typed)) is none
}

test "an address with no apartment fits the house, and the building of each apartment" {
  expect oak_street(none).fit(words("12 Oak St, Elmford")) == some(:exact)
  expect oak_street("2B").fit(words("12 Oak St, Elmford")) == some(:building)
}

test "a wrong or missing part rules an address out" {
  typed =
    each("", "Oak St", "1 Oak St", "112 Oak St", "12A Oak St", "12 Oak Rd", "12 Oak St, Ashby")
  expect oak_street(each(none, "2B")).fit(words(typed)) is none
}

test "every address fits its own lines" (address: Address) {
  typed = "{address.street}, {address.unit else ""}, {address.town}, {address.postcode}"
  expect address.fit(words(typed)) is not none

  marked = address.unit.map(unit => "Apt {unit}") else ""
  expect address.fit(words("{address.street}, {marked}, {address.town}, {address.postcode}"))
    == some(:exact)
}

test "a postcode may be typed with no spaces, or with all of them" {
  address = Address { ..oak_street(none), postcode: each("EFGH", "E F G H") }
  expect address.fit(words("12 Oak St {each("EFGH", "E F G H")}")) == some(:exact)
}

test "a word for an apartment may end one line and begin the next" {
  address = Address { street: "a", unit: none, town: "a#", postcode: "#a" }
  expect address.fit(words("a, a#, #a")) == some(:exact)
}

test "a # marks the word after it, unless it ends a word or a part" {
  (typed, fit) = each(
    ("12 Oak St # 2B", Fit.exact),
    ("12 Oak St#2B", Fit.exact),
    ("12 Oak St 2B# Elmford", Fit.exact),
    ("2B# 12 Oak St", Fit.exact),
    ("12 Oak St 2B#", Fit.exact),
    ("12 Oak St 2#B", Fit.exact),
    ("2B #, 12 Oak St", Fit.exact),
    ("2B #12 Oak St", Fit.unmarked),
    ("2B, # 12 Oak St", Fit.unmarked),
    ("12 #Oak St 2B", Fit.unmarked),
    ("12 Oak St# 2B", Fit.unmarked),
    ("12 Oak St #, Elmford", Fit.building),
    ("12 Oak St# Elmford", Fit.building),
  )

  expect oak_street("2B").fit(words(typed)) == some(fit)
}

test "a number with a # isn't taken for the postcode" {
  house = Address { ..oak_street(none), postcode: "101" }
  expect house.fit(words("12 Oak St #101")) is none
  expect Address { ..house, unit: "101" }.fit(words("12 Oak St #101")) == some(:exact)
}

test "a line that has only an apostrophe still counts" {
  expect not oak_street("ʼ").is_same_as(oak_street(none))
  expect oak_street("ʼ").fit(words("12 Oak St")) == some(:building)
}

expect oak_street("2B").lines() == ["12 Oak Street", "Apt 2B", "Elmford EF1 4AB"]
expect oak_street("Garden Flat").lines()[1] == "Garden Flat"
expect oak_street("#2").lines()[1] == "#2"
expect oak_street("Flat`s").lines()[1] == "Flat`s" and oak_street("ʻFlat").lines()[1] == "Apt ʻFlat"
expect oak_street(none).lines().size == 2

test "an envelope knows each word for an apartment, but not inside another word" {
  word = each("Apartment", "APT", "Flät", "unit", "Suite", "Ste")
  for unit in ["{word} 2", "{word}2", "2-{word}"] { expect oak_street(unit).lines()[1] == unit }
  expect oak_street("{word}s 2").lines()[1] == "Apt {word}s 2"
}
