import ./address { oak_street }
import ./sameness

test "an apartment can be written in the usual ways" {
  (typed, expected) = each(
    ("12 Oak Street 2B", Fit.unmarked),
    ("12 oak st., apt. 2-b, elmford", Fit.exact),
    ("12 Oak St #2B EF14AB", Fit.exact),
    ("12 Oak St, Apt. #2-B", Fit.exact),
    ("Flat 2B, 12 Oak Street, Elmford, EF1 4AB", Fit.exact),
    ("2B/12 Oak St, EF1 4AB Elmford", Fit.unmarked),
  )

  expect fit(oak_street(each("2B", "Apt 2B")), words(typed)) == some(expected)
  expect fit(oak_street("2"), words(typed)) is none
  expect fit(oak_street(none), words(typed)) is none
}

test "an address with no apartment fits the house, and the building of each apartment" {
  expect fit(oak_street(none), words("12 Oak St, Elmford")) == some(:exact)
  expect fit(oak_street("2B"), words("12 Oak St, Elmford")) == some(:building)
}

test "a wrong or missing part rules an address out" {
  typed =
    each("", "Oak St", "1 Oak St", "112 Oak St", "12A Oak St", "12 Oak Rd", "12 Oak St, Ashby")
  expect fit(oak_street(each(none, "2B")), words(typed)) is none
}

test "every address fits its own lines" (address: Address) {
  typed = "{address.street}, {address.unit else ""}, {address.town}, {address.postcode}"
  expect fit(address, words(typed)) is not none

  marked = address.unit.map(unit => "Apt {unit}") else ""
  expect fit(address, words("{address.street}, {marked}, {address.town}, {address.postcode}"))
    == some(:exact)
}

test "a postcode may be typed with no spaces, or with all of them" {
  address = Address { ..oak_street(none), postcode: each("EFGH", "E F G H") }
  expect fit(address, words("12 Oak St {each("EFGH", "E F G H")}")) == some(:exact)
}

test "a word for an apartment may end one line and begin the next" {
  house = Address { street: "5 Salt Flat", town: "Flat Rock Flat", postcode: "Unit 1" }
  expect fit(house, words("5 Salt Flat, Flat Rock Flat, Unit 1")) == some(:exact)

  apartment = Address { ..oak_street("Garden Flat"), street: "Flat Road 5", town: "Flat Rock" }
  typed = each("Garden Flat, Flat Road 5", "Flat Road 5, Garden Flat, Flat Rock")
  expect fit(apartment, words(typed)) == some(:exact)
}

test "a # may end one line and begin the next" {
  address = Address { street: "a", unit: none, town: "a#", postcode: "#a" }
  expect fit(address, words("a, a#, #a")) == some(:exact)
}

test "a # marks the word after it, unless it ends a word or a part" {
  (typed, expected) = each(
    ("12 Oak St # 2B", Fit.exact),
    ("12 Oak St#2B", Fit.exact),
    ("12 Oak St 2B# Elmford", Fit.exact),
    ("2B# 12 Oak St", Fit.exact),
    ("12 Oak St 2B#", Fit.exact),
    ("12 Oak St 2#B", Fit.exact),
    ("2B #, 12 Oak St", Fit.exact),
    ("2B #12 Oak St", Fit.unmarked),
    ("2B, # 12 Oak St", Fit.unmarked),
    ("12 #Oak St 2B", Fit.unmarked),
    ("12 Oak St# 2B", Fit.unmarked),
    ("12 Oak St #, Elmford", Fit.building),
    ("12 Oak St# Elmford", Fit.building),
  )

  expect fit(oak_street("2B"), words(typed)) == some(expected)
}

test "a number with a # isn't taken for the postcode" {
  house = Address { ..oak_street(none), postcode: "101" }
  expect fit(house, words("12 Oak St #101")) is none
  expect fit(Address { ..house, unit: "101" }, words("12 Oak St #101")) == some(:exact)
}

test "a line that has only an apostrophe still counts" {
  expect not sameness.is_same_address(oak_street("ʼ"), oak_street(none))
  expect fit(oak_street("ʼ"), words("12 Oak St")) == some(:building)
}
