pub fn oak_street(unit: Line?) -> Address {
  Address { street: "12 Oak Street", unit, town: "Elmford", postcode: "EF1 4AB" }
}

expect oak_street("2B").lines() == ["12 Oak Street", "Apt 2B", "Elmford EF1 4AB"]
expect oak_street("Garden Flat").lines()[1] == "Garden Flat"
expect oak_street("#2").lines()[1] == "#2"
expect oak_street("Flat`s").lines()[1] == "Flat`s" and oak_street("ʻFlat").lines()[1] == "Apt ʻFlat"
expect oak_street(none).lines().size == 2

test "an envelope knows each word for an apartment, but not inside another word" {
  word = each("Apartment", "APT", "Flät", "unit", "Suite", "Ste")
  for unit in ["{word} 2", "{word}2", "2-{word}"] { expect oak_street(unit).lines()[1] == unit }
  expect oak_street("{word}s 2").lines()[1] == "Apt {word}s 2"
}
