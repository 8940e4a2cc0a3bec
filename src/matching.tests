import random
import ./state { Dwelling }

// These overlap on purpose. "12 Oak St N" is a street, and an apartment on another.
const streets: List<Text> = ["12 Oak St", "12 Oak Street North", "2 12 Oak St", "Oak St 12", "Oak"]
const pieces: List<Text> = ["", "12", "2", "N", "apt", "Oak", "12 Oak St", "Elmford", "40100"]

test "the index finds every dwelling that a scan of the register does" {
  var state = State {}
  for street in streets {
    for unit in [none, some("2"), some("N")] {
      for town in ["Elmford", "Ashby"] {
        address = Address { street, unit, town, postcode: "40100" }
        state.dwellings.insert(sameness.outline(address), Dwelling {
          address,
          size: 1,
          districts: [],
        })
      }
    }
  }

  var matched = 0
  for first in pieces {
    for second in pieces {
      for third in pieces {
        typed = "{first} {second} {third}"
        scanned = state.dwellings.all().to_list().filter_map(((id, dwelling)) => {
          _ = try fitting.fit(dwelling.address, spelling.words(typed))
          id
        })

        expect candidates(state, typed).map(found => found.id).sorted() == scanned
        matched += scanned.size
      }
    }
  }

  expect matched > 100
}

// A number in an apartment's line. `before` is what's written before it, which may give it a sign.
data Number { before: Text, digits: Text, is_negative: Bool }

fn each_number(digits: Str, is_first: Bool) -> Number {
  negative: List<Text> = [" -", " −", "\u{a0}-", " - -"]
  positive: List<Text> = [" ", " - ", " --", ".-", " –", " +"]
  hyphens: List<Text> = ["-", "−"]
  (before, is_negative) = each(
    negative.map(it => (it, true))
      + positive.map(it => (it, false))
      + hyphens.map(it => (it, is_first))
  )

  Number { before, digits, is_negative }
}

fn at_high_street(unit: Str) -> Dwelling {
  address = Address { street: "3 High St", unit, town: "Elmford", postcode: "40100" }
  Dwelling { address, size: 1, districts: [] }
}

test "apartments differ just when their numbers' signs do, and a sign is never guessed" {
  word = each("", "Apt", "Flat", "#")
  (floor, door) = (each_number(each("1", "١"), word == ""), each_number("20", false))
  dwelling = at_high_street("{word}{floor.before}{floor.digits}{door.before}{door.digits}")
  var state = State {}
  state.dwellings.insert("home", dwelling)

  for (floor_sign, door_sign) in [("", ""), ("", "-"), ("-", ""), ("-", "-")] {
    unit = "{floor_sign}{floor.digits} {door_sign}{door.digits}"
    is_same = (floor.is_negative, door.is_negative) == (floor_sign == "-", door_sign == "-")
    expect state.is_address_taken("other", none, at_high_street(unit).address) == is_same

    typed = "3 High St, Apt {unit}"
    expect destination(state, typed, "home").dwelling == "home"
    if floor.is_negative or door.is_negative {
      expect destination(state, typed, none) fails Unclear { candidates: [_] }
    } else {
      expect destination(state, typed, none).dwelling == "home"
    }
  }
}

fn register_of(address: Address) -> State {
  var state = State {}
  state.dwellings.insert("home", Dwelling { address, size: 1, districts: [] })
  state
}

// Returns each way to type an address with these words for its apartment.
fn in_each_order(address: Address, apartment: Str) -> List<Text> {
  Address { street, unit: _, town, postcode } = address
  endings: List<Text> = ["", town, postcode, "{town} {postcode}", "{postcode} {town}"]
  endings.flat_map(ending => {
    ["{street}, {apartment}, {ending}", "{apartment}, {street}, {ending}"]
  })
}

// The other lines look like marks and like apartments, on every side that an apartment can touch.
fn each_misleading_address(unit: Str) -> Address {
  Address {
    street: each("12 Oak St", "5 Flat Road", "Flat Road 5", "5 Salt Flat", "#12 Oak St"),
    unit,
    town: each("Elmford", "East", "Flat Rock", "Flat"),
    postcode: "101",
  }
}

test "an apartment that a text doesn't mark is found, but gets no letter until it's chosen" {
  name = each("2B", "E", "101", "Rock")
  address = each_misleading_address("{each("", "Apt ")}{name}")
  state = register_of(address)
  for typed in in_each_order(address, each("", name)) {
    expect destination(state, typed, none) fails Unclear { candidates: [_] }
    expect destination(state, typed, "home").dwelling == "home"
  }
}

test "a marked apartment and a house need no choice" {
  name = each("2B", "E", "101")
  address = each_misleading_address(name)
  state = register_of(address)
  for typed in in_each_order(address, "{each("Apt ", "Flat ", "#", "# ", "Suite #")}{name}") {
    // "12 Oak St, Flat 101" is also this building's address, with no apartment.
    may_be_place = address.town == "Flat" and typed.ends_with("101, ") and name == "101"
    expect destination(state, typed, if may_be_place { "home" } else { none }).dwelling == "home"
  }

  house = register_of(Address { ..address, unit: none })
  for typed in in_each_order(address, "") {
    expect destination(house, typed, none).dwelling == "home"
  }
}

// Each row has the ways to spell one word.
const spellings: List<List<Text>> = [
  ["12"],
  ["1/2", "1-2", "1,2"],
  ["Oak", "OAK"],
  ["A", "A."],
  ["N", "N.", "North"],
  ["St", "St.", "Street"],
  ["NW", "N.W.", "N W", "N. W."],
  ["JFK", "J.F.K.", "J F K", "j.f.k"],
  ["AV", "A.V.", "A V"],
  ["O'Brien", "O’Brien", "O‘Brien", "O´Brien", "O`Brien", "OʼBrien", "OʻBrien"],
  ["Işık", "IŞIK", "Isik", "İŞİK"],
  ["Sønder", "SØNDER", "Sonder", "Sǿnder"],
  ["Łódź", "łodz", "Lodz"],
  ["Đông", "đong", "DONG"],
  ["IØ", "ı.o.", "İ Ø"],
]

// An address, as the rows of `spellings` that each line has. A house has no `unit`.
data Home { street: List<Int>, unit: List<Int>, town: List<Int> }

fn draw_home(edit rng: random.Rng) -> Home {
  (in_street, in_unit, in_town) = (1 + rng.below(4), rng.below(3), 1 + rng.below(2))
  Home {
    street: List.filled_by(in_street, _ => rng.below(spellings.size)),
    unit: List.filled_by(in_unit, _ => rng.below(spellings.size)),
    town: List.filled_by(in_town, _ => rng.below(spellings.size)),
  }
}

// Spells a line, and now and then puts one of `extras` before a word or at the end.
fn spell(edit rng: random.Rng, rows: [Int], extras: [Text] = []) -> Text {
  var line = ""
  for at in 0..=rows.size {
    if rng.below(4) == 0 and rng.choice(extras) is some(extra) { line.add(extra) }
    if rows.get(at) is some(row) {
      line.add("{spellings[row][rng.below(spellings[row].size)]} ")
    }
  }

  line.trim()
}

const marks: List<Text> = ["Apt ", "Apartment ", "Flat ", "Unit ", "Suite ", "Ste. ", "#", "Apt #"]

fn Home.spelled(self, edit rng: random.Rng) -> Address {
  Address {
    street: spell(edit rng, @street, ["#", "# "]),
    unit: if @unit.is_empty() { none } else { spell(edit rng, @unit, marks) },
    town: spell(edit rng, @town),
    postcode: "40100",
  }
}

test "however an address is spelled, it finds its home and can't be registered again" (seed: u64) {
  var rng = random.new(seed)
  for _ in 0..20 {
    home = draw_home(edit rng)
    state = register_of(home.spelled(edit rng))
    respelled = home.spelled(edit rng)
    expect state.is_address_taken("other", none, respelled)

    name = respelled.unit else ""
    for typed in in_each_order(respelled, name) {
      if home.unit.is_empty() or marks.any(mark => name.contains(mark.trim())) {
        expect destination(state, typed, none).dwelling == "home"
      } else {
        expect destination(state, typed, none) fails Unclear { candidates: [_] }
      }
    }
  }
}

test "words and numbers that aren't initials stay apart" {
  (joined, parted) = each(
    ("1200", "1,200"),
    ("12", "1/2"),
    ("12", "1.2"),
    ("12", "1#2"),
    ("12", "1´2"),
    ("Oakhill", "Oak Hill"),
    ("Ahill", "A Hill"),
    ("Hilla", "Hill A"),
  )

  (one, other) = each((joined, parted), (parted, joined))
  street = Address { street: "{one} Road", town: "Elmford", postcode: "40100" }
  apartment = at_high_street(one).address
  for (address, unlike, typed) in [
    (street, Address { ..street, street: "{other} Road" }, "{other} Road"),
    (apartment, Address { ..apartment, unit: other }, "3 High St, Apt {other}"),
  ] {
    state = register_of(address)
    expect not state.is_address_taken("other", none, unlike) and candidates(state, typed).is_empty()
  }
}
