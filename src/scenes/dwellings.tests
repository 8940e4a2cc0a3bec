// Keeping the register, and finding a dwelling in it by a typed address.
import tasks
import server/scenarios { anonymous }
import ./helpers {
  add_dwelling, claim_address, dwelling_form, enter, is_taken, log_in, mail, move_in, outcome,
  queue, refusal, sign_up, standing, with_server,
}

// ## The register

test "only staff add a dwelling, and it has to be well formed" with scenarios {
  with_server(() => {
    (staff, form) = (log_in("chief"), dwelling_form("12 Oak Street", "2B"))
    expect anonymous().post("/dwellings", form).status() == 401
    expect sign_up("ann").post("/dwellings", form).status() == 403
    expect staff.post("/dwellings", form).text_at("address.unit") == "2B"

    expect staff.post("/dwellings", dwelling_form("1 Elm Road", size: 0)).status() == 400
    expect staff.post("/dwellings", dwelling_form("1 Elm Road", district: "North")).status() == 400
    expect staff.post("/dwellings", dwelling_form("1 Elm\nRoad")).status() == 400
    expect staff.post("/dwellings", dwelling_form(" - ")).status() == 400
  })
}

test "a dwelling is found by a typed address, is registered once, and can be corrected"
    with scenarios {
  with_server(() => {
    (staff, ann) = (log_in("chief"), sign_up("ann"))
    (first, second) = (add_dwelling("12 Oak Street", "1"), add_dwelling("12 Oak Street", "2"))
    expect ann.get("/dwellings?address=12+oak+st").int_at("dwellings.size") == 2
    expect ann.get("/dwellings?address=12+oak+st+apt+2").text_at("dwellings.0.id") == second

    respelled = dwelling_form("12 OAK ST.", "Apt 2")
    expect refusal(staff.post("/dwellings", respelled)) == "409 duplicate_address"
    expect refusal(staff.put("/dwellings/{first}", respelled)) == "409 duplicate_address"

    expect staff.put("/dwellings/{first}", dwelling_form("12 Ash Street", size: 5)).status() == 200
    expect staff.get("/dwellings/{first}").int_at("size") == 5
    expect ann.get("/dwellings?address=12+oak+st").int_at("dwellings.size") == 1
  })
}

test "correcting a dwelling that doesn't exist adds none" with scenarios {
  with_server(() => {
    form = dwelling_form("12 Oak St", size: 1)
    expect log_in("chief").put("/dwellings/nothing", form).status() == 404
    expect outcome("12 Oak St") == "422 unknown_address"
  })
}

test "of staff who register one address at the same time, one succeeds" with scenarios {
  with_server(() => {
    (staff, streets) = (log_in("chief"), ["12 Oak Street", "12 OAK ST", "12 Oak St."])
    results = simulate(only: [], () => {
      tasks.map_index(3, i => staff.post("/dwellings", dwelling_form(streets[i])).status())
    })

    expect results.sorted() == [201, 409, 409]
  })
}

// ## Reading an address

test "a postcode isn't taken for the apartment of the same number" with scenarios {
  with_server(() => {
    id = add_dwelling("Laugavegur 12", "101", town: "Reykjavík", postcode: "101")
    expect outcome("Laugavegur 12, 101 Reykjavík") == "choose Laugavegur 12 (101)"
    expect queue().is_empty()
    expect outcome("Laugavegur 12, 101 Reykjavík", id) == "letter to Laugavegur 12 (101)"
    expect outcome("Laugavegur 12, Apt 101, 101 Reykjavík") == "letter to Laugavegur 12 (101)"
  })
}

test "an apartment has to be chosen unless the text marks it, and a house needs no mark"
    with scenarios {
  with_server(() => {
    _ = add_dwelling("12 Main St", "E", town: "Orange")
    for (street, unit) in [("200 Elm St", "1"), ("12 Oak St", "2B"), ("5 Flat Road", "3")] {
      _ = add_dwelling(street, unit)
    }

    _ = add_dwelling("1200 Elm St")
    expect outcome("12 Main St, East Orange") == "choose 12 Main St (E)"
    expect outcome("1,200 Elm St") == "choose 200 Elm St (1)"
    expect outcome("12 Oak St 2B") == "choose 12 Oak St (2B)"
    expect outcome("5 Flat Road 3") == "choose 5 Flat Road (3)"

    expect outcome("12 Main St, Apt E, Orange") == "letter to 12 Main St (E)"
    expect outcome("Flat 1, 200 Elm St") == "letter to 200 Elm St (1)"
    expect outcome("12 Oak St #2B") == "letter to 12 Oak St (2B)"
    expect outcome("1200 Elm St") == "letter to 1200 Elm St"
  })
}

test "initials, apostrophes and a # in the street don't matter" with scenarios {
  with_server(() => {
    for (street, typed) in [
      ("16 Oak St NW", ["16 Oak St N.W.", "16 Oak St N W"][..]),
      ("7 J.F.K. Boulevard", ["7 JFK Blvd"][..]),
      ("5 O'Brien Road", ["5 O‘Brien Rd", "5 O´Brien Rd"][..]),
      ("Calle 10 #5-23", ["Calle 10 5-23"][..]),
      ("12 Oak St", ["#12 Oak St"][..]),
    ] {
      _ = add_dwelling(street)
      for text in typed {
        expect outcome(text) == "letter to {street}"
        expect is_taken(text)
      }
    }

    _ = add_dwelling("9 Elm St", "PH")
    expect outcome("9 Elm St, Apt P.H.") == "letter to 9 Elm St (PH)"
  })
}

test "a # in a street or a town marks no apartment, but a town's name can" with scenarios {
  with_server(() => {
    for street in ["12 Oak St #2", "9 Elm St"] { _ = add_dwelling(street, size: 1) }
    _ = add_dwelling("12 Main St", "3", size: 1, town: "Rock")
    expect outcome("12 Oak St #2") == "letter to 12 Oak St #2"
    expect outcome("12 Oak St 2") == "letter to 12 Oak St #2"
    expect outcome("9 Elm St #, Elmford") == "letter to 9 Elm St"
    expect is_taken("9 Elm St", town: "#Elmford")

    // These three are known limits.
    expect outcome("12 Main St 3, Flat Rock") == "letter to 12 Main St (3)"
    expect outcome("12 Oak St Apt 2") == "422 unknown_address"
    expect outcome("9 Elm St # Elmford") == "422 unknown_address"
  })
}

test "a street's initial stays apart from an apartment's, and punctuation parts digits"
    with scenarios {
  with_server(() => {
    for (street, unit) in [("20 Oak St N", "A"), ("3 High St", "1/2"), ("3 High St", "12")] {
      _ = add_dwelling(street, unit)
    }

    expect outcome("20 Oak St N, A") == "choose 20 Oak St N (A)"
    expect outcome("20 Oak St North, Apt A") == "letter to 20 Oak St N (A)"
    expect outcome("3 High St, Apt 1/2") == "letter to 3 High St (1/2)"
  })
}

test "a word for an apartment doesn't tell two names apart" with scenarios {
  with_server(() => {
    basement = add_dwelling("12 Oak St", "Basement", size: 1)
    for unit in ["Ground Floor Flat", "Building A, Apt 2"] { _ = add_dwelling("12 Oak St", unit) }
    for unit in ["Basement Flat", "Ground Floor", "Building A, 2"] {
      expect is_taken("12 Oak St", unit)
    }

    expect outcome("12 Oak St, Building A Apt #2") == "letter to 12 Oak St (Building A, Apt 2)"
    expect outcome("Ground Floor, 12 Oak St") == "choose 12 Oak St (Ground Floor Flat)"

    (ann, bob) = (sign_up("ann"), sign_up("bob"))
    move_in(ann, "Basement Flat, 12 Oak St")
    expect refusal(claim_address(bob, "Basement, 12 Oak St")) == "409 choose_dwelling"
    code = mail(claim_address(bob, "Basement, 12 Oak St", basement).text_at("id"))
    expect enter(bob, code).status() == 200 and standing("ann") == "in_doubt doubted_for=newcomer"
  })
}

test "an apartment that's named just Flat differs from the house" with scenarios {
  with_server(() => {
    _ = add_dwelling("3 Mill Lane")
    _ = add_dwelling("3 Mill Lane", "Flat")
    expect is_taken("3 Mill Lane", "Apt")
    expect outcome("3 Mill Lane") == "choose 3 Mill Lane or 3 Mill Lane (Flat)"
    for typed in ["Flat, 3 Mill Lane", "3 Mill Lane, Flat, Elmford"] {
      expect outcome(typed) == "letter to 3 Mill Lane (Flat)"
    }
  })
}

test "a dot on an I and a stroke through a letter don't matter" with scenarios {
  with_server(() => {
    for street in ["Işık Sokak 3", "Søndergade 4", "Długa 5"] { _ = add_dwelling(street) }
    expect outcome("IŞIK SOKAK 3") == "letter to Işık Sokak 3"
    expect outcome("Isik Sokak 3") == "letter to Işık Sokak 3"
    expect outcome("SONDERGADE 4") == "letter to Søndergade 4"
    expect outcome("Dluga 5") == "letter to Długa 5"
    expect is_taken("IŞIK SOKAK 3")
  })
}
