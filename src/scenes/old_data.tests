// Starting on data that was saved long ago, or by an earlier build.
import server/scenarios { kill, start }
import ../main
import ./helpers {
  add_dwelling, approve, dwelling_form, enter, house_ann, is_taken, last_letter, log_in,
  mark_mailed, move_in, outcome, queue, refusal, sign_up, standing, statuses, wait_until,
  with_server,
}

// Starts the server on this day, with the files of a store that an earlier build saved.
fn with_old_data(files: [(Str, [u8])], date: Str, scene: fn()) {
  scenarios.run(main.main, autostart: false, () => {
    for (name, contents) in files { scenarios.write_file("data/{name}", contents) }
    wait_until(date)
    start([])
    scene()
  })
}

// ## Renewals that are long overdue

// Ann still has her home, and Eve moved out of hers on 2027-09-01. A restart changes none of this.
fn expect_one_late_renewal() {
  for is_restart in [false, true] {
    if is_restart { start([]) }
    expect scenarios.becomes_true(5s, () => standing("ann") == "in_doubt doubted_for=renewal")
    expect approve("north").accepts("ann") and queue() == ["ann renewal"]
    expect standing("eve") == "moved_out last_day=2027-09-01"
  }
}

test "a renewal that fell due while the server was stopped starts once, with one letter"
    with scenarios {
  with_server(() => {
    (_, elm) = (house_ann(), add_dwelling("9 Elm Road"))
    move_in(sign_up("eve"), "9 Elm Rd")
    wait_until("2027-09-01")
    expect log_in("eve").delete("/homes/{elm}").status() == 204
    kill()
    wait_until("2030-01-15")
    start([])
    expect_one_late_renewal()
  })
}

// A build that had no renewals saved these files, after the same steps as in the test above.
const data_before_renewals: [(Str, [u8])] = embed "data_before_renewals/"

test "a credential that was saved before there were renewals gets one too" with scenarios {
  with_old_data(data_before_renewals, "2030-01-15", expect_one_late_renewal)
}

// ## Dwellings that now share an address

// A build that told more spellings apart saved these files on 2027-03-01. It has the houses
// "16 Oak St NW" and "16 Oak St N.W.", "Calle 10 #5-23" and "Calle 10 5-23", and "Işık Sokak 3" and
// "Isik Sokak 3", and the apartments "Basement" and "Basement Flat" at 12 Oak St. All are for one.
// Ann lives in the first, and a letter is in the mail to Bob at the second. Another is printed for
// Cy, at "Unıt 3", 5 Ash St.
const data_with_twins: [(Str, [u8])] = embed "data_with_twins/"

test "two dwellings that now have one address both stay, until staff give one its own"
    with scenarios {
  with_old_data(data_with_twins, "2027-03-02", () => {
    home = enter(log_in("bob"), "NH4F-BKQY-VR7N-PHMV")
    expect home.text_at("address.street") == "16 Oak St N.W."
      and statuses(log_in("ann")) == ["good"]
    expect outcome("16 Oak St NW") == "choose 16 Oak St NW or 16 Oak St N.W."
    expect outcome("Calle 10 5-23") == "choose Calle 10 #5-23 or Calle 10 5-23"
    expect outcome("12 Oak St, Basement Flat")
      == "choose 12 Oak St (Basement) or 12 Oak St (Basement Flat)"
    expect outcome("IŞIK SOKAK 3") == "choose Işık Sokak 3 or Isik Sokak 3"
    expect is_taken("16 Oak St N W")

    (staff, second) = (log_in("chief"), "/dwellings/{home.text_at("dwelling")}")
    expect staff.put(second, dwelling_form("16 Oak St N.W.", size: 2)).status() == 200
    expect staff.put(second, dwelling_form("16 Oak St N.W.", district: "south")).status() == 200
    expect staff.put(second, dwelling_form("18 Oak St NW")).status() == 200
    expect outcome("16 Oak St NW") == "letter to 16 Oak St NW"
    expect refusal(staff.put(second, dwelling_form("16 Oak St N.W."))) == "409 duplicate_address"
  })
}

test "a letter that an earlier build printed still has the right envelope" with scenarios {
  with_old_data(data_with_twins, "2027-03-02", () => {
    cy = log_in("cy")
    expect mark_mailed(last_letter(cy), 1).status() == 204
    expect enter(cy, "REMZ-W3AD-E559-YEF6").text_at("address.unit") == "Unıt 3"
  })
}
