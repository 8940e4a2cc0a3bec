// Entering a code, and the credential that it starts.
import tasks
import server/scenarios { day, wait }
import ./helpers {
  add_dwelling, claim_address, enter, get_code, log_in, mail, move_in, print, refusal, sign_up,
  statuses, with_server,
}

test "a mailed code starts a credential, once, and only for the resident that it was sent to"
    with scenarios {
  with_server(() => {
    (oak, ann, bob) = (add_dwelling("12 Oak Street"), sign_up("ann"), sign_up("bob"))
    id = claim_address(ann, "12 Oak St").text_at("id")
    superseded = print(id).text_at("code")
    expect refusal(enter(ann, superseded)) == "422 wrong_code"

    code = mail(id)
    expect refusal(enter(ann, superseded)) == "422 wrong_code"
    expect refusal(enter(bob, code)) == "422 wrong_code"
    expect refusal(enter(ann, code, none)) == "400 kind_needed"
    expect statuses(ann).is_empty()

    home = enter(ann, code.lower_ascii())
    expect home.text_at("dwelling") == oak and home.text_at("first_day") == "2027-03-01"
    expect refusal(enter(ann, code)) == "422 wrong_code"
    expect statuses(ann) == ["good"] and statuses(bob).is_empty()
  })
}

test "a code works with another kind of space or dash between its groups" with scenarios {
  with_server(() => {
    _ = add_dwelling("12 Oak Street", size: 1)
    for at, joiner in ["\u{a0}", "\u{3000}", "\u{2010}", "\u{2011}", "\u{2013}", "\u{2212}"] {
      resident = sign_up("r{at}")
      code = get_code(resident, "12 Oak St")
      expect enter(resident, code.replace("-", joiner)).status() == 200
    }
  })
}

test "a code works through the 30th day after it's mailed" with scenarios {
  with_server(() => {
    _ = add_dwelling("12 Oak Street")
    (early, late) = (get_code(sign_up("ann"), "12 Oak St"), get_code(sign_up("bob"), "12 Oak St"))
    wait(day * 30 + 14h)
    expect enter(log_in("ann"), early).text_at("first_day") == "2027-03-31"
    wait(1h)
    expect refusal(enter(log_in("bob"), late)) == "422 wrong_code"
    expect log_in("bob").get("/claims").text_at("claims.0.status") == "expired"
  })
}

test "a new main home takes over tomorrow, and a spare code can't undo a move" with scenarios {
  with_server(() => {
    (_, elm, ann) = (add_dwelling("12 Oak Street"), add_dwelling("9 Elm Road"), sign_up("ann"))
    move_in(ann, "12 Oak St")
    spare_for_oak = get_code(ann, "12 Oak St")
    move_in(ann, "9 Elm Rd")
    homes = ann.get("/homes")
    expect homes.text_at("homes.0.last_day") == "2027-03-01"
    expect homes.text_at("homes.1.first_day") == "2027-03-02"
    expect refusal(enter(ann, spare_for_oak)) == "422 wrong_code"

    spare_for_elm = get_code(ann, "9 Elm Rd")
    expect ann.delete("/homes/{elm}").status() == 204 and ann.delete("/homes/{elm}").status() == 404
    expect refusal(enter(ann, spare_for_elm)) == "422 wrong_code"
    expect statuses(ann) == ["replaced", "moved_out"]
  })
}

test "codes that are entered at the same time are each used once, and leave one main home"
    with scenarios {
  with_server(() => {
    (_, _, ann) = (add_dwelling("12 Oak Street"), add_dwelling("9 Elm Road"), sign_up("ann"))
    mailed = [get_code(ann, "12 Oak St"), get_code(ann, "9 Elm Rd")]
    results = simulate(only: [], () => tasks.map_index(4, i => enter(ann, mailed[i % 2]).status()))
    expect results.sorted() == [200, 200, 422, 422] and statuses(ann) == ["replaced", "good"]
  })
}
