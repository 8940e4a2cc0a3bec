// What puts a credential in doubt, and what settles the doubt.
import json
import tasks
import server/scenarios { day, kill, start, wait }
import ./helpers {
  add_dwelling, claim_address, dwelling_form, enter, get_code, last_letter, log_in, mail, move_in,
  put_ann_in_doubt, queue, queued_ids, refusal, send_back, sign_up, standing, statuses, vouch,
  with_server,
}

// ## Newcomers

test "someone in doubt keeps their credential for as long as their letter isn't mailed"
    with scenarios {
  with_server(() => {
    _ = put_ann_in_doubt()
    wait(day * 400)
    ann = log_in("ann")
    expect ann.get("/homes").json_at("homes.0.holds_today") == "true"
    expect refusal(log_in("chief").delete("/letters/{last_letter(ann)}")) == "409 letter_needed"
  })
}

test "reconfirming on the last day keeps the credential, and doubts nobody else" with scenarios {
  with_server(() => {
    _ = put_ann_in_doubt()
    wait(day * 5)
    code = mail(last_letter(log_in("ann")))
    expect log_in("ann").get("/homes").text_at("homes.0.last_day") == "2027-04-05"

    wait(day * 30 + 14h)
    expect enter(log_in("ann"), code, none).text_at("first_day") == "2027-03-01"
    wait(day * 60)
    expect statuses(log_in("ann")) == ["good"] and statuses(log_in("bob")) == ["good"]
  })
}

test "a missed deadline ends a credential for good, and asking for more letters doesn't delay it"
    with scenarios {
  with_server(() => {
    _ = put_ann_in_doubt()
    first = mail(last_letter(log_in("ann")))
    wait(day * 20)
    second = get_code(log_in("ann"), "12 Oak St")
    wait(day * 10 + 15h)
    expect statuses(log_in("ann")) == ["not_reconfirmed"]
    expect refusal(enter(log_in("ann"), first)) == "422 wrong_code"

    scenarios.move_clock(0s - day)
    expect statuses(log_in("ann")) == ["not_reconfirmed"]
    scenarios.move_clock(day)

    // The later code still works, but now she's the newcomer.
    expect enter(log_in("ann"), second).text_at("first_day") == "2027-04-01"
    expect statuses(log_in("bob")) == ["in_doubt"]
  })
}

test "a code that was put by before the newcomer came doesn't settle the doubt" with scenarios {
  with_server(() => {
    (_, ann, bob) = (add_dwelling("12 Oak Street", size: 1), sign_up("ann"), sign_up("bob"))
    move_in(ann, "12 Oak St")
    spare = get_code(ann, "12 Oak St")
    move_in(bob, "12 Oak St")
    expect refusal(enter(ann, spare)) == "422 wrong_code"
    expect enter(ann, mail(last_letter(ann))).text_at("status") == "good"
  })
}

test "changing a home between main and second doesn't make its holder a newcomer" with scenarios {
  (first_kind, next_kind) = each(("main", "second"), ("second", "main"))
  with_server(() => {
    _ = add_dwelling("12 Oak Street", size: 4)
    move_in(sign_up("ann"), "12 Oak St")
    wait(day)
    move_in(sign_up("bob"), "12 Oak St", first_kind)
    wait(day * 39)
    move_in(log_in("bob"), "12 Oak St", next_kind)
    wait(day)

    // If Bob had arrived yesterday, he and Cy would fill half of the dwelling.
    move_in(sign_up("cy"), "12 Oak St")
    expect statuses(log_in("ann")) == ["good"] and statuses(log_in("cy")) == ["good"]
    expect statuses(log_in("bob")) == ["replaced", "good"]
    expect queue().is_empty()
  })
}

test "a reconfirmation goes to the name on the last letter that the resident answered"
    with scenarios {
  with_server(() => {
    (_, ann) = (add_dwelling("12 Oak St", size: 1), sign_up("ann"))
    for name in ["Ann Lea", "Ann Lee"] {
      form = json.object().put("name", name).put("address", "12 Oak St")
      expect enter(ann, mail(ann.post("/claims", form.finish()).text_at("id"))).status() == 200
    }

    move_in(sign_up("bob"), "12 Oak St")
    expect queue() == ["Ann Lee reconfirmation"]
  })
}

test "a dwelling's new size is first used when the next newcomer arrives" with scenarios {
  with_server(() => {
    house = add_dwelling("12 Oak St", size: 4)
    (ann, bob, cy) = (sign_up("ann"), sign_up("bob"), sign_up("cy"))
    for resident in [ann, bob] { move_in(resident, "12 Oak St") }
    smaller = dwelling_form("12 Oak St", size: 1)
    expect log_in("chief").put("/dwellings/{house}", smaller).status() == 200
    expect statuses(ann) == ["good"] and statuses(bob) == ["good"] and queue().is_empty()

    move_in(cy, "12 Oak St")
    for name in ["ann", "bob"] { expect standing(name) == "in_doubt doubted_for=newcomer" }
    expect statuses(cy) == ["good"]
  })
}

test "newcomers who arrive at the same time cause one letter to the earlier resident"
    with scenarios {
  with_server(() => {
    (_, ann) = (add_dwelling("12 Oak Street", size: 1), sign_up("ann"))
    move_in(ann, "12 Oak St")
    newcomers = [sign_up("bob"), sign_up("cy")]
    mailed = newcomers.map(newcomer => get_code(newcomer, "12 Oak St"))
    results =
      simulate(only: [], () => tasks.map_index(2, i => enter(newcomers[i], mailed[i]).status()))
    expect results == [200, 200]
    expect statuses(ann) == ["in_doubt"] and ann.get("/claims").int_at("claims.size") == 2
  })
}

test "a letter that's discarded just as a newcomer arrives still leaves one waiting"
    with scenarios {
  with_server(() => {
    (_, ann, bob) = (add_dwelling("12 Oak Street", size: 1), sign_up("ann"), sign_up("bob"))
    move_in(ann, "12 Oak St")
    (code, staff) = (get_code(bob, "12 Oak St"), log_in("chief"))
    spare = claim_address(ann, "12 Oak St").text_at("id")
    results = simulate(only: [], () => tasks.map_index(2, i => {
      if i == 0 { staff.delete("/letters/{spare}").status() } else { enter(bob, code).status() }
    }))

    waiting = queued_ids()
    expect statuses(ann) == ["in_doubt"] and waiting.size == 1
    expect results == [if waiting == [spare] { 409 } else { 204 }, 200]
  })
}

// ## Returned letters

test "a returned letter's code is dead, and a stranger's doubts nobody" with scenarios {
  with_server(() => {
    (_, ann, bob) = (add_dwelling("12 Oak Street"), sign_up("ann"), sign_up("bob"))
    move_in(ann, "12 Oak St")
    expect refusal(send_back(last_letter(ann))) == "409 not_in_mail"

    code = get_code(bob, "12 Oak St")
    expect send_back(last_letter(bob)).status() == 204
    expect refusal(enter(bob, code)) == "422 wrong_code"
    expect statuses(ann) == ["good"]
  })
}

test "a vacant dwelling doubts those who haven't confirmed since the letter was mailed"
    with scenarios {
  with_server(() => {
    _ = add_dwelling("12 Oak Street", size: 4)
    (ann, bob, cy) = (sign_up("ann"), sign_up("bob"), sign_up("cy"))
    move_in(ann, "12 Oak St")
    _ = get_code(bob, "12 Oak St")
    wait(day)
    move_in(cy, "12 Oak St")
    expect send_back(last_letter(bob), "dwelling_vacant").status() == 204
    expect ann.get("/homes").text_at("homes.0.doubted_for") == "returned_letter"
    expect statuses(cy) == ["good"]
  })
}

test "a letter that comes back counts once, even if its addressee has moved out since"
    with scenarios {
  with_server(() => {
    (oak, ann, bob) = (add_dwelling("12 Oak Street"), sign_up("ann"), sign_up("bob"))
    for resident in [ann, bob] { move_in(resident, "12 Oak St") }
    code = get_code(ann, "12 Oak St")
    in_mail = last_letter(ann)
    never_mailed = claim_address(ann, "12 Oak St").text_at("id")
    expect ann.delete("/homes/{oak}").status() == 204
    expect ann.get("/claims").text_at("claims.1.status") == "withdrawn"
    expect refusal(send_back(never_mailed, "dwelling_vacant")) == "409 not_in_mail"

    expect send_back(in_mail, "dwelling_vacant").status() == 204
    expect statuses(bob) == ["in_doubt"] and statuses(ann) == ["moved_out"]
    expect refusal(send_back(in_mail, "dwelling_vacant")) == "409 not_in_mail"
    expect refusal(enter(ann, code)) == "422 wrong_code"
  })
}

test "a newcomer who sends a resident's letter back doesn't shorten their time to answer"
    with scenarios {
  with_server(() => {
    _ = put_ann_in_doubt()
    _ = mail(last_letter(log_in("ann")))
    wait(day * 25)
    expect send_back(last_letter(log_in("ann"))).status() == 204

    wait(day * 10)
    _ = mail(last_letter(log_in("ann")))
    expect log_in("ann").get("/homes").text_at("homes.0.last_day") == "2027-05-05"

    // There's no third letter, unless she asks for one.
    expect send_back(last_letter(log_in("ann"))).status() == 204
    expect queue().is_empty()
    wait(day * 30)
    expect statuses(log_in("ann")) == ["in_doubt"]
    wait(day)
    expect statuses(log_in("ann")) == ["not_reconfirmed"]
  })
}

// ## Housemates

test "a newcomer's word settles the doubt that they caused, and saves the letter" with scenarios {
  with_server(() => {
    studio = put_ann_in_doubt()
    (ann, bob, cy) = (log_in("ann"), log_in("bob"), sign_up("cy"))
    expect refusal(vouch(ann, studio, "bob")) == "409 in_doubt"
    expect vouch(cy, studio, "ann").status() == 404
    for name in ["bob", "cy", "nobody"] {
      expect refusal(vouch(bob, studio, name)) == "422 no_such_housemate"
    }

    expect vouch(bob, studio, "ann").status() == 204
    expect statuses(ann) == ["good"] and queue().is_empty()
  })
}

test "a housemate's word doesn't outweigh a returned letter, or bring back an ended credential"
    with scenarios {
  with_server(() => {
    studio = put_ann_in_doubt()
    (ann, bob) = (log_in("ann"), log_in("bob"))
    _ = mail(last_letter(ann))
    expect send_back(last_letter(ann)).status() == 204
    move_in(bob, "12 Oak St")
    expect vouch(bob, studio, "ann").status() == 204 and statuses(ann) == ["in_doubt"]

    _ = mail(last_letter(ann))
    wait(day * 31)
    expect refusal(vouch(log_in("bob"), studio, "ann")) == "422 no_such_housemate"
  })
}

test "a housemate's word is as fresh as their own code, and no fresher" with scenarios {
  with_server(() => {
    house = add_dwelling("12 Oak Street", size: 6)
    for name in ["ann", "bob", "cy"] { move_in(sign_up(name), "12 Oak St") }
    wait(day * 300)
    move_in(sign_up("di"), "12 Oak St")
    expect vouch(log_in("di"), house, "ann").status() == 204
    expect vouch(log_in("bob"), house, "cy").status() == 204

    wait(day * 100)
    move_in(sign_up("ed"), "12 Oak St")
    expect statuses(log_in("ann")) == ["good"] and statuses(log_in("cy")) == ["in_doubt"]

    // Di hasn't entered a code since Ed came.
    expect vouch(log_in("di"), house, "cy").status() == 204
    expect statuses(log_in("cy")) == ["in_doubt"]
  })
}

// ## Failures

test "whatever fails, a newcomer's credential and the other resident's letter are saved together"
    with scenarios {
  with_server(() => {
    (_, ann, bob) = (add_dwelling("12 Oak Street", size: 1), sign_up("ann"), sign_up("bob"))
    move_in(ann, "12 Oak St")
    (code, retrying) = (get_code(bob, "12 Oak St"), bob.with_header("idempotency-key", "k"))
    reply = simulate(() => enter(retrying, code))
    if reply.end is :status(200) { expect statuses(bob) == ["good"] }
    expect statuses(ann) == if statuses(bob).is_empty() { ["good"] } else { ["in_doubt"] }

    expect enter(retrying, code).status() == 200
    scenarios.power_loss()
    start([])
    expect statuses(bob) == ["good"] and ann.get("/claims").int_at("claims.size") == 2
  })
}

test "a deadline that passes while the server is down has ended the credential" with scenarios {
  with_server(() => {
    _ = put_ann_in_doubt()
    _ = mail(last_letter(log_in("ann")))
    kill()
    wait(day * 40)
    start([])
    expect log_in("ann").get("/homes").text_at("homes.0.last_day") == "2027-03-31"
    expect statuses(log_in("ann")) == ["not_reconfirmed"]
  })
}
