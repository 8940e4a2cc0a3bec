// Asking for a letter, and cancelling it.
import tasks
import server/scenarios { TestClient, anonymous, day, kill, start, wait }
import ./helpers {
  account_id, add_dwelling, cancel, claim_address, enter, get_code, house_ann, is_taken,
  last_letter, log_in, mail, mark_mailed, move_in, print, put_ann_in_doubt, queue, refusal,
  send_back, sign_up, standing, statuses, wait_until, with_server,
}

// Returns the status of each letter to the resident, oldest first.
fn letter_statuses(resident: TestClient) -> List<Text> {
  letters = resident.get("/claims")
  List.filled_by(letters.int_at("claims.size"), at => letters.text_at("claims.{at}.status"))
}

// ## Asking for a letter

test "an address that could mean several apartments gets no letter until one is chosen"
    with scenarios {
  with_server(() => {
    (_, second) = (add_dwelling("12 Oak Street", "1"), add_dwelling("12 Oak Street", "2"))
    (elsewhere, ann) = (add_dwelling("9 Elm Road"), sign_up("ann"))

    unclear = claim_address(ann, "12 Oak St")
    expect refusal(unclear) == "409 choose_dwelling" and unclear.int_at("choices.size") == 2
    expect refusal(claim_address(ann, "12 Oak St", elsewhere)) == "409 choose_dwelling"
    expect refusal(claim_address(ann, "12 Oak St Apt 1", second)) == "409 choose_dwelling"
    expect refusal(claim_address(ann, "12 Oak St Apt 3")) == "422 unknown_address"
    expect ann.get("/claims").int_at("claims.size") == 0

    expect claim_address(ann, "12 Oak St", second).text_at("address.unit") == "2"
    expect claim_address(ann, "12 Oak St #1").text_at("address.unit") == "1"
    expect ann.get("/claims").int_at("claims.size") == 2
  })
}

test "a house with an annex and a building's only known apartment both need a choice"
    with scenarios {
  with_server(() => {
    (house, _) = (add_dwelling("3 Mill Lane"), add_dwelling("3 Mill Lane", "Annex"))
    (_, ann) = (add_dwelling("5 Mill Lane", "7"), sign_up("ann"))
    expect refusal(claim_address(ann, "3 Mill Lane")) == "409 choose_dwelling"
    expect refusal(claim_address(ann, "5 Mill Lane")) == "409 choose_dwelling"
    expect claim_address(ann, "3 Mill Lane", house).status() == 201
  })
}

test "a raised digit or a fraction doesn't send a letter to another house" with scenarios {
  with_server(() => {
    (_, _) = (add_dwelling("Canal Road 122"), add_dwelling("2 Ash Street", "121"))
    ann = sign_up("ann")
    for typed in ["Canal Road 12²", "12½ Ash St"] {
      expect claim_address(ann, typed).status() == 422
    }

    (upstairs, half) = (add_dwelling("Canal Road 12", "2"), add_dwelling("12 1/2 Ash Street"))
    expect claim_address(ann, "Canal Road 12²", upstairs).status() == 201
    expect claim_address(ann, "12½ Ash St", half).status() == 201
  })
}

test "an apartment with a minus sign is one of its own, and always has to be chosen"
    with scenarios {
  with_server(() => {
    (basement, _) = (add_dwelling("3 High St", "-1"), add_dwelling("3 High St", "2"))
    ann = sign_up("ann")
    for typed in ["3 High St, Apt 1", "3 High St, Apt -1"] {
      alone = claim_address(ann, typed)
      expect refusal(alone) == "409 choose_dwelling"
      expect alone.int_at("choices.size") == 1 and alone.text_at("choices.0.id") == basement
    }

    expect ann.get("/claims").int_at("claims.size") == 0

    first = add_dwelling("3 High St", "1")
    for unit in ["Apt -1", "Apt-1", "−1", "Suite 1"] { expect is_taken("3 High St", unit) }

    typed = each("3 High St, Apt 1", "3 High St -1")
    both = claim_address(ann, typed)
    expect refusal(both) == "409 choose_dwelling" and both.int_at("choices.size") == 2
    for (id, line) in [(basement, "Apt -1"), (first, "Apt 1")] {
      expect both.contains(id)
      expect print(claim_address(ann, typed, id).text_at("id")).text_at("envelope.2") == line
    }

    expect claim_address(ann, "3 High St, Apt 2").text_at("address.unit") == "2"
  })
}

test "a resident gets one waiting letter for each dwelling, and ten letters in 30 days"
    with scenarios {
  with_server(() => {
    for number in 0..=10 { _ = add_dwelling("{number} Elm Road") }
    ann = sign_up("ann")
    for number in 0..10 {
      expect claim_address(ann, "{number} Elm Road").status() == 201
    }

    expect refusal(claim_address(ann, "0 Elm Road")) == "409 letter_waiting"

    wait(day * 29)
    expect refusal(claim_address(ann, "10 Elm Road")) == "429 too_many_letters"
    wait(day)
    expect claim_address(log_in("ann"), "10 Elm Road").status() == 201
  })
}

// ## Cancelling a letter

test "a cancelled letter leaves the queue, and its resident may ask for another" with scenarios {
  with_server(() => {
    (_, ann) = (add_dwelling("12 Oak Street"), sign_up("ann"))
    first = ann.post("/claims", `{"name":"Ann Lea","address":"12 Oak St"}`).text_at("id")
    expect cancel(ann, first).status() == 204
    expect letter_statuses(ann) == ["withdrawn"] and queue().is_empty()

    expect ann.post("/claims", `{"name":"Ann Lee","address":"12 Oak St"}`).status() == 201
    expect refusal(cancel(ann, first)) == "409 not_open" and queue() == ["Ann Lee requested"]
  })
}

test "a letter that's cancelled after its printing can't be mailed, printed or used"
    with scenarios {
  with_server(() => {
    (_, ann) = (add_dwelling("12 Oak Street"), sign_up("ann"))
    id = claim_address(ann, "12 Oak St").text_at("id")
    code = print(id).text_at("code")
    expect cancel(ann, id).status() == 204
    expect refusal(mark_mailed(id, 1)) == "409 not_waiting"
    expect refusal(print(id)) == "409 not_waiting"
    expect refusal(enter(ann, code)) == "422 wrong_code"
  })
}

test "cancelling a mailed letter stops its code and no other" with scenarios {
  with_server(() => {
    _ = add_dwelling("12 Oak Street")
    (lost_code, lost) = (get_code(sign_up("ann"), "12 Oak St"), last_letter(log_in("ann")))
    wait_until("2027-03-05")
    ann = log_in("ann")
    (code, second) = (get_code(ann, "12 Oak St"), last_letter(ann))
    expect cancel(ann, lost).status() == 204
    expect refusal(enter(ann, lost_code)) == "422 wrong_code"
    expect enter(ann, code).text_at("kind") == "main"
    for id in [lost, second] { expect refusal(cancel(ann, id)) == "409 not_open" }
    expect letter_statuses(ann) == ["withdrawn", "used"]
  })
}

test "a cancelled letter leaves a home as it was, unless it comes back" with scenarios {
  with_server(() => {
    _ = house_ann()
    wait_until("2027-06-01")
    (code, id) = (get_code(log_in("ann"), "12 Oak St"), last_letter(log_in("ann")))
    expect cancel(log_in("ann"), id).status() == 204
    expect standing("ann") == "good renewal_due=2028-02-29"

    wait_until("2027-06-10")
    expect send_back(id).status() == 204
    expect standing("ann") == "in_doubt doubted_for=returned_letter"
    expect refusal(cancel(log_in("ann"), id)) == "409 not_open"
    expect refusal(enter(log_in("ann"), code)) == "422 wrong_code"
  })
}

test "cancelling someone else's letter gets the same reply as for one that doesn't exist"
    with scenarios {
  with_server(() => {
    (_, _, sam) = (put_ann_in_doubt(), add_dwelling("9 Elm Road"), sign_up("sam"))
    (ann, admin) = (log_in("ann"), log_in("chief"))
    expect admin.put("/staff/{account_id("sam")}", "").status() == 204
    expect claim_address(ann, "9 Elm Rd").status() == 201
    for at in 0..3 {
      id = ann.get("/claims").text_at("claims.{at}.id")
      expect cancel(anonymous(), id).status() == 401
      for other in [log_in("bob"), sam, admin] {
        (hers, unknown) = (cancel(other, id), cancel(other, "nothing"))
        expect hers.status() == 404 and unknown.status() == 404 and hers.body == unknown.body
      }
    }

    expect letter_statuses(ann) == ["used", "waiting", "waiting"]
  })
}

test "a mailed letter can be cancelled until it expires" with scenarios {
  with_server(() => {
    (_, _, ann) = (add_dwelling("12 Oak Street"), add_dwelling("9 Elm Road"), sign_up("ann"))
    ids = ["12 Oak St", "9 Elm Rd"].map(typed => claim_address(ann, typed).text_at("id"))
    for id in ids { _ = mail(id) }
    wait_until("2027-03-31")
    expect cancel(log_in("ann"), ids[0]).status() == 204
    wait_until("2027-04-01")
    expect refusal(cancel(log_in("ann"), ids[1])) == "409 not_open"
    expect letter_statuses(log_in("ann")) == ["withdrawn", "expired"]
  })
}

test "cancelled letters count toward the ten, and outlast a restart" with scenarios {
  with_server(() => {
    (_, ann) = (add_dwelling("12 Oak Street"), sign_up("ann"))
    for _ in 0..10 {
      expect cancel(ann, claim_address(ann, "12 Oak St").text_at("id")).status() == 204
    }

    expect refusal(claim_address(ann, "12 Oak St")) == "429 too_many_letters"
    kill()
    start([])
    expect letter_statuses(ann) == List.filled(10, "withdrawn") and queue().is_empty()
  })
}

test "the registry's own letters can't be cancelled, whatever their status" with scenarios {
  is_renewal = each(false, true)
  with_server(() => {
    if is_renewal {
      _ = house_ann()
      wait_until("2028-02-29")
    } else {
      _ = put_ann_in_doubt()
    }

    ann = log_in("ann")
    id = last_letter(ann)
    expect refusal(cancel(ann, id)) == "409 not_requested"
    code = mail(id)
    expect refusal(cancel(ann, id)) == "409 not_requested"
    expect enter(ann, code).status() == 200
    expect refusal(cancel(ann, id)) == "409 not_requested"
  })
}

test "a letter that a doubt is waiting for can't be cancelled, and cancelling moves no deadline"
    with scenarios {
  cause = each("newcomer", "returned_letter", "renewal")
  with_server(() => {
    (_, _) = (house_ann(), add_dwelling("9 Elm Road"))
    wait_until("2028-02-28")
    (_, in_mail) = (get_code(log_in("ann"), "12 Oak St"), last_letter(log_in("ann")))
    needed = claim_address(log_in("ann"), "12 Oak St").text_at("id")
    wait_until("2028-03-02")
    if cause == "newcomer" { move_in(sign_up("bob"), "12 Oak St") }
    if cause == "returned_letter" { expect send_back(in_mail).status() == 204 }

    ann = log_in("ann")
    expect refusal(cancel(ann, needed)) == "409 letter_needed"
    expect print(needed).status() == 200 and refusal(cancel(ann, needed)) == "409 letter_needed"

    // Only a renewal leaves a code in the mail. No doubt needs that, or a letter elsewhere.
    if cause == "renewal" { expect cancel(ann, in_mail).status() == 204 }
    expect cancel(ann, claim_address(ann, "9 Elm Rd").text_at("id")).status() == 204
    expect standing("ann") == "in_doubt doubted_for={cause}" and queue() == ["ann requested"]

    code = mail(needed)
    expect cancel(ann, needed).status() == 204 and refusal(enter(ann, code)) == "422 wrong_code"
    expect cancel(ann, claim_address(ann, "12 Oak St").text_at("id")).status() == 204
    expect standing("ann") == "in_doubt doubted_for={cause} last_day=2028-04-01"
    wait_until("2028-04-02")
    expect standing("ann") == "not_reconfirmed last_day=2028-04-01"
  })
}

test "once a doubt has its deadline, staff can't discard a spare letter but its resident may cancel"
    with scenarios {
  with_server(() => {
    (_, ann) = (put_ann_in_doubt(), log_in("ann"))
    _ = mail(last_letter(ann))
    expect standing("ann") == "in_doubt doubted_for=newcomer last_day=2027-03-31"

    spare = claim_address(ann, "12 Oak St").text_at("id")
    expect refusal(log_in("chief").delete("/letters/{spare}")) == "409 letter_needed"
    expect cancel(ann, spare).status() == 204
    expect standing("ann") == "in_doubt doubted_for=newcomer last_day=2027-03-31"
  })
}

test "a letter that's cancelled just as it's mailed and its code is entered is never used too"
    with scenarios {
  with_server(() => {
    (_, staff, ann) = (add_dwelling("12 Oak Street"), log_in("chief"), sign_up("ann"))
    id = claim_address(ann, "12 Oak St").text_at("id")
    code = print(id).text_at("code")
    results = simulate(only: [], () => tasks.map_index(3, i => match i {
      0 => staff.post("/letters/{id}/mailed", `{"printing":1}`).status()
      1 => cancel(ann, id).status()
      else => enter(ann, code).status()
    }))

    if statuses(ann).is_empty() {
      expect results is [204 | 409, 204, 422] and letter_statuses(ann) == ["withdrawn"]
    } else {
      expect results == [204, 409, 200] and letter_statuses(ann) == ["used"]
    }

    expect refusal(enter(ann, code)) == "422 wrong_code"
  })
}

test "a letter that's cancelled just as a newcomer arrives still leaves one waiting"
    with scenarios {
  with_server(() => {
    (_, ann, bob) = (add_dwelling("12 Oak Street", size: 1), sign_up("ann"), sign_up("bob"))
    move_in(ann, "12 Oak St")
    (code, spare) = (get_code(bob, "12 Oak St"), claim_address(ann, "12 Oak St").text_at("id"))
    results = simulate(only: [], () => tasks.map_index(2, i => {
      if i == 0 { cancel(ann, spare).status() } else { enter(bob, code).status() }
    }))

    expect results is [204 | 409, 200] and statuses(ann) == ["in_doubt"]
    expect queue() == [if results[0] == 204 { "ann reconfirmation" } else { "ann requested" }]
  })
}

test "whatever fails, a code stays dead once its letter's cancelling is answered" with scenarios {
  with_server(() => {
    (_, ann) = (add_dwelling("12 Oak Street"), sign_up("ann"))
    (code, id) = (get_code(ann, "12 Oak St"), last_letter(ann))
    retrying = ann.with_header("idempotency-key", "k")
    reply = simulate(() => cancel(retrying, id))
    if reply.end is :status(204) { expect letter_statuses(ann) == ["withdrawn"] }

    expect cancel(retrying, id).status() == 204
    scenarios.power_loss()
    start([])
    expect refusal(enter(ann, code)) == "422 wrong_code"
  })
}
