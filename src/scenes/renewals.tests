// The yearly renewal, and how it meets other doubts.
import server/scenarios { day, start, wait }
import ./helpers {
  add_dwelling, approve, claim_address, enter, first_warning, get_code, has_usual_words, house_ann,
  last_letter, log_in, mail, mark_mailed, move_in, print, queue, refusal, send_back, sign_up,
  standing, statuses, vouch, wait_until, with_server,
}

// Mails Ann's renewal letter on 2028-03-02, and returns its code.
fn mail_anns_renewal() -> Text {
  wait_until("2028-03-02")
  code = mail(last_letter(log_in("ann")))
  expect standing("ann") == "in_doubt doubted_for=renewal last_day=2028-04-01"
  code
}

test "each home in good standing shows its own due day, which an early code moves" with scenarios {
  with_server(() => {
    (_, elm) = (house_ann(), add_dwelling("9 Elm Road", size: 1))
    wait_until("2027-06-01")
    ann = log_in("ann")
    expect enter(ann, get_code(ann, "9 Elm Rd"), "second").text_at("renewal_due") == "2028-05-31"
    expect standing("ann") == "good renewal_due=2028-02-29"

    wait_until("2027-06-03")
    expect enter(ann, get_code(ann, "12 Oak St"), none).text_at("renewal_due") == "2028-06-02"
    expect standing("ann", 1) == "good renewal_due=2028-05-31"

    move_in(sign_up("bob"), "9 Elm Rd")
    expect standing("ann", 1) == "in_doubt doubted_for=newcomer"
    expect ann.delete("/homes/{elm}").status() == 204
    expect standing("ann", 1) == "moved_out last_day=2027-06-03"
  })
}

test "a renewal starts as its day begins, and ends the credential 30 days after a warning"
    with scenarios {
  with_server(() => {
    (_, library) = (house_ann(), approve("north"))
    wait_until("2028-02-28")
    wait(day - 1m, jumps: 4)
    expect standing("ann") == "good renewal_due=2028-02-29" and queue().is_empty()

    wait_until("2028-02-29")
    expect standing("ann") == "in_doubt doubted_for=renewal" and queue() == ["ann renewal"]
    id = last_letter(log_in("ann"))
    expect refusal(log_in("chief").delete("/letters/{id}")) == "409 letter_needed"
    expect print(id).text_at("text").contains(first_warning)

    _ = mail_anns_renewal()
    wait_until("2028-04-01")
    expect library.accepts("ann")
    wait_until("2028-04-02")
    expect not library.accepts("ann") and standing("ann") == "not_reconfirmed last_day=2028-04-01"
  })
}

test "a renewal's code keeps the first day, and leaves a second home alone" with scenarios {
  with_server(() => {
    (_, _) = (house_ann(), add_dwelling("9 Elm Road"))
    wait_until("2027-06-01")
    move_in(log_in("ann"), "9 Elm Rd", "second")
    code = mail_anns_renewal()
    expect standing("ann", 1) == "good renewal_due=2028-05-31"

    wait_until("2028-03-10")
    expect enter(log_in("ann"), code, none).text_at("first_day") == "2027-03-01"
    expect standing("ann") == "good renewal_due=2029-03-10"
    expect standing("ann", 1) == "good renewal_due=2028-05-31"
  })
}

test "a renewal spares a code that was asked for early" with scenarios {
  with_server(() => {
    _ = house_ann()
    wait_until("2028-02-25")
    code = get_code(log_in("ann"), "12 Oak St")
    wait_until("2028-02-29")
    expect standing("ann") == "in_doubt doubted_for=renewal" and queue() == ["ann renewal"]

    wait_until("2028-03-01")
    expect enter(log_in("ann"), code, none).status() == 200
    expect standing("ann") == "good renewal_due=2029-03-01" and queue().is_empty()
  })
}

test "a letter that's already waiting serves for a renewal, and renewals don't count toward the ten"
    with scenarios {
  with_server(() => {
    _ = house_ann()
    for number in 0..=9 { _ = add_dwelling("{number} Elm Road") }
    move_in(log_in("ann"), "0 Elm Road", "second")
    wait_until("2028-02-28")
    asked = claim_address(log_in("ann"), "12 Oak St").text_at("id")
    expect has_usual_words(print(asked), asked)

    wait_until("2028-02-29")
    expect statuses(log_in("ann")) == ["in_doubt", "in_doubt"]
    expect queue() == ["ann requested", "ann renewal"]
    expect refusal(mark_mailed(asked, 1)) == "409 stale_printing"
    for number in 1..=9 {
      expect claim_address(log_in("ann"), "{number} Elm Road").status() == 201
    }
  })
}

test "a newcomer's doubt replaces a renewal, with its deadline and its code" with scenarios {
  with_server(() => {
    house = house_ann()
    code = mail_anns_renewal()
    wait_until("2028-03-20")
    move_in(sign_up("cy"), "12 Oak St")
    expect standing("ann") == "in_doubt doubted_for=newcomer" and queue() == ["ann reconfirmation"]
    expect refusal(enter(log_in("ann"), code)) == "422 wrong_code"

    expect vouch(log_in("cy"), house, "ann").status() == 204
    expect standing("ann") == "good renewal_due=2029-02-28"
  })
}

test "a returned letter's doubt replaces a renewal, and its deadline moves only once"
    with scenarios {
  with_server(() => {
    (_, _) = (house_ann(), mail_anns_renewal())
    wait_until("2028-03-08")
    expect send_back(last_letter(log_in("ann"))).status() == 204
    expect standing("ann") == "in_doubt doubted_for=returned_letter"

    wait_until("2028-03-09")
    _ = mail(last_letter(log_in("ann")))
    expect standing("ann") == "in_doubt doubted_for=returned_letter last_day=2028-04-08"
    wait_until("2028-03-15")
    expect send_back(last_letter(log_in("ann"))).status() == 204 and queue().is_empty()
    expect standing("ann") == "in_doubt doubted_for=returned_letter last_day=2028-04-08"
  })
}

test "a newcomer or a returned letter that doesn't count leaves a renewal as it was"
    with scenarios {
  with_server(() => {
    _ = house_ann()
    wait_until("2028-02-29")
    code = mail(last_letter(log_in("ann")))

    // She was seen at nine in the morning, which is just under 365 days ago.
    move_in(sign_up("cy"), "12 Oak St")
    _ = get_code(sign_up("bob"), "12 Oak St")
    expect send_back(last_letter(log_in("bob"))).status() == 204
    expect standing("ann") == "in_doubt doubted_for=renewal last_day=2028-03-30"
    expect queue().is_empty() and enter(log_in("ann"), code).status() == 200
  })
}

test "a housemate's word settles a renewal, but not from the 730th day after one's own code"
    with scenarios {
  with_server(() => {
    house = house_ann()
    wait_until("2027-03-10")
    move_in(sign_up("bob"), "12 Oak St")
    wait_until("2028-03-01")
    expect vouch(log_in("bob"), house, "ann").status() == 204
    expect standing("ann") == "good renewal_due=2028-03-09" and queue().is_empty()
    expect log_in("ann").get("/claims").text_at("claims.1.status") == "withdrawn"

    wait_until("2028-03-09")
    expect standing(each("ann", "bob")) == "in_doubt doubted_for=renewal"
    expect refusal(vouch(log_in("bob"), house, "ann")) == "409 in_doubt"

    wait_until("2028-03-15")
    bob = log_in("bob")
    expect enter(bob, mail(last_letter(bob))).status() == 200
    expect vouch(bob, house, "ann").status() == 204
    expect standing("ann") == "good renewal_due=2029-02-28"

    wait_until("2029-03-01")
    move_in(log_in("bob"), "12 Oak St")
    expect vouch(log_in("bob"), house, "ann").status() == 204
    expect standing("ann") == "in_doubt doubted_for=renewal" and queue() == ["ann renewal"]

    _ = mail(last_letter(log_in("ann")))
    expect vouch(log_in("bob"), house, "ann").status() == 204
    expect standing("ann") == "in_doubt doubted_for=renewal last_day=2029-03-31"
  })
}

test "a housemate's word at the moment that a renewal starts leaves no doubt and no letter"
    with scenarios {
  with_server(() => {
    house = house_ann()
    wait_until("2027-03-10")
    move_in(sign_up("bob"), "12 Oak St")
    wait_until("2028-02-28")
    bob = log_in("bob")
    scenarios.move_clock(day)
    delay = each(0s, 1s, 2s)
    status = simulate(only: [], () => {
      wait(delay)
      vouch(bob, house, "ann").status()
    })

    wait(5s)
    expect status == 204 and standing("ann") == "good renewal_due=2028-03-09" and queue().is_empty()
  })
}

test "a newcomer's letter goes ahead of an older renewal, and their word is too late to settle it"
    with scenarios {
  with_server(() => {
    house = house_ann()
    wait_until("2029-03-05")
    cy = sign_up("cy")
    id = claim_address(cy, "12 Oak St").text_at("id")
    for page_size in [1, 50] { expect queue(page_size) == ["cy requested", "ann renewal"] }

    expect enter(cy, mail(id)).status() == 200
    expect log_in("ann").get("/claims").text_at("claims.1.status") == "withdrawn"
    expect queue() == ["ann reconfirmation"]
    expect vouch(cy, house, "ann").status() == 204
    expect standing("ann") == "in_doubt doubted_for=newcomer" and queue() == ["ann reconfirmation"]
  })
}

test "the queue has renewals after all other letters, and each group oldest first" with scenarios {
  with_server(() => {
    (_, _, _) = (house_ann(), add_dwelling("9 Elm Road"), add_dwelling("3 Mill Lane", size: 1))
    wait_until("2027-03-02")
    move_in(sign_up("bob"), "9 Elm Rd")
    wait_until("2028-02-20")
    move_in(sign_up("cy"), "3 Mill Lane")
    expect claim_address(log_in("cy"), "9 Elm Rd").status() == 201

    wait_until("2028-02-29")
    move_in(sign_up("di"), "3 Mill Lane")
    wait_until("2028-03-01")
    expect claim_address(log_in("di"), "9 Elm Rd").status() == 201
    for page_size in 1..=5 {
      expect queue(page_size)
        == ["cy requested", "cy reconfirmation", "di requested", "ann renewal", "bob renewal"]
    }
  })
}

test "whatever fails, a renewal and its one letter are saved together" with scenarios {
  with_server(() => {
    _ = house_ann()
    wait_until("2028-02-28")
    simulate(() => {
      scenarios.move_clock(day)
      wait(3s)
    })

    expect scenarios.becomes_true(2m, () => standing("ann") == "in_doubt doubted_for=renewal")
    scenarios.power_loss()
    start([])
    expect standing("ann") == "in_doubt doubted_for=renewal" and queue() == ["ann renewal"]
  })
}
