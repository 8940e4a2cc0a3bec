// Printing and mailing letters.
import server/scenarios { day, wait }
import ./helpers {
  add_dwelling, claim_address, dwelling_form, enter, first_warning, has_usual_words, last_letter,
  log_in, mail, mark_mailed, move_in, print, put_ann_in_doubt, queue, queued_ids, refusal,
  send_back, sign_up, statuses, warning, with_server,
}

// ## The queue

test "staff print a letter and mail its latest printing, and its code is never saved"
    with scenarios {
  with_server(() => {
    (_, staff, ann) = (add_dwelling("12 Oak Street", "2"), log_in("chief"), sign_up("ann"))
    id = claim_address(ann, "12 Oak St #2").text_at("id")
    expect queued_ids() == [id]
    expect ann.post("/letters/{id}/print", "").status() == 403
    expect refusal(staff.post("/letters/{id}/mailed", `{"printing":0}`)) == "409 wrong_printing"

    first = staff.post("/letters/{id}/print", "")
    second = staff.with_header("idempotency-key", "k").post("/letters/{id}/print", "")
    code = second.text_at("code")
    expect code != first.text_at("code") and second.text_at("text").contains(code)
    expect second.json_at("envelope") == `["Resident ann","12 Oak Street","Apt 2","Elmford 40100"]`
    expect scenarios.count_writes_containing(code) == 0

    expect refusal(staff.post("/letters/{id}/mailed", `{"printing":1}`)) == "409 wrong_printing"
    expect staff.post("/letters/{id}/mailed", `{"printing":2}`).status() == 204
    expect queue().is_empty()
    expect ann.get("/claims").text_at("claims.0.status") == "mailed"
    expect refusal(staff.post("/letters/{id}/print", "")) == "409 not_waiting"
    expect refusal(staff.delete("/letters/{id}")) == "409 not_waiting"
  })
}

test "the queue comes in pages, and loses a letter that's discarded or whose resident leaves"
    with scenarios {
  with_server(() => {
    (_, staff) = (add_dwelling("9 Elm Road"), log_in("chief"))
    (ann, bob) = (sign_up("ann"), sign_up("bob"))
    for resident in [ann, bob] { expect claim_address(resident, "9 Elm Road").status() == 201 }
    page = staff.get("/letters?limit=1")
    expect page.text_at("letters.0.name") == "Resident ann"
    expect staff.get("/letters?from={page.text_at("next")}").text_at("letters.0.name")
      == "Resident bob"

    expect staff.delete("/letters/{page.text_at("letters.0.id")}").status() == 204
    expect ann.get("/claims").text_at("claims.0.status") == "withdrawn"
    expect bob.delete("/me").status() == 204
    expect scenarios.becomes_true(1m, () => queue().is_empty())
  })
}

test "a page of the queue has from 1 to 200 letters" with scenarios {
  with_server(() => {
    for (limit, status) in [(0, 400), (1, 200), (200, 200), (201, 400)] {
      expect log_in("chief").get("/letters?limit={limit}").status() == status
    }
  })
}

test "staff can't print their own letters" with scenarios {
  with_server(() => {
    (_, staff) = (add_dwelling("9 Elm Road"), log_in("chief"))
    id = claim_address(staff, "9 Elm Road").text_at("id")
    expect refusal(staff.post("/letters/{id}/print", "")) == "403 own_letter"
  })
}

// ## What a letter says

test "an envelope adds Apt to an apartment's line, unless that plainly says so already"
    with scenarios {
  with_server(() => {
    ann = sign_up("ann")
    for (unit, line) in [
      ("Basement", "Apt Basement"),
      ("Ste. 4", "Ste. 4"),
      ("5#", "5#"),
      ("UNIT 6", "UNIT 6"),
      ("Unıt 7", "Apt Unıt 7"),
      ("Flat´s", "Flat´s"),
      ("Flat’s 8", "Apt Flat’s 8"),
    ] {
      chosen = add_dwelling("12 Oak St", unit, size: 1)
      id = claim_address(ann, "12 Oak St", chosen).text_at("id")
      expect print(id).text_at("envelope.2") == line
    }
  })
}

test "a letter warns someone in doubt at that dwelling, and gives their deadline once they have one"
    with scenarios {
  with_server(() => {
    (_, _) = (add_dwelling("12 Oak Street", size: 1), add_dwelling("9 Elm Road"))
    first = claim_address(sign_up("ann"), "12 Oak St").text_at("id")
    expect has_usual_words(print(first), first)
    expect enter(log_in("ann"), mail(first)).status() == 200

    wait(day)
    move_in(sign_up("bob"), "12 Oak St")
    warned = last_letter(log_in("ann"))
    text = print(warned).text_at("text")
    expect text.contains(first_warning)
      and not text.contains("bob")
      and not text.contains("newcomer")
    wait(day)
    expect mark_mailed(warned, 1).status() == 204
    expect log_in("ann").get("/homes").text_at("homes.0.last_day") == "2027-04-02"

    wait(day * 17)
    again = claim_address(log_in("ann"), "12 Oak St").text_at("id")
    dated = print(again).text_at("text")
    expect dated.contains("{warning} by 2027-04-02.") and not dated.contains("30 days")
    for (name, typed) in [("ann", "9 Elm Rd"), ("bob", "12 Oak St")] {
      other = claim_address(log_in(name), typed).text_at("id")
      expect has_usual_words(print(other), other)
    }
  })
}

test "a second try's letter gives 30 days again, and doesn't tell of the return" with scenarios {
  with_server(() => {
    (_, ann) = (put_ann_in_doubt(), log_in("ann"))
    first = last_letter(ann)
    before = print(first).text_at("text")
    expect mark_mailed(first, 1).status() == 204 and send_back(first).status() == 204

    // The code and the reference come after this.
    after = print(last_letter(ann)).text_at("text")
    expect after.contains(first_warning)
    expect after.cut_text("only for you").0 == before.cut_text("only for you").0
  })
}

// ## Printings that have gone out of date

test "a printing isn't mailed once its address has been corrected" with scenarios {
  with_server(() => {
    (oak, staff, ann) = (add_dwelling("21 Oak Street"), log_in("chief"), sign_up("ann"))
    id = claim_address(ann, "21 Oak St").text_at("id")
    first = print(id)
    expect staff.put("/dwellings/{oak}", dwelling_form("23 Oak Street")).status() == 200
    expect refusal(mark_mailed(id, 1)) == "409 stale_printing"
    expect refusal(mark_mailed(id, 2)) == "409 wrong_printing"
    expect queued_ids() == [id]

    second = print(id)
    expect second.text_at("envelope.1") == "23 Oak Street"
    expect refusal(mark_mailed(id, 1)) == "409 wrong_printing"
    expect mark_mailed(id, 2).status() == 204
    expect refusal(enter(ann, first.text_at("code"))) == "422 wrong_code"
    expect enter(ann, second.text_at("code")).status() == 200
  })
}

test "a correction stops no letter whose envelope it leaves alone, or that's already mailed"
    with scenarios {
  with_server(() => {
    (oak, staff, ann) = (add_dwelling("21 Oak Street", "2"), log_in("chief"), sign_up("ann"))
    id = claim_address(ann, "21 Oak St #2").text_at("id")
    code = print(id).text_at("code")
    resized = dwelling_form("21 Oak Street", each("2", "Apt 2"), size: 5, district: "south")
    expect staff.put("/dwellings/{oak}", resized).status() == 200
    expect mark_mailed(id, 1).status() == 204

    expect staff.put("/dwellings/{oak}", dwelling_form("21 Ash Street", "2")).status() == 200
    expect refusal(mark_mailed(id, 1)) == "409 not_waiting"
    expect enter(ann, code).status() == 200
  })
}

test "a printing from before a doubt starts no deadline" with scenarios {
  with_server(() => {
    (_, ann) = (add_dwelling("12 Oak Street", size: 1), sign_up("ann"))
    move_in(ann, "12 Oak St")
    id = claim_address(ann, "12 Oak St").text_at("id")
    expect has_usual_words(print(id), id)
    move_in(sign_up("bob"), "12 Oak St")
    expect refusal(mark_mailed(id, 1)) == "409 stale_printing"
    expect statuses(ann) == ["in_doubt"] and not ann.get("/homes").contains("last_day")
    expect queued_ids() == [id]

    expect print(id).text_at("text").contains(first_warning)
    expect mark_mailed(id, 2).status() == 204
    expect ann.get("/homes").text_at("homes.0.last_day") == "2027-03-31"
  })
}

test "a printing with a deadline isn't mailed once that has passed" with scenarios {
  with_server(() => {
    _ = put_ann_in_doubt()
    wait(day * 2)
    _ = mail(last_letter(log_in("ann")))
    wait(day * 17)
    id = claim_address(log_in("ann"), "12 Oak St").text_at("id")
    expect print(id).text_at("text").contains("{warning} by 2027-04-02.")

    wait(day * 14)
    expect refusal(mark_mailed(id, 1)) == "409 stale_printing"
    expect has_usual_words(print(id), id)
    expect mark_mailed(id, 2).status() == 204
  })
}
