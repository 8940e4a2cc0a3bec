// Approving a service, giving it a pass, and what it's told.
import server/scenarios { anonymous, day, wait }
import ./helpers {
  LocalService, account_id, add_dwelling, approve, dwelling_form, enter, get_code, last_letter,
  log_in, mail, move_in, put_ann_in_doubt, refusal, sign_up, statuses, with_server,
}

test "a service counts the homes that it was approved for, and a move shows from the next day"
    with scenarios {
  with_server(() => {
    (_, _) = (add_dwelling("12 Oak Street"), add_dwelling("9 Elm Road", district: "south"))
    (north, south, south_any) = (approve("north"), approve("south"), approve("south", "any_home"))
    answers = [north, south, south_any]
    ann = sign_up("ann")
    code = get_code(ann, "12 Oak St")
    expect answers.map(service => service.accepts("ann")) == [false, false, false]

    expect enter(ann, code).status() == 200
    move_in(ann, "9 Elm Rd", "second")
    expect answers.map(service => service.accepts("ann")) == [true, false, true]

    move_in(ann, "9 Elm Rd", "main")
    expect answers.map(service => service.accepts("ann")) == [true, false, true]
    wait(day)
    expect answers.map(service => service.accepts("ann")) == [false, true, true]
  })
}

test "a service is told yes about someone in doubt, until their deadline has passed"
    with scenarios {
  with_server(() => {
    (_, library) = (put_ann_in_doubt(), approve("north"))
    _ = mail(last_letter(log_in("ann")))
    wait(day * 30)
    expect library.accepts("ann")
    wait(day)
    expect not library.accepts("ann") and library.accepts("bob")
  })
}

test "a pass works for one service, until it's replaced or taken back, or its resident leaves"
    with scenarios {
  with_server(() => {
    (library, school, ann) = (approve("north"), approve("north"), sign_up("ann"))
    (first, second) = (library.pass_from(ann), library.pass_from(ann))
    expect refusal(library.ask(first)) == "422 unknown_pass" and library.ask(second).status() == 200
    expect refusal(school.ask(second)) == "422 unknown_pass"
    expect ann.get("/services").json_at("services.0.has_my_pass") == "true"

    expect ann.delete("/services/{library.id}/pass").status() == 204
    expect refusal(library.ask(second)) == "422 unknown_pass"

    third = library.pass_from(ann)
    expect ann.delete("/me").status() == 204
    expect scenarios.becomes_true(1m, () => library.ask(third).status() == 422)
  })
}

test "a pass is read as a code is, and its answer follows the dwelling's districts" with scenarios {
  with_server(() => {
    (oak, library, ann) = (add_dwelling("12 Oak St", size: 1), approve("north"), sign_up("ann"))
    move_in(ann, "12 Oak St")
    expect ann.delete("/services/{library.id}/pass").status() == 404

    typed = library.pass_from(ann).lower_ascii().replace("-", "\u{a0}")
    expect library.ask(typed).body == `{"lives_in_district":true}`

    southern = dwelling_form("12 Oak St", size: 1, district: "south")
    expect log_in("chief").put("/dwellings/{oak}", southern).status() == 200
    expect library.ask(typed).body == `{"lives_in_district":false}` and statuses(ann) == ["good"]
  })
}

test "a service's key works only for its question, and only until it's replaced or revoked"
    with scenarios {
  with_server(() => {
    (library, admin, ann) = (approve("north"), log_in("chief"), sign_up("ann"))
    pass = library.pass_from(ann)
    for path in ["/homes", "/claims", "/services", "/letters", "/dwellings?address=x"] {
      expect library.client.get(path).status() == 401
    }

    expect LocalService { ..library, client: admin }.ask(pass).status() == 401

    key = admin.post("/services/{library.id}/key", "").text_at("key")
    rekeyed = LocalService { ..library, client: anonymous().with_header("x-api-key", key) }
    expect library.ask(pass).status() == 401 and rekeyed.ask(pass).status() == 200

    expect admin.delete("/services/{library.id}").status() == 204
    expect rekeyed.ask(pass).status() == 401 and ann.get("/services").int_at("services.size") == 0
    expect admin.post("/services/{library.id}/key", "").status() == 404
  })
}

test "staff who aren't admins can't approve, rekey or revoke a service" with scenarios {
  with_server(() => {
    (library, sam) = (approve("north"), sign_up("sam"))
    expect log_in("chief").put("/staff/{account_id("sam")}", "").status() == 204
    expect sam.post("/services", `{"name":"A","district":"a","counts":"any_home"}`).status() == 403
    expect sam.post("/services/{library.id}/key", "").status() == 403
    expect sam.delete("/services/{library.id}").status() == 403
  })
}
