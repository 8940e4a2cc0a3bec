// These tests run the real server on a simulated network, disk and clock.
import json
import server/access_test { Customer }
import server/request_search
import server/scenarios { TestClient, anonymous, day, wait }
import server/two_worlds
import ./scenes/helpers {
  LocalService, account_id, add_dwelling, approve, cancel, claim_address, enter, get_code,
  last_letter, log_in, mail, move_in, put_ann_in_doubt, refusal, send_back, sign_up, vouch,
  with_server,
}

// ## Services

test "a service counts the homes that it was approved for, and a move shows from the next day"
    with scenarios {
  with_server(() => {
    (_, _) = (add_dwelling("12 Oak Street"), add_dwelling("9 Elm Road", district: "south"))
    (north, south, south_any) = (approve("north"), approve("south"), approve("south", "any_home"))
    answers = [north, south, south_any]
    ann = sign_up("ann")
    code = get_code(ann, "12 Oak St")
    expect answers.map(service => service.accepts("ann")) == [false, false, false]

    expect enter(ann, code).status() == 200
    move_in(ann, "9 Elm Rd", "second")
    expect answers.map(service => service.accepts("ann")) == [true, false, true]

    move_in(ann, "9 Elm Rd", "main")
    expect answers.map(service => service.accepts("ann")) == [true, false, true]
    wait(day)
    expect answers.map(service => service.accepts("ann")) == [false, true, true]
  })
}

test "a service is told yes about someone in doubt, until their deadline has passed"
    with scenarios {
  with_server(() => {
    (_, library) = (put_ann_in_doubt(), approve("north"))
    _ = mail(last_letter(log_in("ann")))
    wait(day * 30)
    expect library.accepts("ann")
    wait(day)
    expect not library.accepts("ann") and library.accepts("bob")
  })
}

test "a pass works for one service, until it's replaced or taken back, or its resident leaves"
    with scenarios {
  with_server(() => {
    (library, school, ann) = (approve("north"), approve("north"), sign_up("ann"))
    (first, second) = (library.pass_from(ann), library.pass_from(ann))
    expect refusal(library.ask(first)) == "422 unknown_pass" and library.ask(second).status() == 200
    expect refusal(school.ask(second)) == "422 unknown_pass"
    expect ann.get("/services").json_at("services.0.has_my_pass") == "true"

    expect ann.delete("/services/{library.id}/pass").status() == 204
    expect refusal(library.ask(second)) == "422 unknown_pass"

    third = library.pass_from(ann)
    expect ann.delete("/me").status() == 204
    expect scenarios.becomes_true(1m, () => library.ask(third).status() == 422)
  })
}

test "a service's key works only for its question, and only until it's replaced or revoked"
    with scenarios {
  with_server(() => {
    (library, admin, ann) = (approve("north"), log_in("chief"), sign_up("ann"))
    pass = library.pass_from(ann)
    for path in ["/homes", "/claims", "/services", "/letters", "/dwellings?address=x"] {
      expect library.client.get(path).status() == 401
    }

    expect LocalService { ..library, client: admin }.ask(pass).status() == 401

    key = admin.post("/services/{library.id}/key", "").text_at("key")
    rekeyed = LocalService { ..library, client: anonymous().with_header("x-api-key", key) }
    expect library.ask(pass).status() == 401 and rekeyed.ask(pass).status() == 200

    expect admin.delete("/services/{library.id}").status() == 204
    expect rekeyed.ask(pass).status() == 401 and ann.get("/services").int_at("services.size") == 0
    expect admin.post("/services/{library.id}/key", "").status() == 404
  })
}

test "staff who aren't admins can't approve, rekey or revoke a service" with scenarios {
  with_server(() => {
    (library, sam) = (approve("north"), sign_up("sam"))
    expect log_in("chief").put("/staff/{account_id("sam")}", "").status() == 204
    expect sam.post("/services", `{"name":"A","district":"a","counts":"any_home"}`).status() == 403
    expect sam.post("/services/{library.id}/key", "").status() == 403
    expect sam.delete("/services/{library.id}").status() == 403
  })
}

// ## Every route

// A customer is one household. This takes them through a doubt, a returned letter and a pass, so
// that the next two tests have a working request for each route.
fn set_up_customer(name: Str) -> Customer {
  street = "{access_test.names.find_where(it => it == name) else 9} Oak Street"
  (studio, admin, library) = (add_dwelling(street, size: 1), log_in("chief"), approve("north"))
  (owner, spare, housemate) = (sign_up(name), log_in(name), sign_up("{name}mate"))
  expect admin.delete("/letters/{claim_address(owner, street).text_at("id")}").status() == 204
  expect cancel(owner, claim_address(owner, street).text_at("id")).status() == 204
  move_in(housemate, street)
  move_in(owner, street)
  expect vouch(owner, studio, "{name}mate").status() == 204
  _ = get_code(owner, street)
  expect send_back(last_letter(owner)).status() == 204
  expect library.ask(library.pass_from(owner)).status() == 200

  Customer {
    people: [owner, housemate],
    staff: [admin],
    staff_only: [
      "/staff/*", "/letters/*", "/dwellings/:id", "POST /dwellings", "POST /services",
      "/services/:id", "/services/:id/key",
    ],
    leavers: [(spare, spare.new_request("POST", "/logout", ""))],
  }
}

test "each route keeps households apart" with scenarios {
  set_time_limit(5m)
  access_test.run(with_server, set_up_customer, [
    // A service's key and a pass for it work for whoever has both.
    :shared_input("POST /checks", "x-api-key"),
    :shared_input("POST /checks", "pass"),

    // Every resident sees the same approved services, and may give any of them a pass.
    :shared_reply("GET /services"),
    :shared_input("POST /services/:id/pass", "id"),
  ])
}

// This fails if a generated request breaks a rule in state.stet, causes a panic or gets a 500.
test "no sequence of requests breaks a rule" (seed: request_search.Seed) with scenarios {
  set_time_limit(120s)
  request_search.run(with_server, seed, set_up_customer)
}

// ## What outsiders can learn

// Ann is the one with secrets, and `pass` is hers for the library. The school has none of hers. Bob
// lives on another street, and Cy may move into the studio.
data Town {
  ann: TestClient,
  bob: TestClient,
  cy: TestClient,
  library: LocalService,
  school: LocalService,
  studio: Text,
  elm: Text,
  ann_id: Text,
  pass: Text,
}

fn Town.new() -> Town {
  (studio, elm) = (add_dwelling("12 Oak Street", size: 1), add_dwelling("9 Elm Road"))
  (_, _) = (add_dwelling("3 Mill Lane"), add_dwelling("7 Bay Road", district: "south"))
  (ann, bob, cy) = (sign_up("ann"), sign_up("bob"), sign_up("cy"))
  (library, school) = (approve("north"), approve("north", "any_home"))
  move_in(bob, "3 Mill Lane")
  Town {
    ann,
    bob,
    cy,
    library,
    school,
    studio,
    elm,
    ann_id: account_id("ann"),
    pass: library.pass_from(ann),
  }
}

// Each outsider tries the writes whose arguments two_worlds can't make up.
fn Town.pry(self, outsiders: [TestClient], letter: Str, code: Str) {
  expect @school.ask(@school.pass_from(log_in("chief"))).status() == 200
  for outsider in outsiders {
    _ = enter(outsider, code)
    _ = cancel(outsider, letter)
    _ = outsider.delete("/letters/{letter}")
    _ = outsider.put("/staff/{@ann_id}", "")
    _ = outsider.delete("/staff/{@ann_id}")
    _ = outsider.post("/checks", json.object().put("pass", @pass).finish())
    for service in [@library, @school] {
      _ = outsider.post("/services/{service.id}/key", "")
      _ = outsider.delete("/services/{service.id}")
      _ = outsider.delete("/services/{service.id}/pass")
    }

    for (dwelling, typed) in [(@studio, "12 Oak St"), (@elm, "9 Elm Rd")] {
      _ = claim_address(outsider, typed)
      _ = vouch(outsider, dwelling, "ann")
      _ = outsider.delete("/homes/{dwelling}")
    }
  }
}

test "neither a service nor a stranger can tell which dwelling in the district is Ann's"
    with scenarios {
  set_time_limit(120s)
  two_worlds.run(with_server, worlds => {
    town = Town()
    (oak_code, elm_code) = (get_code(town.ann, "12 Oak St"), get_code(town.ann, "9 Elm Rd"))
    letter = last_letter(town.ann)
    outsiders = [town.library.client, town.school.client, town.bob, anonymous()]
    _ = worlds.secretly_either(
      owner: town.ann,
      outsiders,
      () => enter(town.ann, oak_code),
      () => enter(town.ann, elm_code),
    )

    town.pry(outsiders, letter, oak_code)
  })
}

test "neither a stranger nor a service that has no pass can tell whether Ann has a home"
    with scenarios {
  set_time_limit(120s)
  two_worlds.run(with_server, worlds => {
    town = Town()
    (code, letter) = (get_code(town.ann, "12 Oak St"), last_letter(town.ann))
    outsiders = [town.school.client, town.bob, anonymous()]
    _ = worlds.secretly(owner: town.ann, outsiders, () => enter(town.ann, code))
    town.pry(outsiders, letter, code)
  })
}

type Trouble = newcomer | returned_letter | deadline | settled

test "neither a service nor a stranger can tell that Ann is in doubt" with scenarios {
  set_time_limit(5m)
  trouble = each(Trouble.all)
  two_worlds.run(with_server, worlds => {
    town = Town()
    move_in(town.ann, "12 Oak St")
    (code, newcomers_code) = (get_code(town.ann, "12 Oak St"), get_code(town.cy, "12 Oak St"))
    if trouble is :deadline | :settled { expect enter(town.cy, newcomers_code).status() == 200 }

    (letter, staff) = (last_letter(town.ann), log_in("chief"))
    if trouble is :deadline {
      expect staff.post("/letters/{letter}/print", "").status() == 200
    }

    outsiders = [town.library.client, town.school.client, town.bob, anonymous()]
    _ = worlds.secretly(owner: town.ann, outsiders, () => match trouble {
      :newcomer => enter(town.cy, newcomers_code)
      :returned_letter => staff.post("/letters/{letter}/returned", `{"reason":"addressee_gone"}`)
      :deadline => staff.post("/letters/{letter}/mailed", `{"printing":1}`)
      :settled => vouch(town.cy, town.studio, "ann")
    })

    town.pry(outsiders, letter, code)
  })
}

type Errand = asks_for_letter | cancels_letter | adds_second_home | leaves_second_home | gives_pass

test "not even a housemate can tell what Ann does elsewhere, or who has a pass from her"
    with scenarios {
  set_time_limit(5m)
  errand = each(Errand.all)
  two_worlds.run(with_server, worlds => {
    town = Town()
    for resident in [town.ann, town.cy] { move_in(resident, "12 Oak St") }
    (code, letter) = (get_code(town.ann, "9 Elm Rd"), last_letter(town.ann))
    if errand is :leaves_second_home { expect enter(town.ann, code, "second").status() == 200 }

    // The school is meant to learn of a pass that's made for it.
    var outsiders: List<TestClient> = [town.library.client, town.bob, town.cy, anonymous()]
    if errand is not :gives_pass { outsiders.push(town.school.client) }
    done = worlds.secretly(owner: town.ann, outsiders, () => match errand {
      :asks_for_letter => claim_address(town.ann, "7 Bay Rd")
      :cancels_letter => cancel(town.ann, letter)
      :adds_second_home => enter(town.ann, code, "second")
      :leaves_second_home => town.ann.delete("/homes/{town.elm}")
      :gives_pass => town.ann.post("/services/{town.school.id}/pass", "")
    })

    town.pry(outsiders, if errand is :asks_for_letter { done.text_at("id") } else { letter }, code)
  })
}
