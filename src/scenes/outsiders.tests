// What outsiders can learn. Each scene runs in two worlds that differ by one secret of Ann's, and
// every reply to an outsider has to be the same in both.
import json
import server/scenarios { TestClient, anonymous }
import server/two_worlds
import ./helpers {
  LocalService, account_id, add_dwelling, approve, cancel, claim_address, enter, get_code,
  last_letter, log_in, move_in, sign_up, vouch, with_server,
}

// Ann is the one with secrets, and `pass` is hers for the library. The school has none of hers. Bob
// lives on another street, and Cy may move into the studio.
data Town {
  ann: TestClient,
  bob: TestClient,
  cy: TestClient,
  library: LocalService,
  school: LocalService,
  studio: Text,
  elm: Text,
  ann_id: Text,
  pass: Text,
}

fn Town.new() -> Town {
  (studio, elm) = (add_dwelling("12 Oak Street", size: 1), add_dwelling("9 Elm Road"))
  (_, _) = (add_dwelling("3 Mill Lane"), add_dwelling("7 Bay Road", district: "south"))
  (ann, bob, cy) = (sign_up("ann"), sign_up("bob"), sign_up("cy"))
  (library, school) = (approve("north"), approve("north", "any_home"))
  move_in(bob, "3 Mill Lane")
  Town {
    ann,
    bob,
    cy,
    library,
    school,
    studio,
    elm,
    ann_id: account_id("ann"),
    pass: library.pass_from(ann),
  }
}

// Each outsider tries the writes whose arguments two_worlds can't make up.
fn Town.pry(self, outsiders: [TestClient], letter: Str, code: Str) {
  expect @school.ask(@school.pass_from(log_in("chief"))).status() == 200
  for outsider in outsiders {
    _ = enter(outsider, code)
    _ = cancel(outsider, letter)
    _ = outsider.delete("/letters/{letter}")
    _ = outsider.put("/staff/{@ann_id}", "")
    _ = outsider.delete("/staff/{@ann_id}")
    _ = outsider.post("/checks", json.object().put("pass", @pass).finish())
    for service in [@library, @school] {
      _ = outsider.post("/services/{service.id}/key", "")
      _ = outsider.delete("/services/{service.id}")
      _ = outsider.delete("/services/{service.id}/pass")
    }

    for (dwelling, typed) in [(@studio, "12 Oak St"), (@elm, "9 Elm Rd")] {
      _ = claim_address(outsider, typed)
      _ = vouch(outsider, dwelling, "ann")
      _ = outsider.delete("/homes/{dwelling}")
    }
  }
}

test "neither a service nor a stranger can tell which dwelling in the district is Ann's"
    with scenarios {
  set_time_limit(120s)
  two_worlds.run(with_server, worlds => {
    town = Town()
    (oak_code, elm_code) = (get_code(town.ann, "12 Oak St"), get_code(town.ann, "9 Elm Rd"))
    letter = last_letter(town.ann)
    outsiders = [town.library.client, town.school.client, town.bob, anonymous()]
    _ = worlds.secretly_either(
      owner: town.ann,
      outsiders,
      () => enter(town.ann, oak_code),
      () => enter(town.ann, elm_code),
    )

    town.pry(outsiders, letter, oak_code)
  })
}

test "neither a stranger nor a service that has no pass can tell whether Ann has a home"
    with scenarios {
  set_time_limit(120s)
  two_worlds.run(with_server, worlds => {
    town = Town()
    (code, letter) = (get_code(town.ann, "12 Oak St"), last_letter(town.ann))
    outsiders = [town.school.client, town.bob, anonymous()]
    _ = worlds.secretly(owner: town.ann, outsiders, () => enter(town.ann, code))
    town.pry(outsiders, letter, code)
  })
}

type Trouble = newcomer | returned_letter | deadline | settled

test "neither a service nor a stranger can tell that Ann is in doubt" with scenarios {
  set_time_limit(5m)
  trouble = each(Trouble.all)
  two_worlds.run(with_server, worlds => {
    town = Town()
    move_in(town.ann, "12 Oak St")
    (code, newcomers_code) = (get_code(town.ann, "12 Oak St"), get_code(town.cy, "12 Oak St"))
    if trouble is :deadline | :settled { expect enter(town.cy, newcomers_code).status() == 200 }

    (letter, staff) = (last_letter(town.ann), log_in("chief"))
    if trouble is :deadline {
      expect staff.post("/letters/{letter}/print", "").status() == 200
    }

    outsiders = [town.library.client, town.school.client, town.bob, anonymous()]
    _ = worlds.secretly(owner: town.ann, outsiders, () => match trouble {
      :newcomer => enter(town.cy, newcomers_code)
      :returned_letter => staff.post("/letters/{letter}/returned", `{"reason":"addressee_gone"}`)
      :deadline => staff.post("/letters/{letter}/mailed", `{"printing":1}`)
      :settled => vouch(town.cy, town.studio, "ann")
    })

    town.pry(outsiders, letter, code)
  })
}

type Errand = asks_for_letter | cancels_letter | adds_second_home | leaves_second_home | gives_pass

test "not even a housemate can tell what Ann does elsewhere, or who has a pass from her"
    with scenarios {
  set_time_limit(5m)
  errand = each(Errand.all)
  two_worlds.run(with_server, worlds => {
    town = Town()
    for resident in [town.ann, town.cy] { move_in(resident, "12 Oak St") }
    (code, letter) = (get_code(town.ann, "9 Elm Rd"), last_letter(town.ann))
    if errand is :leaves_second_home { expect enter(town.ann, code, "second").status() == 200 }

    // The school is meant to learn of a pass that's made for it.
    var outsiders: List<TestClient> = [town.library.client, town.bob, town.cy, anonymous()]
    if errand is not :gives_pass { outsiders.push(town.school.client) }
    done = worlds.secretly(owner: town.ann, outsiders, () => match errand {
      :asks_for_letter => claim_address(town.ann, "7 Bay Rd")
      :cancels_letter => cancel(town.ann, letter)
      :adds_second_home => enter(town.ann, code, "second")
      :leaves_second_home => town.ann.delete("/homes/{town.elm}")
      :gives_pass => town.ann.post("/services/{town.school.id}/pass", "")
    })

    town.pry(outsiders, if errand is :asks_for_letter { done.text_at("id") } else { letter }, code)
  })
}
