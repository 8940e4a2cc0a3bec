// These scenes call every route. The ones for each feature are in scenes/.
import server/access_test { Customer }
import server/request_search
import server/scenarios
import ./scenes/helpers {
  add_dwelling, approve, cancel, claim_address, get_code, last_letter, log_in, move_in, send_back,
  sign_up, vouch, with_server,
}

// A customer is one household. This takes them through a doubt, a returned letter and a pass, so
// that the next two tests have a working request for each route.
fn set_up_customer(name: Str) -> Customer {
  street = "{access_test.names.find_where(it => it == name) else 9} Oak Street"
  (studio, admin, library) = (add_dwelling(street, size: 1), log_in("chief"), approve("north"))
  (owner, spare, housemate) = (sign_up(name), log_in(name), sign_up("{name}mate"))
  expect admin.delete("/letters/{claim_address(owner, street).text_at("id")}").status() == 204
  expect cancel(owner, claim_address(owner, street).text_at("id")).status() == 204
  move_in(housemate, street)
  move_in(owner, street)
  expect vouch(owner, studio, "{name}mate").status() == 204
  _ = get_code(owner, street)
  expect send_back(last_letter(owner)).status() == 204
  expect library.ask(library.pass_from(owner)).status() == 200

  Customer {
    people: [owner, housemate],
    staff: [admin],
    staff_only: [
      "/staff/*", "/letters/*", "/dwellings/:id", "POST /dwellings", "POST /services",
      "/services/:id", "/services/:id/key",
    ],
    leavers: [(spare, spare.new_request("POST", "/logout", ""))],
  }
}

test "each route keeps households apart" with scenarios {
  set_time_limit(5m)
  access_test.run(with_server, set_up_customer, [
    // A service's key and a pass for it work for whoever has both.
    :shared_input("POST /checks", "x-api-key"),
    :shared_input("POST /checks", "pass"),

    // Every resident sees the same approved services, and may give any of them a pass.
    :shared_reply("GET /services"),
    :shared_input("POST /services/:id/pass", "id"),
  ])
}

// This fails if a generated request breaks a rule in state_rules.stet, causes a panic or gets
// a 500.
test "no sequence of requests breaks a rule" (seed: request_search.Seed) with scenarios {
  set_time_limit(120s)
  request_search.run(with_server, seed, set_up_customer)
}
