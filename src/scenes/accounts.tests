// Appointing staff, logging out, and deleting an account.
import json
import random
import tasks
import server/scenarios { Reply, TestClient, day, start, wait }
import ../main
import ./helpers { account_id, log_in, refusal, sign_up, with_server }

// Restarts the server with the settings that add this admin.
fn add_admin(name: Str) -> TestClient {
  start(["ADMIN_NAME={name}", "ADMIN_PASSWORD={name} password"])
  log_in(name)
}

fn leave(member: TestClient) -> Reply {
  member.call("DELETE", "/me", json.object().put("password", "{member.name} password").finish())
}

// Only an admin is told that there's no such account.
fn is_admin(member: TestClient) -> Bool { member.put("/staff/nobody", "").status() == 404 }

test "only an admin appoints and dismisses staff" with scenarios {
  with_server(() => {
    (admin, sam, _) = (log_in("chief"), sign_up("sam"), sign_up("bob"))
    expect sam.put("/staff/{account_id("sam")}", "").status() == 403
    expect admin.put("/staff/nobody", "").status() == 404
    expect admin.put("/staff/{account_id("sam")}", "").status() == 204
    expect sam.get("/letters").status() == 200
    expect sam.put("/staff/{account_id("bob")}", "").status() == 403
    expect admin.delete("/staff/{account_id("sam")}").status() == 204
    expect sam.get("/letters").status() == 403
  })
}

test "logging out ends that session and no other" with scenarios {
  with_server(() => {
    (first, second) = (sign_up("ann"), log_in("ann"))
    expect first.post("/logout", "").status() == 204
    expect first.get("/homes").status() == 401 and second.get("/homes").status() == 200
  })
}

test "an old session needs the password to delete the account" with scenarios {
  with_server(() => {
    ann = sign_up("ann")
    wait(day)
    expect ann.delete("/me").status() == 403
    expect ann.call("DELETE", "/me", `{"password":"ann password"}`).status() == 204
  })
}

test "an admin can delete their account only while there's another" with scenarios {
  with_server(() => {
    (chief, _) = (log_in("chief"), sign_up("sam"))
    expect chief.put("/staff/{account_id("sam")}", "").status() == 204
    wait(1h)
    expect refusal(chief.call("DELETE", "/me", `{"password":"a guess"}`)) == "403 bad_password"
    expect refusal(leave(chief)) == "409 last_admin"
    form = `{"name":"Library","district":"north","counts":"any_home"}`
    expect chief.post("/services", form).status() == 201

    deputy = add_admin("deputy")
    expect leave(chief).status() == 204 and chief.get("/homes").status() == 401
    expect refusal(leave(deputy)) == "409 last_admin"
  })
}

test "whoever comes, goes or changes roles, an admin remains, and nobody else is kept from leaving" (
  seed: u64,
) with scenarios {
  set_time_limit(120s)
  with_server(() => {
    var rng = random.new(seed), present: List<TestClient> = [log_in("chief")]
    for step in 0..12 {
      (at, other) = (rng.below(present.size), rng.below(present.size))
      match rng.below(6) {
        0 => present.push(add_admin("admin{step}"))
        1 => present.push(sign_up("resident{step}"))
        2 => _ = present[at].put("/staff/{account_id(present[other].name)}", "")
        3 => _ = present[at].delete("/staff/{account_id(present[other].name)}")
        else => if is_admin(present[at]) and present.count(is_admin) == 1 {
          expect refusal(leave(present[at])) == "409 last_admin"
        } else {
          expect leave(present.remove(at)).status() == 204
        }
      }

      expect present.any(is_admin)
    }
  })
}

test "of admins who all leave at the same time, one stays" with scenarios {
  with_server(() => {
    admins = [log_in("chief"), add_admin("deputy"), add_admin("third")]
    results = simulate(only: [], () => tasks.map_index(3, i => leave(admins[i]).status()))
    expect results.sorted() == [204, 204, 409] and admins.count(is_admin) == 1
  })
}

test "a resident can leave a registry that never had an admin" with scenarios {
  scenarios.run(main.main, () => { expect leave(sign_up("ann")).status() == 204 })
}
