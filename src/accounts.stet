// Signing up, logging in, leaving, and appointing staff.
import error
import server/account
import server/http { Anyone, NoLimit, Request, Response, SignedIn, Staff }
import server/members
import server/verbs { Verbs }
import ./access
import ./state { database, State }

pub fn add_routes(edit router: http.Router<Text>) {
  router.write("POST /logout", log_out)
  router.write("PUT /staff/:id", appoint)
  router.write("DELETE /staff/:id", dismiss)

  // These hash a password, so they get a longer time limit.
  router.with(members.slow, group => {
    group.write("POST /join", join)
    group.write("POST /login", log_in)
    group.write("DELETE /me", leave)
  })

  members.on_removed(edit router, database, State.remove_member)
}

// server/members limits these two itself. Give any other route that lets anyone write a rate limit
// (`stet doc http.Limit`).
fn join(_: Anyone<NoLimit>, request: Request) -> Response {
  members.sign_up_by_name(request, database)
}

fn log_in(_: Anyone<NoLimit>, request: Request) -> Response {
  members.log_in_by_name(request, database)
}

fn log_out(caller: SignedIn<Text>, request: Request) -> Response {
  members.log_out(request, caller, database)
}

// Ten minutes after logging in, a member has to send their password to do this.
fn leave(caller: SignedIn<Text>, request: Request) -> Response {
  password = account.password_if_sent(request)
  members.confirm_caller(request, caller, password, database, grace: 600s)
  database.write(request, caller, (_, tx) => {
    // This is tested in the change, since two admins may leave at the same time.
    if tx.role >= access.admin_role and not has_other_admin(tx.members, tx.user_id) {
      fail error.conflict("add another admin before you leave", code: "last_admin")
    }

    tx.allow_when_full()
    members.remove_account(edit tx, copy tx.user_id, members.as_self(), database)
    http.empty(204)
  })
}

// Accounts have no index by role, so this reads them, a page at a time to save memory.
fn has_other_admin(accounts: members.Members, id: Str) -> Bool {
  var after = ""
  loop {
    page = accounts.list(after, limit: 1_000)
    if page.items.any(member => member.role >= access.admin_role and member.id != id) {
      return true
    }

    after = page.next else return false
  }
}

fn appoint(caller: Staff<Text>, request: Request, id: Str) -> Response {
  set_role(caller, request, id, access.staff_role)
}

fn dismiss(caller: Staff<Text>, request: Request, id: Str) -> Response {
  set_role(caller, request, id, access.resident_role)
}

fn set_role(caller: Staff<Text>, request: Request, id: Str, role: Int) -> Response {
  access.check_is_admin(caller.role)
  database.write(request, caller, (_, tx) => {
    _ = error.found(tx.members.get(id))
    members.set_role(edit tx, id, role, members.as_staff(caller), database)
    http.empty(204)
  })
}
