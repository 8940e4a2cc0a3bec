// Starts the built server on 50,000 credentials whose renewals are long overdue, and kills it
// partway through them. It has to keep answering, and prepare one letter for each.
//
// Don't `stet accept` this file, though check asks for that. Its store would then have a history of
// its own in saved/, and the server would refuse to open it.
import exec
import json
import settings
import tasks
import web
import server/rules
import server/saved_state { Tx }
import server/store
import ../src/address { Address }
import ../src/resident { Resident }
import ../src/state { Dwelling }

const residents = 50_000
const longest_reply = 5s

// The server's tables without its rules, since no request could save a code from years ago.
type Backlog {
  dwellings: store.Table<Text, Dwelling> = store.Table(),
  residents: store.Table<Text, Resident> = store.Table(),
}

Backlog is store.Tables

Backlog is saved_state.Stored {
  fn rules(_before: Backlog, _after: Backlog, edit _tx: Tx) {}
}

fn save_backlog() {
  database = saved_state.Database<Backlog>.new()
  with saved_state.Store = database.open() {
    for first in 0..residents by 1_000 {
      database.change(rules.no_caller(), (backlog, tx) => {
        for number in first..first + 1_000 {
          (dwelling, street) = (tx.new_id(), "{number} Oak Street")
          address = Address { street, town: "Elmford", postcode: "40100" }
          backlog.dwellings.insert(dwelling, Dwelling { address, size: 2, districts: ["north"] })

          var resident = Resident()
          resident.confirm(dwelling, :main, "Resident {number}", tx.now - 24h * 1_000)
          backlog.residents.insert(tx.new_id(), resident)
        }
      })
    }

    database.close()
  }
}

data TestFailure { why: Text }

fn start_server(api: web.Client) -> exec.Child {
  program = settings.path("PROGRAM") else fail settings.invalid("PROGRAM", "it isn't set")
  options = exec.Start {
    error: :inherit,
    settings: [
      exec.EnvVar { name: "ADMIN_NAME", value: "chief" },
      exec.EnvVar { name: "ADMIN_PASSWORD", value: "a long password" },
    ],
  }

  :started(server) = exec.start(exec.any_program(program.display()), options)
    else fail TestFailure { why: "it didn't start" }
  for _ in 0..1_200 {
    if api.send("/healthz", web.Request {}).status() == some(200) { return server }
    _ = tasks.sleep(50ms)
  }

  fail TestFailure { why: "it never answered" }
}

// Calls the server as staff, and keeps the time of the slowest reply.
type Desk { api: web.Client, token: Text = "", slowest: Duration = 0s, dwellings_added: Int = 0 }

fn Desk.call(edit self, method: Str, path: Url, body: web.Body = :empty) -> json.Tree {
  began = Clock.monotonic()
  reply = @api.request(path, web.Request {
    method,
    body,
    headers: [("authorization", "Bearer {@token}")],
    credential_headers: web.allow_credential_headers(),
  })

  @slowest = max(@slowest, Clock.monotonic() - began)
  reply.parse_json<json.Tree>()
}

// Returns the name on each letter, up to about this many. Each page is followed by a write.
fn Desk.read_queue(edit self, enough: Int) -> List<Text> {
  var names = List<Text>(), from = ""
  while names.size < enough {
    page = @call("GET", "/letters?limit=200&from={from}")
    for letter in page.at("letters").items() {
      if letter.at("purpose").text() != "renewal" { fail TestFailure { why: "a wrong purpose" } }
      names.push(letter.at("name").text())
    }

    @add_dwelling()
    from = page.at("next").opt_text() else break
  }

  names
}

fn Desk.add_dwelling(edit self) {
  @dwellings_added += 1
  address = json.object()
    .put("street", "{@dwellings_added} Elm Road")
    .put("town", "Elmford")
    .put("postcode", "40100")
  districts: List<Text> = ["north"]
  form = json.object().object("address", address).put("size", 2).put("districts", districts)
  _ = @call("POST", "/dwellings", :json(form.finish()))
}

fn Desk.wait_for_letters(edit self, count: Int) -> List<Text> {
  began = Clock.monotonic()
  while Clock.monotonic() - began < 5m {
    names = @read_queue(count)
    if names.size >= count { return names }
  }

  fail TestFailure { why: "the renewals didn't all start" }
}

fn main() {
  save_backlog()
  url = settings.url("URL") else fail settings.invalid("URL", "it isn't set")
  var desk = Desk { api: web.Client { site: web.site(url) } }
  began = Clock.monotonic()
  first = start_server(desk.api)
  login = desk.api.post_json<json.Tree>("/login", `{"name":"chief","password":"a long password"}`)
  desk.token = login.at("token").text()
  _ = desk.wait_for_letters(1_000)
  _ = exec.stop(first, :kill, 0s)

  second = start_server(desk.api)
  _ = desk.wait_for_letters(residents)
  Console.print("{Clock.monotonic() - began} for all, and {desk.slowest} for the slowest reply")
  names = desk.read_queue(residents + 1)
  _ = exec.stop(second, :term, 30s)
  if names.size != residents or Set.of(names).size != residents {
    fail TestFailure { why: "someone has no letter, or two" }
  }

  if desk.slowest > longest_reply { fail TestFailure { why: "a reply was too slow" } }
}
