// The steps that scenes share. A scene runs the real server on a simulated network, disk and clock,
// and begins on 2027-03-01 just after 09:00 UTC.
import json { Json }
import time
import server/scenarios { Reply, TestClient, anonymous, as_user, wait }
import ../address { Address }
import ../main

// ## The server and its clock

pub fn with_server(scene: fn()) {
  scenarios.run(main.main, settings: ["ADMIN_NAME=chief", "ADMIN_PASSWORD=chief password"], scene)
}

// Lets time pass until this day has just begun.
pub fn wait_until(date: Str) {
  midnight = time.parse("{date}T00:00:00Z") else panic("it's a date")
  wait(midnight + 1s - Moment.from_ms(scenarios.checkpoint().at), jumps: 4)
}

// Returns a refusal's status and code, as in "409 duplicate_address".
pub fn refusal(reply: Reply) -> Text { "{reply.status()} {reply.text_at("error")}" }

// ## Accounts

fn send_password(path: Str, name: Str) -> Reply {
  anonymous().post(path, "name={name}&password={name}+password", :form)
}

pub fn sign_up(name: Str) -> TestClient { as_user(name).with_login(send_password("/join", name)) }
pub fn log_in(name: Str) -> TestClient { as_user(name).with_login(send_password("/login", name)) }
pub fn account_id(name: Str) -> Text { send_password("/login", name).text_at("id") }

// ## Dwellings and claims

const usual_size = 2

pub fn dwelling_form(
  street: Str,
  unit: Str? = none,
  size: Int = usual_size,
  district: Str = "north",
  town: Str = "Elmford",
  postcode: Str = "40100",
) -> Text {
  var address = json.object().put("street", street).put("town", town).put("postcode", postcode)
  if unit is some(name) { address = address.put("unit", name) }
  districts: List<Text> = [district]
  json.object().object("address", address).put("size", size).put("districts", districts).finish()
}

// Has staff add a dwelling, and returns its id.
pub fn add_dwelling(
  street: Str,
  unit: Str? = none,
  size: Int = usual_size,
  district: Str = "north",
  town: Str = "Elmford",
  postcode: Str = "40100",
) -> Text {
  form = dwelling_form(street, unit, size, district, town, postcode)
  reply = log_in("chief").post("/dwellings", form)
  expect reply.status() == 201
  reply.text_at("id")
}

// Has staff try to add a dwelling, and returns whether it's refused because another has its
// address.
pub fn is_taken(street: Str, unit: Str? = none, town: Str = "Elmford") -> Bool {
  reply = log_in("chief").post("/dwellings", dwelling_form(street, unit, town: town))
  refusal(reply) == "409 duplicate_address"
}

pub fn claim_address(resident: TestClient, typed: Str, chosen: Str? = none) -> Reply {
  var form = json.object().put("name", "Resident {resident.name}").put("address", typed)
  if chosen is some(id) { form = form.put("dwelling", id) }
  resident.post("/claims", form.finish())
}

// Has a new resident claim an address, and says what came of it, as in "letter to 12 Oak St (2B)",
// "choose 12 Oak St (1) or 12 Oak St (2)" or "422 unknown_address".
pub fn outcome(typed: Str, chosen: Str? = none) -> Text {
  reply = claim_address(sign_up("r{Clock.now().micros()}"), typed, chosen)
  if reply.status() == 201 { return "letter to {door(reply.json_at("address"))}" }
  if refusal(reply) != "409 choose_dwelling" { return refusal(reply) }
  doors =
    List.filled_by(reply.int_at("choices.size"), at => door(reply.json_at("choices.{at}.address")))
  "choose {doors.join(" or ")}"
}

fn door(address_json: Str) -> Text {
  address = json.try_decode<Address>(address_json) else panic("it isn't an address")
  if address.unit is some(unit) { "{address.street} ({unit})" } else { address.street }
}

pub fn cancel(resident: TestClient, id: Str) -> Reply { resident.delete("/claims/{id}") }

// Returns the id of the newest letter to this resident.
pub fn last_letter(resident: TestClient) -> Text {
  letters = resident.get("/claims")
  letters.text_at("claims.{letters.int_at("claims.size") - 1}.id")
}

// ## The mailroom

const default_page_size = 50

data Queued is Json { id: Text, name: Text, purpose: Text }

fn read_queue(page_size: Int) -> List<Queued> {
  var letters = List<Queued>(), from = ""
  loop {
    page = json.parse(log_in("chief").get("/letters?limit={page_size}&from={from}").body)
    letters += page.at("letters").decode<List<Queued>>()
    from = page.at("next").opt_text() else return letters
  }
}

// Describes each letter that's waiting, in the queue's order, as in "ann renewal".
pub fn queue(page_size: Int = default_page_size) -> List<Text> {
  read_queue(page_size).map(letter => "{letter.name.trim_prefix("Resident ")} {letter.purpose}")
}

pub fn queued_ids() -> List<Text> { read_queue(default_page_size).map(letter => letter.id) }

pub fn print(id: Str, staff: TestClient? = none) -> Reply {
  (staff else log_in("chief")).post("/letters/{id}/print", "")
}

pub fn mark_mailed(id: Str, printing: Int, staff: TestClient? = none) -> Reply {
  form = json.object().put("printing", printing).finish()
  (staff else log_in("chief")).post("/letters/{id}/mailed", form)
}

// Has staff print and mail a letter, and returns its code. They log in once, since a simulation
// tries fewer orders of a longer scene.
pub fn mail(id: Str) -> Text {
  staff = log_in("chief")
  printed = print(id, staff)
  expect mark_mailed(id, printed.int_at("printing"), staff).status() == 204
  printed.text_at("code")
}

pub fn get_code(resident: TestClient, typed: Str) -> Text {
  mail(claim_address(resident, typed).text_at("id"))
}

pub fn send_back(id: Str, reason: Str = "addressee_gone") -> Reply {
  log_in("chief").post("/letters/{id}/returned", json.object().put("reason", reason).finish())
}

// ## What a letter says

pub const warning = "Your credential for this address will end unless you enter this code"
pub const first_warning = "{warning} within 30 days of the postmark."

// Whether this printing has just the words for someone who isn't in doubt.
pub fn has_usual_words(printed: Reply, id: Str) -> Bool {
  printed.text_at("text") == """
    Dear {printed.text_at("envelope.0")},

    To confirm that you live at this address, sign in to the address registry and
    enter this code within 30 days of the postmark. It works once, and only for you.

        {printed.text_at("code")}

    If the person named here doesn't live at this address, please return the letter.

    Reference {id}, printing {printed.int_at("printing")}
    """
}

// ## Homes

pub fn enter(resident: TestClient, code: Str, kind: Str? = "main") -> Reply {
  var form = json.object().put("code", code)
  if kind is some(name) { form = form.put("kind", name) }
  resident.post("/codes", form.finish())
}

pub fn move_in(resident: TestClient, typed: Str, kind: Str = "main") {
  expect enter(resident, get_code(resident, typed), kind).status() == 200
}

pub fn vouch(resident: TestClient, dwelling: Str, name: Str) -> Reply {
  resident.post("/homes/{dwelling}/housemates", json.object().put("name", name).finish())
}

// Returns the status of each of the resident's credentials, oldest first.
pub fn statuses(resident: TestClient) -> List<Text> {
  homes = resident.get("/homes")
  List.filled_by(homes.int_at("homes.size"), at => homes.text_at("homes.{at}.status"))
}

// Describes one of the resident's homes, as in "in_doubt doubted_for=renewal last_day=2028-04-01".
pub fn standing(name: Str, at: Int = 0) -> Text {
  homes = json.parse(log_in(name).get("/homes").body)
  home = homes.at("homes").item(at)
  var words = copy home.at("status").text()
  for field in ["doubted_for", "last_day", "renewal_due"] {
    if home.at(field).opt_text() is some(value) { words.add(" {field}={value}") }
  }

  words
}

// On 2027-03-01, Ann enters a code for a main home in a dwelling for four. Returns its id.
pub fn house_ann() -> Text {
  house = add_dwelling("12 Oak Street", size: 4)
  move_in(sign_up("ann"), "12 Oak St")
  house
}

// Ann lives in a studio, and then Bob enters a code for it. Returns the studio's id.
pub fn put_ann_in_doubt() -> Text {
  studio = add_dwelling("12 Oak Street", size: 1)
  move_in(sign_up("ann"), "12 Oak St")
  code = get_code(sign_up("bob"), "12 Oak St")
  expect statuses(log_in("ann")) == ["good"]  // A claim counts once its code is entered.
  expect enter(log_in("bob"), code).text_at("status") == "good"
  expect log_in("ann").get("/homes").text_at("homes.0.doubted_for") == "newcomer"
  studio
}

// ## Services

pub data LocalService { id: Text, client: TestClient }

pub fn approve(district: Str, counts: Str = "main_home") -> LocalService {
  form = json.object().put("name", "Library").put("district", district).put("counts", counts)
  reply = log_in("chief").post("/services", form.finish())
  client = as_user("{district} {counts} service").with_header("x-api-key", reply.text_at("key"))
  LocalService { id: reply.text_at("id"), client }
}

pub fn LocalService.pass_from(self, resident: TestClient) -> Text {
  resident.post("/services/{@id}/pass", "").text_at("pass")
}

pub fn LocalService.ask(self, pass: Str) -> Reply {
  @client.post("/checks", json.object().put("pass", pass).finish())
}

// This also tests that the reply has nothing else in it.
pub fn LocalService.accepts(self, name: Str) -> Bool {
  body = @ask(@pass_from(log_in(name))).body
  expect body == `{"lives_in_district":true}` or body == `{"lives_in_district":false}`
  body.contains("true")
}
