// The routes for approving local services, and for their one question. A resident gives a service a
// pass, which is the only way that it can name them.
import error
import json { Json }
import server/auth
import server/http { Created, Reply, Request, Response, SignedIn, Staff }
import server/verbs { Verbs }
import ./access
import ./address { Line }
import ./answers
import ./codes
import ./state { Counts, database, District, Pass, Service, State }

pub fn add_routes(edit router: http.Router<Text>) {
  router.read("GET /services", list)
  router.write("POST /services", approve)
  router.write("POST /services/:id/key", replace_key)
  router.write("DELETE /services/:id", revoke)
  router.write("POST /services/:id/pass", give_pass)
  router.write("DELETE /services/:id/pass", take_back_pass)

  // A service's key works on no other route, and a person's session doesn't work on this one.
  router.with(
    http.Options { caller_kinds: ["service"] },
    group => group.read("POST /checks", check),
  )
}

// Keeps services' ids apart from members'.
const caller_prefix = "service:"

pub const key_header = "x-api-key"

// Returns none if the request has no service's key.
pub fn identify_caller(request: http.SignInRequest) -> auth.SignIn<Text>? {
  sent = request.credential(key_header) catch _ { return :bad }  // It's repeated, or isn't text.
  if sent is none { return none }

  // allow(refused): a service never makes a change.
  service = auth.by_hash(sent, hash => {
    (id, _) = database.state().services.find(it => it.key, hash) else return :unknown
    :found("{caller_prefix}{id}", 0)
  })

  auth.restrict_to_routes_of_kind("service", service)
}

fn approved(state: State, id: Str) -> Service {
  service = error.found(state.services.get(id))
  if not service.is_approved() { fail error.not_found() }
  service
}

// ## For everyone who's signed in

pub data ServiceView is Json {
  id: Text,
  name: Text,
  district: Text,
  counts: Counts,
  has_my_pass: Bool?,
}

pub data Services is Json { services: List<ServiceView> }

fn view(id: Str, service: Service, has_my_pass: Bool? = none) -> ServiceView {
  ServiceView {
    id,
    name: service.name,
    district: service.district,
    counts: service.counts,
    has_my_pass,
  }
}

fn list(caller: SignedIn<Text>, request: Request) -> Services {
  claim before shown_to(_, viewer) { viewer == caller.id }

  database.read(request, state => shown_to(state, caller.id))
}

pub fn shown_to(state: State, viewer: Str) -> Services {
  services = state.services.all().to_list().filter(((_, service)) => service.is_approved())
  Services {
    services: services.map(((id, service)) => view(id, service, state.passes.has((viewer, id)))),
  }
}

data NewPass is Json { pass: Text }

// This replaces any earlier pass for the service.
fn give_pass(caller: SignedIn<Text>, request: Request, id: Str) -> Response {
  database.write(request, caller, (state, tx) => {
    _ = approved(state, id)
    pass = codes.generate()
    state.passes.put((tx.user_id, id), Pass { hash: codes.hash(pass) })
    tx.mark_response_secret()
    Created(NewPass { pass }).respond()
  })
}

fn take_back_pass(caller: SignedIn<Text>, request: Request, id: Str) -> Response {
  database.write(request, caller, (state, tx) => {
    if not state.passes.has((tx.user_id, id)) { fail error.not_found() }
    state.passes.remove((tx.user_id, id))
    http.empty(204)
  })
}

// ## For admins

data NewService is Json { name: Line, district: District, counts: Counts }

fn approve(caller: Staff<Text>, request: Request, form: NewService) -> Response {
  access.check_is_admin(caller.role)
  key = auth.new_token()
  response = database.write(request, caller, (state, tx) => {
    access.check_is_admin(tx.role)
    id = tx.new_id()
    service = Service {
      name: form.name,
      district: form.district,
      counts: form.counts,
      key_hash: key.hash,
    }

    state.services.insert(id, service)
    Created(view(id, service)).respond()
  })

  response.with_token("key", key)
}

// The old key stops working, and residents' passes are kept.
fn replace_key(caller: Staff<Text>, request: Request, id: Str) -> Response {
  access.check_is_admin(caller.role)
  key = auth.new_token()
  response = database.write(request, caller, (state, tx) => {
    access.check_is_admin(tx.role)
    service = Service { ..approved(state, id), key_hash: key.hash }
    state.services.put(id, service)
    http.json_of(200, view(id, service))
  })

  response.with_token("key", key)
}

fn revoke(caller: Staff<Text>, request: Request, id: Str) -> Response {
  access.check_is_admin(caller.role)
  database.write(request, caller, (state, tx) => {
    access.check_is_admin(tx.role)
    state.services.put(id, Service { ..approved(state, id), key_hash: none })
    http.empty(204)
  })
}

// ## For services

data Question is Json { pass: Text }
pub data Answer is Json { lives_in_district: Bool }

fn check(caller: SignedIn<Text>, question: Question) -> Answer {
  // The reply is the answer for this service, this pass and this moment.
  claim if succeeds {
    any answers.ask(_, service_id, pass, now) returned answer {
      caller.id == "service:{service_id}"
        and pass == codes.hash(question.pass)
        and Clock.now returned now
        and answer == some(result.lives_in_district)
    }
  }

  id = caller.id.strip_prefix(caller_prefix) else panic("only a service can call this route")
  answer_for(database.state(), id, question.pass, Clock.now())
}

pub fn answer_for(state: State, service_id: Str, pass: Str, now: Moment) -> Answer {
  answer = answers.ask(state, service_id, codes.hash(pass), now)
    else fail error.new(422, "that pass is wrong, or has been taken back", code: "unknown_pass")

  Answer { lives_in_district: answer }
}
