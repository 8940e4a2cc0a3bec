// The routes by which a resident claims an address.
import error
import json { Json }
import server/http { Created, Reply, Request, Response, SignedIn }
import server/verbs { Verbs }
import ./address { Address, Line }
import ./days
import ./dwellings
import ./letter { Letter, Purpose }
import ./matching
import ./registry
import ./state { database, State }

pub fn add_routes(edit router: http.Router<Text>) {
  router.write("POST /claims", create)
  router.read("GET /claims", list)
  router.write("DELETE /claims/:id", cancel)
}

// `name` goes on the envelope, and `dwelling` is one of the choices that an earlier try was given.
data NewClaim is Json { name: Line, address: address.Typed, dwelling: Text? }

data ChoiceNeeded is Json { error: Text, message: Text, choices: List<dwellings.Choice> }

// A claim is known by its letter's id.
pub data ClaimView is Json {
  id: Text,
  name: Text,
  address: Address,
  purpose: Purpose,
  status: Text,
  made_at: Moment,
}

fn view(state: State, id: Str, letter: Letter, now: Moment) -> ClaimView {
  ClaimView {
    id,
    name: letter.addressee,
    address: state.dwelling(letter.dwelling).address,
    purpose: letter.purpose,
    status: letter.status_name(days.day_of(now)),
    made_at: letter.prepared_at,
  }
}

fn create(caller: SignedIn<Text>, request: Request, form: NewClaim) -> Response {
  database.write(request, caller, (state, tx) => {
    // The letter goes where the resident's own words and choice lead.
    claim before registry.claim_address(_, _, to, _) {
      any matching.destination(_, typed, chosen) returned found {
        typed == form.address and chosen == form.dwelling and found.dwelling == to.dwelling
      }
    }

    destination = matching.destination(state, form.address, form.dwelling) catch unclear {
      return ask_to_choose(unclear.candidates)
    }

    id = registry.claim_address(edit state, edit tx, destination, form.name)
    Created(view(state, id, error.found(state.letters.get(id)), tx.now)).respond()
  })
}

fn ask_to_choose(candidates: [matching.Candidate]) -> Response {
  if candidates.is_empty() {
    fail error.new(422, "no dwelling in the register has that address", code: "unknown_address")
  }

  body = ChoiceNeeded {
    error: "choose_dwelling",
    message: "send the claim again, with the id of one of these choices as its dwelling",
    choices: dwellings.choices(candidates),
  }

  http.json(409, json.encode(body))
}

fn cancel(caller: SignedIn<Text>, request: Request, id: Str) -> Response {
  database.write(request, caller, (state, tx) => {
    registry.cancel(edit state, tx, id)
    http.empty(204)
  })
}

pub data Claims is Json { claims: List<ClaimView> }

fn list(caller: SignedIn<Text>, request: Request) -> Claims {
  claim before shown_to(_, viewer, _) { viewer == caller.id }

  now = Clock.now()
  database.read(request, state => shown_to(state, caller.id, now))
}

pub fn shown_to(state: State, viewer: Str, now: Moment) -> Claims {
  Claims { claims: state.letters_to(viewer).map(((id, letter)) => view(state, id, letter, now)) }
}
