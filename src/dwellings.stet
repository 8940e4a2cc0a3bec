// The routes for the register of dwellings.
import error
import json { Json }
import server/http { Created, Reply, Request, Response, SignedIn, Staff }
import server/verbs { Verbs }
import ./address { Address }
import ./state { database, District, Dwelling, DwellingSize, State }
import ./matching

pub fn add_routes(edit router: http.Router<Text>) {
  router.read("GET /dwellings", search)
  router.read("GET /dwellings/:id", show)
  router.write("POST /dwellings", add)
  router.write("PUT /dwellings/:id", correct)
}

data Search is http.Query { address: address.Typed }

// Residents see a dwelling's address, and nothing else about it.
pub data Choice is Json { id: Text, address: Address }
data Found is Json { dwellings: List<Choice> }

pub fn choices(candidates: [matching.Candidate]) -> List<Choice> {
  candidates.map(found => Choice { id: found.id, address: found.address })
}

fn search(_: SignedIn<Text>, request: Request, wanted: Search) -> Found {
  database.read(request, state => {
    Found { dwellings: choices(matching.candidates(state, wanted.address)) }
  })
}

data DwellingForm is Json { address: Address, size: DwellingSize, districts: List<District> }

fn DwellingForm.dwelling(self) -> Dwelling {
  Dwelling { address: @address, size: @size, districts: @districts }
}

data DwellingView is Json { id: Text, address: Address, size: Int, districts: List<District> }

fn view(id: Str, dwelling: Dwelling) -> DwellingView {
  DwellingView { id, address: dwelling.address, size: dwelling.size, districts: dwelling.districts }
}

fn show(_: Staff<Text>, id: Str) -> DwellingView {
  view(id, error.found(database.state().dwellings.get(id)))
}

fn add(caller: Staff<Text>, request: Request, form: DwellingForm) -> Response {
  database.write(request, caller, (state, tx) => {
    (id, dwelling) = (tx.new_id(), form.dwelling())
    check_address_is_free(state, id, dwelling)
    state.dwellings.insert(id, dwelling)
    Created(view(id, dwelling)).respond()
  })
}

// This is for a street that's renamed or a boundary that moves. The residents stay as they are.
fn correct(caller: Staff<Text>, request: Request, id: Str, form: DwellingForm) -> Response {
  database.write(request, caller, (state, _) => {
    if not state.dwellings.has(id) { fail error.not_found() }
    dwelling = form.dwelling()
    check_address_is_free(state, id, dwelling)
    state.dwellings.put(id, dwelling)
    http.json_of(200, view(id, dwelling))
  })
}

fn check_address_is_free(state: State, id: Str, dwelling: Dwelling) {
  if state.is_address_taken(id, state.dwellings.get(id), dwelling.address) {
    fail error.conflict("another dwelling has that address", code: "duplicate_address")
  }
}
