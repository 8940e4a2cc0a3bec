// The routes for the register of dwellings.
import json { Json }
import server/http { Created, Reply, Request, Response, Staff }
import server/verbs { Verbs }
import ./address { Address }
import ./state { database, District, Dwelling, DwellingSize }

pub fn add_routes(edit router: http.Router<Text>) { router.write("POST /dwellings", add) }

data DwellingForm is Json { address: Address, size: DwellingSize, districts: List<District> }

fn DwellingForm.dwelling(self) -> Dwelling {
  Dwelling { address: @address, size: @size, districts: @districts }
}

data DwellingView is Json { id: Text, address: Address, size: Int, districts: List<District> }

fn view(id: Str, dwelling: Dwelling) -> DwellingView {
  DwellingView { id, address: dwelling.address, size: dwelling.size, districts: dwelling.districts }
}

fn add(caller: Staff<Text>, request: Request, form: DwellingForm) -> Response {
  database.write(request, caller, (state, tx) => {
    (id, dwelling) = (tx.new_id(), form.dwelling())
    state.dwellings.insert(id, dwelling)
    Created(view(id, dwelling)).respond()
  })
}
