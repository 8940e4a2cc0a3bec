// Finds the dwellings that a typed address could mean.
import ./address { Address, Fit }
import ./state { State }

pub data Candidate { id: Text, address: Address, fit: Fit }

// An apartment may come before the street, so this looks each run of words up as a street.
pub fn candidates(state: State, typed: Str) -> List<Candidate> {
  typed_key = address.key(typed)
  words = typed_key.words().list()
  var ids = Set<Text>()
  for first in 0..words.size {
    var street = ""
    for word in words[first..] {
      street.add("{word} ")
      if state.dwellings.all_by(it => it.street).with_prefix(street).limit(1).count() == 0 { break }
      ids.extend(state.dwellings.all_with_key(it => it.street, street).keys())
    }
  }

  state.dwellings.get_all(ids.keys()).filter_map(((id, dwelling)) => {
    Candidate { id, address: dwelling.address, fit: try dwelling.address.fit(typed_key) }
  })
}

// A dwelling that a claim's letter may go to. Only `destination` makes one.
pub check Destination { pub readonly dwelling: Text }

// Returns none until the resident has chosen, unless the address can only mean one dwelling. An
// apartment that wasn't typed has to be chosen even if it's the only one in the register, since
// its building is likely to have others.
pub fn destination(candidates: [Candidate], chosen: Text?) -> Destination? {
  claim if result is some(to) { candidates.any(found => found.id == to.dwelling) }

  // Nothing is guessed.
  claim if result is some(to) and chosen != some(to.dwelling) {
    chosen is none and candidates.size == 1 and candidates[0].fit is :exact
  }

  // A clear address or a fair choice is never turned away.
  claim if chosen is none and candidates.size == 1 and candidates[0].fit is :exact {
    result is not none
  }

  claim if candidates.any(found => chosen == some(found.id)) { result is not none }

  if chosen is some(id) {
    return if candidates.any(found => found.id == id) { Destination { dwelling: id } } else { none }
  }

  [only] = candidates else return none
  if only.fit is :exact { Destination { dwelling: only.id } } else { none }
}
