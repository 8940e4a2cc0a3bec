// Finds the dwellings that a typed address could mean.
import ./address { Address, Fit }
import ./state { State }

pub data Candidate { id: Text, address: Address, fit: Fit }

// An apartment may come before the street, so this looks each run of words up as a street.
pub fn candidates(state: State, typed: Str) -> List<Candidate> {
  typed_key = address.key(typed)
  words = typed_key.words().list()
  var ids = Set<Text>()
  for first in 0..words.size {
    var street = ""
    for word in words[first..] {
      street.add("{word} ")
      if state.dwellings.all_by(it => it.street).with_prefix(street).limit(1).count() == 0 { break }
      ids.extend(state.dwellings.all_with_key(it => it.street, street).keys())
    }
  }

  state.dwellings.get_all(ids.keys()).filter_map(((id, dwelling)) => {
    Candidate { id, address: dwelling.address, fit: try dwelling.address.fit(typed_key) }
  })
}
