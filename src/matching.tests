import ./state { Dwelling }

// These overlap on purpose. "12 Oak St N" is a street, and an apartment on another.
const streets: List<Text> = ["12 Oak St", "12 Oak Street North", "2 12 Oak St", "Oak St 12", "Oak"]
const words: List<Text> = ["", "12", "2", "N", "apt", "Oak", "12 Oak St", "Elmford", "40100"]

test "the index finds every dwelling that a scan of the register does" {
  var state = State {}
  for street in streets {
    for unit in [none, some("2"), some("N")] {
      for town in ["Elmford", "Ashby"] {
        address = Address { street, unit, town, postcode: "40100" }
        state.dwellings.insert(address.identity(), Dwelling { address, size: 1, districts: [] })
      }
    }
  }

  var matched = 0
  for first in words {
    for second in words {
      for third in words {
        typed = "{first} {second} {third}"
        scanned = state.dwellings.all().to_list().filter_map(((id, dwelling)) => {
          _ = try dwelling.address.fit(address.key(typed))
          id
        })

        expect candidates(state, typed).map(found => found.id).sorted() == scanned
        matched += scanned.size
      }
    }
  }

  expect matched > 100
}
