// Finds the dwellings that a typed address could mean.
import ./address { Address }
import ./fitting { Fit }
import ./sameness { has_minus_sign }
import ./spelling { Word }
import ./state { State }

pub data Candidate { id: Text, address: Address, fit: Fit }

// Returns each dwelling in the register that the text fits, once.
pub fn candidates(state: State, typed: Str) -> List<Candidate> {
  claim every found in result {
    state.dwellings.row(found.id)?.address == some(found.address)
      and fitting.fit(found.address, spelling.words(typed)) == some(found.fit)
  }

  claim every id: Text {
    if state.dwellings.row(id) is some(dwelling) {
      if fitting.fit(dwelling.address, spelling.words(typed)) returns fit {
        fit is none or result.any(found => found.id == id)
      }
    }
  }

  claim every later in 0..result.size {
    every earlier in 0..later { result[earlier].id != result[later].id }
  }

  typed_words = spelling.words(typed)
  ids = on_named_streets(state, typed_words).keys()
  prove every id: Text {
    if state.dwellings.row(id) is some(dwelling)
        and fitting.fit(dwelling.address, typed_words) returns some(_) {
      ids.has(id)
    }
  }

  var found = List<Candidate>()
  for done, id in ids {
    invariant every one in found { ids[..done].has(one.id) }
    invariant every later in 0..found.size {
      every earlier in 0..later { found[earlier].id != found[later].id }
    }

    invariant every at in 0..done {
      if state.dwellings.row(ids[at]) is some(dwelling)
          and fitting.fit(dwelling.address, typed_words) returns some(_) {
        found.any(one => one.id == ids[at])
      }
    }

    dwelling = state.dwelling(id)
    fit = fitting.fit(dwelling.address, typed_words) else continue
    found.push(Candidate { id, address: dwelling.address, fit })
  }

  found
}

// An apartment may come before the street, so this looks each run of words up as a street.
fn on_named_streets(state: State, typed_words: [Word]) -> Set<Text> {
  claim every id: Text {
    if state.dwellings.row(id) is some(dwelling)
        and fitting.has_characters(typed_words, spelling.key(dwelling.address.street)) {
      result.has(id)
    }
  }

  // A street's dwellings are listed once, however often the text names it.
  var streets = Set<Text>()
  for from in 0..typed_words.size + 1 {
    invariant every id: Text {
      every at in 0..from {
        if state.dwellings.row(id) is some(dwelling)
            and starts_with_characters(typed_words[at..], spelling.key(dwelling.address.street)) {
          streets.has(spelling.key(dwelling.address.street))
        }
      }
    }

    add_streets_at(state, typed_words[from..], edit streets)
  }

  var ids = Set<Text>()
  named = streets.keys()
  for done, street in named {
    invariant every id: Text {
      if state.dwellings.row(id) is some(dwelling)
          and named[..done].has(spelling.key(dwelling.address.street)) {
        ids.has(id)
      }
    }

    ids.extend(on_street(state, street))
  }

  ids
}

spec fn starts_with_characters(run: [Word], wanted: Str) -> Bool {
  any count in 0..=run.size { spelling.joined(run[..count]) == wanted }
}

// Adds the characters of each run of words that starts the text and may be a street.
fn add_streets_at(state: State, run: [Word], edit streets: Set<Text>) {
  claim every street in old streets { streets.has(street) }
  claim every id: Text {
    if state.dwellings.row(id) is some(dwelling)
        and starts_with_characters(run, spelling.key(dwelling.address.street)) {
      streets.has(spelling.key(dwelling.address.street))
    }
  }

  var street = ""
  streets.add(street)  // A line may be nothing but apostrophes that Unicode counts as letters.
  for done, word in run {
    invariant street == spelling.joined(run[..done])
    invariant every count in 0..=done { streets.has(spelling.joined(run[..count])) }

    street.add(word.text)
    if not begins_a_street(state, street) { break }
    streets.add(street)
  }
}

fn begins_a_street(state: State, characters: Str) -> Bool {
  claim every id: Text {
    if state.dwellings.row(id) is some(dwelling)
        and spelling.key(dwelling.address.street).starts_with(characters) {
      result
    }
  }

  not state.dwellings.all_by(it => it.street).with_prefix(characters).limit(1).keys().is_empty()
}

fn on_street(state: State, street: Str) -> List<Text> {
  claim every id: Text {
    if state.dwellings.row(id) is some(dwelling)
        and spelling.key(dwelling.address.street) == street {
      result.has(id)
    }
  }

  state.dwellings.all_with_key(it => it.street, street).keys()
}

// A dwelling that a claim's letter may go to. Only `destination` makes one.
pub check Destination { pub readonly dwelling: Text }

// The address isn't in the register if there are no candidates. Otherwise one has to be chosen.
pub data Unclear { candidates: List<Candidate> }

// Fails until the resident has chosen, unless the address can only mean one dwelling.
pub fn destination(state: State, typed: Str, chosen: Text?) -> Destination {
  // The letter goes to a dwelling that the text fits, and that's the chosen one if there is one.
  claim if succeeds {
    state.dwellings.row(result.dwelling) is some(dwelling)
      and fitting.fit(dwelling.address, spelling.words(typed)) is some(fit)
      and (chosen == some(result.dwelling)
        or (chosen is none and fit is :exact and not has_minus_sign(dwelling.address)))
  }

  // Without a choice, the text fits no other dwelling in the whole register.
  claim every id: Text {
    if succeeds and chosen is none and state.dwellings.row(id) is some(other) {
      if fitting.fit(other.address, spelling.words(typed)) returns some(_) { id == result.dwelling }
    }
  }

  // A fair choice is never turned away, and nor is an exact address that fits nothing else, unless
  // it has a minus sign.
  claim if chosen is some(id) and state.dwellings.row(id) is some(dwelling) {
    if fitting.fit(dwelling.address, spelling.words(typed)) returns some(_) { succeeds }
  }

  claim if chosen is none and candidates(state, typed) is [only] and only.fit is :exact {
    succeeds or has_minus_sign(only.address)
  }

  found = candidates(state, typed)
  Destination { dwelling: choose(found, chosen) else fail Unclear { candidates: found } }
}

// An unmarked apartment has to be chosen even if it's the only one in the register, since another
// home may be meant. So does one with a minus sign, which a text can't show.
fn choose(candidates: [Candidate], chosen: Text?) -> Text? {
  claim if result is some(to) { candidates.any(found => found.id == to) }

  // Nothing is guessed.
  claim if result is some(to) and chosen != some(to) {
    chosen is none
      and candidates.size == 1
      and candidates[0].fit is :exact
      and not has_minus_sign(candidates[0].address)
  }

  // A clear address or a fair choice is never turned away.
  claim if chosen is none and candidates.size == 1 and candidates[0].fit is :exact {
    result is not none or has_minus_sign(candidates[0].address)
  }

  claim if candidates.any(found => chosen == some(found.id)) { result is not none }

  if chosen is some(id) {
    return if candidates.any(found => found.id == id) { id } else { none }
  }

  [only] = candidates else return none
  if only.fit is :exact and not has_minus_sign(only.address) { only.id } else { none }
}
