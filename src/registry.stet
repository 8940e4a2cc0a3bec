// What the registry does to its data. Nothing here knows about routes or reads the clock.
import error
import server/saved_state { Tx }
import ./address { Line }
import ./codes
import ./days
import ./letter { Letter }
import ./matching { Destination }
import ./resident { Kind }
import ./state { State }

// Postage costs money, and a letter can be a nuisance to whoever gets it.
const max_claims_per_period = 10
const claim_period = 720h

// Prepares a letter for the caller, and returns its id. A claim alone affects nobody else, since
// anyone can type any address.
pub fn claim_address(edit state: State, edit tx: Tx, to: Destination, name: Line) -> Text {
  earlier = state.letters.all_with_key(it => it.person, tx.user_id).values()
  if earlier.any(letter => letter.dwelling == to.dwelling and letter.is_unmailed()) {
    fail error.conflict("a letter to that address is waiting to be mailed", code: "letter_waiting")
  }

  recent = earlier.count(letter => tx.now - letter.prepared_at < claim_period)
  if recent >= max_claims_per_period {
    fail error.new(429, "you've asked for too many letters in 30 days", code: "too_many_letters")
  }

  id = tx.new_id()
  state.letters.insert(id, Letter(tx.user_id, to.dwelling, name, tx.now))
  id
}

pub fn mark_mailed(edit state: State, id: Str, printing: Int, now: Moment) {
  var letter = error.found(state.letters.get(id))
  _ = letter.mail(printing, now)
  state.letters.put(id, letter)
}

// Takes a prank or a mistake out of the queue.
pub fn discard(edit state: State, id: Str) {
  var letter = error.found(state.letters.get(id))
  letter.check_is_unmailed()
  letter.withdraw()
  state.letters.put(id, letter)
}

// Starts or renews the caller's credential, and returns its dwelling. `kind` may be left out to
// renew one.
pub fn enter_code(edit state: State, tx: Tx, code: Str, kind: Kind?) -> Text {
  letter = redeem(edit state, tx, codes.hash(code))
  var resident = state.resident(tx.user_id)
  held = resident.at(letter.dwelling)
  wanted = kind
    else held?.kind
    else fail error.bad_request(
      "say whether this is your main or a second home",
      code: "kind_needed",
    )

  resident.confirm(letter.dwelling, wanted, letter.addressee, tx.now)

  // A spare code mustn't bring back a home that this one has just replaced.
  for earlier in state.resident(tx.user_id).credentials {
    if earlier.is_open() and resident.at(earlier.dwelling) is none {
      withdraw_letters(edit state, tx.user_id, earlier.dwelling)
    }
  }

  withdraw_letters(edit state, tx.user_id, letter.dwelling)
  state.residents.put(tx.user_id, resident)
  letter.dwelling
}

// Only the caller's own letters are tried, so a code is of no use to someone who finds it.
fn redeem(edit state: State, tx: Tx, code: codes.Hash) -> Letter {
  for (id, stored) in state.letters_to(tx.user_id) {
    var letter = stored
    if letter.redeem(code, days.day_of(tx.now)) {
      state.letters.put(id, letter)
      return letter
    }
  }

  fail error.new(422, "that code is wrong, or no longer works", code: "wrong_code")
}

pub fn move_out(edit state: State, tx: Tx, dwelling: Str) {
  var resident = state.resident(tx.user_id)
  if not resident.move_out(dwelling, days.day_of(tx.now)) { fail error.not_found() }
  state.residents.put(tx.user_id, resident)
  withdraw_letters(edit state, tx.user_id, dwelling)
}

fn withdraw_letters(edit state: State, person: Str, dwelling: Str) {
  for (id, letter) in state.letters_to(person) {
    if letter.dwelling == dwelling and letter.is_open() {
      _ = state.letters.update(id, stored => stored.withdraw())
    }
  }
}
