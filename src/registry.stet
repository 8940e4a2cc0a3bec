// What the registry does to its data. Nothing here knows about routes or reads the clock.
import error
import server/saved_state { Tx }
import ./address { Line }
import ./letter { Letter }
import ./matching { Destination }
import ./state { State }

// Postage costs money, and a letter can be a nuisance to whoever gets it.
const max_claims_per_period = 10
const claim_period = 720h

// Prepares a letter for the caller, and returns its id. A claim alone affects nobody else, since
// anyone can type any address.
pub fn claim_address(edit state: State, edit tx: Tx, to: Destination, name: Line) -> Text {
  earlier = state.letters.all_with_key(it => it.person, tx.user_id).values()
  if earlier.any(letter => letter.dwelling == to.dwelling and letter.is_unmailed()) {
    fail error.conflict("a letter to that address is waiting to be mailed", code: "letter_waiting")
  }

  recent = earlier.count(letter => tx.now - letter.prepared_at < claim_period)
  if recent >= max_claims_per_period {
    fail error.new(429, "you've asked for too many letters in 30 days", code: "too_many_letters")
  }

  id = tx.new_id()
  state.letters.insert(id, Letter(tx.user_id, to.dwelling, name, tx.now))
  id
}

pub fn mark_mailed(edit state: State, id: Str, printing: Int, now: Moment) {
  var letter = error.found(state.letters.get(id))
  _ = letter.mail(printing, now)
  state.letters.put(id, letter)
}

// Takes a prank or a mistake out of the queue.
pub fn discard(edit state: State, id: Str) {
  var letter = error.found(state.letters.get(id))
  letter.check_is_unmailed()
  letter.withdraw()
  state.letters.put(id, letter)
}
