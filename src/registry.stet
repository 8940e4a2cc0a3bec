// What the registry does to its data. Nothing here knows about routes or reads the clock.
//
// The sections follow a letter's life. It's prepared, printed and mailed, and then it's withdrawn,
// its code is entered, or it comes back. The last two can put residents in doubt, which prepares
// more letters.
part registry_claims

import error
import server/saved_state { Tx }
import ./address { Line }
import ./codes
import ./days
import ./letter { Letter, Page, Warning }
import ./matching { Destination }
import ./resident { Cause, Credential, Doubt, Kind }
import ./state { State }
import ./weighing { Occupant }

// ## Asking for a letter

// Postage costs money, and a letter can be a nuisance to whoever gets it.
const max_claims_per_period = 10
const claim_period = 720h

// Prepares a letter for the caller, and returns its id. A claim alone affects nobody else, since
// anyone can type any address.
pub fn claim_address(edit state: State, edit tx: Tx, to: Destination, name: Line) -> Text {
  claim if succeeds {
    state.letters.differs_only_at(old state.letters, result)
      and state.letters.row(result) is some(letter)
      and letter.person == tx.user_id
      and letter.dwelling == to.dwelling
  }

  if has_unmailed_letter(state, tx.user_id, to.dwelling) {
    fail error.conflict("a letter to that address is waiting to be mailed", code: "letter_waiting")
  }

  recent = state.letters_to(tx.user_id).count(((_, letter)) => {
    letter.purpose is :requested and tx.now - letter.prepared_at < claim_period
  })

  if recent >= max_claims_per_period {
    fail error.new(429, "you've asked for too many letters in 30 days", code: "too_many_letters")
  }

  id = tx.new_id()
  state.letters.insert(id, Letter.requested(tx.user_id, to, name, tx.now))
  id
}

fn has_unmailed_letter(state: State, person: Str, dwelling: Str) -> Bool {
  claim result == state.awaits_letter(person, dwelling)

  state.letters_to(person)
    .any(((_, letter)) => letter.dwelling == dwelling and letter.is_unmailed())
}

// ## Printing and mailing it

// Gives the letter this code in place of any earlier one, and returns it with what it has to say.
pub fn print(edit state: State, tx: Tx, id: Str, code: codes.Hash) -> (Letter, Page) {
  var letter = error.found(state.letters.get(id))
  if letter.person == tx.user_id {
    fail error.forbidden("someone else has to print your own letter", code: "own_letter")
  }

  page = page_for(state, letter, tx.now)
  letter.print(code, page)
  state.letters.put(id, letter)
  (letter, page)
}

// Returns what the letter would say if it were printed now.
fn page_for(state: State, letter: Letter, now: Moment) -> Page {
  Page {
    envelope: state.dwelling(letter.dwelling).address.envelope(letter.addressee),
    warning: warning_for(state.resident(letter.person, now).at(letter.dwelling)),
  }
}

// A letter's purpose doesn't matter, since any that's mailed to someone in doubt sets a deadline.
fn warning_for(held: Credential?) -> Warning? {
  some(:doubted(doubt)) = held?.standing else return none
  if doubt.deadline is some(day) { :deadline(day) } else { :counted_from_postmark }
}

pub fn mark_mailed(edit state: State, id: Str, printing: Int, now: Moment) {
  var letter = error.found(state.letters.get(id))
  mailing = letter.mail(printing, page_for(state, letter, now), now)
  state.letters.put(id, letter)
  _ = state.residents.update(
    letter.person,
    resident => resident.start_countdown(letter.dwelling, mailing),
  )

  // For `State.rules`: every other doubt still has its letter waiting.
  prove every person: Text {
    every dwelling: Text {
      if (old state).awaits_letter(person, dwelling)
          and (person != letter.person or dwelling != letter.dwelling) {
        state.awaits_letter(person, dwelling)
      }
    }
  }
}

// ## Withdrawing it

// `discard` and `cancel` give `letter_needed` on different conditions, and that's meant. Staff may
// never take a letter from someone in doubt, since it may be their only way to a code that works.
// The resident may give that chance up, but not the letter that will set their deadline.

// Staff take a prank or a mistake out of the queue.
pub fn discard(edit state: State, id: Str, now: Moment) {
  var letter = error.found(state.letters.get(id))
  letter.check_is_unmailed()
  if state.resident(letter.person, now).at(letter.dwelling)?.standing is some(:doubted(_)) {
    fail error.conflict("the resident needs that letter to reconfirm", code: "letter_needed")
  }

  letter.withdraw()
  state.letters.put(id, letter)
}

// Takes back a letter that the caller asked for. Its claims are on `cancel_with_claims`.
pub fn cancel(edit state: State, tx: Tx, id: Str) {
  var letter = state.letters.get(id) else fail error.not_found()
  if letter.person != tx.user_id { fail error.not_found() }
  if letter.purpose is not :requested {
    fail error.conflict("you didn't ask for that letter", code: "not_requested")
  }

  if not letter.is_open() or letter.has_expired(days.day_of(tx.now)) {
    fail error.conflict("that letter is used, returned, withdrawn or expired", code: "not_open")
  }

  // A doubt gets no letter of its own if one is waiting, so without this one it would never end.
  standing = state.resident(tx.user_id, tx.now).at(letter.dwelling)?.standing
  if letter.is_unmailed() and standing is some(:doubted(Doubt { deadline: none, .. })) {
    fail error.conflict("you need that letter to reconfirm", code: "letter_needed")
  }

  letter.withdraw()
  state.letters.put(id, letter)
}

fn withdraw_letters(edit state: State, person: Str, dwelling: Str, which: fn(Letter) -> Bool) {
  claim every id: Text {
    state.letters.row(id) == match (old state.letters).row(id) {
      some(was) if was.person == person and was.dwelling == dwelling and which(was) =>
        some(was.withdrawn())
      other => other
    }
  }

  letters = state.letters_to(person)
  for done, (id, letter) in letters {
    invariant every key: Text {
      state.letters.row(key) == match (old state.letters).row(key) {
        some(was) if letters[..done].has((key, was)) and was.dwelling == dwelling and which(was) =>
          some(was.withdrawn())
        other => other
      }
    }

    if letter.dwelling == dwelling and letter.is_open() and which(letter) {
      _ = state.letters.update(id, stored => stored.withdraw())
    }
  }
}

// ## Entering its code

// Starts or renews the caller's credential, and returns its dwelling. `kind` may be left out to
// renew one. Its claims are on `enter_code_with_claims`.
pub fn enter_code(edit state: State, edit tx: Tx, code: Str, kind: Kind?) -> Text {
  letter = redeem(edit state, tx, codes.hash(code))
  held = state.resident(tx.user_id, tx.now).at(letter.dwelling)
  wanted = kind
    else held?.kind
    else fail error.bad_request(
      "say whether this is your main or a second home",
      code: "kind_needed",
    )

  confirm_home(edit state, tx, letter, wanted)
  if held is none { weigh_newcomer(edit state, edit tx, letter.dwelling) }
  letter.dwelling
}

// Only the caller's own letters are tried, so a code is of no use to someone who finds it.
fn redeem(edit state: State, tx: Tx, code: codes.Hash) -> Letter {
  claim if succeeds {
    any id: Text {
      state.letters.differs_only_at(old state.letters, id)
        and state.letters.row(id) == some(result)
        and (old state.letters).row(id) is some(was)
        and is_live_code(was, tx.user_id, code, tx.now)
        and result == was.with_status(:used)
    }
  }

  claim every id: Text {
    if (old state.letters).row(id) is some(was) and is_live_code(was, tx.user_id, code, tx.now) {
      succeeds
    }
  }

  for (id, stored) in state.letters_to(tx.user_id) {
    var letter = stored
    if letter.redeem(code, days.day_of(tx.now)) {
      state.letters.put(id, letter)
      return letter
    }
  }

  fail error.new(422, "that code is wrong, or no longer works", code: "wrong_code")
}

fn confirm_home(edit state: State, tx: Tx, letter: Letter, kind: Kind) {
  spec today = days.day_of(tx.now)
  spec earlier = (old state).saved_credentials(tx.user_id)
  claim state.residents.differs_only_at(old state.residents, tx.user_id)
  claim state.saved_credentials(tx.user_id).size >= earlier.size
  claim every at, home in state.saved_credentials(tx.user_id) {
    if earlier.get(at) is some(was) {
      home == was.as_of(today).after_code(letter.dwelling, kind, letter.addressee, tx.now)
    } else {
      home.dwelling == letter.dwelling
        and home.standing is :good
        and home.confirmed_at == tx.now
        and home.vouched_at is none
        and resident.starts_on_time(home, state.saved_credentials(tx.user_id), today)
    }
  }

  claim state.saved_credentials(tx.user_id).any(home => {
    home.dwelling == letter.dwelling and home.kind == kind and home.standing is :good
  })

  claim withdraws_spares(old state, state, tx.user_id)

  before = state.resident(tx.user_id, tx.now)
  var after = copy before
  after.confirm(letter.dwelling, kind, letter.addressee, tx.now)
  state.residents.put(tx.user_id, after)
  withdraw_letters(edit state, tx.user_id, letter.dwelling, _ => true)

  // A spare code mustn't bring back a home that this one has just replaced.
  for home in before.credentials {
    if home.is_open() and after.at(home.dwelling) is none {
      withdraw_letters(edit state, tx.user_id, home.dwelling, _ => true)
    }
  }
}

// Only an arrival is weighed, so housemates who reconfirm don't keep putting each other in doubt.
fn weigh_newcomer(edit state: State, edit tx: Tx, dwelling: Str) {
  claim tx.user_id == old tx.user_id and tx.now == old tx.now
  claim raises_doubts(old state, state, dwelling, :newcomer, tx.now)
  claim state.residents.row(tx.user_id) == (old state.residents).row(tx.user_id)

  // Whoever has been away too long is doubted.
  claim every person: Text {
    every held in (old state).saved_credentials(person) {
      if person != tx.user_id
          and held.dwelling == dwelling
          and is_good_or_renewing(held)
          and (old state).is_held(person, held, tx.now)
          and is_overtaken(old state, held, tx.user_id) {
        is_challenged(state, person, dwelling)
      }
    }
  }

  household = state.household(dwelling, tx.now)
  occupants = household.map(((_, credential)) => {
    Occupant { arrived_at: credential.arrived_at, seen_at: credential.seen_at() }
  })

  size = state.dwelling(dwelling).size
  for at, (person, credential) in household {
    invariant raises_doubts(old state, state, dwelling, :newcomer, tx.now)
    invariant state.residents.row(tx.user_id) == (old state.residents).row(tx.user_id)
    invariant every (later, _) in household[at..] {
      state.residents.row(later) == (old state.residents).row(later)
    }

    invariant every done in 0..at {
      if household[done].0 != tx.user_id
          and is_good_or_renewing(household[done].1)
          and is_overtaken(old state, household[done].1, tx.user_id) {
        is_challenged(state, household[done].0, dwelling)
      }
    }

    if person == tx.user_id or not credential.is_unchallenged() { continue }
    if weighing.must_reconfirm(occupants[at], occupants, size) {
      ask_to_reconfirm(edit state, edit tx, person, credential, :newcomer)
    }
  }
}

// ## When it comes back

// What the post office wrote on the envelope.
pub type ReturnReason = addressee_gone | dwelling_vacant

pub fn mark_returned(edit state: State, edit tx: Tx, id: Str, reason: ReturnReason) {
  var letter = error.found(state.letters.get(id))
  mailed_at = letter.mark_returned()
  state.letters.put(id, letter)
  weigh_return(edit state, edit tx, letter, mailed_at, reason)
}

fn weigh_return(
  edit state: State,
  edit tx: Tx,
  letter: Letter,
  mailed_at: Moment,
  reason: ReturnReason,
) {
  claim tx.user_id == old tx.user_id and tx.now == old tx.now
  claim raises_doubts(old state, state, letter.dwelling, :returned_letter, tx.now)

  // Of those in good standing or a renewal, it doubts just the ones that the post office's word is
  // about.
  claim every person: Text {
    every held in (old state).saved_credentials(person) {
      if held.dwelling == letter.dwelling
          and is_good_or_renewing(held)
          and (old state).is_held(person, held, tx.now) {
        is_challenged(state, person, letter.dwelling)
          == ((person == letter.person or reason is :dwelling_vacant)
            and held.confirmed_at <= mailed_at)
      }
    }
  }

  household = state.household(letter.dwelling, tx.now)
  for at, (person, held) in household {
    invariant raises_doubts(old state, state, letter.dwelling, :returned_letter, tx.now)
    invariant every (later, _) in household[at..] {
      state.residents.row(later) == (old state.residents).row(later)
    }

    invariant every (earlier, was) in household[..at] {
      if is_good_or_renewing(was) {
        is_challenged(state, earlier, letter.dwelling)
          == ((earlier == letter.person or reason is :dwelling_vacant)
            and was.confirmed_at <= mailed_at)
      }
    }

    is_about_them = person == letter.person or reason is :dwelling_vacant
    if is_about_them and weighing.return_counts(held, mailed_at) {
      ask_to_reconfirm(edit state, edit tx, person, held, :returned_letter)
    }
  }
}

// ## Letters that the registry prepares by itself

fn ask_to_reconfirm(edit state: State, edit tx: Tx, person: Str, held: Credential, cause: Cause) {
  proved require state.is_held(person, held, tx.now) and may_doubt(held, cause)
  claim tx.user_id == old tx.user_id and tx.now == old tx.now
  claim state.residents.differs_only_at(old state.residents, person)
  claim is_challenged(state, person, held.dwelling)
  claim raises_doubts(old state, state, held.dwelling, cause, tx.now)

  _ = state.residents.update(
    person,
    resident => resident.put_in_doubt(held.dwelling, cause, tx.now),
  )

  // A code that was mailed before the doubt arose says nothing about where they live now. A
  // renewal letter would wait at the back of the queue, so it's replaced.
  if held.is_unchallenged() {
    withdraw_letters(edit state, person, held.dwelling, letter => {
      not letter.is_unmailed() or letter.purpose is :renewal
    })
  }

  if not has_unmailed_letter(state, person, held.dwelling) {
    letter = Letter.reconfirmation(person, held.dwelling, held.name, tx.now)
    state.letters.insert(tx.new_id(), letter)
  }
}

// A job calls this as a due day begins, or as soon after as it can. Codes that are in the mail are
// spared, since the resident may have asked for one to renew early.
pub fn start_renewals(edit state: State, edit tx: Tx, person: Str) {
  // It starts each of their renewals that's due, and no other.
  claim state.saved_credentials(person).size == (old state).saved_credentials(person).size
  claim every at, was in (old state).saved_credentials(person) {
    state.saved_credentials(person)[at]
      == was.as_of(days.day_of(tx.now)).with_renewal_if_due(tx.now)
  }

  // Each of those has a letter waiting, and nothing else changes.
  claim tx.user_id == old tx.user_id and tx.now == old tx.now
  claim state.residents.differs_only_at(old state.residents, person)
  claim adds_renewal_letters(old state, state, person, tx.now)
  claim every was in (old state).saved_credentials(person) {
    if was.is_due_on(days.day_of(tx.now)) { state.awaits_letter(person, was.dwelling) }
  }

  var resident = state.resident(person, tx.now)
  due = resident.credentials.filter(held => held.needs_renewal(days.day_of(tx.now)))
  resident.start_renewals(tx.now)
  state.residents.put(person, resident)
  for at, held in due {
    invariant adds_renewal_letters(old state, state, person, tx.now)
    invariant every done in due[..at] { state.awaits_letter(person, done.dwelling) }

    if not has_unmailed_letter(state, person, held.dwelling) {
      state.letters.insert(tx.new_id(), Letter.renewal(person, held.dwelling, held.name, tx.now))
    }
  }
}

// ## Changes to a home that take no code

// The caller says that `person` lives with them. `person` is none for a name that nobody has, which
// gets the same answer as one that lives elsewhere.
pub fn confirm_housemate(edit state: State, tx: Tx, dwelling: Str, person: Text?) {
  claim if succeeds and person is some(housemate) { withdraws_spares(old state, state, housemate) }

  today = days.day_of(tx.now)
  own = error.found(state.resident(tx.user_id, tx.now).at(dwelling))

  // A due day counts even if the job that starts the renewal is late.
  if own.standing is not :good or own.needs_renewal(today) {
    fail error.conflict("reconfirm your own address first", code: "in_doubt")
  }

  housemate = person else fail no_such_housemate()
  var resident = state.resident(housemate, tx.now)
  if housemate == tx.user_id or resident.at(dwelling) is none { fail no_such_housemate() }

  if resident.accept_housemate(dwelling, own.confirmed_at, today) {
    withdraw_letters(edit state, housemate, dwelling, letter => {
      letter.purpose is :reconfirmation | :renewal and letter.is_unmailed()
    })
  }

  state.residents.put(housemate, resident)
}

fn no_such_housemate() -> error.Error {
  error.new(422, "nobody else of that name holds a credential there", code: "no_such_housemate")
}

pub fn move_out(edit state: State, tx: Tx, dwelling: Str) {
  claim if succeeds {
    state.saved_credentials(tx.user_id)
      .all(home => home.dwelling != dwelling or home.standing is :ended(_))
  }

  // Their other homes are left alone.
  claim every at, was in (old state).saved_credentials(tx.user_id) {
    if succeeds and was.dwelling != dwelling {
      state.saved_credentials(tx.user_id).get(at) == some(was.as_of(days.day_of(tx.now)))
    }
  }

  var resident = state.resident(tx.user_id, tx.now)
  if not resident.move_out(dwelling, days.day_of(tx.now)) { fail error.not_found() }
  state.residents.put(tx.user_id, resident)
  withdraw_letters(edit state, tx.user_id, dwelling, _ => true)
}

// The job that calls this makes an ending final, even if the clock is later set back.
pub fn end_overdue(edit state: State, edit tx: Tx, person: Str) {
  state.residents.put(person, state.resident(person, tx.now))
}
