// Proves that what a resident or a service reads doesn't depend on anyone else's rows. Nothing
// calls this code. Each function makes a reply, changes a secret, and makes the reply again.
import error
import server/saved_state { Tx }
import ./answers
import ./claims
import ./days
import ./homes
import ./letter { Letter }
import ./registry
import ./resident { Resident }
import ./services
import ./state { Pass, State }

// One of a person's rows is added, replaced or removed.
pub type Secret = homes(Resident?) | letter(Text, Letter?) | pass(Text, Pass?)

// Returns false if the secret isn't this person's.
fn change_secret(edit state: State, owner: Str, secret: Secret) -> Bool {
  match secret {
    :homes(some(resident)) => state.residents.put(owner, resident)
    :homes(none) => state.residents.remove(owner)
    :pass(service_id, some(pass)) => state.passes.put((owner, service_id), pass)
    :pass(service_id, none) => state.passes.remove((owner, service_id))
    :letter(id, letter) => {
      if (state.letters.get(id)?.person else owner) != owner { return false }
      if (letter?.person else owner) != owner { return false }
      if letter is some(added) { state.letters.put(id, added) } else { state.letters.remove(id) }
    }
  }

  true
}

type Outcome<T> = replied(T) | refused(error.Error)

// A refusal could give a secret away too, so it's compared like any other reply.
fn outcome<T>(reply: fn() -> T fails error.Error) -> Outcome<T> {
  :replied(reply() catch refusal { return :refused(refusal) })
}

pub fn homes_are_private(
  edit state: State,
  viewer: Str,
  now: Moment,
  owner: Str,
  secret: Secret,
) -> ProofOnly<Bool> fails nothing {
  claim result

  before = outcome(() => homes.shown_to(state, viewer, now))
  if owner == viewer or not change_secret(edit state, owner, secret) { return proof_only(true) }
  after = outcome(() => homes.shown_to(state, viewer, now))
  proof_only(identical(before, after))
}

pub fn letters_are_private(
  edit state: State,
  viewer: Str,
  now: Moment,
  owner: Str,
  secret: Secret,
) -> ProofOnly<Bool> fails nothing {
  claim result

  before = outcome(() => claims.shown_to(state, viewer, now))
  letters_before = state.letters_to(viewer)
  if owner == viewer or not change_secret(edit state, owner, secret) { return proof_only(true) }
  letters_after = state.letters_to(viewer)
  prove every one in letters_before { letters_after.has(one) }
  prove every one in letters_after { letters_before.has(one) }
  proof same_members_sorted(letters_before, letters_after, (one, other) => one.0 < other.0)
  after = outcome(() => claims.shown_to(state, viewer, now))
  proof_only(identical(before, after))
}

// The secret may be that there's a letter with this very id.
pub fn cancelling_is_private(
  edit state: State,
  tx: Tx,
  id: Str,
  owner: Str,
  secret: Secret,
) -> ProofOnly<Bool> fails nothing {
  claim result

  var original = copy state

  // allow(lost-edit): it's a dry run, so that both tries start with the caller's rows as they were.
  before = outcome(() => registry.cancel(edit original, tx, id))
  if owner == tx.user_id or not change_secret(edit state, owner, secret) { return proof_only(true) }
  after = outcome(() => registry.cancel(edit state, tx, id))
  proof_only(identical(before, after))
}

pub fn passes_are_private(
  edit state: State,
  viewer: Str,
  owner: Str,
  secret: Secret,
) -> ProofOnly<Bool> fails nothing {
  claim result

  before = outcome(() => services.shown_to(state, viewer))
  if owner == viewer or not change_secret(edit state, owner, secret) { return proof_only(true) }
  after = outcome(() => services.shown_to(state, viewer))
  proof_only(identical(before, after))
}

// A service can't tell two versions of a person apart, unless they've given it a pass and the
// answer to its one question differs.
pub fn service_learns_one_bit(
  edit state: State,
  service_id: Str,
  pass: Str,
  now: Moment,
  owner: Str,
  secret: Secret,
) -> ProofOnly<Bool> fails nothing {
  claim result

  if secret is :pass(made_for, _) and made_for == service_id { return proof_only(true) }
  spec allowed_before = what_it_may_know(state, service_id, owner, now)
  before = outcome(() => services.answer_for(state, service_id, pass, now))
  if not change_secret(edit state, owner, secret) { return proof_only(true) }
  after = outcome(() => services.answer_for(state, service_id, pass, now))
  proof_only(
    identical(before, after) or what_it_may_know(state, service_id, owner, now) != allowed_before
  )
}

spec fn what_it_may_know(state: State, service_id: Str, person: Str, now: Moment) -> Bool {
  state.services.row(service_id) is some(service)
    and service.key_hash is not none
    and state.passes.row((person, service_id)) is not none
    and answers.is_saved_as_resident(state, service, person, days.day_of(now))
}
