// What's proved of entering a code and cancelling a letter, and terms for the registry's claims.
part of registry

// Nothing calls this. If these claims were on `enter_code`, they'd be all that the proofs of
// `State.rules` knew of it.
pub fn enter_code_with_claims(edit state: State, edit tx: Tx, code: Str, kind: Kind?) -> Text {
  // A code is accepted just when it was mailed to the caller and still works, if `kind` is given.
  claim if succeeds {
    has_live_code(old state, tx.user_id, codes.hash(code), tx.now, result)
  }

  claim every dwelling: Text {
    if has_live_code(old state, tx.user_id, codes.hash(code), tx.now, dwelling)
        and kind is not none {
      succeeds
    }
  }

  // It leaves them in good standing there, and only a new main home can end one elsewhere.
  claim if succeeds {
    state.saved_credentials(tx.user_id).any(home => {
      home.dwelling == result and home.standing is :good and home.kind == (kind else home.kind)
    })
  }

  claim every at, was in (old state).saved_credentials(tx.user_id) {
    if succeeds and was.dwelling != result and not (was.kind is :main and kind is some(:main)) {
      state.saved_credentials(tx.user_id).get(at) == some(was.as_of(days.day_of(tx.now)))
    }
  }

  claim every at, home in state.saved_credentials(tx.user_id) {
    if succeeds and at >= (old state).saved_credentials(tx.user_id).size {
      resident.starts_on_time(home, state.saved_credentials(tx.user_id), days.day_of(tx.now))
    }
  }

  enter_code(edit state, edit tx, code, kind)
}

// Nothing calls this either, so that the proofs of the rules and of privacy see all of `cancel`.
pub fn cancel_with_claims(edit state: State, tx: Tx, id: Str) {
  claim succeeds
    == ((old state.letters).row(id) is some(was) and may_cancel(old state, was, tx.user_id, tx.now))

  // The letter is left with no code, and `State.rules` never lets it have another.
  claim if succeeds {
    state.letters.row(id)?.status is some(:withdrawn | :spoiled(_))
  }

  claim if succeeds and (old state.letters).row(id) is some(was) {
    state.letters.row(id) == some(was.withdrawn())
  }

  claim if fails { state.letters.row(id) == (old state.letters).row(id) }
  claim state.letters.differs_only_at(old state.letters, id)
  claim every person: Text {
    state.residents.row(person) == (old state.residents).row(person)
  }

  cancel(edit state, tx, id)
}

spec fn may_cancel(state: State, letter: Letter, person: Str, now: Moment) -> Bool {
  letter.person == person and letter.purpose is :requested and match letter.status {
    :waiting | :printed(_) => not any held in state.saved_credentials(person) {
      held.dwelling == letter.dwelling and held.standing is :doubted(Doubt { deadline: none, .. })
    }
    :mailed(mailing) => days.day_of(now) <= days.day_of(mailing.at) + 30
    :used | :returned | :withdrawn | :spoiled(_) => false
  }
}

spec fn has_live_code(
  state: State,
  person: Str,
  code: codes.Hash,
  now: Moment,
  dwelling: Str,
) -> Bool {
  any id: Text {
    state.letters.row(id) is some(letter)
      and letter.dwelling == dwelling
      and is_live_code(letter, person, code, now)
  }
}

spec fn is_live_code(letter: Letter, person: Str, code: codes.Hash, now: Moment) -> Bool {
  letter.person == person
    and letter.status is :mailed(mailing)
    and mailing.code == code
    and days.day_of(now) <= days.day_of(mailing.at) + 30
}

// No letter changes, except that some of this person's are withdrawn where they aren't in doubt.
spec fn withdraws_spares(before: State, after: State, person: Str) -> Bool {
  every id: Text {
    after.letters.row(id) == before.letters.row(id)
      or (before.letters.row(id) is some(was)
        and was.person == person
        and after.letters.row(id) == some(was.withdrawn())
        and after.saved_credentials(person)
          .all(home => home.dwelling != was.dwelling or home.standing is not :doubted(_)))
  }
}

// Nothing changes, except that some of the dwelling's residents are put in doubt and sent a letter.
spec fn raises_doubts(
  before: State,
  after: State,
  dwelling: Str,
  cause: Cause,
  now: Moment,
) -> Bool {
  every person: Text {
    after.residents.row(person) == before.residents.row(person)
      or (before.residents.row(person) is some(was)
        and after.residents.row(person) is some(doubted)
        and resident.is_put_in_doubt(was, doubted, dwelling, cause, now)
        and was.at(dwelling) is some(held)
        and before.is_held(person, held, now)
        and may_doubt(held, cause)
        and after.awaits_letter(person, dwelling))
  }
    and every id: Text {
      after.letters.row(id) == before.letters.row(id)
        or (after.letters.row(id) is some(letter)
          and letter.dwelling == dwelling
          and after.residents.row(letter.person) != before.residents.row(letter.person)
          and if before.letters.row(id) is some(was) {
            (was.status is :mailed(_) or was.purpose is :renewal)
              and letter == was.withdrawn()
              and before.residents.row(letter.person)?.at(dwelling) is some(held)
              and is_good_or_renewing(held)
          } else {
            letter.purpose is :reconfirmation and letter.status is :waiting
          })
    }
}

// No letter changes, and any new one is for a renewal of this person's that's due and had none.
spec fn adds_renewal_letters(before: State, after: State, person: Str, now: Moment) -> Bool {
  every id: Text {
    after.letters.row(id) == before.letters.row(id)
      or (before.letters.row(id) is none
        and after.letters.row(id) is some(letter)
        and letter.person == person
        and letter.purpose is :renewal
        and letter.status is :waiting
        and not before.awaits_letter(person, letter.dwelling)
        and any was in before.saved_credentials(person) {
          was.dwelling == letter.dwelling and was.is_due_on(days.day_of(now))
        })
  }
}

spec fn may_doubt(held: Credential, cause: Cause) -> Bool {
  (is_good_or_renewing(held) and cause is not :renewal)
    or (held.standing is :doubted(doubt) and doubt.cause is :newcomer and cause is :returned_letter)
}

spec fn is_good_or_renewing(held: Credential) -> Bool {
  held.standing is :good or (held.standing is :doubted(doubt) and doubt.cause is :renewal)
}

// Whether a newcomer or a returned letter has put them in doubt there. A renewal is no challenge.
spec fn is_challenged(state: State, person: Str, dwelling: Str) -> Bool {
  any held in state.saved_credentials(person) {
    held.dwelling == dwelling and held.standing is :doubted(doubt) and doubt.cause is not :renewal
  }
}

// Whether the newcomer came over a year after this holder was seen, or 30 days in a small home.
spec fn is_overtaken(state: State, held: Credential, newcomer: Str) -> Bool {
  state.dwellings.row(held.dwelling) is some(dwelling)
    and any own in state.saved_credentials(newcomer) {
      own.dwelling == held.dwelling
        and own.standing is :good
        and own.arrived_at > held.seen_at() + if dwelling.size <= 2 { 720h } else { 8_760h }
    }
}
