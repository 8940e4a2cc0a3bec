// The rules that every change to the stored data has to follow. `keeps_rule` checks one as each
// change is saved, and the `proved require` after it has it proved for every route and job. A rule
// that calls a check in safeguards.stet goes by that check's name.
//
// This is where each rule in NOTES.md is checked. A name with no module is a rule in this file.
//
//  1. No guessed apartment   `calls_for`, and the claims on `matching.destination` and
//                            `fitting.fit`
//  2. Any spelling           `has_own_address`, and matching.tests
//  3. A mailed code          `is_backed_by_codes`, `is_in_right_hands`, `letter_moves_forward`, and
//                            the claims in registry_claims.stet
//  4. A chance to reconfirm  `leaves_a_chance`, `mails_true_page`, `spares_code`
//  5. No stuck doubt         `keeps_doubt_moving`, `settles_doubts_fairly`
//  6. Renewal on time        `keeps_due_days`, `settles_doubts_fairly`, and the claims on
//                            `registry.start_renewals`
//  7. One main home          the claims on `resident.Resident`, and `keeps_the_past`
//  8. Other residents        `leaves_other_homes`, `spares_request`, `keeps_own_passes`, and
//                            privacy.stet
//  9. Services               `admins_approve`, `keeps_own_passes`, the claims on `answers.ask`, and
//                            privacy.stet
// 10. An admin remains       the check in `accounts.leave`, and scenes/accounts.tests
// 11. Earlier data           `staff_keep_register`, and scenes/old_data.tests
part of state

pub State is saved_state.Stored {
  keeps_members = true

  fn rules(before: State, after: State, edit tx: Tx) {
    // A new table won't compile until it's listed here.
    State { dwellings: _, letters: _, residents: _, services: _, passes: _ } = after
    is_staff = tx.role >= access.staff_role
    change = Change { before, after, user_id: tx.user_id, is_staff, now: tx.now }
    letter_rules(change, edit tx)
    resident_rules(change, edit tx)
    dwelling_rules(change, edit tx)
    service_rules(change, edit tx)

    // `keeps_doubt_moving` only looks at the rows that changed. This says the same of the whole
    // store, and is proved but never runs. The `if` leaves out the tests that break a rule on
    // purpose, as `keeps_rule` does by itself. package.stet lets no other code skip a proof.
    if not tx.skips_proof {
      proved require if before.has_no_stuck_doubt() { after.has_no_stuck_doubt() }
    }
  }
}

// Everyone who's in doubt has a deadline, or a letter waiting to be mailed.
spec fn State.has_no_stuck_doubt(self) -> Bool {
  every person: Text {
    every held in @saved_credentials(person) {
      if held.standing is :doubted(doubt) and doubt.deadline is none {
        @awaits_letter(person, held.dwelling)
      }
    }
  }
}

pub proof fn new_state_has_no_stuck_doubt() { claim State {}.has_no_stuck_doubt() }

// ## Letters

fn letter_rules(change: Change, edit tx: Tx) {
  // Only its addressee removes a letter, as they close their account.
  letter_moves_forward = tx.keeps_rule(
    "a letter only moves forward",
    change.after.letters.all_changes(change.before.letters, (_, was, letter) => {
      if letter is some(kept) {
        safeguards.letter_moves_forward(was, kept)
      } else {
        was?.person == some(change.user_id)
      }
    }),
  )
  proved require letter_moves_forward

  is_in_right_hands = tx.keeps_rule(
    "only staff mail a code, and only its addressee uses it",
    all_edited_letters(change, (was, letter) => change.is_in_right_hands(was, letter)),
  )
  proved require is_in_right_hands

  mails_true_page = tx.keeps_rule(
    "a letter is mailed only with today's address and warning",
    all_edited_letters(change, (was, letter) => change.mails_true_page(was, letter)),
  )
  proved require mails_true_page

  calls_for = tx.keeps_rule(
    "a new letter is for the caller's claim, or for a doubt",
    change.after.letters.all_changes(change.before.letters, (_, was, letter) => {
      if was is none and letter is some(added) { change.calls_for(added) } else { true }
    }),
  )
  proved require calls_for

  spares_code = tx.keeps_rule(
    "nobody else withdraws a mailed code, except for a new doubt",
    all_edited_letters(change, (was, letter) => change.spares_code(was, letter)),
  )
  proved require spares_code

  spares_request = tx.keeps_rule(
    "only its addressee or staff withdraw a requested letter from the queue",
    all_edited_letters(change, (was, letter) => change.spares_request(was, letter)),
  )
  proved require spares_request
}

// Whether this holds of each letter that the change edits, but doesn't add or remove.
inline fn all_edited_letters(change: Change, holds: fn(Letter, Letter) -> Bool) -> Bool {
  change.after.letters.all_changes(change.before.letters, (_, was, letter) => {
    if was is some(earlier) and letter is some(kept) { holds(earlier, kept) } else { true }
  })
}

// ## Residents

fn resident_rules(change: Change, edit tx: Tx) {
  is_backed_by_codes = tx.keeps_rule(
    "a credential is started or renewed only by its own code",
    all_changed_residents(change, (person, _) => change.is_backed_by_codes(person)),
  )
  proved require is_backed_by_codes

  leaves_a_chance = tx.keeps_rule(
    "nobody loses a credential without a chance to reconfirm",
    all_changed_residents(change, (person, _) => {
      person == change.user_id or change.leaves_a_chance(person)
    }),
  )
  proved require leaves_a_chance

  // This can be broken by starting a doubt, or by taking its letter out of the queue.
  keeps_doubt_moving = tx.keeps_rule(
    "every doubt has a deadline, or a letter waiting",
    all_changed_residents(change, (person, resident) => {
      resident is not some(kept)
        or kept.credentials.all(held => change.keeps_doubt_moving(person, held.dwelling))
    })
      and change.after.letters.all_old_rows(
        change.before.letters,
        was => change.keeps_doubt_moving(was.person, was.dwelling),
      ),
  )
  proved require keeps_doubt_moving

  settles_doubts_fairly = tx.keeps_rule(
    "only a code or a housemate settles a doubt, and an ending is final",
    all_changed_residents(change, (person, _) => change.settles_doubts_fairly(person)),
  )
  proved require settles_doubts_fairly

  // A resident who closes their account takes their history with them.
  keeps_the_past = tx.keeps_rule(
    "past days never change",
    all_changed_residents(change, (person, resident) => {
      resident is none or change.keeps_the_past(person)
    }),
  )
  proved require keeps_the_past

  leaves_other_homes = tx.keeps_rule(
    "a stranger can't change someone's home or their letters",
    all_changed_residents(change, (person, _) => change.leaves_other_homes(person))
      and change.after.letters.all_changes(change.before.letters, (_, was, letter) => {
        letter is not some(kept)
          or change.has_business_with(kept.person, kept.dwelling)
          or (was is none and change.calls_for_renewal(kept))
      }),
  )
  proved require leaves_other_homes

  keeps_due_days = tx.keeps_rule(
    "a renewal waits for its day, which only a code or a housemate moves",
    all_changed_residents(change, (person, _) => change.keeps_due_days(person)),
  )
  proved require keeps_due_days
}

// Whether this holds of each person whose row changes. It's also given that row, if one is left.
inline fn all_changed_residents(change: Change, holds: fn(Text, Resident?) -> Bool) -> Bool {
  change.after.residents.all_changes(change.before.residents, (person, _, resident) => {
    holds(person, resident)
  })
}

// ## Dwellings

fn dwelling_rules(change: Change, edit tx: Tx) {
  staff_keep_register = tx.keeps_rule(
    "only staff change the register, and no dwelling is removed",
    change.after.dwellings.all_changes(change.before.dwellings, (_, _, dwelling) => {
      change.is_staff and dwelling is not none
    }),
  )
  proved require staff_keep_register

  has_own_address = tx.keeps_rule(
    "no dwelling is given another's address",
    change.after.dwellings.all_changes(change.before.dwellings, (id, was, dwelling) => {
      dwelling is not some(kept) or not change.after.is_address_taken(id, was, kept.address)
    }),
  )
  proved require has_own_address
}

// ## Services and passes

fn service_rules(change: Change, edit tx: Tx) {
  is_admin = tx.role >= access.admin_role
  admins_approve = tx.keeps_rule(
    "only an admin approves a service",
    change.after.services.all_changes(change.before.services, (_, _, _) => is_admin),
  )
  proved require admins_approve

  keeps_own_passes = tx.keeps_rule(
    "only a resident can give or take back their pass",
    change.after.passes.all_changes(change.before.passes, ((person, _), _, _) => {
      person == change.user_id
    }),
  )
  proved require keeps_own_passes
}
