// The tests that `State.rules` makes of each changed resident and letter. They're worded from
// NOTES.md, and leave the registry's own helpers alone so as not to share its mistakes.
import ./days { Day }
import ./letter { Letter }
import ./resident { Credential, Doubt, Ending, Kind }
import ./state { State }

// One change to the store, with who it's made for, and when.
pub data Change {
  before: read State,
  after: read State,
  user_id: Text,
  is_staff: Bool,
  now: Moment,
}

// A letter only moves forward, so its code is spent once, and it never gets another address.
pub fn letter_moves_forward(was: Letter?, letter: Letter) -> Bool {
  earlier = was else return letter.status is :waiting
  is_next_step = match (earlier.status, letter.status) {
    (:waiting | :printed(_), :printed(_) | :withdrawn) => true
    (:printed(code), :mailed(mailing)) => mailing.code == code
    (:mailed(mailing), :spoiled(mailed_at)) => mailed_at == mailing.at
    (:mailed(_), :used | :returned) | (:spoiled(_), :returned) => true
    else => earlier.status == letter.status
  }

  is_next_step
    and letter.person == earlier.person
    and letter.dwelling == earlier.dwelling
    and letter.purpose == earlier.purpose
}

// A code goes from staff, through the mail, to its addressee, who has 30 days to use it.
pub fn Change.is_in_right_hands(self, was: Letter, letter: Letter) -> Bool {
  was.status == letter.status or match letter.status {
    :printed(_) => @is_staff and @user_id != letter.person
    :mailed(mailing) => @is_staff and mailing.at == @now
    :returned => @is_staff
    :used => @user_id == letter.person
      and was.status is :mailed(mailing)
      and days.day_of(@now) <= days.day_of(mailing.at) + 30
    :waiting | :withdrawn | :spoiled(_) => true
  }
}

// A letter is mailed only if its page has the register's address, and warns of just the end that
// its addressee faces there.
pub fn Change.mails_true_page(self, was: Letter, letter: Letter) -> Bool {
  if was.status is :mailed(_) or letter.status is not :mailed(_) { return true }
  page = was.page else return false
  dwelling = @after.dwellings.get(letter.dwelling) else return false
  page.envelope == dwelling.address.envelope(letter.addressee) and match page.warning {
    some(:counted_from_postmark) => @faces_end(letter, deadline => deadline is none)
    some(:deadline(day)) => @faces_end(letter, deadline => deadline == some(day))
    none => not @faces_end(letter, _ => true)
  }
}

// Whether the addressee was in doubt there, with such a deadline, and it hadn't passed.
fn Change.faces_end(self, letter: Letter, which: fn(Day?) -> Bool) -> Bool {
  holds(@before, letter.person, letter.dwelling, held => {
    held.standing is :doubted(doubt)
      and (doubt.deadline is not some(last) or days.day_of(@now) <= last)
      and which(doubt.deadline)
  })
}

// A new letter is one that the caller asks for, or one to someone who's in doubt at that dwelling.
pub fn Change.calls_for(self, letter: Letter) -> Bool {
  match letter.purpose {
    :requested => letter.person == @user_id
    :reconfirmation =>
      holds(@after, letter.person, letter.dwelling, held => held.standing is :doubted(_))
    :renewal => @calls_for_renewal(letter)
  }
}

// Whether this is a renewal letter to someone whose renewal starts now, and who had none waiting.
pub fn Change.calls_for_renewal(self, letter: Letter) -> Bool {
  (earlier, current) = @credentials(letter.person)
  letter.purpose is :renewal
    and not has_letter_waiting(@before, letter.person, letter.dwelling)
    and any at, credential in current {
      credential.dwelling == letter.dwelling
        and earlier.get(at) is some(was)
        and @starts_renewal(was, credential)
    }
}

// Whether the registry itself starts a renewal that's due, and changes nothing else about the home.
fn Change.starts_renewal(self, was: Credential, credential: Credential) -> Bool {
  @user_id == ""
    and was.standing is :good
    and is_due(was, days.day_of(@now))
    and credential
      == Credential { ..was, standing: :doubted(Doubt { cause: :renewal, since: @now }) }
}

// A renewal starts no earlier than its due day, which only a code or a housemate's word can move.
// `is_backed_by_codes` asks for the letter behind each code.
pub fn Change.keeps_due_days(self, person: Str) -> Bool {
  (earlier, current) = @credentials(person)
  every at, credential in current {
    if earlier.get(at) is some(was) {
      is_new_renewal =
        was.standing is :good and credential.standing is :doubted(Doubt { cause: :renewal, .. })
      (not is_new_renewal or @starts_renewal(was, credential))
        and (credential.confirmed_at == was.confirmed_at or credential.confirmed_at == @now)
        and (credential.vouched_at == was.vouched_at or @is_newer_word(person, was, credential))
    } else {
      credential.standing is :good
        and credential.confirmed_at == @now
        and credential.vouched_at is none
    }
  }
}

// Whether the caller is a housemate in good standing, and lends the time of their own last code.
fn Change.is_newer_word(self, person: Str, was: Credential, credential: Credential) -> Bool {
  @user_id != person and holds(@before, @user_id, was.dwelling, own => {
    own.standing is :good
      and not is_due(own, days.day_of(@now))
      and credential.vouched_at == some(own.confirmed_at)
      and (was.vouched_at is not some(last) or last < own.confirmed_at)
  })
}

fn is_due(credential: Credential, today: Day) -> Bool {
  since_code = today - days.day_of(credential.confirmed_at)
  has_recent_word = credential.vouched_at is some(at) and today - days.day_of(at) < 365
  since_code >= if has_recent_word { 730 } else { 365 }
}

// Each credential that the change adds or renews is backed by a letter that it uses up.
pub fn Change.is_backed_by_codes(self, person: Str) -> Bool {
  (earlier, current) = @credentials(person)
  every at, credential in current {
    earlier.get(at)?.confirmed_at == some(credential.confirmed_at)
      or @uses_letter(person, credential.dwelling)
  }
}

// A credential loses days only to a deadline that leaves 30 of them, as a warning of it is mailed.
pub fn Change.leaves_a_chance(self, person: Str) -> Bool {
  (earlier, current) = @credentials(person)
  current.size >= earlier.size and every at, was in earlier {
    match (was.last_day(), current[at].last_day()) {
      (_, none) => true
      (some(old_last), some(last)) => last >= old_last
      (none, some(last)) => last >= days.day_of(@now) + 30
        and @moves_letter(person, was.dwelling, (unmailed, letter) => {
          unmailed.status is :printed(_)
            and unmailed.page?.warning is some(:counted_from_postmark)
            and letter.status is :mailed(_)
        })
    }
  }
}

// Without a deadline, or a letter that will set one, a former resident would keep a credential for
// ever.
pub fn Change.keeps_doubt_moving(self, person: Str, dwelling: Str) -> Bool {
  not is_stuck(@after, person, dwelling) or is_stuck(@before, person, dwelling)
}

fn is_stuck(state: State, person: Str, dwelling: Str) -> Bool {
  holds(state, person, dwelling, held => held.standing is :doubted(Doubt { deadline: none, .. }))
    and not has_letter_waiting(state, person, dwelling)
}

fn has_letter_waiting(state: State, person: Str, dwelling: Str) -> Bool {
  claim result == state.awaits_letter(person, dwelling)

  state.letters_to(person).any(((_, letter)) => {
    letter.dwelling == dwelling and letter.status is :waiting | :printed(_)
  })
}

// A doubt is settled only by a code or a housemate's word, and never while a renewal would still be
// due. An ending is final.
pub fn Change.settles_doubts_fairly(self, person: Str) -> Bool {
  (earlier, current) = @credentials(person)
  every at, credential in current {
    earlier.get(at) is not some(was) or match (was.standing, credential.standing) {
      (:ended(_), _) => credential == was
      (_, :ended(ending)) => ending.last_day <= days.day_of(@now)
      (:good, :good) => true
      (:good, :doubted(doubt)) => doubt.since == @now and doubt.deadline is none
      (:doubted(doubt), :doubted(next)) => @may_become(doubt, next)
      (:doubted(doubt), :good) => (doubt.deadline is not some(last) or days.day_of(@now) <= last)
        and not is_due(credential, days.day_of(@now))
        and (@uses_letter(person, was.dwelling) or @is_fresh_word(person, was.dwelling, doubt))
    }
  }
}

// A doubt gets one deadline, 30 days off. A renewal can give way to another doubt, and a newcomer's
// doubt to a returned letter's, but none goes back.
fn Change.may_become(self, doubt: Doubt, next: Doubt) -> Bool {
  next == doubt
    or (doubt.deadline is none and next == Doubt { ..doubt, deadline: days.day_of(@now) + 30 })
    or (doubt.cause is :newcomer and next == Doubt { cause: :returned_letter, since: @now })
    or (doubt.cause is :renewal
      and next.cause is not :renewal
      and next == Doubt { cause: next.cause, since: @now })
}

// Whether the caller lives there too, and is in no doubt. After a newcomer, they also have to have
// entered a code since.
fn Change.is_fresh_word(self, person: Str, dwelling: Str, doubt: Doubt) -> Bool {
  doubt.cause is :newcomer | :renewal
    and @user_id != person
    and holds(
      @before,
      @user_id,
      dwelling,
      own => own.standing is :good and (doubt.cause is :renewal or own.confirmed_at >= doubt.since),
    )
}

// A deadline is no chance unless the code works. So nobody else withdraws one that's in the mail,
// except as a newcomer or a returned letter raises a new doubt.
pub fn Change.spares_code(self, was: Letter, letter: Letter) -> Bool {
  not (was.status is :mailed(_) and letter.status is :withdrawn | :spoiled(_))
    or was.person == @user_id
    or (holds(@before, was.person, was.dwelling, held => {
      held.standing is :good | :doubted(Doubt { cause: :renewal, .. })
    })
      and holds(@after, was.person, was.dwelling, held => {
        held.standing is :doubted(Doubt { cause: :newcomer | :returned_letter, .. })
      }))
}

// A letter that someone asked for leaves the queue unmailed only by their own act, or by staff's.
pub fn Change.spares_request(self, was: Letter, letter: Letter) -> Bool {
  not (was.purpose is :requested and was.status is not :withdrawn and letter.status is :withdrawn)
    or was.person == @user_id
    or @is_staff
}

// No change alters where someone has lived up to today, apart from adding a home from today on.
// Without this, two main homes could each have been the only one, at different hours of one day.
pub fn Change.keeps_the_past(self, person: Str) -> Bool {
  (earlier, current) = @credentials(person)
  today = days.day_of(@now)
  current.size >= earlier.size and every at, credential in current {
    if earlier.get(at) is some(was) {
      history(was, today) == history(credential, today)
    } else {
      credential.first_day >= today
    }
  }
}

// A person's home, and their letters there, are the business of staff and of those who live there.
pub fn Change.has_business_with(self, person: Str, dwelling: Str) -> Bool {
  @user_id == person or @is_staff or holds(@after, @user_id, dwelling, own => own.standing is :good)
}

// Any change may also record that a deadline has passed, and the registry may start a renewal.
// Neither alters any day.
pub fn Change.leaves_other_homes(self, person: Str) -> Bool {
  (earlier, current) = @credentials(person)
  every at, credential in current {
    @has_business_with(person, credential.dwelling)
      or (earlier.get(at) is some(was)
        and (credential == was or @is_lapse(was, credential) or @starts_renewal(was, credential)))
  }
}

fn Change.is_lapse(self, was: Credential, credential: Credential) -> Bool {
  was.standing is :doubted(Doubt { deadline: some(last_day), .. })
    and last_day < days.day_of(@now)
    and credential
      == Credential { ..was, standing: :ended(Ending { reason: :not_reconfirmed, last_day }) }
}

fn history(credential: Credential, today: Day) -> (Text, Kind, Day, Day) {
  last_so_far = min(credential.last_day() else today, today)
  (credential.dwelling, credential.kind, credential.first_day, last_so_far)
}

fn Change.credentials(self, person: Str) -> (List<Credential>, List<Credential>) {
  (
    @before.residents.get(person)?.credentials else [],
    @after.residents.get(person)?.credentials else [],
  )
}

fn holds(state: State, person: Str, dwelling: Str, which: fn(Credential) -> Bool) -> Bool {
  state.residents.get(person) is some(resident)
    and resident.credentials.any(held => held.dwelling == dwelling and which(held))
}

fn Change.uses_letter(self, person: Str, dwelling: Str) -> Bool {
  @moves_letter(
    person,
    dwelling,
    (was, letter) => was.status is :mailed(_) and letter.status is :used,
  )
}

fn Change.moves_letter(
  self,
  person: Str,
  dwelling: Str,
  is_step: fn(Letter, Letter) -> Bool,
) -> Bool {
  claim result == any id: Text {
    @before.letters.row(id) is some(was)
      and @after.letters.row(id) is some(letter)
      and letter.person == person
      and letter.dwelling == dwelling
      and is_step(was, letter)
  }

  @after.letters_to(person).any(((id, letter)) => {
    letter.dwelling == dwelling and @before.letters.get(id) is some(was) and is_step(was, letter)
  })
}
