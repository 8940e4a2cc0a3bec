// One person's credentials, past and present. They're kept in one row, so that its type can say
// that no two main homes share a day.
import server/store
import ./address { Line }
import ./days { Day }
import ./letter { Mailing }

pub type Kind = main | second

pub type Cause = newcomer | returned_letter | renewal

// There's no deadline until a letter has been mailed. The credential holds through that day.
pub data Doubt { cause: Cause, since: Moment, deadline: Day? = none }

fn Doubt.yields_to_word(self, their_code_at: Moment) -> Bool {
  match @cause {
    :newcomer => @since <= their_code_at
    :returned_letter => false
    :renewal => true
  }
}

pub type Reason = moved_out | replaced | not_reconfirmed
pub data Ending { reason: Reason, last_day: Day }
pub type Standing = good | doubted(Doubt) | ended(Ending)

pub data Credential {
  dwelling: Text,
  kind: Kind,
  name: Line,  // as it goes on an envelope
  first_day: Day,
  arrived_at: Moment,          // when they first entered a code there
  confirmed_at: Moment,        // when they last did
  vouched_at: Moment? = none,  // the latest `confirmed_at` of a housemate who has confirmed them
  standing: Standing = :good,
}

pub fn Credential.last_day(self) -> Day? {
  match @standing {
    :good => none
    :doubted(doubt) => doubt.deadline
    :ended(ending) => ending.last_day
  }
}

// A credential holds for whole days, so one that's ended today holds until midnight.
pub fn Credential.holds_on(self, day: Day) -> Bool {
  claim result
    == (day >= @first_day and match @standing {
      :good => true
      :doubted(doubt) => day <= (doubt.deadline else day)
      :ended(ending) => day <= ending.last_day
    })

  @first_day <= day and not (@last_day() is some(last) and last < day)
}

pub fn Credential.is_open(self) -> Bool { @standing is not :ended(_) }

// A renewal is no evidence against anyone, so newcomers and returned letters weigh it as no doubt.
pub fn Credential.is_unchallenged(self) -> Bool {
  @standing is :good | :doubted(Doubt { cause: :renewal, .. })
}

// The latest time for which there's evidence that they live there.
pub fn Credential.seen_at(self) -> Moment { max(@confirmed_at, @vouched_at else @confirmed_at) }

// A housemate's word can put a renewal off, but everyone enters a code of their own in two years.
const renewal_days_after_seen = 365
const renewal_days_after_code = 730

// The day on which they're asked to renew, if they're in good standing then.
pub fn Credential.renewal_day(self) -> Day {
  min(
    days.day_of(@seen_at()) + renewal_days_after_seen,
    days.day_of(@confirmed_at) + renewal_days_after_code,
  )
}

// Someone who's already in doubt gets no renewal on top.
pub fn Credential.needs_renewal(self, today: Day) -> Bool {
  @standing is :good and @renewal_day() <= today
}

fn Credential.ended(self, reason: Reason, last_day: Day) -> Credential {
  Credential { ..self, standing: :ended(Ending { reason, last_day }) }
}

pub type Resident { pub readonly credentials: List<Credential> = [] }
  // Each main home has ended before the next one's first day.
  // allow(slow-guard): each credential takes a letter, and a person can only ask for ten a month.
  claim every later in 0..@credentials.size {
    every earlier in 0..later {
      if @credentials[earlier].kind is :main and @credentials[later].kind is :main {
        @credentials[earlier].standing is :ended(ending)
          and ending.last_day < @credentials[later].first_day
      }
    }
  }
  // Only the latest credential for a dwelling can be open, so moving out leaves no other behind.
  // allow(slow-guard): as above.
  claim every later in 0..@credentials.size {
    every earlier in 0..later {
      if @credentials[earlier].dwelling == @credentials[later].dwelling {
        @credentials[earlier].standing is :ended(_)
      }
    }
  }
  // Only the person's own actions, or the mailing of a letter, can cost a credential any days.
  claim every method except [confirm, move_out, start_countdown] {
    every day: Day { still_holds(old @credentials, @credentials, day) }
  }

pub Resident is store.Row
pub Resident is Equal

pub fn Resident.new() -> Resident { Resident {} }

pub proof fn at_most_one_main_home(resident: Resident, day: Day, one: Size, other: Size) {
  require one < resident.credentials.size, other < resident.credentials.size
  claim if is_main_on(resident.credentials[one], day)
      and is_main_on(resident.credentials[other], day) {
    one == other
  }
}

spec fn is_main_on(credential: Credential, day: Day) -> Bool {
  credential.kind is :main and credential.holds_on(day)
}

// Each credential that held on this day before a change does so afterward.
spec fn still_holds(before: [Credential], after: [Credential], day: Day) -> Bool {
  after.size >= before.size and every at in 0..before.size {
    after[at].dwelling == before[at].dwelling
      and after[at].kind == before[at].kind
      and if before[at].holds_on(day) { after[at].holds_on(day) }
  }
}

fn Resident.find_open(self, dwelling: Str) -> Size? {
  @credentials.find_where(credential => credential.dwelling == dwelling and credential.is_open())
}

// Returns their credential for this dwelling, unless it has ended.
pub fn Resident.at(self, dwelling: Str) -> Credential? {
  claim every credential in @credentials {
    (result == some(credential))
      == (credential.dwelling == dwelling and credential.standing is not :ended(_))
  }

  claim if result is some(held) { @credentials.has(held) }

  @credentials[try @find_open(dwelling)]
}

// Records a code that they've entered. It renews their credential there if that's of the same kind,
// and otherwise starts one.
pub fn Resident.confirm(edit self, dwelling: Str, kind: Kind, name: Line, now: Moment) {
  // A code always leaves them a credential there with no doubt and no end.
  claim any credential in @credentials {
    credential.dwelling == dwelling
      and credential.kind == kind
      and credential.standing is :good
      and credential.confirmed_at == now
  }

  // It adds one credential, unless it renews one.
  claim @credentials.size
    == old @credentials.size + if (old self).at(dwelling)?.kind == some(kind) { 0 } else { 1 }

  claim every at, was in old @credentials {
    @credentials[at] == was.after_code(dwelling, kind, name, now)
  }

  claim if @credentials.get(old @credentials.size) is some(added) {
    added.dwelling == dwelling
      and added.standing is :good
      and added.confirmed_at == now
      and added.vouched_at is none
      and starts_on_time(added, @credentials, days.day_of(now))
  }

  // Nobody waits past tomorrow, unless the clock was set back after a home had ended.
  claim if @credentials.get(old @credentials.size) is some(added)
      and (old @credentials).all(
        was => not (was.standing is :ended(ending) and ending.last_day > days.day_of(now))
      ) {
    added.holds_on(days.day_of(now) + 1)
  }

  arrived_at = @at(dwelling)?.arrived_at else now
  if @find_open(dwelling) is some(at) and @credentials[at].kind == kind {
    @credentials[at] = Credential { ..@credentials[at], name, confirmed_at: now, standing: :good }
    return
  }

  today = days.day_of(now)
  @credentials = @credentials.map(earlier => {
    is_replaced = earlier.dwelling == dwelling or (kind is :main and earlier.kind is :main)
    if is_replaced and earlier.is_open() { earlier.ended(:replaced, today) } else { earlier }
  })

  first_day = if kind is :main { first_free_day(@credentials, today) } else { today }
  @credentials.push(Credential { dwelling, kind, name, first_day, arrived_at, confirmed_at: now })
}

// A renewal keeps its first day, a home that's replaced lasts until midnight, and a person's other
// homes are left exactly as they were.
pub spec fn Credential.after_code(
  self,
  dwelling: Str,
  kind: Kind,
  name: Line,
  now: Moment,
) -> Credential {
  if @standing is :ended(_) {
    self
  } else if @dwelling == dwelling and @kind == kind {
    Credential { ..self, name, confirmed_at: now, standing: :good }
  } else if @dwelling == dwelling or (@kind is :main and kind is :main) {
    with_ending(self, :replaced, days.day_of(now))
  } else {
    self
  }
}

spec fn with_ending(credential: Credential, reason: Reason, last_day: Day) -> Credential {
  Credential { ..credential, standing: :ended(Ending { reason, last_day }) }
}

// A new home starts today, or else it's a main home and starts on the day after another one's last.
pub spec fn starts_on_time(added: Credential, credentials: [Credential], today: Day) -> Bool {
  added.first_day == today
    or (added.first_day > today
      and added.kind is :main
      and ends_main_home(credentials, added.first_day - 1))
}

spec fn ends_main_home(credentials: [Credential], day: Int) -> Bool {
  any credential in credentials {
    credential.kind is :main and credential.last_day() is some(last) and last == day
  }
}

// A service may already have been told about today's main home, so a new one waits for tomorrow.
fn first_free_day(credentials: [Credential], today: Day) -> Day {
  claim result >= today
  claim result == today or ends_main_home(credentials, result - 1)
  claim every credential in credentials {
    if credential.kind is :main and credential.last_day() is some(last) { last < result }
  }

  var free = today
  for credential in credentials {
    if credential.kind is :main and credential.last_day() is some(last) {
      free = max(free, last + 1)
    }
  }

  free
}

// Returns false if they have no credential there.
pub fn Resident.move_out(edit self, dwelling: Str, today: Day) -> Bool {
  claim result == ((old self).at(dwelling) is not none) and @at(dwelling) is none

  // That home lasts until midnight, and their others are left exactly as they were.
  claim @credentials.size == old @credentials.size
  claim every at, was in old @credentials {
    is_left = was.dwelling == dwelling and was.standing is not :ended(_)
    @credentials[at] == if is_left { with_ending(was, :moved_out, today) } else { was }
  }

  at = @find_open(dwelling) else return false
  @credentials[at] = @credentials[at].ended(:moved_out, today)
  true
}

// ## What other people's actions can do to a credential

// Asks them to reconfirm. The credential holds meanwhile.
pub fn Resident.put_in_doubt(edit self, dwelling: Str, cause: Cause, now: Moment) {
  claim is_put_in_doubt(old self, self, dwelling, cause, now)

  at = @find_open(dwelling) else return
  @credentials[at].standing = :doubted(Doubt { cause, since: now })
}

pub spec fn is_put_in_doubt(
  before: Resident,
  after: Resident,
  dwelling: Str,
  cause: Cause,
  now: Moment,
) -> Bool {
  after.credentials.size == before.credentials.size and every at, was in before.credentials {
    after.credentials[at]
      == if was.dwelling == dwelling and was.standing is not :ended(_) {
        Credential { ..was, standing: :doubted(Doubt { cause, since: now }) }
      } else {
        was
      }
  }
}

// The first letter that's mailed to someone in doubt sets their deadline, and later ones don't
// extend it.
pub fn Resident.start_countdown(edit self, dwelling: Str, mailing: Mailing) {
  claim every day: Day {
    if day <= days.day_of(mailing.at) + 30 { still_holds(old @credentials, @credentials, day) }
  }

  claim @credentials.size == old @credentials.size
  claim every at, was in old @credentials {
    @credentials[at]
      == if was.dwelling == dwelling
          and was.standing is :doubted(doubt)
          and doubt.deadline is none {
            Credential {
              ..was,
              standing: :doubted(Doubt { ..doubt, deadline: days.day_of(mailing.at) + 30 }),
            }
          } else {
            was
          }
  }

  at = @find_open(dwelling) else return
  if @credentials[at].standing is :doubted(doubt) and doubt.deadline is none {
    @credentials[at].standing = :doubted(Doubt { ..doubt, deadline: mailing.last_day() })
  }
}

// Records a housemate's word that they live there, and returns whether that settled a doubt. The
// word is only as fresh as the housemate's own last code, or two people who have both left could
// keep each other's credentials alive. It settles nothing while a renewal would still be due.
pub fn Resident.accept_housemate(
  edit self,
  dwelling: Str,
  their_code_at: Moment,
  today: Day,
) -> Bool {
  claim result
    == ((old self).at(dwelling) is some(was)
      and was.standing is :doubted(doubt)
      and (doubt.cause is :renewal or (doubt.cause is :newcomer and doubt.since <= their_code_at))
      and today < days.day_of(max(was.seen_at(), their_code_at)) + 365
      and today < days.day_of(was.confirmed_at) + 730)
  claim @credentials.size == old @credentials.size
  claim every at, was in old @credentials {
    @credentials[at]
      == if was.dwelling == dwelling and was.standing is not :ended(_) {
        Credential {
          ..was,
          vouched_at: max(their_code_at, was.vouched_at else their_code_at),
          standing: if result { :good } else { was.standing },
        }
      } else {
        was
      }
  }

  at = @find_open(dwelling) else return false
  var held = @credentials[at]
  held.vouched_at = max(their_code_at, held.vouched_at else their_code_at)
  settles = held.standing is :doubted(doubt)
    and doubt.yields_to_word(their_code_at)
    and today < held.renewal_day()
  if settles { held.standing = :good }
  @credentials[at] = held
  settles
}

// The first day on which one of their credentials needs a renewal.
pub fn Resident.next_renewal_day(self) -> Day? {
  claim every day: Day {
    (result is some(next) and next <= day) == any held in @credentials { held.is_due_on(day) }
  }

  @credentials.filter(held => held.standing is :good).map(held => held.renewal_day()).min()
}

// Asks them to reconfirm each credential whose renewal is due. Those hold meanwhile.
pub fn Resident.start_renewals(edit self, now: Moment) {
  claim @credentials.size == old @credentials.size
  claim every at, was in old @credentials { @credentials[at] == was.with_renewal_if_due(now) }

  @credentials = @credentials.map(held => {
    if held.needs_renewal(days.day_of(now)) {
      Credential { ..held, standing: :doubted(Doubt { cause: :renewal, since: now }) }
    } else {
      held
    }
  })
}

// They're in good standing, and haven't been seen for 365 days or entered a code for 730.
pub spec fn Credential.is_due_on(self, day: Day) -> Bool {
  is_unseen = day >= days.day_of(@confirmed_at) + 365
    and (@vouched_at is not some(at) or day >= days.day_of(at) + 365)
  @standing is :good and (is_unseen or day >= days.day_of(@confirmed_at) + 730)
}

pub spec fn Credential.with_renewal_if_due(self, now: Moment) -> Credential {
  if @is_due_on(days.day_of(now)) {
    Credential { ..self, standing: :doubted(Doubt { cause: :renewal, since: now }) }
  } else {
    self
  }
}

pub spec fn Credential.as_of(self, today: Day) -> Credential {
  if @standing is :doubted(Doubt { deadline: some(last), .. }) and last < today {
    with_ending(self, :not_reconfirmed, last)
  } else {
    self
  }
}

// Ends the credentials whose deadlines have passed, as of those deadlines.
pub fn Resident.end_overdue(edit self, today: Day) {
  claim @credentials.size == old @credentials.size
  claim every at, was in old @credentials { @credentials[at] == was.as_of(today) }

  @credentials = @credentials.map(credential => {
    if credential.is_open() and credential.last_day() is some(deadline) and deadline < today {
      credential.ended(:not_reconfirmed, deadline)
    } else {
      credential
    }
  })
}
