// A letter to one person at one dwelling, from when it's prepared until its code is spent.
import error
import server/store
import ./address { Line }
import ./codes
import ./days { Day }
import ./matching { Destination }

// How long a code works after the day that it's mailed.
pub const days_to_answer = 30

pub data Mailing { code: codes.Hash, at: Moment }

pub fn Mailing.last_day(self) -> Day { days.day_of(@at) + days_to_answer }

// A letter that's withdrawn after it's mailed is `spoiled`. Its code is dead, but it may come back.
pub type Status =
  | waiting
  | printed(codes.Hash)
  | mailed(Mailing)
  | used
  | returned
  | withdrawn
  | spoiled(mailed_at: Moment)

// The resident asks for a letter by a claim. The registry sends one when it's in doubt, or when a
// renewal is due.
pub type Purpose = requested | reconfirmation | renewal

// When a letter says that its addressee's credential will end, unless they enter the code.
pub type Warning = counted_from_postmark | deadline(Day)

// What a printing says, apart from its code and the words that are always the same.
pub data Page { envelope: List<Text>, warning: Warning? }

pub type Letter {
  pub readonly person: Text,
  pub readonly dwelling: Text,
  pub readonly addressee: Line,
  pub readonly purpose: Purpose,
  pub readonly prepared_at: Moment,
  pub readonly status: Status = :waiting,
  pub readonly times_printed: Int = 0,
  pub readonly page: Page? = none,  // of the latest printing, unless an earlier build made that
}
  // Once a letter is used, returned or withdrawn, nothing brings its code back.
  claim every method {
    if old @status is :used | :returned | :withdrawn { @status == old @status }
  }
  claim every method {
    if old @status is :spoiled(_) { @status == old @status or @status is :returned }
  }

pub Letter is store.Row
pub Letter is Equal

// This is the only way to make a requested letter, so each one's address has been matched.
pub fn Letter.requested(person: Str, to: Destination, take addressee: Line, now: Moment) -> Letter {
  claim result.person == person and result.dwelling == to.dwelling

  Letter { person, dwelling: to.dwelling, addressee, purpose: :requested, prepared_at: now }
}

// `State.rules` only lets this be saved for a dwelling where the person is in doubt.
pub fn Letter.reconfirmation(
  person: Str,
  dwelling: Str,
  take addressee: Line,
  now: Moment,
) -> Letter {
  claim result.purpose is :reconfirmation

  Letter { person, dwelling, addressee, purpose: :reconfirmation, prepared_at: now }
}

// `State.rules` only lets this be saved as the person's renewal starts there.
pub fn Letter.renewal(person: Str, dwelling: Str, take addressee: Line, now: Moment) -> Letter {
  Letter { person, dwelling, addressee, purpose: :renewal, prepared_at: now }
}

pub fn Letter.is_unmailed(self) -> Bool { @status is :waiting | :printed(_) }

pub fn Letter.is_open(self) -> Bool { @is_unmailed() or @status is :mailed(_) }

pub fn Letter.has_expired(self, today: Day) -> Bool {
  @status is :mailed(mailing) and today > mailing.last_day()
}

pub fn Letter.check_is_unmailed(self) {
  if not @is_unmailed() {
    fail error.conflict("that letter is no longer waiting to be mailed", code: "not_waiting")
  }
}

// Each printing has a new code, which supersedes the one before.
pub fn Letter.print(edit self, code: codes.Hash, take page: Page) {
  @check_is_unmailed()
  @status = :printed(code)
  @page = page
  @times_printed += 1
}

// Staff say which printing they mailed. If two of them have printed the letter, that keeps a page
// with a superseded code from counting as someone's chance to answer. `current` is what the letter
// would say if it were printed now.
pub fn Letter.mail(edit self, printing: Int, current: Page, now: Moment) -> Mailing {
  claim succeeds
    == (old @status is :printed(_)
      and printing == old @times_printed
      and old @page == some(current))
  claim if succeeds {
    old @status == :printed(result.code) and @status == :mailed(result)
  }

  claim if succeeds { result.at == now }

  @check_is_unmailed()
  if @status is :printed(code) and printing == @times_printed {
    if @page != some(current) {
      fail error.conflict("that printing is out of date, so print it again", code: "stale_printing")
    }

    mailing = Mailing { code, at: now }
    @status = :mailed(mailing)
    return mailing
  }

  fail error.conflict("that isn't the letter's latest printing", code: "wrong_printing")
}

// Spends the letter's code, and returns true, if that's `code` and it works today.
pub fn Letter.redeem(edit self, code: codes.Hash, today: Day) -> Bool {
  claim result
    == (old @status is :mailed(mailing)
      and mailing.code == code
      and today <= days.day_of(mailing.at) + 30)
  claim if result { @status is :used } else { identical(self, old self) }

  :mailed(mailing) = @status else return false
  if mailing.code != code or @has_expired(today) { return false }
  @status = :used
  true
}

// Returns when it was mailed. Its code stops working, since anyone may have seen it on the way
// back.
pub fn Letter.mark_returned(edit self) -> Moment {
  claim succeeds == (old @status is :mailed(_) | :spoiled(_))
  claim if succeeds { identical(self, (old self).with_status(:returned)) }
  claim if succeeds and old @status is :mailed(mailing) { result == mailing.at }
  claim if succeeds and old @status is :spoiled(at) { result == at }

  mailed_at = match @status {
    :mailed(mailing) => mailing.at
    :spoiled(at) => at
    else => fail error.conflict("that letter isn't out in the mail", code: "not_in_mail")
  }

  @status = :returned
  mailed_at
}

// The letter leaves the queue, and its code stops working.
pub fn Letter.withdraw(edit self) {
  claim self == (old self).withdrawn()

  if @is_unmailed() { @status = :withdrawn }
  if @status is :mailed(mailing) { @status = :spoiled(mailing.at) }
}

pub spec fn Letter.with_status(self, status: Status) -> Letter { Letter { ..self, status } }

pub spec fn Letter.withdrawn(self) -> Letter {
  match @status {
    :waiting | :printed(_) => @with_status(:withdrawn)
    :mailed(mailing) => @with_status(:spoiled(mailing.at))
    :used | :returned | :withdrawn | :spoiled(_) => self
  }
}

pub fn Letter.status_name(self, today: Day) -> Str {
  match @status {
    :waiting => "waiting"
    :printed(_) => "printed"
    :mailed(_) => if @has_expired(today) { "expired" } else { "mailed" }
    :used => "used"
    :returned => "returned"
    :withdrawn | :spoiled(_) => "withdrawn"
  }
}
