// A letter to one person at one dwelling.
import server/store
import ./address { Line }

pub type Status = waiting

pub type Letter {
  pub readonly person: Text,
  pub readonly dwelling: Text,
  pub readonly addressee: Line,
  pub readonly prepared_at: Moment,
  pub readonly status: Status = :waiting,
}

pub Letter is store.Row

pub fn Letter.new(person: Str, dwelling: Str, take addressee: Line, now: Moment) -> Letter {
  Letter { person, dwelling, addressee, prepared_at: now }
}

pub fn Letter.is_unmailed(self) -> Bool { @status is :waiting }
