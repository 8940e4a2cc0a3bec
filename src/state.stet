// The stored data. The rules that every change to it has to follow are in state_rules.stet.
part state_rules

import sha256
import server/saved_state { Tx }
import server/store
import ./access
import ./address { Address, Line }
import ./codes
import ./days
import ./letter { Letter }
import ./resident { Credential, Resident }
import ./safeguards { Change }
import ./sameness
import ./spelling

// How many people a dwelling is meant to house.
pub type DwellingSize = Int where it >= 1

// The name of an area that a service covers, such as "ward-3". Districts may overlap.
pub type District = Text
  where is_district(it), "must be 1 to 64 lower-case letters, digits and hyphens"

fn is_district(name: Str) -> Bool {
  1 <= name.size <= 64 and name.bytes.all(c => c is 'a'..='z' | '0'..='9' | '-')
}

pub data Dwelling { address: Address, size: DwellingSize, districts: List<District> }

pub data DwellingIndexes { street: store.Index<Text>, outline: store.Index<[u8; 32]> }

pub DwellingIndexes is store.Indexes<Text, Dwelling> {
  fn add_keys(edit self, _id: Text, dwelling: Dwelling) {
    @street.add(spelling.key(dwelling.address.street))

    // This can't be unique, since an earlier build may have registered one address twice.
    @outline.add(sha256.sha256(sameness.outline(dwelling.address)))
  }
}

pub data LetterIndexes { person: store.Index<Text>, unmailed: store.Index<(Int, Moment)> }

pub LetterIndexes is store.Indexes<Text, Letter> {
  fn add_keys(edit self, _id: Text, letter: Letter) {
    @person.add(letter.person)

    // Renewals go last, so as not to hold up people who have no credential yet.
    group = if letter.purpose is :renewal { 1 } else { 0 }
    if letter.is_unmailed() { @unmailed.add((group, letter.prepared_at)) }
  }
}

// This tells the renewals' job from the deadlines'.
pub data Renewals {}

pub data ResidentIndexes {
  dwelling: store.Index<Text>,
  overdue: store.Due,
  renewal: store.Due<Renewals>,
}

pub ResidentIndexes is store.Indexes<Text, Resident> {
  fn add_keys(edit self, _id: Text, resident: Resident) {
    claim every id: Text {
      @dwelling.has(id)
        == ((old @dwelling).has(id)
          or resident.credentials.any(held => held.dwelling == id and held.is_open()))
    }

    // The job is given each resident as the first of their due days begins.
    claim if resident.next_renewal_day() is some(day) { @renewal.index.has(days.start(day)) }

    open = resident.credentials.filter(credential => credential.is_open())
    for credential in open { @dwelling.add(credential.dwelling) }
    deadline = open.filter_map(credential => credential.last_day()).min()
    @overdue.add(deadline.map(day => days.start(day + 1)))
    @renewal.add(resident.next_renewal_day().map(days.start))
  }
}

// Which homes a service counts as living in its district.
pub type Counts = main_home | any_home

// A service's district never changes, since residents agreed to that question and no other.
pub data Service { name: Line, district: District, counts: Counts, key_hash: [u8; 32]? }

// Revoking a service takes its key away for good.
pub fn Service.is_approved(self) -> Bool { @key_hash is not none }

pub data ServiceIndexes { key: store.Index<[u8; 32]> }

pub ServiceIndexes is store.Indexes<Text, Service> {
  fn add_keys(edit self, _id: Text, service: Service) {
    if service.key_hash is some(hash) { @key.add_unique(hash) }
  }
}

// A resident's consent for one service to ask about them.
pub data Pass { hash: codes.Hash }

pub data PassIndexes { hash: store.Index<codes.Hash> }

pub PassIndexes is store.Indexes<(Text, Text), Pass> {
  fn add_keys(edit self, _key: (Text, Text), pass: Pass) { @hash.add_unique(pass.hash) }
}

pub type State {
  pub dwellings: store.Table<Text, Dwelling, store.InMemory, DwellingIndexes> = store.Table(),
  pub letters: store.Table<Text, Letter, store.InMemory, LetterIndexes> = store.Table(),
  // by account id
  pub residents: store.Table<Text, Resident, store.InMemory, ResidentIndexes> = store.Table(),
  pub services: store.Table<Text, Service, store.InMemory, ServiceIndexes> = store.Table(),
  // by account id and service id
  pub passes: store.Table<(Text, Text), Pass, store.InMemory, PassIndexes> = store.Table(),
}

pub State is store.Tables

pub const database = saved_state.Database<State>.new()

// Looks up an id that another row holds.
pub fn State.dwelling(self, id: Str) -> Dwelling {
  @dwellings.get(id) else panic("a dwelling is never removed")
}

// Whether a dwelling may not go from `was` to this address, because another has it.
pub fn State.is_address_taken(self, id: Str, was: Dwelling?, address: Address) -> Bool {
  claim result == any other_id: Text {
    other_id != id
      and @dwellings.row(other_id) is some(other)
      and clashes(was, address, other.address)
  }

  @dwellings
    .all_with_key(it => it.outline, sha256.sha256(sameness.outline(address)))
    .to_list()
    .any(((other_id, other)) => other_id != id and clashes(was, address, other.address))
}

// Two dwellings that an earlier build let share an address may go on sharing it, so long as a
// resident can tell them apart when choosing.
fn clashes(was: Dwelling?, address: Address, other: Address) -> Bool {
  was_shared = was is some(earlier) and sameness.is_same_address(earlier.address, other)
  sameness.is_same_address(address, other) and (not was_shared or address == other)
}

// Read a resident through this, so that a deadline counts even if the job that saves it is late.
pub fn State.resident(self, person: Str, now: Moment) -> Resident {
  claim result.credentials.size == @saved_credentials(person).size
  claim every at, saved in @saved_credentials(person) {
    result.credentials[at] == saved.as_of(days.day_of(now))
  }

  var resident = @residents.get(person) else Resident()
  resident.end_overdue(days.day_of(now))
  resident
}

pub spec fn State.saved_credentials(self, person: Str) -> [Credential] {
  if @residents.row(person) is some(resident) { resident.credentials } else { [] }
}

// Whether this is the person's saved credential for a dwelling, and it hasn't ended by now.
pub spec fn State.is_held(self, person: Str, held: Credential, now: Moment) -> Bool {
  @saved_credentials(person).has(held) and held.as_of(days.day_of(now)).standing is not :ended(_)
}

// Returns each person who holds a credential for the dwelling that hasn't ended.
pub fn State.household(self, dwelling: Str, now: Moment) -> List<(Text, Credential)> {
  claim every (person, held) in result { held.dwelling == dwelling and @is_held(person, held, now) }
  claim every person: Text {
    every held in @saved_credentials(person) {
      if held.dwelling == dwelling and @is_held(person, held, now) { result.has((person, held)) }
    }
  }

  claim every later in 0..result.size {
    every earlier in 0..later { result[earlier].0 != result[later].0 }
  }

  @residents
    .all_with_key(it => it.dwelling, dwelling)
    .keys()
    .filter_map(person => { (person, try @resident(person, now).at(dwelling)) })
}

pub fn State.letters_to(self, person: Str) -> List<(Text, Letter)> {
  claim every (id, letter) in result {
    @letters.row(id) == some(letter) and letter.person == person
  }

  claim every id: Text {
    if @letters.row(id) is some(letter) and letter.person == person { result.has((id, letter)) }
  }

  claim result.strictly_sorted((one, other) => one.0 < other.0)

  @letters.all_with_key(it => it.person, person).to_list()
}

pub spec fn State.awaits_letter(self, person: Str, dwelling: Str) -> Bool {
  any id: Text {
    @letters.row(id) is some(letter)
      and letter.person == person
      and letter.dwelling == dwelling
      and letter.status is :waiting | :printed(_)
  }
}

// Deletes a removed member's rows. The library calls it as that member.
pub fn State.remove_member(edit self, edit tx: Tx, _member_id: Str) {
  claim @residents.row(tx.user_id) is none
    and @residents.differs_only_at(old @residents, tx.user_id)
  claim every id: Text {
    @letters.row(id)
      == if (old @letters).row(id)?.person == some(tx.user_id) {
        none
      } else {
        (old @letters).row(id)
      }
  }

  // A new table won't compile until it's listed here.
  State { dwellings: _, letters: _, residents: _, services: _, passes: _ } = self
  ids = @letters.all_with_key(it => it.person, tx.user_id).keys()
  for done, id in ids {
    invariant every key: Text {
      @letters.row(key) == if ids[..done].has(key) { none } else { (old @letters).row(key) }
    }

    @letters.remove(id)
  }

  @residents.remove(tx.user_id)
  _ = @passes.remove_range(:under(tx.user_id))
}
