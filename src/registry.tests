// Runs generated histories through the registry and through a plain model of the rules in README.md
// and NOTES.md, and compares the two after every step. Each change also has to pass `State.rules`.
import random
import ./access
import ./address { Address }
import ./answers
import ./letter { Purpose }
import ./state { Counts, Dwelling, Pass, Service }

const people: List<Text> = ["ann", "bob", "cy", "di"]

// Each dwelling's id is also its street and its district.
const sizes: Map<Text, Int> = Map.of_pairs([("studio", 1), ("flat", 2), ("house", 4)])

// ## The model, whose times are in minutes

const per_day = 1440

data Stay {
  person: Text,
  place: Text,
  is_main: Bool,
  first_day: Int,
  arrived: Int,
  confirmed: Int,
  seen: Int,
  last_day: Int? = none,
  is_over: Bool = false,
  doubted_at: Int? = none,
  cause: Cause? = none,
}

fn Stay.due_day(self) -> Int { min(@seen / per_day + 365, @confirmed / per_day + 730) }

data Sent {
  id: Text,
  code: Text,
  person: Text,
  place: Text,
  purpose: Purpose,
  at: Int,
  is_live: Bool = true,
}

// What staff would see on a page. A warning is only given to someone in doubt.
data Sheet { postcode: Int, warns: Bool, last_day: Int? }

data Model {
  now: Int = 0,
  stays: List<Stay> = [],
  queue: Map<(Text, Text), Purpose> = Map(),
  sent: List<Sent> = [],
  in_mail: Set<Text> = Set(),  // Whatever happens to its code, a letter that's out can come back.
  claims: List<(Text, Int)> = [],
  postcodes: Map<Text, Int> = Map(),            // of the dwellings that have been corrected
  printings: Map<Text, (Text, Sheet)> = Map(),  // each letter's latest code and page, by its id
}

fn Model.today(self) -> Int { @now / per_day }

fn Model.find(self, person: Str, place: Str) -> Int? {
  @stays.find_where(stay => stay.person == person and stay.place == place and not stay.is_over)
}

fn Model.pass_time(edit self, minutes: Int) {
  @now += minutes
  today = @today()
  for edit stay in @stays {
    if stay.last_day is some(last) and last < today { stay.is_over = true }
  }
}

fn Model.ask(edit self, person: Str, place: Str) -> Bool {
  recent = @claims.count(((who, at)) => who == person and @now - at < 30 * per_day)
  if recent >= 10 or @queue.has((person, place)) { return false }
  @claims.push((person, @now))
  @queue[(person, place)] = :requested
  true
}

fn Model.sheet(self, person: Str, place: Str) -> Sheet {
  stay = @find(person, place).map(at => @stays[at])
  Sheet {
    postcode: @postcodes.get(place) else 40_100,
    warns: stay?.doubted_at is not none,
    last_day: stay?.last_day,
  }
}

fn Model.mail(edit self, letter: Sent) {
  _ = @queue.swap_remove((letter.person, letter.place))
  @sent.push(letter)
  @in_mail.add(letter.id)
  at = @find(letter.person, letter.place) else return
  if @stays[at].doubted_at is not none {
    @stays[at].last_day = @stays[at].last_day else (@today() + 30)
  }
}

// The letter stays if a doubt would be left with neither a letter nor a deadline.
fn Model.cancel_queued(edit self, person: Str, place: Str) -> Bool {
  stay = @find(person, place).map(at => @stays[at])
  if @queue.get((person, place)) != some(:requested) { return false }
  if stay?.doubted_at is not none and stay?.last_day is none { return false }
  _ = @queue.swap_remove((person, place))
  true
}

fn Model.cancel_sent(edit self, person: Str, index: Int) -> Bool {
  letter = copy @sent[index]
  if letter.person != person or letter.purpose is not :requested { return false }
  if not letter.is_live or @today() > letter.at / per_day + 30 { return false }
  @sent[index].is_live = false
  true
}

fn Model.spoil_codes(edit self, person: Str, place: Str) {
  for edit one in @sent {
    if one.person == person and one.place == place { one.is_live = false }
  }
}

fn Model.drop_letters(edit self, person: Str, place: Str) {
  @spoil_codes(person, place)
  _ = @queue.swap_remove((person, place))
}

fn Model.leave(edit self, person: Str, place: Str) -> Bool {
  at = @find(person, place) else return false
  @stays[at] = Stay { ..@stays[at], is_over: true, last_day: @today() }
  @drop_letters(person, place)
  true
}

fn Model.doubt(edit self, at: Int, cause: Cause) {
  stay = copy @stays[at]
  if stay.cause is none | some(:renewal) { @spoil_codes(stay.person, stay.place) }
  if @queue.get((stay.person, stay.place)) == some(:renewal) {
    _ = @queue.swap_remove((stay.person, stay.place))
  }

  @stays[at] = Stay { ..stay, doubted_at: @now, cause, last_day: none }
  _ = @queue.get_or_insert((stay.person, stay.place), :reconfirmation)
}

fn Model.start_renewals(edit self, person: Str) {
  for at, stay in copy @stays {
    if stay.person != person or stay.is_over or stay.doubted_at is not none { continue }
    if stay.due_day() <= @today() {
      @stays[at] = Stay { ..stay, doubted_at: @now, cause: :renewal }
      _ = @queue.get_or_insert((person, stay.place), :renewal)
    }
  }
}

fn Model.enter(edit self, letter: Sent, is_main: Bool) -> Bool {
  if not letter.is_live or @today() > letter.at / per_day + 30 { return false }
  (person, place, now) = (letter.person, letter.place, @now)
  _ = @in_mail.swap_remove(letter.id)
  @drop_letters(person, place)
  var stay = Stay {
    person,
    place,
    is_main,
    first_day: @today(),
    arrived: now,
    confirmed: now,
    seen: now,
  }

  if @find(person, place) is some(at) {
    stay.arrived = @stays[at].arrived
    if @stays[at].is_main == is_main {
      @stays[at] = Stay { ..stay, first_day: @stays[at].first_day }
      return true
    }

    _ = @leave(person, place)
  }

  for main in copy @stays {
    if not (is_main and main.is_main and main.person == person) { continue }
    if not main.is_over { _ = @leave(person, main.place) }
    if not main.is_over or main.last_day == some(@today()) { stay.first_day = @today() + 1 }
  }

  @stays.push(stay)
  if stay.arrived == now { @weigh(place) }
  true
}

fn Model.weigh(edit self, place: Str) {
  size = sizes.get(place) else panic("it's one of the three")
  here = @stays.filter(stay => stay.place == place and not stay.is_over)
  for stay in here {
    is_due = here.count(other => other.seen > stay.seen) >= size
      or 2 * here.count(other => other.arrived - stay.seen > 30 * per_day) >= size
      or @now - stay.seen > 365 * per_day
    if is_due and stay.cause is none | some(:renewal) and @find(stay.person, place) is some(at) {
      @doubt(at, :newcomer)
    }
  }
}

fn Model.send_back(edit self, index: Int, is_vacant: Bool) -> Bool {
  letter = copy @sent[index]
  if not @in_mail.swap_remove(letter.id) { return false }
  @sent[index].is_live = false
  for at, stay in copy @stays {
    if stay.is_over or stay.place != letter.place or stay.cause is some(:returned_letter) {
      continue
    }

    if (is_vacant or stay.person == letter.person) and stay.confirmed < letter.at {
      @doubt(at, :returned_letter)
    }
  }

  true
}

fn Model.vouch(edit self, person: Str, other: Str, place: Str) -> Bool {
  own = copy @stays[@find(person, place) else return false]
  at = @find(other, place) else return false
  if person == other or own.doubted_at is not none or own.due_day() <= @today() { return false }
  @stays[at].seen = max(@stays[at].seen, own.confirmed)
  if @stays[at].due_day() <= @today() { return true }
  if @stays[at].doubted_at is some(since)
      and (@stays[at].cause is some(:renewal)
        or (@stays[at].cause is some(:newcomer) and since <= own.confirmed)) {
    @stays[at] = Stay { ..@stays[at], doubted_at: none, cause: none, last_day: none }
    if @queue.get((other, place)) != some(:requested) { _ = @queue.swap_remove((other, place)) }
  }

  true
}

fn Model.lives_at(self, person: Str, place: Str, needs_main: Bool) -> Bool {
  @stays.any(stay => {
    stay.person == person
      and stay.place == place
      and (stay.is_main or not needs_main)
      and stay.first_day <= @today() <= (stay.last_day else @today())
  })
}

// ## Both together

data World { state: State = State {}, model: Model = Model {} }

// There's a service for each district and each way of counting, and everyone has given it a pass.
fn World.new() -> World {
  var world = World {}
  for place, size in sizes {
    address = Address { street: place, town: "Elmford", postcode: "40100" }
    world.state.dwellings.insert(place, Dwelling { address, size, districts: [place] })
    for counts in Counts.all {
      id = "{place} {counts.name}"
      world.state.services.insert(id, Service {
        name: id,
        district: place,
        counts,
        key_hash: codes.hash(id),
      })

      for person in people {
        world.state.passes.insert((person, id), Pass { hash: codes.hash("{person} {id}") })
      }
    }
  }

  world
}

fn World.now(self) -> Moment { Moment.from_seconds(@model.now * 60) }

// Makes one change a minute from now, as the store would, and returns whether it was accepted.
fn World.change(edit self, person: Str, f: fn(edit State, edit Tx) fails error.Error) -> Bool {
  @model.pass_time(1)
  role = if person == "staff" { access.staff_role } else { access.resident_role }
  var after = copy @state, tx = saved_state.fake_tx(person, @now(), role)
  f(edit after, edit tx) catch _ { return false }
  saved_state.run_rules(@state, after, edit tx)
  expect tx.broken_rule is none
  @state = after
  true
}

fn World.ask(edit self, person: Str, place: Str) {
  is_accepted = @change(person, (state, tx) => {
    to = matching.destination(state, place, none) catch _ { panic("each street has one dwelling") }
    _ = claim_address(edit state, edit tx, to, "Resident")
  })

  expect is_accepted == @model.ask(person, place)
}

fn World.queued(self, person: Str, place: Str) -> (Text, Letter)? {
  @state.letters_to(person).first_where(((_, it)) => it.dwelling == place and it.is_unmailed())
}

fn World.print(edit self, person: Str, place: Str) {
  (id, _) = @queued(person, place) else return
  code = "code {@model.now}"
  expect @change("staff", (state, tx) => { _ = print(edit state, tx, id, codes.hash(code)) })
  @model.printings[id] = (code, @model.sheet(person, place))
}

// Mails the latest printing, however long ago that was made.
fn World.mail_printing(edit self, person: Str, place: Str) {
  (id, letter) = @queued(person, place) else return
  (code, sheet) = copy @model.printings.get(id) else return
  is_accepted =
    @change("staff", (state, tx) => mark_mailed(edit state, id, letter.times_printed, tx.now))
  expect is_accepted == (sheet == @model.sheet(person, place))
  if is_accepted {
    purpose = @model.queue.get((person, place)) else panic("the queues have been compared")
    @model.mail(Sent { id, code, person, place, purpose, at: @model.now })
  }
}

fn World.mail(edit self, person: Str, place: Str) {
  @print(person, place)
  @mail_printing(person, place)
}

fn World.cancel(edit self, person: Str, id: Str) -> Bool {
  @change(person, (state, tx) => cancel(edit state, tx, id))
}

fn World.correct(edit self, place: Str, postcode: Int) {
  expect @change("staff", (state, _) => {
    _ = state.dwellings.update(place, it => { it.address.postcode = "{postcode}" })
  })

  @model.postcodes[place] = postcode
}

fn World.enter(edit self, letter: Sent, kind: Kind) {
  is_accepted = @change(letter.person, (state, tx) => {
    _ = enter_code(edit state, edit tx, letter.code, kind)
  })

  expect is_accepted == @model.enter(letter, kind is :main)
}

// Runs the job for each person whom the index has as due.
fn World.start_renewals(edit self) {
  for person in @state.residents.all_by(it => it.renewal.index).through(@now()).keys() {
    expect @change("", (state, tx) => start_renewals(edit state, edit tx, person))
    @model.start_renewals(person)
  }
}

fn World.take_step(edit self, edit rng: random.Rng) {
  (person, other) = (people[rng.below(people.size)], people[rng.below(people.size)])
  (place, kind) = (sizes.keys()[rng.below(sizes.size)], Kind.all[rng.below(2)])
  recent = @model.sent.size - 1 - rng.below(4)
  match rng.below(24) {
    0..=2 => {
      @ask(person, place)
      @mail(person, place)
      if @model.sent.last() is some(letter) { @enter(letter, kind) }
    }
    3 => @ask(person, place)
    4..=5 => for one in people { @mail(one, place) }
    6 => if recent >= 0 { @enter(@model.sent[recent], kind) }
    7 => if recent >= 0 {
      (id, reason) = (copy @model.sent[recent].id, ReturnReason.all[rng.below(2)])
      is_accepted = @change("staff", (state, tx) => mark_returned(edit state, edit tx, id, reason))
      expect is_accepted == @model.send_back(recent, reason is :dwelling_vacant)
    }
    8..=10 => {
      is_accepted = @change(person, (state, tx) => confirm_housemate(edit state, tx, place, other))
      expect is_accepted == @model.vouch(person, other, place)
    }
    11 => {
      is_accepted = @change(person, (state, tx) => move_out(edit state, tx, place))
      expect is_accepted == @model.leave(person, place)
    }
    12 => {
      @model.pass_time([1, 1, 29, 30, 31, 335, 364, 365][rng.below(8)] * per_day)
      if rng.below(4) > 0 { @start_renewals() }  // Otherwise the job is late.
    }
    13..=14 => {
      // This leaves a letter in the mail, for later steps to overtake.
      @ask(person, place)
      @mail(person, place)
    }
    15..=16 => {
      // This leaves pages on the desk, for later steps to overtake.
      @ask(person, place)
      for one in people { @print(one, place) }
    }
    17..=18 => for one in people { @mail_printing(one, place) }
    19 => @correct(place, 40_100 + rng.below(2))
    20 => @start_renewals()
    21 => if @queued(person, place) is some((id, _)) {
      expect @cancel(person, id) == @model.cancel_queued(person, place)
    }
    22 => if recent >= 0 {
      id = copy @model.sent[recent].id
      for one in people { expect @cancel(one, id) == @model.cancel_sent(one, recent) }
    }
    else => expect @change("", (state, tx) => end_overdue(edit state, edit tx, person))
  }
}

fn World.is_told_yes(self, person: Str, place: Str, counts: Counts) -> Bool {
  id = "{place} {counts.name}"
  answers.ask(@state, id, codes.hash("{person} {id}"), @now()) else panic("the pass is good")
}

fn World.compare(self, person: Str, place: Str) {
  for counts in Counts.all {
    expect @is_told_yes(person, place, counts)
      == @model.lives_at(person, place, counts is :main_home)
  }

  held = @state.resident(person, @now()).at(place)
  stay = @model.find(person, place).map(at => @model.stays[at])
  is_doubted = held?.standing is some(:doubted(_))
  expect held.map(it => it.last_day()) == stay.map(it => it.last_day)
  expect held.map(it => it.renewal_day()) == stay.map(it => it.due_day())
  expect is_doubted == (stay?.doubted_at is not none)
  if held?.standing is some(:doubted(doubt)) { expect stay?.cause == some(doubt.cause) }

  // A doubt can't hang for ever. It has a deadline, or else a letter that will set one.
  is_queued = has_unmailed_letter(@state, person, place)
  expect is_queued == @model.queue.has((person, place))
  expect @queued(person, place).map(((_, it)) => it.purpose) == @model.queue.get((person, place))
  if is_doubted { expect is_queued or held?.last_day() is not none }
}

test "the registry agrees with the model, and no day has two main homes" (seed: u64) {
  set_time_limit(120s)
  var world = World(), rng = random.new(seed), main_homes = Map<(Text, Int), Text>()
  for _ in 0..200 {
    world.take_step(edit rng)
    for person in people {
      for place, _ in sizes {
        world.compare(person, place)
        if world.is_told_yes(person, place, :main_home) {
          expect main_homes.get_or_insert((person, world.model.today()), place) == place
        }
      }
    }
  }
}
