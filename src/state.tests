// These tests break each rule in `State.rules` on purpose. The routes never do, so nothing else
// would notice if a rule were weakened or removed.
import error
import ./access { admin_role, resident_role, staff_role }
import ./letter { Mailing, Page, Warning }
import ./matching
import ./resident { Cause }

// The name of each rule, in the order in which they're tried.
const forward_rule = "a letter only moves forward"
const hands_rule = "only staff mail a code, and only its addressee uses it"
const page_rule = "a letter is mailed only with today's address and warning"
const new_letter_rule = "a new letter is for the caller's claim, or for a doubt"
const mailed_code_rule = "nobody else withdraws a mailed code, except for a new doubt"
const request_rule = "only its addressee or staff withdraw a requested letter from the queue"
const own_code_rule = "a credential is started or renewed only by its own code"
const chance_rule = "nobody loses a credential without a chance to reconfirm"
const stuck_doubt_rule = "every doubt has a deadline, or a letter waiting"
const settling_rule = "only a code or a housemate settles a doubt, and an ending is final"
const past_rule = "past days never change"
const stranger_rule = "a stranger can't change someone's home or their letters"
const due_day_rule = "a renewal waits for its day, which only a code or a housemate moves"
const register_rule = "only staff change the register, and no dwelling is removed"
const address_rule = "no dwelling is given another's address"
const service_rule = "only an admin approves a service"
const pass_rule = "only a resident can give or take back their pass"

const today = 100
const now = days.start(today)
const code: codes.Hash = [7; 32]

fn oak_street() -> Dwelling {
  address = Address { street: "12 Oak Street", town: "Elmford", postcode: "40100" }
  Dwelling { address, size: 2, districts: [] }
}

// This is what a letter to Ann at "oak" has to say in `starting_state`.
fn oak_page() -> Page {
  Page { envelope: ["Ann", "12 Oak Street", "Elmford 40100"], warning: :counted_from_postmark }
}

// Ann's main home is "oak", where she's in doubt. Her letter "printed" is for there, and her letter
// "mailed" is for "elm".
fn starting_state() -> State {
  var state = State {}, ann = Resident()
  state.dwellings.put("oak", oak_street())
  ann.confirm("oak", :main, "Ann", days.start(1))
  ann.put_in_doubt("oak", :newcomer, days.start(2))
  state.residents.put("ann", ann)

  for (id, dwelling) in [("printed", "oak"), ("mailed", "elm")] {
    var letter = Letter.reconfirmation("ann", dwelling, "Ann", now)
    letter.print(code, oak_page())
    if id == "mailed" { _ = letter.mail(1, oak_page(), now) }
    state.letters.put(id, letter)
  }

  state
}

// Returns the name of the rule that this edit breaks, or "" if it's allowed.
fn broken(user_id: Str, role: Int, make_edit: fn(edit State) fails error.Error) -> Text {
  starting_state().broken(user_id, role, make_edit)
}

fn State.broken(
  self,
  user_id: Str,
  role: Int,
  make_edit: fn(edit State) fails error.Error,
) -> Text {
  var after = copy self, tx = saved_state.fake_tx(user_id, now, role)
  make_edit(edit after)
  saved_state.run_rules(self, after, edit tx)
  tx.broken_rule?.text() else ""
}

fn State.edit_ann(edit self, f: fn(edit Resident)) { expect @residents.update("ann", f) }

fn State.spend_code(edit self) {
  _ = @letters.update("mailed", it => { _ = it.redeem(code, today) })
}

// Mails whatever was printed.
fn State.mail_letter(edit self, day: Int = today) {
  _ = @letters.update("printed", it => {
    _ = it.mail(it.times_printed, error.found(it.page), days.start(day))
  })
}

fn State.set_deadline(edit self, mailed_on: Int) {
  @edit_ann(ann => ann.start_countdown("oak", Mailing { code, at: days.start(mailed_on) }))
}

test "a credential takes a code for that dwelling" {
  expect broken(
    "ann",
    resident_role,
    state => state.edit_ann(ann => ann.confirm("elm", :main, "Ann", now)),
  ) == own_code_rule

  dwelling = each("elm", "ash", "oak")
  found = broken("ann", resident_role, state => {
    state.spend_code()
    state.edit_ann(ann => ann.confirm(dwelling, :main, "Ann", now))
  })

  expect found == if dwelling == "elm" { "" } else { own_code_rule }
}

test "a letter can't be taken back a step, or added with a code" {
  expect broken(
    "ann",
    resident_role,
    state => state.letters.put("mailed", Letter.reconfirmation("ann", "elm", "Ann", now)),
  ) == forward_rule
  expect broken(
    "ann",
    resident_role,
    state => state.letters.put("new", error.found(state.letters.get("mailed"))),
  ) == forward_rule
}

test "a code passes from staff to its addressee, and to nobody else" {
  (user_id, role) =
    each(("ann", resident_role), ("ann", staff_role), ("bob", resident_role), ("sam", staff_role))
  printing = broken(user_id, role, state => {
    _ = state.letters.update("printed", it => it.print([8; 32], oak_page()))
  })

  expect printing == if user_id == "sam" { "" } else { hands_rule }

  mailing = broken(user_id, role, state => {
    state.mail_letter()
    state.set_deadline(today)
  })

  returning = broken(user_id, role, state => {
    _ = state.letters.update("mailed", it => { _ = it.mark_returned() })
  })

  expect mailing == returning and mailing == if role == staff_role { "" } else { hands_rule }
  expect broken(user_id, role, state => state.spend_code())
    == if user_id == "ann" { "" } else { hands_rule }
}

test "a mailing can't be given another date, and a code can't be used late" {
  mailed_on = each(today - 31, today - 30)
  var state = starting_state()
  expect state.broken("sam", staff_role, after => after.mail_letter(mailed_on)) == hands_rule

  state.mail_letter(mailed_on)
  found = state.broken("ann", resident_role, after => {
    _ = after.letters.update("printed", it => { expect it.redeem(code, mailed_on) })
  })

  expect found == if mailed_on == today - 30 { "" } else { hands_rule }
}

fn State.request_letter(edit self, id: Str, person: Str) {
  to = matching.destination(self, "12 Oak St", none) catch _ { panic("it's in the register") }
  @letters.put(id, Letter.requested(person, to, "Ann", now))
}

test "a new letter is one that the caller asked for, or goes where someone is in doubt" {
  expect broken("ann", resident_role, state => state.request_letter("new", "ann")) == ""
  expect broken("bob", admin_role, state => state.request_letter("new", "ann")) == new_letter_rule

  (person, dwelling) = (each("ann", "bob"), each("oak", "elm"))
  letter = Letter.reconfirmation(person, dwelling, "Ann", now)
  expect broken("sam", staff_role, state => state.letters.put("new", letter))
    == if person == "ann" and dwelling == "oak" { "" } else { new_letter_rule }
}

test "only a letter that's mailed, with 30 days to answer, can limit someone else's credential" {
  expect broken("bob", admin_role, state => state.residents.remove("ann")) == chance_rule
  expect broken("bob", admin_role, state => state.edit_ann(ann => {
    _ = ann.move_out("oak", today)
  })) == chance_rule

  expect broken("ann", resident_role, state => state.edit_ann(ann => {
    _ = ann.move_out("oak", today)
  })) == ""

  expect broken("sam", staff_role, state => state.set_deadline(today)) == chance_rule

  mailed_on = each(today - 1, today)
  found = broken("sam", staff_role, state => {
    state.mail_letter()
    state.set_deadline(mailed_on)
  })

  expect found == if mailed_on == today { "" } else { chance_rule }
}

fn State.withdraw(edit self, id: Str) { expect @letters.update(id, it => it.withdraw()) }

// Gives a person just one credential, whose code was entered on this day.
fn State.add_resident(edit self, person: Str, dwelling: Str, day: Int) {
  var resident = Resident()
  resident.confirm(dwelling, :main, "Ann", days.start(day))
  @residents.put(person, resident)
}

// Ann's letter for "oak" has been mailed today.
fn state_with_deadline() -> State {
  var state = starting_state()
  state.mail_letter()
  state.set_deadline(today)
  state
}

test "a letter can't be mailed to an address that the register no longer has" {
  var before = starting_state(), corrected = oak_street()
  corrected.address.street = "14 Oak Street"
  before.dwellings.put("oak", corrected)
  expect before.broken("sam", staff_role, state => {
    state.mail_letter()
    state.set_deadline(today)
  }) == page_rule
}

type Plight = in_good_standing | without_deadline | on_last_day | overdue

test "a letter can't be mailed without the warning that's due, or with one that isn't" {
  var before = starting_state()
  plight = each(Plight.all)
  due: Warning? = match plight {
    :in_good_standing | :overdue => none
    :without_deadline => :counted_from_postmark
    :on_last_day => :deadline(today)
  }

  if plight is :in_good_standing { before.add_resident("ann", "oak", 1) }
  if plight is :on_last_day { before.set_deadline(today - 30) }
  if plight is :overdue { before.set_deadline(today - 31) }

  warnings: List<Warning?> = [
    none,
    :counted_from_postmark,
    :deadline(today - 1),
    :deadline(today),
    :deadline(today + 1),
  ]
  warning = each(warnings)
  _ = before.letters.update("printed", it => it.print(code, Page { ..oak_page(), warning }))
  found = before.broken("sam", staff_role, state => {
    state.mail_letter()
    state.set_deadline(today)
  })

  expect found == if warning == due { "" } else { page_rule }
}

test "a doubt can't be left with no letter and no deadline" {
  expect broken("sam", staff_role, state => state.withdraw("printed")) == stuck_doubt_rule
  expect broken("sam", staff_role, state => state.mail_letter()) == stuck_doubt_rule
  expect broken("ann", resident_role, state => state.letters.remove("printed")) == stuck_doubt_rule
  expect broken("ann", resident_role, state => {
    state.withdraw("printed")
    state.request_letter("new", "ann")
  }) == ""

  var before = starting_state()
  before.add_resident("bob", "oak", 2)
  person = each("bob", "ann")
  found = before.broken("sam", staff_role, state => {
    expect state.residents.update("bob", bob => bob.put_in_doubt("oak", :returned_letter, now))
    state.letters.put("new", Letter.reconfirmation(person, "oak", "Resident", now))
  })

  expect found == if person == "bob" { "" } else { stuck_doubt_rule }
}

test "nobody else can spoil the code that would meet a deadline" {
  expect state_with_deadline().broken("sam", staff_role, state => state.withdraw("printed"))
    == mailed_code_rule
  expect state_with_deadline().broken("ann", resident_role, state => state.withdraw("printed"))
    == ""
  expect broken("sam", staff_role, state => state.withdraw("mailed")) == mailed_code_rule
}

test "a spoiled letter keeps the time of its mailing, and can only be returned" {
  var spoiled = starting_state(), backdated = starting_state()
  spoiled.withdraw("mailed")
  expect spoiled.broken("sam", staff_role, state => {
    _ = state.letters.update("mailed", it => { _ = it.mark_returned() })
  }) == ""

  live = error.found(starting_state().letters.get("mailed"))
  expect spoiled.broken("sam", staff_role, state => state.letters.put("mailed", live))
    == forward_rule

  backdated.mail_letter(today - 1)
  backdated.withdraw("printed")
  letter = error.found(backdated.letters.get("printed"))
  expect state_with_deadline()
      .broken("ann", resident_role, state => state.letters.put("printed", letter))
    == forward_rule
}

fn State.settle_doubt(edit self) {
  @edit_ann(ann => { expect ann.accept_housemate("oak", days.start(2), today) })
}

test "only the fresh word of a housemate who isn't in doubt settles a newcomer's doubt" {
  (dwelling, day, is_doubted) = (each("oak", "elm"), each(1, 2), each(false, true))
  var before = starting_state()
  before.add_resident("bob", dwelling, day)
  if is_doubted {
    expect before.residents.update("bob", bob => bob.put_in_doubt(dwelling, :newcomer, now))
  }

  is_fair = dwelling == "oak" and day == 2 and not is_doubted
  expect (before.broken("bob", staff_role, state => state.settle_doubt()))
    == if is_fair { "" } else { settling_rule }
  expect before.broken(each("ann", "sam"), admin_role, state => state.settle_doubt())
    == settling_rule
}

test "no word settles a returned letter's doubt, or one whose deadline has passed" {
  var before = starting_state()
  before.add_resident("bob", "oak", 50)
  if each(true, false) {
    before.edit_ann(ann => ann.put_in_doubt("oak", :returned_letter, days.start(2)))
  } else {
    before.set_deadline(today - 31)
  }

  expect before.broken("bob", resident_role, state => state.add_resident("ann", "oak", 1))
    == settling_rule
}

test "a deadline is lifted only for a graver doubt, and an ending can't be undone" {
  expect broken("sam", staff_role, state => {
    state.mail_letter()
    state.set_deadline(today + 1)
  }) == settling_rule

  expect broken("ann", resident_role, state => state.edit_ann(ann => {
    _ = ann.move_out("oak", today + 1)
  })) == settling_rule

  (first, second) = (each(Cause.all), each(Cause.all))
  var before = starting_state()
  before.edit_ann(ann => ann.put_in_doubt("oak", first, days.start(2)))
  before.set_deadline(today)
  is_graver =
    (first, second) is (:newcomer, :returned_letter) | (:renewal, :newcomer | :returned_letter)
  expect before.broken(
    "sam",
    staff_role,
    state => state.edit_ann(ann => ann.put_in_doubt("oak", second, now)),
  ) == if is_graver { "" } else { settling_rule }

  before.edit_ann(ann => { _ = ann.move_out("oak", today) })
  expect before.broken("ann", resident_role, state => state.add_resident("ann", "oak", 1))
    == settling_rule
}

test "a credential can't be ended or started in the past" {
  expect broken("ann", resident_role, state => state.edit_ann(ann => {
    _ = ann.move_out("oak", today - 1)
  })) == past_rule

  found = broken("ann", resident_role, state => {
    state.spend_code()
    state.edit_ann(ann => ann.confirm("elm", :second, "Ann", days.start(today - 1)))
  })

  expect found == past_rule
}

test "only a resident of the same dwelling can change someone's home or their letters" {
  dwelling = each("oak", "elm")
  verdict = if dwelling == "oak" { "" } else { stranger_rule }
  var before = starting_state()
  before.add_resident("bob", dwelling, 1)
  before.letters.put("spare", Letter.reconfirmation("ann", "oak", "Ann", now))
  expect before.broken("bob", resident_role, state => state.withdraw("spare")) == verdict
  expect before.broken("bob", resident_role, state => {
    state.edit_ann(ann => { _ = ann.accept_housemate("oak", days.start(1), today) })
  }) == verdict

  before.set_deadline(today - 31)
  expect before.broken("", resident_role, state => state.edit_ann(ann => ann.end_overdue(today)))
    == ""
}

test "not even a housemate can withdraw a letter that someone asked for" {
  (user_id, role, verdict) = each(
    ("ann", resident_role, ""),
    ("sam", staff_role, ""),
    ("bob", resident_role, request_rule),
    ("cy", resident_role, request_rule),
  )

  var before = starting_state()
  before.add_resident("bob", "oak", 1)
  before.add_resident("cy", "elm", 1)
  before.request_letter("spare", "ann")
  expect before.broken(user_id, role, state => state.withdraw("spare")) == verdict
}

// Ann is in good standing at "oak", with no letters. She entered her code this many days ago.
fn state_with_code(days_ago: Int) -> State {
  var state = State {}
  state.dwellings.put("oak", oak_street())
  state.add_resident("ann", "oak", today - days_ago)
  state
}

fn State.start_renewal(edit self) {
  @edit_ann(ann => ann.put_in_doubt("oak", :renewal, now))
  @letters.put("renewal", Letter.renewal("ann", "oak", "Ann", now))
}

test "the registry may start a renewal that's due, with one letter, and do nothing else" {
  var before = state_with_code(365)
  expect before.broken("", resident_role, state => state.start_renewal()) == ""
  expect before.broken("", resident_role, state => {
    state.edit_ann(ann => ann.put_in_doubt("oak", :newcomer, now))
    state.letters.put("new", Letter.reconfirmation("ann", "oak", "Ann", now))
  }) == stranger_rule

  before.letters.put("spare", Letter.reconfirmation("ann", "oak", "Ann", now))
  expect before.broken("", resident_role, state => state.withdraw("spare")) == stranger_rule
  before.request_letter("spare", "ann")
  expect before.broken("", resident_role, state => state.withdraw("spare")) == request_rule

  expect before.broken("", resident_role, state => state.start_renewal()) == new_letter_rule
  expect state_with_code(364).broken("", resident_role, state => state.start_renewal())
    == new_letter_rule
  expect state_with_code(365).broken("", resident_role, state => {
    state.letters.put("new", Letter.renewal("ann", "oak", "Ann", now))
  }) == new_letter_rule
}

test "a renewal spoils no code, but a doubt that replaces it does" {
  var before = state_with_code(365)
  before.request_letter("printed", "ann")
  _ = before.letters.update("printed", it => it.print(code, oak_page()))
  before.mail_letter()
  expect before.broken("", resident_role, state => {
    state.start_renewal()
    state.withdraw("printed")
  }) == mailed_code_rule

  before.start_renewal()
  expect before.broken("sam", staff_role, state => state.withdraw("printed")) == mailed_code_rule
  expect before.broken("sam", staff_role, state => {
    state.edit_ann(ann => ann.put_in_doubt("oak", :returned_letter, now))
    state.withdraw("printed")
  }) == ""
}

test "no word settles a doubt while a renewal would still be due" {
  (own_code, their_code) = (each(400, 729, 730), each(364, 365))
  var before = state_with_code(own_code)
  before.add_resident("bob", "oak", today - their_code)
  before.edit_ann(
    ann => ann.put_in_doubt("oak", each(Cause.newcomer, :renewal), days.start(today - 365))
  )

  // An earlier date gets the word past the method's own test.
  found = before.broken("bob", resident_role, state => {
    state.edit_ann(ann => {
      expect ann.accept_housemate("oak", days.start(today - their_code), today - 1)
    })
  })

  expect found == if own_code < 730 and their_code < 365 { "" } else { settling_rule }
}

test "a renewal can't be started early, or by anyone but the registry" {
  (own_code, their_code) = (each(364, 365, 729, 730), each(364, 365))
  var before = state_with_code(own_code)
  before.edit_ann(ann => {
    _ = ann.accept_housemate("oak", days.start(today - their_code), today)
  })

  before.request_letter("spare", "ann")
  is_due = own_code == 730 or (own_code >= 365 and their_code == 365)
  found = before.broken(
    "",
    staff_role,
    state => state.edit_ann(ann => ann.put_in_doubt("oak", :renewal, now)),
  )
  expect found == if is_due { "" } else { due_day_rule }
  expect before.broken(each("ann", "sam"), admin_role, state => {
    state.edit_ann(ann => ann.put_in_doubt("oak", :renewal, now))
  }) == due_day_rule
}

test "a due day moves only to the caller's own code, and only if they're a housemate who isn't due" {
  (caller, their_code, error_in_days) = (each("ann", "bob", "sam"), each(364, 365), each(0, 1))
  var before = state_with_code(400)
  before.add_resident("bob", "oak", today - their_code)
  word = days.start(today - their_code + error_in_days)
  found = before.broken(caller, staff_role, state => {
    state.edit_ann(ann => { _ = ann.accept_housemate("oak", word, today) })
  })

  expect found
    == if (caller, their_code, error_in_days) is ("bob", 364, 0) { "" } else { due_day_rule }
}

test "a due day can't be moved by forgetting a word, or by giving a code another date" {
  var before = state_with_code(300)
  before.edit_ann(ann => {
    _ = ann.accept_housemate("oak", days.start(today - 1), today)
  })

  expect before.broken("sam", staff_role, state => state.add_resident("ann", "oak", today - 300))
    == due_day_rule

  expect broken("ann", resident_role, state => {
    state.spend_code()
    state.edit_ann(ann => ann.confirm("elm", :second, "Ann", now + 24h))
  }) == due_day_rule
}

fn house_at(street: Str) -> Dwelling {
  var house = oak_street()
  house.address.street = street
  house
}

test "no dwelling is added at another's address, or moved to it" {
  var before = starting_state()
  before.dwellings.put("elm", house_at("9 Elm Road"))
  (id, street) = (each("new", "elm"), each("12 Oak Street", "12 OAK ST.", "14 Oak Street"))
  expect before.broken("sam", staff_role, state => state.dwellings.put(id, house_at(street)))
    == if street == "14 Oak Street" { "" } else { address_rule }

  expect before.broken("sam", staff_role, state => {
    for new_id in ["one", "two"] { state.dwellings.put(new_id, house_at("1 Ash Lane")) }
  }) == address_rule
}

test "dwellings that already share an address can be changed, but no other joins them" {
  var before = starting_state()
  before.dwellings.put("twin", house_at("12 Oak St"))
  before.dwellings.put("elm", house_at("9 Elm Road"))
  (id, street, rule) = each(
    ("twin", "12 Oak St", ""),
    ("twin", "12 Oak St.", ""),
    ("twin", "14 Oak St", ""),
    ("twin", "12 Oak Street", address_rule),
    ("twin", "9 Elm Rd", address_rule),
    ("elm", "12 Oak St.", address_rule),
    ("new", "12 Oak St.", address_rule),
  )

  changed = Dwelling { ..house_at(street), size: 5, districts: ["south"] }
  expect before.broken("sam", staff_role, state => state.dwellings.put(id, changed)) == rule
}

test "dwellings, services and passes are changed only by those who may" {
  expect broken("sam", staff_role, state => state.dwellings.put("elm", house_at("9 Elm Road")))
    == ""
  expect broken("ann", resident_role, state => state.dwellings.put("elm", house_at("9 Elm Road")))
    == register_rule
  expect broken("sam", staff_role, state => state.dwellings.remove("oak")) == register_rule

  library = Service { name: "Library", district: "north", counts: :any_home, key_hash: code }
  expect broken("chief", admin_role, state => state.services.put("s", library)) == ""
  expect broken("sam", staff_role, state => state.services.put("s", library)) == service_rule

  expect broken("ann", resident_role, state => state.passes.put(("ann", "s"), Pass { hash: code }))
    == ""
  expect broken("bob", admin_role, state => state.passes.put(("ann", "s"), Pass { hash: code }))
    == pass_rule
}

test "a removed member's rows are deleted, and nobody else's are" {
  member = each("ann", "bob")
  var state = starting_state(), tx = saved_state.fake_tx(member, now)
  state.passes.put(("ann", "s"), Pass { hash: code })
  state.remove_member(edit tx, member)
  left = state.letters.size() + state.residents.size() + state.passes.size()
  expect left == if member == "ann" { 0 } else { 4 }
}
