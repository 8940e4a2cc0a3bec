// These tests break each rule in `State.rules` on purpose. The routes never do, so nothing else
// would notice if a rule were weakened or removed.
import error
import ./letter { Mailing }
import ./matching

const today = 100
const now = days.start(today)
const code: codes.Hash = [7; 32]

fn oak_street() -> Dwelling {
  address = Address { street: "12 Oak Street", town: "Elmford", postcode: "40100" }
  Dwelling { address, size: 2, districts: [] }
}

// Ann's main home is "oak", where she's in doubt. Her letter "printed" is for there, and her letter
// "mailed" is for "elm".
fn starting_state() -> State {
  var state = State {}, ann = Resident()
  state.dwellings.put("oak", oak_street())
  ann.confirm("oak", :main, "Ann", days.start(1))
  ann.put_in_doubt("oak", :newcomer, days.start(2))
  state.residents.put("ann", ann)

  for (id, dwelling) in [("printed", "oak"), ("mailed", "elm")] {
    var letter = Letter.reconfirmation("ann", dwelling, "Ann", now)
    letter.print(code)
    if id == "mailed" { _ = letter.mail(1, now) }
    state.letters.put(id, letter)
  }

  state
}

// Returns the name of the rule that this edit breaks, or "" if it's allowed.
fn broken(user_id: Str, role: Int, make_edit: fn(edit State) fails error.Error) -> Text {
  before = starting_state()
  var after = copy before, tx = saved_state.fake_tx(user_id, now, role)
  make_edit(edit after)
  saved_state.run_rules(before, after, edit tx)
  tx.broken_rule?.text() else ""
}

fn State.edit_ann(edit self, f: fn(edit Resident)) { expect @residents.update("ann", f) }

fn State.spend_code(edit self) {
  _ = @letters.update("mailed", it => { _ = it.redeem(code, today) })
}

fn State.mail_letter(edit self) {
  _ = @letters.update("printed", it => { _ = it.mail(1, now) })
}

fn State.set_deadline(edit self, mailed_on: Int) {
  @edit_ann(ann => ann.start_countdown("oak", Mailing { code, at: days.start(mailed_on) }))
}

test "a credential takes a code for that dwelling" {
  rule = "a credential is started or renewed only by its own code"
  expect broken("ann", 0, state => state.edit_ann(ann => ann.confirm("elm", :main, "Ann", now)))
    == rule

  dwelling = each("elm", "ash", "oak")
  found = broken("ann", 0, state => {
    state.spend_code()
    state.edit_ann(ann => ann.confirm(dwelling, :main, "Ann", now))
  })

  expect found == if dwelling == "elm" { "" } else { rule }
}

test "a letter can't be taken back a step, or added with a code" {
  rule = "a letter only moves forward"
  expect broken(
    "ann",
    0,
    state => state.letters.put("mailed", Letter.reconfirmation("ann", "elm", "Ann", now)),
  ) == rule
  expect broken(
    "ann",
    0,
    state => state.letters.put("new", error.found(state.letters.get("mailed"))),
  ) == rule
}

fn State.request_letter(edit self, id: Str, person: Str) {
  to = matching.destination(self, "12 Oak St", none) catch _ { panic("it's in the register") }
  @letters.put(id, Letter.requested(person, to, "Ann", now))
}

test "a new letter is one that the caller asked for, or goes where someone is in doubt" {
  rule = "a new letter is for the caller's claim, or for a doubt"
  expect broken("ann", 0, state => state.request_letter("new", "ann")) == ""
  expect broken("bo", 2, state => state.request_letter("new", "ann")) == rule

  (person, dwelling) = (each("ann", "bo"), each("oak", "elm"))
  letter = Letter.reconfirmation(person, dwelling, "Ann", now)
  expect broken("sam", 1, state => state.letters.put("new", letter))
    == if person == "ann" and dwelling == "oak" { "" } else { rule }
}

test "only a letter that's mailed, with 30 days to answer, can limit someone else's credential" {
  rule = "nobody loses a credential without a chance to reconfirm"
  expect broken("bo", 2, state => state.residents.remove("ann")) == rule
  expect broken("bo", 2, state => state.edit_ann(ann => { _ = ann.move_out("oak", today) })) == rule
  expect broken("ann", 0, state => state.edit_ann(ann => { _ = ann.move_out("oak", today) })) == ""
  expect broken("sam", 1, state => state.set_deadline(today)) == rule

  mailed_on = each(today - 1, today)
  found = broken("sam", 1, state => {
    state.mail_letter()
    state.set_deadline(mailed_on)
  })

  expect found == if mailed_on == today { "" } else { rule }
}

test "a credential can't be ended or started in the past" {
  rule = "past days never change"
  expect broken("ann", 0, state => state.edit_ann(ann => { _ = ann.move_out("oak", today - 1) }))
    == rule
  found = broken("ann", 0, state => {
    state.spend_code()
    state.edit_ann(ann => ann.confirm("elm", :second, "Ann", days.start(today - 1)))
  })

  expect found == rule
}

test "dwellings, services and passes are changed only by those who may" {
  expect broken("sam", 1, state => state.dwellings.put("elm", oak_street())) == ""
  expect broken("ann", 0, state => state.dwellings.put("elm", oak_street())) != ""
  expect broken("sam", 1, state => state.dwellings.remove("oak")) != ""

  library = Service { name: "Library", district: "north", counts: :any_home, key_hash: code }
  expect broken("chief", 2, state => state.services.put("s", library)) == ""
  expect broken("sam", 1, state => state.services.put("s", library)) != ""

  expect broken("ann", 0, state => state.passes.put(("ann", "s"), Pass { hash: code })) == ""
  expect broken("bo", 2, state => state.passes.put(("ann", "s"), Pass { hash: code })) != ""
}

test "a removed member's rows are deleted, and nobody else's are" {
  member = each("ann", "bo")
  var state = starting_state(), tx = saved_state.fake_tx(member, now)
  state.passes.put(("ann", "s"), Pass { hash: code })
  state.remove_member(edit tx, member)
  left = state.letters.size() + state.residents.size() + state.passes.size()
  expect left == if member == "ann" { 0 } else { 4 }
}
