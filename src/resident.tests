fn Resident.enter(edit self, dwelling: Str, kind: Kind, day: Day) {
  @confirm(dwelling, kind, "Ann", days.start(day))
}

fn Resident.homes_on(self, day: Day) -> List<Text> {
  @credentials.filter(home => home.holds_on(day)).map(home => "{home.dwelling} {home.kind.name}")
}

test "a first main home starts at once, and the next one on the day after the move" {
  var ann = Resident {}
  ann.enter("oak", :main, 10)
  ann.enter("elm", :main, 20)
  expect ann.homes_on(9).is_empty()
  expect ann.homes_on(each(10, 20)) == ["oak main"] and ann.homes_on(21) == ["elm main"]
}

test "of several moves in a day, the last one counts" {
  var ann = Resident {}
  for dwelling in ["oak", "elm", "ash"] { ann.enter(dwelling, :main, 10) }
  expect ann.homes_on(10) == ["oak main"] and ann.homes_on(11) == ["ash main"]
}

test "moving out doesn't free the rest of the day for another main home" {
  var ann = Resident {}
  ann.enter("oak", :main, 10)
  expect ann.move_out("oak", 20) and not ann.move_out("oak", 20)
  ann.enter("elm", :main, 20)
  expect ann.homes_on(20) == ["oak main"] and ann.homes_on(21) == ["elm main"]
}

test "a second home leaves the main one alone, until it takes its place" {
  var ann = Resident {}
  ann.enter("oak", :main, 10)
  ann.enter("elm", :second, 20)
  ann.enter("oak", :main, 25)
  expect ann.homes_on(25) == ["oak main", "elm second"] and ann.credentials.size == 2
  ann.enter("elm", :main, 30)
  expect ann.homes_on(31) == ["elm main"]
}

test "a clock that's set back gives no day a second main home" {
  var ann = Resident {}
  ann.enter("oak", :main, 10)
  expect ann.move_out("oak", 20)
  ann.enter("elm", :main, 15)
  expect ann.homes_on(15) == ["oak main"] and ann.homes_on(21) == ["elm main"]
}

test "a renewal is due a year after they were seen, or two after their own code if that's sooner" {
  (word_from, due) = each((5, 375), (10, 375), (11, 376), (374, 739), (375, 740), (376, 740))
  var ann = Resident {}
  ann.confirm("oak", :main, "Ann", days.start(10) + each(0s, 24h - 1ms))
  expect ann.credentials[0].renewal_day() == 375
  _ = ann.accept_housemate("oak", days.start(word_from), word_from)
  expect ann.credentials[0].renewal_day() == due
}
