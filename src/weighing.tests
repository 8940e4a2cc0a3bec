import ./days

// Each person arrived, and was last seen, on one of these days. Returns the days of those in doubt.
fn doubted(size: Int, arrivals: [Int]) -> List<Int> {
  household =
    arrivals.map(day => Occupant { arrived_at: days.start(day), seen_at: days.start(day) })
  household.filter(one => must_reconfirm(one, household, size)).map(one => days.day_of(one.seen_at))
}

// A household moves in together.
expect doubted(2, [0, 30]) == []
expect doubted(4, [0, 1, 2, 3]) == []
expect doubted(1, []) == [] and doubted(1, [5]) == []

// There are more people than room, so those who were seen longest ago are asked.
expect doubted(1, [0, 1]) == [0]
expect doubted(3, [4, 0, 3, 1, 2]) == [0, 1]
expect doubted(1, [7, 7]) == []

// Half of the dwelling has changed hands.
expect doubted(2, [0, 31]) == [0]
expect doubted(4, [0, 1, 100]) == []
expect doubted(4, [0, 1, 100, 101]) == [0, 1]
expect doubted(3, [0, 100]) == [] and doubted(3, [0, 100, 101]) == [0]

// In a hostel, a newcomer only disturbs those who haven't been seen for over a year.
expect doubted(200, [0, 1, 366]) == [0]
expect doubted(Int.max_value(), [0, 3_000_000]) == [0]

test "someone who has reconfirmed isn't asked about those who came before that" {
  ann = Occupant { arrived_at: days.start(0), seen_at: days.start(200) }
  bob = Occupant { arrived_at: days.start(190), seen_at: days.start(190) }
  cy = Occupant { arrived_at: days.start(300), seen_at: days.start(300) }
  expect not must_reconfirm(ann, [ann, bob, cy], 4)
}
