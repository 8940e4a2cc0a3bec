// Decides who has to confirm again.
import ./resident { Credential, Doubt }

// Someone who holds a credential for the dwelling. `seen_at` is the latest time for which there's
// evidence that they live there.
pub data Occupant { arrived_at: Moment, seen_at: Moment }

// People who arrive this close together are taken to be moving in together.
const moving_in_time = 720h

// Evidence that's older than this doesn't stand up to any newcomer.
const evidence_lifetime = 8_760h

// `household` is everyone there, including `occupant` and the newcomer, and `size` is how many
// people the dwelling is meant for.
pub fn must_reconfirm(occupant: Occupant, household: [Occupant], size: Int) -> Bool {
  require size >= 1

  // Whoever was seen last is left alone, and so is a household that fits and came together.
  claim if household.all(
    other => other.seen_at <= occupant.seen_at and other.arrived_at <= occupant.seen_at
  ) {
    not result
  }

  claim if household.has(occupant)
      and household.size <= size
      and household.all(other => other.arrived_at <= occupant.seen_at + 720h) {
    not result
  }

  // A former resident can't stay on unasked: not after a month in a small home, and not after a
  // year in any home.
  claim if size <= 2 and household.any(other => other.arrived_at > occupant.seen_at + 720h) {
    result
  }

  claim if household.any(other => other.arrived_at > occupant.seen_at + 8_760h) { result }

  is_crowded_out = household.count(other => other.seen_at > occupant.seen_at) >= size
  later_arrivals = household.count(other => other.arrived_at > occupant.seen_at + moving_in_time)
  is_turned_over = later_arrivals * 2 >= size
  is_stale = household.any(other => other.arrived_at > occupant.seen_at + evidence_lifetime)
  is_crowded_out or is_turned_over or is_stale
}

// Whether a letter that came back calls for a new letter to this resident, and a new deadline.
pub fn return_counts(held: Credential, mailed_at: Moment) -> Bool {
  // The newcomer may be the one who sent it back, so there's a second try, but not a third.
  gets_second_try = held.standing is :doubted(Doubt { cause: :newcomer, .. })
  (held.is_unchallenged() or gets_second_try) and held.confirmed_at <= mailed_at
}
