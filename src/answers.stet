// All that a service can learn about a resident.
import ./codes
import ./days { Day }
import ./resident { Credential }
import ./state { Service, State }

// Returns none unless the service is approved, and the pass was made for it.
pub fn ask(state: State, service_id: Str, pass: codes.Hash, now: Moment) -> Bool? {
  claim if result is not none {
    state.services.row(service_id) is some(service) and service.key_hash is not none
  }

  claim if result is not none {
    any person: Text { state.passes.row((person, service_id))?.hash == some(pass) }
  }

  service = try state.services.get(service_id)
  ((person, made_for), _) = try state.passes.find(it => it.hash, pass)
  if made_for != service_id or not service.is_approved() { return none }
  lives_in_district(state, service, state.resident(person, now).credentials, days.day_of(now))
}

// A credential that's in doubt still counts, or a newcomer could cut someone off without a letter.
fn lives_in_district(
  state: State,
  service: Service,
  credentials: [Credential],
  today: Day,
) -> Bool {
  credentials.any(credential => {
    credential.holds_on(today)
      and (credential.kind is :main or service.counts is :any_home)
      and state.dwelling(credential.dwelling).districts.has(service.district)
  })
}
