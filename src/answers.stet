// All that a service can learn about a resident.
import ./codes
import ./days { Day }
import ./resident { Credential }
import ./state { Service, State }

// Returns none unless the service is approved, and the pass was made for it.
pub fn ask(state: State, service_id: Str, pass: codes.Hash, now: Moment) -> Bool? {
  claim if result is not none {
    state.services.row(service_id) is some(service) and service.key_hash is not none
  }

  claim if result is not none {
    any person: Text { state.passes.row((person, service_id))?.hash == some(pass) }
  }

  // A good pass always gets an answer, which is the truth about the person who made it.
  claim every person: Text {
    if state.services.row(service_id) is some(service)
        and service.key_hash is not none
        and state.passes.row((person, service_id))?.hash == some(pass) {
      result == some(is_saved_as_resident(state, service, person, days.day_of(now)))
    }
  }

  service = try state.services.get(service_id)
  ((person, made_for), _) = try state.passes.find(it => it.hash, pass)
  if made_for != service_id or not service.is_approved() { return none }
  lives_in_district(state, service, state.resident(person, now).credentials, days.day_of(now))
}

// What a yes means, in terms of the saved rows alone.
pub spec fn is_saved_as_resident(state: State, service: Service, person: Str, day: Day) -> Bool {
  state.residents.row(person) is some(resident) and any home in resident.credentials {
    home.holds_on(day)
      and not (home.kind is :second and service.counts is :main_home)
      and state.dwellings.row(home.dwelling) is some(dwelling)
      and dwelling.districts.has(service.district)
  }
}

// A credential that's in doubt still counts, or a newcomer could cut someone off without a letter.
fn lives_in_district(
  state: State,
  service: Service,
  credentials: [Credential],
  today: Day,
) -> Bool {
  credentials.any(credential => {
    credential.holds_on(today)
      and (credential.kind is :main or service.counts is :any_home)
      and state.dwelling(credential.dwelling).districts.has(service.district)
  })
}
