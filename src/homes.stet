// The routes for a resident's own credentials.
import json { Json }
import time
import server/http { Request, Response, SignedIn }
import server/jobs
import server/verbs { Verbs }
import ./address { Address }
import ./days { Day }
import ./registry
import ./resident { Cause, Credential, Kind }
import ./state { database, State }

pub fn add_routes(edit router: http.Router<Text>) {
  router.write("POST /codes", enter_code)
  router.read("GET /homes", list)
  router.write("DELETE /homes/:id", move_out)
  router.write("POST /homes/:id/housemates", confirm_housemate)
  router.background(() => {
    jobs.when_due(database, state => state.residents.times(it => it.overdue), registry.end_overdue)
  })

  router.background(() => {
    jobs.when_due(
      database,
      state => state.residents.times(it => it.renewal),
      registry.start_renewals,
    )
  })
}

pub data HomeView is Json {
  dwelling: Text,
  address: Address,
  kind: Kind,
  status: Text,
  doubted_for: Cause?,
  holds_today: Bool,
  first_day: time.Date,
  last_day: time.Date?,
  renewal_due: time.Date?,
}

fn view(state: State, credential: Credential, today: Day) -> HomeView {
  HomeView {
    dwelling: credential.dwelling,
    address: state.dwelling(credential.dwelling).address,
    kind: credential.kind,
    status: match credential.standing {
      :good => "good"
      :doubted(_) => "in_doubt"
      :ended(ending) => ending.reason.name
    },
    doubted_for: if credential.standing is :doubted(doubt) { doubt.cause } else { none },
    holds_today: credential.holds_on(today),
    first_day: days.date(credential.first_day),
    last_day: credential.last_day().map(days.date),
    renewal_due: if credential.standing is :good {
      days.date(credential.renewal_day())
    } else {
      none
    },
  }
}

data Entry is Json { code: Text, kind: Kind? }

fn enter_code(caller: SignedIn<Text>, request: Request, entry: Entry) -> Response {
  database.write(request, caller, (state, tx) => {
    dwelling = registry.enter_code(edit state, edit tx, entry.code, entry.kind)
    credential =
      state.resident(tx.user_id, tx.now).at(dwelling) else panic("it has just been confirmed")
    http.json_of(200, view(state, credential, days.day_of(tx.now)))
  })
}

pub data Homes is Json { homes: List<HomeView> }

fn list(caller: SignedIn<Text>, request: Request) -> Homes {
  claim before shown_to(_, viewer, _) { viewer == caller.id }

  now = Clock.now()
  database.read(request, state => shown_to(state, caller.id, now))
}

pub fn shown_to(state: State, viewer: Str, now: Moment) -> Homes {
  credentials = state.resident(viewer, now).credentials
  Homes { homes: credentials.map(credential => view(state, credential, days.day_of(now))) }
}

// `id` is the dwelling's.
fn move_out(caller: SignedIn<Text>, request: Request, id: Str) -> Response {
  database.write(request, caller, (state, tx) => {
    registry.move_out(edit state, tx, id)
    http.empty(204)
  })
}

// `name` is the one that the housemate logs in with.
data Housemate is Json { name: Text }

fn confirm_housemate(
  caller: SignedIn<Text>,
  request: Request,
  id: Str,
  form: Housemate,
) -> Response {
  database.write(request, caller, (state, tx) => {
    registry.confirm_housemate(edit state, tx, id, tx.members.by_name(form.name)?.id)
    http.empty(204)
  })
}
