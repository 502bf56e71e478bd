// The district's pay rates. Each set is in force from its date until the next.
import json { Json }
import time { Date }
import server/http { Request, Response, SignedIn }
import server/verbs { Verbs }
import ./access
import ./pay { Rates }
import ./state { database, State }

pub fn add_routes(edit router: http.Router<Text>) {
  router.read("GET /rates", list)

  // allow(mass-assignment): The pay office sets every one of the rates.
  router.write("PUT /rates/:from", set)
}

pub fn on(state: State, date: Date) -> Rates? {
  claim if result is none {
    every from: Date {
      if from <= date { state.rates.row(from) is none }
    }
  } else {
    any from: Date {
      from <= date and result == state.rates.row(from) and every later: Date {
        if from < later and later <= date { state.rates.row(later) is none }
      }
    }
  }

  // A proof can't follow a walk that's narrowed by a date.
  for row in state.rates.all().reversed() {
    if row.key() <= date { return row.value() }
  }

  none
}

data DatedRates is Json { from: Date, rates: Rates }
data RatesReply is Json { history: List<DatedRates> }

fn list(caller: SignedIn<Text>, request: Request) -> RatesReply {
  database.read(request, state => {
    _ = access.viewer(state, caller)
    RatesReply {
      history: state.rates.all().map(row => DatedRates { from: row.key(), rates: row.value() }),
    }
  })
}

fn set(caller: SignedIn<Text>, request: Request, from: Date, rates: Rates) -> Response {
  database.write(request, caller, (state, _) => {
    access.permit(state, caller, :run_pay)
    state.check_not_closed(from)
    state.rates.put(from, rates)
    http.json_of(200, DatedRates { from, rates })
  })
}
