// The district's pay rates. Each set is in force from its date until the next.
import error
import format
import json { Json }
import time { Date }
import server/http { Request, Response, SignedIn }
import server/saved_state { Tx }
import server/verbs { Verbs }
import ./access
import ./corrections
import ./pay { Rates }
import ./settlement
import ./state { database, Note, State }

pub fn add_routes(edit router: http.Router<Text>) {
  router.read("GET /rates", list)

  // allow(mass-assignment): The pay office sets every one of the rates.
  router.write("PUT /rates/:from", set)
}

pub fn on(state: State, date: Date) -> Rates? {
  claim if result is none {
    every from: Date {
      if from <= date { state.rates.row(from) is none }
    }
  } else {
    any from: Date {
      from <= date and result == state.rates.row(from) and every later: Date {
        if from < later and later <= date { state.rates.row(later) is none }
      }
    }
  }

  // A proof can't follow a walk that's narrowed by a date.
  for row in state.rates.all().reversed() {
    if row.key() <= date { return row.value() }
  }

  none
}

data DatedRates is Json { from: Date, rates: Rates }
data RatesReply is Json { history: List<DatedRates> }

fn list(caller: SignedIn<Text>, request: Request) -> RatesReply {
  database.read(request, state => {
    _ = access.viewer(state, caller)
    RatesReply {
      history: state.rates.all().map(row => DatedRates { from: row.key(), rates: row.value() }),
    }
  })
}

data NewRates is Json { rates: format.Flat<Rates>, note: Note? }

fn set(caller: SignedIn<Text>, request: Request, from: Date, new: NewRates) -> Response {
  database.write(request, caller, (state, tx) => {
    access.permit(state, caller, :run_pay)
    rates = new.rates.value
    if new.note is some(note) {
      correct(edit state, edit tx, from, rates, note)
    } else {
      state.check_unpaid(from)
      state.rates.put(from, rates)
    }

    http.json_of(200, DatedRates { from, rates })
  })
}

fn correct(edit state: State, edit tx: Tx, from: Date, rates: Rates, note: Note) {
  (correction, earlier) =
    corrections.admit(state, from, note, state.now(tx.now), () => state.rates.get(from))
  if earlier == rates { return }
  replace_set(edit state, from, rates, is_paid: state.is_paid(from))
  settlement.keep_repriced(edit state, from)
  correction.put_on_trail(edit state, edit tx, :rates)
}

// Whether a set from that date holds on `date`, since no other comes between them.
spec fn applies(state: State, from: Date, date: Date) -> Bool {
  from <= date and every later: Date {
    if from < later and later <= date { state.rates.row(later) is none }
  }
}

fn replace_set(edit state: State, from: Date, rates: Rates, is_paid: Bool) {
  claim fails
    == (is_paid
      and on(old state, from) is some(was)
      and was.long_assignment_days != rates.long_assignment_days)

  // The new rates are in force until the next set, and every other day keeps its own.
  claim every date: Date {
    if succeeds and applies(old state, from, date) {
      on(state, date) == rates
    } else {
      on(state, date) == on(old state, date)
    }
  }

  // Rates from a paid day change no day's threshold, so no assignment becomes long or short.
  claim if is_paid {
    every date: Date {
      if on(old state, date) is some(was) {
        on(state, date)?.long_assignment_days == was.long_assignment_days
      }
    }
  }

  if is_paid
      and on(state, from) is some(was)
      and was.long_assignment_days != rates.long_assignment_days {
    fail error.conflict("a paid day's threshold can't change", code: "threshold_paid")
  }

  state.rates.put(from, rates)
}
