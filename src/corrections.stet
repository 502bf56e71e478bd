// A correction is a late absence, or a change of cover or of rates that has a note. This module has
// what every one has to pass, and the trail that they leave.
import json { Json }
import time { Date }
import server/http { Request, SignedIn }
import server/saved_state { Tx }
import server/verbs { Verbs }
import ./access
import ./dates
import ./payroll
import ./replies { Named }
import ./state { database, Correction, CorrectionKind, Label, Note, Period, State }
import ./wall { Now }

pub fn add_routes(edit router: http.Router<Text>) { router.read("GET /corrections", list) }

// ## Making one

// A correction that has passed `admit`. Nothing else can go on the trail.
pub check Admitted { date: Date, note: Note }

// Makes the checks that every correction has to pass. `find` looks up what's to be corrected, and
// refuses a caller who may not correct it. That comes before the last check, so that they aren't
// told of a pay run. Its result is returned too.
pub fn admit<T, E>(
  state: State,
  date: Date,
  note: Note,
  now: Now,
  find: fn() -> T fails E,
) -> (Admitted, T) {
  dates.check_correctable(date, now)
  found = find()

  // A run works from the record of its days, so that has to keep still.
  if state.is_being_paid(date) { fail payroll.still_running() }
  (Admitted { date, note }, found)
}

// Call this if the correction changes anything. `periods` has each one with its school.
pub fn Admitted.put_on_trail(
  self,
  edit state: State,
  edit tx: Tx,
  kind: CorrectionKind,
  teacher: Str? = none,
  periods: [(Label, Period)] = [],
  person: Str? = none,
) {
  state.corrections.insert(tx.new_id(), Correction {
    kind,
    date: @date,
    teacher,
    periods: Set.of(periods.map(((_, period)) => period)).keys().sorted(),
    person,
    schools: Set.of(periods.map(((school, _)) => school)).keys(),
    by: tx.user_id,
    at: tx.now,
    note: @note,
  })
}

// ## Reading the trail

data TrailQuery is http.Query { from: Date, through: Date?, cursor: Text = "" }

data CorrectionReply is Json {
  kind: CorrectionKind,
  date: Date,
  teacher: Named?,
  periods: List<Int>?,
  person: Named?,
  by: Named,
  at: Moment,
  note: Text,
}

data TrailReply is Json { corrections: List<CorrectionReply>, next: Text? }

fn reply(state: State, correction: Correction) -> CorrectionReply {
  CorrectionReply {
    kind: correction.kind,
    date: correction.date,
    teacher: correction.teacher.map(id => replies.named(state, id)),
    periods: if correction.kind is :rates {
      none
    } else {
      correction.periods.map(period => Int(period))
    },
    person: correction.person.map(id => replies.named(state, id)),
    by: replies.named(state, correction.by),
    at: correction.at,
    note: correction.note,
  }
}

fn list(caller: SignedIn<Text>, request: Request, query: TrailQuery) -> TrailReply {
  database.read(request, state => {
    access.permit(state, caller, :read_trail)
    viewer = access.viewer(state, caller)
    days = Set.of(dates.all_days(query.from, query.through))
    page = state.corrections.all().page<CorrectionReply>(query.cursor, 200, (_, correction) => {
      if not days.has(correction.date) or not viewer.sees(correction) { return none }
      reply(state, correction)
    })

    TrailReply { corrections: page.items, next: page.next }
  })
}
