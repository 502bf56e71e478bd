// What every correction has to pass, and the trail that they leave.
import json { Json }
import time { Date }
import server/http { Request, SignedIn }
import server/verbs { Verbs }
import ./access
import ./dates
import ./payroll
import ./replies { Named }
import ./state { database, Correction, CorrectionKind, State }

pub fn add_routes(edit router: http.Router<Text>) { router.read("GET /corrections", list) }

// A run works from the record of its days, so that has to keep still.
pub fn check_not_running(state: State, date: Date) {
  if state.is_being_paid(date) { fail payroll.still_running() }
}

data TrailQuery is http.Query { from: Date, through: Date?, cursor: Text = "" }

data CorrectionReply is Json {
  kind: CorrectionKind,
  date: Date,
  teacher: Named?,
  periods: List<Int>?,
  person: Named?,
  by: Named,
  at: Moment,
  note: Text,
}

data TrailReply is Json { corrections: List<CorrectionReply>, next: Text? }

fn reply(state: State, correction: Correction) -> CorrectionReply {
  CorrectionReply {
    kind: correction.kind,
    date: correction.date,
    teacher: correction.teacher.map(id => replies.named(state, id)),
    periods: if correction.kind is :rates {
      none
    } else {
      correction.periods.map(period => Int(period))
    },
    person: correction.person.map(id => replies.named(state, id)),
    by: replies.named(state, correction.by),
    at: correction.at,
    note: correction.note,
  }
}

fn list(caller: SignedIn<Text>, request: Request, query: TrailQuery) -> TrailReply {
  database.read(request, state => {
    access.permit(state, caller, :read_trail)
    viewer = access.viewer(state, caller)
    days = Set.of(dates.all_days(query.from, query.through))
    page = state.corrections.all().page<CorrectionReply>(query.cursor, 200, (_, correction) => {
      if not days.has(correction.date) or not viewer.sees(correction) { return none }
      reply(state, correction)
    })

    TrailReply { corrections: page.items, next: page.next }
  })
}
