// Starting pay runs, and reading the statements that they issue.
import json { Json }
import time { Date }
import server/http { Request, Response, SignedIn }
import server/jobs
import server/saved_state { Tx }
import server/verbs { Verbs }
import ./access
import ./pay { Reason }
import ./payroll
import ./replies { Cursor, Named }
import ./state { database, Run, State, Statement }

pub fn add_routes(edit router: http.Router<Text>) {
  router.read("GET /pay-runs", list_runs)
  router.write("POST /pay-runs", start_run)
  router.read("GET /pay-runs/:through/statements", list_totals)
  router.read("GET /pay-runs/:through/statements/:person", show_statement)
  router.read("GET /me/statements", list_own)
  router.background(
    () => jobs.when_due(database, state => state.runs.times(it => it.next_batch), pay_batch)
  )
}

fn pay_batch(edit state: State, edit _tx: Tx, run: Date) { payroll.pay_batch(edit state, run) }

data RunReply is Json { through: Date, started_at: Moment, is_finished: Bool }
data RunsReply is Json { runs: List<RunReply> }

fn run_reply(through: Date, run: Run) -> RunReply {
  RunReply { through, started_at: run.started_at, is_finished: run.is_finished() }
}

fn list_runs(caller: SignedIn<Text>, request: Request) -> RunsReply {
  database.read(request, state => {
    access.permit(state, caller, :run_pay)
    RunsReply { runs: state.runs.all().map(row => run_reply(row.key(), row.value())) }
  })
}

data NewRun is Json { through: Date }

fn start_run(caller: SignedIn<Text>, request: Request, new: NewRun) -> Response {
  database.write(request, caller, (state, tx) => {
    access.permit(state, caller, :run_pay)
    http.json_of(202, run_reply(new.through, payroll.start(edit state, new.through, tx.now)))
  })
}

data Totals is Json {
  through: Date,
  person: Named,
  wages_cents: Int,
  back_pay_cents: Int,
  adjustment_cents: Int,
  total_cents: Int,
}

data TotalsReply is Json { statements: List<Totals>, next: Text? }

fn totals(state: State, through: Date, person: Str, statement: Statement) -> Totals {
  Statement { wages_cents, back_pay_cents, adjustment_cents } = statement
  total_cents = wages_cents + back_pay_cents + adjustment_cents
  Totals {
    through,
    person: replies.named(state, person),
    wages_cents,
    back_pay_cents,
    adjustment_cents,
    total_cents,
  }
}

fn list_totals(
  caller: SignedIn<Text>,
  request: Request,
  through: Date,
  query: Cursor,
) -> TotalsReply {
  database.read(request, state => {
    page = state.run_statements(caller, through, query.cursor)
    statements = page.items.map(((person, statement)) => totals(state, through, person, statement))
    TotalsReply { statements, next: page.next }
  })
}

fn list_own(caller: SignedIn<Text>, request: Request) -> TotalsReply {
  database.read(request, state => {
    statements = state.own_statements(caller)
      .map(((through, statement)) => { totals(state, through, caller.id, statement) })

    TotalsReply { statements, next: none }
  })
}

data LineReply is Json {
  date: Date,
  teacher: Named,
  period: Int,
  school: Text,
  reason: Reason,
  cents: Int,
}

data StatementReply is Json { totals: Totals, lines: List<LineReply> }

fn show_statement(
  caller: SignedIn<Text>,
  request: Request,
  through: Date,
  person: Str,
) -> StatementReply {
  database.read(request, state => {
    (statement, payments) = state.statement(caller, through, person)
    lines = payments.map(((slot, payment)) => LineReply {
      date: slot.date,
      teacher: replies.named(state, slot.teacher),
      period: slot.period,
      school: state.lessons.get(slot)?.school else panic("a paid lesson is never deleted"),
      reason: payment.reason,
      cents: payment.cents,
    })

    StatementReply { totals: totals(state, through, person, statement), lines }
  })
}
