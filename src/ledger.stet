// What each person has been paid. Its tables are private, so a route can only read them through
// the functions here, each of which checks who is asking.
part of state

// ## Paying
// package.stet keeps these functions for the pay runs.

pub spec fn keeps_payments(before: State, after: State) -> Bool {
  keeps_wages = every slot: Slot {
    before.wages.row(slot) is none or after.wages.row(slot) == before.wages.row(slot)
  }

  keeps_wages
    and keeps_amendments(before.back_pay, after.back_pay)
    and keeps_amendments(before.adjustments, after.adjustments)
}

spec fn keeps_amendments(before: Amendments, after: Amendments) -> Bool {
  every key: (Slot, Int) { before.row(key) is none or after.row(key) == before.row(key) }
}

// Each statement's totals have gone up by just as much as its lines have.
pub spec fn keeps_totals(before: State, after: State) -> Bool {
  every key: (Date, Text) {
    (was, now) = (before.statements.row(key), after.statements.row(key))
    after.wages.sum_change(before.wages, payment => cents_on(key, payment))
        == some((now?.wages_cents else 0) - (was?.wages_cents else 0))
      and after.back_pay.sum_change(before.back_pay, payment => cents_on(key, payment))
        == some((now?.back_pay_cents else 0) - (was?.back_pay_cents else 0))
      and after.adjustments.sum_change(before.adjustments, payment => cents_on(key, payment))
        == some((now?.adjustment_cents else 0) - (was?.adjustment_cents else 0))
  }
}

spec fn cents_on(statement: (Date, Text), payment: Payment) -> Int {
  if (payment.run, payment.person) == statement { payment.cents } else { 0 }
}

pub fn State.record_payment(edit self, run: Date, teacher: Str, person: Str, line: Line) {
  claim keeps_payments(old self, self)
  claim keeps_totals(old self, self)

  slot = Slot { date: line.date, teacher, period: line.period }
  payment = Payment { run, person, reason: line.reason, cents: line.cents }
  var statement = @statements.get((run, person)) else Statement {}
  match line.reason {
    :substitute | :long_assignment | :colleague => {
      @wages.insert(slot, payment)
      statement.wages_cents += line.cents
    }
    :back_pay => {
      @back_pay.insert((slot, @back_pay.count_under(slot)), payment)
      statement.back_pay_cents += line.cents
    }
    :adjustment => {
      @adjustments.insert((slot, @adjustments.count_under(slot)), payment)
      statement.adjustment_cents += line.cents
    }
  }

  @statements.put((run, person), statement)
}

// Returns all that someone has had for a lesson.
pub fn State.paid_for(self, slot: Slot, person: Str) -> Int {
  var payments = @back_pay.all().under(slot).values() + @adjustments.all().under(slot).values()
  if @wages.get(slot) is some(wage) { payments.push(wage) }
  payments.sum(payment => if payment.person == person { Int(payment.cents) } else { 0 })
}

// Call this on settling an assignment, since its wages may no longer say whether it's long.
pub fn State.record_standing(
  edit self,
  teacher: Str,
  substitute: Str,
  days: [WorkDay],
  is_long: Bool,
) {
  for day in days {
    @settled_as_long.put((teacher, substitute, day.date), is_long)
  }
}

// Whether the substitute's day was paid or settled at the long rate. Back pay doesn't count.
pub fn State.was_paid_as_long(self, teacher: Str, substitute: Str, date: Date) -> Bool {
  if @settled_as_long.get((teacher, substitute, date)) is some(is_long) { return is_long }
  first = Slot { date, teacher, period: 1 }
  wages = @wages.all().from(first).through(Slot { ..first, period: max_periods }).values()
  wages.any(wage => wage.person == substitute and wage.reason is :long_assignment)
}

// Whether the substitute's day now has the long rate, counting back pay. The amounts can't tell,
// since the two rates may be equal. It's none if the day has both had back pay and been settled as
// short, because which came last isn't saved. Then it has the rate that its assignment earns.
pub fn State.has_long_rate(self, teacher: Str, substitute: Str, date: Date) -> Bool? {
  if @was_paid_as_long(teacher, substitute, date) { return true }
  first = Slot { date, teacher, period: 1 }
  extras = @back_pay.all().from((first, 0)).through(Slot { ..first, period: max_periods }).values()
  if not extras.any(extra => extra.person == substitute) { return false }
  if @settled_as_long.has((teacher, substitute, date)) { none } else { true }
}

// ## Reading

spec fn State.is_pay_office(self, id: Str) -> Bool { @people.row(id)?.role == :payroll }

spec fn State.is_issued(self, run: Date) -> Bool {
  @runs.row(run) is some(row) and row.next_batch is none
}

spec fn is_among(amendments: Amendments, slot: Slot, payment: Payment) -> Bool {
  any count: Int { amendments.row((slot, count)) == payment }
}

spec fn is_listed(
  lines: [(Slot, Payment)],
  run: Date,
  payee: Str,
  slot: Slot,
  row: Payment?,
) -> Bool {
  payment = row else return true
  payment.run != run or payment.person != payee or lines.has((slot, payment))
}

fn amendments_on(amendments: Amendments, run: Date, payee: Str) -> List<(Slot, Payment)> {
  claim every (slot, line) in result {
    line.run == run and line.person == payee and is_among(amendments, slot, line)
  }

  claim every key: (Slot, Int) { is_listed(result, run, payee, key.0, amendments.row(key)) }

  rows = amendments.all_with_key(it => it.statement, (run, payee)).to_list()
  rows.map(((key, payment)) => (key.0, payment))
}

// Nobody is shown part of a statement.
fn State.check_finished(self, run: Date) {
  if not error.found(@runs.get(run)).is_finished() { fail payroll.still_running() }
}

// Returns one person's statement, and its lines.
pub fn State.statement(
  self,
  caller: SignedIn<Text>,
  run: Date,
  payee: Str,
) -> (Statement, List<(Slot, Payment)>) {
  spec may_see = caller.id == payee or @is_pay_office(caller.id)
  claim succeeds
    == (may_see
      and @people.row(caller.id)?.has_left == false
      and @is_issued(run)
      and @statements.row((run, payee)) is not none)

  // An outsider gets the same refusal whether or not there's such a statement.
  claim if not may_see { fails why and identical(why, access.refusal()) }

  claim if succeeds {
    @statements.row((run, payee)) == result.0
      and every (_, line) in result.1 { line.run == run and line.person == payee }
  }

  // Each line is a payment as it was saved.
  claim if succeeds {
    every (slot, line) in result.1 {
      @wages.row(slot) == line
        or is_among(@back_pay, slot, line)
        or is_among(@adjustments, slot, line)
    }
  }

  // No line is left out.
  claim if succeeds {
    every slot: Slot { is_listed(result.1, run, payee, slot, @wages.row(slot)) }
  }

  claim if succeeds {
    every key: (Slot, Int) {
      is_listed(result.1, run, payee, key.0, @back_pay.row(key))
        and is_listed(result.1, run, payee, key.0, @adjustments.row(key))
    }
  }

  access.permit_statement(self, caller, payee)
  @check_finished(run)
  statement = error.found(@statements.get((run, payee)))
  lines = amendments_on(@adjustments, run, payee)
    + @wages.all_with_key(it => it.statement, (run, payee)).to_list()
    + amendments_on(@back_pay, run, payee)
  (statement, lines)
}

// Returns the caller's own statements, by run.
pub fn State.own_statements(self, caller: SignedIn<Text>) -> List<(Date, Statement)> {
  claim if succeeds {
    every (run, statement) in result {
      @is_issued(run) and @statements.row((run, caller.id)) == statement
    }
  }

  // None is left out.
  claim if succeeds {
    every run: Date {
      if @is_issued(run) and @statements.row((run, caller.id)) is some(statement) {
        result.has((run, statement))
      }
    }
  }

  id = access.viewer(self, caller).id
  @runs.all().to_list().filter_map(((through, run)) => {
    if not run.is_finished() { return none }
    (through, try @statements.get((through, id)))
  })
}

// Returns a page of a run's statements, by person.
pub fn State.run_statements(
  self,
  caller: SignedIn<Text>,
  run: Date,
  cursor: Str,
) -> store.Page<(Text, Statement)> {
  claim if succeeds { @is_pay_office(caller.id) and @is_issued(run) }
  claim if not @is_pay_office(caller.id) { fails why and identical(why, access.refusal()) }

  access.permit(self, caller, :run_pay)
  @check_finished(run)
  @statements.all().under(run).page(cursor, 200, ((_, person), statement) => (person, statement))
}
