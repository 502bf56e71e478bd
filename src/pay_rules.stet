// The rules about pay that every change has to pass. They look at what's saved, and share none of
// the arithmetic in pay.stet.
import server/saved_state { Tx }
import ./payroll
import ./rates
import ./state { Payment, Payments, Slot, State }

pub fn check(before: State, after: State, edit tx: Tx) {
  State { lessons, rates: all_rates, runs, wages, back_pay, statements, .. } = after

  wages_are_due = wages.all_changes(
    before.wages,
    (slot, _, new) => is_due_wage(after, slot, new else return true),
  )
  tx.guard_rule("a period is paid to whoever covered it, at a rate of its day", wages_are_due)

  back_pay_is_due = back_pay.all_changes(
    before.back_pay,
    (slot, _, new) => is_due_back_pay(after, slot, new else return true),
  )
  tx.guard_rule("back pay brings a period to exactly its day's long rate", back_pay_is_due)

  tx.guard_rule("a run skips no covered lesson", skips_nothing(before, after))

  add_up = wages.totals_match(
    before.wages,
    payment => (payment.run, payment.person),
    payment => payment.cents,
    statements,
    before.statements,
    statement => statement.wages_cents,
  )
    and back_pay.totals_match(
      before.back_pay,
      payment => (payment.run, payment.person),
      payment => payment.cents,
      statements,
      before.statements,
      statement => statement.back_pay_cents,
    )
  tx.guard_rule("a statement's totals are the sums of its lines", add_up)

  stay_issued = runs.all_changes(
    before.runs,
    (_, was, new) => new is not none and was?.is_finished() != true,
  )
    and only_in_open_runs(before, before.wages, wages)
    and only_in_open_runs(before, before.back_pay, back_pay)
  tx.guard_rule("a finished run never changes", stay_issued)

  // A request can get this far if the machine's clock is set back into a day that has been paid.
  stay_closed = lessons.all_changes(before.lessons, (slot, _, _) => not before.is_closed(slot.date))
    and all_rates.all_changes(before.rates, (from, _, _) => not before.is_closed(from))
    and after.closures.all_changes(before.closures, (date, _, _) => not before.is_closed(date))
    and after.timetables.all_changes(
      before.timetables,
      ((_, from), _, _) => not before.is_closed(from),
    )
  tx.guard_rule("a paid day never changes", stay_closed, message: "That day is in a pay run.")
}

fn is_due_wage(state: State, slot: Slot, wage: Payment) -> Bool {
  cover = state.lessons.get(slot)?.cover else return false
  in_force = rates.on(state, slot.date) else return false
  cover.person == wage.person and slot.date <= wage.run and match (cover.kind, wage.reason) {
    (:colleague, :colleague) => wage.cents == in_force.colleague_cents
    (:substitute, :substitute) => wage.cents == in_force.substitute_cents
    (:substitute, :long_assignment) => wage.cents == in_force.long_assignment_cents
    else => false
  }
}

fn is_due_back_pay(state: State, slot: Slot, extra: Payment) -> Bool {
  wage = state.wages.get(slot) else return false
  wage.person == extra.person
    and wage.reason is :substitute
    and extra.reason is :back_pay
    and rates.on(state, slot.date)?.long_assignment_cents == wage.cents + extra.cents
}

fn skips_nothing(before: State, after: State) -> Bool {
  if after.paid_to is some(last) {
    for row in after.lessons.all().after(before.paid_to).through(last) {
      if row.value().cover is not none and not after.wages.has(row.key()) { return false }
    }
  }

  after.runs.all_changes(before.runs, (through, _, run) => {
    run?.is_finished() != true or payroll.next_slot(after, through) is none
  })
}

fn only_in_open_runs(before: State, were: Payments, payments: Payments) -> Bool {
  payments.all_new_values(
    were,
    payment => payment.run,
    run => before.runs.get(run)?.is_finished() == false,
  )
}
