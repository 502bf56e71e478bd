// The rules about pay that every change has to pass. They look at what's saved, and share none of
// the arithmetic in pay.stet. They find assignments from the lessons, and not from the copy that
// assignments.stet keeps.
part of state

fn check_pay(before: State, after: State, edit tx: Tx) {
  State { rates: all_rates, runs, wages, back_pay, adjustments, statements, .. } = after

  wages_are_due = wages.all_changes(
    before.wages,
    (slot, _, new) => is_due_wage(after, slot, new else return true),
  )
  tx.guard_rule("a period is paid to whoever covered it, at a rate of its day", wages_are_due)

  back_pay_is_due = back_pay.all_changes(
    before.back_pay,
    ((slot, _), _, new) => is_due_back_pay(after, slot, new else return true),
  )
  tx.guard_rule("back pay brings a period to exactly its day's long rate", back_pay_is_due)

  tx.guard_rule("a run skips no covered lesson", skips_nothing(before, after))

  add_up = wages.totals_match(
    before.wages,
    payment => (payment.run, payment.person),
    payment => payment.cents,
    statements,
    before.statements,
    statement => statement.wages_cents,
  )
    and back_pay.totals_match(
      before.back_pay,
      payment => (payment.run, payment.person),
      payment => payment.cents,
      statements,
      before.statements,
      statement => statement.back_pay_cents,
    )
    and adjustments.totals_match(
      before.adjustments,
      payment => (payment.run, payment.person),
      payment => payment.cents,
      statements,
      before.statements,
      statement => statement.adjustment_cents,
    )
  tx.guard_rule("a statement's totals are the sums of its lines", add_up)

  stay_issued = runs.all_changes(
    before.runs,
    (_, was, new) => new is not none and was?.is_finished() != true,
  )
    and statements.all_changes(before.statements, ((run, _), _, _) => before.is_running(run))
    and wages.all_new_values(before.wages, payment => payment.run, run => before.is_running(run))
    and only_in_unfinished_runs(before, before.back_pay, back_pay)
    and only_in_unfinished_runs(before, before.adjustments, adjustments)
  tx.guard_rule("a finished run never changes", stay_issued)

  tx.guard_rule(
    "the long rate and the back pay come on the day that reaches the threshold",
    follows_threshold(before, after),
  )

  // A request can get this far if the machine's clock is set back into a day that has been paid.
  made = rules.new_corrections(before, after).filter(each => not before.is_being_paid(each.date))
  stay_as_paid = after.lessons.all_changes(before.lessons, (slot, was, new) => {
    not before.is_paid(slot.date) or made.any(each => each.explains(slot, was, new))
  })
    and after.absences.all_changes(before.absences, ((teacher, date), _, _) => {
      not before.is_paid(date)
        or made.any(
          each => each.kind is :late_absence and each.teacher == teacher and each.date == date
        )
    })
    and all_rates.all_changes(before.rates, (from, _, new) => {
      not before.is_paid(from)
        or (new is not none and made.any(each => each.kind is :rates and each.date == from))
    })
    and after.closures.all_changes(before.closures, (date, _, _) => not before.is_paid(date))
    and after.old_closures.all_changes(
      before.old_closures,
      (date, _, _) => not before.is_paid(date),
    )
    and after.days_so_far.all_changes(
      before.days_so_far,
      ((_, date), _, _) => not before.is_paid(date),
    )
    and after.timetables.all_changes(
      before.timetables,
      ((_, from), _, _) => not before.is_paid(from),
    )
  tx.guard_rule(
    "a paid day changes only by a correction on the trail",
    stay_as_paid,
    message: "That day is in a pay run.",
  )

  keep_thresholds = repriced_days(before, after).all(date => {
    was = rates.on(before, date) else return true
    rates.on(after, date)?.long_assignment_days == was.long_assignment_days
  })

  tx.guard_rule("a paid day's threshold never changes", keep_thresholds)
}

// Returns the paid days to which a change gives other rates.
fn repriced_days(before: State, after: State) -> List<Date> {
  first = rules.changed_keys(before.rates, after.rates).min() else return []
  last = before.runs.all().from(first).keys().last() else return []
  first.through(last).filter(date => rates.on(before, date) != rates.on(after, date))
}

// Whether this is the very change that the entry tells of.
fn Correction.explains(self, slot: Slot, was: Lesson?, new: Lesson?) -> Bool {
  lesson = new else return false
  @date == slot.date
    and @teacher == slot.teacher
    and @periods.has(slot.period)
    and @schools.has(lesson.school)
    and match @kind {
      :late_absence => was is none and lesson.cover is none
      :recorded => was == (Lesson { ..lesson, cover: none }) and lesson.cover?.person == @person
      :removed => was is some(earlier)
        and earlier.cover?.person == @person
        and lesson == (Lesson { ..earlier, cover: none })
      :rates => false
    }
}

fn is_due_wage(state: State, slot: Slot, wage: Payment) -> Bool {
  given = state.lessons.get(slot)?.cover else return false
  in_force = rates.on(state, slot.date) else return false
  given.person == wage.person and slot.date <= wage.run and match (given.kind, wage.reason) {
    (:colleague, :colleague) => wage.cents == in_force.colleague_cents
    (:substitute, :substitute) => wage.cents == in_force.substitute_cents
    (:substitute, :long_assignment) => wage.cents == in_force.long_assignment_cents
    else => false
  }
}

fn is_due_back_pay(state: State, slot: Slot, extra: Payment) -> Bool {
  in_force = rates.on(state, slot.date) else return false
  extra.reason is :back_pay
    and extra.cents == in_force.long_assignment_cents - in_force.substitute_cents
    and state.paid_for(slot, extra.person) == in_force.long_assignment_cents
}

// Whether each new wage of a substitute is at the rate for its place in their assignment, and the
// new back pay is just what those wages bring, on the same statements.
fn follows_threshold(before: State, after: State) -> Bool {
  var days = Set<(Date, Text, Payment)>()
  for slot in rules.changed_keys(before.wages, after.wages) {
    wage = after.wages.get(slot) else continue
    if wage.reason is not :colleague { days.add((slot.date, slot.teacher, wage)) }
  }

  var due = Set<(Slot, Date, Text)>()
  for (date, teacher, wage) in days {
    (earlier, was_long) = short_days_before(after, teacher, wage.person, date)
    dates = earlier.reversed().map(slots => slots[0].date) + [date]
    is_long = was_long or reaches_threshold(after, dates)
    if is_long != (wage.reason is :long_assignment) { return false }
    if is_long {
      due.extend(earlier.flat_map(slots => slots.map(slot => (slot, wage.run, wage.person))))
    }
  }

  paid = after.back_pay.get_all(rules.changed_keys(before.back_pay, after.back_pay))
  due.size == paid.size
    and due == Set.of(paid.map(((key, extra)) => (key.0, extra.run, extra.person)))
}

fn reaches_threshold(state: State, dates: [Date]) -> Bool {
  for at, date in dates {
    if rates.on(state, date) is some(in_force) and at + 1 >= in_force.long_assignment_days {
      return true
    }
  }

  false
}

// Returns the substitute's lessons on each earlier day of the assignment that `date` is in, latest
// first. It stops at a day that was paid as long, and says whether it did. Days only follow that
// one at the ordinary rate if an earlier release broke the assignment at a closure.
fn short_days_before(
  state: State,
  teacher: Str,
  substitute: Str,
  date: Date,
) -> (List<List<Slot>>, Bool) {
  var days = List<List<Slot>>(), day = date
  loop {
    day = assignments.previous_day_for(state, teacher, substitute, day) else return (days, false)
    slots = cover.held_by(state, substitute, day).filter_map(((slot, lesson)) => {
      if slot.teacher == teacher and lesson.cover?.kind == :substitute { slot } else { none }
    })

    if slots.is_empty() { return (days, false) }
    if state.was_paid_as_long(teacher, substitute, day) { return (days, true) }
    days.push(slots)
  }
}

fn skips_nothing(before: State, after: State) -> Bool {
  if after.paid_to is some(last) {
    for row in after.lessons.all().after(before.paid_to).through(last) {
      if row.value().cover is not none and not after.wages.has(row.key()) { return false }
    }
  }

  after.runs.all_changes(before.runs, (through, _, run) => {
    run?.is_finished() != true or payroll.next_slot(after, through) is none
  })
}

fn only_in_unfinished_runs(before: State, were: Amendments, payments: Amendments) -> Bool {
  payments.all_new_values(were, payment => payment.run, run => before.is_running(run))
}

fn State.is_running(self, run: Date) -> Bool { @runs.get(run)?.is_finished() == false }
