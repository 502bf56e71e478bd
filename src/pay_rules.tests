// Like rules.tests, these break each rule on purpose.
import ./changes { broken_at, broken_by, district, late_entry, march, slot, usual_rates }

// Pays March 2, which brings back pay for March 1, and then spoils the result.
fn broken_by_paying(spoil: fn(edit State)) -> Text {
  broken_by(state => {
    payroll.pay_batch(edit state, march(2))
    spoil(edit state)
  })
}

test "a run can only pay what's due, and all of it" {
  expect broken_by_paying(_ => {}) == ""
  wage = Payment { run: march(2), person: "sue", reason: :long_assignment, cents: 25 }
  for wrong in [
    Payment { ..wage, cents: 26 },
    Payment { ..wage, person: "sid" },
    Payment { ..wage, reason: :colleague, cents: 30 },
  ] {
    expect broken_by_paying(state => state.wages.put(slot(2), wrong)).contains("whoever covered")
  }

  extra = Payment { ..wage, reason: :back_pay, cents: 5 }
  expect broken_by_paying(state => state.back_pay.put((slot(1), 0), Payment { ..extra, cents: 6 }))
    .contains("long rate")
  expect broken_by_paying(state => state.back_pay.put((slot(2), 0), extra)).contains("long rate")
  expect broken_by_paying(state => state.wages.remove(slot(2))).contains("skips")
  expect broken_by_paying(state => state.statements.put((march(2), "sue"), Statement {}))
    .contains("sums")
  finished = Run { started_at: Moment.epoch(), next_batch: none }
  expect broken_by(state => state.runs.put(march(2), finished)).contains("skips")
}

// Saves a payment to Sue in the run through March 2, and adds it to her statement.
fn pay_sue(edit state: State, day: Int, reason: Reason, cents: SignedCents) {
  payment = Payment { run: march(2), person: "sue", reason, cents }
  var statement = state.statements.get((march(2), "sue")) else Statement {}
  if reason is :back_pay {
    state.back_pay.put((slot(day), 0), payment)
    statement.back_pay_cents += cents
  } else {
    state.wages.put(slot(day), payment)
    statement.wages_cents += cents
  }

  state.statements.put((march(2), "sue"), statement)
}

test "the long rate and the back pay are never early, late or missing" {
  var before = district()
  (is_second_day, threshold) = (each(true, false), each(2, 3))
  before.rates.put(march(2), Rates { ..usual_rates, long_assignment_days: threshold })
  if not is_second_day {
    _ = before.lessons.update(slot(1), lesson => { lesson.cover = none })
  }

  (pays_long, pays_back) = (each(true, false), each(true, false))
  broken = broken_at(before, 0h, state => {
    if pays_long {
      pay_sue(edit state, 2, :long_assignment, 25)
    } else {
      pay_sue(edit state, 2, :substitute, 20)
    }

    if pays_back { pay_sue(edit state, 1, :back_pay, 5) }
  })

  is_due = is_second_day and threshold == 2
  expect if pays_long == is_due and pays_back == is_due {
    broken == ""
  } else {
    broken.contains("threshold")
  }
}

test "an assignment that is long stays long" {
  var before = district()
  before.rates.put(march(2), Rates { ..usual_rates, long_assignment_days: 9 })
  _ = before.wages.update(slot(1), wage => { wage.reason = :long_assignment })
  expect broken_at(before, 0h, state => pay_sue(edit state, 2, :long_assignment, 25)) == ""
  expect broken_at(before, 0h, state => pay_sue(edit state, 2, :substitute, 20))
    .contains("threshold")
}

test "what has been paid never changes" {
  expect broken_by(state => state.wages.remove(slot(1))).contains("never changed")
  expect broken_by(state => state.runs.remove(march(1))).contains("finished run")
  expect broken_by(state => state.lessons.remove(slot(2))).contains("in a pay run")
  expect broken_by(state => state.rates.put(march(2), usual_rates)).contains("in a pay run")
  expect broken_by(state => state.rates.put(march(3), usual_rates)) == ""
  expect broken_by(state => {
    state.back_pay.put((slot(1), 0), Payment {
      run: march(1),
      person: "sue",
      reason: :back_pay,
      cents: 5,
    })

    state.statements.put((march(1), "sue"), Statement { wages_cents: 20, back_pay_cents: 5 })
  }).contains("finished run")
}

test "nothing is paid for a period that nobody covered, and no back pay before its wage" {
  expect broken_by(state => pay_sue(edit state, 3, :substitute, 20)).contains("whoever covered")
  expect broken_by(state => pay_sue(edit state, 2, :back_pay, 5)).contains("long rate")
}

test "a finished run gains no statement, and a paid day keeps what decided its assignments" {
  expect broken_by(state => state.statements.put((march(1), "sid"), Statement {}))
    .contains("finished run")
  so_far = DaySoFar { until: Time { minute: 0 }, classes: [] }
  timetable = Timetable { school: "north", classes: [] }
  for rule in [
    broken_by(state => state.closures.put(march(2), Closure { whole_district: true })),
    broken_by(state => state.old_closures.put(march(2), Closure {})),
    broken_by(state => state.timetables.put(("tom", march(2)), timetable)),
    broken_by(state => state.days_so_far.put(("tom", march(2)), so_far)),
  ] {
    expect rule.contains("in a pay run")
  }
}

test "a correction stays on the trail as it was made" {
  var before = district()
  before.corrections.put("1", late_entry(1))
  for rule in [
    broken_at(before, 0h, state => state.corrections.remove("1")),
    broken_at(before, 0h, state => state.corrections.put("1", Correction {
      ..late_entry(1),
      by: "sue",
    })),
  ] {
    expect rule.contains("correction is never changed")
  }
}

test "a paid day gains an absence only with its entry on the trail, and not during a run" {
  var before = district()
  class = Class { weekday: 1, period: 1, name: "A", room: "2" }
  before.timetables.put(("tia", march(1)), Timetable { school: "north", classes: [class] })
  is_finished = each(true, false)
  if is_finished { payroll.pay_batch(edit before, march(2)) }

  (teacher, adds_lesson) = (each("tia", "tom"), each(true, false))
  rule = broken_at(before, 0h, state => {
    state.corrections.put("1", Correction { ..late_entry(1), teacher })
    if adds_lesson {
      state.lessons.put(slot(1, "tia"), Lesson { ..changes.sues("north", 480), cover: none })
    } else {
      state.absences.put(("tia", march(1)), Absence { part: :whole })
    }
  })

  expect if is_finished and teacher == "tia" { rule == "" } else { rule.contains("in a pay run") }
}
