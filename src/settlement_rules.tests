// Like rules.tests, these break each rule on purpose.
import ./changes { broken_at, district, late_entry, march, rates_entry, slot, usual_rates }
import ./settlement

// Sue's March 1 and 2 have been paid as a long assignment, at 25 each.
fn paid() -> State {
  var state = district()
  payroll.pay_batch(edit state, march(2))
  state
}

fn remove_march_1(edit state: State, person: Str = "sue") {
  cover.release(edit state, slot(1))
  state.corrections.put("1", Correction { ..late_entry(1), kind: :removed, person })
}

test "a paid day's cover changes only as the trail says, and then waits to be settled" {
  (person, is_queued) = (each("sue", "sid"), each(true, false))
  rule = broken_at(paid(), 0h, state => {
    if is_queued { settlement.keep_share(edit state, slot(1), "sue") }
    remove_march_1(edit state, person)
  })

  expect match (person, is_queued) {
    ("sid", _) => rule.contains("in a pay run")
    (_, false) => rule.contains("settling")
    else => rule == ""
  }
}

// A run is about to settle the removal, and then pay Sue's March 4.
fn corrected() -> State {
  var state = paid()
  settlement.keep_share(edit state, slot(1), "sue")
  remove_march_1(edit state)
  _ = payroll.start(edit state, march(4), march(5).start_of_day())
  state
}

test "a run makes each adjustment that's due, in one line, and no other" {
  right: List<(Int, Text, Int)> = [(1, "sue", -25), (2, "sue", -5)]
  lines = each(
    right,
    [],
    [(1, "sue", -25)],
    [(1, "sue", -20), (2, "sue", -5)],
    [(1, "sue", -20), (1, "sue", -5), (2, "sue", -5)],
    right + [(2, "sue", 0)],
    right + [(1, "sid", 20)],
  )

  rule = broken_at(corrected(), 0h, state => {
    state.unsettled.remove(("tom", "sue", march(1)))
    for (day, person, cents) in lines {
      line = Line { date: march(day), period: 1, reason: :adjustment, cents }
      state.record_payment(march(4), "tom", person, line)
    }
  })

  expect if lines == right { rule == "" } else { rule.contains("adjustments bring") }
}

test "a run pays none of its own days before it has settled" {
  wage = Line { date: march(4), period: 1, reason: :substitute, cents: 20 }
  expect broken_at(corrected(), 0h, state => state.record_payment(march(4), "ted", "sue", wage))
    .contains("settling")
}

test "an adjustment is never changed, and is in its statement's total" {
  var before = corrected()
  payroll.pay_batch(edit before, march(4))
  expect broken_at(before, 0h, state => state.adjustments.remove((slot(1), 0)))
    .contains("never changed")
  expect broken_at(before, 0h, state => state.statements.put((march(4), "sue"), Statement {}))
    .contains("sums")
}

test "a run doesn't finish before it has settled" {
  var before = paid()
  for teacher in ["tom", "ted"] { before.lessons.remove(slot(4, teacher)) }
  settlement.keep_share(edit before, slot(1), "sue")
  _ = payroll.start(edit before, march(4), march(5).start_of_day())
  finished = Run { started_at: Moment.epoch(), next_batch: none }
  expect broken_at(before, 0h, state => state.runs.put(march(4), finished)).contains("settling")
}

// ## Backdated rates

const raised = Rates { ..usual_rates, substitute_cents: 21, long_assignment_cents: 28 }

fn raise_from(edit state: State, day: Int, rates: Rates = raised) {
  state.rates.put(march(day), rates)
  state.corrections.put("2", rates_entry(day))
  settlement.keep_repriced(edit state, march(day))
}

// Returns the rule that's broken if a raise from March 1 is spoiled.
fn broken_by_raising(spoil: fn(edit State)) -> Text {
  broken_at(paid(), 0h, state => {
    raise_from(edit state, 1)
    spoil(edit state)
  })
}

test "a paid day's rates change only as the trail says, and then wait to be settled" {
  expect broken_by_raising(_ => {}) == ""
  for entry in [rates_entry(2), late_entry(1)] {
    expect broken_by_raising(state => state.corrections.put("2", entry)).contains("in a pay run")
  }

  expect broken_by_raising(state => state.rates.remove(march(1))).contains("in a pay run")
  expect broken_by_raising(state => state.lessons.remove(slot(1))).contains("in a pay run")
  expect broken_at(district(), 0h, state => raise_from(edit state, 1)).contains("in a pay run")
  expect broken_by_raising(state => state.repriced.remove(march(2))).contains("settling")
  expect broken_by_raising(state => state.repriced.put(march(2), "tom")).contains("settling")
}

test "a paid day's threshold never changes" {
  rates = Rates { ..raised, long_assignment_days: 3 }
  expect broken_at(paid(), 0h, state => raise_from(edit state, each(1, 2), rates))
    .contains("threshold never")
  expect broken_at(paid(), 0h, state => raise_from(edit state, 3, rates)) == ""
}

// A run is about to pay the arrears for March 2.
fn repriced() -> State {
  var state = paid()
  raise_from(edit state, 2)
  _ = payroll.start(edit state, march(4), march(5).start_of_day())
  state
}

test "a run pays the arrears that are due, in one line, and none for another day" {
  right: List<(Int, Text, Int)> = [(2, "sue", 3)]
  lines = each(
    right,
    [],
    [(2, "sue", 1)],
    [(2, "sue", 28)],
    [(2, "sid", 3)],
    [(2, "sue", 1), (2, "sue", 2)],
    right + right,
    right + [(1, "sue", 3)],
  )

  is_whole_day = each(true, false)
  rule = broken_at(repriced(), 0h, state => {
    if is_whole_day { state.repriced.remove(march(2)) } else { state.repriced.put(march(2), "tom") }
    for (day, person, cents) in lines {
      line = Line { date: march(day), period: 1, reason: :adjustment, cents }
      state.record_payment(march(4), "tom", person, line)
    }
  })

  expect if lines == right { rule == "" } else { rule.contains("adjustments bring") }
}

test "arrears come after the cover is settled, and before the run's own days or its end" {
  var before = repriced()
  wage = Line { date: march(4), period: 1, reason: :substitute, cents: 21 }
  expect broken_at(before, 0h, state => state.record_payment(march(4), "ted", "sue", wage))
    .contains("settling")

  for teacher in ["tom", "ted"] { before.lessons.remove(slot(4, teacher)) }
  finished = Run { started_at: Moment.epoch(), next_batch: none }
  expect broken_at(before, 0h, state => state.runs.put(march(4), finished)).contains("settling")

  settlement.keep_share(edit before, slot(1), "sue")
  expect broken_at(before, 0h, state => {
    _ = settlement.pay_arrears(edit state, march(4), march(2), "")
  }).contains("adjustments bring")
}
