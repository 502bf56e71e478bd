// These tests break each rule on purpose. The routes never do, so nothing else would notice if a
// rule were weakened or removed.
import time { Date }
import ./pay { Cents, Rates, Reason }
import ./payroll
import ./state {
  Absence, Bell, Class, Closure, Cover, District, Lesson, Payment, Person, Run, School, Slot,
  Statement, Timetable,
}
import ./wall { MinuteOfDay, Time }

fn march(day: Int) -> Date { Date.of(2027, 3, day) else panic("that's a date") }

fn hour_from(minute: MinuteOfDay) -> Bell {
  Bell { starts: Time { minute }, ends: Time { minute: minute + 60 } }
}

fn sues(school: Str, minute: MinuteOfDay) -> Lesson {
  cover = Cover { person: "sue", kind: :substitute }
  Lesson { school, bell: hour_from(minute), class: "Math", room: "1", needs: "math", cover }
}

fn slot(day: Int, teacher: Str = "tom") -> Slot { Slot { date: march(day), teacher, period: 1 } }

const rates = Rates {
  substitute_cents: 20,
  long_assignment_cents: 25,
  colleague_cents: 30,
  long_assignment_days: 2,
}

// It's March 3. Sue's March 1 has been paid, a run is about to pay her March 2, and she will be at
// both schools on March 4.
fn district() -> State {
  var state = State { district: District { time_zone: "UTC" } }
  for id in ["north", "south"] {
    state.schools.put(id, School { name: "A", periods: [hour_from(480)] })
  }

  state.travel.put(("north", "south"), 30)
  state.people.put("sue", Person { name: "Sue", role: :substitute, credentials: ["math"] })
  state.timetables.put(("tom", march(1)), Timetable { school: "north", classes: [] })
  state.rates.put(march(1), rates)
  for day in [1, 2, 4] { state.lessons.put(slot(day), sues("north", 480)) }
  state.lessons.put(slot(4, "ted"), sues("south", 570))
  _ = payroll.start(edit state, march(1), march(3).start_of_day())
  payroll.pay_batch(edit state, march(1))
  _ = payroll.start(edit state, march(2), march(3).start_of_day())
  state
}

// Returns the name of the first rule that the edit breaks, or "".
fn broken_by(make_edit: fn(edit State)) -> Text { broken_at(district(), 0h, make_edit) }

fn broken_at(before: State, time_of_day: Duration, make_edit: fn(edit State)) -> Text {
  var after = copy before, tx = saved_state.fake_tx("", march(3).start_of_day() + time_of_day)
  make_edit(edit after)
  saved_state.run_rules(before, after, edit tx)
  if tx.broken_rule is some(rule) { "{rule.text()}" } else { "" }
}

test "nobody is given, or left with, a lesson that they can't cover" {
  expect broken_by(state => state.lessons.put(slot(4, "tia"), sues("south", 630))) == ""
  for lesson in [
    sues("south", 629),
    sues("north", 630),
    Lesson { ..sues("south", 700), needs: "art" },
  ] {
    expect broken_by(state => state.lessons.put(slot(4, "tia"), lesson)).contains("only given")
  }

  own_class = Timetable {
    school: "north",
    classes: [Class { weekday: 4, period: 1, name: "A", room: "2" }],
  }

  expect broken_by(state => state.timetables.put(("sue", march(4)), own_class))
    .contains("no longer")
  expect broken_by(state => state.travel.put(("north", "south"), 31)).contains("no longer")
  expect broken_by(state => state.absences.put(("sue", march(4)), Absence { part: :whole }))
    .contains("no longer")
  expect broken_by(state => state.people.put("sue", Person { name: "Sue", role: :substitute }))
    .contains("no longer")
}

test "nobody keeps a lesson that clashes with classes of their own that are back on" {
  var before = district()
  class = Class { weekday: 4, period: 1, name: "A", room: "2" }
  before.timetables.put(("sue", march(4)), Timetable { school: "north", classes: [class] })
  before.closures.put(
    march(4),
    each(Closure { whole_district: true }, Closure { schools: ["north"] }),
  )
  expect broken_at(before, 0h, state => state.closures.remove(march(4))).contains("no longer")
}

// The rule before this one refuses the same lessons, so this calls its check directly.
test "the second check on a lesson agrees with the first" {
  lesson = sues(each("north", "south", "east"), each(420, 421, 539, 540, 541, 569, 629, 630))
  (state, extra) = (district(), slot(4, "tia"))
  expect is_possible_day(state, extra, lesson) == cover.is_sound(state, extra, lesson)
  expect is_possible_day(state, slot(4), sues("north", 480))
}

test "a class that has begun isn't undone, and one that's over isn't added" {
  var before = State { district: District { time_zone: "UTC" } }
  before.schools.put("north", School { name: "A", periods: [hour_from(480)] })
  free = Timetable { school: "north", classes: [] }
  busy = Timetable { ..free, classes: [Class { weekday: 3, period: 1, name: "A", room: "2" }] }
  before.timetables.put(("tia", march(1)), busy)
  (closed, later) =
    (Closure { whole_district: true }, School { name: "A", periods: [hour_from(600)] })

  for (time_of_day, is_past) in [(7h + 59m, false), (8h, true)] {
    broken = [
      broken_at(before, time_of_day, state => state.timetables.put(("tia", march(3)), free)),
      broken_at(before, time_of_day + 1h, state => state.timetables.put(("ted", march(3)), busy)),
      broken_at(before, time_of_day, state => state.closures.put(march(3), closed)),
      broken_at(before, time_of_day, state => {
        calendar.keep_old_bells(edit state, "north", march(3))
        state.schools.put("north", later)
      }),
    ]

    for rule in broken {
      expect if is_past { rule.contains("past classes") } else { rule == "" }
    }
  }

  for rule in [
    broken_at(before, 0h, state => state.timetables.put(("tia", march(2)), free)),
    broken_at(before, 0h, state => state.closures.put(march(2), closed)),
    broken_at(before, 0h, state => state.schools.put("north", later)),
  ] {
    expect rule.contains("past classes")
  }
}

// Pays March 2, which brings back pay for March 1, and then spoils the result.
fn broken_by_paying(spoil: fn(edit State)) -> Text {
  broken_by(state => {
    payroll.pay_batch(edit state, march(2))
    spoil(edit state)
  })
}

test "a run can only pay what's due, and all of it" {
  expect broken_by_paying(_ => {}) == ""
  wage = Payment { run: march(2), person: "sue", reason: :long_assignment, cents: 25 }
  for wrong in [
    Payment { ..wage, cents: 26 },
    Payment { ..wage, person: "sid" },
    Payment { ..wage, reason: :colleague, cents: 30 },
  ] {
    expect broken_by_paying(state => state.wages.put(slot(2), wrong)).contains("whoever covered")
  }

  extra = Payment { ..wage, reason: :back_pay, cents: 5 }
  expect broken_by_paying(state => state.back_pay.put(slot(1), Payment { ..extra, cents: 6 }))
    .contains("long rate")
  expect broken_by_paying(state => state.back_pay.put(slot(2), extra)).contains("long rate")
  expect broken_by_paying(state => state.wages.remove(slot(2))).contains("skips")
  expect broken_by_paying(state => state.statements.put((march(2), "sue"), Statement {}))
    .contains("sums")
  finished = Run { started_at: Moment.epoch(), next_batch: none }
  expect broken_by(state => state.runs.put(march(2), finished)).contains("skips")
}

// Saves a payment to Sue in the run through March 2, and adds it to her statement.
fn pay_sue(edit state: State, day: Int, reason: Reason, cents: Cents) {
  payment = Payment { run: march(2), person: "sue", reason, cents }
  var statement = state.statements.get((march(2), "sue")) else Statement {}
  if reason is :back_pay {
    state.back_pay.put(slot(day), payment)
    statement.back_pay_cents += cents
  } else {
    state.wages.put(slot(day), payment)
    statement.wages_cents += cents
  }

  state.statements.put((march(2), "sue"), statement)
}

test "the long rate and the back pay are never early, late or missing" {
  var before = district()
  (is_second_day, threshold) = (each(true, false), each(2, 3))
  before.rates.put(march(2), Rates { ..rates, long_assignment_days: threshold })
  if not is_second_day {
    _ = before.lessons.update(slot(1), lesson => { lesson.cover = none })
  }

  (pays_long, pays_back) = (each(true, false), each(true, false))
  broken = broken_at(before, 0h, state => {
    if pays_long {
      pay_sue(edit state, 2, :long_assignment, 25)
    } else {
      pay_sue(edit state, 2, :substitute, 20)
    }

    if pays_back { pay_sue(edit state, 1, :back_pay, 5) }
  })

  is_due = is_second_day and threshold == 2
  expect if pays_long == is_due and pays_back == is_due {
    broken == ""
  } else {
    broken.contains("threshold")
  }
}

test "an assignment that is long stays long" {
  var before = district()
  before.rates.put(march(2), Rates { ..rates, long_assignment_days: 9 })
  _ = before.wages.update(slot(1), wage => { wage.reason = :long_assignment })
  expect broken_at(before, 0h, state => pay_sue(edit state, 2, :long_assignment, 25)) == ""
  expect broken_at(before, 0h, state => pay_sue(edit state, 2, :substitute, 20))
    .contains("threshold")
}

test "what has been paid never changes" {
  expect broken_by(state => state.wages.remove(slot(1))).contains("never changed")
  expect broken_by(state => state.runs.remove(march(1))).contains("finished run")
  expect broken_by(state => state.lessons.remove(slot(2))).contains("in a pay run")
  expect broken_by(state => state.rates.put(march(2), rates)).contains("in a pay run")
  expect broken_by(state => state.rates.put(march(3), rates)) == ""
  expect broken_by(state => {
    state.back_pay.put(slot(1), Payment {
      run: march(1),
      person: "sue",
      reason: :back_pay,
      cents: 5,
    })

    state.statements.put((march(1), "sue"), Statement { wages_cents: 20, back_pay_cents: 5 })
  }).contains("finished run")
}
