// What the tests of the rules share: a small district, and a way to try a change on it.
import time { Date }
import server/saved_state
import ./pay { Rates }
import ./payroll
import ./state { Bell, Correction, Cover, District, Lesson, Person, School, Slot, State, Timetable }
import ./wall { MinuteOfDay, Time }

pub fn march(day: Int) -> Date { Date.of(2027, 3, day) else panic("that's a date") }

pub fn hour_from(minute: MinuteOfDay) -> Bell {
  Bell { starts: Time { minute }, ends: Time { minute: minute + 60 } }
}

pub fn sues(school: Str, minute: MinuteOfDay) -> Lesson {
  cover = Cover { person: "sue", kind: :substitute }
  Lesson { school, bell: hour_from(minute), class: "Math", room: "1", needs: "math", cover }
}

pub fn slot(day: Int, teacher: Str = "tom") -> Slot {
  Slot { date: march(day), teacher, period: 1 }
}

// For Tom's first period.
pub fn late_entry(day: Int) -> Correction {
  Correction {
    kind: :late_absence,
    date: march(day),
    teacher: "tom",
    periods: [1],
    person: none,
    schools: ["north"],
    by: "pat",
    at: Moment.epoch(),
    note: "Called late",
  }
}

pub fn rates_entry(day: Int) -> Correction {
  Correction { ..late_entry(day), kind: :rates, teacher: none, periods: [], schools: [] }
}

pub const usual_rates = Rates {
  substitute_cents: 20,
  long_assignment_cents: 25,
  colleague_cents: 30,
  long_assignment_days: 2,
}

pub fn empty_district() -> State {
  var state = State()
  state.district = District { time_zone: "UTC" }
  state
}

// It's March 3. Sue's March 1 has been paid, a run is about to pay her March 2, and she will be at
// both schools on March 4.
pub fn district() -> State {
  var state = empty_district()
  for id in ["north", "south"] {
    state.schools.put(id, School { name: "A", periods: [hour_from(480)] })
  }

  state.travel.put(("north", "south"), 30)
  state.people.put("sue", Person { name: "Sue", role: :substitute, credentials: ["math"] })
  state.timetables.put(("tom", march(1)), Timetable { school: "north", classes: [] })
  state.rates.put(march(1), usual_rates)
  for day in [1, 2, 4] { state.lessons.put(slot(day), sues("north", 480)) }
  state.lessons.put(slot(4, "ted"), sues("south", 570))
  _ = payroll.start(edit state, march(1), march(3).start_of_day())
  payroll.pay_batch(edit state, march(1))
  _ = payroll.start(edit state, march(2), march(3).start_of_day())
  state
}

// Returns the name of the first rule that the edit breaks, or "".
pub fn broken_by(make_edit: fn(edit State)) -> Text { broken_at(district(), 0h, make_edit) }

pub fn broken_at(before: State, time_of_day: Duration, make_edit: fn(edit State)) -> Text {
  var after = copy before, tx = saved_state.fake_tx("", march(3).start_of_day() + time_of_day)
  make_edit(edit after)
  saved_state.run_rules(before, after, edit tx)
  if tx.broken_rule is some(rule) { "{rule.text()}" } else { "" }
}
