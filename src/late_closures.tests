// Plays a generated week twice. Some closures are set or undone in their day's last minute the
// first time, and after the week the second. Nothing that anyone then sees or is paid may differ.
import server/scenarios
import ./scenes {
  PayRates, Week, at, claim_job, friday, hire_teacher, late, monday, out, plan_week, record,
  run_pay, set_closure, set_rates, strike_off, thursday, timetable, tuesday, undo_closure,
  wednesday, with_server,
}

with scenarios

const dates: List<Text> = [monday, tuesday, wednesday, thursday, friday]

type Scope = district | north | south
data Change { scope: Scope, is_closed: Bool }

// Who has Tom's day. With `no_show`, Sue's cover is removed after school.
type Kind = sue | no_show | sam | tom

data Day { kind: Kind, at_dawn: Change?, at_noon: Change?, at_midnight: [Change; 2] }

fn Week.make(self, change: Change, date: Str) {
  school = if change.scope is :district { none } else { some(change.scope.name) }
  reply = if change.is_closed {
    set_closure(@office, date, school: school)
  } else {
    undo_closure(@office, date, school: school)
  }

  expect reply.status() == 200
}

fn Week.play_day(self, day: Day, date: Str, is_late: Bool) {
  at(date, "06:30")
  if day.at_dawn is some(change) { @make(change, date) }
  if day.kind is not :tom {
    out(@tom, date)
    _ = claim_job(if day.kind is :sam { @sam } else { @sue }, [@tom], date)
  }

  at(date, "12:00")
  if day.at_noon is some(change) { @make(change, date) }
  at(date, "23:59")
  if day.kind is :no_show {
    for period in [1, 5] { _ = strike_off(@office, @tom, period, date) }
  }

  if not is_late {
    for change in day.at_midnight { @make(change, date) }
  }
}

// Returns what's seen and paid afterward. Late absences and stand-ins show each day's classes.
fn play(days: [Day], is_late: Bool) -> List<Text> {
  var seen = List<Text>()
  with_server(() => {
    week = plan_week()
    Week { office, clerk, tom, tia, sue, .. } = week
    ted = hire_teacher(office, "ted", "north", [1])
    expect set_rates(clerk, monday, PayRates { short: 2000, long: 2600, threshold: 2 }) == "ok"
    for index, day in days { week.play_day(day, dates[index], is_late) }

    at("2027-03-13", "09:00")
    expect office.api.post("/teachers/{tom.id}/timetables", timetable("south", [])).status() == 200
    if is_late {
      for index, day in days {
        for change in day.at_midnight { week.make(change, dates[index]) }
      }
    }

    seen.push(office.api.get("/closures?from={monday}&through={friday}").body)
    for date in dates {
      seen.push(scenes.periods(office.api.get("/schools/north/lessons?date={date}")))
      seen.push(late(office, tia, date))
      for period in [1, 5] { seen.push(record(office, tom, period, ted, date)) }
    }

    seen.push(run_pay(clerk, friday))
    seen.push(scenes.statement(clerk, friday, sue))
  })

  seen
}

test "a closure that's entered late does what it would have in its day's last minute" (
  days: [Day; 5],
) {
  expect play(days, is_late: true) == play(days, is_late: false)
}
