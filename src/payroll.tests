// Compares the pay runs with the model, when nothing is corrected.
import ./changes
import ./pay_model { Day, NewRates, Threshold, plain, weekday }
import ./pay_weeks { PartTimer, Weeks, add_part_timer, expect_paid }
import ./state { Statement }

test "however the runs and batches fall, each period ends up paid what the model says" (
  first: NewRates,
  days: [Day; 15],
  batch: Threshold,
) {
  var weeks = Weeks(first, days)
  weeks.play(batch: batch, check: (_, after) => {
    expect_paid(after.state, first, [("tom", days)], after.paid - 1)
  })
}

test "teachers who have other weekdays, terms and closures each have their own assignments" (
  first: NewRates,
  days: [Day; 15],
  ted: PartTimer,
  tia: PartTimer,
  batch: Threshold,
) {
  var weeks = Weeks(first, days)
  teachers: List<(Text, List<Day>)> = [
    ("tom", days),
    ("ted", add_part_timer(edit weeks.state, "ted", ted, days)),
    ("tia", add_part_timer(edit weeks.state, "tia", tia, days)),
  ]

  weeks.play(batch: batch * 3, check: (_, after) => {
    expect_paid(after.state, first, teachers, after.paid - 1)
  })
}

test "a day on which the teacher taught a period that the school has since dropped breaks an assignment" {
  days = [plain(:sue_all_day), plain(:teacher_in), plain(:sue_all_day)]
  var state = Weeks(NewRates { short: 10, extra: 5, colleague: 0, threshold: 2 }, days).state
  _ = state.timetables.update(("tom", weekday(0)), timetable => { timetable.classes[1].period = 2 })
  _ = start(edit state, weekday(2), weekday(20).start_of_day())
  pay_batch(edit state, weekday(2))
  expect state.statements.get((weekday(2), "sue")) == Statement { wages_cents: 40 }
}

test "a run can't start until the last one has finished" {
  var state = changes.district()
  expect start(edit state, weekday(2), weekday(20).start_of_day()) fails error.Error {
    status: 409,
    ..,
  }

  pay_batch(edit state, weekday(1))
  expect start(edit state, weekday(2), weekday(20).start_of_day()) succeeds
}
