// Compares the pay with the model when the cover of paid days is corrected.
import ./pay_model { Day, NewRates, Threshold, plain, sues_day, weekday }
import ./pay_weeks { Fix, Weeks, expect_adjusted }
import ./settlement
import ./state { Cover, CoverKind, Slot, Statement }

test "however often paid days are corrected, each run adjusts them to what the model says" (
  first: NewRates,
  drawn: [Day; 15],
  fixes: [Fix; 24],
  batch: Threshold,
) {
  expect_adjusted(first, drawn, fixes, [], batch)
}

test "someone who is recorded again in another role is paid only the difference" {
  first = NewRates { short: 20, extra: 6, colleague: 35, threshold: 2 }
  var weeks = Weeks(first, [sues_day, sues_day])
  weeks.run_through(1)
  slot = Slot { date: weekday(0), teacher: "tom", period: 1 }
  for (run, kind, cents) in [(2, CoverKind.colleague, 9 - 6), (3, CoverKind.substitute, 6 - 9)] {
    settlement.keep_share(edit weeks.state, slot, "sue")
    _ = weeks.state.lessons.update(slot, lesson => { lesson.cover = Cover { person: "sue", kind } })
    weeks.run_through(run)
    expect weeks.sues_statement(run) == Statement { adjustment_cents: cents }
  }

  expect weeks.state.adjustments.size() == 4
}

// Sue's Monday had back pay, and was then settled as short, since she lost Wednesday. That day
// ended closed, so Monday has back pay again if she goes on to Thursday.
test "a period that's added to a day gets the rate that the day was last brought to" {
  goes_on = each(true, false)
  thursday = if goes_on { sues_day } else { plain(:teacher_in) }
  days = [sues_day, sues_day, plain(:closed_early(some(:sue))), thursday]
  var weeks = Weeks(NewRates { short: 20, extra: 6, colleague: 0, threshold: 3 }, days)
  weeks.run_through(2)
  weeks.hand_over(2, false, :nobody)
  weeks.run_through(3)
  weeks.hand_over(0, true, :sue)
  weeks.run_through(4)
  expect weeks.sues_statement(4) == Statement { adjustment_cents: if goes_on { 26 } else { 20 } }
}
