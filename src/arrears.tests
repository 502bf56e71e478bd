// Compares the pay with the model when the rates of paid days are corrected.
import ./pay_model { Day, NewRates, Threshold, plain, sues_day, weekday }
import ./pay_weeks {
  Fix, PartTimer, Raise, Weeks, add_part_timer, expect_adjusted, expect_paid, paid_for,
}
import ./state { Slot }

test "however often rates are backdated too, each run adjusts pay to what the model says" (
  first: NewRates,
  drawn: [Day; 15],
  fixes: [Fix; 12],
  raises: [Raise; 8],
  batch: Threshold,
) {
  expect_adjusted(first, drawn, fixes, raises, batch)
}

test "arrears reach every teacher's cover, wherever a batch ends" (
  first: NewRates,
  drawn: [Day; 15],
  ted: PartTimer,
  tia: PartTimer,
  raise: Raise,
  batch: Threshold,
) {
  var weeks = Weeks(first, drawn)
  teds = add_part_timer(edit weeks.state, "ted", ted, drawn)
  tias = add_part_timer(edit weeks.state, "tia", tia, drawn)
  weeks.run_through(raise.after)
  weeks.backdate(raise.from(), raise.rates)
  weeks.run_through(15, batch)

  var teachers: List<(Text, List<Day>)> = [("tom", weeks.days), ("ted", teds), ("tia", tias)]
  for edit teacher in teachers {
    teacher.1[raise.from()].new_rates = weeks.days[raise.from()].new_rates
  }

  expect_paid(weeks.state, first, teachers, 14)
}

// Monday has back pay on Tuesday. If Sue then loses Tuesday, it's settled as short, and has back
// pay again if she has Wednesday. None of that moves a cent.
test "a raise knows which days are long, though the two rates were equal" {
  (loses_tuesday, has_wednesday) = (each(true, false), each(true, false))
  wednesday = if has_wednesday { sues_day } else { plain(:teacher_in) }
  flat = NewRates { short: 20, extra: 0, colleague: 0, threshold: 2 }
  var weeks = Weeks(flat, [sues_day, plain(:closed_early(some(:sue))), wednesday])
  weeks.run_through(1)
  if loses_tuesday { weeks.hand_over(1, false, :nobody) }
  weeks.run_through(2)

  weeks.backdate(0, NewRates { ..flat, short: 21, extra: 7 })
  weeks.run_through(3)
  expect paid_for(weeks.state, Slot { date: weekday(0), teacher: "tom", period: 1 })
    == if loses_tuesday and not has_wednesday { 21 } else { 28 }
}
