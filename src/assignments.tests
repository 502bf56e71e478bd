import ./pay_model { Day, NewRates, Taker, Threshold, mostly_sue, rates_on, weekday }
import ./pay_weeks { Fix, Raise, Weeks, saved_rates }

// Returns the paid days of the substitute's assignment, if it can still go on.
fn ongoing(weeks: Weeks, substitute: Taker) -> List<WorkDay> {
  var days = List<WorkDay>()
  for at, day in weeks.days[..weeks.paid] {
    periods = [Period(1), 2].filter(period => day.takers().get(period - 1) == substitute)
    if not periods.is_empty() {
      rates = saved_rates(rates_on(weeks.first, weeks.days, at))
      days.push(WorkDay { date: weekday(at), periods, rates })
    } else if not day.kind.is_closed() {
      days.clear()
    }
  }

  days
}

test "whatever is corrected, the saved copy has the paid days of an assignment that can go on" (
  first: NewRates,
  drawn: [Day; 15],
  fixes: [Fix; 12],
  raises: [Raise; 8],
  batch: Threshold,
) {
  var weeks = Weeks(first, mostly_sue(drawn))
  weeks.play(fixes, raises, batch: batch, check: (_, after) => {
    for substitute in [Taker.sue, :sid] {
      days = ongoing(after, substitute)
      saved = after.state.assignments.get(("tom", substitute.name))
      expect if days.is_empty() { saved?.is_empty() != true } else { saved == days }
    }
  })
}
