// Under the old rule, which an earlier release paid by, a closure during the day broke a
// substitute's assignment as if the school had stayed open. These tests pay some days that way, and
// go on under today's rule.
import ./pay_model {
  Day, DayIndex, NewRates, Taker, Threshold, earned, model, mostly_sue, plain, sues_day, weekday,
}
import ./pay_weeks { Fix, Raise, Weeks, paid_for, received }
import ./rates
import ./state { Slot, State, Statement }

// Pays the days through `last` without their early closures, and then puts those back.
fn paid_under_old_rule(first: NewRates, days: [Day], last: Int) -> Weeks {
  var weeks = Weeks(first, days)
  closures = copy weeks.state.closures
  for at, day in days[..last + 1] {
    if day.kind is :closed_early(_) { weeks.state.closures.remove(weekday(at)) }
  }

  weeks.run_through(last)
  weeks.state.closures = closures
  weeks
}

// Sue has one period on each day of the week but Wednesday, when the school closed early. Those
// through `last` were paid at 20, as two short assignments.
fn split_week(last: Int) -> Weeks {
  days = [sues_day, sues_day, plain(:closed_early(none)), sues_day, sues_day, plain(:teacher_in)]
  paid_under_old_rule(NewRates { short: 20, extra: 6, colleague: 0, threshold: 3 }, days, last)
}

// ## Going on

test "an assignment that a closure split before Friday was paid still reaches its threshold" {
  days = [sues_day, sues_day, plain(:closed_early(none)), sues_day, sues_day]
  var weeks =
    paid_under_old_rule(NewRates { short: 20, extra: 6, colleague: 0, threshold: 4 }, days, 3)
  weeks.run_through(4)
  expect weeks.sues_statement(3) == Statement { wages_cents: 60 }
  expect weeks.sues_statement(4) == Statement { wages_cents: 26, back_pay_cents: 18 }
}

// Whether a period that's paid already is part of an assignment that goes on after `last`, and
// hasn't been paid at the long rate since.
fn is_unsettled(before: State, days: [Day], at: Int, taker: Taker, last: Int) -> Bool {
  for later in at..days.size {
    index = days[later].takers().find(taker) else {
      if days[later].kind.is_closed() { continue }
      return false
    }

    if later > last { return true }
    wage = before.wages.get(Slot { date: weekday(later), teacher: "tom", period: index + 1 })
    if wage?.reason == :long_assignment { return false }
  }

  false
}

test "after days that were paid under the old rule, runs finish and split assignments catch up" (
  first: NewRates,
  drawn: [Day; 15],
  last: DayIndex,
  batch: Threshold,
) {
  // Sue has the days on which the teacher would be in, so that many assignments get long.
  days =
    drawn.map(day => if day.kind is :teacher_in { Day { ..day, kind: :sue_all_day } } else { day })
  var weeks = paid_under_old_rule(first, days, last)
  before = copy weeks.state
  weeks.play(batch: batch, check: (_, _) => {})

  for at, day in days {
    for index, taker in day.takers() {
      slot = Slot { date: weekday(at), teacher: "tom", period: index + 1 }
      is_settled = at <= last and not is_unsettled(before, days, at, taker, last)
      expect paid_for(weeks.state, slot)
        == if is_settled { paid_for(before, slot) } else { model(first, days, at, taker) }
    }
  }
}

// ## Corrections

test "an assignment that a closure split stays as paid, unless it gains or loses a day" {
  cases: List<(List<(Int, Bool, Taker)>, Int)> = [
    ([(0, false, :nobody), (0, false, :sue)], 0),
    ([(0, true, :sue)], 20),
    ([(0, false, :nobody), (0, true, :sue)], 0),
    ([(0, true, :sid)], 0),
    ([(5, false, :sue)], 26 + 4 * 6),
    ([(0, false, :nobody)], -20 + 3 * 6),
  ]

  (made, adjustment_cents) = each(cases)
  var weeks = split_week(5)
  for (at, is_second, taker) in made { weeks.hand_over(at, is_second, taker) }
  weeks.run_through(6)
  expect (weeks.sues_statement(6) else Statement {}) == Statement { adjustment_cents }
}

test "a period that's added to a split assignment gets its overdue back pay once" {
  var weeks = split_week(3)
  weeks.hand_over(each(0, 3), true, :sue)
  weeks.run_through(4)
  expect weeks.sues_statement(4)
    == Statement { wages_cents: 26, back_pay_cents: 4 * 6, adjustment_cents: 20 }
}

test "after corrections to days that were paid under the old rule, runs finish and overpay nobody" (
  first: NewRates,
  drawn: [Day; 15],
  old_last: DayIndex,
  fixes: [Fix; 12],
) {
  var weeks = paid_under_old_rule(first, mostly_sue(drawn), old_last)
  weeks.play(fixes, check: (_, after) => {
    (had, due) = (received(after.state), earned(first, after.days[..after.paid]))
    expect had.all((key, _) => due.has(key))
    for key, cents in due {
      got = had.get(key) else 0
      is_old = key.0.date <= weekday(old_last) and key.1 != "colleague"
      expect got == cents or (is_old and got == rates.on(after.state, key.0.date)?.substitute_cents)
    }
  })
}

// ## Backdated rates

test "backdated rates end up paying what they would have from the start, even under the old rule" (
  first: NewRates,
  drawn: [Day; 15],
  old_last: DayIndex,
  fixes: [Fix; 8],
  raises: [Raise; 8],
) {
  var days = mostly_sue(drawn)
  var late = paid_under_old_rule(first, days, old_last)
  late.play(fixes, raises, keeps_thresholds: true, check: (_, _) => {})
  for at, day in late.days { days[at].new_rates = day.new_rates }
  var on_time = paid_under_old_rule(first, days, old_last)
  on_time.play(fixes, check: (_, _) => {})
  expect received(late.state) == received(on_time.state)
}

test "a raise doesn't reopen an assignment that a closure split" {
  var weeks = split_week(5)
  weeks.backdate(0, NewRates { short: 21, extra: 7, colleague: 0, threshold: 3 })
  weeks.run_through(6)
  expect weeks.sues_statement(6) == Statement { adjustment_cents: 4 * 1 }
}
