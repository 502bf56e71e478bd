fn rates(short: Cents, long: Cents, days: Threshold) -> Rates {
  Rates {
    substitute_cents: short,
    long_assignment_cents: long,
    colleague_cents: 1,
    long_assignment_days: days,
  }
}

fn work(day: Int, periods: [Period], rates: Rates) -> WorkDay {
  WorkDay { date: Date.of(2027, 3, day) else panic("that's a date"), periods, rates }
}

fn due(days: [WorkDay]) -> Text {
  for_assignment(days)
    .map(line => "{line.date.day}/{line.period} {line.reason.name} {line.cents}")
    .join(", ")
}

test "the day that reaches the threshold tops up each earlier period, at its own day's rates" {
  (before, raised) = (rates(2000, 2500, 3), rates(2100, 3000, 3))
  days = [work(1, [1, 2], before), work(2, [4], raised), work(3, [1], raised), work(4, [1], raised)]
  expect due(days[..1]) == "1/1 substitute 2000, 1/2 substitute 2000"
  expect due(days[..2]) == "2/4 substitute 2100"
  expect due(days[..3])
    == "1/1 back_pay 500, 1/2 back_pay 500, 2/4 back_pay 900, 3/1 long_assignment 3000"
  expect due(days) == "4/1 long_assignment 3000"
}

test "a lower threshold applies at once, and a higher one doesn't undo a long assignment" {
  days = [
    work(1, [1], rates(10, 15, 9)),
    work(2, [1], rates(10, 15, 1)),
    work(3, [1], rates(10, 15, 9)),
  ]
  expect due(days[..2]) == "1/1 back_pay 5, 2/1 long_assignment 15"
  expect due(days) == "3/1 long_assignment 15"
}

expect due([work(1, [1], rates(10, 15, 1))]) == "1/1 long_assignment 15"
