import ./changes { district, march, slot }

test "a period can be adjusted and topped up again and again, for more than one person" {
  var state = district()
  for (person, reason, cents) in [
    ("sue", Reason.back_pay, 5),
    ("sue", Reason.adjustment, -5),
    ("sue", Reason.back_pay, 5),
    ("sue", Reason.adjustment, -25),
    ("sid", Reason.adjustment, 20),
  ] {
    state.record_payment(march(2), "tom", person, Line { date: march(1), period: 1, reason, cents })
  }

  expect state.paid_for(slot(1), "sue") == 0 and state.paid_for(slot(1), "sid") == 20
  expect state.statements.get((march(1), "sue")) == Statement { wages_cents: 20 }
  expect state.statements.get((march(2), "sue"))
    == Statement { back_pay_cents: 10, adjustment_cents: -30 }
}
