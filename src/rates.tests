import json
import server/scenarios
import ./scenes {
  PayRates, Week, at, friday, hire, hire_principal, monday, open_district, plan_week, raise,
  set_rates, trail, tuesday, wednesday, with_server,
}

with scenarios

test "only the pay office sets rates, and a long assignment never pays less" {
  with_server(() => {
    office = open_district()
    clerk = hire(office, "clerk", `"role":"payroll"`)
    expect set_rates(office, "2027-01-01", PayRates { short: 2000, long: 2500 }) == "not_allowed"
    expect set_rates(clerk, "2027-01-01", PayRates { short: 2000, long: 1999 }) == "bad_request"
    expect set_rates(clerk, "2027-01-01", PayRates { short: -1, long: 2500 }) == "bad_request"
    expect set_rates(clerk, "2027-01-01", PayRates { short: 2000, long: 2500 }) == "ok"
    expect office.api.get("/rates").int_at("history.0.rates.long_assignment_cents") == 2500
  })
}

test "rates that have a note are on the trail once, and principals don't see them" {
  with_server(() => {
    Week { office, clerk, .. } = plan_week()
    sunday = "2027-03-07"
    at("2027-03-13", "09:00")
    expect scenes.run_pay(clerk, friday) == ""
    for _ in 0..2 {
      expect set_rates(clerk, sunday, raise, note: "Pay deal") == "ok"
    }

    expect office.api.get("/rates").int_at("history.size") == 2
    expect trail(office, sunday) == "rates 7" and trail(clerk, sunday) == "rates 7"
    expect trail(hire_principal(office), sunday) == "" and trail(office, monday, friday) == ""

    reply = clerk.api.get("/corrections?from=2027-03-01&through={friday}")
    made_at = reply.text_at("corrections.0.at")
    expect made_at.starts_with("2027-03-13T14:00")
    expect reply.json_at("corrections.0")
      == json.object()
        .put("kind", "rates")
        .put("date", sunday)
        .object("by", json.object().put("id", clerk.id).put("name", "clerk"))
        .put("at", made_at)
        .put("note", "Pay deal")
        .finish()
  })
}

test "each new set that has a note is on the trail, and one without a note isn't" {
  with_server(() => {
    Week { clerk, .. } = plan_week()
    at(wednesday, "09:00")
    expect set_rates(clerk, wednesday, PayRates { short: 2050, long: 2600 }) == "ok"
    expect set_rates(clerk, tuesday, raise, note: "Pay deal") == "ok"
      and set_rates(clerk, monday, raise, note: "Pay deal") == "ok"
    expect set_rates(clerk, tuesday, PayRates { ..raise, threshold: 5 }, note: "Pay deal") == "ok"
    expect trail(clerk, monday, friday) == "rates 9, rates 8, rates 9"
    expect clerk.api.get("/rates").int_at("history.size") == 4
  })
}

test "rates that have a note have the limits of any correction, and of any rates" {
  with_server(() => {
    Week { office, clerk, .. } = plan_week()
    at(tuesday, "23:59")
    expect set_rates(office, monday, raise, note: "Pay deal") == "not_allowed"
    for (from, end) in [
      ("2026-03-07", "bad_request"),
      ("2026-03-08", "ok"),
      (tuesday, "ok"),
      (wednesday, "bad_request"),
    ] {
      expect set_rates(clerk, from, raise, note: "Pay deal") == end
    }

    for (size, end) in [(0, "bad_request"), (1, "ok"), (200, "ok"), (201, "bad_request")] {
      expect set_rates(clerk, monday, raise, note: "é".repeat(size)) == end
    }

    expect set_rates(clerk, monday, PayRates { ..raise, long: 2099 }, note: "Pay deal")
      == "bad_request"
    expect set_rates(clerk, monday, PayRates { ..raise, threshold: 0 }, note: "Pay deal")
      == "bad_request"
  })
}

test "a misspelled note is refused, and the reply has just the rates" {
  with_server(() => {
    Week { clerk, .. } = plan_week()
    amounts = `{"substitute_cents":1,"long_assignment_cents":2,"colleague_cents":3,`
      + `"long_assignment_days":4`
    expect clerk.api.put("/rates/2027-03-01", amounts + `,"notes":"Deal"}`).status() == 400
    expect clerk.api.put("/rates/2027-03-01", amounts + `,"note":"Deal"}`).body
      == `{"from":"2027-03-01","rates":` + amounts + "}}"
  })
}
