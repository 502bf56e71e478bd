// Tests of the whole server: what survives a failure, and what any request can do.
import tasks
import time
import server/access_test { Customer }
import server/request_search
import server/scenarios { anonymous, as_user, kill, start }
import ./scenes {
  PayRates, accept, at, claim_job, decline, hire, hire_substitute, hire_teacher, log_in, march_1,
  open_district, out, paid, periods, raise, record, run_pay, set_rates, set_travel, statement,
  strike_off, take_back, with_server,
}

test "the first account comes from the settings, and outlasts a crash" with scenarios {
  with_server(() => {
    expect anonymous().get("/me").status() == 401
    office = log_in("office")
    kill()
    start([])
    expect office.api.get("/me").text_at("name") == "District office"
  })
}

test "whatever fails, an acknowledged claim is kept, and a day isn't split between claims"
    with scenarios {
  with_server(() => {
    office = open_district()
    tom = hire_teacher(office, "tom", "north", [1, 3])
    substitutes = ["sue", "sid"].map(name => hire_substitute(office, name))
    out(tom, march_1)
    body = "\{\"teachers\":[\"{tom.id}\"],\"from\":\"2027-03-01\"}"
    replies = simulate(() => tasks.map_index(2, i => substitutes[i].api.post("/claims", body)))

    held = substitutes.map(each => periods(each.api.get("/me/lessons?from=2027-03-01")))
    expect held.has("") and held.all(each => each is "" | "tom 1, tom 3")
    for i, reply in replies {
      if reply.end is :status(201) { expect held[i] != "" }
    }
  })
}

test "whatever fails, two clerks who start the same run pay each period once" with scenarios {
  with_server(() => {
    office = open_district()
    (tom, sue) = (hire_teacher(office, "tom", "north", [1]), hire_substitute(office, "sue"))
    clerk = hire(office, "clerk", `"role":"payroll"`)
    _ = set_rates(clerk, "2027-01-01", PayRates { short: 2000, long: 2500 })
    out(tom, march_1, through: "2027-03-03")
    _ = claim_job(sue, [tom], march_1, through: "2027-03-03")
    at("2027-03-04", "09:00")

    body = `{"through":"2027-03-03"}`
    replies = simulate(() => {
      sent = tasks.map_index(2, _ => clerk.api.post("/pay-runs", body))
      scenarios.wait(2s)
      sent
    })

    started = replies.count(reply => reply.end is :status(202))
    again = clerk.api.post("/pay-runs", body).status()
    expect (started, again) is (1, 409) | (0, 202) | (0, 409)
    expect paid(clerk, "2027-03-03") == "sue 7500"
    expect statement(clerk, "2027-03-03", sue)
      == "1/1 substitute 2000, 2/1 substitute 2000, "
        + "3/1 long_assignment 2500, 1/1 back_pay 500, 2/1 back_pay 500"
  })
}

test "whatever fails, an acknowledged correction is on the trail, and is settled once"
    with scenarios {
  with_server(() => {
    scenes.Week { office, clerk, tom, sue, sam, .. } = scenes.plan_week()
    out(tom, scenes.monday, scenes.friday)
    _ = claim_job(sue, [tom], scenes.monday, scenes.friday)
    at("2027-03-14", "09:00")
    _ = run_pay(clerk, scenes.friday)
    _ = strike_off(office, tom, 1, scenes.wednesday, note: "No show")
    _ = record(office, tom, 1, sam, scenes.wednesday, note: "Stood in")

    body = `{"through":"2027-03-13"}`
    removal = simulate(() => {
      sent = office.api.delete("/lessons/{scenes.wednesday}/{tom.id}/5/cover?note=No+show")
      _ = clerk.api.post("/pay-runs", body)
      scenarios.wait(2s)
      sent
    })

    _ = clerk.api.post("/pay-runs", body)
    totals = paid(clerk, "2027-03-13")

    // A request whose connection was lost may still arrive, after the run.
    at("2027-03-15", "09:00")
    later = run_pay(clerk, "2027-03-14")
    is_on_trail = scenes.trail(office, scenes.wednesday).contains("[5]")
    if removal.end is :status(200) { expect is_on_trail and later == "" }
    expect (is_on_trail, totals, later) is (false, "sam 2000, sue -2600", "")
      | (true, "sam 2000, sue -10000", "")
      | (true, "sam 2000, sue -2600", "sue -7400")
  })
}

test "whatever fails, an acknowledged raise is on the trail, and its arrears are paid once"
    with scenarios {
  with_server(() => {
    scenes.Week { clerk, tom, sue, .. } = scenes.plan_week()
    out(tom, scenes.monday, scenes.friday)
    _ = claim_job(sue, [tom], scenes.monday, scenes.friday)
    at("2027-03-14", "09:00")
    _ = run_pay(clerk, scenes.friday)

    body = `{"through":"2027-03-13"}`
    entered = simulate(() => {
      sent = clerk.api.put("/rates/{scenes.monday}", raise.body(note: "Pay deal"))
      _ = clerk.api.post("/pay-runs", body)
      scenarios.wait(2s)
      sent
    })

    _ = clerk.api.post("/pay-runs", body)
    totals = paid(clerk, "2027-03-13")

    // A request whose connection was lost may still arrive, after the run.
    at("2027-03-15", "09:00")
    later = run_pay(clerk, "2027-03-14")
    listed = (scenes.trail(clerk, scenes.monday), clerk.api.get("/rates").int_at("history.size"))
    if entered.end is :status(200) { expect totals == "sue 2000" }
    expect (listed, totals, later) is (("", 1), "", "")
      | (("rates 8", 2), "sue 2000", "")
      | (("rates 8", 2), "", "sue 2000")
  })
}

// Everyone works for one district, so this adds a set of people to it, and takes them through each
// route. The generated requests of the next two tests start from these.
fn set_up_people(name: Str) -> Customer {
  office = open_district()
  set_travel(office, 30)
  clerk = hire(office, "{name}-clerk", `"role":"payroll"`)
  principal = hire(office, "{name}-principal", `"role":"principal","school":"north"`)
  absent = hire_teacher(office, "{name}-absent", "north", [1, 2, 3])
  free = hire_teacher(office, "{name}-free", "north", [4])
  substitute = hire_substitute(office, "{name}-substitute")
  spare = hire(office, "{name}-spare", `"role":"substitute","credentials":["math","art"]`)
  roles = [`"payroll"}`, `"teacher"}`, `"principal","school":"south"}`]
  for details in roles[..] + [`"substitute","credentials":["math","art"]}`] {
    _ = office.api.put("/people/{spare.id}", `{"name":"Spare","role":` + details)
  }

  today = office.api.get("/district").text_at("date")
  tomorrow = "{time.Date.read(today)?.plus_days(1) else panic("that's a date")}"
  _ = set_rates(clerk, today, PayRates { short: 2000, long: 2500 })
  out(absent, today, tomorrow)
  at(today, "07:30")
  _ = accept(free, absent, 1, today)
  _ = claim_job(substitute, [absent], today, tomorrow)
  _ = decline(substitute, absent, tomorrow)
  _ = take_back(absent, absent, tomorrow, "afternoon")
  _ = strike_off(principal, absent, 2, today)
  _ = record(principal, absent, 2, free, today)
  at(tomorrow, "07:30")
  _ = run_pay(clerk, today)
  _ = statement(substitute, today, substitute)
  _ = scenes.late(principal, free, today, [4])
  _ = set_rates(clerk, today, PayRates { ..raise, threshold: 3 }, note: "Pay deal")

  Customer {
    people: [office.api, clerk.api, principal.api, absent.api, free.api, substitute.api],
    refused: [
      (spare.api, "PUT DELETE /* except /teachers/:id/absences"),
      (substitute.api, "/people/*"),
      (substitute.api, "/schools/:id/*"),
      (substitute.api, "/lessons/*"),
      (substitute.api, "/corrections"),
      (free.api, "/corrections"),
      (absent.api, "/teachers/:id/late-absences"),
      (free.api, "/people/*"),
      (free.api, "/schools/:id/*"),
      (free.api, "/jobs"),
      (free.api, "/claims"),
      (free.api, "/pay-runs/* except /pay-runs/:through/statements/:person"),
      (
        principal.api,
        "POST PUT DELETE /* except /logout /login /activate /teachers/:id/absences /teachers/:id/late-absences /lessons/:date/:teacher/:period/cover",
      ),
      (principal.api, "/pay-runs/*"),
      (clerk.api, "POST PUT DELETE /* except /logout /login /activate /rates/* /pay-runs"),
      (office.api, "/pay-runs/*"),
    ],
  }
}

test "each role is refused what isn't its job, and a stranger everything" with scenarios {
  set_time_limit(5m)
  access_test.run(with_server, set_up_people, [:shared("/*")])
}

test "no sequence of requests breaks a rule" (seed: request_search.Seed) with scenarios {
  request_search.run(with_server, seed, set_up_people)
}

test "an id that's too long to be a key is refused" with scenarios {
  with_server(() => {
    office = open_district()
    (tom, sue) = (hire_teacher(office, "tom", "north", [1]), hire_substitute(office, "sue"))
    nobody = scenes.User { id: "x".repeat(20_000), api: anonymous() }
    out(tom, march_1)
    expect claim_job(sue, [nobody], march_1) == "no_job" and decline(sue, nobody, march_1) == ""
    expect accept(tom, nobody, 1, march_1) == "long_address"
    expect record(office, tom, 1, nobody, march_1) == "bad_request"
  })
}
