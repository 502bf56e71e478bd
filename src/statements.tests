import server/scenarios { Reply }
import server/two_worlds
import ./scenes {
  PayRates, User, accept, at, claim_job, hire, hire_substitute, hire_teacher, march_1,
  open_district, out, record, run_pay, set_closure, set_rates, statement, strike_off, take_back,
  timetable, undo_closure, untried, with_server,
}

with scenarios

fn hire_clerk(office: User) -> User {
  clerk = hire(office, "clerk", `"role":"payroll"`)
  expect set_rates(clerk, "2027-01-01", PayRates { short: 2000, long: 2500 }) == "ok"
  clerk
}

test "each covered period is paid once, to whoever covered it" {
  with_server(() => {
    office = open_district()
    (tom, tia) =
      (hire_teacher(office, "tom", "north", [1, 2, 3]), hire_teacher(office, "tia", "north", []))
    (sue, clerk) = (hire_substitute(office, "sue"), hire_clerk(office))
    out(tom, march_1)
    at(march_1, "07:30")
    _ = accept(tia, tom, 1, march_1)
    _ = claim_job(sue, [tom], march_1)
    _ = strike_off(office, tom, 3, march_1)
    expect run_pay(clerk, march_1) == "bad_request"

    at("2027-03-03", "00:00")
    expect run_pay(clerk, march_1) == "sue 2000, tia 3000"
    expect statement(clerk, march_1, tia) == "1/1 colleague 3000"
    expect statement(clerk, march_1, sue) == "1/2 substitute 2000"
    expect run_pay(clerk, march_1) == "day_paid"
    expect run_pay(clerk, "2027-03-02") == ""
  })
}

test "the third day in a row brings back pay for days on an earlier statement" {
  with_server(() => {
    office = open_district()
    (tom, sue, clerk) = (
      hire_teacher(office, "tom", "north", [1, 2]),
      hire_substitute(office, "sue"),
      hire_clerk(office),
    )
    _ = set_rates(clerk, "2027-03-05", PayRates { short: 2100, long: 2800 })
    _ = set_closure(office, "2027-03-08")
    out(tom, "2027-03-04", "2027-03-09")
    _ = claim_job(sue, [tom], "2027-03-04", "2027-03-09")

    at("2027-03-10", "09:00")
    expect run_pay(clerk, "2027-03-05") == "sue 8200"
    issued = statement(sue, "2027-03-05", sue)
    expect run_pay(clerk, "2027-03-09") == "sue 8000"
    expect statement(sue, "2027-03-09", sue)
      == "9/1 long_assignment 2800, 9/2 long_assignment 2800, "
        + "4/1 back_pay 500, 4/2 back_pay 500, 5/1 back_pay 700, 5/2 back_pay 700"
    expect statement(sue, "2027-03-05", sue) == issued
    expect sue.api.get("/me/statements").int_at("statements.1.back_pay_cents") == 2400
    expect sue.api.get("/me/statements").int_at("statements.1.adjustment_cents") == 0
  })
}

test "an assignment starts again after a day that its substitute didn't have" {
  with_server(() => {
    office = open_district()
    (tom, sue, clerk) = (
      hire_teacher(office, "tom", "north", [1]),
      hire_substitute(office, "sue"),
      hire_clerk(office),
    )
    out(tom, march_1, through: "2027-03-05")
    _ = claim_job(sue, [tom], march_1, through: "2027-03-05")
    if each(true, false) {
      _ = strike_off(office, tom, 1, "2027-03-03")
    } else {
      _ = take_back(tom, tom, "2027-03-03")
    }

    at("2027-03-08", "09:00")
    expect run_pay(clerk, "2027-03-07") == "sue 8000"
  })
}

test "a run needs rates, and then its days and their rates can't change" {
  with_server(() => {
    office = open_district()
    (tom, sue) = (hire_teacher(office, "tom", "north", [1, 2]), hire_substitute(office, "sue"))
    clerk = hire(office, "clerk", `"role":"payroll"`)
    out(tom, march_1)
    at("2027-03-02", "09:00")
    _ = record(office, tom, 1, sue, march_1)
    _ = set_rates(clerk, "2027-03-02", PayRates { short: 2100, long: 2500 })
    expect run_pay(clerk, march_1) == "no_rates"
    _ = set_rates(clerk, march_1, PayRates { short: 2000, long: 2500 })
    expect run_pay(clerk, march_1) == "sue 2000"

    expect strike_off(office, tom, 1, march_1) == "day_paid"
      and record(office, tom, 2, sue, march_1) == "day_paid"
    expect set_rates(clerk, march_1, PayRates { short: 1, long: 1 }) == "day_paid"
      and set_rates(clerk, "2027-03-02", PayRates { short: 1, long: 1 }) == "ok"
  })
}

test "only the pay office and the person paid see a statement, even after they leave" {
  with_server(() => {
    office = open_district()
    (tom, sue, clerk) = (
      hire_teacher(office, "tom", "north", [1]),
      hire_substitute(office, "sue"),
      hire_clerk(office),
    )
    out(tom, march_1)
    _ = claim_job(sue, [tom], march_1)
    at("2027-03-02", "09:00")
    _ = office.api.delete("/people/{sue.id}")
    expect run_pay(clerk, march_1) == "sue 2000"
    for outsider in [office, tom, hire_substitute(office, "sid")] {
      expect statement(outsider, march_1, sue) == "not_allowed"
      expect outsider.api.get("/pay-runs/2027-03-01/statements").status() == 403
      expect outsider.api.get("/me/statements").int_at("statements.size") == 0
    }
  })
}

test "a timetable that's entered after school doesn't decide whether that day broke an assignment" {
  with_server(() => {
    office = open_district()
    tom = hire_teacher(office, "tom", "north", [1])
    (sue, clerk) = (hire_substitute(office, "sue"), hire_clerk(office))
    path = "/teachers/{tom.id}/timetables"
    (with_tuesday, without) =
      (timetable("north", [1]), timetable("north", [1], weekdays: [1, 3, 4]))
    (first, second, due) =
      each((without, with_tuesday, "sue 7500"), (with_tuesday, without, "sue 6000"))
    _ = office.api.post(path, first)
    out(tom, march_1)
    out(tom, "2027-03-03", "2027-03-04")
    _ = claim_job(sue, [tom], march_1, through: "2027-03-04")

    at("2027-03-02", "16:00")
    expect office.api.post(path, second).status() == 200
    at("2027-03-05", "09:00")
    expect run_pay(clerk, "2027-03-04") == due
  })
}

// The next two tests play their scene with a secret and without it. Then the outsiders try each
// route, and have to get the same replies in both. A change of cover tells a principal that a day
// is paid, so the scenes choose the date of these.
fn send_untried(outsider: User, teacher: User, substitute: User, date: Str) {
  _ = strike_off(outsider, teacher, 1, date)
  _ = accept(outsider, teacher, 1, date)
  _ = record(outsider, teacher, 1, substitute, date)
  _ = outsider.api.put("/schools/north/travel/south", `{"minutes":5}`)
}

test "someone who is paid in the same run can't tell what anyone else got" {
  set_time_limit(5m)
  two_worlds.run(with_server, except: untried, worlds => {
    office = open_district()
    (tom, clerk) = (hire_teacher(office, "tom", "north", [1, 2]), hire_clerk(office))
    (sue, sid, sam) = (
      hire_substitute(office, "sue"),
      hire_substitute(office, "sid"),
      hire_substitute(office, "sam"),
    )
    out(tom, march_1, through: "2027-03-03")
    at("2027-03-04", "09:00")
    expect record(office, tom, 2, sid, march_1) == "tom 2"

    // In one world Sue has a long assignment with back pay, and in the other she has no statement.
    _ = worlds.secretly_either(
      owner: sue.api,
      outsiders: [sid.api],
      () => pay_three_days(office, clerk, tom, sue),
      () => pay_three_days(office, clerk, tom, sam),
    )

    send_untried(sid, tom, sue, "2027-03-03")

    // The test can't make up arguments for these.
    _ = claim_job(sid, [tom], "2027-03-04")
    _ = set_closure(sid, "2027-03-04")
    _ = undo_closure(sid, "2027-03-04")
    _ = take_back(sid, tom, "2027-03-04")
  })
}

// They do see who covered what, and the rates are public, so they could work the pay out.
test "a principal and the office are shown nothing of a pay run" {
  set_time_limit(5m)

  // These tell the office that a day is paid, so the scene sends them for the days that aren't.
  closures: List<Text> = ["POST /closures", "DELETE /closures"]
  two_worlds.run(with_server, except: untried + closures, worlds => {
    office = open_district()
    (tom, sue) = (hire_teacher(office, "tom", "north", [1]), hire_substitute(office, "sue"))
    (pat, clerk) = (hire(office, "pat", `"role":"principal","school":"north"`), hire_clerk(office))
    out(tom, march_1, through: "2027-03-04")
    _ = claim_job(sue, [tom], march_1, through: "2027-03-04")
    at("2027-03-04", "09:00")
    _ = worlds.secretly(owner: sue.api, outsiders: [office.api, pat.api], () => finish_run(clerk))
    for outsider in [office, pat] {
      send_untried(outsider, tom, sue, "2027-03-04")
      _ = set_closure(outsider, "2027-03-04", "2027-03-05")
      _ = undo_closure(outsider, "2027-03-04", "2027-03-05")
    }

    _ = set_closure(pat, "2027-03-03")
    _ = undo_closure(pat, "2027-03-03")
  })
}

fn pay_three_days(office: User, clerk: User, teacher: User, substitute: User) -> Reply {
  for day in 1..=3 {
    expect record(office, teacher, 1, substitute, "2027-03-0{day}") == "tom 1"
  }

  finish_run(clerk)
}

fn finish_run(clerk: User) -> Reply {
  expect run_pay(clerk, "2027-03-03").contains("7500")
  clerk.api.get("/pay-runs/2027-03-03/statements")
}
