import server/scenarios { kill, start }
import ./scenes {
  PayRates, User, Week, at, claim_job, friday, hire, hire_principal, late, monday, out, plan_week,
  raise, record, run_pay, set_closure, set_rates, statement, strike_off, thursday, trail, tuesday,
  uncovered, wednesday, with_server,
}

with scenarios

const fridays: List<Text> = ["2027-03-12", "2027-03-19", "2027-03-26"]

// Each Saturday, a run pays through that Friday.
fn Week.pay(self, number: Int) -> Text {
  at("2027-03-{6 + number * 7}", "09:00")
  run_pay(@clerk, fridays[number - 1])
}

// Returns the wages, the back pay and the adjustments.
fn Week.totals(self, number: Int, person: User) -> (Int, Int, Int) {
  reply = @clerk.api.get("/pay-runs/{fridays[number - 1]}/statements/{person.id}")
  (
    reply.int_at("totals.wages_cents"),
    reply.int_at("totals.back_pay_cents"),
    reply.int_at("totals.adjustment_cents"),
  )
}

// Describes the lines for both of Tom's periods on each of these days.
fn both(days: [Int], reason: Str, cents: Int) -> Text {
  days.map(day => "{day}/1 {reason} {cents}, {day}/5 {reason} {cents}").join(", ")
}

fn adjusted_week(wednesdays: Int, others: Int) -> Text {
  [8, 9, 10, 11, 12]
    .map(day => both([day], "adjustment", if day == 10 { wednesdays } else { others }))
    .join(", ")
}

fn Week.give_sue(self, from: Str, through: Str) {
  out(@tom, from, through)
  expect claim_job(@sue, [@tom], from, through).starts_with("tom 1, tom 5")
}

fn Week.give_sam_wednesday(self, pat: User) {
  for period in [1, 5] {
    expect strike_off(pat, @tom, period, wednesday, note: "No show") == "tom {period}"
  }

  for period in [1, 5] {
    expect record(pat, @tom, period, @sam, wednesday, note: "Stood in") == "tom {period}"
  }
}

test "a day that's entered late joins two assignments, and the next statement has the difference" {
  with_server(() => {
    week = plan_week()
    Week { office, tom, sue, .. } = week
    pat = hire_principal(office)
    week.give_sue(monday, tuesday)
    week.give_sue(thursday, friday)
    expect week.pay(1) == "sue 16000"
    issued = sue.api.get("/pay-runs/{friday}/statements/{sue.id}").body

    expect late(pat, tom, wednesday) == "whole: tom 1, tom 5"
    expect record(pat, tom, 1, sue, wednesday) == "day_paid"
    for period in [1, 5] {
      expect record(pat, tom, period, sue, wednesday, note: "Stood in") == "tom {period}"
    }

    expect week.pay(2) == "sue 10000" and week.totals(2, sue) == (0, 0, 10_000)
    expect statement(sue, fridays[1], sue) == adjusted_week(2600, 600)
    expect sue.api.get("/pay-runs/{friday}/statements/{sue.id}").body == issued
  })
}

test "a no-show that's found after the run breaks the assignment, and its pay is taken back" {
  with_server(() => {
    week = plan_week()
    Week { office, tom, sue, sam, .. } = week
    week.give_sue(monday, friday)
    expect week.pay(1) == "sue 26000"
    expect strike_off(office, tom, 1, wednesday) == "day_paid"
    week.give_sam_wednesday(hire_principal(office))
    expect week.pay(2) == "sam 4000, sue -10000"
    expect statement(sue, fridays[1], sue) == adjusted_week(-2600, -600)
    expect statement(sam, fridays[1], sam) == both([10], "adjustment", 2000)
    expect week.pay(3) == ""
  })
}

test "a run settles the paid days first, and then its own can bring them back pay" {
  with_server(() => {
    week = plan_week()
    Week { office, sue, .. } = week
    week.give_sue(monday, "2027-03-16")
    expect week.pay(1) == "sue 26000"
    week.give_sam_wednesday(hire_principal(office))
    expect week.pay(2) == "sam 4000, sue 2800" and week.totals(2, sue) == (9_200, 3_600, -10_000)
    expect statement(sue, fridays[1], sue)
      == [
        adjusted_week(-2600, -600),
        both([15], "substitute", 2000),
        both([16], "long_assignment", 2600),
        both([11, 12, 15], "back_pay", 600),
      ].join(", ")
  })
}

test "a period that's removed and recorded again is settled at each run in between, if any" {
  with_server(() => {
    week = plan_week()
    Week { office, tom, sue, .. } = week
    pat = hire_principal(office)
    week.give_sue(monday, friday)
    expect week.pay(1) == "sue 26000"
    expect strike_off(pat, tom, 1, wednesday, note: "No show") == "tom 1"
      and uncovered(pat, "north", wednesday) == "tom 1"
    if each(true, false) {
      expect week.pay(2) == "sue -2600"
        and statement(sue, fridays[1], sue) == "10/1 adjustment -2600"
      expect record(pat, tom, 1, sue, wednesday, note: "Stood in") == "tom 1"
      expect week.pay(3) == "sue 2600" and statement(sue, fridays[2], sue) == "10/1 adjustment 2600"
    } else {
      expect record(pat, tom, 1, sue, wednesday, note: "Stood in") == "tom 1"
      expect week.pay(2) == "" and statement(sue, fridays[1], sue) == "not_found"
    }

    expect trail(pat, wednesday) == "removed 10 tom [1] sue, recorded 10 tom [1] sue"
  })
}

test "a teacher can't be absent for a period that they covered, or cover one that they missed" {
  with_server(() => {
    week = plan_week()
    Week { office, tom, tia, .. } = week
    pat = hire_principal(office)
    out(tom, monday)
    at(monday, "07:45")
    expect scenes.accept(tia, tom, 1, monday) == "tom 1"
    expect week.pay(1) == "tia 3000"

    expect late(pat, tia, monday) == "covering" and trail(pat, monday) == ""
    expect tia.api.get("/teachers/{tia.id}/absences?from={monday}").int_at("absences.size") == 0
    expect late(pat, tia, monday, [2, 3, 4, 5]) == "whole: tia 2, tia 3"
    expect record(pat, tom, 5, tia, monday, note: "Stood in") == "away"
    expect week.pay(2) == ""
  })
}

test "stand-ins for a paid day are paid as they were, even after they leave and a restart" {
  with_server(() => {
    week = plan_week(colleague_cents: 3500)
    Week { office, clerk, tom, tia, sam, .. } = week
    pat = hire_principal(office)
    out(tom, monday)
    expect week.pay(1) == ""
    substitute = `{"name":"tia","role":"substitute","credentials":["math"]}`
    expect office.api.put("/people/{tia.id}", substitute).status() == 200
    expect office.api.delete("/people/{sam.id}").status() == 200
    kill()
    start([])

    expect record(pat, tom, 1, tia, monday, note: "Stood in") == "tom 1"
      and record(pat, tom, 5, sam, monday, note: "Stood in") == "tom 5"
    expect week.pay(2) == "sam 2000, tia 3500"
    expect statement(clerk, fridays[1], tia) == "8/1 adjustment 3500"
    expect statement(clerk, fridays[1], sam) == "8/5 adjustment 2000"
  })
}

test "the trail of a paid day outlasts a restart" {
  with_server(() => {
    week = plan_week()
    Week { office, clerk, tom, sue, sam, .. } = week
    pat = hire_principal(office)
    week.give_sue(monday, friday)
    _ = week.pay(1)
    week.give_sam_wednesday(pat)
    kill()
    start([])

    expect record(pat, tom, 1, sam, wednesday, note: "Stood in") == "tom 1"
    for reader in [office, clerk, pat] {
      expect trail(reader, wednesday)
        == "removed 10 tom [1] sue, removed 10 tom [5] sue, "
          + "recorded 10 tom [1] sam, recorded 10 tom [5] sam"
    }

    expect trail(hire_principal(office, "south"), wednesday) == ""
    expect trail(sue, wednesday) == "not_allowed"
  })
}

test "a late lesson after the last one that a run saw is still an adjustment" {
  with_server(() => {
    week = plan_week()
    Week { office, tom, sue, .. } = week
    if each(true, false) { week.give_sue(monday, monday) }
    _ = week.pay(1)
    _ = late(office, tom, friday)
    _ = record(office, tom, 5, sue, friday, note: "Stood in")
    expect week.pay(2) == "sue 2000" and statement(sue, fridays[1], sue) == "12/5 adjustment 2000"
  })
}

test "every rule of booking applies to a paid day, and it needs rates" {
  with_server(() => {
    office = scenes.open_district()
    clerk = hire(office, "clerk", `"role":"payroll"`)
    (tom, tia, ted) = (
      scenes.hire_teacher(office, "tom", "north", [1, 2]),
      scenes.hire_teacher(office, "tia", "north", [1]),
      scenes.hire_teacher(office, "ted", "south", [1, 2], needs: "art"),
    )
    (sue, sam) = (
      scenes.hire_substitute(office, "sue"),
      hire(office, "sam", `"role":"substitute","credentials":["math","art"]`),
    )
    scenes.set_travel(office, 61)
    _ = set_rates(clerk, tuesday, PayRates { short: 2000, long: 2500 })
    for teacher in [tom, ted] { out(teacher, monday, tuesday) }
    at(wednesday, "09:00")
    expect run_pay(clerk, tuesday) == ""

    expect record(office, tom, 1, sam, monday, note: "Stood in") == "no_rates"
    expect set_rates(clerk, monday, PayRates { short: 2000, long: 2500 }) == "day_paid"
    expect record(office, tom, 1, tia, tuesday, note: "Stood in") == "same_time"
    expect record(office, ted, 1, sue, tuesday, note: "Stood in") == "unqualified"
    expect record(office, tom, 1, sam, tuesday, note: "Stood in") == "tom 1"
    expect record(office, tom, 1, sue, tuesday, note: "Stood in") == "taken"
    expect record(office, ted, 1, sam, tuesday, note: "Stood in") == "same_time"
    expect record(office, ted, 2, sam, tuesday, note: "Stood in") == "no_time_to_travel"
    expect trail(office, monday, tuesday) == "recorded 9 tom [1] sam"
  })
}

// The run has many people to settle, a batch each, so the requests find it unfinished.
test "a correction waits for a run that covers its day, and one to a later day doesn't" {
  with_server(() => {
    week = plan_week()
    Week { office, clerk, tom, sue, .. } = week
    out(tom, monday, friday)
    _ = claim_job(sue, [tom], monday, friday)
    at("2027-03-13", "09:00")
    _ = run_pay(clerk, monday)
    for number in 0..40 {
      _ = strike_off(office, tom, 1, monday, note: "No show")
      stand_in = scenes.hire_substitute(office, "sub{number}")
      _ = record(office, tom, 1, stand_in, monday, note: "Stood in")
    }

    expect clerk.api.post("/pay-runs", "\{\"through\":\"{thursday}\"}").status() == 202
    expect strike_off(office, tom, 5, monday, note: "No show") == "still_running"
    expect record(office, tom, 5, sue, thursday, note: "Stood in") == "still_running"
    expect late(office, week.tia, tuesday) == "still_running"
    expect set_rates(clerk, monday, raise, note: "Pay deal") == "still_running"
      and set_rates(clerk, thursday, raise, note: "Pay deal") == "still_running"
    expect set_rates(clerk, friday, raise, note: "Pay deal") == "ok"
    expect strike_off(office, tom, 5, tuesday) == "day_paid"
    expect strike_off(office, tom, 5, friday, note: "No show") == "tom 5"
    expect clerk.api.get("/pay-runs/{thursday}/statements").text_at("error") == "still_running"
    _ = scenes.paid(clerk, thursday)
    expect strike_off(office, tom, 5, monday, note: "No show") == "tom 5"
  })
}

// ## Backdated rates

fn Week.as_issued(self, person: User) -> Text {
  @clerk.api.get("/pay-runs/{friday}/statements/{person.id}").body
}

test "a backdated raise needs a note, and its arrears are paid once" {
  with_server(() => {
    week = plan_week(colleague_cents: 3500)
    Week { clerk, tom, tia, sue, .. } = week
    week.give_sue(monday, monday)
    out(tom, tuesday)
    at(tuesday, "07:45")
    expect scenes.accept(tia, tom, 1, tuesday) == "tom 1"
    expect week.pay(1) == "sue 4000, tia 3500"
    issued = (week.as_issued(sue), week.as_issued(tia))

    expect set_rates(clerk, monday, raise) == "day_paid"
    expect set_rates(clerk, monday, raise, note: "Pay deal") == "ok"
    expect week.pay(2) == "sue 200, tia 200"
    expect statement(sue, fridays[1], sue) == both([8], "adjustment", 100)
    expect statement(tia, fridays[1], tia) == "9/1 adjustment 200"
    expect (week.as_issued(sue), week.as_issued(tia)) == issued
    if each(false, true) {
      for from in [monday, tuesday, "2027-03-07"] {
        expect set_rates(clerk, from, raise, note: "Pay deal") == "ok"
      }
    }

    expect week.pay(3) == ""
  })
}

test "back pay that comes after a raise is at each day's new rates" {
  with_server(() => {
    week = plan_week()
    week.give_sue(monday, wednesday)
    out(week.tom, "2027-03-15")
    _ = claim_job(week.sue, [week.tom], "2027-03-15")

    // Thursday and Friday break the assignment, unless the school is closed.
    is_closed = each(false, true)
    if is_closed {
      expect set_closure(week.office, thursday, friday).status() < 300
    }

    expect week.pay(1) == "sue 12000"
    expect set_rates(week.clerk, tuesday, raise, note: "Pay deal") == "ok"
    expect week.pay(2) == if is_closed { "sue 10000" } else { "sue 4600" }
    later: List<Text> = if is_closed {
      [
        both([15], "long_assignment", 2800),
        both([8], "back_pay", 600),
        both([9, 10], "back_pay", 700),
      ]
    } else {
      [both([15], "substitute", 2100)]
    }

    expect statement(week.sue, fridays[1], week.sue)
      == "{both([9, 10], "adjustment", 100)}, {later.join(", ")}"
  })
}

test "backdated rates hold until the next set" {
  with_server(() => {
    week = plan_week(colleague_cents: 3500)
    Week { clerk, sue, .. } = week
    next_set = PayRates { short: 2050, long: 2600, colleague: 3500, threshold: 4 }
    expect set_rates(clerk, wednesday, next_set) == "ok"
    week.give_sue(monday, wednesday)
    expect week.pay(1) == "sue 12100"
    expect set_rates(clerk, monday, raise, note: "Pay deal") == "ok"
    expect week.pay(2) == "sue 400"
    expect statement(sue, fridays[1], sue) == both([8, 9], "adjustment", 100)
  })
}

test "a slip in backdated rates is put right, before the next run or after it" {
  with_server(() => {
    week = plan_week()
    Week { clerk, sue, .. } = week
    week.give_sue(monday, monday)
    expect week.pay(1) == "sue 4000"
    expect set_rates(clerk, monday, PayRates { ..raise, short: 2500 }, note: "Pay deal") == "ok"
    if each(true, false) {
      expect week.pay(2) == "sue 1000"
      expect statement(sue, fridays[1], sue) == both([8], "adjustment", 500)
      expect set_rates(clerk, monday, raise, note: "Pay deal") == "ok" and week.pay(3) == "sue -800"
      expect statement(sue, fridays[2], sue) == both([8], "adjustment", -400)
    } else {
      expect set_rates(clerk, monday, raise, note: "Pay deal") == "ok" and week.pay(2) == "sue 200"
      expect statement(sue, fridays[1], sue) == both([8], "adjustment", 100)
    }
  })
}

test "a period whose cover and rates are both corrected has one line for each person" {
  with_server(() => {
    week = plan_week()
    Week { office, clerk, tom, sue, sam, .. } = week
    week.give_sue(monday, monday)
    expect week.pay(1) == "sue 4000"
    expect strike_off(office, tom, 5, monday, note: "No show") == "tom 5"
      and record(office, tom, 5, sam, monday, note: "Stood in") == "tom 5"
    expect set_rates(clerk, monday, raise, note: "Pay deal") == "ok"
    expect office.api.delete("/people/{sam.id}").status() == 200
    kill()
    start([])

    expect week.pay(2) == "sam 2100, sue -1900"
    expect statement(clerk, fridays[1], sue) == "8/1 adjustment 100, 8/5 adjustment -2000"
    expect statement(clerk, fridays[1], sam) == "8/5 adjustment 2100"
  })
}

test "a paid day's threshold can't change, and a refusal changes nothing" {
  with_server(() => {
    week = plan_week()
    Week { office, clerk, .. } = week
    _ = week.pay(1)
    listed = clerk.api.get("/rates").body
    expect set_rates(clerk, monday, PayRates { ..raise, threshold: 5 }, note: "Pay deal")
      == "threshold_paid"
    expect set_rates(office, monday, raise, note: "Pay deal") == "not_allowed"
    expect set_rates(clerk, "2026-03-11", raise, note: "Pay deal") == "bad_request"
    expect clerk.api.get("/rates").body == listed
    expect trail(clerk, "2026-03-11") == "" and trail(clerk, monday, friday) == ""
    expect set_rates(clerk, "2027-03-15", PayRates { ..raise, threshold: 5 }) == "ok"
  })
}

test "paid days that had no rates may be given any, and can then be covered" {
  with_server(() => {
    office = scenes.open_district()
    clerk = hire(office, "clerk", `"role":"payroll"`)
    (tom, sue) =
      (scenes.hire_teacher(office, "tom", "north", [1]), scenes.hire_substitute(office, "sue"))
    _ = set_rates(clerk, tuesday, PayRates { short: 2000, long: 2500, threshold: 9 })
    out(tom, monday, tuesday)
    _ = claim_job(sue, [tom], tuesday)
    at(wednesday, "09:00")
    expect run_pay(clerk, tuesday) == "sue 2000"

    expect record(office, tom, 1, sue, monday, note: "Stood in") == "no_rates"
    expect set_rates(clerk, monday, PayRates { ..raise, threshold: 1 }, note: "Pay deal") == "ok"
    expect set_rates(clerk, monday, PayRates { ..raise, threshold: 2 }, note: "Pay deal")
      == "threshold_paid"
    expect record(office, tom, 1, sue, monday, note: "Stood in") == "tom 1"
    at(thursday, "09:00")
    expect run_pay(clerk, wednesday) == "sue 3300"
    expect statement(sue, wednesday, sue) == "8/1 adjustment 2800, 9/1 adjustment 500"
  })
}
