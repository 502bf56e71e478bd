// Whole stories that cross several modules, as the owner has told them.
import json
import server/scenarios
import ./scenes {
  PayRates, Week, accept, at, claim_job, friday, hire_teacher, log_in, monday, out, paid, periods,
  plan_week, raise, run_pay, set_closure, set_rates, statement, strike_off, thursday, tuesday,
  uncovered, undo_closure, wednesday, with_server,
}

with scenarios

const friday_before = "2027-03-05"
const saturday = "2027-03-13"

test "the hold and the split go by the district's own minutes" {
  with_server(() => {
    Week { office, tom, tia, sue, sam, .. } = plan_week(colleague_cents: 3500)
    district = `{"time_zone":"America/New_York","hold_minutes":120,"combine_minutes":90,`
      + `"split_minutes":45}`
    expect office.api.put("/district", district).status() == 200
    out(tom, monday, wednesday)
    expect claim_job(sue, [tom], monday) == "tom 1, tom 5"

    at(tuesday, "05:59")
    expect claim_job(sam, [tom], tuesday) == "held"
    at(tuesday, "06:00")
    body = json.object().put("teachers", [tom.id]).put("from", tuesday).finish()
    expect sam.api.post("/claims", body).status() == 201

    at(wednesday, "07:14")
    expect accept(tia, tom, 1, wednesday) == "not_offered"
    at(wednesday, "07:15")
    expect tia.api.post("/lessons/{wednesday}/{tom.id}/1/accept", "").status() == 200
  })
}

test "one statement has wages, back pay and arrears after a late closure and a backdated raise" {
  with_server(() => {
    Week { office, clerk, tom, sue, .. } = plan_week(colleague_cents: 3500)
    out(tom, monday, friday)
    _ = claim_job(sue, [tom], monday, friday)
    at(wednesday, "06:00")
    expect run_pay(clerk, tuesday) == "sue 8000"

    at(thursday, "07:00")
    for period in [1, 5] {
      expect strike_off(office, tom, period, wednesday) == "tom {period}"
    }

    expect set_closure(office, wednesday).status() == 200
    expect set_rates(clerk, monday, PayRates { ..raise, colleague: 3500 }, note: "Pay deal") == "ok"

    at(saturday, "09:00")
    expect run_pay(clerk, friday) == "sue 14400"
    second = sue.api.get("/pay-runs/{friday}/statements/{sue.id}")
    expect second.int_at("totals.wages_cents") == 9_800
    expect second.int_at("totals.back_pay_cents") == 4_200
    expect second.int_at("totals.adjustment_cents") == 400
  })
}

test "a school opens once its own closure and the district's are undone, without its old cover" {
  with_server(() => {
    Week { office, tom, sue, .. } = plan_week(colleague_cents: 3500)
    ted = hire_teacher(office, "ted", "south", [1])
    for teacher in [tom, ted] { out(teacher, monday) }
    expect claim_job(sue, [tom], monday) == "tom 1, tom 5"
    at(friday_before, "09:00")
    expect set_closure(office, monday).status() == 200
    expect set_closure(office, monday, school: "north").status() == 200

    expect undo_closure(office, monday).status() == 200
    expect uncovered(office, "south", monday) == "ted 1"
    expect periods(office.api.get("/schools/north/lessons?date={monday}")) == ""

    expect undo_closure(office, monday, school: "north").status() == 200
    expect uncovered(office, "north", monday) == "tom 1, tom 5"
    expect periods(sue.api.get("/me/lessons?from={monday}")) == ""
  })
}

test "a colleague who reports out during a period keeps it and its pay, and loses the later one" {
  with_server(() => {
    Week { office, clerk, tom, tia, .. } = plan_week(colleague_cents: 3500)
    out(tom, monday)
    at(monday, "07:30")
    for period in [1, 5] { expect accept(tia, tom, period, monday) == "tom {period}" }
    at(monday, "08:20")
    out(tia, monday)
    expect periods(tia.api.get("/me/lessons?from={monday}")) == "tom 1"
    expect uncovered(office, "north", monday) == "tia 2, tia 3, tom 5"

    at(saturday, "09:00")
    expect run_pay(clerk, friday) == "tia 3500"
  })
}

test "a teacher is removed for good, and their classes are listed once they're reported out" {
  with_server(() => {
    Week { office, tom, .. } = plan_week(colleague_cents: 3500)
    api = office.api
    at(friday_before, "09:00")
    expect api.delete("/people/{tom.id}").status() == 200
    expect api.put("/people/{tom.id}", `{"name":"Tom","role":"teacher"}`).text_at("error")
      == "has_left"
    expect api.post("/people/{tom.id}/invitation", "").text_at("error") == "has_left"
    expect api.post("/people", `{"login":"tom","name":"Tom","role":"teacher"}`).text_at("error")
      == "taken"

    at(monday, "06:00")
    expect uncovered(office, "north", monday) == ""
    expect api.post("/teachers/{tom.id}/absences", "\{\"from\":\"{monday}\"}").status() == 201
    expect uncovered(office, "north", monday) == "tom 1, tom 5"
  })
}

test "a run that's sent again with its key isn't repeated, and its statement shows a new name" {
  with_server(() => {
    Week { office, clerk, tom, sue, .. } = plan_week(colleague_cents: 3500)
    out(tom, monday)
    _ = claim_job(sue, [tom], monday)
    at(saturday, "09:00")
    with_key = clerk.api.with_header("idempotency-key", "week-10")
    body = json.object().put("through", friday).finish()
    started = with_key.post("/pay-runs", body)
    expect started.status() == 202 and paid(clerk, friday) == "sue 4000"

    again = with_key.post("/pay-runs", body)
    expect again.status() == 202 and again.body == started.body
    expect run_pay(clerk, friday) == "day_paid"
    expect clerk.api.get("/pay-runs").int_at("runs.size") == 1

    susan = `{"name":"Susan","role":"substitute","credentials":["math"]}`
    expect office.api.put("/people/{sue.id}", susan).status() == 200
    expect sue.api.get("/pay-runs/{friday}/statements/{sue.id}").text_at("totals.person.name")
      == "Susan"
    expect statement(sue, friday, sue) == "8/1 substitute 2000, 8/5 substitute 2000"
  })
}

test "a list of 201 people comes in two pages" {
  with_server(() => {
    api = log_in("office").api
    for number in 0..200 {
      body = json.object().put("login", "t{number}").put("name", "A").put("role", "teacher")
      expect api.post("/people", body.finish()).status() == 201
    }

    first = api.get("/people")
    last = api.get("/people?cursor={first.text_at("next")}")
    expect first.int_at("people.size") == 200 and last.int_at("people.size") == 1
    expect not first.body.contains(last.text_at("people.0.id"))
    expect json.parse(last.body).root().get("next") is none
  })
}
