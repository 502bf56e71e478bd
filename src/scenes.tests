// What the scenario tests share. They run the real server on a simulated network, disk and clock.
import json
import tzdata
import zone
import server/scenarios { Reply, TestClient, anonymous, as_user }
import ./main

// Someone who is logged in.
pub data User { id: Text, api: TestClient }

pub fn with_server(scene: fn()) {
  scenarios.run(main.main, settings: ["ADMIN_NAME=office", "ADMIN_PASSWORD=office password"], scene)
}

// Finishes a body with those of the options that are given.
fn finish_with(take body: json.Writer, options: [(Str, Str?)]) -> Text {
  for (name, value) in options { body = body.put(name, value else continue) }
  body.finish()
}

// Returns a query with those of the options that are given, or "" if none is.
fn query(options: [(Str, Str?)]) -> Text {
  given = options.filter_map(((name, value)) => "{name}={(try value).replace(" ", "+")}")
  if given.is_empty() { "" } else { "?{given.join("&")}" }
}

pub fn log_in(login: Str) -> User {
  reply = anonymous().post("/login", "name={login}&password={login}+password", :form)
  User { id: reply.text_at("id"), api: as_user(login).with_login(reply) }
}

pub fn activate(login: Str, invited: Reply) -> Reply {
  anonymous().post("/activate", "code={invited.text_at("code")}&password={login}+password", :form)
}

// `details` is the JSON members that follow the name.
pub fn hire(office: User, login: Str, details: Str) -> User {
  invited = office.api.post("/people", "\{\"login\":\"{login}\",\"name\":\"{login}\",{details}}")
  expect activate(login, invited).status() == 204
  log_in(login)
}

pub const four_periods = `{"name":"A school","periods":[{"starts":"08:00","ends":"09:00"},`
  + `{"starts":"10:00","ends":"11:30"},{"starts":"12:00","ends":"13:00"},`
  + `{"starts":"14:00","ends":"15:00"}]}`

pub const new_york = "America/New_York"

pub fn set_zone(office: User, time_zone: Str) {
  body = json.object().put("time_zone", time_zone).finish()
  expect office.api.put("/district", body).status() == 200
}

// A scene starts on this Monday, at 04:00 in New York. The week of `plan_week` is the one after.
pub const march_1 = "2027-03-01"

// Sets up the schools north and south, and returns the office.
pub fn open_district(time_zone: Str = new_york) -> User {
  office = log_in("office")
  set_zone(office, time_zone)
  for id in ["north", "south"] {
    expect office.api.put("/schools/{id}", four_periods).status() == 200
  }

  office
}

// The same periods on each of the weekdays.
pub fn timetable(
  school: Str,
  periods: [Int],
  needs: Str = "math",
  from: Str? = none,
  weekdays: [Int] = [1, 2, 3, 4, 5],
) -> Text {
  classes = weekdays.flat_map(weekday => periods.map(period => {
    json.object()
      .put("weekday", weekday)
      .put("period", period)
      .put("name", "{needs} {period}")
      .put("room", "12")
      .put("needs", needs)
      .finish()
  }))

  first_day = from.map(date => json.quote(date)) else "null"
  "\{\"from\":{first_day},\"school\":\"{school}\",\"classes\":[{classes.join(",")}]}"
}

pub fn hire_teacher(
  office: User,
  login: Str,
  school: Str,
  periods: [Int],
  needs: Str = "math",
) -> User {
  teacher = hire(office, login, `"role":"teacher"`)
  set = office.api.post("/teachers/{teacher.id}/timetables", timetable(school, periods, needs))
  expect set.status() == 200
  teacher
}

// Sets the clocks to that time in New York.
pub fn at(date: Str, wall_time: Str) {
  local = zone.LocalTime.read("{date}T{wall_time}") else panic("that's a time")
  some(:unique(moment)) = tzdata.load(new_york)?.to_moment(local) else panic("it happens once")
  scenarios.move_clock(moment - Moment.from_ms(scenarios.checkpoint().at))
}

pub fn out(teacher: User, from: Str, through: Str? = none, part: Str = "whole") {
  body =
    json.object().put("from", from).put("through", through else from).put("part", part).finish()
  expect teacher.api.post("/teachers/{teacher.id}/absences", body).status() == 201
}

pub fn take_back(asking: User, teacher: User, date: Str, part: Str? = none) -> Reply {
  asking.api.delete("/teachers/{teacher.id}/absences{query([("from", date), ("part", part)])}")
}

// Without a school, it's the whole district.
pub fn set_closure(office: User, from: Str, through: Str? = none, school: Str? = none) -> Reply {
  options: List<(Str, Str?)> = [("from", from), ("through", through), ("school", school)]
  office.api.post("/closures", finish_with(json.object(), options))
}

pub fn undo_closure(office: User, from: Str, through: Str? = none, school: Str? = none) -> Reply {
  office.api.delete("/closures{query([("from", from), ("through", through), ("school", school)])}")
}

// Describes the teacher's absence on that day, as in "morning: tom 1".
pub fn absence_on(teacher: User, date: Str) -> Text {
  reply = teacher.api.get("/teachers/{teacher.id}/absences?from={date}")
  if reply.int_at("absences.size") == 0 { return "" }
  "{reply.text_at("absences.0.part")}: {periods(reply, "absences.0.lessons")}"
}

// Describes the list of lessons at that path, as in "tom 1, tom 2".
pub fn periods(reply: Reply, path: Str = "lessons") -> Text {
  List
    .filled_by(reply.int_at("{path}.size"), i => {
      "{reply.text_at("{path}.{i}.teacher.name")} {reply.int_at("{path}.{i}.period")}"
    })
    .join(", ")
}

pub fn uncovered(user: User, school: Str, date: Str) -> Text {
  periods(user.api.get("/schools/{school}/uncovered?date={date}"))
}

pub fn hire_substitute(office: User, login: Str) -> User {
  hire(office, login, `"role":"substitute","credentials":["math"]`)
}

pub fn hire_principal(office: User, school: Str = "north") -> User {
  hire(office, "{school}-principal", "\"role\":\"principal\",\"school\":\"{school}\"")
}

pub fn set_travel(office: User, minutes: Int) {
  body = json.object().put("minutes", minutes).finish()
  expect office.api.put("/schools/north/travel/south", body).status() == 200
}

// Describes a substitute's board, as in "whole: tia 2, tia 4; morning: tom 1".
pub fn jobs(substitute: User, date: Str) -> Text {
  reply = substitute.api.get("/jobs?date={date}")
  List
    .filled_by(reply.int_at("jobs.size"), i => {
      "{reply.text_at("jobs.{i}.part")}: {periods(reply, "jobs.{i}.lessons")}"
    })
    .join("; ")
}

// Describes the lessons in a reply, or else returns its error's code.
pub fn outcome(reply: Reply) -> Text {
  if reply.status() < 300 { periods(reply) } else { reply.text_at("error") }
}

// Returns "ok", or else the error's code, which has to have come with its own status.
pub fn verdict(reply: Reply) -> Text {
  if reply.status() == 200 { return "ok" }
  code = reply.text_at("error")
  expect reply.status() == match code {
    "bad_request" => 400
    "not_allowed" => 403
    else => 409
  }

  code
}

pub fn claim_job(substitute: User, teachers: [User], from: Str, through: Str? = none) -> Text {
  body = json.object()
    .put("teachers", teachers.map(teacher => teacher.id))
    .put("from", from)
    .put("through", through else from)
  outcome(substitute.api.post("/claims", body.finish()))
}

pub fn decline(user: User, teacher: User, date: Str) -> Text {
  outcome(
    user.api.post("/declines", json.object().put("teacher", teacher.id).put("from", date).finish())
  )
}

pub fn accept(colleague: User, teacher: User, period: Int, date: Str) -> Text {
  outcome(colleague.api.post("/lessons/{date}/{teacher.id}/{period}/accept", ""))
}

pub fn record(
  principal: User,
  teacher: User,
  period: Int,
  person: User,
  date: Str,
  note: Str? = none,
) -> Text {
  body = finish_with(json.object().put("person", person.id), [("note", note)])
  outcome(principal.api.put("/lessons/{date}/{teacher.id}/{period}/cover", body))
}

pub fn strike_off(
  principal: User,
  teacher: User,
  period: Int,
  date: Str,
  note: Str? = none,
) -> Text {
  outcome(
    principal.api.delete("/lessons/{date}/{teacher.id}/{period}/cover{query([("note", note)])}")
  )
}

// Describes the day in the reply, as in "whole: tom 1, tom 5", or else returns the error's code.
pub fn late(principal: User, teacher: User, date: Str, missed: List<Int>? = none) -> Text {
  listed = missed.map(numbers => json.encode(numbers)) else "null"
  body = "\{\"date\":\"{date}\",\"periods\":{listed},\"note\":\"Called late\"}"
  reply = principal.api.post("/teachers/{teacher.id}/late-absences", body)
  if reply.status() != 201 { return reply.text_at("error") }
  "{reply.text_at("absences.0.part")}: {periods(reply, "absences.0.lessons")}"
}

// Describes each correction with its day of the month, as in "recorded 8 tom [1] sue".
pub fn trail(reader: User, from: Str, through: Str? = none) -> Text {
  reply = reader.api.get("/corrections?from={from}&through={through else from}")
  if reply.status() != 200 { return reply.text_at("error") }
  var entries = List<Text>()
  for entry in json.parse(reply.body).at("corrections").items() {
    day = Text(entry.at("date").text().last_bytes(2).trim_prefix("0"))
    if entry.at("kind").text() == "rates" {
      entries.push("rates {day}")
      continue
    }

    what = "{entry.at("teacher").at("name").text()} {entry.at("periods").decode<List<Int>>()}"
    person = entry.at("person").at("name").opt_text() else ""
    entries.push("{entry.at("kind").text()} {day} {what} {person}".trim())
  }

  entries.join(", ")
}

// These needn't be valid, unlike those of pay.stet.
pub data PayRates { short: Int, long: Int, colleague: Int = 3000, threshold: Int = 3 }

pub fn PayRates.body(self, note: Str? = none) -> Text {
  amounts = json.object()
    .put("substitute_cents", @short)
    .put("long_assignment_cents", @long)
    .put("colleague_cents", @colleague)
    .put("long_assignment_days", @threshold)
  finish_with(amounts, [("note", note)])
}

pub fn set_rates(clerk: User, from: Str, rates: PayRates, note: Str? = none) -> Text {
  verdict(clerk.api.put("/rates/{from}", rates.body(note)))
}

// Waits for the run, and describes its statements, as in "sue 2000, tia 3000". If it's refused,
// returns the error's code.
pub fn run_pay(clerk: User, through: Str) -> Text {
  started = clerk.api.post("/pay-runs", json.object().put("through", through).finish())
  if started.status() != 202 { return started.text_at("error") }
  paid(clerk, through)
}

pub fn paid(clerk: User, through: Str) -> Text {
  path = "/pay-runs/{through}/statements"
  expect scenarios.becomes_true(2m, () => clerk.api.get(path).status() == 200)
  reply = clerk.api.get(path)
  List
    .filled_by(reply.int_at("statements.size"), i => {
      "{reply.text_at("statements.{i}.person.name")} {reply.int_at("statements.{i}.total_cents")}"
    })
    .sorted()
    .join(", ")
}

// Describes each line by its day of the month and its period, as in "4/1 back_pay 500".
pub fn statement(reader: User, through: Str, person: User) -> Text {
  reply = reader.api.get("/pay-runs/{through}/statements/{person.id}")
  if reply.status() != 200 { return reply.text_at("error") }
  List
    .filled_by(reply.int_at("lines.size"), i => {
      day = reply.text_at("lines.{i}.date").last_bytes(2).trim_prefix("0")
      "{day}/{reply.int_at("lines.{i}.period")} {reply.text_at("lines.{i}.reason")} {reply.int_at("lines.{i}.cents")}"
    })
    .join(", ")
}

// These writes have too many inputs for `two_worlds` to try, so its scenes send chosen ones.
pub const untried: List<Text> = [
  "PUT /lessons/:date/:teacher/:period/cover",
  "DELETE /lessons/:date/:teacher/:period/cover",
  "POST /lessons/:date/:teacher/:period/accept",
  "PUT /schools/:id/travel/:to",
]

// ## A week at north

// Tom teaches periods 1 and 5, and Tia 2 and 3. A period pays 2000, or 2600 from the fourth day.
pub data Week { office: User, clerk: User, tom: User, tia: User, sue: User, sam: User }

// It begins a week after `march_1`, so that a scene can plan for it.
pub const monday = "2027-03-08"
pub const tuesday = "2027-03-09"
pub const wednesday = "2027-03-10"
pub const thursday = "2027-03-11"
pub const friday = "2027-03-12"

// A raise on the week's rates, with the same threshold.
pub const raise = PayRates { short: 2100, long: 2800, colleague: 3700, threshold: 4 }

// Gives a school a period of 50 minutes from each of these hours.
pub fn set_hours(office: User, school: Str, hours: [Int]) -> Reply {
  bells = hours.map(hour => {
    json.object()
      .put("starts", "{hour.zero_pad(2)}:00")
      .put("ends", "{hour.zero_pad(2)}:50")
      .finish()
  })

  office.api.put("/schools/{school}", "\{\"name\":\"{school}\",\"periods\":[{bells.join(",")}]}")
}

// It doesn't move the clock, so in a new scene it's still the week before when this returns.
pub fn plan_week(colleague_cents: Int = 3000, time_zone: Str = new_york) -> Week {
  office = open_district(time_zone)
  expect set_hours(office, "north", [8, 9, 10, 11, 13]).status() == 200
  clerk = hire(office, "clerk", `"role":"payroll"`)
  rates = PayRates { short: 2000, long: 2600, colleague: colleague_cents, threshold: 4 }
  expect set_rates(clerk, "2027-01-01", rates) == "ok"
  Week {
    office,
    clerk,
    tom: hire_teacher(office, "tom", "north", [1, 5]),
    tia: hire_teacher(office, "tia", "north", [2, 3]),
    sue: hire_substitute(office, "sue"),
    sam: hire_substitute(office, "sam"),
  }
}

// South has two periods, from 10:00 and 11:00.
pub fn Week.open_south(self, travel_minutes: Int = 10) {
  expect set_hours(@office, "south", [10, 11]).status() == 200
  set_travel(@office, travel_minutes)
}

// Gives a teacher both periods at south.
pub fn Week.move(self, teacher: User, from: Str? = none) -> Text {
  body = timetable("south", [1, 2], from: from)
  verdict(@office.api.post("/teachers/{teacher.id}/timetables", body))
}

// Pays the week, and returns the total of Sue's statement and how much of it is back pay.
pub fn Week.pay_sue(self) -> (Int, Int) {
  at("2027-03-13", "09:00")
  _ = run_pay(@clerk, friday)
  reply = @clerk.api.get("/pay-runs/{friday}/statements/{@sue.id}")
  (reply.int_at("totals.total_cents"), reply.int_at("totals.back_pay_cents"))
}
