// Plays generated days on the real server, in time zones up to a day apart. The model knows only
// how things stand, and not when anything was entered, since that mustn't matter after a new zone.
import json
import time { Date }
import server/scenarios
import ./scenes {
  PayRates, User, hire, hire_teacher, new_york, open_district, record, set_closure, set_rates,
  strike_off, take_back, undo_closure, with_server,
}
import ./state { Part }
import ./wall { Time }

with scenarios

table Zone   | id: Str {
  new_york   | "America/New_York"
  chicago    | "America/Chicago"
  utc        | "UTC"
  tokyo      | "Asia/Tokyo"
  kiritimati | "Pacific/Kiritimati"
  honolulu   | "Pacific/Honolulu"
}

// The three periods are three hours apart, and last 50 minutes.
table Opening | hour: Int {
  usual       | 8
  late        | 9
}

type Teacher = tia | ted
type Period = Int where 1 <= it <= 3
type HalfHours = Int where 1 <= it <= 6

// They go by the day that the district takes to be today.
type Step =
  | wait(HalfHours)
  | new_timetable(Teacher, [Bool; 3])
  | new_bells(Opening)
  | set_closed(Bool)
  | set_closed_yesterday(Bool)
  | report(Teacher, Part)
  | take_back(Teacher, Part)
  | stand_in(Teacher, Period)
  | pay_yesterday

// ## The model

data Model {
  timetables: List<(Teacher, Date, List<Int>)> = [],
  opening: Opening = :usual,
  closed: Set<Date> = Set(),
  reported: Set<(Teacher, Date, Part)> = Set(),
  paid_through: Date? = none,
}

fn Model.starts(self, period: Int) -> Int { (@opening.hour + (period - 1) * 3) * 60 }

fn Model.periods(self, teacher: Teacher, date: Date) -> List<Int> {
  if @closed.has(date) or date.weekday() > 5 { return [] }
  started = @timetables.filter(((who, from, _)) => who == teacher and from <= date)
  started.sorted_by(each_one => each_one.1).last()?.2 else []
}

fn Model.is_out(self, teacher: Teacher, date: Date, starts: Int) -> Bool {
  @reported.has((teacher, date, if starts < 720 { Part.morning } else { :afternoon }))
}

// Returns why the teacher can't be booked from that minute.
fn Model.refusal(self, teacher: Teacher, date: Date, starts: Int) -> Text? {
  if @is_out(teacher, date, starts) { return "away" }
  if @periods(teacher, date).any(period => @starts(period) == starts) { "same_time" } else { none }
}

// ## The server

// Tom has every period, and is always out.
data Cast { office: User, clerk: User, tom: User, teachers: List<User> }

fn minute_of(text: Str) -> Int { Time.read(text)?.minute else panic("that's a time") }

fn Cast.clock(self) -> (Date, Int) {
  reply = @office.api.get("/district")
  (Date.read(reply.text_at("date")) else panic("that's a date"), minute_of(reply.text_at("time")))
}

// A principal may record cover for a whole day before the first bell.
fn Cast.set_zone(self, zone: Zone) {
  body = json.object()
    .put("time_zone", zone.id)
    .put("hold_minutes", 1440)
    .put("combine_minutes", 1440)
    .put("split_minutes", 1440)
  expect @office.api.put("/district", body.finish()).status() == 200
}

data Lesson { teacher: Text, period: Int, starts: Int, cover: Teacher? }

fn Cast.lessons(self, date: Date) -> List<Lesson> {
  reply = json.parse(@office.api.get("/schools/north/lessons?date={date}").body)
  var lessons = List<Lesson>()
  for each_one in reply.at("lessons").items() {
    lessons.push(Lesson {
      teacher: each_one.at("teacher").at("name").text(),
      period: each_one.at("period").int(),
      starts: minute_of(each_one.at("starts").text()),
      cover: Teacher.from_name(each_one.at("cover").at("name").opt_text() else ""),
    })
  }

  lessons
}

// A change may be refused for a paid day, or for cover that has begun.
fn was_made(reply: scenarios.Reply) -> Bool {
  expect reply.status() < 300 or reply.status() == 409
  reply.status() < 300
}

fn take_step(cast: Cast, edit model: Model, step: Step) {
  (today, _) = cast.clock()
  yesterday = today.plus_days(-1) else panic("that's a date")
  api = cast.office.api
  match step {
    :wait(half_hours) => scenarios.move_clock(30m * half_hours)
    :new_timetable(teacher, has) => {
      periods = List.filled_by(3, at => at + 1).filter(period => has[period - 1])
      path = "/teachers/{cast.teachers[Int(teacher)].id}/timetables"
      if was_made(api.post(path, scenes.timetable("north", periods))) {
        model.timetables.push((teacher, today, periods))
      }
    }
    :new_bells(opening) => {
      hours = List.filled_by(3, at => opening.hour + at * 3)
      if was_made(scenes.set_hours(cast.office, "north", hours)) { model.opening = opening }
    }
    :set_closed(is_closed) | :set_closed_yesterday(is_closed) => {
      date = if step is :set_closed(_) { today } else { yesterday }
      if is_closed {
        if was_made(set_closure(cast.office, "{date}")) { _ = model.closed.add(date) }
      } else if was_made(undo_closure(cast.office, "{date}")) {
        _ = model.closed.swap_remove(date)
      }
    }
    :report(teacher, part) | :take_back(teacher, part) => {
      user = cast.teachers[Int(teacher)]
      halves = [Part.morning, :afternoon].filter(half => part is :whole or part == half)
      keys = halves.map(half => (teacher, today, half))
      if step is :report(_, _) {
        body = "\{\"from\":\"{today}\",\"part\":\"{part.name}\"}"
        if was_made(api.post("/teachers/{user.id}/absences", body)) { model.reported.extend(keys) }
      } else if was_made(take_back(cast.office, user, "{today}", part.name)) {
        model.reported.retain(key => not keys.has(key))
      }
    }
    :stand_in(teacher, period) =>
      _ = record(cast.office, cast.tom, period, cast.teachers[Int(teacher)], "{today}")
    :pay_yesterday => if scenes.run_pay(cast.clerk, "{yesterday}") != "day_paid" {
      model.paid_through = yesterday
    }
  }
}

// `minute` is the time on that date, and is negative until it comes.
fn expect_listed(cast: Cast, model: Model, date: Date, minute: Int) {
  for teacher in Teacher.all {
    lessons = cast.lessons(date).filter(lesson => lesson.teacher == teacher.name)
    missed = model.periods(teacher, date).filter(period => {
      model.is_out(teacher, date, model.starts(period)) and minute < model.starts(period) + 50
    })

    expect missed.all(period => lessons.any(lesson => lesson.period == period))
    for lesson in lessons.filter(each_one => each_one.starts > minute) {
      expect missed.has(lesson.period) and lesson.starts == model.starts(lesson.period)
    }
  }
}

fn expect_booked_only_if_free(cast: Cast, model: Model, date: Date, minute: Int) {
  for lesson in cast.lessons(date).filter(each_one => each_one.teacher == "tom") {
    Lesson { period, starts, cover, .. } = lesson
    has_begun = starts <= minute
    if cover is some(teacher) {
      expect has_begun or model.refusal(teacher, date, starts) is none
    } else if minute < starts + 50 and model.starts(1) - minute <= 1440 {
      for teacher in Teacher.all {
        outcome = record(cast.office, cast.tom, period, cast.teachers[Int(teacher)], "{date}")
        _ = strike_off(cast.office, cast.tom, period, "{date}")

        // A class or an absence that had begun still counts, and the model doesn't know of it.
        match model.refusal(teacher, date, starts) {
          some(_) if has_begun => expect outcome is "away" | "same_time"
          some(reason) => expect outcome == reason
          none => expect has_begun or outcome == "tom {period}"
        }
      }
    }
  }
}

test "after a new zone, every class that isn't over counts, whenever it was entered" (
  rounds: [(Zone, [Step; 4], Zone); 5],
) {
  with_server(() => {
    office = open_district()
    expect scenes.set_hours(office, "north", [8, 11, 14]).status() == 200
    cast = Cast {
      office,
      clerk: hire(office, "clerk", `"role":"payroll"`),
      tom: hire_teacher(office, "tom", "north", [1, 2, 3]),
      teachers: Teacher.all.map(teacher => hire_teacher(office, teacher.name, "north", [2])),
    }

    var model = Model { timetables: Teacher.all.map(teacher => (teacher, cast.clock().0, [2])) }
    expect set_rates(cast.clerk, "2027-01-01", PayRates { short: 2000, long: 2600 }) == "ok"
    scenes.out(cast.tom, scenes.monday, scenes.friday)
    scenes.at(scenes.monday, "06:10")
    for (wrong, steps, right) in rounds.filter(round => round.0 != round.2) {
      cast.set_zone(wrong)
      for step in steps { take_step(cast, edit model, step) }
      cast.set_zone(right)
      (today, minute) = cast.clock()
      for ahead in 0..3 {
        date = today.plus_days(ahead) else panic("that's a date")
        if model.paid_through is some(paid) and date <= paid { continue }
        expect_listed(cast, model, date, minute - ahead * 1440)
        expect_booked_only_if_free(cast, model, date, minute - ahead * 1440)
      }
    }
  })
}
