// Plays generated Mondays on the real server, with timetables, bells and closures changing as they
// go. The model learns where teachers are as someone in the corridor would: by looking in each room
// as time passes. It shares no code with the server.
import json
import server/scenarios { Reply }
import ./scenes {
  User, accept, claim_job, hire_substitute, hire_teacher, march_1, open_district, record,
  set_closure, strike_off, take_back, timetable, undo_closure, with_server,
}
import ./wall { Time }

with scenarios

type Place = north | south
type Teacher = tom | tia | ted
type Period = Int where 1 <= it <= 3

// Periods last an hour, and follow each other with no break.
table Opening | minute: Int {
  usual       | 480
  early       | 420
  delayed     | 510
  late        | 600
}

type Step =
  | half_an_hour
  | an_hour
  | new_timetable(Teacher, Place, [Bool; 3])
  | new_bells(Place, Opening)
  | set_closed(Place, Bool)
  | set_out(Teacher, Bool)
  | claim(Teacher)
  | accept(Teacher, Teacher, Period)
  | record(Teacher?, Teacher, Period)  // None stands for Sue, the substitute.

// ## The model

const travel_minutes = 30
const first_places: [Place; 3] = [:north, :north, :south]

data Stay { person: Text, place: Place, starts: Int }

fn Stay.clashes_with(self, other: Stay) -> Bool {
  needed = 60 + if @place == other.place { 0 } else { travel_minutes }
  @person == other.person and (@starts - other.starts).abs() < needed
}

// A teacher came back after missing a class in that half of the day.
data Return { teacher: Teacher, is_morning: Bool, left_at: Int, back_at: Int }

data Model {
  minute: Int = 450,
  places: [Place; 3] = first_places,
  periods: [List<Int>; 3] = [[1, 2, 3], [2], [1, 3]],
  left_at: [Int?; 3] = [none; 3],
  returns: List<Return> = [],
  openings: [Opening; 2] = [:usual; 2],
  is_closed: [Bool; 2] = [false; 2],
  seen: Set<Stay> = Set(),  // the classes that have been seen under way
  has_moved: [Bool; 3] = [false; 3],
  has_new_bells: [Bool; 2] = [false; 2],
  periods_seen: Set<(Teacher, Int)> = Set(),
  roll_calls: Map<Int, [Place; 3]> = Map(),  // each teacher's school as that minute began
}

fn Model.scheduled(self) -> List<Stay> {
  Teacher.all.flat_map(teacher => {
    place = @places[Int(teacher)]
    if @is_closed[Int(place)] { return [] }
    @periods[Int(teacher)].map(period => {
      Stay { person: teacher.name, place, starts: @openings[Int(place)].minute + (period - 1) * 60 }
    })
  })
}

fn Model.look_in_rooms(edit self) {
  @seen.extend(@scheduled().filter(class => class.starts <= @minute < class.starts + 60))
  for teacher in Teacher.all.filter(each_one => not @is_closed[Int(@places[Int(each_one)])]) {
    period = (@minute - @openings[Int(@places[Int(teacher)])].minute).floor_div(60) + 1
    if @periods[Int(teacher)].has(period) { _ = @periods_seen.add((teacher, period)) }
  }
}

fn Model.pass(edit self, half_hours: Int) {
  for _ in 0..half_hours {
    @minute += 30
    @roll_calls[@minute] = @places
    @look_in_rooms()
  }
}

fn Model.classes(self) -> List<Stay> {
  @seen.keys() + @scheduled().filter(class => class.starts > @minute)
}

// Whether the lesson's school was the teacher's when it began, or is their last.
fn Model.was_there(self, teacher: Teacher, stay: Stay) -> Bool {
  then = @roll_calls.get(stay.starts) else first_places
  then[Int(teacher)] == stay.place or @places[Int(teacher)] == stay.place
}

fn Model.was_out(self, teacher: Teacher, starts: Int) -> Bool {
  (@left_at[Int(teacher)] is some(left) and left < starts + 60) or @returns.any(past => {
    past.teacher == teacher
      and past.is_morning == (starts < 720)
      and past.left_at < starts + 60
      and starts <= past.back_at
  })
}

// ## The server

data Cast { office: User, sue: User, teachers: List<User> }

fn Cast.user(self, who: Teacher?) -> User {
  if who is some(teacher) { @teachers[Int(teacher)] } else { @sue }
}

// `stay.person` is its cover, or "".
data Lesson { teacher: Teacher, period: Int, stay: Stay }

fn Cast.lessons(self) -> List<Lesson> {
  Place.all.flat_map(place => {
    reply = json.parse(@office.api.get("/schools/{place.name}/lessons?date=2027-03-01").body)
    var lessons = List<Lesson>()
    for each_one in reply.at("lessons").items() {
      starts = Time.read(each_one.at("starts").text()) else panic("that's a time")
      lessons.push(Lesson {
        teacher: Teacher.from_name(each_one.at("teacher").at("name").text())
          else panic("that's a teacher"),
        period: each_one.at("period").int(),
        stay: Stay {
          person: each_one.at("cover").at("name").opt_text() else "",
          place,
          starts: starts.minute,
        },
      })
    }

    lessons
  })
}

fn clock(minute: Int) -> Text { "{Time { minute }}" }

fn Cast.set_bells(self, place: Place, opening: Opening) -> Reply {
  bells = List.filled_by(3, at => {
    starts = opening.minute + at * 60
    json.object().put("starts", clock(starts)).put("ends", clock(starts + 60)).finish()
  })

  @office.api.put("/schools/{place.name}", "\{\"name\":\"A\",\"periods\":[{bells.join(",")}]}")
}

// A change may be refused if it would call someone away from cover that has begun.
fn was_made(reply: Reply) -> Bool {
  expect reply.status() < 300 or reply.contains("covering today")
  reply.status() < 300
}

const refusals: List<Text> = [
  "away", "combined", "no_job", "no_time_to_travel", "not_eligible", "not_found", "not_offered",
  "same_time", "taken", "too_early", "too_late",
]

// A booking is made or refused by its route, and never gets as far as breaking a rule.
fn expect_answered(outcome: Str) {
  expect refusals.has(outcome) or Teacher.all.any(teacher => outcome.starts_with("{teacher.name} "))
}

fn take_step(cast: Cast, edit model: Model, step: Step) {
  match step {
    :half_an_hour | :an_hour => {
      model.pass(if step is :an_hour { 2 } else { 1 })
      scenes.at(march_1, clock(model.minute))
    }
    :new_timetable(teacher, place, has) => {
      periods = List.filled_by(3, at => at + 1).filter(period => has[period - 1])
      path = "/teachers/{cast.user(teacher).id}/timetables"
      reply = cast.office.api.post(path, timetable(place.name, periods, weekdays: [1]))
      is_move = model.places[Int(teacher)] != place
      if is_move and model.seen.any(class => class.person == teacher.name) {
        expect reply.text_at("error") == "day_begun"
      } else if was_made(reply) {
        if is_move { model.has_moved[Int(teacher)] = true }
        model.places[Int(teacher)] = place
        model.periods[Int(teacher)] = periods
      }
    }
    :new_bells(place, opening) => if was_made(cast.set_bells(place, opening)) {
      if model.openings[Int(place)] != opening { model.has_new_bells[Int(place)] = true }
      model.openings[Int(place)] = opening
    }
    :set_closed(place, is_closed) => {
      reply = if is_closed {
        set_closure(cast.office, march_1, school: place.name)
      } else {
        undo_closure(cast.office, march_1, school: place.name)
      }

      if was_made(reply) { model.is_closed[Int(place)] = is_closed }
    }
    :set_out(teacher, is_out) => {
      path = "/teachers/{cast.user(teacher).id}/absences"
      reply = if is_out {
        cast.office.api.post(path, `{"from":"2027-03-01"}`)
      } else {
        take_back(cast.office, cast.user(teacher), march_1)
      }

      expect reply.status() < 300
      if not is_out and model.left_at[Int(teacher)] is some(left) {
        for lesson in cast.lessons().filter(each_one => each_one.teacher == teacher) {
          model.returns.push(Return {
            teacher,
            is_morning: lesson.stay.starts < 720,
            left_at: left,
            back_at: model.minute,
          })
        }
      }

      edit left_at = model.left_at[Int(teacher)]
      left_at = if is_out { some(left_at else model.minute) } else { none }
    }
    :claim(teacher) => expect_answered(claim_job(cast.sue, [cast.user(teacher)], march_1))
    :accept(who, teacher, period) =>
      expect_answered(accept(cast.user(who), cast.user(teacher), period, march_1))
    :record(who, teacher, period) =>
      expect_answered(record(cast.office, cast.user(teacher), period, cast.user(who), march_1))
  }

  model.look_in_rooms()
}

fn is_free(model: Model, lessons: [Lesson], stay: Stay, but: Int) -> Bool {
  others = lessons[..but] + lessons[but + 1..]
  not (model.classes() + others.map(lesson => lesson.stay)).any(other => stay.clashes_with(other))
}

// Each class that an absent teacher has yet to finish is listed at its school. If new bells have
// given its period a second sitting there, the first is listed instead.
fn expect_listed(model: Model, lessons: [Lesson]) {
  for teacher in Teacher.all.filter(each_one => model.left_at[Int(each_one)] is not none) {
    for class in model.scheduled().filter(each_one => each_one.person == teacher.name) {
      period = (class.starts - model.openings[Int(class.place)].minute) / 60 + 1
      expect class.starts + 60 <= model.minute or lessons.any(lesson => {
        (lesson.teacher, lesson.period, lesson.stay.place) == (teacher, period, class.place)
          and (lesson.stay.starts == class.starts or lesson.stay.starts <= model.minute)
      })
    }
  }
}

// Afterward, each person can be recorded for just those lessons that they were free for.
fn try_every_stand_in(cast: Cast, model: Model) {
  var lessons = cast.lessons()
  for at in 0..lessons.size {
    Lesson { teacher, period, stay } = lessons[at]
    _ = strike_off(cast.office, cast.user(teacher), period, march_1)
    for who in [none, some(Teacher.tom), :tia, :ted] {
      was_there = who is none
        or (who is some(colleague)
          and model.was_there(colleague, stay)
          and not model.was_out(colleague, stay.starts))
      fits =
        was_there and is_free(model, lessons, Stay { ..stay, person: who?.name else "sue" }, at)
      outcome = record(cast.office, cast.user(teacher), period, cast.user(who), march_1)
      expect_answered(outcome)
      expect (outcome == "{teacher.name} {period}") == fits
      if fits {
        _ = strike_off(cast.office, cast.user(teacher), period, march_1)
      }
    }

    lessons[at].stay.person = ""
  }
}

// Then a late absence for the whole day gives each teacher a lesson for each class that was seen,
// apart from a period's second sitting, and leaves them out for every lesson at their school.
fn enter_everyone_late(cast: Cast, model: Model) {
  earlier = cast.lessons()
  for teacher in Teacher.all {
    expect scenes.late(cast.office, cast.user(teacher), march_1).contains(": ")
  }

  lessons = cast.lessons()
  expect earlier.all(lesson => lessons.has(lesson))
  for lesson in lessons.filter(each_one => not earlier.has(each_one)) {
    expect model.seen.has(Stay { ..lesson.stay, person: lesson.teacher.name })
  }

  expect Set.of(lessons.map(lesson => (lesson.teacher, lesson.period))) == model.periods_seen
  for lesson in lessons {
    for who in Teacher.all {
      outcome =
        record(cast.office, cast.user(lesson.teacher), lesson.period, cast.user(who), march_1)
      is_there = model.was_there(who, lesson.stay)

      // A bell that was rung before they came to the school, and then moved, was never theirs.
      is_unknown = model.has_moved[Int(who)] and model.has_new_bells[Int(lesson.stay.place)]
      if is_there and is_unknown and outcome != "away" {
        stay = Stay { ..lesson.stay, person: who.name }
        fits = not model.seen.any(class => stay.clashes_with(class))
        expect_answered(outcome)
        expect (outcome == "{lesson.teacher.name} {lesson.period}") == fits
        _ = strike_off(cast.office, cast.user(lesson.teacher), lesson.period, march_1)
      } else {
        expect outcome == if is_there { "away" } else { "not_eligible" }
      }
    }
  }
}

test "however a day changes, no class is lost, nobody is in two rooms, and whoever was free can be recorded" (
  steps: [Step; 16],
  next_day: Opening,
) {
  with_server(() => {
    var model = Model {}
    office = open_district()
    cast = Cast {
      office,
      sue: hire_substitute(office, "sue"),
      teachers: Teacher.all.map(
        each_one => hire_teacher(
          office,
          each_one.name,
          model.places[Int(each_one)].name,
          model.periods[Int(each_one)],
        )
      ),
    }

    for place in Place.all { expect cast.set_bells(place, :usual).status() == 200 }
    scenes.set_travel(office, travel_minutes)
    scenes.at(march_1, clock(model.minute))
    opening: List<Step> = [:set_out(:tom, true), :accept(:tia, :tom, 3), :claim(:tom)]
    for step in opening + steps[..] {
      if step is :half_an_hour | :an_hour and model.minute >= 14 * 60 { continue }
      take_step(cast, edit model, step)
      lessons = cast.lessons()
      expect_listed(model, lessons)
      for at, lesson in lessons {
        expect lesson.stay.person == "" or is_free(model, lessons, lesson.stay, at)
      }
    }

    model.pass(20)
    scenes.at("2027-03-02", "06:00")
    for place in Place.all { expect cast.set_bells(place, next_day).status() == 200 }
    try_every_stand_in(cast, model)
    enter_everyone_late(cast, model)
  })
}
