import json
import server/scenarios
import ./scenes {
  User, accept, at, claim_job, four_periods, hire_substitute, hire_teacher, march_1, open_district,
  out, periods, set_travel, timetable, uncovered, with_server,
}

import ./state { Bell }
import ./wall { Time }

with scenarios

test "a longer journey releases the lessons that can no longer be reached" {
  with_server(() => {
    office = open_district()
    (tom, ted) =
      (hire_teacher(office, "tom", "north", [2]), hire_teacher(office, "ted", "south", [3, 4]))
    sue = hire_substitute(office, "sue")
    set_travel(office, 30)
    for teacher in [tom, ted] {
      out(teacher, march_1)
      _ = claim_job(sue, [teacher], march_1)
    }

    at(march_1, "10:30")
    set_travel(office, 31)
    expect uncovered(office, "south", march_1) == "ted 3"
      and uncovered(office, "north", march_1) == ""
  })
}

test "new bells release a lesson that now clashes, and keep the rest" {
  with_server(() => {
    office = open_district()
    (tom, ted) =
      (hire_teacher(office, "tom", "north", [1, 2]), hire_teacher(office, "ted", "south", [3]))
    sue = hire_substitute(office, "sue")
    set_travel(office, 30)
    for teacher in [tom, ted] {
      out(teacher, march_1)
      _ = claim_job(sue, [teacher], march_1)
    }

    expect office.api.put("/schools/north", four_periods.replace("11:30", "11:31")).status() == 200
    expect uncovered(office, "south", march_1) == "ted 3"
      and uncovered(office, "north", march_1) == ""
  })
}

test "a class that now needs another credential loses its substitute" {
  with_server(() => {
    office = open_district()
    (tom, sue) = (hire_teacher(office, "tom", "north", [1]), hire_substitute(office, "sue"))
    out(tom, march_1, through: "2027-03-02")
    _ = claim_job(sue, [tom], march_1, through: "2027-03-02")
    art = timetable("north", [1], needs: "art", from: "2027-03-02")
    expect office.api.post("/teachers/{tom.id}/timetables", art).status() == 200
    expect uncovered(office, "north", march_1) == ""
      and uncovered(office, "north", "2027-03-02") == "tom 1"
  })
}

test "someone who leaves, or loses a credential or their role, keeps only what has begun" {
  with_server(() => {
    office = open_district()
    (tom, sue) = (hire_teacher(office, "tom", "north", [1, 2]), hire_substitute(office, "sue"))
    out(tom, march_1)
    _ = claim_job(sue, [tom], march_1)
    at(march_1, "08:00")
    (method, body) = each(
      ("DELETE", ""),
      ("PUT", `{"name":"Sue","role":"substitute"}`),
      ("PUT", `{"name":"Sue","role":"teacher"}`),
    )

    expect office.api.call(method, "/people/{sue.id}", body).status() == 200
    expect uncovered(office, "north", march_1) == "tom 2"
  })
}

test "a teacher isn't given a class of their own while they're covering another" {
  with_server(() => {
    office = open_district()
    (tom, tia) =
      (hire_teacher(office, "tom", "north", [2]), hire_teacher(office, "tia", "north", []))
    out(tom, march_1)
    at(march_1, "09:00")
    _ = accept(tia, tom, 2, march_1)
    at(march_1, "10:30")
    path = "/teachers/{tia.id}/timetables"
    expect office.api.post(path, timetable("north", [2])).status() == 409
    expect office.api.post(path, timetable("south", [3])).status() == 409
    expect office.api.post(path, timetable("north", [3])).status() == 200
    expect office.api.post(path, timetable("north", [2], from: "2027-03-02")).status() == 200
  })
}

test "a lesson that new bells move into the past loses its cover, who may be in another room" {
  with_server(() => {
    office = open_district()
    (tom, sue) = (hire_teacher(office, "tom", "north", [1, 2]), hire_substitute(office, "sue"))
    out(tom, march_1)
    _ = claim_job(sue, [tom], march_1)
    at(march_1, "08:45")
    earlier = four_periods.replace("09:00", "08:30").replace("10:00", "08:40")
    expect office.api.put("/schools/north", earlier).status() == 200
    expect uncovered(office, "north", march_1) == "tom 2"
  })
}

test "a lesson isn't released for clashing with one that's released too" {
  with_server(() => {
    office = open_district()
    (tom, ted) =
      (hire_teacher(office, "tom", "north", [1, 3, 4]), hire_teacher(office, "ted", "south", [2]))
    sue = hire_substitute(office, "sue")
    set_travel(office, 30)
    for teacher in [tom, ted] { out(teacher, march_1) }
    expect claim_job(sue, [tom, ted], march_1) == "tom 1, ted 2, tom 3, tom 4"

    set_travel(office, 61)
    expect uncovered(office, "south", march_1) == "ted 2"
      and uncovered(office, "north", march_1) == ""
  })
}

// ## What a change releases

type Place = north | south

// `later_bells` are south's, and the last two change the teacher of that period.
type Change = journey(Int) | later_bells(Int) | moves(Int) | needs_art(Int)

// Sue covers each period of the day for a different teacher.
data Day { places: [Place; 4], journey: Int = 30, delay: Int = 0, needs_art: Int? = none }

const usual_bells: List<(Int, Int)> = [(480, 540), (600, 690), (720, 780), (840, 900)]

fn Day.bell(self, period: Int) -> (Int, Int) {
  (starts, ends) = usual_bells[period - 1]
  if @places[period - 1] is :south { (starts + @delay, ends + @delay) } else { (starts, ends) }
}

// Sue goes through her day, and takes each period that she can teach and get to.
fn Day.possible(self) -> List<Int> {
  var taken = List<Int>()
  for period in 1..=4 {
    is_in_time = taken.all(earlier => {
      minutes = if @places[earlier - 1] == @places[period - 1] { 0 } else { @journey }
      @bell(earlier).1 + minutes <= @bell(period).0
    })

    if is_in_time and @needs_art != period { taken.push(period) }
  }

  taken
}

fn make_change(office: User, teachers: [User], edit day: Day, change: Change) {
  match change {
    :journey(minutes) => {
      day.journey = minutes
      set_travel(office, minutes)
    }
    :later_bells(minutes) => {
      day.delay = minutes
      bells = usual_bells.map(((starts, ends)) => Bell {
        starts: Time { minute: starts + minutes },
        ends: Time { minute: ends + minutes },
      })

      body = json.object().put("name", "A").put("periods", bells).finish()
      expect office.api.put("/schools/south", body).status() == 200
    }
    :moves(period) | :needs_art(period) => {
      edit place = day.places[period - 1]
      if change is :moves(_) {
        place = if place is :north { :south } else { :north }
      }

      body = timetable(place.name, [period], if change is :moves(_) { "math" } else { "art" })
      if change is :needs_art(_) { day.needs_art = period }
      expect office.api.post("/teachers/{teachers[period - 1].id}/timetables", body).status() == 200
    }
  }
}

test "after a change, a substitute keeps each lesson that they can still teach and get to" {
  places = [each(Place.all), each(Place.all), each(Place.all), each(Place.all)]

  // The breaks between periods are 60, 30 and 60 minutes.
  change = match each(0..4) {
    0 => Change.journey(each(31, 60, 61, 181))
    1 => :later_bells(each(1, 31))
    2 => :moves(each(1..=4))
    else => :needs_art(each(1..=4))
  }

  with_server(() => {
    var day = Day { places }
    office = open_district()
    sue = hire_substitute(office, "sue")
    set_travel(office, day.journey)
    teachers = List.filled_by(4, at => hire_teacher(office, "t{at + 1}", places[at].name, [at + 1]))
    for teacher in teachers {
      out(teacher, march_1)
      _ = claim_job(sue, [teacher], march_1)
    }

    make_change(office, teachers, edit day, change)
    expect periods(sue.api.get("/me/lessons?from=2027-03-01"))
      == day.possible().map(period => "t{period} {period}").join(", ")
  })
}
