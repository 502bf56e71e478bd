import server/scenarios
import ./scenes {
  Week, at, four_periods, hire, hire_teacher, march_1, monday, open_district, out, plan_week,
  timetable, tuesday, uncovered, with_server,
}

with scenarios

test "a teacher has a timetable for each term, which colleagues don't see" {
  with_server(() => {
    office = open_district()
    (tom, tia) =
      (hire_teacher(office, "tom", "north", [1, 2]), hire_teacher(office, "tia", "north", []))
    path = "/teachers/{tom.id}/timetables"
    expect office.api.post(path, timetable("south", [4], from: "2027-04-05")).status() == 200

    seen = tom.api.get(path)
    expect seen.text_at("timetables.0.from") == march_1
    expect seen.int_at("timetables.0.classes.size") == 10
    expect seen.text_at("timetables.1.school") == "south"
    expect tia.api.get(path).status() == 403
    expect tom.api.post(path, timetable("north", [])).status() == 403
  })
}

test "a timetable has to be one that can be taught" {
  with_server(() => {
    office = open_district()
    tom = hire_teacher(office, "tom", "north", [1])
    path = "/teachers/{tom.id}/timetables"
    expect office.api.post(path, timetable("north", [1, 1])).status() == 400
    expect office.api.post(path, timetable("north", [5])).status() == 400
    expect office.api.post(path, timetable("east", [1])).status() == 400
    expect office.api.post(path, timetable("north", [1], from: "2027-02-28")).status() == 400

    sue = hire(office, "sue", `"role":"substitute"`)
    expect office.api.post("/teachers/{sue.id}/timetables", timetable("north", [1])).status() == 409
  })
}

test "a school can't drop a period that somebody teaches" {
  with_server(() => {
    office = open_district()
    tom = hire_teacher(office, "tom", "north", [4])
    three_periods = four_periods.replace(`,{"starts":"14:00","ends":"15:00"}`, "")
    expect office.api.put("/schools/north", three_periods).text_at("error") == "period_in_use"
    expect office.api.put("/schools/south", three_periods).status() == 200

    expect office.api.post("/teachers/{tom.id}/timetables", timetable("north", [3])).status() == 200
    expect office.api.put("/schools/north", three_periods).status() == 200
  })
}

test "an absent teacher's lessons follow them to another school before their first class" {
  with_server(() => {
    week = plan_week()
    Week { office, tom, .. } = week
    week.open_south()
    out(tom, monday)
    at(monday, "07:59")
    expect week.move(tom) == "ok"
    expect uncovered(office, "south", monday) == "tom 1, tom 2"
    expect uncovered(office, "north", monday) == ""
  })
}

test "once one of a teacher's classes has begun, they can't change school until tomorrow" {
  (time, is_out, from) = (each("08:00", "09:00"), each(true, false), each(none, some(monday)))
  with_server(() => {
    week = plan_week()
    Week { office, tom, .. } = week
    week.open_south()
    if is_out { out(tom, monday) }
    at(monday, time)
    path = "/teachers/{tom.id}/timetables"
    saved = office.api.get(path).body
    expect week.move(tom, from) == "day_begun"

    refused = office.api.post(path, timetable("south", []))
    expect refused.status() == 409 and refused.text_at("message").contains("from tomorrow")
    expect office.api.get(path).body == saved
    expect uncovered(office, "north", monday) == if is_out { "tom 1, tom 5" } else { "" }
    expect week.move(tom, tuesday) == "ok"
    expect office.api.post(path, timetable("north", [1, 4])).status() == 200
  })
}
