import server/scenarios
import ./scenes { four_periods, hire, hire_teacher, open_district, timetable, with_server }

with scenarios

test "a teacher has a timetable for each term, which colleagues don't see" {
  with_server(() => {
    office = open_district()
    (tom, tia) =
      (hire_teacher(office, "tom", "north", [1, 2]), hire_teacher(office, "tia", "north", []))
    path = "/teachers/{tom.id}/timetables"
    expect office.api.post(path, timetable("south", [4], from: "2027-04-05")).status() == 200

    seen = tom.api.get(path)
    expect seen.text_at("timetables.0.from") == "2027-03-01"
    expect seen.int_at("timetables.0.classes.size") == 10
    expect seen.text_at("timetables.1.school") == "south"
    expect tia.api.get(path).status() == 403
    expect tom.api.post(path, timetable("north", [])).status() == 403
  })
}

test "a timetable has to be one that can be taught" {
  with_server(() => {
    office = open_district()
    tom = hire_teacher(office, "tom", "north", [1])
    path = "/teachers/{tom.id}/timetables"
    expect office.api.post(path, timetable("north", [1, 1])).status() == 400
    expect office.api.post(path, timetable("north", [5])).status() == 400
    expect office.api.post(path, timetable("east", [1])).status() == 400
    expect office.api.post(path, timetable("north", [1], from: "2027-02-28")).status() == 400

    sue = hire(office, "sue", `"role":"substitute"`)
    expect office.api.post("/teachers/{sue.id}/timetables", timetable("north", [1])).status() == 409
  })
}

test "a school can't drop a period that somebody teaches" {
  with_server(() => {
    office = open_district()
    tom = hire_teacher(office, "tom", "north", [4])
    three_periods = four_periods.replace(`,{"starts":"14:00","ends":"15:00"}`, "")
    expect office.api.put("/schools/north", three_periods).text_at("error") == "period_in_use"
    expect office.api.put("/schools/south", three_periods).status() == 200

    expect office.api.post("/teachers/{tom.id}/timetables", timetable("north", [3])).status() == 200
    expect office.api.put("/schools/north", three_periods).status() == 200
  })
}
