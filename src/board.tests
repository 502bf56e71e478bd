import server/scenarios
import ./scenes {
  at, claim_job, decline, hire_substitute, hire_teacher, jobs, open_district, out, timetable,
  uncovered, with_server,
}

with scenarios

test "Monday's class is held for whoever had it on Friday, until 90 minutes before the bell" {
  with_server(() => {
    office = open_district()
    (tom, tia) =
      (hire_teacher(office, "tom", "north", [2, 3]), hire_teacher(office, "tia", "north", [1, 4]))
    (sue, sid) = (hire_substitute(office, "sue"), hire_substitute(office, "sid"))
    out(tom, "2027-03-05")
    _ = claim_job(sue, [tom], "2027-03-05")

    at("2027-03-08", "06:00")
    out(tom, "2027-03-08", part: "afternoon")
    out(tia, "2027-03-08")
    at("2027-03-08", "06:29")
    expect jobs(sue, "2027-03-08") == "afternoon: tom 3; whole: tia 1, tia 4"
    expect sue.api.get("/jobs").text_at("jobs.0.had_class") == "true"
    expect jobs(sid, "2027-03-08") == "whole: tia 1, tia 4"
    expect claim_job(sid, [tom], "2027-03-08") == "held"

    at("2027-03-08", "06:30")
    expect claim_job(sid, [tom], "2027-03-08") == "tom 3"
  })
}

test "a class isn't held for someone who declines it, is busy or has left" {
  with_server(() => {
    office = open_district()
    (tom, tia) =
      (hire_teacher(office, "tom", "north", [1]), hire_teacher(office, "tia", "north", [1]))
    (sue, sid) = (hire_substitute(office, "sue"), hire_substitute(office, "sid"))
    for teacher in [tom, tia] { out(teacher, through: "2027-03-02") }
    _ = claim_job(sue, [tom])
    expect claim_job(sid, [tom], "2027-03-02") == "held"
    match each(0..3) {
      0 => expect decline(sue, tom, "2027-03-02") == ""
      1 => expect claim_job(sue, [tia], "2027-03-02") == "tia 1"
      else => expect office.api.delete("/people/{sue.id}").status() == 200
    }

    expect claim_job(sid, [tom], "2027-03-02") == "tom 1"
  })
}

test "yesterday is the teacher's last teaching day" {
  with_server(() => {
    office = open_district()
    (tom, tia) =
      (hire_teacher(office, "tom", "north", [1]), hire_teacher(office, "tia", "north", [2]))
    (sue, sid) = (hire_substitute(office, "sue"), hire_substitute(office, "sid"))
    _ = office.api.post("/teachers/{tom.id}/timetables", timetable("north", [1], weekdays: [1, 3]))
    for teacher in [tom, tia] {
      for date in ["2027-03-01", "2027-03-03"] { out(teacher, date) }
      _ = claim_job(sue, [teacher])
    }

    // Tia teaches her own class on Tuesday, and Tom has none.
    expect jobs(sid, "2027-03-03") == "morning: tia 2"
  })
}

test "a substitute can give back the periods that haven't begun, and nobody else's" {
  with_server(() => {
    office = open_district()
    tom = hire_teacher(office, "tom", "north", [1, 2])
    (sue, sid) = (hire_substitute(office, "sue"), hire_substitute(office, "sid"))
    out(tom)
    _ = claim_job(sue, [tom])
    at("2027-03-01", "08:30")
    expect decline(sid, tom) == "" and uncovered(office) == ""
    expect decline(sue, tom) == "tom 2" and uncovered(office) == "tom 2"
    expect claim_job(sid, [tom]) == "tom 2"
  })
}
