import server/scenarios
import ./scenes {
  Week, at, claim_job, decline, friday, hire_substitute, hire_teacher, jobs, march_1, monday,
  open_district, out, plan_week, set_travel, thursday, timetable, tuesday, uncovered, wednesday,
  with_server,
}

with scenarios

test "Monday's class is held for whoever had it on Friday, until 90 minutes before the bell" {
  with_server(() => {
    office = open_district()
    (tom, tia) =
      (hire_teacher(office, "tom", "north", [2, 3]), hire_teacher(office, "tia", "north", [1, 4]))
    (sue, sid) = (hire_substitute(office, "sue"), hire_substitute(office, "sid"))
    out(tom, "2027-03-05")
    _ = claim_job(sue, [tom], "2027-03-05")

    at("2027-03-08", "06:00")
    out(tom, "2027-03-08", part: "afternoon")
    out(tia, "2027-03-08")
    at("2027-03-08", "06:29")
    expect jobs(sue, "2027-03-08") == "afternoon: tom 3; whole: tia 1, tia 4"
    expect sue.api.get("/jobs").text_at("jobs.0.had_class") == "true"
    expect jobs(sid, "2027-03-08") == "whole: tia 1, tia 4"
    expect claim_job(sid, [tom], "2027-03-08") == "held"

    at("2027-03-08", "06:30")
    expect claim_job(sid, [tom], "2027-03-08") == "tom 3"
  })
}

test "a class isn't held for someone who declines it, is busy or has left" {
  with_server(() => {
    office = open_district()
    (tom, tia) =
      (hire_teacher(office, "tom", "north", [1]), hire_teacher(office, "tia", "north", [1]))
    (sue, sid) = (hire_substitute(office, "sue"), hire_substitute(office, "sid"))
    for teacher in [tom, tia] { out(teacher, march_1, through: "2027-03-02") }
    _ = claim_job(sue, [tom], march_1)
    expect claim_job(sid, [tom], "2027-03-02") == "held"
    match each(0..3) {
      0 => expect decline(sue, tom, "2027-03-02") == ""
      1 => expect claim_job(sue, [tia], "2027-03-02") == "tia 1"
      else => expect office.api.delete("/people/{sue.id}").status() == 200
    }

    expect claim_job(sid, [tom], "2027-03-02") == "tom 1"
  })
}

test "yesterday is the teacher's last teaching day" {
  with_server(() => {
    office = open_district()
    (tom, tia) =
      (hire_teacher(office, "tom", "north", [1]), hire_teacher(office, "tia", "north", [2]))
    (sue, sid) = (hire_substitute(office, "sue"), hire_substitute(office, "sid"))
    _ = office.api.post("/teachers/{tom.id}/timetables", timetable("north", [1], weekdays: [1, 3]))
    for teacher in [tom, tia] {
      for date in [march_1, "2027-03-03"] { out(teacher, date) }
      _ = claim_job(sue, [teacher], march_1)
    }

    // Tia teaches her own class on Tuesday, and Tom has none.
    expect jobs(sid, "2027-03-03") == "morning: tia 2"
  })
}

// Sue has Tom's Monday, and that afternoon he extends his absence through Friday.
fn extended_absence() -> Week {
  week = plan_week()
  out(week.tom, monday)
  expect claim_job(week.sue, [week.tom], monday) == "tom 1, tom 5"
  at(monday, "15:00")
  out(week.tom, tuesday, friday)
  week
}

test "the whole of an extended absence is held for whoever had the class" {
  with_server(() => {
    week = extended_absence()
    Week { tom, sue, sam, .. } = week
    expect jobs(sam, thursday) == "" and jobs(sue, thursday) == "whole: tom 1, tom 5"
    expect sue.api.get("/jobs?date={thursday}").text_at("jobs.0.had_class") == "true"
    expect claim_job(sam, [tom], wednesday, friday) == "held"
    expect claim_job(sue, [tom], tuesday, friday).count("tom") == 8
    expect week.pay_sue() == (26_000, 3_600)
  })
}

test "the later days open when the first day's hold ends" {
  with_server(() => {
    Week { tom, sue, sam, .. } = extended_absence()
    at(tuesday, "06:29")
    expect claim_job(sam, [tom], wednesday, friday) == "held"
    at(tuesday, "06:30")
    expect sue.api.get("/jobs?date={thursday}").text_at("jobs.0.had_class") == "false"
    expect claim_job(sam, [tom], wednesday, friday).count("tom") == 6
  })
}

test "a hold stops at the first day that its substitute declines" {
  with_server(() => {
    Week { tom, sue, sam, .. } = extended_absence()
    expect decline(sue, tom, thursday) == ""
    expect claim_job(sam, [tom], wednesday) == "held"
    expect claim_job(sam, [tom], friday) == "tom 1, tom 5"
    expect claim_job(sam, [tom], thursday) == "tom 1, tom 5"
  })
}

test "a substitute can give back the periods that haven't begun, and nobody else's" {
  with_server(() => {
    office = open_district()
    tom = hire_teacher(office, "tom", "north", [1, 2])
    (sue, sid) = (hire_substitute(office, "sue"), hire_substitute(office, "sid"))
    out(tom, march_1)
    _ = claim_job(sue, [tom], march_1)
    at(march_1, "08:30")
    expect decline(sid, tom, march_1) == "" and uncovered(office, "north", march_1) == ""
    expect decline(sue, tom, march_1) == "tom 2" and uncovered(office, "north", march_1) == "tom 2"
    expect claim_job(sid, [tom], march_1) == "tom 2"
  })
}

test "an hour before the bell, a morning and an afternoon become one job" {
  with_server(() => {
    office = open_district()
    (tom, tia) = (
      hire_teacher(office, "tom", "north", [1, 2, 3]),
      hire_teacher(office, "tia", "north", [2, 3, 4]),
    )
    sue = hire_substitute(office, "sue")
    out(tom, march_1, part: "morning")
    out(tia, march_1, part: "afternoon")
    at(march_1, "06:59")
    expect jobs(sue, march_1).split_text("; ").list().sorted()
      == ["afternoon: tia 3, tia 4", "morning: tom 1, tom 2"]

    at(march_1, "07:00")
    expect jobs(sue, march_1) == "whole: tom 1, tom 2, tia 3, tia 4"
    expect claim_job(sue, [tom], march_1) == "combined"
      and claim_job(sue, [tia], march_1) == "combined"
    expect claim_job(sue, [tom, tom], march_1) == "bad_request"
    expect claim_job(sue, [tom, tia], march_1) == "tom 1, tom 2, tia 3, tia 4"
  })
}

test "halves are only combined if the substitute can teach both and travel between them" {
  with_server(() => {
    office = open_district()
    (tom, ted) =
      (hire_teacher(office, "tom", "north", [2]), hire_teacher(office, "ted", "south", [3]))
    tia = hire_teacher(office, "tia", "north", [3], needs: "art")
    sue = hire_substitute(office, "sue")
    for teacher in [tom, ted, tia] { out(teacher, march_1) }
    at(march_1, "07:00")
    set_travel(office, 30)
    expect jobs(sue, march_1) == "whole: tom 2, ted 3"

    set_travel(office, 31)
    expect not jobs(sue, march_1).contains("whole")
    expect claim_job(sue, [tom, ted], march_1) == "no_time_to_travel"
    expect claim_job(sue, [tom], march_1) == "tom 2"
  })
}

test "a half day goes with the nearest other, and a pair is claimed whole or not at all" {
  with_server(() => {
    office = open_district()
    (tom, tia) =
      (hire_teacher(office, "tom", "north", [1]), hire_teacher(office, "tia", "north", [4]))
    (ted, tex) =
      (hire_teacher(office, "ted", "south", [1]), hire_teacher(office, "tex", "south", [4]))
    (sue, sid) = (hire_substitute(office, "sue"), hire_substitute(office, "sid"))
    for teacher in [tom, tia, ted, tex] { out(teacher, march_1) }
    set_travel(office, 10)
    at(march_1, "07:00")
    expect jobs(sue, march_1).split_text("; ").list().sorted()
      == ["whole: ted 1, tex 4", "whole: tom 1, tia 4"]

    expect claim_job(sid, [ted, tia], march_1) == "ted 1, tia 4"
    expect claim_job(sue, [tom, tia], march_1) == "taken"
      and uncovered(office, "north", march_1) == "tom 1"
    expect jobs(sue, march_1) == "whole: tom 1, tex 4"
  })
}
