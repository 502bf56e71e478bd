import server/scenarios
import ./scenes {
  User, Week, at, claim_job, four_periods, hire, hire_substitute, hire_teacher, march_1, monday,
  open_district, out, plan_week, record, run_pay, strike_off, timetable, tuesday, uncovered,
  with_server,
}

with scenarios

test "a principal replaces a substitute who didn't come with whoever stepped in" {
  with_server(() => {
    office = open_district()
    (tom, tia) =
      (hire_teacher(office, "tom", "north", [1, 2]), hire_teacher(office, "tia", "north", [2]))
    (sue, pat) =
      (hire_substitute(office, "sue"), hire(office, "pat", `"role":"principal","school":"north"`))
    out(tom, march_1)
    expect record(pat, tom, 1, tia, march_1) == "too_early"
    _ = claim_job(sue, [tom], march_1)

    at("2027-03-02", "09:00")
    expect record(pat, tom, 1, tia, march_1) == "taken"
    for period in [1, 2] {
      expect strike_off(pat, tom, period, march_1) == "tom {period}"
    }

    expect record(pat, tom, 1, tia, march_1) == "tom 1"
    expect record(pat, tom, 2, tia, march_1) == "same_time"
      and record(pat, tom, 2, pat, march_1) == "not_eligible"
    expect uncovered(pat, "north", march_1) == "tom 2"
    expect pat.api.get("/schools/north/lessons?date=2027-03-01").text_at("lessons.0.cover.name")
      == "tia"
  })
}

test "nobody else corrects a school's record" {
  with_server(() => {
    office = open_district()
    (tom, sue) = (hire_teacher(office, "tom", "north", [1]), hire_substitute(office, "sue"))
    out(tom, march_1)
    at(march_1, "09:00")
    for outsider in [tom, sue, hire(office, "sam", `"role":"principal","school":"south"`)] {
      expect record(outsider, tom, 1, sue, march_1) == "not_allowed"
      expect strike_off(outsider, tom, 1, march_1) == "not_allowed"
      expect outsider.api.get("/schools/north/lessons").status() == 403
    }
  })
}

test "a past period is checked against the bells of its own day" {
  with_server(() => {
    office = open_district()
    (tom, tia) =
      (hire_teacher(office, "tom", "north", [1, 2]), hire_teacher(office, "tia", "north", [1]))
    out(tom, march_1)

    // Period 1 is now when period 2 used to be. Changing it again doesn't lose Monday's bells.
    late_start = four_periods.replace("10:00", "11:00").replace("09:00", "10:50")
    for (date, starts) in [("03-02", "10:00"), ("03-02", "10:05"), ("03-03", "10:10")] {
      at("2027-{date}", "06:00")
      expect office.api.put("/schools/north", late_start.replace("08:00", starts)).status() == 200
    }

    expect record(office, tom, 1, tia, march_1) == "same_time"
    expect record(office, tom, 2, tia, march_1) == "tom 2"
  })
}

test "a teacher was still in a past class if its period has since been dropped" {
  with_server(() => {
    office = open_district()
    teachers = ["tom", "tia"].map(name => hire_teacher(office, name, "north", [4]))
    out(teachers[0], march_1)
    at("2027-03-02", "06:00")
    for teacher in teachers {
      _ = office.api.post("/teachers/{teacher.id}/timetables", timetable("north", [1]))
    }

    three_periods = four_periods.replace(`,{"starts":"14:00","ends":"15:00"}`, "")
    expect office.api.put("/schools/north", three_periods).status() == 200
    expect record(office, teachers[0], 4, teachers[1], march_1) == "same_time"
  })
}

test "a class that has begun still counts after a new timetable, new bells or a closure that day" {
  with_server(() => {
    office = open_district()
    (tom, tia) =
      (hire_teacher(office, "tom", "north", [1, 2]), hire_teacher(office, "tia", "north", [1]))
    out(tom, march_1)
    at(march_1, each("08:00", "16:00"))
    (method, path, body) = each(
      ("POST", "/teachers/{tia.id}/timetables", timetable("north", [4])),
      ("PUT", "/schools/north", four_periods.replace("08:00", "06:00").replace("09:00", "07:00")),
      ("POST", "/closures", `{"from":"2027-03-01","school":"north"}`),
      ("POST", "/closures", `{"from":"2027-03-01"}`),
    )

    for _ in 0..2 { expect office.api.call(method, path, body).status() == 200 }
    at("2027-03-02", "09:00")
    expect record(office, tom, 1, tia, march_1) == "same_time"
  })
}

test "a timetable that's entered after school doesn't stop that day's stand-in being recorded" {
  with_server(() => {
    office = open_district()
    (tom, tia) =
      (hire_teacher(office, "tom", "north", [1]), hire_teacher(office, "tia", "north", []))
    out(tom, march_1)
    at(march_1, "16:00")
    expect office.api.post("/teachers/{tia.id}/timetables", timetable("north", [1])).status() == 200
    expect record(office, tom, 1, tia, march_1) == "tom 1"
  })
}

test "a teacher who stood in and later went home can still be recorded" {
  with_server(() => {
    office = open_district()
    (tom, tia) =
      (hire_teacher(office, "tom", "north", [1, 3]), hire_teacher(office, "tia", "north", [4]))
    out(tom, march_1)
    at(march_1, "11:45")
    out(tia, march_1)
    at("2027-03-02", "09:00")
    expect record(office, tom, 1, tia, march_1) == "tom 1"
    expect record(office, tom, 3, tia, march_1) == "away"
  })
}

// ## Stand-ins as they were

type Standing = teacher | suited | unsuited | clerk | left

fn set_standing(office: User, person: User, standing: Standing) {
  path = "/people/{person.id}"
  details = match standing {
    :teacher => `"teacher"`
    :suited => `"substitute","credentials":["math"]`
    :unsuited => `"substitute"`
    :clerk => `"payroll"`
    :left => {
      _ = office.api.delete(path)
      return
    }
  }

  _ = office.api.put(path, "\{\"name\":\"cal\",\"role\":{details}}")
}

// Cal changes before the period, as it begins and after it. Leaving is for good.
test "a stand-in is judged and paid as they were when the period began, or else as they are" (
  standings: [Standing; 3],
) {
  with_server(() => {
    Week { office, clerk, tom, .. } = plan_week()
    cal = hire_teacher(office, "cal", "north", [])
    out(tom, monday)
    for step, time in ["07:59", "08:00", "15:00"] {
      at(monday, time)
      set_standing(office, cal, standings[step])
    }

    present = if standings.has(:left) { Standing.left } else { standings[2] }
    counted = if standings[0] is :teacher | :suited { standings[0] } else { present }
    outcome = record(office, tom, 1, cal, monday)
    at(tuesday, "09:00")
    expect (counted, outcome, run_pay(clerk, monday)) is (:teacher, "tom 1", "cal 3000")
      | (:suited, "tom 1", "cal 2000")
      | (:unsuited, "unqualified", "")
      | (:clerk | :left, "not_eligible", "")
  })
}

test "someone who had no account then, or taught at another school, is judged as they are now" {
  with_server(() => {
    Week { office, tom, .. } = plan_week()
    ted = hire_teacher(office, "ted", "south", [])
    out(tom, monday)
    at(tuesday, "09:00")
    (sid, sal) = (hire_substitute(office, "sid"), hire_substitute(office, "sal"))
    set_standing(office, sal, :left)
    expect record(office, tom, 1, sal, monday) == "not_eligible"
    expect record(office, tom, 1, sid, monday) == "tom 1"

    expect record(office, tom, 5, ted, monday) == "not_eligible"
    set_standing(office, ted, :suited)
    expect record(office, tom, 5, ted, monday) == "tom 5"
  })
}

test "a lost credential doesn't count for a period that's still to come, even if the clocks go back" {
  with_server(() => {
    Week { office, tom, sue, .. } = plan_week()
    out(tom, monday)
    at(monday, "13:30")
    set_standing(office, sue, :unsuited)
    expect office.api.put("/district", `{"time_zone":"America/Chicago"}`).status() == 200
    expect claim_job(sue, [tom], monday) == "unqualified"
    expect record(office, tom, 5, sue, monday) == "unqualified"
    expect record(office, tom, 1, sue, monday) == "tom 1"
  })
}

test "a teacher who stood in before moving to another school is recorded and paid" {
  (travel_minutes, outcome, pay) = each((10, "tom 1", "tia 3500"), (120, "no_time_to_travel", ""))
  with_server(() => {
    week = plan_week(colleague_cents: 3500)
    Week { office, clerk, tom, tia, .. } = week
    pat = scenes.hire_principal(office)
    week.open_south(travel_minutes)
    out(tom, monday)
    at(monday, "08:55")
    expect week.move(tia) == "ok"
    at(monday, "15:00")
    expect record(pat, tom, 1, tia, monday) == outcome
    expect record(pat, tom, 5, tia, monday) == "not_eligible"
    at("2027-03-13", "09:00")
    expect run_pay(clerk, scenes.friday) == pay
  })
}

// Cal has no classes. Tom's are at 08:00 and 13:00, and Ted's at 10:00 and 11:00.
test "a teacher qualifies at the school that they had as a period began, and at their last" {
  (moves, expected) = each(
    ([("07:59", "south")][..], "ted 1, ted 2"),
    ([("08:00", "south")][..], "tom 1, ted 1, ted 2"),
    ([("09:00", "south"), ("10:00", "north")][..], "tom 1, tom 5, ted 1"),
    ([("10:10", "south"), ("10:20", "north")][..], "tom 1, tom 5"),
    ([("10:10", "south"), ("11:10", "east")][..], "tom 1, ted 2"),
  )

  with_server(() => {
    week = plan_week()
    Week { office, tom, .. } = week
    week.open_south()
    expect scenes.set_hours(office, "east", [8]).status() == 200
    (ted, cal) =
      (hire_teacher(office, "ted", "south", [1, 2]), hire_teacher(office, "cal", "north", []))
    for teacher in [tom, ted] { out(teacher, monday) }
    for (time, school) in moves {
      at(monday, time)
      expect office.api.post("/teachers/{cal.id}/timetables", timetable(school, [])).status() == 200
    }

    at(tuesday, "09:00")
    outcomes = [(tom, 1), (tom, 5), (ted, 1), (ted, 2)].map(
      ((teacher, period)) => record(office, teacher, period, cal, monday)
    )
    expect outcomes.filter(outcome => outcome != "not_eligible").join(", ") == expected
  })
}
