import server/scenarios
import ./scenes {
  User, Week, absence_on, at, claim_job, four_periods, hire, hire_principal, hire_teacher, late,
  march_1, monday, open_district, out, plan_week, record, run_pay, statement, strike_off, take_back,
  timetable, trail, tuesday, uncovered, with_server,
}

with scenarios

test "a principal enters the periods that a report came too late for, and their stand-in is paid" {
  with_server(() => {
    Week { office, clerk, tom, tia, .. } = plan_week(colleague_cents: 3500)
    pat = hire_principal(office)
    at(monday, "10:05")
    out(tom, monday)
    expect absence_on(tom, monday) == "whole: tom 5"
    expect late(tom, tom, monday) == "not_allowed" and late(pat, tom, monday, [4]) == "bad_request"
    expect late(pat, tom, monday) == "whole: tom 1, tom 5"
    expect record(pat, tom, 1, tia, monday, note: "Stood in") == "tom 1"
    expect trail(pat, monday) == "late_absence 8 tom [1, 2, 3], recorded 8 tom [1] tia"

    at("2027-03-13", "09:00")
    expect run_pay(clerk, scenes.friday) == "tia 3500"
    expect statement(tia, scenes.friday, tia) == "8/1 colleague 3500"
  })
}

test "a late absence is for periods that have begun, on a school day in the past year" {
  with_server(() => {
    Week { office, clerk, tom, sue, .. } = plan_week()
    pat = hire_principal(office)
    at(tuesday, "07:59")
    for date in [tuesday, scenes.wednesday, "2027-03-07", "2026-03-06", "9999-12-31"] {
      expect late(pat, tom, date) == "bad_request"
    }

    for missed in [List<Int>(), [0], [1, 6], [21]] {
      expect late(pat, tom, monday, missed) == "bad_request"
    }

    expect office.api.post("/teachers/{tom.id}/late-absences", `{"date":"2027-03-08"}`).status()
      == 400
    expect late(office, sue, monday) == "no_timetable"
    expect late(office, User { ..tom, id: "nobody" }, monday) == "not_found"
    for outsider in [clerk, sue, hire_principal(office, "south")] {
      expect late(outsider, tom, monday) == "not_allowed"
    }

    expect trail(office, monday, tuesday) == ""
    at(tuesday, "08:00")
    expect late(pat, tom, tuesday) == "morning: tom 1"
    expect late(pat, tom, monday, [5, 4, 5]) == "whole: tom 5"
    expect trail(pat, monday, tuesday) == "late_absence 9 tom [1], late_absence 8 tom [4, 5]"
  })
}

test "a teacher is away for just the periods of a late absence, whatever is taken back" {
  with_server(() => {
    Week { office, tom, tia, .. } = plan_week()
    cal = hire_teacher(office, "cal", "north", [])
    for teacher in [tom, tia] { out(teacher, monday) }
    if each(true, false) { out(cal, monday) }
    at(monday, "09:10")
    expect late(office, cal, monday, [2]).ends_with(": ")
    expect take_back(cal, cal, monday, "whole").status() == 200
    expect absence_on(cal, monday) == "morning: "
    expect record(office, tia, 2, cal, monday) == "away"
    expect record(office, tom, 1, cal, monday) == "tom 1"
    expect record(office, tia, 3, cal, monday) == "tia 3"
  })
}

test "a late absence leaves lessons as they are, and isn't on the trail if it changes nothing" {
  with_server(() => {
    Week { office, tom, tia, sue, .. } = plan_week()
    out(tom, monday)
    _ = claim_job(sue, [tom], monday)
    at(each(monday, tuesday), "15:00")
    expect late(office, tom, monday) == "whole: tom 1, tom 5"
    expect uncovered(office, "north", monday) == ""
    for _ in 0..2 { expect late(office, tia, monday, [2]) == "morning: tia 2" }
    expect trail(office, monday) == "late_absence 8 tia [2]"
  })
}

test "a late absence goes by the day as it ran" {
  with_server(() => {
    Week { office, tom, tia, .. } = plan_week()
    (pat, art) = (hire_principal(office), hire(office, "art", `"role":"substitute"`))
    (time, method, path, body, missed) = each(
      ("08:30", "POST", "/closures", "\{\"from\":\"{monday}\"}", "whole: tom 1"),
      ("07:00", "POST", "/closures", "\{\"from\":\"{monday}\"}", "whole: "),
      (
        "16:00",
        "POST",
        "/teachers/{tom.id}/timetables",
        timetable("north", [2], "art"),
        "whole: tom 1, tom 5",
      ),
    )

    at(monday, time)
    expect office.api.call(method, path, body).status() == 200
    at(tuesday, "09:00")
    expect late(hire_principal(office, "south"), tom, monday) == "not_allowed"
    expect late(pat, tom, monday) == missed
    if missed.contains("tom 1") {
      expect record(pat, tom, 1, art, monday) == "unqualified"
      expect record(pat, tom, 1, tia, monday) == "tom 1"
    }
  })
}

test "a late absence for a free period goes by the bells that were rung" {
  with_server(() => {
    office = open_district()
    (tom, tia) =
      (hire_teacher(office, "tom", "north", [1, 2]), hire_teacher(office, "tia", "north", []))
    out(tom, march_1)
    at(march_1, "16:00")
    expect record(office, tom, 2, tia, march_1) == "tom 2"

    // Period 1 is now when period 2 was.
    later =
      four_periods.replace("10:00", "11:00").replace("09:00", "10:50").replace("08:00", "10:00")
    expect office.api.put("/schools/north", later).status() == 200
    expect late(office, tia, march_1, [2]) == "covering"
    expect late(office, tia, march_1, [1]) == "morning: "
    expect record(office, tom, 1, tia, march_1) == "away"
  })
}

test "a teacher who changed school after hours is away for the periods of both" {
  with_server(() => {
    Week { office, .. } = plan_week()
    (ted, cal) =
      (hire_teacher(office, "ted", "south", [3]), hire_teacher(office, "cal", "north", []))
    out(ted, monday)
    at(monday, "16:00")
    expect office.api.post("/teachers/{cal.id}/timetables", timetable("south", [])).status() == 200
    expect late(office, cal, monday) == "whole: "
    expect record(office, ted, 3, cal, monday) == "away"
  })
}

test "a principal can't make lessons of a teacher's classes at their other school that day" {
  with_server(() => {
    week = plan_week()
    Week { office, tia, .. } = week
    week.open_south()
    at(monday, "08:55")
    expect week.move(tia) == "ok"
    at(tuesday, "09:00")
    expect late(hire_principal(office), tia, monday) == "morning: "
    expect late(hire_principal(office, "south"), tia, monday) == "morning: tia 1, tia 2"
  })
}

test "the preference follows a late absence and its cover at once" {
  with_server(() => {
    Week { office, tom, sue, sam, .. } = plan_week()
    out(tom, tuesday)
    at(monday, "20:00")
    _ = late(office, tom, monday)
    expect scenes.jobs(sam, tuesday) == "whole: tom 1, tom 5"
    _ = record(office, tom, 1, sue, monday, note: "Stood in")
    expect scenes.jobs(sam, tuesday) == "" and scenes.jobs(sue, tuesday) == "whole: tom 1, tom 5"
    _ = strike_off(office, tom, 1, monday, note: "No show")
    expect scenes.jobs(sam, tuesday) == "whole: tom 1, tom 5"
  })
}
