import server/scenarios
import ./scenes {
  Week, accept, at, claim_job, friday, hire_teacher, late, monday, new_york, out, periods,
  plan_week, record, run_pay, set_closure, set_hours, set_zone, take_back, timetable, tuesday,
  uncovered, with_server,
}

with scenarios

test "classes that were entered in the wrong zone count once it's put right" {
  with_server(() => {
    at(monday, "06:00")
    Week { office, clerk, tom, tia, sue, .. } = plan_week(3500, "UTC")
    ted = hire_teacher(office, "ted", "north", [1])
    at(monday, "06:10")
    set_zone(office, new_york)
    out(tom, monday)

    at(monday, "07:35")
    expect periods(ted.api.get("/offers")) == "tom 5"
    expect accept(ted, tom, 1, monday) == "same_time"
    at(monday, "15:00")
    expect late(office, tia, monday, [2, 3]) == "morning: tia 2, tia 3"
    expect record(office, tia, 2, sue, monday) == "tia 2"
    at("2027-03-13", "09:00")
    expect run_pay(clerk, friday) == "sue 2000"
  })
}

test "a report that was made in the wrong zone gains its morning once that's put right" {
  with_server(() => {
    at(monday, "06:00")
    Week { office, tom, sue, .. } = plan_week(3500, "UTC")
    out(tom, monday)
    expect uncovered(office, "north", monday) == "tom 5"
    at(monday, "06:10")
    set_zone(office, new_york)
    expect uncovered(office, "north", monday) == "tom 1, tom 5"
    expect claim_job(sue, [tom], monday) == "tom 1, tom 5"
  })
}

test "a class counts though it was entered the evening before, in a zone where it was over" {
  with_server(() => {
    Week { office, tom, .. } = plan_week()
    at("2027-03-07", "21:00")
    set_zone(office, "Asia/Tokyo")
    ted = hire_teacher(office, "ted", "north", [1])
    at("2027-03-07", "21:10")
    set_zone(office, new_york)
    out(tom, monday)
    at(monday, "07:35")
    expect accept(ted, tom, 1, monday) == "same_time"
  })
}

test "a class that hasn't begun in the new zone goes by the present bells" {
  with_server(() => {
    Week { office, tom, tia, .. } = plan_week()
    out(tom, monday)
    at(monday, "06:00")
    set_zone(office, "UTC")
    expect set_hours(office, "north", [9, 10, 11, 12, 13]).status() == 200
    set_zone(office, new_york)
    at(monday, "15:00")
    expect office.api.get("/schools/north/lessons").text_at("lessons.0.starts") == "09:00"
    expect record(office, tom, 1, tia, monday) == "tom 1"
  })
}

// Ted's class is at 08:00, but it's 11:00 in the district's zone when he's recorded for Tom's.
test "cover that clashes in the new zone goes back on the board, unless it has begun" {
  (time, left) = each(("07:59", "tom 1, tom 5"), ("08:00", "tom 5"))
  with_server(() => {
    Week { office, tom, .. } = plan_week()
    out(tom, monday)
    at(monday, "06:00")
    set_zone(office, "UTC")
    ted = hire_teacher(office, "ted", "north", [1])
    expect record(office, tom, 1, ted, monday) == "tom 1"
    at(monday, time)
    set_zone(office, new_york)
    expect uncovered(office, "north", monday) == left

    // A clash that stays doesn't hold up another change, unless that makes a new one.
    path = "/teachers/{ted.id}/timetables"
    expect office.api.post(path, timetable("north", [1, 2])).status() == 200
    expect set_hours(office, "north", [7, 8, 10, 11, 13]).status() == 200
    longer = `{"name":"A","periods":[{"starts":"07:00","ends":"07:50"},`
      + `{"starts":"08:30","ends":"09:20"},{"starts":"10:00","ends":"10:50"},`
      + `{"starts":"11:00","ends":"11:50"},{"starts":"13:00","ends":"13:50"}]}`
    expect office.api.put("/schools/north", longer).status()
      == if time == "08:00" { 409 } else { 200 }
  })
}

test "a return counts as made at the new time, and a late absence stays" {
  (time, missed) = each(("07:59", "tia 3"), ("08:10", "tom 1, tia 3"))
  with_server(() => {
    Week { office, tom, tia, .. } = plan_week()
    out(tom, monday)
    at(monday, "06:00")
    set_zone(office, "UTC")
    expect take_back(tom, tom, monday).status() == 200
    expect late(office, tia, monday, [3]) == "morning: tia 3"
    at(monday, time)
    set_zone(office, new_york)
    expect take_back(tia, tia, monday).status() == 200
    expect uncovered(office, "north", monday) == missed
    expect record(office, tia, 3, tom, monday) == "tia 3"
  })
}

test "someone who lost a credential in the wrong zone hasn't got it for a later period" {
  with_server(() => {
    Week { office, tom, sue, .. } = plan_week()
    out(tom, monday)
    _ = claim_job(sue, [tom], monday)
    at(monday, "06:00")
    set_zone(office, "UTC")
    expect office.api.put("/people/{sue.id}", `{"name":"sue","role":"substitute"}`).status() == 200
    set_zone(office, new_york)
    expect uncovered(office, "north", monday) == "tom 1, tom 5"
    at(monday, "15:00")
    expect record(office, tom, 1, sue, monday) == "unqualified"
  })
}

test "a teacher who changed school in the wrong zone isn't at the first for a later period" {
  with_server(() => {
    week = plan_week()
    Week { office, tom, .. } = week
    week.open_south()
    cal = hire_teacher(office, "cal", "north", [])
    out(tom, monday)
    at(monday, "06:00")
    set_zone(office, "UTC")
    expect week.move(cal) == "ok"
    set_zone(office, new_york)
    at(monday, "15:00")
    expect record(office, tom, 1, cal, monday) == "not_eligible"
  })
}

// It's 01:30 on Tuesday in Tokyo.
test "bells that were entered a day ahead apply to the rest of today, unless they drop a class" {
  (hours, starts) = each(([8, 9, 10, 11, 14][..], "14:00"), ([8, 9, 10, 11][..], "13:00"))
  with_server(() => {
    Week { office, tom, .. } = plan_week()
    out(tom, monday)
    at(monday, "11:30")
    set_zone(office, "Asia/Tokyo")
    expect office.api.post("/teachers/{tom.id}/timetables", timetable("north", [1])).status() == 200
    expect set_hours(office, "north", hours).status() == 200
    set_zone(office, new_york)
    listed = office.api.get("/schools/north/lessons")
    expect periods(listed) == "tom 1, tom 5" and listed.text_at("lessons.1.starts") == starts
  })
}

test "a closure that was entered late, a day ahead, applies to the rest of today" {
  with_server(() => {
    Week { office, tom, tia, .. } = plan_week()
    out(tom, monday)
    at(monday, "11:30")
    set_zone(office, "Asia/Tokyo")
    expect set_closure(office, monday).status() == 200
    expect uncovered(office, "north", monday) == "tom 1, tom 5"
    set_zone(office, new_york)
    expect uncovered(office, "north", monday) == "tom 1"
    expect late(office, tia, monday) == "morning: tia 2, tia 3"
  })
}

test "the zone can be put right after it let a run pay today, and that day stays as paid" {
  with_server(() => {
    Week { office, clerk, tom, tia, sue, .. } = plan_week()
    out(tom, monday, tuesday)
    _ = claim_job(sue, [tom], monday, tuesday)
    at(monday, "04:00")
    set_zone(office, "Pacific/Kiritimati")
    out(tia, monday)
    at(monday, "06:00")
    expect set_hours(office, "north", [7, 9, 10, 11, 13]).status() == 200
    expect office.api.delete("/people/{sue.id}").status() == 200
    expect run_pay(clerk, monday) == "sue 4000"
    paid_day = office.api.get("/schools/north/lessons?date={monday}").body

    set_zone(office, new_york)
    expect office.api.get("/schools/north/lessons?date={monday}").body == paid_day
    expect uncovered(office, "north", tuesday) == "tom 1, tom 5"
  })
}
