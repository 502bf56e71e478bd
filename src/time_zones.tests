import server/scenarios
import ./scenes {
  Week, accept, at, claim_job, friday, hire_teacher, late, monday, new_york, out, periods,
  plan_week, record, run_pay, set_zone, uncovered, with_server,
}

with scenarios

test "classes that were entered in the wrong zone count once it's put right" {
  with_server(() => {
    at(monday, "06:00")
    Week { office, clerk, tom, tia, sue, .. } = plan_week(3500, "UTC")
    ted = hire_teacher(office, "ted", "north", [1])
    at(monday, "06:10")
    set_zone(office, new_york)
    out(tom, monday)

    at(monday, "07:35")
    expect periods(ted.api.get("/offers")) == "tom 5"
    expect accept(ted, tom, 1, monday) == "same_time"
    at(monday, "15:00")
    expect late(office, tia, monday, [2, 3]) == "morning: tia 2, tia 3"
    expect record(office, tia, 2, sue, monday) == "tia 2"
    at("2027-03-13", "09:00")
    expect run_pay(clerk, friday) == "sue 2000"
  })
}

test "a report that was made in the wrong zone gains its morning once that's put right" {
  with_server(() => {
    at(monday, "06:00")
    Week { office, tom, sue, .. } = plan_week(3500, "UTC")
    out(tom, monday)
    expect uncovered(office, "north", monday) == "tom 5"
    at(monday, "06:10")
    set_zone(office, new_york)
    expect uncovered(office, "north", monday) == "tom 1, tom 5"
    expect claim_job(sue, [tom], monday) == "tom 1, tom 5"
  })
}

test "a class counts though it was entered the evening before, in a zone where it was over" {
  with_server(() => {
    Week { office, tom, .. } = plan_week()
    at("2027-03-07", "21:00")
    set_zone(office, "Asia/Tokyo")
    ted = hire_teacher(office, "ted", "north", [1])
    at("2027-03-07", "21:10")
    set_zone(office, new_york)
    out(tom, monday)
    at(monday, "07:35")
    expect accept(ted, tom, 1, monday) == "same_time"
  })
}
