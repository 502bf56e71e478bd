import server/scenarios { kill, start }
import ./scenes {
  Week, at, claim_job, friday, hire_substitute, hire_teacher, march_1, monday, open_district, out,
  periods, plan_week, run_pay, set_closure, strike_off, thursday, tuesday, uncovered, undo_closure,
  wednesday, with_server,
}

with scenarios

test "a closed school has nothing to cover until it opens again" {
  with_server(() => {
    office = open_district()
    out(hire_teacher(office, "tom", "north", [1]), march_1)
    out(hire_teacher(office, "ted", "south", [1]), march_1)
    expect set_closure(office, march_1, school: "north").status() == 200
    expect uncovered(office, "north", march_1) == ""
      and uncovered(office, "south", march_1) == "ted 1"
    expect office.api.get("/closures?from=2027-03-01").json_at("closures.0.schools") == `["north"]`

    expect undo_closure(office, march_1, school: "north").int_at("closures.size") == 0
    expect uncovered(office, "north", march_1) == "tom 1"
    expect set_closure(office, "2026-02-27").status() == 400
  })
}

test "closing at noon keeps the morning's cover" {
  with_server(() => {
    office = open_district()
    (tom, sue) = (hire_teacher(office, "tom", "north", [1, 4]), hire_substitute(office, "sue"))
    out(tom, march_1)
    _ = claim_job(sue, [tom], march_1)
    at(march_1, "12:00")
    expect set_closure(office, march_1).status() == 200
    expect periods(sue.api.get("/me/lessons?from=2027-03-01")) == "tom 1"
  })
}

test "a preference lasts over a holiday" {
  with_server(() => {
    office = open_district()
    tom = hire_teacher(office, "tom", "north", [1])
    _ = set_closure(office, "2027-03-02", "2027-03-12")
    out(tom, march_1, through: "2027-03-15")
    _ = claim_job(hire_substitute(office, "sue"), [tom], march_1)
    expect claim_job(hire_substitute(office, "sid"), [tom], "2027-03-15") == "held"
  })
}

test "a closure during the day doesn't cost a substitute their back pay" {
  (part, due) = each(("afternoon", (10_400, 1_800)), ("whole", (23_400, 3_000)))
  with_server(() => {
    week = plan_week()
    out(week.tom, monday, friday, part)
    _ = claim_job(week.sue, [week.tom], monday, friday)
    at(wednesday, "11:00")
    expect set_closure(week.office, wednesday).status() == 200
    expect week.pay_sue() == due
  })
}

test "whenever a day closes, every period of a long assignment ends up at the long rate" {
  (part, time) =
    (each("whole", "morning", "afternoon"), each("06:00", "08:00", "11:00", "13:00", "23:59"))
  (date, school) = each<(Str, Str?)>((tuesday, none), (thursday, "north"))
  with_server(() => {
    week = plan_week()
    out(week.tom, monday, friday, part)
    _ = claim_job(week.sue, [week.tom], monday, friday)
    at(date, time)
    expect set_closure(week.office, date, school: school).status() == 200
    worked = week.sue.api.get("/me/lessons?from={monday}&through={friday}").int_at("lessons.size")
    expect week.pay_sue().0 == worked * 2600
  })
}

test "a preference lasts over a day that closed before its substitute's period" {
  with_server(() => {
    Week { office, tom, sue, sam, .. } = plan_week()
    out(tom, monday, friday, "afternoon")
    expect claim_job(sue, [tom], monday, wednesday) == "tom 5, tom 5, tom 5"
    at(wednesday, "11:00")
    expect set_closure(office, wednesday).status() == 200
    expect claim_job(sam, [tom], friday) == "held" and claim_job(sam, [tom], thursday) == "held"
  })
}

test "someone whose own classes are back on loses a lesson that clashes with them" {
  with_server(() => {
    office = open_district()
    (tom, ted) =
      (hire_teacher(office, "tom", "north", [1]), hire_teacher(office, "ted", "south", [1]))
    _ = office.api.put(
      "/people/{tom.id}",
      `{"name":"tom","role":"substitute","credentials":["math"]}`,
    )
    out(ted, march_1)
    expect claim_job(tom, [ted], march_1) == "same_time"
    _ = set_closure(office, march_1, school: "north")
    expect claim_job(tom, [ted], march_1) == "ted 1"
    expect undo_closure(office, march_1, school: "north").status() == 200
    expect uncovered(office, "south", march_1) == "ted 1"
  })
}

// ## Past days

// Sue has Tom's week, and it's 07:00 on Thursday.
fn snowy_week(pays_tuesday: Bool = false, removes_wednesday: Bool = true) -> Week {
  week = plan_week()
  out(week.tom, monday, friday)
  _ = claim_job(week.sue, [week.tom], monday, friday)
  at(wednesday, "06:00")
  if pays_tuesday { expect run_pay(week.clerk, tuesday) == "sue 8000" }
  at(thursday, "07:00")
  if removes_wednesday {
    for period in [1, 5] {
      expect strike_off(week.office, week.tom, period, wednesday) == "tom {period}"
    }
  }

  week
}

test "a snow day can be entered the next morning, and undone" {
  (removes_wednesday, is_undone, due) =
    each((true, false, (20_800, 3_600)), (true, true, (16_000, 0)), (false, false, (26_000, 3_600)))
  with_server(() => {
    week = snowy_week(removes_wednesday: removes_wednesday)
    office = week.office
    expect set_closure(office, wednesday).status() == 200
    expect office.api.get("/closures?from={wednesday}").json_at("closures.0.whole_district")
      == "true"
    at(friday, "07:00")
    if is_undone { expect undo_closure(office, wednesday).status() == 200 }

    expect week.pay_sue() == due
  })
}

test "a closure that reaches a paid day is refused whole, and a later one joins the assignment" {
  with_server(() => {
    week = snowy_week(pays_tuesday: true)
    Week { office, sue, .. } = week
    range = "from={tuesday}&through={friday}"
    for refused in [set_closure(office, tuesday, friday), undo_closure(office, tuesday, friday)] {
      expect refused.status() == 409 and refused.text_at("error") == "day_paid"
    }

    expect office.api.get("/closures?{range}").int_at("closures.size") == 0
    expect sue.api.get("/me/lessons?from={thursday}&through={friday}").int_at("lessons.size") == 4
    expect set_closure(office, wednesday, school: "north").status() == 200
    kill()
    start([])
    expect week.pay_sue() == (9_200 + 3_600, 3_600)
  })
}

test "a range may have past days, today and later ones, and only what's to come is called off" {
  with_server(() => {
    Week { office, sue, .. } = snowy_week(removes_wednesday: false)
    at(thursday, "09:00")
    range = "from={tuesday}&through={friday}"
    closed = set_closure(office, tuesday, friday)
    expect closed.int_at("closures.size") == 4
    expect periods(sue.api.get("/me/lessons?{range}")) == "tom 1, tom 5, tom 1, tom 5, tom 1"
  })
}

test "a closure is for up to 366 days ago" {
  with_server(() => {
    at("2027-03-04", "23:59")
    office = open_district()
    expect set_closure(office, "2026-03-02", "2026-03-03").status() == 400
    expect undo_closure(office, "2026-03-02").status() == 400
    expect set_closure(office, "2026-03-03", "2027-03-03").status() == 200
  })
}
