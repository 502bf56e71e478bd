// Several people act on the same periods at once. Each generated case runs in another order of the
// server's tasks, so these try far more orders than a `simulate` of one case has time for.
import concurrency_check { Timing }
import tasks
import server/scenarios
import ./scenes {
  PayRates, User, accept, at, claim_job, decline, friday, hire, hire_substitute, hire_teacher, late,
  march_1, monday, open_district, out, paid, periods, raise, record, run_pay, set_closure,
  set_rates, strike_off, thursday, tuesday, with_server,
}

with scenarios

type Absent = tom | tia
type Period = Int where 1 <= it <= 2

// Sue and Sid are substitutes, and Cal and Cat are teachers who are free.
type Taker = sue | sid | cal | cat

// A substitute who takes a period claims the rest of the day with it.
type Request = take_period(Taker, Absent, Period) | give_back(Taker, Absent) | list_own(Taker)

// Who has each period, by teacher.
data Model { covers: [[Taker?; 2]; 2] = [[none; 2]; 2] }

fn Model.held(self, who: Taker, teachers: [Absent]) -> Text {
  [0, 1]
    .flat_map(at => {
      teachers
        .filter(teacher => @covers[Int(teacher)][at] == who)
        .map(teacher => "{teacher.name} {at + 1}")
    })
    .join(", ")
}

fn Model.answer(edit self, request: Request) -> Text {
  match request {
    :list_own(who) => @held(who, Absent.all)
    :give_back(who, teacher) => {
      released = @held(who, [teacher])
      for edit cover in @covers[Int(teacher)] {
        if cover == who { cover = none }
      }

      released
    }
    :take_period(who, teacher, period) => {
      is_substitute = who is :sue | :sid
      open = [0, 1].filter(
        at => @covers[Int(teacher)][at] is none and (is_substitute or at + 1 == period)
      )
      if open.is_empty() and not (is_substitute and @covers[Int(teacher)].has(who)) {
        return "taken"
      }

      if open.any(at => @covers.any(day => day[at] == who)) { return "same_time" }
      for at in open { @covers[Int(teacher)][at] = who }
      if is_substitute { @held(who, [teacher]) } else { "{teacher.name} {period}" }
    }
  }
}

fn send(takers: [User], teachers: [User], request: Request) -> Text {
  match request {
    :list_own(who) => periods(takers[Int(who)].api.get("/me/lessons?from=2027-03-01"))
    :give_back(who, teacher) => decline(takers[Int(who)], teachers[Int(teacher)], march_1)
    :take_period(who, teacher, _) if who is :sue | :sid =>
      claim_job(takers[Int(who)], [teachers[Int(teacher)]], march_1)
    :take_period(who, teacher, period) =>
      accept(takers[Int(who)], teachers[Int(teacher)], period, march_1)
  }
}

test "requests that race get the answers that they would one at a time" (
  openings: [(Taker, Absent, Period); 4],
  then: [Request; 4],
) {
  with_server(() => {
    office = open_district()
    teachers = Absent.all.map(teacher => hire_teacher(office, teacher.name, "north", [1, 2]))
    takers = Taker.all.map(who => if who is :sue | :sid {
      hire_substitute(office, who.name)
    } else {
      hire_teacher(office, who.name, "north", [])
    })

    for teacher in teachers { out(teacher, march_1) }
    at(march_1, "07:30")

    pace = Timing { gaps: [0s, 0s, 1ms, 3ms] }
    var calls = tasks.map_index(4, i => {
      (who, teacher, period) = openings[i]
      [Request.take_period(who, teacher, period), then[i]].map(request => {
        concurrency_check.call(request, pace, each_one => send(takers, teachers, each_one))
      })
    })

    calls.push(Taker.all.map(who => {
      concurrency_check.call(
        Request.list_own(who),
        Timing { gaps: [1s] },
        each_one => send(takers, teachers, each_one),
      )
    }))

    merged = concurrency_check.merge(calls)
    expect merged.all(call => call.result is not none)
    expect concurrency_check.find_violation(Model {}, merged, (model, call) => {
      call.result == model.answer(call.request)
    }) is none
  })
}

type Delay = Int where 0 <= it <= 5

test "a correction that races a pay run is either refused or paid" (delays: [Delay; 3]) {
  with_server(() => {
    office = open_district()
    (tom, sue) = (hire_teacher(office, "tom", "north", [1]), hire_substitute(office, "sue"))
    clerk = hire(office, "clerk", `"role":"payroll"`)
    _ = set_rates(clerk, "2027-01-01", PayRates { short: 2000, long: 2500 })
    out(tom, march_1, through: "2027-03-04")
    _ = claim_job(sue, [tom], march_1, through: "2027-03-03")
    at("2027-03-05", "09:00")

    ends = tasks.map_index(3, i => {
      scenarios.wait(1ms * delays[i])
      match i {
        0 => strike_off(office, tom, 1, "2027-03-02")
        1 => record(office, tom, 1, sue, "2027-03-04")
        else => "{clerk.api.post("/pay-runs", `{"through":"2027-03-04"}`).status()}"
      }
    })

    expect ends[2] == "202"
    expect (ends[0], ends[1], paid(clerk, "2027-03-04")) is ("day_paid", "day_paid", "sue 7500")
      | ("day_paid", "tom 1", "sue 10000")
      | ("tom 1", "day_paid", "sue 4000")
      | ("tom 1", "tom 1", "sue 6000")
  })
}

test "a correction with a note that races a run is refused, paid or settled by the next" (
  delays: [Delay; 4],
) {
  with_server(() => {
    scenes.Week { office, clerk, tom, sue, .. } = scenes.plan_week()
    out(tom, monday, thursday)
    _ = claim_job(sue, [tom], monday, thursday)
    at("2027-03-13", "09:00")
    expect run_pay(clerk, tuesday) == "sue 8000"

    ends = tasks.map_index(4, i => {
      scenarios.wait(1ms * delays[i])
      match i {
        0 => strike_off(office, tom, 1, monday, note: "No show")
        1 => strike_off(office, tom, 5, monday, note: "No show")
        2 => late(office, tom, friday)
        else => "{clerk.api.post("/pay-runs", "\{\"through\":\"{friday}\"}").status()}"
      }
    })

    made: List<Text> = ["tom 1", "tom 5", "whole: tom 1, tom 5", "202"]
    for i, end in ends { expect end == made[i] or (i < 3 and end == "still_running") }
    _ = paid(clerk, friday)
    expect office.api.get("/corrections?from={monday}&through={friday}").int_at("corrections.size")
      == ends[..3].count(end => end != "still_running")

    at("2027-03-14", "09:00")
    _ = run_pay(clerk, "2027-03-13")
    own = sue.api.get("/me/statements")
    totals =
      List.filled_by(own.int_at("statements.size"), i => own.int_at("statements.{i}.total_cents"))
    removed = ends[..2].count(end => end != "still_running")
    expect totals.sum() == [8 * 2600, 7 * 2600, 6 * 2000][removed]
  })
}

test "raises that race each other, a removal and a run are refused, or their arrears paid once" (
  delays: [Delay; 4],
) {
  with_server(() => {
    scenes.Week { office, clerk, tom, sue, .. } = scenes.plan_week()
    out(tom, monday, tuesday)
    _ = claim_job(sue, [tom], monday, tuesday)
    at("2027-03-13", "09:00")
    expect run_pay(clerk, monday) == "sue 4000"

    ends = tasks.map_index(4, i => {
      scenarios.wait(1ms * delays[i])
      match i {
        0 | 1 => set_rates(clerk, monday, raise, note: "Pay deal")
        2 => strike_off(office, tom, 5, monday, note: "No show")
        else => "{clerk.api.post("/pay-runs", "\{\"through\":\"{friday}\"}").status()}"
      }
    })

    made: List<Text> = ["ok", "ok", "tom 5", "202"]
    for i, end in ends { expect end == made[i] or (i < 3 and end == "still_running") }
    _ = paid(clerk, friday)
    is_raised = ends.has("ok")
    expect scenes.trail(office, monday).count("rates") == if is_raised { 1 } else { 0 }

    at("2027-03-14", "09:00")
    _ = run_pay(clerk, "2027-03-13")
    own = sue.api.get("/me/statements")
    totals =
      List.filled_by(own.int_at("statements.size"), i => own.int_at("statements.{i}.total_cents"))
    covered = if ends[2] == "tom 5" { 3 } else { 4 }
    expect totals.sum() == covered * (if is_raised { 2100 } else { 2000 })
  })
}

test "of a late absence and cover by that teacher which race, just one is saved" (
  delays: [Delay; 2],
) {
  with_server(() => {
    scenes.Week { office, clerk, tom, tia, .. } = scenes.plan_week()
    out(tom, monday)
    at(tuesday, "09:00")
    _ = run_pay(clerk, monday)
    ends = tasks.map_index(2, i => {
      scenarios.wait(1ms * delays[i])
      if i == 0 {
        record(office, tom, 1, tia, monday, note: "Stood in")
      } else {
        late(office, tia, monday, [1])
      }
    })

    expect (ends[0], ends[1], scenes.trail(office, monday)) is (
      "tom 1",
      "covering",
      "recorded 8 tom [1] tia",
    ) | ("away", "morning: ", "late_absence 8 tia [1]")
  })
}

test "a late closure that races a run is either refused, or counts in that run" (
  delays: [Delay; 2],
) {
  with_server(() => {
    scenes.Week { office, clerk, tom, sue, .. } = scenes.plan_week()
    out(tom, monday, friday)
    _ = claim_job(sue, [tom], monday, tuesday)
    _ = claim_job(sue, [tom], thursday, friday)
    at("2027-03-13", "09:00")
    ends = tasks.map_index(2, i => {
      scenarios.wait(1ms * delays[i])
      reply = if i == 0 {
        set_closure(office, scenes.wednesday)
      } else {
        clerk.api.post("/pay-runs", "\{\"through\":\"{friday}\"}")
      }

      if reply.status() < 300 { "ok" } else { reply.text_at("error") }
    })

    expect (ends[0], ends[1], paid(clerk, friday)) is ("ok", "ok", "sue 20800")
      | ("day_paid", "ok", "sue 16000")
  })
}
