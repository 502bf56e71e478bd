import server/scenarios
import server/two_worlds
import ./scenes {
  Week, absence_on, accept, at, claim_job, decline, four_periods, hire, hire_teacher, late, march_1,
  monday, open_district, out, plan_week, record, set_closure, strike_off, take_back, timetable,
  uncovered, undo_closure, untried, with_server,
}

with scenarios

test "an absence leaves its teacher's periods uncovered, on weekdays" {
  with_server(() => {
    office = open_district()
    tom = hire_teacher(office, "tom", "north", [1, 2, 4])
    week =
      tom.api.post("/teachers/{tom.id}/absences", `{"from":"2027-03-05","through":"2027-03-08"}`)
    expect week.int_at("absences.size") == 2
    expect uncovered(office, "north", "2027-03-05") == "tom 1, tom 2, tom 4"
    expect uncovered(office, "north", "2027-03-06") == ""
    expect uncovered(office, "south", "2027-03-05") == ""
  })
}

test "two halves make a whole day, and either can be taken back" {
  with_server(() => {
    office = open_district()
    tom = hire_teacher(office, "tom", "north", [1, 2, 3, 4])
    out(tom, march_1, part: "afternoon")
    expect uncovered(office, "north", march_1) == "tom 3, tom 4"
    out(tom, march_1, part: "morning")
    path = "/teachers/{tom.id}/absences?from=2027-03-01"
    expect tom.api.get(path).text_at("absences.0.part") == "whole"

    expect take_back(tom, tom, march_1, "afternoon").text_at("absences.0.part") == "morning"
    expect uncovered(office, "north", march_1) == "tom 1, tom 2"
    expect take_back(tom, tom, march_1).int_at("absences.size") == 0
    expect uncovered(office, "north", march_1) == ""
  })
}

test "a teacher who leaves or returns during the day doesn't change what has happened" {
  with_server(() => {
    office = open_district()
    tom = hire_teacher(office, "tom", "north", [1, 2, 3, 4])
    at(march_1, "10:15")
    out(tom, march_1)
    expect uncovered(office, "north", march_1) == "tom 2, tom 3, tom 4"
    at(march_1, "13:30")
    expect take_back(tom, tom, march_1).status() == 200
    expect uncovered(office, "north", march_1) == "tom 2, tom 3"
  })
}

test "lessons follow a new timetable and new bells" {
  with_server(() => {
    office = open_district()
    tom = hire_teacher(office, "tom", "north", [1, 2])
    out(tom, march_1, through: "2027-03-02", part: "morning")
    next = timetable("north", [2, 3], from: "2027-03-02")
    expect office.api.post("/teachers/{tom.id}/timetables", next).status() == 200
    expect uncovered(office, "north", march_1) == "tom 1, tom 2"
    expect uncovered(office, "north", "2027-03-02") == "tom 2"

    expect office.api.put("/schools/north", four_periods.replace("12:00", "11:45")).status() == 200
    expect uncovered(office, "north", "2027-03-02") == "tom 2, tom 3"
  })
}

test "an absence is within the coming year" {
  with_server(() => {
    tom = hire_teacher(open_district(), "tom", "north", [1])
    for from in ["2027-02-26", "2027-03-06", "2028-03-02", "9999-12-31"] {
      expect tom.api.post("/teachers/{tom.id}/absences", "\{\"from\":\"{from}\"}").status() == 400
    }

    backward = `{"from":"2027-03-02","through":"2027-03-01"}`
    expect tom.api.post("/teachers/{tom.id}/absences", backward).status() == 400
  })
}

test "only the teacher, their principal and the office deal with an absence" {
  with_server(() => {
    office = open_district()
    (tom, tia) =
      (hire_teacher(office, "tom", "north", [1]), hire_teacher(office, "tia", "north", []))
    pat = hire(office, "pat", `"role":"principal","school":"north"`)
    sam = hire(office, "sam", `"role":"principal","school":"south"`)
    path = "/teachers/{tom.id}/absences"
    for outsider in [tia, sam] {
      expect outsider.api.post(path, `{"from":"2027-03-01"}`).status() == 403
      expect outsider.api.get("{path}?from=2027-03-01").status() == 403
      expect take_back(outsider, tom, march_1).status() == 403
      expect outsider.api.get("/schools/north/uncovered").status() == 403
    }

    expect pat.api.post(path, `{"from":"2027-03-01"}`).status() == 201
    expect uncovered(pat, "north", march_1) == "tom 1"
  })
}

test "a teacher who is back for the morning is still out in the afternoon" {
  with_server(() => {
    office = open_district()
    tom = hire_teacher(office, "tom", "north", [1, 2, 3, 4])
    out(tom, march_1, part: each("whole", "afternoon"))
    expect take_back(tom, tom, march_1, "morning").status() == 200
    expect uncovered(office, "north", march_1) == "tom 3, tom 4"
  })
}

test "an absence that's taken back after school stays on record, whoever asks" {
  with_server(() => {
    week = plan_week()
    Week { office, tom, tia, sue, .. } = week
    for teacher in [tom, tia] { out(teacher, monday) }
    _ = claim_job(sue, [tom], monday)
    at(monday, "20:00")
    expect take_back(if each(true, false) { tom } else { office }, tom, monday, "whole").status()
      == 200
    expect absence_on(tom, monday) == "whole: tom 1, tom 5"
    expect record(office, tia, 2, tom, monday) == "away"
    expect week.pay_sue() == (4_000, 0)
  })
}

test "an absence that's taken back before its first lesson goes altogether" {
  with_server(() => {
    Week { tom, sue, .. } = plan_week()
    out(tom, monday)
    _ = claim_job(sue, [tom], monday)
    at(monday, "07:59")
    expect take_back(tom, tom, monday, "whole").status() == 200
    expect absence_on(tom, monday) == ""
  })
}

test "a teacher who returns and leaves again can be recorded for the periods in between" {
  with_server(() => {
    Week { office, tom, tia, .. } = plan_week()
    for teacher in [tom, tia] { out(teacher, monday) }
    at(monday, "09:10")
    expect take_back(tom, tom, monday, "whole").status() == 200
    expect absence_on(tom, monday) == "morning: tom 1"
    at(monday, "11:00")
    out(tom, monday)
    expect absence_on(tom, monday) == "whole: tom 1, tom 5"
    expect record(office, tia, 2, tom, monday) == "away"
    expect record(office, tia, 3, tom, monday) == "tia 3"
  })
}

// These are before, at the edges of, inside and between the periods.
const times: List<Text> = [
  "07:00", "08:00", "08:59", "09:00", "10:30", "11:30", "12:00", "13:00", "14:59", "15:00",
]

type TimeIndex = Int where 0 <= it < 10
data Notice { time: TimeIndex, part: Part, is_out: Bool }

// Tia has no classes and her twin has one in every period. They come and go together, so the twin's
// uncovered classes show when Tia was out.
test "however a teacher comes and goes, they can be recorded for the periods that they were in for" (
  notices: [Notice; 4],
) {
  with_server(() => {
    office = open_district()
    (tom, tia, twin) = (
      hire_teacher(office, "tom", "north", [1, 2, 3, 4]),
      hire_teacher(office, "tia", "north", []),
      hire_teacher(office, "twin", "north", [1, 2, 3, 4]),
    )
    out(tom, march_1)
    for notice in notices.sorted_by(each_one => each_one.time) {
      at(march_1, times[notice.time])
      for teacher in [tia, twin] {
        if notice.is_out {
          out(teacher, march_1, part: notice.part.name)
        } else {
          expect take_back(teacher, teacher, march_1, notice.part.name).status() == 200
        }
      }
    }

    at("2027-03-02", "09:00")
    missed = uncovered(office, "north", march_1)
    for period in 1..=4 {
      outcome = record(office, tom, period, tia, march_1)
      half = if period <= 2 { Part.morning } else { :afternoon }
      was_withdrawn = notices.any(
        each_one => not each_one.is_out and (each_one.part is :whole or each_one.part == half)
      )

      // Tia misses no class, so an absence that she takes back goes altogether.
      if not missed.contains("twin {period}") {
        expect outcome == "tom {period}"
      } else if not was_withdrawn {
        expect outcome == "away"
      }
    }
  })
}

const bells: List<(Int, Int)> = [(480, 540), (600, 690), (720, 780), (840, 900)]

// A teacher's own periods, and the minutes for which each half of their day has them out.
data Register { periods: List<Int>, minutes: [Set<Int>; 2] = [Set(), Set()] }

fn half_of(period: Int) -> Int {
  if period <= 2 { 0 } else { 1 }
}

fn Register.is_out(self, period: Int) -> Bool {
  (starts, ends) = bells[period - 1]
  @minutes[half_of(period)].any(minute => starts <= minute < ends)
}

fn Register.missed(self) -> List<Int> { @periods.filter(period => @is_out(period)) }

fn Register.note(edit self, notice: Notice) {
  now = Time.read(times[notice.time])?.minute else panic("that's a time")
  for half, name in [Part.morning, :afternoon] {
    if notice.part is not :whole and notice.part != name { continue }
    if notice.is_out {
      for minute in now..1440 { _ = @minutes[half].add(minute) }
    } else {
      has_missed = @missed().any(period => half_of(period) == half and bells[period - 1].0 <= now)
      @minutes[half].retain(minute => has_missed and minute <= now)
    }
  }
}

fn Register.listed(self) -> Text {
  part = match (@minutes[0].is_empty(), @minutes[1].is_empty()) {
    (true, true) => return ""
    (false, true) => "morning"
    (true, false) => "afternoon"
    (false, false) => "whole"
  }

  "{part}: {@missed().map(period => "tia {period}").join(", ")}"
}

test "once a teacher has missed a class, they're listed and away for the time that they were out" (
  teaches: [Bool; 4],
  notices: [Notice; 6],
) {
  with_server(() => {
    var register = Register { periods: [1, 2, 3, 4].filter(period => teaches[period - 1]) }
    office = open_district()
    (tom, tia) = (
      hire_teacher(office, "tom", "north", [1, 2, 3, 4]),
      hire_teacher(office, "tia", "north", register.periods),
    )
    out(tom, march_1)
    for notice in notices.sorted_by(each_one => each_one.time) {
      at(march_1, times[notice.time])
      if notice.is_out {
        out(tia, march_1, part: notice.part.name)
      } else {
        expect take_back(tia, tia, march_1, notice.part.name).status() == 200
      }

      register.note(notice)
      expect absence_on(tia, march_1) == register.listed()
    }

    at("2027-03-02", "09:00")
    for period in 1..=4 {
      expected: Text = if register.is_out(period) {
        "away"
      } else if teaches[period - 1] {
        "same_time"
      } else {
        "tom {period}"
      }

      expect record(office, tom, period, tia, march_1) == expected
    }
  })
}

test "asking for a single period doesn't tell an outsider that its teacher will be out" {
  with_server(() => {
    office = open_district()
    (tom, tia) =
      (hire_teacher(office, "tom", "north", [1]), hire_teacher(office, "tia", "north", []))
    sam = hire(office, "sam", `"role":"principal","school":"south"`)
    out(tom, "2027-06-01")
    for date in ["2027-06-01", "2027-06-02"] {
      expect accept(tia, tom, 1, date) == "not_offered"
      expect strike_off(sam, tom, 1, date) == "not_allowed"
      expect record(sam, tom, 1, tia, date) == "not_allowed"
    }
  })
}

// The scene is played with Tom's absence and without it, and the outsiders have to get the same
// replies from every route in both.
test "another school's teachers and principal can't tell that a teacher is out" {
  set_time_limit(5m)
  two_worlds.run(with_server, except: untried, worlds => {
    office = open_district()
    (tom, ted) =
      (hire_teacher(office, "tom", "north", [1, 2]), hire_teacher(office, "ted", "south", []))
    sam = hire(office, "sam", `"role":"principal","school":"south"`)
    at(march_1, "08:30")
    _ = worlds.secretly(owner: tom.api, outsiders: [ted.api, sam.api], () => {
      tom.api.post("/teachers/{tom.id}/absences", `{"from":"2027-03-01","through":"2027-03-02"}`)
    })

    // These are the untried writes to a period. One has begun, one is on offer, and tomorrow's
    // aren't yet.
    for outsider in [ted, sam] {
      for date in [march_1, "2027-03-02"] {
        for period in [1, 2] {
          _ = accept(outsider, tom, period, date)
          _ = record(outsider, tom, period, ted, date)
          _ = record(outsider, tom, period, ted, date, note: "Stood in")
          _ = strike_off(outsider, tom, period, date, note: "No show")
          _ = strike_off(outsider, tom, period, date)
        }

        _ = decline(outsider, tom, date)
        _ = late(outsider, tom, date)
      }

      // The test can't make up arguments for these.
      _ = claim_job(outsider, [tom], march_1)
      _ = set_closure(outsider, "2027-03-02")
      _ = undo_closure(outsider, "2027-03-02")
    }
  })
}
