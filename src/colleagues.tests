import tasks
import server/scenarios
import ./scenes {
  accept, at, claim_job, decline, hire_substitute, hire_teacher, jobs, march_1, open_district, out,
  periods, set_travel, timetable, uncovered, with_server,
}

with scenarios

test "half an hour before the bell, leftovers go to the school's teachers who are free" {
  with_server(() => {
    office = open_district()
    (tom, tia) =
      (hire_teacher(office, "tom", "north", [1, 2, 4]), hire_teacher(office, "tia", "north", [2]))
    ted = hire_teacher(office, "ted", "south", [])
    set_travel(office, 0)
    out(tom, march_1)
    at(march_1, "07:29")
    expect periods(tia.api.get("/offers")) == "" and accept(tia, tom, 1, march_1) == "not_offered"

    at(march_1, "07:30")
    expect periods(tia.api.get("/offers")) == "tom 1, tom 4"
    expect accept(tia, tom, 2, march_1) == "same_time"
    expect periods(ted.api.get("/offers")) == "" and accept(ted, tom, 1, march_1) == "not_offered"
    expect accept(tia, tom, 4, march_1) == "tom 4"
    expect uncovered(office, "north", march_1) == "tom 1, tom 2"

    at(march_1, "08:00")
    expect periods(tia.api.get("/offers")) == "" and accept(tia, tom, 1, march_1) == "not_offered"
    expect decline(tia, tom, march_1) == "tom 4"
  })
}

test "after the split, a substitute can still take what's left, even a single half" {
  with_server(() => {
    office = open_district()
    (tom, tia) =
      (hire_teacher(office, "tom", "north", [1, 2]), hire_teacher(office, "tia", "north", [4]))
    sue = hire_substitute(office, "sue")
    out(tom, march_1)
    out(tia, march_1, part: "afternoon")
    at(march_1, "07:30")
    expect accept(tia, tom, 1, march_1) == "tom 1"
    expect claim_job(sue, [tom], march_1) == "tom 2" and jobs(sue, march_1) == "afternoon: tia 4"
  })
}

test "a teacher doesn't cover while they're out, or keep a period that they now teach" {
  with_server(() => {
    office = open_district()
    (tom, tia) =
      (hire_teacher(office, "tom", "north", [1, 2, 3]), hire_teacher(office, "tia", "north", []))
    out(tom, march_1)
    at(march_1, "07:30")
    for period in 1..=3 { expect accept(tia, tom, period, march_1) == "tom {period}" }

    out(tia, march_1, part: "afternoon")
    expect uncovered(office, "north", march_1) == "tom 3" and accept(tia, tom, 3, march_1) == "away"
    expect office.api.post("/teachers/{tia.id}/timetables", timetable("north", [2])).status() == 200
    expect uncovered(office, "north", march_1) == "tom 2, tom 3"
  })
}

test "when teachers and a substitute race, each period gets one of them" {
  with_server(() => {
    office = open_district()
    tom = hire_teacher(office, "tom", "north", [1, 2])
    free = ["tia", "ted"].map(name => hire_teacher(office, name, "north", []))
    sue = hire_substitute(office, "sue")
    out(tom, march_1)
    at(march_1, "07:30")
    ends = simulate(only: [], () => tasks.map_index(3, i => if i < 2 {
      accept(free[i], tom, 1, march_1)
    } else {
      claim_job(sue, [tom], march_1)
    }))

    expect ends.count(end => end.contains("tom 1")) == 1 and ends[2].contains("tom 2")
    expect uncovered(office, "north", march_1) == ""
  })
}
