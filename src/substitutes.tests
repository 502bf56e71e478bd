import tasks
import server/scenarios
import ./scenes {
  at, claim_job, hire_substitute, hire_teacher, jobs, march_1, open_district, out, periods,
  set_travel, uncovered, with_server,
}

with scenarios

test "a substitute is offered whole days first, and only those that suit their credentials" {
  with_server(() => {
    office = open_district()
    out(hire_teacher(office, "tom", "north", [1, 3]), march_1, part: "morning")
    out(hire_teacher(office, "tia", "north", [2, 4]), march_1)
    ted = hire_teacher(office, "ted", "north", [1, 3], needs: "art")
    out(ted, march_1)

    sue = hire_substitute(office, "sue")
    expect jobs(sue, march_1) == "whole: tia 2, tia 4; morning: tom 1"
    expect claim_job(sue, [ted], march_1) == "unqualified"
    expect ted.api.get("/jobs").status() == 403
  })
}

test "a claim takes every period that hasn't begun" {
  with_server(() => {
    office = open_district()
    (tom, sue) = (hire_teacher(office, "tom", "north", [1, 2, 4]), hire_substitute(office, "sue"))
    expect claim_job(sue, [tom], march_1) == "no_job"
    out(tom, march_1, through: "2027-03-02")
    at(march_1, "08:00")
    expect claim_job(sue, [tom], march_1) == "tom 2, tom 4"
    expect uncovered(office, "north", march_1) == "tom 1"
    expect jobs(sue, march_1) == "" and sue.api.get("/jobs").text_at("next") == "2027-03-02"
    expect periods(sue.api.get("/me/lessons?from=2027-03-01")) == "tom 2, tom 4"

    at("2027-03-02", "14:00")
    expect claim_job(sue, [tom], "2027-03-02") == "too_late"
  })
}

test "nobody covers two rooms at once, or changes school without time to travel" {
  with_server(() => {
    office = open_district()
    (tom, tia) =
      (hire_teacher(office, "tom", "north", [2]), hire_teacher(office, "tia", "north", [1, 2]))
    (ted, sue) = (hire_teacher(office, "ted", "south", [3]), hire_substitute(office, "sue"))
    for teacher in [tom, tia, ted] { out(teacher, march_1) }
    expect claim_job(sue, [tom], march_1) == "tom 2"
    expect claim_job(sue, [tia], march_1) == "same_time"
    expect uncovered(office, "north", march_1) == "tia 1, tia 2"

    expect claim_job(sue, [ted], march_1) == "no_time_to_travel"
    set_travel(office, 31)
    expect jobs(sue, march_1) == "" and claim_job(sue, [ted], march_1) == "no_time_to_travel"
    set_travel(office, 30)
    expect jobs(sue, march_1) == "afternoon: ted 3" and claim_job(sue, [ted], march_1) == "ted 3"
  })
}

test "a claim on several days takes them all or none" {
  with_server(() => {
    office = open_district()
    tom = hire_teacher(office, "tom", "north", [1])
    (sue, sid) = (hire_substitute(office, "sue"), hire_substitute(office, "sid"))
    out(tom, march_1, through: "2027-03-03")
    expect claim_job(sid, [tom], "2027-03-03") == "tom 1"
    expect claim_job(sue, [tom], march_1, through: "2027-03-03") == "taken"
    expect uncovered(office, "north", march_1) == "tom 1"
    expect claim_job(sid, [tom], march_1, through: "2027-03-07") == "tom 1, tom 1, tom 1"
  })
}

test "when claims race, each job goes to one substitute, and each substitute gets one room" {
  with_server(() => {
    office = open_district()
    teachers = ["tom", "tia"].map(name => hire_teacher(office, name, "north", [1, 3]))
    substitutes = ["sue", "sid"].map(name => hire_substitute(office, name))
    for teacher in teachers { out(teacher, march_1) }
    ends = simulate(
      only: [],
      () => tasks.map_index(4, i => claim_job(substitutes[i / 2], [teachers[i % 2]], march_1)),
    )
    expect ends.count(end => end is "taken" | "same_time") == 2
    held = substitutes.map(each => periods(each.api.get("/me/lessons?from=2027-03-01")))
    expect held.sorted() == ["tia 1, tia 3", "tom 1, tom 3"]
  })
}
