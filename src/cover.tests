import server/scenarios
import ./scenes {
  at, claim_job, four_periods, hire_substitute, hire_teacher, open_district, out, set_travel,
  timetable, uncovered, with_server,
}

with scenarios

test "a longer journey releases the lessons that can no longer be reached" {
  with_server(() => {
    office = open_district()
    (tom, ted) =
      (hire_teacher(office, "tom", "north", [2]), hire_teacher(office, "ted", "south", [3, 4]))
    sue = hire_substitute(office, "sue")
    set_travel(office, 30)
    for teacher in [tom, ted] {
      out(teacher)
      _ = claim_job(sue, [teacher])
    }

    at("2027-03-01", "10:30")
    set_travel(office, 31)
    expect uncovered(office, "south") == "ted 3" and uncovered(office, "north") == ""
  })
}

test "new bells release a lesson that now clashes, and keep the rest" {
  with_server(() => {
    office = open_district()
    (tom, ted) =
      (hire_teacher(office, "tom", "north", [1, 2]), hire_teacher(office, "ted", "south", [3]))
    sue = hire_substitute(office, "sue")
    set_travel(office, 30)
    for teacher in [tom, ted] {
      out(teacher)
      _ = claim_job(sue, [teacher])
    }

    expect office.api.put("/schools/north", four_periods.replace("11:30", "11:31")).status() == 200
    expect uncovered(office, "south") == "ted 3" and uncovered(office, "north") == ""
  })
}

test "a class that now needs another credential loses its substitute" {
  with_server(() => {
    office = open_district()
    (tom, sue) = (hire_teacher(office, "tom", "north", [1]), hire_substitute(office, "sue"))
    out(tom, through: "2027-03-02")
    _ = claim_job(sue, [tom], through: "2027-03-02")
    art = timetable("north", [1], needs: "art", from: "2027-03-02")
    expect office.api.post("/teachers/{tom.id}/timetables", art).status() == 200
    expect uncovered(office) == "" and uncovered(office, "north", "2027-03-02") == "tom 1"
  })
}

test "someone who leaves, or loses a credential or their role, keeps only what has begun" {
  with_server(() => {
    office = open_district()
    (tom, sue) = (hire_teacher(office, "tom", "north", [1, 2]), hire_substitute(office, "sue"))
    out(tom)
    _ = claim_job(sue, [tom])
    at("2027-03-01", "08:00")
    (method, body) = each(
      ("DELETE", ""),
      ("PUT", `{"name":"Sue","role":"substitute"}`),
      ("PUT", `{"name":"Sue","role":"teacher"}`),
    )

    expect office.api.call(method, "/people/{sue.id}", body).status() == 200
    expect uncovered(office) == "tom 2"
  })
}

test "a teacher isn't given a class of their own while they're covering another" {
  with_server(() => {
    office = open_district()
    (tom, tia) =
      (hire_teacher(office, "tom", "north", [2]), hire_teacher(office, "tia", "north", []))
    out(tom)
    at("2027-03-01", "09:00")
    _ = scenes.accept(tia, tom, 2)
    at("2027-03-01", "10:30")
    path = "/teachers/{tia.id}/timetables"
    expect office.api.post(path, timetable("north", [2])).status() == 409
    expect office.api.post(path, timetable("south", [3])).status() == 409
    expect office.api.post(path, timetable("north", [3])).status() == 200
    expect office.api.post(path, timetable("north", [2], from: "2027-03-02")).status() == 200
  })
}

test "a lesson that new bells move into the past loses its cover, who may be in another room" {
  with_server(() => {
    office = open_district()
    (tom, sue) = (hire_teacher(office, "tom", "north", [1, 2]), hire_substitute(office, "sue"))
    out(tom)
    _ = claim_job(sue, [tom])
    at("2027-03-01", "08:45")
    earlier = four_periods.replace("09:00", "08:30").replace("10:00", "08:40")
    expect office.api.put("/schools/north", earlier).status() == 200
    expect uncovered(office) == "tom 2"
  })
}

test "a lesson isn't released for clashing with one that's released too" {
  with_server(() => {
    office = open_district()
    (tom, ted) =
      (hire_teacher(office, "tom", "north", [1, 3, 4]), hire_teacher(office, "ted", "south", [2]))
    sue = hire_substitute(office, "sue")
    set_travel(office, 30)
    for teacher in [tom, ted] { out(teacher) }
    expect claim_job(sue, [tom, ted]) == "tom 1, ted 2, tom 3, tom 4"

    set_travel(office, 61)
    expect uncovered(office, "south") == "ted 2" and uncovered(office, "north") == ""
  })
}
