import server/scenarios
import ./scenes {
  at, claim_job, hire, hire_substitute, hire_teacher, open_district, out, record, strike_off,
  uncovered, with_server,
}

with scenarios

test "a principal replaces a substitute who didn't come with whoever stepped in" {
  with_server(() => {
    office = open_district()
    (tom, tia) =
      (hire_teacher(office, "tom", "north", [1, 2]), hire_teacher(office, "tia", "north", [2]))
    (sue, pat) =
      (hire_substitute(office, "sue"), hire(office, "pat", `"role":"principal","school":"north"`))
    out(tom)
    expect record(pat, tom, 1, tia) == "too_early"
    _ = claim_job(sue, [tom])

    at("2027-03-02", "09:00")
    expect record(pat, tom, 1, tia) == "taken"
    for period in [1, 2] { expect strike_off(pat, tom, period) == "tom {period}" }
    expect record(pat, tom, 1, tia) == "tom 1"
    expect record(pat, tom, 2, tia) == "same_time" and record(pat, tom, 2, pat) == "not_eligible"
    expect uncovered(pat) == "tom 2"
    expect pat.api.get("/schools/north/lessons?date=2027-03-01").text_at("lessons.0.cover.name")
      == "tia"
  })
}

test "nobody else corrects a school's record" {
  with_server(() => {
    office = open_district()
    (tom, sue) = (hire_teacher(office, "tom", "north", [1]), hire_substitute(office, "sue"))
    out(tom)
    at("2027-03-01", "09:00")
    for outsider in [tom, sue, hire(office, "sam", `"role":"principal","school":"south"`)] {
      expect record(outsider, tom, 1, sue) == "not_allowed"
      expect strike_off(outsider, tom, 1) == "not_allowed"
      expect outsider.api.get("/schools/north/lessons").status() == 403
    }
  })
}
