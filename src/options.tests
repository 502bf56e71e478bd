import server/scenarios
import ./scenes { Week, at, claim_job, monday, out, periods, plan_week, with_server }

with scenarios

test "an option in the wrong place is refused, and changes nothing" {
  with_server(() => {
    Week { office, tom, sue, .. } = plan_week()
    out(tom, monday)
    _ = claim_job(sue, [tom], monday)
    at("2027-03-05", "09:00")
    take_back = "/teachers/{tom.id}/absences?from={monday}"
    for refused in [
      office.api.post("/closures?school=south", "\{\"from\":\"{monday}\"}"),
      tom.api.call("DELETE", take_back, `{"part":"afternoon"}`),
      tom.api.delete("{take_back}&prat=afternoon"),
    ] {
      expect refused.status() == 400 and refused.text_at("error") == "unknown_name"
    }

    expect office.api.get("/closures?from={monday}").int_at("closures.size") == 0
    expect periods(sue.api.get("/me/lessons?from={monday}")) == "tom 1, tom 5"
    expect tom.api.call("DELETE", "{take_back}&part=afternoon", "\{}").status() == 200
    expect periods(sue.api.get("/me/lessons?from={monday}")) == "tom 1"
  })
}
