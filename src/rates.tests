import server/scenarios
import ./scenes { hire, open_district, set_rates, with_server }

with scenarios

test "only the pay office sets rates, and a long assignment never pays less" {
  with_server(() => {
    office = open_district()
    clerk = hire(office, "clerk", `"role":"payroll"`)
    expect set_rates(office, "2027-01-01", 2000, 2500) == 403
    expect set_rates(clerk, "2027-01-01", 2000, 1999) == 400
    expect set_rates(clerk, "2027-01-01", -1, 2500) == 400
    expect set_rates(clerk, "2027-01-01", 2000, 2500) == 200
    expect office.api.get("/rates").int_at("history.0.rates.long_assignment_cents") == 2500
  })
}
