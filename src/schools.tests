import server/scenarios
import ./scenes { four_periods, hire, log_in, open_district, with_server }

with scenarios

test "the district needs a real time zone before it has schools" {
  with_server(() => {
    office = log_in("office").api
    expect office.put("/schools/north", four_periods).text_at("error") == "not_set_up"
    expect office.put("/district", `{"time_zone":"Mars/Olympus"}`).status() == 400
    expect office.put("/district", `{"time_zone":"UTC","split_minutes":61}`).status() == 400
    expect office.put("/district", `{"time_zone":"America/New_York"}`).status() == 200
    expect office.get("/district").text_at("time") == "04:00"
    expect office.put("/schools/north", four_periods).status() == 200
    expect office.get("/schools").text_at("schools.0.periods.2.starts") == "12:00"
  })
}

test "a school's periods are in order and don't overlap" {
  with_server(() => {
    office = open_district().api
    for bad in ["08:00", "07:00", "10:01"] {
      expect office.put("/schools/east", four_periods.replace("09:00", bad)).status() == 400
    }

    expect office.put("/schools/east", `{"name":"East","periods":[]}`).status() == 400
  })
}

test "a principal has a school that exists, and can't change it" {
  with_server(() => {
    office = open_district()
    for rest in [`"principal"}`, `"principal","school":"east"}`, `"teacher","school":"north"}`] {
      expect office.api.post("/people", `{"login":"pat","name":"Pat","role":` + rest).status()
        == 400
    }

    pat = hire(office, "pat", `"role":"principal","school":"north"`)
    expect pat.api.put("/schools/north", four_periods).status() == 403
  })
}

test "a travel time is the same both ways" {
  with_server(() => {
    office = open_district().api
    expect office.put("/schools/south/travel/north", `{"minutes":25}`).status() == 200
    expect office.get("/schools").json_at("schools.0.travel_minutes") == `{"south":25}`
    expect office.put("/schools/south/travel/north", `{"minutes":-1}`).status() == 400
    expect office.put("/schools/south/travel/south", `{"minutes":25}`).status() == 400
    expect office.put("/schools/south/travel/east", `{"minutes":25}`).status() == 404
  })
}
