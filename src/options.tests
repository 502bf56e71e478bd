import json
import server/scenarios { Reply, TestClient, anonymous }
import ./scenes { Week, at, claim_job, monday, out, periods, plan_week, tuesday, with_server }

with scenarios

test "an option in the wrong place is refused, and changes nothing" {
  with_server(() => {
    Week { office, tom, sue, .. } = plan_week()
    out(tom, monday)
    _ = claim_job(sue, [tom], monday)
    at("2027-03-05", "09:00")
    take_back = "/teachers/{tom.id}/absences?from={monday}"
    for refused in [
      office.api.post("/closures?school=south", "\{\"from\":\"{monday}\"}"),
      tom.api.call("DELETE", take_back, `{"part":"afternoon"}`),
      tom.api.delete("{take_back}&prat=afternoon"),
    ] {
      expect refused.status() == 400 and refused.text_at("error") == "unknown_name"
    }

    expect office.api.get("/closures?from={monday}").int_at("closures.size") == 0
    expect periods(sue.api.get("/me/lessons?from={monday}")) == "tom 1, tom 5"
    expect tom.api.call("DELETE", "{take_back}&part=afternoon", "\{}").status() == 200
    expect periods(sue.api.get("/me/lessons?from={monday}")) == "tom 1"
  })
}

// Each name that some write takes somewhere, and one that none does.
const names: List<Text> = [
  "classes", "code", "colleague_cents", "combine_minutes", "credentials", "date", "from",
  "hold_minutes", "login", "long_assignment_cents", "long_assignment_days", "minutes", "name",
  "note", "part", "password", "periods", "person", "prat", "role", "school", "split_minutes",
  "substitute_cents", "teacher", "teachers", "through", "time_zone",
]

// `empty` is what it sends to a route that takes no body.
data Sender { empty: Text, tried: Set<Text> = Set() }

// `query` and `body` have all of the route's options, and `values` go in its path. It first sends
// them with each other name, in each place.
fn Sender.send(
  edit self,
  api: TestClient,
  route: Str,
  values: [Str] = [],
  query: Str = "",
  body: Str = "",
) -> Reply {
  _ = @tried.add(route)
  (method, some(pattern)) = route.cut(' ') else panic("a route has a method")
  var path = "", used = 0
  for segment in pattern[1..].split('/') {
    path.add("/{if segment.starts_with(":") { values[used] } else { segment }}")
    if segment.starts_with(":") { used += 1 }
  }

  stored = scenarios.stored_rows()
  var refused = List<Reply>()
  for name in names {
    if not "&{query}".contains("&{name}=") {
      refused.push(api.call(method, "{path}?{query}&{name}=1", body))
    }

    if body == "" {
      refused.push(api.call(method, "{path}?{query}", "\{\"{name}\":null}"))
      refused.push(api.call(method, "{path}?{query}", "{name}=1", :form))
    } else if json.parse(body).root().get(name) is none {
      refused.push(api.call(method, "{path}?{query}", "{body[..body.size - 1]},\"{name}\":null}"))
    }
  }

  for reply in refused {
    expect reply.status() == 400 and reply.text_at("error") == "unknown_name"
  }

  expect scenarios.stored_rows() == stored
  reply = api.call(method, "{path}?{query}", if body == "" { @empty[..] } else { body })
  expect reply.status() < 300
  reply
}

test "every write refuses each name that it doesn't take, in its query or its body" {
  empty = each("", "\{}")
  with_server(() => {
    Week { office, clerk, tom, tia, sue, sam, .. } = plan_week()
    var sender = Sender { empty }
    api = office.api
    district = `{"time_zone":"America/New_York","hold_minutes":90,"combine_minutes":60,`
      + `"split_minutes":30}`
    _ = sender.send(api, "PUT /district", body: district)
    _ = sender.send(api, "PUT /schools/:id", ["south"], body: scenes.four_periods)
    _ = sender.send(api, "PUT /schools/:id/travel/:to", ["north", "south"], body: `{"minutes":5}`)
    timetable = scenes.timetable("north", [2])
    _ = sender.send(api, "POST /teachers/:id/timetables", [tia.id], body: timetable)

    range = "\"from\":\"{monday}\",\"through\":\"{tuesday}\""
    days = "from={monday}&through={tuesday}"
    _ = sender.send(api, "POST /closures", body: "\{{range},\"school\":\"south\"}")
    _ = sender.send(api, "DELETE /closures", query: "{days}&school=south")
    _ = sender.send(
      api,
      "POST /teachers/:id/absences",
      [tom.id],
      body: "\{{range},\"part\":\"whole\"}",
    )
    _ = sender.send(api, "DELETE /teachers/:id/absences", [tom.id], "{days}&part=afternoon")
    _ = sender.send(sue.api, "POST /claims", body: "\{{range},\"teachers\":[\"{tom.id}\"]}")
    _ = sender.send(sue.api, "POST /declines", body: "\{{range},\"teacher\":\"{tom.id}\"}")

    at(monday, "07:45")
    lesson: List<Str> = [monday, tom.id, "1"]
    _ = sender.send(tia.api, "POST /lessons/:date/:teacher/:period/accept", lesson)
    at(tuesday, "09:00")
    _ = sender.send(api, "DELETE /lessons/:date/:teacher/:period/cover", lesson, "note=Ill")
    stand_in = "\{\"person\":\"{sue.id}\",\"note\":\"Came\"}"
    _ = sender.send(api, "PUT /lessons/:date/:teacher/:period/cover", lesson, body: stand_in)
    late = "\{\"date\":\"{monday}\",\"periods\":[2],\"note\":\"Ill\"}"
    _ = sender.send(api, "POST /teachers/:id/late-absences", [tia.id], body: late)

    rates = `{"substitute_cents":1,"long_assignment_cents":2,"colleague_cents":3,`
      + `"long_assignment_days":4,"note":"Cut"}`
    _ = sender.send(clerk.api, "PUT /rates/:from", [monday], body: rates)
    _ = sender.send(clerk.api, "POST /pay-runs", body: "\{\"through\":\"{monday}\"}")
    _ = scenes.paid(clerk, monday)

    details = `"name":"Pat","role":"principal","school":"north","credentials":[]`
    _ = sender.send(api, "PUT /people/:id", [sam.id], body: "\{{details}}")
    _ = sender.send(api, "DELETE /people/:id", [sam.id])
    pat = sender.send(api, "POST /people", body: "\{{details},\"login\":\"pat\"}").text_at("id")
    code = sender.send(api, "POST /people/:id/invitation", [pat]).text_at("code")
    password = `"password":"pat password"`
    _ = sender.send(anonymous(), "POST /activate", body: "\{{password},\"code\":\"{code}\"}")
    _ = sender.send(anonymous(), "POST /login", body: "\{{password},\"name\":\"pat\"}")
    _ = sender.send(api, "POST /logout")

    writes = scenarios.served_routes().filter(((method, _)) => method is not "GET" | "HEAD")
    expect sender.tried == Set.of(writes.map(((method, pattern)) => "{method} {pattern}"))
  })
}

test "an unknown name is refused however deep it is, and whatever else is wrong" {
  with_server(() => {
    api = scenes.open_district().api
    for (reply, field) in [
      (api.put("/district", `{"time_zone":1,"x":1}`), "x"),
      (api.put("/schools/east", `{"periods":[{"starts":"9:00","x":1}]}`), "periods[0].x"),
      (api.post("/closures?from={monday}", ""), "from"),
      (api.call("DELETE", "/closures", "\{\"from\":\"{monday}\"}"), "from"),
      (api.delete("/closures?from={monday}&School"), "School"),
      (anonymous().post("/login", "name=office&password=office+password&x=", :form), "x"),
      (anonymous().post("/login", "[x]=1&name=office&password=office+password", :form), "[x]"),
    ] {
      expect reply.text_at("error") == "unknown_name" and reply.text_at("field") == field
    }
  })
}

test "an option that's empty or repeated, or a body that can't be read, isn't ignored either" {
  with_server(() => {
    Week { tom, .. } = plan_week()
    take_back = "/teachers/{tom.id}/absences?from={monday}"
    for option in ["part=", "part=morning&part=afternoon"] {
      expect tom.api.delete("{take_back}&{option}").status() == 400
    }

    for body in ["[1]", `{"part":`, `{"part":"morning","part":"afternoon"}`] {
      expect tom.api.call("DELETE", take_back, body).status() == 400
    }
  })
}

test "a login may be a multipart form, with just its own names" {
  with_server(() => {
    client = anonymous().with_header("content-type", "multipart/form-data; boundary=b")
    (extra, status) = each(("", 200), (form_part("x", "1"), 400))
    body = form_part("name", "office") + form_part("password", "office password") + extra
    expect client.post("/login", "{body}--b--\r\n").status() == status
  })
}

fn form_part(name: Str, value: Str) -> Text {
  "--b\r\nContent-Disposition: form-data; name=\"{name}\"\r\n\r\n{value}\r\n"
}

test "a read ignores an unknown name, and a stranger is refused for who they are" {
  with_server(() => {
    expect scenes.open_district().api.get("/closures?from={monday}&x=1").status() == 200
    expect anonymous().post("/closures?x=1", "").status() == 401
  })
}
