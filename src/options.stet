// A write is refused if it has a name that its route doesn't take there. The library only does that
// for a JSON body that's read as a record, and ignores any other.
import error
import json
import multipart
import url
import server/http { Request }

// Where a write takes its options. None has them in both places.
type Takes =
  | record              // a JSON body, whose names the library checks
  | fields(List<Text>)  // a body that's read by hand, as JSON or a form
  | query(List<Text>)
  | nothing

// A new route takes nothing until it's listed, so it can't ignore an option.
fn takes(route: Str) -> Takes {
  match route {
    "POST /activate" => :fields(["code", "password"])
    "POST /login" => :fields(["name", "password"])
    "DELETE /closures" => :query(["from", "through", "school"])
    "DELETE /teachers/:id/absences" => :query(["from", "through", "part"])
    "DELETE /lessons/:date/:teacher/:period/cover" => :query(["note"])
    "POST /claims" | "POST /closures" | "POST /declines" | "POST /pay-runs" | "POST /people"
      | "POST /teachers/:id/absences" | "POST /teachers/:id/late-absences"
      | "POST /teachers/:id/timetables" | "PUT /district"
      | "PUT /lessons/:date/:teacher/:period/cover" | "PUT /people/:id" | "PUT /rates/:from"
      | "PUT /schools/:id" | "PUT /schools/:id/travel/:to" => :record
    else => :nothing
  }
}

fn unknown_name(name: Str) -> error.Error {
  error.with_field(error.bad_request("isn't taken there", code: "unknown_name"), name)
}

fn check_names(given: [Text], known: [Text]) {
  if given.first_where(name => not known.has(name)) is some(name) { fail unknown_name(name) }
}

fn form_names(form: Str) -> List<Text> { url.parse_query(form).map(param => param.name) }

// Like the accounts library, it takes a body for a form unless it starts as a JSON object does.
// Returns none for JSON that isn't valid.
fn body_names(request: Request, body: [u8]) -> List<Text>? {
  start = body.trim_start().first() else return []
  if request.header("content-type") is some(kind) and multipart.is_form(kind) {
    form = multipart.read_with_files(kind, body)
    return form.fields.all.map(field => field.0) + form.files.map(file => file.header.field_name)
  }

  if start != '{' { return form_names(body.utf8_lossy()) }
  json.parse(body).root().entries().map(member => Text(member.name)) catch _ { none }
}

fn check_write(route: Str, request: Request, body: [u8]) {
  taken = takes(route)
  query = request.target().cut('?').1 else ""
  check_names(form_names(query), if taken is :query(names) { names } else { [] })
  match taken {
    :record => {}

    // The accounts library refuses JSON that isn't valid.
    :fields(names) => check_names(body_names(request, body) else [], names)
    :query(_) | :nothing =>
      check_names(body_names(request, body) else fail error.bad_request("this takes no body"), [])
  }
}

// The usual order of refusals, with this one just before a write's handler.
pub data OnlyKnownNames { max_body: Size }

pub OnlyKnownNames is http.Order<Text> {
  fn answer(self, edit arrived: http.Arrived<Text>, steps: http.OrderSteps<Text>) -> http.Response {
    arrived.require_path()
    route = arrived.require_route()
    if not route.writes { return arrived.run(steps, route) }
    if route.needs_caller { arrived.require_caller() }
    arrived.read_body(steps, @max_body)
    check_write("{route.method} {arrived.pattern(route)}", arrived.request(), arrived.body())

    // The library answers for a body's first problem, which may be a bad value.
    arrived.run(steps, route) catch e {
      unknown = e.problems().first_where(problem => problem.kind is :unknown) else fail e
      fail unknown_name(unknown.field)
    }
  }
}
