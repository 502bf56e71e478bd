// The district's settings, its schools, and the time that it takes to travel between them.
import error
import json { Json }
import time
import tzdata
import server/http { Request, Response, SignedIn }
import server/verbs { Verbs }
import ./access
import ./calendar
import ./cover
import ./day_history
import ./lessons
import ./state { database, Bell, Bells, District, Label, Name, School, State }
import ./time_zones
import ./wall

pub fn add_routes(edit router: http.Router<Text>) {
  router.read("GET /district", show_district)
  router.read("GET /schools", list)

  router.with(lessons.wide_change, group => {
    // allow(mass-assignment): The office sets every one of the district's settings.
    group.write("PUT /district", set_district)

    // allow(mass-assignment): The office sets both times of each bell.
    group.write("PUT /schools/:id", set_school)
    group.write("PUT /schools/:id/travel/:to", set_travel)
  })
}

data DistrictReply is Json { settings: District, date: time.Date, time: wall.Time }

fn show_district(caller: SignedIn<Text>, request: Request) -> DistrictReply {
  moment = Clock.now()
  database.read(request, state => {
    _ = access.viewer(state, caller)
    now = state.now(moment)
    DistrictReply { settings: state.settings(), date: now.date, time: now.time }
  })
}

fn set_district(caller: SignedIn<Text>, request: Request, district: District) -> Response {
  database.write(request, caller, (state, tx) => {
    access.permit(state, caller, :manage)
    _ = error.check_field("time_zone", tzdata.load(district.time_zone), "isn't a known time zone")
    is_new_zone = state.district?.time_zone != district.time_zone
    state.district = district
    if is_new_zone { time_zones.follow_clock(edit state, state.now(tx.now)) }
    http.json_of(200, district)
  })
}

data SchoolReply is Json {
  id: Label,
  name: Text,
  periods: List<Bell>,
  travel_minutes: Map<Text, Int>,
}

data SchoolsReply is Json { schools: List<SchoolReply> }

fn reply(state: State, id: Label) -> SchoolReply {
  School { name, periods } = state.school(id)
  var travel_minutes = Map<Text, Int>()
  for row in state.travel.all().under(id) { travel_minutes[row.key().1] = row.value() }
  SchoolReply { id, name, periods, travel_minutes }
}

fn list(caller: SignedIn<Text>, request: Request) -> SchoolsReply {
  database.read(request, state => {
    _ = access.viewer(state, caller)
    SchoolsReply { schools: state.schools.all().keys().map(id => reply(state, id)) }
  })
}

data SchoolDetails is Json { name: Name, periods: Bells }

fn set_school(
  caller: SignedIn<Text>,
  request: Request,
  id: Label,
  details: SchoolDetails,
) -> Response {
  database.write(request, caller, (state, tx) => {
    access.permit(state, caller, :manage)
    now = state.now(tx.now)
    if calendar.drops_period(state, id, details.periods, now.date) {
      fail error.conflict("a timetable has a period that this drops", code: "period_in_use")
    }

    teachers = calendar.teachers_from(state, id, now.date)
    for teacher in teachers { day_history.keep_day_so_far(edit state, teacher, now) }
    if state.schools.has(id) { day_history.keep_old_bells(edit state, id, now.date) }
    school = School { name: details.name, periods: details.periods }
    state.schools.put(id, school)
    lessons.plan_again(edit state, teachers, now)
    http.json_of(200, reply(state, id))
  })
}

data Journey is Json { minutes: wall.Minutes }

// Sets the time in both directions.
fn set_travel(
  caller: SignedIn<Text>,
  request: Request,
  id: Label,
  to: Label,
  journey: Journey,
) -> Response {
  database.write(request, caller, (state, tx) => {
    access.permit(state, caller, :manage)
    for school in [id, to] { _ = error.found(state.schools.get(school)) }
    error.check(id != to, "a journey is between two schools")
    state.travel.put((id, to), journey.minutes)
    state.travel.put((to, id), journey.minutes)
    now = state.now(tx.now)
    for school in [id, to] {
      cover.release_unsound(edit state, cover.people_at(state, school, now), now)
    }

    http.json_of(200, reply(state, id))
  })
}
