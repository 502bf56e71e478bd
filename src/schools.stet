// The district's settings, and its schools.
import error
import json { Json }
import time
import tzdata
import server/http { Request, Response, SignedIn }
import server/verbs { Verbs }
import ./access
import ./calendar
import ./lessons
import ./state { database, Bell, Bells, District, Label, Name, School }
import ./wall

pub fn add_routes(edit router: http.Router<Text>) {
  router.read("GET /district", show_district)

  // allow(mass-assignment): The office sets every one of the district's settings.
  router.write("PUT /district", set_district)
  router.read("GET /schools", list)
  router.write("PUT /schools/:id", set_school)
}

data DistrictReply is Json { settings: District, date: time.Date, time: wall.Time }

fn show_district(caller: SignedIn<Text>, request: Request) -> DistrictReply {
  moment = Clock.now()
  database.read(request, state => {
    _ = access.viewer(state, caller)
    now = state.now(moment)
    DistrictReply { settings: state.settings(), date: now.date, time: now.time }
  })
}

fn set_district(caller: SignedIn<Text>, request: Request, district: District) -> Response {
  database.write(request, caller, (state, _) => {
    access.permit(state, caller, :manage)
    _ = error.check_field("time_zone", tzdata.load(district.time_zone), "isn't a known time zone")
    state.district = district
    http.json_of(200, district)
  })
}

data SchoolReply is Json { id: Label, name: Text, periods: List<Bell> }
data SchoolsReply is Json { schools: List<SchoolReply> }

fn reply(id: Label, school: School) -> SchoolReply {
  SchoolReply { id, name: school.name, periods: school.periods }
}

fn list(caller: SignedIn<Text>, request: Request) -> SchoolsReply {
  database.read(request, state => {
    _ = access.viewer(state, caller)
    SchoolsReply { schools: state.schools.all().map(row => reply(row.key(), row.value())) }
  })
}

data SchoolDetails is Json { name: Name, periods: Bells }

fn set_school(
  caller: SignedIn<Text>,
  request: Request,
  id: Label,
  details: SchoolDetails,
) -> Response {
  database.write(request, caller, (state, tx) => {
    access.permit(state, caller, :manage)
    now = state.now(tx.now)
    timetables = state.timetables.get_all(calendar.timetables_from(state, id, now.date))
    if timetables.any(
      ((_, each)) => each.classes.any(class => class.period > details.periods.size)
    ) {
      fail error.conflict("a timetable has a period that this drops", code: "period_in_use")
    }

    school = School { name: details.name, periods: details.periods }
    state.schools.put(id, school)
    for teacher in Set.of(timetables.map(((key, _)) => key.0)) {
      lessons.plan_from(edit state, now.date, teacher, now)
    }

    http.json_of(200, reply(id, school))
  })
}
