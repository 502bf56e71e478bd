// Who may do what. Handlers ask here, and don't test the caller's role themselves.
import error
import server/http { SignedIn }
import ./state { Correction, Label, Person, Role, State }

// Who is asking. It's looked up inside each read or change, so a new role applies at once.
pub check Viewer { pub readonly id: Text, person: Person }

pub type Action =
  | manage
  | list_people
  | claim_jobs
  | cover_periods
  | decline
  | correct
  | read_trail
  | run_pay

table may(role: Role, action: Action) -> Bool {
  :office     | :manage or :list_people or :correct or :read_trail => true
  :payroll    | :list_people or :read_trail or :run_pay => true
  :principal  | :list_people or :correct or :read_trail => true
  :teacher    | :cover_periods or :decline              => true
  :substitute | :claim_jobs or :decline                 => true
  _           | _                                       => false
}

pub fn viewer(state: State, caller: SignedIn<Text>) -> Viewer {
  person = state.person(caller.id)
  if person.has_left { fail refusal() }
  Viewer { id: caller.id, person }
}

// Fails with 403 unless the caller's role allows the action.
pub fn permit(state: State, caller: SignedIn<Text>, action: Action) {
  if not may(viewer(state, caller).person.role, action) { fail refusal() }
}

// The office runs every school, and a principal their own.
pub fn Viewer.runs(self, school: Label?) -> Bool {
  @person.role is :office
    or (@person.role is :principal and school is not none and @person.school == school)
}

pub fn Viewer.sees(self, correction: Correction) -> Bool {
  @person.role is :office | :payroll or correction.schools.any(school => @runs(school))
}

pub fn permit_at_school(state: State, caller: SignedIn<Text>, school: Label?) {
  if not viewer(state, caller).runs(school) { fail refusal() }
}

// `school` is where the teacher works on the day in question.
pub fn permit_for_teacher(state: State, caller: SignedIn<Text>, teacher: Str, school: Label?) {
  asking = viewer(state, caller)
  if asking.id != teacher and not asking.runs(school) { fail refusal() }
}

pub fn permit_statement(state: State, caller: SignedIn<Text>, payee: Str) {
  claim if succeeds {
    caller.id == payee or state.people.row(caller.id)?.role == :payroll
  }

  asking = viewer(state, caller)
  if asking.id != payee and not may(asking.person.role, :run_pay) { fail refusal() }
}

pub fn refusal() -> error.Error { error.forbidden("you may not do this", code: "not_allowed") }
