// The district's people. The office invites each one, and hands them a code with which they choose
// their own password.
import error
import json { Json }
import server/auth
import server/http { Request, Response, SignedIn }
import server/members
import server/password_reset
import server/saved_state { Tx }
import server/verbs { Verbs }
import ./access
import ./cover
import ./replies { Cursor }
import ./state { database, UnusedCode, Credentials, Former, Label, Name, Person, Role, State }

pub fn add_routes(edit router: http.Router<Text>) {
  router.read("GET /me", show_me)
  router.read("GET /people", list)
  router.write("POST /people", invite)
  router.write("PUT /people/:id", update)
  router.write("DELETE /people/:id", remove)
  router.write("POST /people/:id/invitation", invite_again)
}

data PersonReply is Json {
  id: Text,
  name: Text,
  role: Role,
  school: Label?,
  credentials: Credentials,
  has_left: Bool,
}

fn reply(id: Str, person: Person) -> PersonReply {
  Person { name, role, school, credentials, has_left } = person
  PersonReply { id, name, role, school, credentials, has_left }
}

fn show_me(caller: SignedIn<Text>, request: Request) -> PersonReply {
  database.read(request, state => reply(caller.id, error.found(state.people.get(caller.id))))
}

data PeopleReply is Json { people: List<PersonReply>, next: Text? }

fn list(caller: SignedIn<Text>, request: Request, query: Cursor) -> PeopleReply {
  database.read(request, state => {
    access.permit(state, caller, :list_people)
    page = state.people.all().page(query.cursor, 200, (id, person) => reply(id, person))
    PeopleReply { people: page.items, next: page.next }
  })
}

data Details is Json { name: Name, role: Role, school: Label?, credentials: Credentials = [] }

data Invitation is Json {
  login: Text,
  name: Name,
  role: Role,
  school: Label?,
  credentials: Credentials = [],
}

fn checked_person(state: State, details: Details) -> Person {
  Details { name, role, school, credentials } = details
  error.check(role is :substitute or credentials.is_empty(), "only a substitute has credentials")
  error.check(
    (role is :principal) == (school is not none),
    "a principal has a school, and nobody else does",
  )
  if school is some(id) { _ = state.named_school(id) }
  Person { name, role, school, credentials }
}

fn invite(caller: SignedIn<Text>, request: Request, invitation: Invitation) -> Response {
  database.write(request, caller, (state, tx) => {
    access.permit(state, caller, :manage)
    Invitation { login, name, role, school, credentials } = invitation
    person = checked_person(state, Details { name, role, school, credentials })
    (id, response) = issue_code(edit state, edit tx, login)
    if state.people.has(id) { fail error.conflict("that login is taken", code: "taken") }
    keep_history(edit state, id, tx.now)
    state.people.insert(id, person)
    response
  })
}

// Returns the id of the account, and the response that shows its code.
fn issue_code(edit state: State, edit tx: Tx, login: Str) -> (Text, Response) {
  code = auth.new_token()
  member = password_reset.invite_by_hand(edit tx, login, code, members.allowed_by_app(), database)
  state.codes.put(member.id, UnusedCode { maker: tx.user_id })
  tx.mark_response_secret()
  (member.id, http.json(201, json.object().put("id", member.id).finish()).with_token("code", code))
}

// Returns someone else who still works here. Since nobody can demote or remove themselves, the
// district always has someone in its office.
fn someone_else(state: State, caller: SignedIn<Text>, id: Str) -> Person {
  access.permit(state, caller, :manage)
  person = error.found(state.people.get(id))
  if id == caller.id {
    fail error.conflict("ask someone else in the office", code: "own_account")
  }

  if person.has_left {
    fail error.conflict("this person has left", code: "has_left")
  }

  person
}

fn cancel_codes(edit state: State, edit tx: Tx, maker: Str) {
  for invitee in state.codes.all_with_key(it => it.maker, maker).keys() {
    // They have no password and so no session, but this ends their code too.
    members.end_sessions(edit tx, invitee, members.allowed_by_app(), database)
    state.codes.remove(invitee)
  }
}

// Call this before someone is added or changed, since they can still be recorded for earlier
// periods.
fn keep_history(edit state: State, id: Str, moment: Moment) {
  until = state.clock(moment) else return
  earlier = state.histories.get(id) else []
  state.histories.put(id, earlier + [Former { until, person: state.people.get(id) }])
}

fn save(edit state: State, edit tx: Tx, id: Str, person: Person) {
  if state.person(id) != person { keep_history(edit state, id, tx.now) }
  state.people.put(id, person)
  if not person.is_in_office() { cancel_codes(edit state, edit tx, id) }
  if state.clock(tx.now) is some(now) { cover.release_unsound(edit state, Set.of([Text(id)]), now) }
}

fn update(caller: SignedIn<Text>, request: Request, id: Str, details: Details) -> Response {
  database.write(request, caller, (state, tx) => {
    _ = someone_else(state, caller, id)
    person = checked_person(state, details)
    save(edit state, edit tx, id, person)
    tx.withhold_stored_responses(id)
    http.json_of(200, reply(id, person))
  })
}

fn remove(caller: SignedIn<Text>, request: Request, id: Str) -> Response {
  database.write(request, caller, (state, tx) => {
    person = Person { ..someone_else(state, caller, id), has_left: true }
    save(edit state, edit tx, id, person)
    members.disable(edit tx, id, members.allowed_by_app(), database)
    http.json_of(200, reply(id, person))
  })
}

// For a lost code or a forgotten password.
fn invite_again(caller: SignedIn<Text>, request: Request, id: Str) -> Response {
  database.write(request, caller, (state, tx) => {
    _ = someone_else(state, caller, id)
    member = tx.members.get(id) else panic("every person has an account")
    members.set_password(edit tx, id, members.no_password(), members.allowed_by_app(), database)
    issue_code(edit state, edit tx, member.name).1
  })
}
