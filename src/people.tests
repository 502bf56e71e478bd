import tasks
import server/scenarios { Reply, anonymous, kill, start }
import ./scenes { User, activate, hire, log_in, with_server }

with scenarios

test "an invitation's code works once, and a login can't be given out twice" {
  with_server(() => {
    office = log_in("office")
    body = `{"login":"sue","name":"Sue","role":"substitute","credentials":["math"]}`
    invited = office.api.post("/people", body)
    expect office.api.post("/people", body).status() == 409
    expect activate("sue", invited).status() == 204
    expect activate("thief", invited).status() == 403
    expect office.api.post("/people", body).status() == 409

    sue = log_in("sue")
    expect sue.api.get("/me").json_at("credentials") == `["math"]`
    expect office.api.get("/people").int_at("people.size") == 2
  })
}

test "only the office manages people, and never its own account" {
  with_server(() => {
    office = log_in("office")
    sue = hire(office, "sue", `"role":"substitute"`)
    promotion = `{"name":"Sue","role":"office"}`
    expect sue.api.get("/people").status() == 403
    expect sue.api.put("/people/{sue.id}", promotion).status() == 403
    expect office.api.delete("/people/{office.id}").text_at("error") == "own_account"

    expect office.api.put("/people/{sue.id}", promotion).status() == 200
    expect sue.api.delete("/people/{office.id}").status() == 200
    expect office.api.get("/me").status() == 401
  })
}

test "a new invitation replaces a forgotten password" {
  with_server(() => {
    office = log_in("office")
    sue = hire(office, "sue", `"role":"substitute"`)
    invited = office.api.post("/people/{sue.id}/invitation", "")
    expect sue.api.get("/me").status() == 401
    expect activate("sue", invited).status() == 204
    expect log_in("sue").id == sue.id
  })
}

fn invite_teacher(maker: User, login: Str) -> Reply {
  maker.api.post("/people", "\{\"login\":\"{login}\",\"name\":\"A\",\"role\":\"teacher\"}")
}

fn new_code(maker: User, id: Str) -> Reply { maker.api.post("/people/{id}/invitation", "") }

test "the unused codes of someone who leaves the office stop working" {
  with_server(() => {
    office = log_in("office")
    (olga, clerk) =
      (hire(office, "olga", `"role":"office"`), hire(office, "clerk", `"role":"payroll"`))
    (sue, sam) =
      (hire(office, "sue", `"role":"substitute"`), hire(office, "sam", `"role":"substitute"`))
    kept = [("ned", invite_teacher(olga, "ned")), ("clerk", new_code(olga, clerk.id))]
    expect activate("sue", new_code(olga, sue.id)).status() == 204
    sams = new_code(office, sam.id)
    (method, body) = each(("DELETE", ""), ("PUT", `{"name":"Olga","role":"teacher"}`))
    expect office.api.call(method, "/people/{olga.id}", body).status() == 200
    kill()
    start([])

    for (login, code) in kept {
      refused = activate(login, code)
      expect refused.status() == 403 and refused.text_at("error") == "bad_code"
    }

    expect activate("sam", sams).status() == 204
    expect log_in("sue").id == sue.id
    expect activate("clerk", new_code(office, clerk.id)).status() == 204
  })
}

// ## Whose codes work

type Maker = olga | omar
type Invitee = ann | bob

// `set_role` says whether the role is the office's. Their name is saved again either way.
type Step =
  | invite(Maker, Invitee)
  | use_code(Invitee)
  | set_role(Maker, Bool)
  | remove(Maker)
  | dismiss(Invitee)

data Code { invitee: Invitee, maker: Maker, reply: Reply, works: Bool }

data Model {
  is_in_office: [Bool; 2] = [true; 2],
  codes: List<Code> = [],
  passwords: [Text?; 2] = [none, none],
}

fn Model.end_codes(edit self, ends: fn(Code) -> Bool) {
  for edit code in @codes {
    if ends(code) { code.works = false }
  }
}

fn Model.latest(self, invitee: Invitee) -> Int? {
  @codes.find_last_where(code => code.invitee == invitee)
}

fn send_code(code: Str, password: Str) -> Reply {
  anonymous().post("/activate", "code={code}&password={password}", :form)
}

fn Model.try_code(edit self, at: Int, password: Str) {
  Code { invitee, reply, works, .. } = copy @codes[at]
  answer = send_code(reply.text_at("code"), password)
  if works {
    expect answer.status() == 204
    @codes[at].works = false
    @passwords[Int(invitee)] = password
  } else {
    expect answer.status() == 403 and answer.body == send_code("unknown", password).body
  }
}

fn Model.take_step(edit self, office: User, makers: [User], step: Step, password: Str) {
  match step {
    :invite(maker, invitee) => {
      user = makers[Int(maker)]
      reply = match @latest(invitee) {
        some(at) => new_code(user, @codes[at].reply.text_at("id"))
        none => invite_teacher(user, invitee.name)
      }

      expect @is_in_office[Int(maker)] or reply.status() is 401 | 403
      if reply.status() != 201 { return }
      @end_codes(code => code.invitee == invitee)
      @codes.push(Code { invitee, maker, reply, works: true })
      @passwords[Int(invitee)] = none
    }
    :use_code(invitee) => if @latest(invitee) is some(at) { @try_code(at, password) }
    :set_role(maker, is_office) => {
      body = if is_office {
        `{"name":"A","role":"office"}`
      } else {
        `{"name":"A","role":"payroll"}`
      }

      if office.api.put("/people/{makers[Int(maker)].id}", body).status() != 200 { return }
      @is_in_office[Int(maker)] = is_office
      if not is_office { @end_codes(code => code.maker == maker) }
    }
    :remove(maker) => {
      reply = office.api.delete("/people/{makers[Int(maker)].id}")
      expect reply.status() == 200 or reply.text_at("error") == "has_left"
      @is_in_office[Int(maker)] = false
      @end_codes(code => code.maker == maker)
    }
    :dismiss(invitee) => if @latest(invitee) is some(at) {
      _ = office.api.delete("/people/{@codes[at].reply.text_at("id")}")
      @end_codes(code => code.invitee == invitee)
      @passwords[Int(invitee)] = none
    }
  }
}

test "a code works just while it's the newest and its maker has stayed in the office" (
  steps: [Step; 6],
) {
  with_server(() => {
    office = log_in("office")
    makers = Maker.all.map(maker => hire(office, maker.name, `"role":"office"`))
    var model = Model {}
    opening: List<Step> = [:invite(:olga, :ann), :invite(:omar, :bob)]
    for at, step in opening + steps[..] {
      model.take_step(office, makers, step, "during+step+{at}")
    }

    for invitee in Invitee.all {
      password = model.passwords[Int(invitee)] else continue
      expect anonymous().post("/login", "name={invitee.name}&password={password}", :form).status()
        == 200
    }

    for at in 0..model.codes.size { model.try_code(at, "at+the+very+end+{at}") }
  })
}

type Delay = Int where 0 <= it <= 5

test "a code that's made or used as its maker is removed doesn't outlast them" (
  delays: [Delay; 3],
) {
  with_server(() => {
    office = log_in("office")
    olga = hire(office, "olga", `"role":"office"`)
    anns = invite_teacher(olga, "ann")
    replies = tasks.map_index(3, i => {
      scenarios.wait(1ms * delays[i])
      match i {
        0 => office.api.delete("/people/{olga.id}")
        1 => activate("ann", anns)
        else => invite_teacher(olga, "bob")
      }
    })

    expect replies[0].status() == 200 and replies[1].status() is 204 | 403
    login = anonymous().post("/login", "name=ann&password=ann+password", :form)
    expect (login.status() == 200) == (replies[1].status() == 204)
    expect replies[2].status() is 401 | 403 or activate("bob", replies[2]).status() == 403
  })
}
