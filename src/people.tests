import server/scenarios { Reply, kill, start }
import ./scenes { User, activate, hire, log_in, with_server }

with scenarios

test "an invitation's code works once, and a login can't be given out twice" {
  with_server(() => {
    office = log_in("office")
    body = `{"login":"sue","name":"Sue","role":"substitute","credentials":["math"]}`
    invited = office.api.post("/people", body)
    expect office.api.post("/people", body).status() == 409
    expect activate("sue", invited).status() == 204
    expect activate("thief", invited).status() == 403
    expect office.api.post("/people", body).status() == 409

    sue = log_in("sue")
    expect sue.api.get("/me").json_at("credentials") == `["math"]`
    expect office.api.get("/people").int_at("people.size") == 2
  })
}

test "only the office manages people, and never its own account" {
  with_server(() => {
    office = log_in("office")
    sue = hire(office, "sue", `"role":"substitute"`)
    promotion = `{"name":"Sue","role":"office"}`
    expect sue.api.get("/people").status() == 403
    expect sue.api.put("/people/{sue.id}", promotion).status() == 403
    expect office.api.delete("/people/{office.id}").text_at("error") == "own_account"

    expect office.api.put("/people/{sue.id}", promotion).status() == 200
    expect sue.api.delete("/people/{office.id}").status() == 200
    expect office.api.get("/me").status() == 401
  })
}

test "a new invitation replaces a forgotten password" {
  with_server(() => {
    office = log_in("office")
    sue = hire(office, "sue", `"role":"substitute"`)
    invited = office.api.post("/people/{sue.id}/invitation", "")
    expect sue.api.get("/me").status() == 401
    expect activate("sue", invited).status() == 204
    expect log_in("sue").id == sue.id
  })
}

fn invite_teacher(maker: User, login: Str) -> Reply {
  maker.api.post("/people", "\{\"login\":\"{login}\",\"name\":\"A\",\"role\":\"teacher\"}")
}

fn new_code(maker: User, id: Str) -> Reply { maker.api.post("/people/{id}/invitation", "") }

test "the unused codes of someone who leaves the office stop working" {
  with_server(() => {
    office = log_in("office")
    (olga, clerk) =
      (hire(office, "olga", `"role":"office"`), hire(office, "clerk", `"role":"payroll"`))
    (sue, sam) =
      (hire(office, "sue", `"role":"substitute"`), hire(office, "sam", `"role":"substitute"`))
    kept = [("ned", invite_teacher(olga, "ned")), ("clerk", new_code(olga, clerk.id))]
    expect activate("sue", new_code(olga, sue.id)).status() == 204
    sams = new_code(office, sam.id)
    (method, body) = each(("DELETE", ""), ("PUT", `{"name":"Olga","role":"teacher"}`))
    expect office.api.call(method, "/people/{olga.id}", body).status() == 200
    kill()
    start([])

    for (login, code) in kept {
      refused = activate(login, code)
      expect refused.status() == 403 and refused.text_at("error") == "bad_code"
    }

    expect activate("sam", sams).status() == 204
    expect log_in("sue").id == sue.id
    expect activate("clerk", new_code(office, clerk.id)).status() == 204
  })
}
