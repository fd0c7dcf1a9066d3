import server/scenarios { anonymous, as_user }
import /src/scenes { enroll, office, outcome, with_server }

with scenarios

test "only the office enrolls people" {
  with_server(() => {
    body = `{"name":"Mal","role":"adjuster"}`
    expect anonymous().post("/people", body).status() == 401
    for role in ["customer", "crew", "adjuster"] {
      expect outcome(enroll(role, role).client.post("/people", body)) == "403 wrong_role"
    }

    expect office().post("/people", body).status() == 201
  })
}

test "nobody is enrolled as the office, or without a name" {
  with_server(() => {
    expect office().post("/people", `{"name":"Mal","role":"office"}`).status() == 400
    expect office().post("/people", `{"name":" ","role":"crew"}`).status() == 400
  })
}

test "a replaced or revoked token no longer signs in" {
  with_server(() => {
    ann = enroll("ann", "customer")
    renewed = as_user("ann").with_login(office().post("/people/{ann.id}/token", ""))
    expect ann.client.get("/people").status() == 401
    expect outcome(renewed.get("/people")) == "403 wrong_role"

    expect office().delete("/people/{ann.id}/token").status() == 204
    expect renewed.get("/people").status() == 401
    expect office().get("/people").json_at("items.0.has_token") == "false"
    expect office().delete("/people/nobody/token").status() == 404
  })
}

test "people are listed in pages" {
  with_server(() => {
    for name in ["ann", "bo", "cy"] { _ = enroll(name, "customer") }
    first = office().get("/people?limit=2")
    second = office().get("/people?limit=2&from={first.text_at("next")}")
    expect first.int_at("items.size") == 2
    expect second.text_at("items.0.name") == "cy" and second.json_at("next") == "null"
  })
}
