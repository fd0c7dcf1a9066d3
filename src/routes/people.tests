import server/scenarios { anonymous }
import /src/scenes { enroll, office, outcome, with_server }

with scenarios

test "only the office enrolls people" {
  with_server(() => {
    body = `{"name":"Mal","role":"adjuster"}`
    expect anonymous().post("/people", body).status() == 401
    for role in ["customer", "crew", "adjuster"] {
      expect outcome(enroll(role, role).client.post("/people", body)) == "403 wrong_role"
    }

    expect office().post("/people", body).status() == 201
  })
}

test "nobody is enrolled as the office, or without a name" {
  with_server(() => {
    expect office().post("/people", `{"name":"Mal","role":"office"}`).status() == 400
    expect office().post("/people", `{"name":" ","role":"crew"}`).status() == 400
  })
}
