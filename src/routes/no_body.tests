import server/scenarios { fill_in_path, served_routes, stored_rows }
import /src/scenes {
  approve_claim, changing, claim_for, enroll, full_value, hand_over, household, listed, loaded,
  lost, offer_plan, office, outcome, pick_up_and_deliver, sound, with_server,
}

with scenarios

test "a removal that names another item in its body removes nothing" {
  with_server(() => {
    ann = household()
    expect outcome(ann.crew.call("DELETE", "{ann.path}/items/3", `{"items":[2]}`))
      == "400 unknown_name"
    expect ann.crew.get("{ann.path}/items").int_at("items.size") == 3
  })
}

test "a countersignature can't have a reservation, and an approval can't be for part of a claim" {
  with_server(() => {
    ann = loaded()
    expect hand_over(ann, "truck", "new_home", changing([listed(1, lost), listed(2, lost)]))
        .status()
      == 201
    signing = "{ann.path}/records/2/countersignature"
    expect outcome(ann.customer.post(signing, `{"reason":"Except the lamp."}`))
      == "400 unknown_name"
    expect outcome(ann.customer.post(signing, "not json")) == "400 bad_request"
    expect ann.customer.get("{ann.path}/records/2").text_at("status") == "unanswered"
    expect outcome(ann.customer.post(signing, `{}`)) == "200"

    expect claim_for(ann, [1, 2]).status() == 201
    expect outcome(ann.adjuster.post("{ann.path}/claims/1/approval", `{"items":[1]}`))
      == "400 unknown_name"
    expect ann.customer.get("{ann.path}/claims/1").text_at("status") == "pending"
    approved = approve_claim(ann, 1)
    expect approved.status() == 200 and approved.json_at("payout") == "1850.00"
  })
}

// This asks the server for its routes, so it covers those that are added later. A body is read
// before the caller's role or the path's row, so a route that ignored it would give 403 or 404.
test "every write refuses a field that it doesn't take, and a body that isn't an object" {
  with_server(() => {
    writes = served_routes().filter(((method, _)) => method != "GET")
    expect writes.has(("DELETE", "/plans/:id"))

    saved = stored_rows()
    var wrong = List<Text>()
    for (method, pattern) in writes {
      path = fill_in_path(pattern, ["1"])[0]
      for body in [`{"stray":1}`, `{"stray":null}`, "not json", " ", "null", "[]", `{}{}`] {
        answer = outcome(office().call(method, path, body))
        expected = if body.contains("stray") { "400 unknown_name" } else { "400 bad_request" }
        if answer != expected { wrong.push_unique("{method} {pattern}: {answer}") }
      }
    }

    expect wrong == []
    expect stored_rows() == saved
  })
}

test "a write that takes no body accepts none, or an empty object" {
  with_server(() => {
    (ann, body) = (household(), each("", `{}`, ` { } `))
    expect outcome(ann.crew.call("DELETE", "{ann.path}/items/3", body)) == "204"
    expect outcome(office().call("DELETE", "/plans/{offer_plan(full_value)}", body)) == "204"
    token = "/people/{enroll("cy", "crew").id}/token"
    expect outcome(office().call("POST", token, body)) == "200"
    expect outcome(office().call("DELETE", token, body)) == "204"

    pick_up_and_deliver(ann, [sound, sound], [lost, sound])
    expect claim_for(ann, [1]).status() == 201
    expect outcome(ann.adjuster.post("{ann.path}/claims/1/approval", body)) == "200"
  })
}
