import server/scenarios
import /src/scenes {
  approve_claim, claim_for, household, loaded, lost, outcome, record_changes, with_server,
}

with scenarios

test "a removal that names another item in its body removes nothing" {
  with_server(() => {
    ann = household()
    expect outcome(ann.crew.call("DELETE", "{ann.path}/items/3", `{"items":[2]}`))
      == "400 unknown_name"
    expect ann.crew.get("{ann.path}/items").int_at("items.size") == 3
  })
}

test "a countersignature can't have a reservation, and an approval can't be for part of a claim" {
  with_server(() => {
    ann = loaded()
    expect record_changes(ann.crew, ann, "truck", "new_home", [(1, lost), (2, lost)]).status()
      == 201
    signing = "{ann.path}/records/2/countersignature"
    expect outcome(ann.customer.post(signing, `{"reason":"Except the lamp."}`))
      == "400 unknown_name"
    expect outcome(ann.customer.post(signing, "not json")) == "400 bad_request"
    expect ann.customer.get("{ann.path}/records/2").text_at("status") == "unanswered"
    expect outcome(ann.customer.post(signing, `{}`)) == "200"

    expect claim_for(ann, [1, 2]).status() == 201
    expect outcome(ann.adjuster.post("{ann.path}/claims/1/approval", `{"items":[1]}`))
      == "400 unknown_name"
    expect ann.customer.get("{ann.path}/claims/1").text_at("status") == "pending"
    approved = approve_claim(ann, 1)
    expect approved.status() == 200 and approved.json_at("payout") == "1850.00"
  })
}
