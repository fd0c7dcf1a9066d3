import server/scenarios
import /src/scenes {
  book_move, full_value, hand_over, office, outcome, ready_move, refuse_record, sign, with_server,
}

with scenarios

test "only the move's customer countersigns, and that closes the record" {
  with_server(() => {
    ann = ready_move("ann", full_value)
    path = "{ann.path}/records/1"
    expect hand_over(ann, "old_home", "truck").text_at("status") == "unanswered"
    for staff in [ann.crew, ann.adjuster, office()] {
      expect outcome(staff.post("{path}/countersignature", "")) == "403 wrong_role"
    }

    expect book_move("bo").customer.post("{path}/countersignature", "").status() == 404
    expect sign(ann, 1).text_at("closed.by") == ann.customer.get(ann.path).text_at("customer")

    signed = ann.customer.get(path)
    expect signed.text_at("status") == "countersigned"
    expect outcome(sign(ann, 1)) == "409 record_closed"
    expect outcome(refuse_record(ann, 1)) == "409 record_closed"
    expect ann.customer.get(path).body == signed.body
  })
}

test "a refusal doesn't hold up the truck, and stays on file if the customer signs after all" {
  with_server(() => {
    ann = ready_move("ann", full_value)
    expect hand_over(ann, "old_home", "truck").status() == 201
    expect ann.customer.post("{ann.path}/records/1/refusal", `{"reason":""}`).status() == 400
    expect refuse_record(ann, 1).text_at("status") == "refused"
    expect outcome(refuse_record(ann, 1)) == "409 already_refused"
    expect hand_over(ann, "truck", "warehouse").status() == 201

    signed = sign(ann, 1)
    expect signed.text_at("status") == "countersigned"
    expect signed.text_at("refusal.reason") == "That's not how it was."
  })
}
