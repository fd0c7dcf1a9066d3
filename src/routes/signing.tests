import tasks
import server/scenarios { anonymous, day, kill, start, wait }
import /src/scenes {
  book_move, changing, choose, claim_for, declare, enroll, figures, hand_over, household, in_full,
  list_item, listed, loaded, lost, move_of, office, outcome, refuse_record, released_value,
  rule_on_record, scratched, sign, sign_for, sound, with_server, withdraw_record,
}

with scenarios

test "only the move's customer countersigns, and that closes the record" {
  with_server(() => {
    ann = household()
    path = "{ann.path}/records/1"
    expect hand_over(ann, "old_home", "truck").text_at("status") == "unanswered"
    for staff in [ann.crew, ann.adjuster, office()] {
      expect outcome(staff.post("{path}/countersignature", "")) == "403 wrong_role"
    }

    expect book_move("bo").customer.post("{path}/countersignature", "").status() == 404
    expect sign(ann, 1).text_at("closed.by") == ann.customer.get(ann.path).text_at("customer")

    signed = ann.customer.get(path)
    expect signed.text_at("status") == "countersigned"
    expect outcome(sign(ann, 1)) == "409 record_closed"
    expect outcome(refuse_record(ann, 1)) == "409 record_closed"
    expect outcome(withdraw_record(ann, 1)) == "409 record_closed"
    expect ann.customer.get(path).body == signed.body
  })
}

test "a refusal doesn't hold up the truck, and stays on file if the customer signs after all" {
  with_server(() => {
    ann = household()
    expect hand_over(ann, "old_home", "truck").status() == 201
    expect ann.customer.post("{ann.path}/records/1/refusal", `{"reason":""}`).status() == 400
    expect refuse_record(ann, 1).text_at("status") == "refused"
    expect outcome(refuse_record(ann, 1)) == "409 already_refused"
    expect hand_over(ann, "truck", "warehouse").status() == 201

    signed = sign(ann, 1)
    expect signed.text_at("status") == "countersigned"
    expect signed.text_at("refusal.reason") == "That's not how it was."
  })
}

test "the token is checked first, then the body, the role, and what the path names" {
  with_server(() => {
    (ann, bo) = (loaded(), enroll("bo", "customer").client)
    (path, reason, stray) =
      ("{ann.path}/records/1/refusal", `{"reason":"No."}`, `{"reason":"No.","x":1}`)
    expect anonymous().post(path, stray).status() == 401
    expect outcome(bo.post(path, stray)) == "400 unknown_name"
    expect outcome(bo.post(path, reason)) == "404 not_found"
    expect outcome(ann.crew.post("{ann.path}/records/9/refusal", reason)) == "403 wrong_role"
  })
}

test "the crew corrects a refused record by withdrawing it and making another" {
  with_server(() => {
    ann = household()
    expect hand_over(ann, "old_home", "truck", in_full([scratched, sound, sound])).status() == 201
    expect refuse_record(ann, 1).status() == 200
    expect withdraw_record(ann, 1).text_at("status") == "withdrawn"
    expect hand_over(ann, "old_home", "truck").int_at("number") == 2

    expect outcome(sign(ann, 1)) == "409 record_closed"
    expect ann.customer.get("{ann.path}/records/1").int_at("items.0.condition.marks.size") == 1
    expect hand_over(ann, "truck", "new_home").int_at("number") == 3
    expect outcome(withdraw_record(ann, 2)) == "409 not_latest"
  })
}

test "a pickup that was refused over a forgotten lamp is withdrawn, and made again with it" {
  with_server(() => {
    ann = move_of([("Desk", 900)])
    expect hand_over(ann, "old_home", "truck", in_full([sound])).status() == 201
    expect refuse_record(ann, 1).status() == 200
    expect withdraw_record(ann, 1).status() == 200
    expect list_item(ann, "Lamp").status() == 201
    expect declare(ann, 2, 100).status() == 204
    expect hand_over(ann, "old_home", "truck", in_full([sound, sound])).status() == 201
  })
}

test "withdrawing the pickup reopens the inventory, but not the cover" {
  with_server(() => {
    ann = household()
    expect hand_over(ann, "old_home", "truck").status() == 201
    expect withdraw_record(ann, 1).status() == 200
    expect outcome(choose(ann, released_value)) == "409 picked_up"

    rug = `{"items":[{"name":"Rug","weight_lb":30}]}`
    expect ann.crew.post("{ann.path}/items", rug).int_at("items.0.item") == 4
    (path, value) = ("{ann.path}/declared-values", `{"values":[{"item":4,"value":300}]}`)
    expect outcome(ann.customer.post(path, value.replace("4", "1"))) == "409 picked_up"
    expect outcome(ann.customer.post(path, value)) == "204"
    expect outcome(ann.customer.post(path, value)) == "409 picked_up"
    expect outcome(ann.crew.delete("{ann.path}/items/4")) == "204"  // It's on no record.
  })
}

test "a crew that has lost an item can't write it out of the move by withdrawing its records" {
  with_server(() => {
    ann = household()
    expect hand_over(ann, "old_home", "truck").status() == 201
    expect hand_over(ann, "truck", "new_home", in_full([sound, lost, sound])).status() == 201
    for record in [2, 1] { expect withdraw_record(ann, record).status() == 200 }
    expect outcome(ann.crew.delete("{ann.path}/items/2")) == "409 item_recorded"

    // They can say that they never had it, but an adjuster can overrule that.
    expect hand_over(ann, "old_home", "truck", in_full([sound, lost, sound])).status() == 201
    expect hand_over(ann, "truck", "new_home", in_full([sound, lost, sound])).status() == 201
    expect refuse_record(ann, 3).status() == 200
    expect rule_on_record(ann, 3, [listed(2, sound)]).status() == 200
    expect sign(ann, 4).status() == 200
    expect figures(claim_for(ann, [2])) == "1200.00 - 250.00 = 950.00"
  })
}

test "of a countersignature and a withdrawal that race, only one is saved" {
  with_server(() => {
    ann = household()
    expect hand_over(ann, "old_home", "truck").status() == 201
    outcomes = simulate(only: [], () => tasks.map_index(2, i => {
      outcome(if i == 0 { sign(ann, 1) } else { withdraw_record(ann, 1) })
    }))

    expect outcomes.sorted() == ["200", "409 record_closed"]
    winner = if outcomes[0] == "200" { "countersigned" } else { "withdrawn" }
    expect ann.customer.get("{ann.path}/records/1").text_at("status") == winner
  })
}

test "an adjuster records a load that the crew never delivered, and the crew can't withdraw that" {
  with_server(() => {
    (ann, al) = (move_of([("Desk", 900), ("Sofa", 2_000)]), enroll("al", "adjuster"))
    expect hand_over(ann, "old_home", "truck", in_full([sound, sound])).status() == 201
    expect sign(ann, 1).status() == 200

    recorded = hand_over(ann, "truck", "new_home", in_full([lost, lost]), by: al.client)
    expect outcome(recorded) == "201"
    expect recorded.text_at("recorded.by") == al.id
    expect outcome(withdraw_record(ann, 2)) == "403 wrong_role"
    expect sign(ann, 2).status() == 200
    expect figures(claim_for(ann, [1, 2])) == "2900.00 - 250.00 = 2650.00"
  })
}

test "of the records that nobody disputes, an adjuster withdraws only an adjuster's" {
  with_server(() => {
    ann = move_of([("Desk", 900)])
    expect hand_over(ann, "old_home", "truck", in_full([sound])).status() == 201
    expect outcome(withdraw_record(ann, 1, by: ann.adjuster)) == "403 wrong_role"
    expect outcome(hand_over(ann, "truck", "warehouse", in_full([sound]), by: ann.adjuster))
      == "201"
    expect outcome(withdraw_record(ann, 2, by: ann.adjuster)) == "200"
    expect ann.customer.get(ann.path).text_at("place") == "truck"
  })
}

test "an adjuster withdraws a disputed delivery that never happened, and a later loss is paid" {
  with_server(() => {
    (ann, al, is_refused) = (loaded(), enroll("al", "adjuster"), each(true, false))
    expect hand_over(ann, "truck", "new_home", changing([])).status() == 201
    expect outcome(withdraw_record(ann, 2, by: al.client)) == "403 wrong_role"
    if is_refused {
      expect refuse_record(ann, 2).status() == 200
    } else {
      wait(day * 7 - 1m)
      expect outcome(withdraw_record(ann, 2, by: al.client)) == "403 wrong_role"
      wait(1m)
    }

    expect outcome(withdraw_record(ann, 2)) == "409 record_disputed"
    for other in [ann.customer, office()] {
      expect outcome(withdraw_record(ann, 2, by: other)) == "403 wrong_role"
    }

    expect outcome(withdraw_record(ann, 2, by: al.client)) == "200"
    for _ in 0..2 {
      shown = ann.customer.get("{ann.path}/records/2")
      expect shown.text_at("status") == "withdrawn"
      expect shown.contains("not how it was.") == is_refused
      expect shown.text_at("closed.by") == al.id
      expect shown.text_at("closed.reason") == "Our mistake."
      expect al.client.get("/disputes").int_at("items.size") == 0
      expect ann.customer.get(ann.path).text_at("place") == "truck"
      kill()
      start([])
    }

    sign_for(ann, hand_over(ann, "truck", "new_home", changing([listed(2, lost)])))
    expect figures(claim_for(ann, [2])) == "1200.00 - 250.00 = 950.00"
    kill()
    start([])
    expect figures(ann.customer.get("{ann.path}/claims/1")) == "1200.00 - 250.00 = 950.00"
  })
}

test "an adjuster withdraws a disputed record only if it's the latest that stands" {
  with_server(() => {
    ann = loaded()
    expect hand_over(ann, "truck", "warehouse", changing([])).status() == 201
    expect refuse_record(ann, 2).status() == 200
    sign_for(ann, hand_over(ann, "warehouse", "new_home", changing([])))
    expect outcome(withdraw_record(ann, 2, by: ann.adjuster)) == "409 not_latest"
    expect outcome(withdraw_record(ann, 3, by: ann.adjuster)) == "403 wrong_role"
  })
}

test "nobody withdraws a disputed pickup once the goods have moved on" {
  with_server(() => {
    (ann, is_crews) = (household(), each(true, false))
    (author, other) = if is_crews { (ann.crew, ann.adjuster) } else { (ann.adjuster, ann.crew) }
    expect hand_over(ann, "old_home", "truck", by: author).status() == 201
    expect refuse_record(ann, 1).status() == 200
    expect hand_over(ann, "truck", "warehouse", changing([])).status() == 201
    expect withdraw_record(ann, 2).status() == 200
    expect outcome(withdraw_record(ann, 1, by: other)) == "403 wrong_role"
    expect outcome(withdraw_record(ann, 1, by: author)) == "409 record_disputed"
  })
}

test "an adjuster's disputed delivery is withdrawn by an adjuster, and not by the crew" {
  with_server(() => {
    ann = loaded()
    expect hand_over(ann, "truck", "new_home", changing([]), by: ann.adjuster).status() == 201
    expect refuse_record(ann, 2).status() == 200
    expect outcome(withdraw_record(ann, 2)) == "403 wrong_role"
    expect outcome(withdraw_record(ann, 2, by: ann.adjuster)) == "200"
  })
}

test "a record that's been closed is no longer disputed, however old it is" {
  with_server(() => {
    ann = loaded()
    expect hand_over(ann, "truck", "new_home", changing([])).status() == 201
    expect refuse_record(ann, 2).status() == 200
    expect (if each(true, false) { sign(ann, 2) } else { rule_on_record(ann, 2) }).status() == 200
    wait(day * 8)
    expect outcome(withdraw_record(ann, 2, by: ann.adjuster)) == "403 wrong_role"
    expect outcome(withdraw_record(ann, 2)) == "409 record_closed"
  })
}

test "of a late countersignature and an adjuster's withdrawal that race, only one is saved" {
  with_server(() => {
    ann = loaded()
    expect hand_over(ann, "truck", "new_home", changing([])).status() == 201
    expect refuse_record(ann, 2).status() == 200
    outcomes = simulate(only: [], () => tasks.map_index(2, i => {
      outcome(if i == 0 { sign(ann, 2) } else { withdraw_record(ann, 2, by: ann.adjuster) })
    }))

    expect outcomes == match ann.customer.get("{ann.path}/records/2").text_at("status") {
      "countersigned" => ["200", "403 wrong_role"]
      else => ["409 record_closed", "200"]
    }
  })
}
