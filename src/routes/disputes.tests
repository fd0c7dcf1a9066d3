import server/scenarios { day, wait }
import /src/scenes {
  changing, claim_for, crack, figures, hand_over, household, in_full, Line, listed, loaded, lost,
  marked, move_of, outcome, refuse_record, released_value, rule_on_record, scratched, sign,
  sign_for, sound, with_server, withdraw_record,
}

with scenarios

fn no_scratch() -> Line { listed(1, sound, drops_marks: true) }

test "an adjuster rules on a refused record, and what its author wrote stays beside the ruling" {
  with_server(() => {
    ann = household()
    expect hand_over(ann, "old_home", "truck", in_full([scratched, sound, sound])).status() == 201
    expect outcome(rule_on_record(ann, 1, [no_scratch()])) == "409 not_disputed"
    expect refuse_record(ann, 1).status() == 200
    expect ann.adjuster.get("/disputes").text_at("items.0.record.status") == "refused"

    for other in [ann.customer, ann.crew] {
      expect outcome(other.get("/disputes")) == "403 wrong_role"
      expect outcome(rule_on_record(ann, 1, [no_scratch()], by: other)) == "403 wrong_role"
    }

    expect outcome(rule_on_record(ann, 1, [Line { ..no_scratch(), item: 9 }])) == "400 unknown_item"
    expect rule_on_record(ann, 1, [no_scratch()]).text_at("status") == "ruled"
    expect outcome(rule_on_record(ann, 1, [no_scratch()])) == "409 record_closed"
    expect outcome(sign(ann, 1)) == "409 record_closed"
    expect ann.adjuster.get("/disputes").int_at("items.size") == 0

    ruled = ann.customer.get("{ann.path}/records/1")
    expect ruled.int_at("items.0.condition.marks.size") == 1
    expect ruled.int_at("items.0.ruled_condition.marks.size") == 0
  })
}

test "a week of silence counts as a refusal, but a signed record is never ruled on" {
  with_server(() => {
    ann = household()
    expect hand_over(ann, "old_home", "truck").status() == 201
    expect hand_over(ann, "truck", "new_home").status() == 201
    expect sign(ann, 1).status() == 200

    wait(day * 7 - 1m)
    expect ann.adjuster.get("/disputes").int_at("items.size") == 0
    expect outcome(rule_on_record(ann, 2, [no_scratch()])) == "409 not_disputed"

    wait(1m)
    disputes = ann.adjuster.get("/disputes")
    expect disputes.int_at("items.size") == 1 and disputes.int_at("items.0.record.number") == 2
    expect outcome(rule_on_record(ann, 1, [no_scratch()])) == "409 record_closed"
    expect outcome(rule_on_record(ann, 2, [no_scratch()])) == "200"
  })
}

test "a customer who refuses after a week's silence keeps their place among the disputes" {
  with_server(() => {
    (ann, bo) = (household(), household("bo"))
    expect hand_over(ann, "old_home", "truck").status() == 201
    wait(day * 8)
    expect hand_over(bo, "old_home", "truck").status() == 201

    for refusing in [bo, ann] {
      wait(1h)
      expect refuse_record(refusing, 1).status() == 200
      disputes = ann.adjuster.get("/disputes")
      expect [0, 1].map(i => "/moves/{disputes.text_at("items.{i}.move")}") == [ann.path, bo.path]
    }
  })
}

test "the crew can't withdraw a refused delivery, which is ruled on and claimed for" {
  with_server(() => {
    ann = move_of([("Desk", 900)])
    expect hand_over(ann, "old_home", "truck", in_full([sound])).status() == 201
    expect sign(ann, 1).status() == 200
    expect hand_over(ann, "truck", "new_home", in_full([sound])).status() == 201
    expect refuse_record(ann, 2).status() == 200
    expect outcome(withdraw_record(ann, 2)) == "409 record_disputed"
    expect ann.adjuster.get("/disputes").int_at("items.0.record.number") == 2

    expect rule_on_record(ann, 2, [listed(1, marked(["severe crack top"]))]).status() == 200
    expect outcome(withdraw_record(ann, 2)) == "409 record_closed"
    expect figures(claim_for(ann, [1])) == "540.00 - 250.00 = 290.00"
  })
}

test "a week of silence keeps a pickup from being withdrawn, even if the next record was" {
  with_server(() => {
    (ann, bo) = (household(), household("bo"))
    for move in [ann, bo] {
      expect hand_over(move, "old_home", "truck").status() == 201
      expect hand_over(move, "truck", "truck").status() == 201
      expect withdraw_record(move, 2).status() == 200
    }

    wait(day * 7 - 1m)
    expect outcome(withdraw_record(ann, 1)) == "200"
    wait(1m)
    expect outcome(withdraw_record(bo, 1)) == "409 record_disputed"
  })
}

const dent = "minor dent top"

// The refused delivery, which is record 2, shows a crack on the desk.
fn disputed_crack() -> scenes.Booking {
  ann = loaded()
  expect hand_over(ann, "truck", "new_home", changing([listed(1, marked([crack]))])).status() == 201
  expect refuse_record(ann, 2).status() == 200
  ann
}

test "a ruling doesn't drop the marks that it fails to repeat" {
  with_server(() => {
    ann = disputed_crack()
    refused = rule_on_record(ann, 2, [listed(1, marked([dent]))])
    expect outcome(refused) == "409 mark_left_off"
    expect refused.text_at("message").starts_with("Item 1 has a severe crack (left)")
    expect ann.customer.get("{ann.path}/records/2").text_at("status") == "refused"

    expect outcome(rule_on_record(ann, 2, [listed(1, marked([crack, dent]))])) == "200"
    expect claim_for(ann, [1]).json_at("amount") == "630.00"
  })
}

test "a ruling can drop a mark on purpose, change its severity, or find the item missing" {
  with_server(() => {
    ann = disputed_crack()
    (desk, amount) = each<(Line, Text)>(
      (listed(1, marked([dent]), drops_marks: true), "90.00"),
      (listed(1, marked([crack, dent]), drops_marks: true), "630.00"),
      (listed(1, marked(["moderate crack left"])), "270.00"),
      (listed(1, lost), "900.00"),
    )

    expect outcome(rule_on_record(ann, 2, [desk])) == "200"
    expect not ann.customer.get("{ann.path}/records/2").contains("drops_marks")
    expect claim_for(ann, [1]).json_at("amount") == amount
  })
}

test "a ruling keeps a carried mark too, and every other refusal comes first" {
  with_server(() => {
    (ann, repaired) = (loaded(), listed(1, sound))
    sign_for(ann, hand_over(ann, "truck", "warehouse", changing([listed(1, marked([crack]))])))
    expect outcome(rule_on_record(ann, 2, [repaired])) == "409 record_closed"
    expect hand_over(ann, "warehouse", "new_home", changing([])).status() == 201
    expect outcome(rule_on_record(ann, 3, [repaired])) == "409 not_disputed"
    expect refuse_record(ann, 3).status() == 200

    expect outcome(rule_on_record(ann, 3, [repaired], weights: [(1, 9)])) == "400 not_a_pickup"
    expect outcome(rule_on_record(ann, 3, [repaired, listed(9, sound)])) == "400 unknown_item"
    expect outcome(rule_on_record(ann, 3, [repaired, repaired])) == "400 repeated_item"
    expect outcome(rule_on_record(ann, 3, [repaired])) == "409 mark_left_off"
  })
}

// The piano was listed at 80 lb and lost, and the customer has refused both records.
fn disputed_piano() -> scenes.Booking {
  ann = move_of([("Piano", 5_000)], released_value)
  expect hand_over(ann, "old_home", "truck", in_full([sound])).status() == 201
  expect refuse_record(ann, 1).status() == 200
  expect hand_over(ann, "truck", "new_home", in_full([lost])).status() == 201
  expect refuse_record(ann, 2).status() == 200
  ann
}

test "a ruling on the pickup corrects a weight, and the claim is paid by that" {
  with_server(() => {
    ann = disputed_piano()
    expect rule_on_record(ann, 2, weights: [(1, 800)]).status() == 400
    expect rule_on_record(ann, 2).status() == 200
    expect rule_on_record(ann, 1, weights: [(1, 20_001)]).status() == 400
    expect rule_on_record(ann, 1, weights: [(1, 800)]).status() == 200

    pickup = ann.customer.get("{ann.path}/records/1")
    expect pickup.int_at("items.0.weight_lb") == 80
    expect pickup.int_at("items.0.ruled_weight_lb") == 800
    expect figures(claim_for(ann, [1])) == "480.00 - 0.00 = 480.00"
    expect ann.customer.get("{ann.path}/claims/1").json_at("items.0.cover") == "480.00"
  })
}

test "a ruling with a bad weight saves nothing" {
  with_server(() => {
    ann = disputed_piano()
    saved = [1, 2].map(record => ann.customer.get("{ann.path}/records/{record}").body)
    expect outcome(rule_on_record(ann, 1, weights: [(1, 800), (2, 9)])) == "400 unknown_item"
    expect outcome(rule_on_record(ann, 1, weights: [(1, 800), (1, 800)])) == "400 repeated_item"
    expect rule_on_record(ann, 1, weights: [(1, 0)]).status() == 400
    expect outcome(rule_on_record(ann, 2, weights: [(1, 800)])) == "400 not_a_pickup"
    expect [1, 2].map(record => ann.customer.get("{ann.path}/records/{record}").body) == saved
    expect outcome(rule_on_record(ann, 2, weights: [])) == "200"
  })
}
