import tasks
import server/scenarios { power_loss, start }
import /src/scenes {
  approve_claim, Booking, changing, claim_for, delivered_move, deny_claim, figures, find_on,
  hand_over, household, in_full, listed, lost, marked, move_of, outcome, pick_up_and_deliver,
  refuse_record, released_value, report_on, rule_on_record, scratched, sign, sign_for, sound,
  uphold, with_server, withdraw_record,
}

with scenarios

// The figures on a claim's first line, and the kinds of damage that it shows.
fn first_line(booking: Booking, number: Int) -> Text {
  shown = booking.customer.get("{booking.path}/claims/{number}")
  percent = shown.int_at("items.0.percent_lost")
  (allowed, amount) = (shown.json_at("items.0.already_allowed"), shown.json_at("items.0.amount"))
  marks = "items.0.change.marks"
  kinds = List.filled_by(shown.int_at("{marks}.size"), i => shown.text_at("{marks}.{i}.kind"))
  "{percent}% - {allowed} = {amount} for {kinds.join(", ")}"
}

test "a claim is valued from the records, and a scratch from the first day earns nothing" {
  with_server(() => {
    ann = delivered_move()
    expect figures(claim_for(ann, [1, 2, 3])) == "340.00 - 250.00 = 90.00"

    shown = ann.adjuster.get("{ann.path}/claims/1")
    expect shown.text_at("status") == "pending"
    expect [0, 1, 2].map(i => shown.json_at("items.{i}.amount")) == ["0.00", "240.00", "100.00"]
    expect shown.text_at("items.1.change.marks.0.now") == "minor"
    expect ann.customer.get("{ann.path}/claims").json_at("payout") == "0.00"
    expect ann.customer.get("{ann.path}/claims/2").status() == 404
  })
}

test "the same harm is valued by weight under the other plan" {
  with_server(() => {
    expect figures(claim_for(delivered_move(plan: released_value), [1, 2, 3]))
      == "27.00 - 0.00 = 27.00"
  })
}

test "a claim waits until the pickup and the delivery are both settled" {
  with_server(() => {
    ann = household()
    expect outcome(claim_for(ann, [1])) == "409 not_delivered"
    expect hand_over(ann, "old_home", "truck", in_full([scratched, sound, sound])).status() == 201
    expect hand_over(ann, "truck", "warehouse", in_full([scratched, sound, sound])).status() == 201
    expect outcome(claim_for(ann, [1])) == "409 not_delivered"
    expect hand_over(ann, "warehouse", "new_home", in_full([scratched, sound, sound])).status()
      == 201
    expect sign(ann, 3).status() == 200
    expect refuse_record(ann, 1).status() == 200
    expect outcome(claim_for(ann, [1])) == "409 record_open"

    expect rule_on_record(ann, 1, [listed(1, sound, drops_marks: true)]).status() == 200
    expect figures(claim_for(ann, [1])) == "90.00 - 90.00 = 0.00"
  })
}

test "withdrawn records, and an item that turned up again, earn nothing" {
  with_server(() => {
    ann = household()
    expect hand_over(ann, "old_home", "truck").status() == 201
    expect withdraw_record(ann, 1).status() == 200
    expect hand_over(ann, "old_home", "truck", in_full([scratched, sound, sound])).status() == 201
    expect hand_over(ann, "truck", "warehouse", in_full([scratched, sound, lost])).status() == 201
    expect hand_over(ann, "warehouse", "new_home", in_full([scratched, lost, sound])).status()
      == 201
    expect withdraw_record(ann, 4).status() == 200
    expect hand_over(ann, "warehouse", "new_home", in_full([scratched, sound, sound])).status()
      == 201
    for record in [2, 3] { expect sign(ann, record).status() == 200 }
    expect outcome(claim_for(ann, [1])) == "409 record_open"

    expect sign(ann, 5).status() == 200
    expect figures(claim_for(ann, [1, 2, 3])) == "0.00 - 0.00 = 0.00"
  })
}

test "only the customer claims, for their own items, once each" {
  with_server(() => {
    ann = delivered_move()
    expect outcome(ann.adjuster.post("{ann.path}/claims", `{"items":[2]}`)) == "403 wrong_role"
    expect outcome(ann.crew.get("{ann.path}/claims")) == "403 wrong_role"
    expect claim_for(ann, []).status() == 400
    expect claim_for(ann, List.filled(2_001, 2)).text_at("field") == "items"
    expect outcome(claim_for(ann, [2, 4])) == "400 unknown_item"
    expect outcome(claim_for(ann, [2, 2])) == "400 repeated_item"

    outcomes =
      simulate(only: [], () => tasks.map_index(2, i => outcome(claim_for(ann, [2, 1 + i * 2]))))
    expect outcomes.sorted() == ["201", "409 already_claimed"]
  })
}

test "an item that was ruined at pickup earns nothing, but a lesser mark takes nothing off a loss" {
  with_server(() => {
    ann = move_of([("Desk", 900), ("Desk", 900), ("Desk", 900)])
    soaked = `{"marks":[{"kind":"water","area":"inside","severity":"ruined"}]}`
    cracked_too = soaked.replace("]", `,{"kind":"crack","area":"top","severity":"severe"}]`)
    gouged = scratched.replace("minor", "severe")
    expect hand_over(ann, "old_home", "truck", in_full([soaked, soaked, gouged])).status() == 201
    expect hand_over(ann, "truck", "new_home", in_full([lost, cracked_too, lost])).status() == 201
    for record in [1, 2] { expect sign(ann, record).status() == 200 }

    expect figures(claim_for(ann, [1, 2, 3])) == "900.00 - 250.00 = 650.00"
    shown = ann.customer.get("{ann.path}/claims/1")
    expect [0, 1, 2].map(i => shown.json_at("items.{i}.amount")) == ["0.00", "0.00", "900.00"]
  })
}

test "an item that's missing at pickup has no cover, even if it's loaded later" {
  with_server(() => {
    ann = household()
    sign_for(ann, hand_over(ann, "old_home", "truck", in_full([sound, lost, sound])))
    sign_for(ann, hand_over(ann, "truck", "warehouse", changing([listed(2, sound)])))
    sign_for(ann, hand_over(ann, "warehouse", "new_home", changing([listed(2, lost)])))
    expect claim_for(ann, [2]).json_at("amount") == "0.00"
  })
}

test "it's the ruling on a pickup that says which item was ruined" {
  with_server(() => {
    (ann, ruined) = (household(), scratched.replace("minor", "ruined"))
    expect hand_over(ann, "old_home", "truck", in_full([ruined, sound, sound])).status() == 201
    expect refuse_record(ann, 1).status() == 200
    corrections = [listed(1, sound, drops_marks: true), listed(2, ruined)]
    expect rule_on_record(ann, 1, corrections).status() == 200
    expect hand_over(ann, "truck", "new_home", in_full([lost, lost, sound])).status() == 201
    expect sign(ann, 2).status() == 200
    expect figures(claim_for(ann, [1, 2])) == "900.00 - 250.00 = 650.00"
  })
}

test "a claim pays for what an adjuster found on unpacking, and the records stay as they were" {
  with_server(() => {
    ann = move_of([("Television", 1_200)])
    pick_up_and_deliver(ann, [sound], [sound])
    delivery = ann.customer.get("{ann.path}/records/2").body
    expect ann.customer.get(ann.path).int_at("plan.terms.report_days") == 14
    expect report_on(ann, 1, ["ruined crack front"]).int_at("number") == 1
    expect ann.adjuster.get("/inspections").text_at("items.0.report.status") == "open"
    expect outcome(report_on(ann, 1, ["ruined crack front"])) == "409 report_open"
    expect find_on(ann, 1, ["severe crack front"]).text_at("status") == "upheld"
    expect claim_for(ann, [1]).status() == 201

    if each(false, true) {
      power_loss()
      start([])
    }

    report = ann.customer.get("{ann.path}/reports/1")
    expect report.text_at("reported.marks.0.severity") == "ruined"
    expect report.text_at("finding.marks.0.severity") == "severe"
    expect ann.adjuster.get("/inspections").int_at("items.size") == 0
    expect outcome(report_on(ann, 1, ["severe crack front"])) == "409 nothing_new"

    shown = ann.customer.get("{ann.path}/claims/1")
    expect figures(shown) == "720.00 - 250.00 = 470.00"
    expect shown.text_at("items.0.change.marks.0.now") == "severe"
    expect ann.customer.get("{ann.path}/records/2").body == delivery
    expect ann.customer.get("{ann.path}/changes?from=1&to=2").int_at("items.size") == 0
  })
}

test "a finding earns nothing for a mark that was as bad at pickup" {
  with_server(() => {
    ann = move_of([("Desk", 900)])
    pick_up_and_deliver(ann, [marked(["severe scratch top"])], [sound])
    uphold(ann, 1, ["severe scratch top", "minor stain inside"])
    expect figures(claim_for(ann, [1])) == "90.00 - 90.00 = 0.00"
  })
}

test "an open report earns nothing, and its finding leaves a filed claim as it was" {
  with_server(() => {
    ann = move_of([("Desk", 900)])
    pick_up_and_deliver(ann, [sound], [marked(["moderate dent top"])])
    expect report_on(ann, 1, ["severe crack back"]).status() == 201
    expect claim_for(ann, [1]).json_at("amount") == "270.00"
    filed = ann.customer.get("{ann.path}/claims/1").body

    expect find_on(ann, 1, ["severe crack back"]).status() == 200
    expect ann.customer.get("{ann.path}/claims/1").body == filed
    expect outcome(claim_for(ann, [1])) == "409 already_claimed"
    expect deny_claim(ann, 1).status() == 200
    expect figures(claim_for(ann, [1])) == "810.00 - 250.00 = 560.00"
    expect first_line(ann, 2) == "90% - 0.00 = 810.00 for dent, crack"
  })
}

test "a rejection or a milder finding takes nothing off what was recorded at delivery" {
  with_server(() => {
    ann = move_of([("Sofa", 2_000), ("Desk", 900)])
    pick_up_and_deliver(ann, [sound, sound], [lost, marked(["severe crack top"])])
    expect report_on(ann, 2, ["ruined crack top"]).status() == 201
    expect find_on(ann, 1, []).text_at("status") == "rejected"
    expect report_on(ann, 2, ["ruined crack top"]).int_at("number") == 2
    expect find_on(ann, 2, ["minor crack top"]).text_at("status") == "upheld"
    expect claim_for(ann, [2]).json_at("amount") == "540.00"
  })
}

test "an item is claimed again for what each finding adds, and the deductible comes off once" {
  with_server(() => {
    ann = move_of([("Desk", 900)])
    pick_up_and_deliver(ann, [sound], [marked(["moderate dent top"])])
    expect claim_for(ann, [1]).status() == 201
    expect figures(approve_claim(ann, 1)) == "270.00 - 250.00 = 20.00"
    expect outcome(claim_for(ann, [1])) == "409 already_claimed"

    uphold(ann, 1, ["severe dent top", "minor chip left"])
    expect claim_for(ann, [1]).status() == 201
    expect figures(approve_claim(ann, 2)) == "360.00 - 0.00 = 360.00"

    uphold(ann, 1, ["ruined water inside"])
    expect claim_for(ann, [1]).status() == 201
    power_loss()
    start([])
    expect approve_claim(ann, 3).status() == 200
    expect ann.customer.get("{ann.path}/claims").json_at("payout") == "650.00"
    expect [1, 2, 3].map(number => first_line(ann, number)) == [
      "30% - 0.00 = 270.00 for dent",
      "70% - 270.00 = 360.00 for dent, chip",
      "100% - 630.00 = 270.00 for dent, chip, water",
    ]

    uphold(ann, 1, ["severe crack back"])
    expect outcome(claim_for(ann, [1])) == "409 already_claimed"
  })
}

test "two claims for an item are rounded as one would be" {
  with_server(() => {
    ann = household(plan: released_value.replace("0.60", "0.61"))
    pick_up_and_deliver(ann, [sound, sound, sound], [sound, sound, marked(["minor chip top"])])
    expect claim_for(ann, [3]).json_at("amount") == "0.31"
    expect approve_claim(ann, 1).status() == 200
    uphold(ann, 3, ["minor malfunction inside"])
    expect claim_for(ann, [3]).json_at("amount") == "0.30"
    expect approve_claim(ann, 2).status() == 200
    expect ann.customer.get("{ann.path}/claims").json_at("payout") == "0.61"
  })
}
