import tasks
import server/scenarios
import /src/scenes {
  approve_claim, changing, claim_for, delivered_move, deny_claim, figures, hand_over, listed,
  loaded, lost, office, outcome, sign_for, with_server,
}

with scenarios

test "only an adjuster decides a claim, and only once" {
  with_server(() => {
    ann = delivered_move()
    expect approve_claim(ann, 1).status() == 404
    expect claim_for(ann, [2, 3]).status() == 201
    for other in [ann.customer, ann.crew, office()] {
      expect outcome(other.get("/reviews")) == "403 wrong_role"
      expect outcome(other.post("{ann.path}/claims/1/approval", "")) == "403 wrong_role"
      expect outcome(other.post("{ann.path}/claims/1/denial", `{"reason":"No."}`))
        == "403 wrong_role"
    }

    expect ann.adjuster.get("/reviews").json_at("items.0.claims.0.payout") == "90.00"
    expect figures(approve_claim(ann, 1)) == "340.00 - 250.00 = 90.00"
    expect outcome(approve_claim(ann, 1)) == "409 already_decided"
    expect outcome(deny_claim(ann, 1)) == "409 already_decided"
    expect outcome(claim_for(ann, [3])) == "409 already_claimed"
    expect ann.adjuster.get("/reviews").int_at("items.size") == 0
  })
}

test "a denied claim uses none of the deductible, and its items can be claimed again" {
  with_server(() => {
    ann = delivered_move()
    expect claim_for(ann, [2, 3]).status() == 201
    expect figures(deny_claim(ann, 1)) == "340.00 - 0.00 = 0.00"
    expect ann.customer.get("{ann.path}/claims/1").text_at("reason") == "We found the lamp."
    expect figures(claim_for(ann, [2])) == "240.00 - 240.00 = 0.00"
  })
}

test "a pending claim's payout rises when another claim is approved first" {
  with_server(() => {
    ann = loaded()
    sign_for(ann, hand_over(ann, "truck", "new_home", changing([listed(2, lost), listed(3, lost)])))
    for item in [3, 2] { expect claim_for(ann, [item]).status() == 201 }
    both = ann.customer.get("{ann.path}/claims")
    expect [0, 1].map(i => both.json_at("items.{i}.payout")) == ["0.00", "950.00"]

    expect approve_claim(ann, 2).json_at("payout") == "950.00"
    first = ann.customer.get("{ann.path}/claims/1")
    expect first.text_at("status") == "pending" and first.json_at("payout") == "100.00"
    expect ann.adjuster.get("/reviews").json_at("items.0.claims.0.payout") == "100.00"
  })
}

test "two claims that are approved at the same time share one deductible" {
  with_server(() => {
    ann = delivered_move()
    for item in [2, 3] { expect claim_for(ann, [item]).json_at("payout") == "0.00" }
    payouts =
      simulate(only: [], () => tasks.map_index(2, i => approve_claim(ann, i + 1).json_at("payout")))
    expect payouts.sorted() == ["0.00", "90.00"]

    totals = ann.customer.get("{ann.path}/claims")
    expect totals.json_at("deducted") == "250.00" and totals.json_at("payout") == "90.00"
  })
}
