// Tests of the whole server: its failures, and every route against every kind of caller.
import json
import tasks
import time
import server/access_test { Customer }
import server/request_search
import server/scenarios { anonymous, power_loss, start, wait }
import server/two_worlds
import ./scenes {
  approve_claim, claim_for, delivered_move, deny_claim, enroll, find_on, hand_over, household,
  in_full, listed, lost, marked, office, outcome, refuse_record, report_on, rule_on_record,
  scratched, sign, sound, uphold, with_server, withdraw_record,
}

with scenarios

test "records, claims and tokens outlast a power failure" {
  with_server(() => {
    ann = delivered_move()
    expect claim_for(ann, [2, 3]).status() == 201
    expect approve_claim(ann, 1).status() == 200
    paths = ["", "/items", "/records/1", "/records/2", "/claims", "/claims/1"]
    saved = paths.map(path => ann.customer.get("{ann.path}{path}").body)

    power_loss()
    start([])
    expect paths.map(path => ann.customer.get("{ann.path}{path}").body) == saved
    expect outcome(claim_for(ann, [3])) == "409 already_claimed"
  })
}

test "whatever fails, an acknowledged approval is kept and the deductible comes off once" {
  with_server(() => {
    ann = delivered_move()
    for item in [2, 3] { expect claim_for(ann, [item]).status() == 201 }
    replies = simulate(() => tasks.map_index(2, i => approve_claim(ann, i + 1)))

    // An adjuster who got no reply tries again.
    for i, reply in replies {
      again = outcome(approve_claim(ann, i + 1))
      expect again == "409 already_decided" or (again == "200" and reply.end is not :status(200))
    }

    totals = ann.customer.get("{ann.path}/claims")
    expect totals.json_at("deducted") == "250.00" and totals.json_at("payout") == "90.00"
  })
}

test "a handover that's sent again under its idempotency key is recorded once" {
  with_server(() => {
    ann = household()
    expect hand_over(ann, "old_home", "truck").status() == 201
    retrying = scenes.Booking { ..ann, crew: ann.crew.with_header("idempotency-key", "k") }
    for _ in 0..2 {
      expect hand_over(retrying, "truck", "truck").int_at("number") == 2
    }
  })
}

// Takes a step an hour after the last, and returns when it began and ended.
fn timed(step: fn() -> scenarios.Reply) -> (Moment, Moment) {
  wait(1h)
  began = Moment.from_ms(Clock.now().ms())  // The server's dates are in whole milliseconds.
  expect step().status() is 200 | 201
  (began, Clock.now())
}

test "a withdrawal, a ruling, a claim and a decision each have the time of their own step" {
  with_server(() => {
    ann = household()
    expect hand_over(ann, "old_home", "truck").status() == 201
    expect sign(ann, 1).status() == 200
    expect hand_over(ann, "truck", "new_home").status() == 201
    withdrawal = timed(() => withdraw_record(ann, 2))
    expect hand_over(ann, "truck", "new_home", in_full([lost, lost, sound])).status() == 201
    steps = [
      ("records/2", "closed.at", withdrawal),
      ("records/3", "refusal.at", timed(() => refuse_record(ann, 3))),
      ("records/3", "closed.at", timed(() => rule_on_record(ann, 3))),
      ("claims/1", "filed.at", timed(() => claim_for(ann, [1]))),
      ("claims/2", "filed.at", timed(() => claim_for(ann, [2]))),
      ("claims/1", "decided.at", timed(() => approve_claim(ann, 1))),
      ("claims/2", "decided.at", timed(() => deny_claim(ann, 2))),
      ("reports/1", "reported.at", timed(() => report_on(ann, 3, ["minor chip top"]))),
      ("reports/1", "finding.at", timed(() => find_on(ann, 1, []))),
    ]

    for (path, field, (began, ended)) in steps {
      shown = ann.customer.get("{ann.path}/{path}").text_at(field)
      expect time.parse(shown) is some(at) and began <= at <= ended
    }
  })
}

// Takes a move through every step, and leaves a record and a report open, and a claim pending.
fn set_up_customer(name: Str) -> Customer {
  move = household(name)
  expect move.crew.post("{move.path}/items", `{"items":[{"name":"Rug","weight_lb":9}]}`).status()
    == 201
  expect move.crew.delete("{move.path}/items/4").status() == 204
  expect hand_over(move, "old_home", "truck").status() == 201
  expect withdraw_record(move, 1).status() == 200
  expect hand_over(move, "old_home", "truck", in_full([scratched, sound, sound])).status() == 201
  expect hand_over(move, "truck", "warehouse", in_full([scratched, sound, sound])).status() == 201
  expect hand_over(move, "warehouse", "new_home", in_full([scratched, scratched, lost])).status()
    == 201
  expect sign(move, 2).status() == 200
  expect refuse_record(move, 4).status() == 200
  worse = marked(["severe tear top", "minor malfunction inside"])
  expect rule_on_record(move, 4, [listed(3, lost), listed(2, worse, drops_marks: true)]).status()
    == 200
  expect move.customer.get("{move.path}/changes?from=2&to=4").status() == 200
  expect claim_for(move, [1, 2]).status() == 201
  expect deny_claim(move, 1).status() == 200
  for item in [2, 3] { expect claim_for(move, [item]).status() == 201 }
  expect approve_claim(move, 2).status() == 200
  uphold(move, 2, ["ruined water inside"])
  expect report_on(move, 1, ["severe crack back"]).status() == 201

  Customer {
    people: [move.customer],
    staff: [office(), move.adjuster, move.crew],
    staff_only: [
      "/people/*",
      "/disputes",
      "/inspections",
      "/reviews",
      "POST DELETE /plans/*",
      "POST /moves",
      "POST DELETE /moves/:id/items/*",
      "POST /moves/:id/records",
      "/moves/:id/records/:number/withdrawal",
      "/moves/:id/records/:number/ruling",
      "/moves/:id/reports/:number/finding",
      "/moves/:id/claims/:number/approval",
      "/moves/:id/claims/:number/denial",
    ],
    refused: [(move.crew, "/moves/:id/claims/*"), (move.crew, "/moves/:id/reports/*")],
  }
}

test "each route keeps customers apart" {
  set_time_limit(5m)
  access_test.run(with_server, set_up_customer, [:shared("GET /plans")])
}

test "no sequence of requests breaks a rule" (seed: request_search.Seed) {
  set_time_limit(5m)
  request_search.run(with_server, seed, set_up_customer)
}

// Another customer and the crew try the writes for which `two_worlds` can't find arguments.
fn pry_into(ann: scenes.Booking, bo: scenarios.TestClient) {
  expect bo.post("{ann.path}/records/1/refusal", `{"reason":"No."}`).status() == 404
  expect outcome(ann.crew.post("{ann.path}/records/1/refusal", `{"reason":"No."}`))
    == "403 wrong_role"
  expect outcome(ann.crew.delete("{ann.path}/items/2")) == "409 picked_up"
  expect outcome(withdraw_record(ann, 2)) == "409 record_closed"
  expect outcome(bo.delete("{ann.path}/items/2")) == "403 wrong_role"
  expect outcome(bo.post("{ann.path}/records/2/withdrawal", `{"reason":"No."}`)) == "403 wrong_role"
  expect report_on(ann, 1, ["minor dent top"], by: bo).status() == 404
  expect outcome(report_on(ann, 1, ["minor dent top"], by: ann.crew)) == "403 wrong_role"
  for outsider in [bo, ann.crew] {
    expect outcome(outsider.post("{ann.path}/reports/1/finding", `{"reason":"No.","marks":[]}`))
      == "403 wrong_role"
  }
}

test "nobody else can tell that Ann has filed a claim" {
  set_time_limit(5m)
  two_worlds.run(with_server, worlds => {
    (ann, bo) = (delivered_move(), enroll("bo", "customer").client)
    outsiders = [bo, ann.crew, anonymous()]
    _ = worlds.secretly(owner: ann.customer, outsiders: outsiders, () => claim_for(ann, [2]))
    pry_into(ann, bo)
  })
}

test "nobody else can tell that Ann has reported damage" {
  set_time_limit(5m)
  two_worlds.run(with_server, worlds => {
    (ann, bo) = (delivered_move(), enroll("bo", "customer").client)
    _ = worlds.secretly(owner: ann.customer, outsiders: [bo, ann.crew], () => {
      report_on(ann, 1, ["minor dent top"])
    })

    pry_into(ann, bo)
  })
}

test "Bo can't tell that Ann has booked a move" {
  set_time_limit(5m)
  two_worlds.run(with_server, worlds => {
    (ann, bo) = (enroll("ann", "customer"), delivered_move("bo"))
    body =
      json.object().put("customer", ann.id).put("origin", "Elm").put("destination", "Oak").finish()
    booked = worlds.secretly(
      owner: ann.client,
      outsiders: [bo.customer],
      () => office().post("/moves", body),
    )
    path = "/moves/{booked.text_at("id")}"
    expect bo.customer.post("{path}/records/1/refusal", `{"reason":"No."}`).status() == 404
    worlds.also_get(["/moves?limit=1", path])
  })
}

test "Bo can't tell what became of Ann's goods" {
  set_time_limit(5m)
  two_worlds.run(with_server, worlds => {
    (ann, bo) = (household(), delivered_move("bo"))
    _ = worlds.secretly(owner: ann.customer, outsiders: [bo.customer], () => {
      expect hand_over(ann, "old_home", "truck", in_full([scratched, sound, sound])).status() == 201
      refuse_record(ann, 1)
    })

    expect bo.customer.post("{ann.path}/claims", `{"items":[1]}`).status() == 404
    for move in [ann, bo] {
      worlds.also_get(["{move.path}/records?limit=1", "{move.path}/changes?from=1&to=1"])
    }
  })
}
