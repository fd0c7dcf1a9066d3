import tasks
import server/scenarios { wait }
import /src/scenes {
  battered, changing, claim_for, crack, delivered_move, find_on, hand_over, household, in_full,
  listed, loaded, marks_of, office, outcome, refuse_record, report_on, rule_on_record, sign_for,
  sound, spots, uphold, with_server,
}

with scenarios

test "a finding is shown beside the customer's words, and only an adjuster makes one" {
  with_server(() => {
    ann = delivered_move()
    path = "{ann.path}/reports/1/finding"
    expect find_on(ann, 1, []).status() == 404
    reported = report_on(ann, 1, ["ruined crack front"]).json_at("reported")
    for other in [ann.customer, ann.crew, office()] {
      expect outcome(other.get("/inspections")) == "403 wrong_role"
      expect outcome(other.post(path, `{"reason":"No.","marks":[]}`)) == "403 wrong_role"
    }

    for body in [`{"reason":"No."}`, `{"reason":"No.","marks":null}`, `{"marks":[]}`] {
      expect ann.adjuster.post(path, body).status() == 400
    }

    expect find_on(ann, 1, ["severe crack front"]).status() == 200
    shown = ann.customer.get("{ann.path}/reports/1")
    expect shown.text_at("status") == "upheld" and shown.json_at("reported") == reported
    expect shown.json_at("finding.marks") == marks_of(["severe crack front"])
    expect shown.text_at("finding.reason") == "I went to see it."
  })
}

// Follows the pages, one report at a time.
fn waiting_for(adjuster: scenarios.TestClient) -> List<Text> {
  var paths = List<Text>(), from = ""
  loop {
    page = adjuster.get("/inspections?limit=1&from={from}")
    paths.push("/moves/{page.text_at("items.0.move")} {page.int_at("items.0.report.number")}")
    if page.json_at("next") == "null" { return paths }
    from = page.text_at("next")
  }
}

test "open reports wait for inspection, from the oldest" {
  with_server(() => {
    (ann, bo) = (delivered_move(), delivered_move("bo"))
    for (move, item) in [(bo, 2), (ann, 1), (bo, 1)] {
      wait(1s)
      expect report_on(move, item, ["minor dent top"]).status() == 201
    }

    expect waiting_for(ann.adjuster) == ["{bo.path} 1", "{ann.path} 1", "{bo.path} 2"]
    expect find_on(bo, 1, []).status() == 200
    expect waiting_for(ann.adjuster) == ["{ann.path} 1", "{bo.path} 2"]
  })
}

test "an item can be reported again, for damage that no finding has accepted" {
  with_server(() => {
    ann = delivered_move()
    expect report_on(ann, 1, ["ruined crack top"]).status() == 201
    expect find_on(ann, 1, []).text_at("status") == "rejected"
    expect outcome(find_on(ann, 1, ["ruined crack top"])) == "409 already_decided"

    expect report_on(ann, 1, ["ruined crack top"]).int_at("number") == 2
    expect find_on(ann, 2, ["severe crack top"]).status() == 200
    expect outcome(report_on(ann, 1, ["severe crack top"])) == "409 nothing_new"
    expect outcome(report_on(ann, 2, ["severe crack top"])) == "201"
    expect outcome(report_on(ann, 1, ["ruined crack top"])) == "201"
  })
}

test "an item with 20 old marks can be reported for a new one" {
  with_server(() => {
    ann = loaded(desk: battered(20))
    sign_for(ann, hand_over(ann, "truck", "new_home", changing([])))
    expect outcome(report_on(ann, 1, [crack])) == "201"
    expect find_on(ann, 1, [crack]).text_at("status") == "upheld"
    expect claim_for(ann, [1]).json_at("amount") == "540.00"
  })
}

type MarkCount = Int where 0 <= it < 57

test "however many marks an item has, all the others can be reported, found and paid for" (
  recorded: MarkCount,
  ruled: MarkCount,
) {
  with_server(() => {
    (ann, known) = (household(), max(recorded, ruled))
    expect hand_over(ann, "old_home", "truck", in_full([battered(recorded), sound, sound])).status()
      == 201
    expect refuse_record(ann, 1).status() == 200
    expect rule_on_record(ann, 1, [listed(1, battered(known))]).status() == 200
    sign_for(ann, hand_over(ann, "truck", "new_home", changing([])))

    others = spots()[known..].map(spot => "minor {spot}")
    uphold(ann, 1, others.map(mark => mark[..]))
    expect claim_for(ann, [1]).json_at("amount") == "{min(90 * others.size, 900)}.00"
    expect ann.customer.get("{ann.path}/claims/1").int_at("items.0.change.marks.size")
      == others.size
  })
}

test "of two findings at the same time, one stands" {
  with_server(() => {
    ann = delivered_move()
    expect report_on(ann, 1, ["minor dent top"]).status() == 201
    marks = ["minor dent top", "severe dent top"]
    replies = simulate(only: [], () => tasks.map_index(2, i => find_on(ann, 1, [marks[i]])))
    expect replies.map(reply => outcome(reply)).sorted() == ["200", "409 already_decided"]
    expect replies.map(reply => reply.body).has(ann.customer.get("{ann.path}/reports/1").body)
  })
}
