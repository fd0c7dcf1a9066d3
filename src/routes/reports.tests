import tasks
import server/scenarios { day, wait }
import /src/scenes {
  claim_for, delivered_move, enroll, find_on, hand_over, in_full, lost, marked, marks_of, move_of,
  office, outcome, refuse_record, report_on, rule_on_record, sign, sound, with_report_days,
  with_server,
}

with scenarios

test "reports are numbered from 1 in each move, and show the customer's words" {
  with_server(() => {
    (ann, bo) = (delivered_move(), delivered_move("bo"))
    made = report_on(ann, 2, ["ruined crack front"])
    expect made.status() == 201 and made.int_at("number") == 1 and made.text_at("status") == "open"
    expect made.int_at("item") == 2
    expect made.json_at("reported.marks") == marks_of(["ruined crack front"])
    expect made.text_at("reported.reason") == "I opened the carton."
    expect made.text_at("reported.by") == ann.customer.get(ann.path).text_at("customer")
    expect report_on(bo, 2, ["minor tear top"]).int_at("number") == 1
    expect report_on(ann, 1, ["minor dent top"]).int_at("number") == 2

    expect ann.customer.get("{ann.path}/reports/1").body == made.body
    expect ann.customer.get("{ann.path}/reports/3").status() == 404
    expect ann.customer.get("{ann.path}/reports").int_at("items.size") == 2
    next = ann.customer.get("{ann.path}/reports?limit=1").text_at("next")
    expect ann.customer.get("{ann.path}/reports?from={next}").int_at("items.0.number") == 2
  })
}

test "a report's refusals come in order" {
  with_server(() => {
    (ann, crack) = (move_of([("Sofa", 2_000), ("Desk", 900)]), ["minor crack top"])
    expect report_on(ann, 1, []).status() == 400
    expect report_on(ann, 1, ["minor crack top", "severe crack top"]).status() == 400
    expect outcome(report_on(ann, 3, crack)) == "400 unknown_item"
    expect hand_over(ann, "old_home", "truck", in_full([sound, sound])).status() == 201
    expect outcome(report_on(ann, 1, crack)) == "409 not_delivered"

    cracked = marked(["severe crack top"])
    expect hand_over(ann, "truck", "new_home", in_full([lost, cracked])).status() == 201
    for record in [2, 1] {
      expect outcome(report_on(ann, 1, crack)) == "409 record_open"
      expect sign(ann, record).status() == 200
    }

    expect outcome(report_on(ann, 1, crack)) == "409 item_missing"
    expect outcome(report_on(ann, 2, crack)) == "409 nothing_new"
    expect outcome(report_on(ann, 2, ["severe crack top"])) == "409 nothing_new"
    expect report_on(ann, 2, ["minor crack top", "minor crack left"]).int_at("number") == 1
    expect outcome(report_on(ann, 2, crack)) == "409 report_open"

    wait(day * 14)
    for item in [1, 2] {
      expect outcome(report_on(ann, item, crack)) == "409 too_late"
    }
  })
}

test "the days to report start when the later record is settled" {
  with_server(() => {
    ann = move_of([("Chair", 900), ("Chair", 900)], with_report_days(3))
    (signed, ruled) = each((1, 2), (2, 1))
    expect hand_over(ann, "old_home", "truck", in_full([sound, sound])).status() == 201
    expect hand_over(ann, "truck", "new_home", in_full([sound, sound])).status() == 201
    expect sign(ann, signed).status() == 200
    expect refuse_record(ann, ruled).status() == 200
    expect outcome(report_on(ann, 1, ["severe crack back"])) == "409 record_open"

    wait(day * 4 + 3h)
    expect rule_on_record(ann, ruled).status() == 200
    wait(day * 3 - 1m)
    expect outcome(report_on(ann, 1, ["severe crack back"])) == "201"
    wait(1m)
    expect outcome(report_on(ann, 2, ["severe crack back"])) == "409 too_late"

    wait(day * 30)
    expect outcome(find_on(ann, 1, ["severe crack back"])) == "200"
    expect claim_for(ann, [1, 2]).json_at("amount") == "540.00"
  })
}

test "a plan with no days to report takes no reports" {
  with_server(() => {
    ann = delivered_move(plan: with_report_days(0))
    expect outcome(report_on(ann, 1, ["severe crack back"])) == "409 too_late"
  })
}

test "of two reports on one item at the same time, one is taken" {
  with_server(() => {
    ann = delivered_move()
    outcomes = simulate(only: [], () => {
      tasks.map_index(3, i => outcome(report_on(ann, 1 + i / 2, ["minor dent top"])))
    })

    expect outcomes.sorted() == ["201", "201", "409 report_open"]
  })
}

test "only the customer reports, and only those who may read claims read reports" {
  with_server(() => {
    (ann, bo) = (delivered_move(), enroll("bo", "customer").client)
    expect report_on(ann, 1, ["minor dent top"]).status() == 201
    for path in ["reports", "reports/1"] {
      expect outcome(ann.crew.get("{ann.path}/{path}")) == "403 wrong_role"
      refused = bo.get("{ann.path}/{path}")
      expect refused.status() == 404 and refused.body == bo.get("/moves/none/{path}").body
      for reader in [ann.adjuster, office()] {
        expect reader.get("{ann.path}/{path}").status() == 200
      }
    }

    expect report_on(ann, 2, ["minor dent top"], by: bo).status() == 404
    for other in [ann.crew, ann.adjuster, office()] {
      expect outcome(report_on(ann, 2, ["minor dent top"], by: other)) == "403 wrong_role"
    }
  })
}
