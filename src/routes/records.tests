import tasks
import server/scenarios { kill, start }
import /src/scenes {
  battered, book_move, Booking, changing, choose, claim_for, crack, declare, figures, full_value,
  furniture, hand_over, household, in_full, Items, Line, list_item, listed, loaded, lost, marked,
  marks_of, outcome, refuse_record, released_value, rule_on_record, scratched, sign, sign_for,
  sound, with_server, withdraw_record,
}

with scenarios

test "goods pass from home to truck to warehouse to new home" {
  with_server(() => {
    ann = household()
    expect outcome(hand_over(ann, "old_home", "new_home")) == "400 no_such_handover"
    expect hand_over(ann, "old_home", "truck", in_full([scratched, sound, sound])).int_at("number")
      == 1
    expect outcome(hand_over(ann, "old_home", "truck")) == "409 wrong_place"
    expect hand_over(ann, "truck", "warehouse").int_at("number") == 2
    expect hand_over(ann, "warehouse", "new_home").int_at("number") == 3
    expect outcome(hand_over(ann, "new_home", "truck")) == "400 no_such_handover"

    expect ann.customer.get(ann.path).text_at("place") == "new_home"
    expect ann.customer.get("{ann.path}/records").text_at("items.1.to") == "warehouse"
    pickup = ann.customer.get("{ann.path}/records/1")
    expect pickup.text_at("items.0.name") == "Desk"
    expect pickup.text_at("items.0.condition.marks.0.kind") == "scratch"
    expect ann.customer.get("{ann.path}/records/4").status() == 404
  })
}

test "a record has every item once, and doesn't come from the customer" {
  with_server(() => {
    ann = household()
    expect outcome(hand_over(ann, "old_home", "truck", by: ann.customer)) == "403 wrong_role"

    spelled_out = `{"missing":false,"marks":[],"remark":""}`
    (numbers, expected) = each<(List<Int>, Text)>(
      ([1, 2], "400 item_left_out"),
      ([1, 2, 3, 4], "400 unknown_item"),
      ([1, 2, 3, 3], "400 repeated_item"),
      ([3, 1, 2], "201"),
    )

    lines = numbers.map(item => listed(item, spelled_out, drops_marks: false))
    expect outcome(hand_over(ann, "old_home", "truck", Items { lines, rest_unchanged: false }))
      == expected
  })
}

test "nothing is picked up until every item is covered" {
  with_server(() => {
    ann = book_move("ann")
    expect outcome(hand_over(ann, "old_home", "truck", in_full([]))) == "409 no_items"
    expect ann.crew.post("{ann.path}/items", furniture).status() == 201
    expect outcome(hand_over(ann, "old_home", "truck")) == "409 no_plan"
    expect choose(ann, full_value).status() == 204
    expect outcome(hand_over(ann, "old_home", "truck")) == "409 value_not_declared"
    expect choose(ann, released_value).status() == 204
    expect outcome(hand_over(ann, "old_home", "truck")) == "201"
  })
}

test "the items, their values and the plan are fixed at pickup" {
  with_server(() => {
    ann = household(plan: released_value)
    expect hand_over(ann, "old_home", "truck").status() == 201
    expect outcome(choose(ann, full_value)) == "409 picked_up"
    expect outcome(ann.crew.post("{ann.path}/items", furniture)) == "409 picked_up"
    expect outcome(ann.crew.delete("{ann.path}/items/1")) == "409 picked_up"

    raised = `{"values":[{"item":1,"value":5000}]}`
    expect outcome(ann.customer.post("{ann.path}/declared-values", raised)) == "409 picked_up"
  })
}

test "two records are compared item by item" {
  with_server(() => {
    ann = household()
    expect hand_over(ann, "old_home", "truck", in_full([scratched, sound, sound])).status() == 201
    expect hand_over(ann, "truck", "warehouse", in_full([scratched, scratched, lost])).status()
      == 201

    changes = ann.customer.get("{ann.path}/changes?from=1&to=2")
    expect changes.int_at("items.size") == 2
      and changes.text_at("items.0.name") == "ann's television"
    expect changes.json_at("items.0.change.marks")
      == `[{"kind":"scratch","area":"top","was":null,"now":"minor"}]`
    expect changes.json_at("items.1.change") == `{"was_missing":false,"is_missing":true,"marks":[]}`
    expect ann.customer.get("{ann.path}/changes?from=1&to=3").status() == 404
  })
}

test "a withdrawn record is compared, in either order, on the items that both records have" {
  with_server(() => {
    ann = household()
    expect hand_over(ann, "old_home", "truck", in_full([marked([crack]), sound, sound])).status()
      == 201
    expect withdraw_record(ann, 1).status() == 200
    expect list_item(ann, "Rug").status() == 201 and declare(ann, 4, 300).status() == 204
    with_rug = in_full([sound, sound, sound, marked(["minor dent top"])])
    sign_for(ann, hand_over(ann, "old_home", "truck", with_rug))

    for (between, mark) in [
      ("from=1&to=2", `[{"kind":"crack","area":"left","was":"severe","now":null}]`),
      ("from=2&to=1", `[{"kind":"crack","area":"left","was":null,"now":"severe"}]`),
    ] {
      changes = ann.customer.get("{ann.path}/changes?{between}")
      expect changes.int_at("items.size") == 1 and changes.int_at("items.0.item") == 1
      expect changes.json_at("items.0.change.marks") == mark
    }
  })
}

const old_desk = `{"marks":[{"kind":"scratch","area":"top","severity":"minor"}],"remark":"old"}`

// One field of each item on a record, as JSON.
fn column(ann: Booking, record: Int, field: Str) -> List<Text> {
  shown = ann.customer.get("{ann.path}/records/{record}")
  List.filled_by(shown.int_at("items.size"), i => shown.json_at("items.{i}.{field}"))
}

// These conditions as a reply shows them, with the fields that were left out.
fn as_shown(conditions: [Str]) -> List<Text> {
  conditions.map(sent => json.encode(json.decode<Condition>(sent)))
}

fn count_changes(ann: Booking, from: Int, to: Int) -> Int {
  ann.customer.get("{ann.path}/changes?from={from}&to={to}").int_at("items.size")
}

test "an item that's left out is carried over, and is paid for" {
  with_server(() => {
    (ann, cracked) = (loaded(desk: old_desk), marked(["severe crack front"]))
    sign_for(ann, hand_over(ann, "truck", "warehouse", changing([listed(2, cracked)])))
    sign_for(ann, hand_over(ann, "warehouse", "new_home", changing([])))
    expect claim_for(ann, [1, 2, 3]).status() == 201

    for _ in 0..2 {
      for record in [2, 3] {
        expect column(ann, record, "condition") == as_shown([old_desk, cracked, sound])
      }

      expect column(ann, 1, "carried_over") == ["false", "false", "false"]
      expect column(ann, 2, "carried_over") == ["true", "false", "true"]
      expect column(ann, 3, "carried_over") == ["true", "true", "true"]
      expect count_changes(ann, 2, 3) == 0
      expect figures(ann.customer.get("{ann.path}/claims/1")) == "720.00 - 250.00 = 470.00"
      kill()
      start([])
    }
  })
}

test "an item that's listed has just the condition that was sent" {
  with_server(() => {
    (ann, dented) = (loaded(desk: old_desk), marked(["moderate dent left"]))
    desk = listed(1, dented, drops_marks: true)
    sign_for(ann, hand_over(ann, "truck", "new_home", changing([desk])))
    expect column(ann, 2, "condition") == as_shown([dented, sound, sound])
    expect figures(claim_for(ann, [1])) == "270.00 - 250.00 = 20.00"
  })
}

const leg_loose = `{"remark":"leg loose"}`

fn cracked_in_warehouse() -> Booking {
  ann = loaded()
  sign_for(ann, hand_over(ann, "truck", "warehouse", changing([listed(1, marked([crack]))])))
  ann
}

fn deliver(ann: Booking, changed: [Line]) -> scenarios.Reply {
  hand_over(ann, "warehouse", "new_home", changing(changed))
}

test "listing an item doesn't drop the marks that would have been carried over" {
  with_server(() => {
    ann = cracked_in_warehouse()
    refused = deliver(ann, [listed(1, leg_loose)])
    expect outcome(refused) == "409 mark_left_off"
    expect refused.text_at("message").starts_with("Item 1 has a severe crack (left)")
    expect outcome(deliver(ann, [listed(1, leg_loose), listed(3, sound, drops_marks: true)]))
      == "409 mark_left_off"
    expect outcome(deliver(ann, [listed(1, leg_loose, drops_marks: false)])) == "409 mark_left_off"
    expect outcome(deliver(ann, [listed(1, leg_loose), listed(9, sound)])) == "400 unknown_item"
    expect outcome(deliver(ann, [listed(1, leg_loose), listed(1, leg_loose)]))
      == "400 repeated_item"
    expect ann.customer.get("{ann.path}/records").int_at("items.size") == 2

    both = "\{\"remark\":\"leg loose\",\"marks\":{marks_of([crack])}}"
    sign_for(ann, deliver(ann, [listed(1, both)]))
    expect claim_for(ann, [1]).json_at("amount") == "540.00"
  })
}

test "a mark can be left off on purpose, with a missing item, or on a record that lists everything" {
  with_server(() => {
    ann = cracked_in_warehouse()
    (made, desk, amount) = match each(0..3) {
      0 => (deliver(ann, [listed(1, leg_loose, drops_marks: true)]), leg_loose, "0.00")
      1 => (deliver(ann, [listed(1, lost)]), lost, "900.00")
      else => (hand_over(ann, "warehouse", "new_home"), sound, "0.00")
    }

    expect made.status() == 201 and sign(ann, 3).status() == 200
    expect column(ann, 3, "condition") == as_shown([desk, sound, sound])
    expect not ann.customer.get("{ann.path}/records/3").contains("drops_marks")
    expect claim_for(ann, [1]).json_at("amount") == amount
  })
}

test "a listed item is compared with the previous record as a ruling corrected it" {
  with_server(() => {
    (ann, dented) = (loaded(), marked(["minor dent top"]))
    expect hand_over(ann, "truck", "warehouse", changing([listed(1, dented)])).status() == 201
    expect refuse_record(ann, 2).status() == 200
    expect rule_on_record(ann, 2, [listed(1, marked([crack]), drops_marks: true)]).status() == 200
    expect outcome(deliver(ann, [listed(1, dented)])) == "409 mark_left_off"
    expect outcome(deliver(ann, [listed(1, marked([crack]))])) == "201"
  })
}

test "a missing item stays missing until it's listed" {
  with_server(() => {
    (ann, turns_up) = (loaded(desk: old_desk), each(false, true))
    sign_for(ann, hand_over(ann, "truck", "warehouse", changing([listed(3, lost)])))
    found: List<Line> = if turns_up { [listed(3, sound)] } else { [] }
    sign_for(ann, deliver(ann, found))
    expect column(ann, 3, "condition.missing")[2] == "{not turns_up}"
    expect claim_for(ann, [3]).json_at("amount") == if turns_up { "0.00" } else { "100.00" }
  })
}

test "an item that goes missing and turns up has only the marks that it's then listed with" {
  with_server(() => {
    ann = loaded()
    sign_for(ann, hand_over(ann, "truck", "truck", changing([listed(1, marked([crack]))])))
    sign_for(ann, hand_over(ann, "truck", "warehouse", changing([listed(1, lost)])))
    sign_for(ann, deliver(ann, [listed(1, sound)]))
    expect claim_for(ann, [1]).json_at("amount") == "0.00"
  })
}

test "a remark has at most 200 characters, and leaving one off is no change" {
  with_server(() => {
    ann = household()
    too_long = json.object().put("remark", "é".repeat(201)).finish()
    expect hand_over(ann, "old_home", "truck", in_full([too_long, sound, sound])).status() == 400

    longest = json.object().raw("marks", marks_of([crack])).put("remark", "é".repeat(200)).finish()
    sign_for(ann, hand_over(ann, "old_home", "truck", in_full([longest, sound, sound])))
    expect hand_over(ann, "truck", "new_home", changing([listed(1, marked([crack]))])).status()
      == 201
    expect column(ann, 2, "condition.remark")[0] == `""`
    expect column(ann, 2, "carried_over")[0] == "false"
    expect count_changes(ann, 1, 2) == 0
  })
}

test "a condition is carried over as a ruling corrected it" {
  with_server(() => {
    (ann, gouged) = (household(), marked(["severe scratch top"]))
    expect hand_over(ann, "old_home", "truck", in_full([old_desk, sound, sound])).status() == 201
    expect refuse_record(ann, 1).status() == 200
    expect rule_on_record(ann, 1, [listed(1, gouged)]).status() == 200
    sign_for(ann, hand_over(ann, "truck", "new_home", changing([])))
    expect column(ann, 2, "condition") == as_shown([gouged, sound, sound])
    expect not ann.customer.get("{ann.path}/records/2").contains("ruled_condition")
    expect count_changes(ann, 1, 2) == 0
    expect claim_for(ann, [1]).json_at("amount") == "0.00"
  })
}

test "a ruling doesn't change a record that has already carried the item over" {
  with_server(() => {
    (ann, is_signed_first) = (household(), each(false, true))
    expect hand_over(ann, "old_home", "truck", in_full([old_desk, sound, sound])).status() == 201
    expect refuse_record(ann, 1).status() == 200
    expect hand_over(ann, "truck", "new_home", changing([])).status() == 201
    if is_signed_first { expect sign(ann, 2).status() == 200 }
    delivery = ann.customer.get("{ann.path}/records/2").body

    expect rule_on_record(ann, 1, [listed(1, sound, drops_marks: true)]).status() == 200
    expect ann.customer.get("{ann.path}/records/2").body == delivery
    expect count_changes(ann, 1, 2) == 1
    if not is_signed_first { expect sign(ann, 2).status() == 200 }
    expect claim_for(ann, [1]).json_at("amount") == "90.00"
  })
}

test "a claim uses the records as they stand, even after a late ruling on the pickup" {
  with_server(() => {
    (ann, gouged) = (household(), marked(["severe scratch top"]))
    expect hand_over(ann, "old_home", "truck", in_full([gouged, sound, sound])).status() == 201
    expect refuse_record(ann, 1).status() == 200
    sign_for(ann, hand_over(ann, "truck", "new_home", changing([])))
    expect rule_on_record(ann, 1, [listed(1, scratched)]).status() == 200
    expect column(ann, 2, "condition") == as_shown([gouged, sound, sound])
    expect claim_for(ann, [1]).json_at("amount") == "450.00"
  })
}

test "a late ruling on the way doesn't reach a delivery that carried the item over" {
  with_server(() => {
    ann = loaded()
    expect hand_over(ann, "truck", "warehouse", changing([])).status() == 201
    expect refuse_record(ann, 2).status() == 200
    sign_for(ann, deliver(ann, []))
    expect rule_on_record(ann, 2, [listed(2, lost)]).status() == 200

    changes = ann.customer.get("{ann.path}/changes?from=2&to=3")
    expect changes.int_at("items.size") == 1 and changes.int_at("items.0.item") == 2
    expect changes.json_at("items.0.change") == `{"was_missing":true,"is_missing":false,"marks":[]}`
    expect claim_for(ann, [2]).json_at("amount") == "0.00"
  })
}

test "conditions come from the latest record that wasn't withdrawn, even if it's unanswered" {
  with_server(() => {
    (ann, cracked) = (loaded(desk: old_desk), marked(["severe crack front"]))
    expect hand_over(ann, "truck", "warehouse", changing([listed(2, cracked)])).status() == 201
    if each(false, true) {
      expect withdraw_record(ann, 2).status() == 200
      sign_for(ann, hand_over(ann, "truck", "new_home", changing([])))
      expect column(ann, 3, "condition") == as_shown([old_desk, sound, sound])
    } else {
      sign_for(ann, hand_over(ann, "warehouse", "new_home", changing([])))
      expect column(ann, 3, "condition") == as_shown([old_desk, cracked, sound])
    }
  })
}

test "an adjuster can carry conditions over, and a ruling can correct them" {
  with_server(() => {
    ann = loaded(desk: old_desk)
    expect hand_over(ann, "truck", "new_home", changing([]), by: ann.adjuster).status() == 201
    expect refuse_record(ann, 2).status() == 200
    expect rule_on_record(ann, 2, [listed(3, lost)]).status() == 200
    expect column(ann, 2, "condition") == as_shown([old_desk, sound, sound])
    expect column(ann, 2, "carried_over") == ["true", "true", "true"]
    expect ann.customer.get("{ann.path}/records/2").json_at("items.2.ruled_condition.missing")
      == "true"
    expect claim_for(ann, [3]).json_at("amount") == "100.00"
  })
}

test "an item can have one mark for each kind and area, and no more" {
  with_server(() => {
    ann = loaded(desk: battered(57))
    minor_crack = `{"kind":"crack","area":"left","severity":"minor"}`
    severe_crack = minor_crack.replace("minor", "severe")
    for twice in [
      marked([crack, "minor crack left"]),
      battered(57).replace("[", "[{severe_crack},"),
    ] {
      expect hand_over(ann, "truck", "new_home", changing([listed(1, twice)])).status() == 400
    }

    worse = battered(57).replace(minor_crack, severe_crack)
    sign_for(ann, hand_over(ann, "truck", "new_home", changing([listed(1, worse)])))
    expect claim_for(ann, [1]).json_at("amount") == "450.00"
  })
}

test "a pickup has nothing to carry over" {
  with_server(() => {
    ann = household()
    all: List<Line> = [listed(1, old_desk), listed(2, sound), listed(3, sound)]
    expect outcome(hand_over(ann, "old_home", "new_home", changing(all))) == "400 no_such_handover"
    expect outcome(hand_over(ann, "old_home", "truck", changing(all))) == "400 nothing_to_carry"
    expect hand_over(ann, "old_home", "truck", Items { lines: all }).int_at("number") == 1
    expect withdraw_record(ann, 1).status() == 200
    expect outcome(hand_over(ann, "old_home", "truck", changing(all))) == "400 nothing_to_carry"
    expect hand_over(ann, "old_home", "truck", Items { lines: all }).int_at("number") == 2
    expect outcome(hand_over(ann, "old_home", "truck", changing(all))) == "409 wrong_place"
    expect ann.customer.get("{ann.path}/records").int_at("items.size") == 2

    // This comes before `no_items`, `no_plan` and what's wrong with the list.
    bo = book_move("bo")
    expect outcome(hand_over(bo, "old_home", "truck", changing(all + all)))
      == "400 nothing_to_carry"
  })
}

test "an item is only carried over on request, and the listed ones are still checked" {
  with_server(() => {
    ann = loaded(desk: old_desk)
    for rest_unchanged in [none, some(false)] {
      only_desk = Items { lines: [listed(1, sound)], rest_unchanged }
      expect outcome(hand_over(ann, "truck", "new_home", only_desk)) == "400 item_left_out"
    }

    expect outcome(hand_over(ann, "truck", "new_home", changing([listed(9, sound)])))
      == "400 unknown_item"
    twice = changing([listed(1, sound), listed(1, sound)])
    expect outcome(hand_over(ann, "truck", "new_home", twice)) == "400 repeated_item"
    expect outcome(hand_over(ann, "truck", "new_home", changing([]), by: ann.customer))
      == "403 wrong_role"
    expect ann.customer.get("{ann.path}/records").int_at("items.size") == 1

    // An item that's listed isn't carried over, even if it hasn't changed.
    sign_for(ann, hand_over(ann, "truck", "new_home", changing([listed(1, old_desk)])))
    expect column(ann, 2, "carried_over") == ["false", "true", "true"]
  })
}

test "of two records that are made at once, the later carries over what the earlier says" {
  with_server(() => {
    ann = loaded(desk: old_desk)
    made = simulate(only: [], () => tasks.map_index(2, i => {
      hand_over(ann, "truck", "truck", changing([listed(i + 2, lost)]))
    }))

    expect made.map(reply => reply.int_at("number")).sorted() == [2, 3]
    expect column(ann, 3, "condition") == as_shown([old_desk, lost, lost])
  })
}
