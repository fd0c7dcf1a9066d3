import server/scenarios
import /src/scenes {
  book_move, choose, furniture, full_value, hand_over, lost, outcome, ready_move, released_value,
  scratched, with_server,
}

with scenarios

test "goods pass from home to truck to warehouse to new home" {
  with_server(() => {
    ann = ready_move("ann", full_value)
    expect outcome(hand_over(ann, "old_home", "new_home")) == "400 no_such_handover"
    expect hand_over(ann, "old_home", "truck", desk: scratched).int_at("number") == 1
    expect outcome(hand_over(ann, "old_home", "truck")) == "409 wrong_place"
    expect hand_over(ann, "truck", "warehouse").int_at("number") == 2
    expect hand_over(ann, "warehouse", "new_home").int_at("number") == 3
    expect outcome(hand_over(ann, "new_home", "truck")) == "400 no_such_handover"

    expect ann.customer.get(ann.path).text_at("place") == "new_home"
    expect ann.customer.get("{ann.path}/records").text_at("items.1.to") == "warehouse"
    pickup = ann.customer.get("{ann.path}/records/1")
    expect pickup.text_at("items.0.name") == "Desk"
    expect pickup.text_at("items.0.condition.marks.0.kind") == "scratch"
    expect ann.customer.get("{ann.path}/records/4").status() == 404
  })
}

test "a record comes from the crew, and has every item once" {
  with_server(() => {
    ann = ready_move("ann", full_value)
    expect outcome(ann.customer.post("{ann.path}/records", pickup_of([1, 2, 3])))
      == "403 wrong_role"
    expect outcome(ann.crew.post("{ann.path}/records", pickup_of([1, 2]))) == "400 item_left_out"
    expect outcome(ann.crew.post("{ann.path}/records", pickup_of([1, 2, 3, 4])))
      == "400 unknown_item"
    expect outcome(ann.crew.post("{ann.path}/records", pickup_of([1, 2, 3, 3])))
      == "400 repeated_item"
    expect outcome(ann.crew.post("{ann.path}/records", pickup_of([3, 1, 2]))) == "201"
  })
}

fn pickup_of(numbers: [ItemNumber]) -> Text {
  items = numbers.map(item => ItemCondition { item, condition: Condition {} })
  json.encode(NewRecord { from: :old_home, to: :truck, items })
}

test "nothing is picked up until every item is covered" {
  with_server(() => {
    ann = book_move("ann")
    expect outcome(ann.crew.post("{ann.path}/records", pickup_of([]))) == "409 no_items"
    expect ann.crew.post("{ann.path}/items", furniture).status() == 201
    expect outcome(hand_over(ann, "old_home", "truck")) == "409 no_plan"
    expect choose(ann, full_value).status() == 204
    expect outcome(hand_over(ann, "old_home", "truck")) == "409 value_not_declared"
    expect choose(ann, released_value).status() == 204
    expect outcome(hand_over(ann, "old_home", "truck")) == "201"
  })
}

test "the items, their values and the plan are fixed at pickup" {
  with_server(() => {
    ann = ready_move("ann", released_value)
    expect hand_over(ann, "old_home", "truck").status() == 201
    expect outcome(choose(ann, full_value)) == "409 picked_up"
    expect outcome(ann.crew.post("{ann.path}/items", furniture)) == "409 picked_up"
    expect outcome(ann.crew.delete("{ann.path}/items/1")) == "409 picked_up"

    raised = `{"values":[{"item":1,"value":5000}]}`
    expect outcome(ann.customer.post("{ann.path}/declared-values", raised)) == "409 picked_up"
  })
}

test "two records are compared item by item" {
  with_server(() => {
    ann = ready_move("ann", full_value)
    expect hand_over(ann, "old_home", "truck", desk: scratched).status() == 201
    expect hand_over(ann, "truck", "warehouse", desk: scratched, sofa: scratched, lamp: lost)
        .status()
      == 201

    changes = ann.customer.get("{ann.path}/changes?from=1&to=2")
    expect changes.int_at("items.size") == 2 and changes.text_at("items.0.name") == "ann's sofa"
    expect changes.json_at("items.0.change.marks")
      == `[{"kind":"scratch","area":"top","was":null,"now":"minor"}]`
    expect changes.json_at("items.1.change") == `{"was_missing":false,"is_missing":true,"marks":[]}`
    expect ann.customer.get("{ann.path}/changes?from=1&to=3").status() == 404
  })
}
