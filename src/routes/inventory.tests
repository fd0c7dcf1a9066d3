import server/scenarios { kill, start, wait }
import /src/scenes {
  book_move, Booking, choose, declare, full_value, furniture, hand_over, household, in_full,
  list_item, lost, move_of, offer_plan, office, outcome, released_value, sound, with_server,
  withdraw_record,
}

with scenarios

test "the crew lists items, and a number is never given out twice" {
  with_server(() => {
    ann = book_move("ann")
    expect outcome(ann.customer.post("{ann.path}/items", furniture)) == "403 wrong_role"
    expect ann.crew.post("{ann.path}/items", furniture).int_at("items.2.item") == 3
    expect ann.crew.delete("{ann.path}/items/3").status() == 204
    expect ann.crew.delete("{ann.path}/items/3").status() == 404
    expect ann.crew.post("{ann.path}/items", furniture).int_at("items.0.item") == 4
    expect ann.customer.get("{ann.path}/items").int_at("items.size") == 5
  })
}

test "a retry under an idempotency key is safe for a day only" {
  with_server(() => {
    ann = household()
    retrying = Booking { ..ann, crew: ann.crew.with_header("idempotency-key", "k") }
    first = list_item(retrying, "Rug")
    wait(1h)
    again = list_item(retrying, "Rug")
    expect again.status() == 201 and again.body == first.body
    expect ann.crew.get("{ann.path}/items").int_at("items.size") == 4

    wait(24h)
    expect list_item(retrying, "Rug").int_at("items.0.item") == 5
  })
}

test "a batch that would overfill the inventory adds nothing" {
  with_server(() => {
    ann = book_move("ann")
    boxes = NewItems { items: List.filled(1_998, NewItem { name: "Box", weight_lb: 1 }) }
    expect ann.crew.post("{ann.path}/items", json.encode(boxes)).status() == 201
    expect outcome(ann.crew.post("{ann.path}/items", furniture)) == "409 too_many_items"
    expect ann.crew.get("{ann.path}/items").int_at("items.size") == 1_998
  })
}

test "a customer keeps the plan that they chose, even once it's retired" {
  with_server(() => {
    (ann, bo, plan) = (book_move("ann"), book_move("bo"), offer_plan(full_value))
    choice = json.encode(Choice { plan })
    expect outcome(ann.crew.put("{ann.path}/plan", choice)) == "403 wrong_role"
    expect bo.customer.put("{ann.path}/plan", choice).status() == 404
    expect ann.customer.put("{ann.path}/plan", choice).status() == 204

    expect office().delete("/plans/{plan}").status() == 204
    expect ann.customer.get(ann.path).json_at("plan.terms.deductible") == "250.00"
    expect outcome(bo.customer.put("{bo.path}/plan", choice)) == "400 unknown_plan"
  })
}

test "a customer declares values, all or none" {
  with_server(() => {
    ann = book_move("ann")
    path = "{ann.path}/declared-values"
    expect ann.crew.post("{ann.path}/items", furniture).status() == 201
    expect ann.customer.post(path, `{"values":[{"item":1,"value":899.99}]}`).status() == 204

    two = `{"values":[{"item":1,"value":5},{"item":2,"value":6}]}`
    expect outcome(ann.crew.post(path, two)) == "403 wrong_role"
    expect outcome(ann.customer.post(path, two.replace("2", "9"))) == "400 unknown_item"
    expect outcome(ann.customer.post(path, two.replace("2", "1"))) == "400 repeated_item"
    expect ann.customer.post(path, two.replace("6", "-6")).status() == 400
    expect ann.customer.get("{ann.path}/items").json_at("items.0.declared_value") == "899.99"
  })
}

// Records the move's one item as picked up and then lost, and withdraws both records.
fn lose_and_withdraw(booking: Booking, lost_at: Str) {
  expect hand_over(booking, "old_home", "truck", in_full([sound])).status() == 201
  expect hand_over(booking, "truck", lost_at, in_full([lost])).status() == 201
  for record in [2, 1] { expect withdraw_record(booking, record).status() == 200 }
}

test "a lost sofa can't be listed again once the goods have moved on" {
  with_server(() => {
    ann = move_of([("Sofa", 2_000)])
    lose_and_withdraw(ann, "new_home")
    expect outcome(list_item(ann, "Sofa")) == "409 picked_up"

    kill()
    start([])
    expect outcome(list_item(ann, "Sofa")) == "409 picked_up"
    expect hand_over(ann, "old_home", "truck", in_full([sound])).status() == 201
  })
}

test "an item can't get even its first value once the goods have moved on" {
  with_server(() => {
    ann = book_move("ann")
    expect list_item(ann, "Sofa").status() == 201
    expect choose(ann, released_value).status() == 204
    lose_and_withdraw(ann, "warehouse")
    expect outcome(declare(ann, 1, 2_000)) == "409 picked_up"
  })
}
