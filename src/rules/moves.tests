const basic = Plan { name: "Basic", terms: Terms { ..plan.terms, deductible: 0 } }

fn with_basic_on_offer(take state: State) -> State {
  state.plans.put("basic", basic)
  state
}

fn with_desk_at(declared_value: Amount?) -> Move {
  anns_move(items: [Item { ..desk, declared_value }])
}

fn saving_move(before: State, move: Move, user_id: Str = "ann", role: Role = :customer) -> Text {
  broken_by(before, user_id, role, state => state.moves.put("m", Private("ann", move)))
}

test "only the office books a move" {
  role = each(Role.all)
  broken = broken_by(State {}, "ann", role, state => {
    state.moves.put("m", Private("ann", Move("Here", "There")))
  })

  expect broken == if role is :office { "" } else { "only the office books a move" }
}

test "a move is never removed, or given to another customer" {
  (before, rule) = (journey_of([pickup()]), "a move is never removed, or given to another customer")
  expect broken_by(before, "office", :office, state => state.moves.remove("m")) == rule
  expect broken_by(
    before,
    "bo",
    :customer,
    state => state.moves.put("m", Private("bo", anns_move())),
  ) == rule
}

test "a move's records, reports and claims are its customer's" {
  rule = "a move's records, reports and claims are its customer's"
  for (id, owner) in [("m", "bo"), ("no such move", "ann")] {
    expect broken_by(
      booked(),
      "crew",
      :crew,
      state => state.records.put((id, 1), Private(owner, pickup())),
    ) == rule
    expect broken_by(
      booked(),
      owner,
      :customer,
      state => state.ledgers.put(id, Private(owner, Ledger(250))),
    ) == rule
    expect broken_by(
      booked(),
      owner,
      :customer,
      state => state.reports.put((id, 1), Private(owner, report_by(owner))),
    ) == rule
  }
}

test "only the crew lists or removes an item, and nobody renames or reweighs one" {
  rule = "only the crew lists or removes an item, and nobody renames or reweighs one"
  for move in [anns_move(items: []), anns_move(items: [desk, rug])] {
    expect saving_move(booked(), move, "crew", :crew) == ""
    for role in [Role.customer, Role.adjuster, Role.office] {
      expect saving_move(booked(), move, "ann", role) == rule
    }
  }

  edited = each(Item { ..desk, weight_lb: 1 }, Item { ..desk, name: "Stool" })
  expect saving_move(booked(), anns_move(items: [edited]), "ann", each(Role.all)) == rule
}

test "only its customer chooses a move's plan and values" {
  (before, rule) =
    (with_basic_on_offer(booked()), "only its customer chooses a move's plan and values")
  for move in [anns_move(basic), with_desk_at(1), with_desk_at(none)] {
    expect saving_move(before, move) == ""
    expect saving_move(before, move, "bo", each(Role.all)) == rule
  }

  expect saving_move(before, anns_move(items: []), "crew", :crew) == ""
}

test "a chosen plan is one that's on offer" {
  expect saving_move(booked(), anns_move(basic)) == "a chosen plan is one that's on offer"
}

test "the plan and the declared values never change after pickup" {
  picked_up = with_basic_on_offer(journey_of([each(pickup(), withdrawn("crew"))]))
  expect saving_move(picked_up, anns_move(basic)) == "the plan never changes after pickup"
  for value in [some(Amount(901)), none] {
    expect saving_move(picked_up, with_desk_at(value))
      == "a declared value never changes after pickup"
  }
}

test "the inventory never changes while a record stands" {
  changed = anns_move(items: each<List<Item>>([], [desk, rug], [Item { ..desk, weight_lb: 1 }]))
  expect saving_move(journey_of([pickup()]), changed, "crew", :crew)
    == "the inventory never changes while a record stands"
  expect saving_move(journey_of([withdrawn("crew")]), anns_move(items: [desk, rug]), "crew", :crew)
    == ""
}

test "no item or value is added once the goods have moved on" {
  rule = "no item or value is added once the goods have moved on"
  onward = handover(:truck, each(Place.truck, Place.warehouse, Place.new_home))
  var before = journey_of([withdrawn("crew"), withdrawn("crew", onward), withdrawn("crew")])
  with_rug = anns_move(items: [desk, rug])
  expect saving_move(before, with_rug, "crew", :crew) == rule

  before.moves.put("m", Private("ann", with_rug))
  expect saving_move(before, anns_move(items: [desk, Item { ..rug, declared_value: 1 }])) == rule
  expect saving_move(before, anns_move(), "crew", :crew) == ""
}

test "an item that's on any record stays on the inventory" {
  var before = journey_of([withdrawn("crew")])
  expect saving_move(before, anns_move(items: []), "crew", :crew)
    == "an item that's on any record stays on the inventory"

  with_rug = anns_move(items: [desk, rug])
  before.moves.put("m", Private("ann", with_rug))
  expect saving_move(before, anns_move(), "crew", :crew) == ""
}
