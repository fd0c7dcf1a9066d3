import /src/condition { Condition }
import /src/terms { Rate }

const withdrawer_rule =
  "only its own role withdraws a record, or an adjuster a disputed one that isn't a pickup"

const dispute_rule =
  "once the goods have moved on, only an adjuster withdraws a disputed record, and no pickup"

fn pickup_by(role: Role) -> Record {
  Record(:old_home, :truck, pickup().entries, signed_by("cy"), role)
}

fn pickup_aged(age: Duration) -> Record {
  Record(
    :old_home,
    :truck,
    pickup().entries,
    Signature { by: "crew", at: Moment.epoch() - age },
    :crew,
  )
}

fn carrying(condition: Condition, from: Place = :truck) -> Record {
  entry = Entry { item: desk, condition, carried_over: true }
  Record(from, :truck, Map.of_pairs([(1, entry)]), signed_by("crew"), :crew)
}

fn saving_record(was: Record, now: Record, user_id: Str, role: Role) -> Text {
  broken_by(
    journey_of([was]),
    user_id,
    role,
    state => state.records.put(("m", 1), Private("ann", now)),
  )
}

fn adding_record(before: State, record: Record, user_id: Str = "crew", role: Role = :crew) -> Text {
  key = ("m", before.records.size() + 1)
  broken_by(before, user_id, role, state => state.records.put(key, Private("ann", record)))
}

fn picking_up(chosen: Plan?, item: Item) -> Text {
  var before = State {}
  before.moves.put("m", Private("ann", anns_move(chosen, [item])))
  entries = Map<ItemNumber, Entry>.of_pairs([(1, Entry { item, condition: Condition {} })])
  adding_record(before, Record(:old_home, :truck, entries, signed_by("crew"), :crew))
}

fn withdrawing(records: List<Record>, number: Int, role: Role) -> Text {
  broken_by(journey_of(records), "di", role, state => {
    state.records.put(("m", number), Private("ann", withdrawn("di", records[number - 1])))
  })
}

fn withdrawing_first(records: List<Record>) -> Text { withdrawing(records, 1, :crew) }

test "a closed record never changes" {
  (signed, rule) = (countersigned("ann"), "a closed record never changes")
  expect saving_record(signed, pickup(), "ann", :customer) == rule
  expect broken_by(journey_of([signed]), "office", :office, state => state.records.remove(("m", 1)))
    == rule
}

test "what a record's author wrote is never edited or removed" {
  rule = "what a record's author wrote is never edited or removed"
  expect saving_record(
    pickup(),
    Record(:old_home, :truck, Map(), signed_by("crew"), :crew),
    "crew",
    :crew,
  ) == rule
  expect saving_record(pickup(), handover(:old_home, :warehouse), "crew", :crew) == rule
  expect saving_record(carrying(Condition {}), handover(:truck, :truck), "crew", :crew) == rule
  expect broken_by(journey_of([pickup()]), "crew", :crew, state => state.records.remove(("m", 1)))
    == rule
}

test "the crew can't withdraw an adjuster's record by passing it off as theirs" {
  expect saving_record(pickup_by(:adjuster), withdrawn("cy", pickup_by(:crew)), "cy", :crew)
    == "what a record's author wrote is never edited or removed"
}

test "only its customer countersigns a record" {
  rule = "only its customer countersigns a record"
  expect saving_record(pickup(), countersigned("ann"), "ann", :customer) == ""
  expect saving_record(pickup(), countersigned("ann"), "crew", :crew) == rule
  expect saving_record(pickup(), countersigned("bo"), "bo", :customer) == rule
}

test "only its customer refuses a record, and the refusal stays on file" {
  rule = "only its customer refuses a record, and the refusal stays on file"
  expect saving_record(pickup(), refused("ann"), "ann", :customer) == ""
  expect saving_record(pickup(), refused("ann"), "al", :adjuster) == rule
  expect saving_record(pickup(), refused("bo"), "bo", :customer) == rule
  expect saving_record(pickup(), refused("bo"), "ann", :customer) == rule

  expect saving_record(refused("ann"), countersigned("ann", refused("ann")), "ann", :customer) == ""
  for later in [pickup(), countersigned("ann"), refused("ann", "Reworded.")] {
    expect saving_record(refused("ann"), later, "ann", :customer) == rule
  }
}

test "a customer's answer is dated when it's given" {
  misdated = Signature { by: "ann", at: each(Moment.epoch() - 1s, Moment.epoch() + 1s) }
  var signed = pickup(), disputed = pickup()
  signed.countersign(misdated)
  disputed.refuse(misdated.because("No."))
  expect saving_record(pickup(), signed, "ann", :customer)
    == "only its customer countersigns a record"
  expect saving_record(pickup(), disputed, "ann", :customer)
    == "only its customer refuses a record, and the refusal stays on file"
}

test "only an adjuster rules on a record, and only on a disputed one" {
  (disputed, rule) =
    (refused("ann"), "only an adjuster rules on a record, and only on a disputed one")
  expect saving_record(disputed, ruled("al", disputed), "al", :adjuster) == ""
  expect saving_record(
    disputed,
    ruled("al", disputed),
    "al",
    each(Role.customer, Role.crew, Role.office),
  ) == rule
  expect saving_record(disputed, ruled("zed", disputed), "al", :adjuster) == rule
  expect saving_record(pickup(), ruled("al", pickup()), "al", :adjuster) == rule

  // This has the right name and date, but the record wasn't disputed before the change.
  expect saving_record(pickup(), ruled("ann", disputed), "ann", :adjuster) == rule
}

test "only the crew or an adjuster makes a record, in their own name" {
  rule = "only the crew or an adjuster makes a record, in their own name"
  (role, named) = (each(Role.all), each(Role.all))
  expect adding_record(booked(), pickup_by(named), "cy", role)
    == if role == named and role is :crew | :adjuster { "" } else { rule }
  expect adding_record(booked(), pickup_by(role), "someone else", role) == rule

  // This would cut short the customer's week to answer.
  expect adding_record(booked(), pickup_aged(168h)) == rule
}

test "only the role that made a pickup withdraws it" {
  (author, role) = (each(Role.crew, Role.adjuster), each(Role.all))
  made = each(pickup_by(author), refused("ann", record: pickup_by(author)))
  expect saving_record(made, withdrawn("di", made), "di", role)
    == if role == author { "" } else { withdrawer_rule }
  expect saving_record(made, withdrawn("di", made), "someone else", role) == withdrawer_rule
}

test "a ruling and a withdrawal are dated when they're made" {
  misdated = Signature { by: "al", at: Moment.epoch() + each(-1ms, 1ms) }.because("So.")
  var ruled_on = refused("ann"), taken_back = pickup()
  ruled_on.rule_on(misdated, Map(), Map())
  taken_back.withdraw(misdated)
  expect saving_record(refused("ann"), ruled_on, "al", :adjuster)
    == "only an adjuster rules on a record, and only on a disputed one"
  expect saving_record(pickup(), taken_back, "al", :crew) == withdrawer_rule
}

test "a record lists the move's items, as they were declared" {
  items = each<List<Item>>(
    [],
    [desk, desk],
    [Item { ..desk, declared_value: 1 }],
    [Item { ..desk, weight_lb: 1 }],
  )
  var entries = Map<ItemNumber, Entry>()
  for i, item in items { entries[i + 1] = Entry { item, condition: Condition {} } }
  expect adding_record(booked(), Record(:old_home, :truck, entries, signed_by("crew"), :crew))
    == "a record lists the move's items, as they were declared"
}

test "the change that records a pickup can't also add to the inventory" {
  with_rug = anns_move(items: [desk, rug])
  broken = broken_by(booked(), "crew", :crew, state => {
    state.records.put(("m", 1), Private("ann", pickup()))
    state.moves.put("m", Private("ann", with_rug))
  })

  expect broken == "a record lists the move's items, as they were declared"
}

test "a carried condition is the one that stands on the previous record" {
  rule = "a carried condition is the one that stands on the previous record"
  loss = lost_on(:truck, :truck)
  (records, is_missing) = each<(List<Record>, Bool)>(
    ([pickup()], false),
    ([ruled("al", pickup())], true),
    ([pickup(), loss], true),
    ([pickup(), withdrawn("crew", loss)], false),
  )

  before = journey_of(records)
  expect adding_record(before, carrying(Condition { missing: is_missing })) == ""
  expect adding_record(before, carrying(Condition { missing: not is_missing })) == rule
  expect adding_record(before, carrying(Condition { missing: is_missing, remark: "New." })) == rule

  for no_pickup in [booked(), journey_of([withdrawn("crew")])] {
    expect adding_record(no_pickup, carrying(Condition {}, :old_home)) == rule
  }
}

test "nothing is picked up without cover" {
  (unvalued, rule) = (Item { ..desk, declared_value: none }, "nothing is picked up without cover")
  expect picking_up(none, desk) == rule
  expect picking_up(plan, unvalued) == rule
  expect picking_up(plan, desk) == ""

  by_weight = Terms { ..plan.terms, pays: :weight(Rate { per_pound: 0.60 }) }
  expect picking_up(Plan { ..plan, terms: by_weight }, unvalued) == ""
}

test "a move has one pickup, and nothing is recorded after delivery" {
  rule = "a move has one pickup, and nothing is recorded after delivery"
  delivery = handover(:truck, :new_home)
  expect adding_record(journey_of([countersigned("ann")]), pickup()) == rule
  expect adding_record(journey_of([pickup(), countersigned("ann", delivery)]), delivery) == rule
  expect adding_record(journey_of([pickup(), delivery]), handover(:truck, :warehouse)) == rule

  expect adding_record(journey_of([withdrawn("crew")]), pickup()) == ""
  expect adding_record(journey_of([pickup(), withdrawn("crew", delivery)]), delivery) == ""
}

test "only the latest record that stands is withdrawn" {
  (delivery, rule) =
    (handover(:truck, :new_home), "only the latest record that stands is withdrawn")
  expect withdrawing_first([pickup(), delivery]) == rule
  expect withdrawing_first([pickup(), countersigned("ann", delivery)]) == rule
  expect withdrawing_first([pickup(), withdrawn("crew", delivery)]) == ""
}

test "a disputed pickup is never withdrawn once the goods have moved on" {
  taken_back =
    withdrawn("crew", handover(:truck, each(Place.truck, Place.warehouse, Place.new_home)))
  disputed = each(refused("ann"), pickup_aged(168h))
  expect withdrawing_first([disputed, taken_back]) == dispute_rule
  expect withdrawing_first([pickup_aged(168h - 1ms), taken_back]) == ""
  expect withdrawing_first([disputed]) == ""

  adjusters = refused("ann", record: pickup_by(:adjuster))
  expect withdrawing([adjusters, taken_back], 1, :adjuster) == dispute_rule
}

test "an adjuster withdraws a disputed record after the pickup, whoever made it" {
  (author, role, age) = (each(Role.crew, Role.adjuster), each(Role.all), each(168h - 1ms, 168h))
  recorded = Signature { by: "cy", at: Moment.epoch() - age }
  made = Record(:truck, :new_home, pickup().entries, recorded, author)
  if_disputed = if role is :adjuster {
    ""
  } else if role == author {
    dispute_rule
  } else {
    withdrawer_rule
  }

  if_not = if role == author { "" } else { withdrawer_rule }

  expect withdrawing([pickup(), refused("ann", record: made)], 2, role) == if_disputed
  expect withdrawing([pickup(), made], 2, role) == if age == 168h { if_disputed } else { if_not }
}
