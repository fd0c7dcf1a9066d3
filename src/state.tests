// These tests break each rule in `State.rules` on purpose. The routes never do, so nothing else
// would notice if a rule were weakened or removed.
import ./condition { Condition, Mark }
import ./item { Item }
import ./journey { Place }
import ./person { Reason }
import ./record { Entry }
import ./terms { Rate, Scale }

const scale = Scale { minor: 10, moderate: 30, severe: 60 }

const plan = Plan {
  name: "Full",
  terms: Terms { pays: :declared_value, deductible: 250, damage_percent: scale },
}

const desk = Item { name: "Desk", weight_lb: 80, declared_value: 900 }
const rug = Item { name: "Rug", weight_lb: 9 }

fn signed_by(id: Str) -> Signature { Signature { by: id, at: Moment.epoch() } }

fn anns_move(chosen: Plan? = plan, items: List<Item> = [desk]) -> Move {
  var move = Move("Here", "There")
  move.plan = chosen
  for item in items { _ = move.add_item(item) }
  move
}

fn handover(from: Place, to: Place, condition: Condition = Condition {}) -> Record {
  Record(from, to, Map.of_pairs([(1, Entry { item: desk, condition })]), signed_by("crew"), :crew)
}

fn pickup() -> Record { handover(:old_home, :truck) }

fn countersigned(by: Str, take record: Record = pickup()) -> Record {
  record.countersign(signed_by(by))
  record
}

fn refused(by: Str, reason: Reason = "No.", take record: Record = pickup()) -> Record {
  record.refuse(signed_by(by).because(reason))
  record
}

// The ruling is dated as early as it can be, and says that the desk was missing.
fn ruled(by: Str, take record: Record) -> Record {
  ruling = Signature { by, at: record.disputed_from() else panic("it's open") }.because("So.")
  record.rule_on(ruling, Map.of_pairs([(1, Condition { missing: true })]), Map(), Set())
  record
}

fn withdrawn(by: Str, take record: Record = pickup()) -> Record {
  record.withdraw(signed_by(by).because("Our mistake."))
  record
}

fn booked() -> State {
  var state = State {}
  state.plans.put("p", plan)
  state.moves.put("m", Private("ann", anns_move()))
  state
}

// Ann's move "m" has these records, in this order.
fn journey_of(records: List<Record>) -> State {
  var state = booked()
  for i, record in records { state.records.put(("m", i + 1), Private("ann", record)) }
  state
}

// Returns the name of the rule that refuses this edit, or "" if none does.
fn broken_by(before: State, user_id: Str, role: Role, make_edit: fn(edit State)) -> Text {
  var after = copy before, tx = saved_state.fake_tx(user_id, Moment.epoch(), role.number)
  make_edit(edit after)
  saved_state.run_rules(before, after, edit tx)
  tx.broken_rule?.text() else ""
}

fn saving_record(was: Record, now: Record, user_id: Str, role: Role) -> Text {
  broken_by(
    journey_of([was]),
    user_id,
    role,
    state => state.records.put(("m", 1), Private("ann", now)),
  )
}

test "only the office changes people and plans" {
  rule = "only the office changes people and plans"
  mal = Person { name: "Mal", role: :adjuster, token_hash: none }
  expect broken_by(State {}, "ann", :customer, state => state.people.put("mal", mal)) == rule
  expect broken_by(State {}, "al", :adjuster, state => state.plans.put("p", plan)) == rule
  expect broken_by(State {}, "office", :office, state => state.plans.put("p", plan)) == ""
}

test "only the office books a move" {
  role = each(Role.all)
  broken = broken_by(State {}, "ann", role, state => {
    state.moves.put("m", Private("ann", Move("Here", "There")))
  })

  expect broken == if role is :office { "" } else { "only the office books a move" }
}

test "a move is never removed, or given to another customer" {
  (before, rule) = (journey_of([pickup()]), "a move is never removed, or given to another customer")
  expect broken_by(before, "office", :office, state => state.moves.remove("m")) == rule
  expect broken_by(
    before,
    "bo",
    :customer,
    state => state.moves.put("m", Private("bo", anns_move())),
  ) == rule
}

test "a closed record never changes" {
  (signed, rule) = (countersigned("ann"), "a closed record never changes")
  expect saving_record(signed, pickup(), "ann", :customer) == rule
  expect broken_by(journey_of([signed]), "office", :office, state => state.records.remove(("m", 1)))
    == rule
}

test "what the crew recorded is never edited or removed" {
  rule = "what the crew recorded is never edited or removed"
  expect saving_record(
    pickup(),
    Record(:old_home, :truck, Map(), signed_by("crew"), :crew),
    "crew",
    :crew,
  ) == rule
  expect saving_record(pickup(), handover(:old_home, :warehouse), "crew", :crew) == rule
  expect saving_record(carrying(Condition {}), handover(:truck, :truck), "crew", :crew) == rule
  expect broken_by(journey_of([pickup()]), "crew", :crew, state => state.records.remove(("m", 1)))
    == rule
}

test "only its customer countersigns a record" {
  rule = "only its customer countersigns a record"
  expect saving_record(pickup(), countersigned("ann"), "ann", :customer) == ""
  expect saving_record(pickup(), countersigned("ann"), "crew", :crew) == rule
  expect saving_record(pickup(), countersigned("bo"), "bo", :customer) == rule
}

test "only its customer refuses a record, and the refusal stays on file" {
  rule = "only its customer refuses a record, and the refusal stays on file"
  expect saving_record(pickup(), refused("ann"), "ann", :customer) == ""
  expect saving_record(pickup(), refused("ann"), "al", :adjuster) == rule
  expect saving_record(pickup(), refused("bo"), "bo", :customer) == rule
  expect saving_record(pickup(), refused("bo"), "ann", :customer) == rule

  expect saving_record(refused("ann"), countersigned("ann", refused("ann")), "ann", :customer) == ""
  for later in [pickup(), countersigned("ann"), refused("ann", "Reworded.")] {
    expect saving_record(refused("ann"), later, "ann", :customer) == rule
  }
}

test "a customer's answer is dated when it's given" {
  misdated = Signature { by: "ann", at: each(Moment.epoch() - 1s, Moment.epoch() + 1s) }
  var signed = pickup(), disputed = pickup()
  signed.countersign(misdated)
  disputed.refuse(misdated.because("No."))
  expect saving_record(pickup(), signed, "ann", :customer)
    == "only its customer countersigns a record"
  expect saving_record(pickup(), disputed, "ann", :customer)
    == "only its customer refuses a record, and the refusal stays on file"
}

test "only an adjuster rules on a record, and only on a disputed one" {
  (disputed, rule) =
    (refused("ann"), "only an adjuster rules on a record, and only on a disputed one")
  expect saving_record(disputed, ruled("al", disputed), "al", :adjuster) == ""
  expect saving_record(
    disputed,
    ruled("al", disputed),
    "al",
    each(Role.customer, Role.crew, Role.office),
  ) == rule
  expect saving_record(disputed, ruled("zed", disputed), "al", :adjuster) == rule
  expect saving_record(pickup(), ruled("al", pickup()), "al", :adjuster) == rule

  // This has the right name and date, but the record wasn't disputed before the change.
  expect saving_record(pickup(), ruled("ann", disputed), "ann", :adjuster) == rule
}

fn adding_record(before: State, record: Record, user_id: Str = "crew", role: Role = :crew) -> Text {
  key = ("m", before.records.size() + 1)
  broken_by(before, user_id, role, state => state.records.put(key, Private("ann", record)))
}

fn pickup_by(role: Role) -> Record {
  Record(:old_home, :truck, pickup().entries, signed_by("cy"), role)
}

test "only the crew or an adjuster makes a record, in their own name" {
  rule = "only the crew or an adjuster makes a record, in their own name"
  (role, named) = (each(Role.all), each(Role.all))
  expect adding_record(booked(), pickup_by(named), "cy", role)
    == if role == named and role is :crew | :adjuster { "" } else { rule }
  expect adding_record(booked(), pickup_by(role), "someone else", role) == rule

  // This would cut short the customer's week to answer.
  expect adding_record(booked(), pickup_aged(168h)) == rule
}

const withdrawer_rule =
  "only its own role withdraws a record, or an adjuster a disputed one that isn't a pickup"

test "only the role that made a pickup withdraws it" {
  (author, role) = (each(Role.crew, Role.adjuster), each(Role.all))
  made = each(pickup_by(author), refused("ann", record: pickup_by(author)))
  expect saving_record(made, withdrawn("di", made), "di", role)
    == if role == author { "" } else { withdrawer_rule }
  expect saving_record(made, withdrawn("di", made), "someone else", role) == withdrawer_rule
}

test "the crew can't withdraw an adjuster's record by passing it off as theirs" {
  expect saving_record(pickup_by(:adjuster), withdrawn("cy", pickup_by(:crew)), "cy", :crew)
    == "what the crew recorded is never edited or removed"
}

test "a move has one pickup, and nothing is recorded after delivery" {
  rule = "a move has one pickup, and nothing is recorded after delivery"
  delivery = handover(:truck, :new_home)
  expect adding_record(journey_of([countersigned("ann")]), pickup()) == rule
  expect adding_record(journey_of([pickup(), countersigned("ann", delivery)]), delivery) == rule
  expect adding_record(journey_of([pickup(), delivery]), handover(:truck, :warehouse)) == rule

  expect adding_record(journey_of([withdrawn("crew")]), pickup()) == ""
  expect adding_record(journey_of([pickup(), withdrawn("crew", delivery)]), delivery) == ""
}

test "only the latest record that stands is withdrawn" {
  (delivery, rule) =
    (handover(:truck, :new_home), "only the latest record that stands is withdrawn")
  expect withdrawing_first([pickup(), delivery]) == rule
  expect withdrawing_first([pickup(), countersigned("ann", delivery)]) == rule
  expect withdrawing_first([pickup(), withdrawn("crew", delivery)]) == ""
}

fn withdrawing(records: List<Record>, number: Int, role: Role) -> Text {
  broken_by(journey_of(records), "di", role, state => {
    state.records.put(("m", number), Private("ann", withdrawn("di", records[number - 1])))
  })
}

fn withdrawing_first(records: List<Record>) -> Text { withdrawing(records, 1, :crew) }

const dispute_rule =
  "once the goods have moved on, only an adjuster withdraws a disputed record, and no pickup"

test "a disputed pickup is never withdrawn once the goods have moved on" {
  taken_back =
    withdrawn("crew", handover(:truck, each(Place.truck, Place.warehouse, Place.new_home)))
  disputed = each(refused("ann"), pickup_aged(168h))
  expect withdrawing_first([disputed, taken_back]) == dispute_rule
  expect withdrawing_first([pickup_aged(168h - 1ms), taken_back]) == ""
  expect withdrawing_first([disputed]) == ""

  adjusters = refused("ann", record: pickup_by(:adjuster))
  expect withdrawing([adjusters, taken_back], 1, :adjuster) == dispute_rule
}

test "an adjuster withdraws a disputed record after the pickup, whoever made it" {
  (author, role, age) = (each(Role.crew, Role.adjuster), each(Role.all), each(168h - 1ms, 168h))
  recorded = Signature { by: "cy", at: Moment.epoch() - age }
  made = Record(:truck, :new_home, pickup().entries, recorded, author)
  if_disputed = if role is :adjuster {
    ""
  } else if role == author {
    dispute_rule
  } else {
    withdrawer_rule
  }

  if_not = if role == author { "" } else { withdrawer_rule }

  expect withdrawing([pickup(), refused("ann", record: made)], 2, role) == if_disputed
  expect withdrawing([pickup(), made], 2, role) == if age == 168h { if_disputed } else { if_not }
}

fn pickup_aged(age: Duration) -> Record {
  Record(
    :old_home,
    :truck,
    pickup().entries,
    Signature { by: "crew", at: Moment.epoch() - age },
    :crew,
  )
}

test "a move's records, reports and claims are its customer's" {
  rule = "a move's records, reports and claims are its customer's"
  for (id, owner) in [("m", "bo"), ("no such move", "ann")] {
    expect broken_by(
      booked(),
      "crew",
      :crew,
      state => state.records.put((id, 1), Private(owner, pickup())),
    ) == rule
    expect broken_by(
      booked(),
      owner,
      :customer,
      state => state.ledgers.put(id, Private(owner, Ledger(250))),
    ) == rule
    expect broken_by(
      booked(),
      owner,
      :customer,
      state => state.reports.put((id, 1), Private(owner, report_by(owner))),
    ) == rule
  }
}

fn saving_move(before: State, move: Move, user_id: Str = "ann", role: Role = :customer) -> Text {
  broken_by(before, user_id, role, state => state.moves.put("m", Private("ann", move)))
}

fn with_desk_at(declared_value: Amount?) -> Move {
  anns_move(items: [Item { ..desk, declared_value }])
}

const basic = Plan { name: "Basic", terms: Terms { ..plan.terms, deductible: 0 } }

fn with_basic_on_offer(take state: State) -> State {
  state.plans.put("basic", basic)
  state
}

test "only its customer chooses a move's plan and values" {
  (before, rule) =
    (with_basic_on_offer(booked()), "only its customer chooses a move's plan and values")
  for move in [anns_move(basic), with_desk_at(1), with_desk_at(none)] {
    expect saving_move(before, move) == ""
    expect saving_move(before, move, "bo", each(Role.all)) == rule
  }

  expect saving_move(before, anns_move(items: []), "crew", :crew) == ""
}

test "a chosen plan is one that's on offer" {
  expect saving_move(booked(), anns_move(basic)) == "a chosen plan is one that's on offer"
}

test "the plan and the declared values never change after pickup" {
  picked_up = with_basic_on_offer(journey_of([each(pickup(), withdrawn("crew"))]))
  expect saving_move(picked_up, anns_move(basic)) == "the plan never changes after pickup"
  for value in [some(Amount(901)), none] {
    expect saving_move(picked_up, with_desk_at(value))
      == "a declared value never changes after pickup"
  }
}

test "the inventory never changes while a record stands" {
  changed = anns_move(items: each<List<Item>>([], [desk, rug], [Item { ..desk, weight_lb: 1 }]))
  expect saving_move(journey_of([pickup()]), changed, "crew", :crew)
    == "the inventory never changes while a record stands"
  expect saving_move(journey_of([withdrawn("crew")]), anns_move(items: [desk, rug]), "crew", :crew)
    == ""
}

test "no item or value is added once the goods have moved on" {
  rule = "no item or value is added once the goods have moved on"
  onward = handover(:truck, each(Place.truck, Place.warehouse, Place.new_home))
  var before = journey_of([withdrawn("crew"), withdrawn("crew", onward), withdrawn("crew")])
  with_rug = anns_move(items: [desk, rug])
  expect saving_move(before, with_rug, "crew", :crew) == rule

  before.moves.put("m", Private("ann", with_rug))
  expect saving_move(before, anns_move(items: [desk, Item { ..rug, declared_value: 1 }])) == rule
  expect saving_move(before, anns_move(), "crew", :crew) == ""
}

test "only the crew lists or removes an item, and nobody renames or reweighs one" {
  rule = "only the crew lists or removes an item, and nobody renames or reweighs one"
  for move in [anns_move(items: []), anns_move(items: [desk, rug])] {
    expect saving_move(booked(), move, "crew", :crew) == ""
    for role in [Role.customer, Role.adjuster, Role.office] {
      expect saving_move(booked(), move, "ann", role) == rule
    }
  }

  edited = each(Item { ..desk, weight_lb: 1 }, Item { ..desk, name: "Stool" })
  expect saving_move(booked(), anns_move(items: [edited]), "ann", each(Role.all)) == rule
}

test "an item that's on any record stays on the inventory" {
  var before = journey_of([withdrawn("crew")])
  expect saving_move(before, anns_move(items: []), "crew", :crew)
    == "an item that's on any record stays on the inventory"

  with_rug = anns_move(items: [desk, rug])
  before.moves.put("m", Private("ann", with_rug))
  expect saving_move(before, anns_move(), "crew", :crew) == ""
}

test "a record lists the move's items, as they were declared" {
  items = each<List<Item>>(
    [],
    [desk, desk],
    [Item { ..desk, declared_value: 1 }],
    [Item { ..desk, weight_lb: 1 }],
  )
  var entries = Map<ItemNumber, Entry>()
  for i, item in items { entries[i + 1] = Entry { item, condition: Condition {} } }
  expect adding_record(booked(), Record(:old_home, :truck, entries, signed_by("crew"), :crew))
    == "a record lists the move's items, as they were declared"
}

fn carrying(condition: Condition, from: Place = :truck) -> Record {
  entry = Entry { item: desk, condition, carried_over: true }
  Record(from, :truck, Map.of_pairs([(1, entry)]), signed_by("crew"), :crew)
}

test "a carried condition is the one that stands on the previous record" {
  rule = "a carried condition is the one that stands on the previous record"
  loss = lost_on(:truck, :truck)
  (records, is_missing) = each<(List<Record>, Bool)>(
    ([pickup()], false),
    ([ruled("al", pickup())], true),
    ([pickup(), loss], true),
    ([pickup(), withdrawn("crew", loss)], false),
  )

  before = journey_of(records)
  expect adding_record(before, carrying(Condition { missing: is_missing })) == ""
  expect adding_record(before, carrying(Condition { missing: not is_missing })) == rule
  expect adding_record(before, carrying(Condition { missing: is_missing, remark: "New." })) == rule

  for no_pickup in [booked(), journey_of([withdrawn("crew")])] {
    expect adding_record(no_pickup, carrying(Condition {}, :old_home)) == rule
  }
}

test "the change that records a pickup can't also add to the inventory" {
  with_rug = anns_move(items: [desk, rug])
  broken = broken_by(booked(), "crew", :crew, state => {
    state.records.put(("m", 1), Private("ann", pickup()))
    state.moves.put("m", Private("ann", with_rug))
  })

  expect broken == "a record lists the move's items, as they were declared"
}

fn picking_up(chosen: Plan?, item: Item) -> Text {
  var before = State {}
  before.moves.put("m", Private("ann", anns_move(chosen, [item])))
  entries = Map<ItemNumber, Entry>.of_pairs([(1, Entry { item, condition: Condition {} })])
  adding_record(before, Record(:old_home, :truck, entries, signed_by("crew"), :crew))
}

test "nothing is picked up without cover" {
  (unvalued, rule) = (Item { ..desk, declared_value: none }, "nothing is picked up without cover")
  expect picking_up(none, desk) == rule
  expect picking_up(plan, unvalued) == rule
  expect picking_up(plan, desk) == ""

  by_weight = Terms { ..plan.terms, pays: :weight(Rate { per_pound: 0.60 }) }
  expect picking_up(Plan { ..plan, terms: by_weight }, unvalued) == ""
}

fn saving_ledger(was: Ledger, now: Ledger, role: Role) -> Text {
  var before = journey_of([countersigned("ann")])
  before.ledgers.put("m", Private("ann", was))
  broken_by(before, "al", role, state => state.ledgers.put("m", Private("ann", now)))
}

test "a move's deductible is its plan's" {
  expect saving_ledger(Ledger(250), Ledger(0), :adjuster) == "a move's deductible is its plan's"
}

const desk_lost = Valuation { cover: 900, percent_lost: 100, amount: 900 }
const desk_unharmed = Valuation { cover: 900, percent_lost: 0, amount: 0 }

// A ledger with one pending claim.
fn claiming(line: Valuation, item: ItemNumber = 1, by: Str = "ann") -> Ledger {
  var ledger = Ledger(250)
  _ = ledger.file(Map.of_pairs([(item, line)]), signed_by(by))
  ledger
}

fn filing(records: List<Record>, ledger: Ledger, user_id: Str = "ann") -> Text {
  broken_by(
    journey_of(records),
    user_id,
    :customer,
    state => state.ledgers.put("m", Private("ann", ledger)),
  )
}

fn lost_on(from: Place, to: Place) -> Record { handover(from, to, Condition { missing: true }) }

fn signed_loss() -> List<Record> {
  [countersigned("ann"), countersigned("ann", lost_on(:truck, :new_home))]
}

const valued_rule = "a claim is valued from the binding records, the findings and the plan"

test "a claim has the figures that the records and the plan give" {
  expect filing(signed_loss(), claiming(desk_lost)) == ""
  expect filing(signed_loss(), claiming(desk_lost, item: 2)) == valued_rule

  line = each(
    desk_unharmed,
    Valuation { ..desk_lost, amount: 900.01 },
    Valuation { ..desk_lost, cover: 901 },
    Valuation { ..desk_lost, percent_lost: 99 },
  )

  expect filing(signed_loss(), claiming(line)) == valued_rule
}

// No Ledger can be made to hold such a claim, so this asks the rule's condition directly.
test "a claim's amount is the sum of its lines" {
  (state, filed) = (journey_of(signed_loss()), claiming(desk_lost).claims[0])
  expect state.supports("m", filed)
  expect not state.supports("m", Claim { ..filed, amount: filed.amount + 0.01 })
}

test "a claim can't be valued from a record that's open, withdrawn or made on the way" {
  (signed, loss) = (countersigned("ann"), lost_on(:truck, :new_home))
  on_the_way = countersigned("ann", lost_on(:truck, :warehouse))
  turned_up = countersigned("ann", handover(:warehouse, :new_home))
  records = each<List<Record>>(
    [signed, loss],
    [pickup(), countersigned("ann", loss)],
    [refused("ann"), countersigned("ann", loss)],
    [signed, withdrawn("crew", loss)],
    [signed, on_the_way],
    [signed, on_the_way, turned_up],
    [
      withdrawn("crew"),
      countersigned("ann", lost_on(:old_home, :truck)),
      countersigned("ann", loss),
    ],
  )

  expect filing(records, claiming(desk_lost)) == valued_rule
}

test "a claim is valued from what an adjuster ruled, and not from what the crew wrote" {
  lost_by_ruling: List<Record> = [countersigned("ann"), ruled("al", handover(:truck, :new_home))]
  expect filing(lost_by_ruling, claiming(desk_lost)) == ""
  expect filing(lost_by_ruling, claiming(desk_unharmed)) == valued_rule

  never_sent: List<Record> = [
    ruled("al", pickup()),
    countersigned("ann", lost_on(:truck, :new_home)),
  ]
  expect filing(never_sent, claiming(desk_unharmed)) == ""
  expect filing(never_sent, claiming(desk_lost)) == valued_rule
}

test "a claim is valued by the weight that an adjuster ruled" {
  var reweighed = refused("ann")
  reweighed.rule_on(signed_by("al").because("So."), Map(), Map.of_pairs([(1, 800)]), Set())
  var state = journey_of([reweighed, countersigned("ann", lost_on(:truck, :new_home))])
  by_weight = Terms { ..plan.terms, pays: :weight(Rate { per_pound: 0.60 }) }
  state.moves.put("m", Private("ann", anns_move(Plan { ..plan, terms: by_weight })))

  amount = each<Amount>(48, 480)
  filed = claiming(Valuation { cover: amount, percent_lost: 100, amount }).claims[0]
  expect state.supports("m", filed) == (amount == 480)
}

test "only its customer files a move's claims" {
  rule = "only its customer files a move's claims"
  expect filing(signed_loss(), claiming(desk_lost), "bo") == rule
  expect filing(signed_loss(), claiming(desk_lost, by: "bo"), each("ann", "bo")) == rule
}

test "a claim's figures never change" {
  var approved_for_less = claiming(desk_unharmed)
  approved_for_less.approve(1, signed_by("al"))
  later = each(
    claiming(desk_unharmed),
    claiming(desk_lost, item: 2),
    claiming(desk_lost, by: "bo"),
    approved_for_less,
  )

  expect saving_ledger(claiming(desk_lost), later, :adjuster) == "a claim's figures never change"
}

test "only an adjuster decides a claim, and the decision stands" {
  pending = claiming(desk_lost)
  var approved = copy pending, denied = copy pending
  approved.approve(1, signed_by("al"))
  denied.deny(1, signed_by("al").because("No."))

  expect saving_ledger(pending, approved, :adjuster) == ""
  expect saving_ledger(pending, approved, each(Role.customer, Role.crew, Role.office))
    == "only an adjuster decides a claim"
  for later in [pending, denied, Ledger(250)] {
    expect saving_ledger(approved, later, :adjuster) == "a decided claim never changes"
  }
}

test "a claim is decided as it was filed, even if the records would be valued otherwise today" {
  ruined = Condition { marks: [Mark { kind: :water, area: :inside, severity: :ruined }] }
  records: List<Record> = [
    countersigned("ann", handover(:old_home, :truck, ruined)),
    signed_loss()[1],
  ]
  expect filing(records, claiming(desk_lost)) == valued_rule

  var before = journey_of(records), ledger = claiming(desk_lost)
  before.ledgers.put("m", Private("ann", ledger))
  ledger.approve(1, signed_by("al"))
  expect broken_by(before, "al", :adjuster, state => state.ledgers.put("m", Private("ann", ledger)))
    == ""
}

test "a decision names the adjuster who made it" {
  pending = claiming(desk_lost)
  var approved = copy pending, denied = copy pending
  approved.approve(1, signed_by("zed"))
  denied.deny(1, signed_by("zed").because("No."))
  expect saving_ledger(pending, each(approved, denied), :adjuster)
    == "a decision names the adjuster who made it"
}

test "a ruling and a withdrawal are dated when they're made" {
  misdated = Signature { by: "al", at: Moment.epoch() + each(-1ms, 1ms) }.because("So.")
  var ruled_on = refused("ann"), taken_back = pickup()
  ruled_on.rule_on(misdated, Map(), Map(), Set())
  taken_back.withdraw(misdated)
  expect saving_record(refused("ann"), ruled_on, "al", :adjuster)
    == "only an adjuster rules on a record, and only on a disputed one"
  expect saving_record(pickup(), taken_back, "al", :crew) == withdrawer_rule
}

test "a claim and its decision are dated when they're made" {
  misdated = Signature { by: "al", at: Moment.epoch() + each(-1ms, 1ms) }
  var filed = Ledger(250), approved = claiming(desk_lost), denied = claiming(desk_lost)
  _ = filed.file(Map.of_pairs([(1, desk_lost)]), Signature { ..misdated, by: "ann" })
  approved.approve(1, misdated)
  denied.deny(1, misdated.because("No."))
  for ledger in [filed, approved, denied] {
    expect filing(signed_loss(), ledger) == "only its customer files a move's claims"
  }

  for ledger in [approved, denied] {
    expect saving_ledger(claiming(desk_lost), ledger, :adjuster)
      == "a decision names the adjuster who made it"
  }
}

const crack = Mark { kind: :crack, area: :front, severity: :severe }

fn seen_by(id: Str) -> Observation { Observation(signed_by(id), "It's cracked.", [crack]) }

fn report_by(id: Str) -> Report { Report { item: 1, reported: seen_by(id) } }

// None stands for no report.
fn saving_report(was: Report?, now: Report?, user_id: Str, role: Role) -> Text {
  var before = booked()
  if was is some(earlier) { before.reports.put(("m", 1), Private("ann", earlier)) }
  broken_by(before, user_id, role, state => match now {
    some(later) => state.reports.put(("m", 1), Private("ann", later))
    none => state.reports.remove(("m", 1))
  })
}

test "only its customer reports a move's damage" {
  rule = "only its customer reports a move's damage"
  expect saving_report(none, report_by("ann"), "ann", :customer) == ""
  expect saving_report(none, report_by(each("ann", "bo")), "bo", each(Role.all)) == rule
  expect saving_report(none, report_by("bo"), "ann", :customer) == rule

  misdated = Observation { ..seen_by("ann"), at: Moment.epoch() + each(-1ms, 1ms) }
  expect saving_report(none, Report { item: 1, reported: misdated }, "ann", :customer) == rule
}

test "what the customer reported is never edited or removed" {
  made = report_by("ann")
  later = each<Report?>(
    none,
    Report { ..made, item: 2 },
    Report { ..made, reported: Observation { ..made.reported, reason: "Reworded." } },
    Report { ..made, reported: Observation { ..made.reported, marks: [] } },
  )

  expect saving_report(made, later, "ann", each(Role.all))
    == "what the customer reported is never edited or removed"
}

test "only an adjuster makes a finding, in their own name, and it stands" {
  rule = "only an adjuster makes a finding, in their own name, and it stands"
  open = report_by("ann")
  upheld = Report { ..open, finding: seen_by("al") }
  for role in Role.all {
    expect saving_report(open, upheld, "al", role) == if role is :adjuster { "" } else { rule }
  }

  expect saving_report(open, upheld, "zed", :adjuster) == rule
  expect saving_report(none, Report { ..open, finding: seen_by("ann") }, "ann", :customer) == rule
  misdated = Observation { ..seen_by("al"), at: Moment.epoch() + each(-1ms, 1ms) }
  expect saving_report(open, Report { ..open, finding: misdated }, "al", :adjuster) == rule

  rejected = Report { ..open, finding: Observation { ..seen_by("al"), marks: [] } }
  for later in [open, rejected] { expect saving_report(upheld, later, "al", :adjuster) == rule }
}

test "a claim is valued from what an adjuster found, and not from what the customer reported" {
  var state = journey_of([countersigned("ann"), countersigned("ann", handover(:truck, :new_home))])
  (id, item, finding) = (each("m", "other"), each(1, 2), each(none, some(seen_by("al"))))
  state.reports.put((id, 1), Private("ann", Report { item, reported: seen_by("ann"), finding }))
  is_found = id == "m" and item == 1 and finding is not none

  cracked = Valuation {
    cover: 900,
    percent_lost: 60,
    amount: 540,
    unpacked: Condition { marks: [crack] },
  }

  expect state.supports("m", claiming(cracked).claims[0]) == is_found
  expect state.supports("m", claiming(desk_unharmed).claims[0]) != is_found
  expect not state.supports("m", claiming(Valuation { ..cracked, unpacked: none }).claims[0])
}
