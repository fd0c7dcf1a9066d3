// These tests break each rule in `State.rules` on purpose. The routes never do, so nothing else
// would notice if a rule were weakened or removed.
import ./condition { Condition }
import ./item { Item }
import ./person { Signature }
import ./record { Entry }
import ./terms { Scale, Terms }
import ./valuation { Valuation }

const scale = Scale { minor: 10, moderate: 30, severe: 60 }

const plan = Plan {
  name: "Full",
  terms: Terms { pays: :declared_value, deductible: 250, damage_percent: scale },
}

const desk = Item { name: "Desk", weight_lb: 80, declared_value: 900 }

fn signed_by(id: Str) -> Signature { Signature { by: id, at: Moment.epoch() } }

fn anns_move() -> Move {
  Move { origin: "Here", destination: "There", items: Map.of_pairs([(1, desk)]), plan }
}

fn pickup() -> Record {
  entries: Map<item.ItemNumber, Entry> =
    Map.of_pairs([(1, Entry { item: desk, condition: Condition {} })])
  Record { from: :old_home, to: :truck, entries, recorded: signed_by("crew") }
}

fn countersigned(by: Str) -> Record {
  Record { ..pickup(), closing: :countersigned(signed_by(by)) }
}

// Ann's move "m" has one record.
fn state_with(record: Record) -> State {
  var state = State {}
  state.moves.put("m", Private("ann", anns_move()))
  state.records.put(("m", 1), Private("ann", record))
  state
}

// Returns the name of the rule that refuses this edit, or "" if none does.
fn broken_by(before: State, user_id: Str, role: Role, make_edit: fn(edit State)) -> Text {
  var after = copy before, tx = saved_state.fake_tx(user_id, Moment.epoch(), role.number)
  make_edit(edit after)
  saved_state.run_rules(before, after, edit tx)
  tx.broken_rule?.text() else ""
}

fn saving_record(was: Record, now: Record, user_id: Str, role: Role) -> Text {
  broken_by(
    state_with(was),
    user_id,
    role,
    state => state.records.put(("m", 1), Private("ann", now)),
  )
}

test "only the office changes people and plans" {
  rule = "only the office changes people and plans"
  mal = Person { name: "Mal", role: :adjuster, token_hash: none }
  expect broken_by(State {}, "ann", :customer, state => state.people.put("mal", mal)) == rule
  expect broken_by(State {}, "al", :adjuster, state => state.plans.put("p", plan)) == rule
  expect broken_by(State {}, "office", :office, state => state.plans.put("p", plan)) == ""
}

test "a move is never removed, or given to another customer" {
  (before, rule) = (state_with(pickup()), "a move is never removed, or given to another customer")
  expect broken_by(before, "office", :office, state => state.moves.remove("m")) == rule
  expect broken_by(
    before,
    "bo",
    :customer,
    state => state.moves.put("m", Private("bo", anns_move())),
  ) == rule
}

test "a closed record never changes" {
  (signed, rule) = (countersigned("ann"), "a closed record never changes")
  expect saving_record(signed, pickup(), "ann", :customer) == rule
  expect broken_by(state_with(signed), "office", :office, state => state.records.remove(("m", 1)))
    == rule
}

test "what the crew recorded is never edited or removed" {
  rule = "what the crew recorded is never edited or removed"
  expect saving_record(pickup(), Record { ..pickup(), entries: Map() }, "crew", :crew) == rule
  expect saving_record(pickup(), Record { ..pickup(), to: :warehouse }, "crew", :crew) == rule
  expect broken_by(state_with(pickup()), "crew", :crew, state => state.records.remove(("m", 1)))
    == rule
}

test "only its customer countersigns a record" {
  rule = "only its customer countersigns a record"
  expect saving_record(pickup(), countersigned("ann"), "ann", :customer) == ""
  expect saving_record(pickup(), countersigned("ann"), "crew", :crew) == rule
  expect saving_record(pickup(), countersigned("bo"), "bo", :customer) == rule
}

fn saving_move(before: State, move: Move) -> Text {
  broken_by(before, "ann", :customer, state => state.moves.put("m", Private("ann", move)))
}

test "the plan and the declared values never change after pickup" {
  (picked_up, no_plan) = (state_with(pickup()), Move { ..anns_move(), plan: none })
  raised = Move { ..anns_move(), items: Map.of_pairs([(1, Item { ..desk, declared_value: 901 })]) }
  expect saving_move(picked_up, no_plan) == "the plan never changes after pickup"
  expect saving_move(picked_up, raised) == "a declared value never changes after pickup"

  var booked = copy picked_up
  booked.records.remove(("m", 1))
  expect saving_move(booked, no_plan) == "" and saving_move(booked, raised) == ""
}

fn saving_ledger(was: Ledger, now: Ledger, role: Role) -> Text {
  var before = state_with(countersigned("ann"))
  before.ledgers.put("m", Private("ann", was))
  broken_by(before, role.name, role, state => state.ledgers.put("m", Private("ann", now)))
}

test "a move's deductible is its plan's" {
  expect saving_ledger(Ledger(250), Ledger(0), :adjuster) == "a move's deductible is its plan's"
}

test "only an adjuster decides a claim, and the decision stands" {
  var pending = Ledger(250)
  _ = pending.file(
    Map.of_pairs([(1, Valuation { cover: 900, percent_lost: 100, amount: 900 })]),
    signed_by("ann"),
  )
  var approved = copy pending, denied = copy pending
  approved.approve(1, signed_by("al"))
  denied.deny(1, signed_by("al").because("No."))

  expect saving_ledger(pending, approved, :adjuster) == ""
  expect saving_ledger(pending, approved, each(Role.customer, Role.crew, Role.office))
    == "only an adjuster decides a claim"
  for later in [pending, denied, Ledger(250)] {
    expect saving_ledger(approved, later, :adjuster) == "a decided claim never changes"
  }
}
