// These tests, and those in rules/, break each rule in `State.rules` on purpose. The routes never
// do, so nothing else would notice if a rule were weakened or removed.
//
// This file has the helpers that those share. Each of them has its own helpers first, and then its
// tests in the order of the conditions beside it.
import ./condition { Condition, Mark }
import ./item { Item }
import ./journey { Place }
import ./person { Reason }
import ./record { Entry, SentCondition }
import ./terms { Scale }

const scale = Scale { minor: 10, moderate: 30, severe: 60 }

const plan = Plan {
  name: "Full",
  terms: Terms { pays: :declared_value, deductible: 250, damage_percent: scale },
}

const desk = Item { name: "Desk", weight_lb: 80, declared_value: 900 }

const rug = Item { name: "Rug", weight_lb: 9 }

const crack = Mark { kind: :crack, area: :front, severity: :severe }

fn signed_by(id: Str) -> Signature { Signature { by: id, at: Moment.epoch() } }

fn anns_move(chosen: Plan? = plan, items: List<Item> = [desk]) -> Move {
  var move = Move("Here", "There")
  move.plan = chosen
  for item in items { _ = move.add_item(item) }
  move
}

fn handover(from: Place, to: Place, condition: Condition = Condition {}) -> Record {
  Record(from, to, Map.of_pairs([(1, Entry { item: desk, condition })]), signed_by("crew"), :crew)
}

fn pickup() -> Record { handover(:old_home, :truck) }

fn lost_on(from: Place, to: Place) -> Record { handover(from, to, Condition { missing: true }) }

fn countersigned(by: Str, take record: Record = pickup()) -> Record {
  record.countersign(signed_by(by))
  record
}

fn refused(by: Str, reason: Reason = "No.", take record: Record = pickup()) -> Record {
  record.refuse(signed_by(by).because(reason))
  record
}

// The ruling is dated as early as it can be, and says that the desk was missing.
fn ruled(by: Str, take record: Record) -> Record {
  ruling = Signature { by, at: record.disputed_from() else panic("it's open") }.because("So.")
  record.rule_on(
    ruling,
    Map.of_pairs([(1, SentCondition { condition: Condition { missing: true } })]),
    Map(),
  )
  record
}

fn withdrawn(by: Str, take record: Record = pickup()) -> Record {
  record.withdraw(signed_by(by).because("Our mistake."))
  record
}

fn seen_by(id: Str) -> Observation { Observation(signed_by(id), "It's cracked.", [crack]) }

fn report_by(id: Str) -> Report { Report { item: 1, reported: seen_by(id) } }

fn booked() -> State {
  var state = State {}
  state.plans.put("p", plan)
  state.moves.put("m", Private("ann", anns_move()))
  state
}

// Ann's move "m" has these records, in this order.
fn journey_of(records: List<Record>) -> State {
  var state = booked()
  for i, record in records { state.records.put(("m", i + 1), Private("ann", record)) }
  state
}

// Returns the name of the rule that refuses this edit, or "" if none does.
fn broken_by(before: State, user_id: Str, role: Role, make_edit: fn(edit State)) -> Text {
  var after = copy before, tx = saved_state.fake_tx(user_id, Moment.epoch(), role.number)
  make_edit(edit after)
  saved_state.run_rules(before, after, edit tx)
  tx.broken_rule?.text() else ""
}

test "only the office changes people and plans" {
  rule = "only the office changes people and plans"
  mal = Person { name: "Mal", role: :adjuster, token_hash: none }
  expect broken_by(State {}, "ann", :customer, state => state.people.put("mal", mal)) == rule
  expect broken_by(State {}, "al", :adjuster, state => state.plans.put("p", plan)) == rule
  expect broken_by(State {}, "office", :office, state => state.plans.put("p", plan)) == ""
}
