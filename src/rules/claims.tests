// `nothing_is_paid_twice` is tested in ledger.tests, since only that module can forge a ledger.
import /src/condition { Condition, Mark }
import /src/terms { Rate }

const valued_rule = "a claim is valued from the binding records, the findings and the plan"

const desk_lost = Valuation { cover: 900, percent_lost: 100, worth: 900 }

const desk_unharmed = Valuation { cover: 900, percent_lost: 0, worth: 0 }

// A ledger with one pending claim.
fn claiming(valued: Valuation, item: ItemNumber = 1, by: Str = "ann") -> Ledger {
  var ledger = Ledger(250)
  _ = ledger.file(Map.of_pairs([(item, valued)]), signed_by(by))
  ledger
}

fn signed_loss() -> List<Record> {
  [countersigned("ann"), countersigned("ann", lost_on(:truck, :new_home))]
}

fn saving_ledger(was: Ledger, now: Ledger, role: Role) -> Text {
  var before = journey_of([countersigned("ann")])
  before.ledgers.put("m", Private("ann", was))
  broken_by(before, "al", role, state => state.ledgers.put("m", Private("ann", now)))
}

fn filing(records: List<Record>, ledger: Ledger, user_id: Str = "ann") -> Text {
  broken_by(
    journey_of(records),
    user_id,
    :customer,
    state => state.ledgers.put("m", Private("ann", ledger)),
  )
}

test "a move's deductible is its plan's" {
  expect saving_ledger(Ledger(250), Ledger(0), :adjuster) == "a move's deductible is its plan's"
}

test "only an adjuster decides a claim, and the decision stands" {
  pending = claiming(desk_lost)
  var approved = copy pending, denied = copy pending
  approved.approve(1, signed_by("al"))
  denied.deny(1, signed_by("al").because("No."))

  expect saving_ledger(pending, approved, :adjuster) == ""
  expect saving_ledger(pending, approved, each(Role.customer, Role.crew, Role.office))
    == "only an adjuster decides a claim"
  for later in [pending, denied, Ledger(250)] {
    expect saving_ledger(approved, later, :adjuster) == "a decided claim never changes"
  }
}

test "a decision names the adjuster who made it" {
  pending = claiming(desk_lost)
  var approved = copy pending, denied = copy pending
  approved.approve(1, signed_by("zed"))
  denied.deny(1, signed_by("zed").because("No."))
  expect saving_ledger(pending, each(approved, denied), :adjuster)
    == "a decision names the adjuster who made it"
}

test "a claim's figures never change" {
  var approved_for_less = claiming(desk_unharmed)
  approved_for_less.approve(1, signed_by("al"))
  later = each(
    claiming(desk_unharmed),
    claiming(desk_lost, item: 2),
    claiming(desk_lost, by: "bo"),
    approved_for_less,
  )

  expect saving_ledger(claiming(desk_lost), later, :adjuster) == "a claim's figures never change"
}

test "only its customer files a move's claims" {
  rule = "only its customer files a move's claims"
  expect filing(signed_loss(), claiming(desk_lost), "bo") == rule
  expect filing(signed_loss(), claiming(desk_lost, by: "bo"), each("ann", "bo")) == rule
}

test "a claim and its decision are dated when they're made" {
  misdated = Signature { by: "al", at: Moment.epoch() + each(-1ms, 1ms) }
  var filed = Ledger(250), approved = claiming(desk_lost), denied = claiming(desk_lost)
  _ = filed.file(Map.of_pairs([(1, desk_lost)]), Signature { ..misdated, by: "ann" })
  approved.approve(1, misdated)
  denied.deny(1, misdated.because("No."))
  for ledger in [filed, approved, denied] {
    expect filing(signed_loss(), ledger) == "only its customer files a move's claims"
  }

  for ledger in [approved, denied] {
    expect saving_ledger(claiming(desk_lost), ledger, :adjuster)
      == "a decision names the adjuster who made it"
  }
}

test "a claim has the figures that the records and the plan give" {
  expect filing(signed_loss(), claiming(desk_lost)) == ""
  expect filing(signed_loss(), claiming(desk_lost, item: 2)) == valued_rule

  valued = each(
    desk_unharmed,
    Valuation { ..desk_lost, worth: 900.01 },
    Valuation { ..desk_lost, cover: 901 },
    Valuation { ..desk_lost, percent_lost: 99 },
  )

  expect filing(signed_loss(), claiming(valued)) == valued_rule
}

// No Ledger can be made to hold such a claim, so this asks the rule's condition directly.
test "a claim's amount is the sum of its lines" {
  (state, filed) = (journey_of(signed_loss()), claiming(desk_lost).claims[0])
  expect state.supports("m", filed)
  expect not state.supports("m", Claim { ..filed, amount: filed.amount + 0.01 })
}

test "a claim can't be valued from a record that's open, withdrawn or made on the way" {
  (signed, loss) = (countersigned("ann"), lost_on(:truck, :new_home))
  on_the_way = countersigned("ann", lost_on(:truck, :warehouse))
  turned_up = countersigned("ann", handover(:warehouse, :new_home))
  records = each<List<Record>>(
    [signed, loss],
    [pickup(), countersigned("ann", loss)],
    [refused("ann"), countersigned("ann", loss)],
    [signed, withdrawn("crew", loss)],
    [signed, on_the_way],
    [signed, on_the_way, turned_up],
    [
      withdrawn("crew"),
      countersigned("ann", lost_on(:old_home, :truck)),
      countersigned("ann", loss),
    ],
  )

  expect filing(records, claiming(desk_lost)) == valued_rule
}

test "a claim is valued from what an adjuster ruled, and not from what the record's author wrote" {
  lost_by_ruling: List<Record> = [countersigned("ann"), ruled("al", handover(:truck, :new_home))]
  expect filing(lost_by_ruling, claiming(desk_lost)) == ""
  expect filing(lost_by_ruling, claiming(desk_unharmed)) == valued_rule

  never_sent: List<Record> = [
    ruled("al", pickup()),
    countersigned("ann", lost_on(:truck, :new_home)),
  ]
  expect filing(never_sent, claiming(desk_unharmed)) == ""
  expect filing(never_sent, claiming(desk_lost)) == valued_rule
}

test "a claim is valued by the weight that an adjuster ruled" {
  var reweighed = refused("ann")
  reweighed.rule_on(signed_by("al").because("So."), Map(), Map.of_pairs([(1, 800)]))
  var state = journey_of([reweighed, countersigned("ann", lost_on(:truck, :new_home))])
  by_weight = Terms { ..plan.terms, pays: :weight(Rate { per_pound: 0.60 }) }
  state.moves.put("m", Private("ann", anns_move(Plan { ..plan, terms: by_weight })))

  amount = each<Amount>(48, 480)
  filed = claiming(Valuation { cover: amount, percent_lost: 100, worth: amount }).claims[0]
  expect state.supports("m", filed) == (amount == 480)
}

test "a claim is valued from what an adjuster found, and not from what the customer reported" {
  var state = journey_of([countersigned("ann"), countersigned("ann", handover(:truck, :new_home))])
  (id, item, finding) = (each("m", "other"), each(1, 2), each(none, some(seen_by("al"))))
  state.reports.put((id, 1), Private("ann", Report { item, reported: seen_by("ann"), finding }))
  is_found = id == "m" and item == 1 and finding is not none

  cracked = Valuation {
    cover: 900,
    percent_lost: 60,
    worth: 540,
    unpacked: Condition { marks: [crack] },
  }

  expect state.supports("m", claiming(cracked).claims[0]) == is_found
  expect state.supports("m", claiming(desk_unharmed).claims[0]) != is_found
  expect not state.supports("m", claiming(Valuation { ..cracked, unpacked: none }).claims[0])
}

test "a claim is decided as it was filed, even if the records would be valued otherwise today" {
  ruined = Condition { marks: [Mark { kind: :water, area: :inside, severity: :ruined }] }
  records: List<Record> = [
    countersigned("ann", handover(:old_home, :truck, ruined)),
    signed_loss()[1],
  ]
  expect filing(records, claiming(desk_lost)) == valued_rule

  var before = journey_of(records), ledger = claiming(desk_lost)
  before.ledgers.put("m", Private("ann", ledger))
  ledger.approve(1, signed_by("al"))
  expect broken_by(before, "al", :adjuster, state => state.ledgers.put("m", Private("ann", ledger)))
    == ""
}
