import server/private_rows { Private }
import server/saved_state
import ./move { Move }
import ./person { Role }
import ./state { State }

fn signed() -> Signature { Signature { by: "al", at: Moment.epoch() } }

fn lost(item: ItemNumber, amount: Amount) -> (ItemNumber, Valuation) {
  (item, Valuation { cover: amount, percent_lost: 100, worth: amount })
}

test "the deductible comes off once, across claims and in the order of approval" {
  var ledger = Ledger(250)
  for line in [lost(1, 900), lost(2, 100), lost(3, 40)] {
    _ = ledger.file(Map.of_pairs([line]), signed())
  }

  for number in [2, 1, 3] { ledger.approve(number, signed()) }
  expect ledger.claims.map(one => "{one.borne()} {one.paid()}")
    == ["150.00 750.00", "100.00 0.00", "0.00 40.00"]
}

test "an item that was approved, even for nothing, is claimed again only for more" {
  first = each<Amount>(0, 100)
  var ledger = Ledger(0)
  ledger.approve(ledger.file(Map.of_pairs([lost(1, first)]), signed()), signed())
  ledger.deny(ledger.file(Map.of_pairs([lost(1, 101)]), signed()), signed().because("No."))
  for amount in [first, 0] {
    expect ledger.file(Map.of_pairs([lost(1, amount)]), signed()) fails error.Error {
      status: 409,
      ..,
    }
  }

  expect ledger.file(Map.of_pairs([lost(1, first + 0.01)]), signed()) == 3
  expect ledger.claims[2].amount == 0.01 and ledger.claims[2].lines[1].already_allowed == first
}

// With so few items and claims, random steps often name the same one.
type Few = Int where 1 <= it <= 4
type Cents = Int where 0 <= it <= 500
type Step = file(List<(Few, Cents)>) | approve(Few) | deny(Few)

type Standing = pending | approved | denied
data ModelClaim { cents: Map<Int, Int>, standing: Standing = :pending }

fn is_refused(step: fn() fails error.Error) -> Bool {
  step() catch _ { return true }
  false
}

test "a ledger agrees with a plain list of claims" (deductible: Cents, steps: List<Step>) {
  var ledger = Ledger(Money.units(deductible)), model = List<ModelClaim>()
  for step in steps {
    match step {
      :file(lines) => {
        wholes = Map.of(lines, ((item, cents)) => (Int(item), Int(cents)))
        var rests = Map<Int, Int>(), is_taken = false
        for item, cents in wholes {
          earlier = model.filter(one => one.standing is not :denied and one.cents.has(item))
          rest = cents - earlier.sum(one => one.cents[item])
          if earlier.any(one => one.standing is :pending or rest <= 0) { is_taken = true }
          rests[item] = rest
        }

        valued = Map.of_pairs(lines.map(((item, cents)) => lost(item, Money.units(cents))))
        expect is_refused(() => { _ = ledger.file(valued, signed()) }) == is_taken
        if not is_taken { model.push(ModelClaim { cents: rests }) }
      }
      :approve(number) => {
        is_pending = model.get(number - 1)?.standing == :pending
        expect is_refused(() => ledger.approve(number, signed())) != is_pending
        if is_pending { model[number - 1].standing = :approved }
      }
      :deny(number) => {
        is_pending = model.get(number - 1)?.standing == :pending
        expect is_refused(() => ledger.deny(number, signed().because("No."))) != is_pending
        if is_pending { model[number - 1].standing = :denied }
      }
    }

    approved = model.filter(one => one.standing is :approved).sum(one => one.cents.values().sum())
    expect ledger.claims.sum(one => one.paid()).units == max(approved - deductible, 0)
    expect ledger.deductible_left().units == max(deductible - approved, 0)
  }
}

// The rule's tests are here and not in rules/claims.tests, since only this module can forge a
// ledger.
const paid_once_rule =
  "a new claim has no item that's pending, and takes off what was already allowed"

// Each line is an item, its amount and what it says was already allowed.
fn forged(lines: [(ItemNumber, Amount, Amount)], standing: Standing = :pending) -> Claim {
  amount = lines.sum(line => line.1)
  Claim {
    lines: Map.of(
      lines,
      ((item, rest, already_allowed)) => (
        item,
        ClaimLine { cover: 900, percent_lost: 100, amount: rest, already_allowed },
      ),
    ),
    amount,
    filed: signed(),
    decision: match standing {
      :pending => none
      :approved => some(:approved(signed(), Split { deducted: 0, payout: amount }))
      :denied => some(:denied(signed().because("No.")))
    },
  }
}

// The rules that need a plan and records come after this one, so the move has neither.
fn is_paid_twice(earlier: List<Claim>, added: List<Claim>) -> Bool {
  var before = State {}, tx = saved_state.fake_tx("al", Moment.epoch(), Role.customer.number)
  before.moves.put("m", Private("al", Move("Here", "There")))
  if not earlier.is_empty() {
    before.ledgers.put("m", Private("al", Ledger { deductible: 0, claims: earlier }))
  }

  var after = copy before
  after.ledgers.put("m", Private("al", Ledger { deductible: 0, claims: earlier + added }))
  saved_state.run_rules(before, after, edit tx)
  tx.broken_rule?.text() == paid_once_rule
}

test "a new claim isn't saved if one of its items is in another pending claim" {
  (first, second) = (forged([(1, each<Amount>(0, 100), 0)]), forged([(2, 50, 0), (1, 100, 0)]))
  expect is_paid_twice([first], [second])
  expect is_paid_twice([], [first, second])
  expect not is_paid_twice([forged([(3, 100, 0)]), forged([(1, 100, 0)], :denied)], [second])
}

test "a new claim is saved only if it takes off what its items' approved lines add up to" {
  earlier: List<Claim> = [
    forged([(1, 100, 0), (2, 7, 0)], :approved),
    forged([(1, 40, 100)], :denied),
    forged([(1, 200, 100)], :approved),
  ]

  allowed = each<Amount>(0, 100, 200, 299.99, 300, 300.01, 307, 340)
  expect is_paid_twice(earlier, [forged([(2, 1, 7), (1, 1, allowed)])]) == (allowed != 300)
  expect is_paid_twice([], [forged([(1, 1, allowed)])]) == (allowed != 0)
}

test "the older claims aren't checked again" {
  overlapping: List<Claim> = [forged([(1, 100, 0)]), forged([(1, 100, 5)])]
  expect not is_paid_twice(overlapping, [forged([(2, 100, 0)])])
}
