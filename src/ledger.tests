fn signed() -> Signature { Signature { by: "al", at: Moment.epoch() } }

fn lost(item: ItemNumber, amount: Amount) -> (ItemNumber, Valuation) {
  (item, Valuation { cover: amount, percent_lost: 100, amount })
}

test "the deductible comes off once, across claims and in the order of approval" {
  var ledger = Ledger(250)
  for line in [lost(1, 900), lost(2, 100), lost(3, 40)] {
    _ = ledger.file(Map.of_pairs([line]), signed())
  }

  for number in [2, 1, 3] { ledger.approve(number, signed()) }
  expect ledger.claims.map(one => "{one.borne()} {one.paid()}")
    == ["150.00 750.00", "100.00 0.00", "0.00 40.00"]
}

test "an item that was approved, even for nothing, is claimed again only for more" {
  first = each<Amount>(0, 100)
  var ledger = Ledger(0)
  ledger.approve(ledger.file(Map.of_pairs([lost(1, first)]), signed()), signed())
  ledger.deny(ledger.file(Map.of_pairs([lost(1, 101)]), signed()), signed().because("No."))
  for amount in [first, 0] {
    expect ledger.file(Map.of_pairs([lost(1, amount)]), signed()) fails error.Error {
      status: 409,
      ..,
    }
  }

  expect ledger.file(Map.of_pairs([lost(1, first + 0.01)]), signed()) == 3
  expect ledger.claims[2].amount == 0.01 and ledger.claims[2].lines[1].already_allowed == first
}

// With so few items and claims, random steps often name the same one.
type Few = Int where 1 <= it <= 4
type Cents = Int where 0 <= it <= 500
type Step = file(List<(Few, Cents)>) | approve(Few) | deny(Few)

type Standing = pending | approved | denied
data ModelClaim { cents: Map<Int, Int>, standing: Standing = :pending }

fn is_refused(step: fn() fails error.Error) -> Bool {
  step() catch _ { return true }
  false
}

test "a ledger agrees with a plain list of claims" (deductible: Cents, steps: List<Step>) {
  var ledger = Ledger(Money.units(deductible)), model = List<ModelClaim>()
  for step in steps {
    match step {
      :file(lines) => {
        wholes = Map.of(lines, ((item, cents)) => (Int(item), Int(cents)))
        var rests = Map<Int, Int>(), is_taken = false
        for item, cents in wholes {
          earlier = model.filter(one => one.standing is not :denied and one.cents.has(item))
          rest = cents - earlier.sum(one => one.cents[item])
          if earlier.any(one => one.standing is :pending or rest <= 0) { is_taken = true }
          rests[item] = rest
        }

        valued = Map.of_pairs(lines.map(((item, cents)) => lost(item, Money.units(cents))))
        expect is_refused(() => { _ = ledger.file(valued, signed()) }) == is_taken
        if not is_taken { model.push(ModelClaim { cents: rests }) }
      }
      :approve(number) => {
        is_pending = model.get(number - 1)?.standing == :pending
        expect is_refused(() => ledger.approve(number, signed())) != is_pending
        if is_pending { model[number - 1].standing = :approved }
      }
      :deny(number) => {
        is_pending = model.get(number - 1)?.standing == :pending
        expect is_refused(() => ledger.deny(number, signed().because("No."))) != is_pending
        if is_pending { model[number - 1].standing = :denied }
      }
    }

    approved = model.filter(one => one.standing is :approved).sum(one => one.cents.values().sum())
    expect ledger.claims.sum(one => one.paid()).units == max(approved - deductible, 0)
    expect ledger.deductible_left().units == max(deductible - approved, 0)
  }
}
