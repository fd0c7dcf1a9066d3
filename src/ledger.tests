fn signed() -> Signature { Signature { by: "al", at: Moment.epoch() } }

fn lost(item: ItemNumber, amount: Amount) -> (ItemNumber, Valuation) {
  (item, Valuation { cover: amount, percent_lost: 100, amount })
}

test "the deductible comes off once, across claims and in the order of approval" {
  var ledger = Ledger(250)
  for line in [lost(1, 900), lost(2, 100), lost(3, 40)] {
    _ = ledger.file(Map.of_pairs([line]), signed())
  }

  for number in [2, 1, 3] { ledger.approve(number, signed()) }
  expect ledger.claims.map(one => "{one.borne()} {one.paid()}")
    == ["150.00 750.00", "100.00 0.00", "0.00 40.00"]
}

// With so few items and claims, random steps often name the same one.
type Few = Int where 1 <= it <= 4
type Cents = Int where 0 <= it <= 500
type Step = file(List<(Few, Cents)>) | approve(Few) | deny(Few)

type Standing = pending | approved | denied
data ModelClaim { cents: Map<Int, Int>, standing: Standing = :pending }

fn is_refused(step: fn() fails error.Error) -> Bool {
  step() catch _ { return true }
  false
}

test "a ledger agrees with a plain list of claims" (deductible: Cents, steps: List<Step>) {
  var ledger = Ledger(Money.units(deductible)), model = List<ModelClaim>()
  for step in steps {
    match step {
      :file(lines) => {
        is_taken = lines.any(
          ((item, _)) => model.any(one => one.standing is not :denied and one.cents.has(item))
        )
        valued = Map.of_pairs(lines.map(((item, cents)) => lost(item, Money.units(cents))))
        expect is_refused(() => { _ = ledger.file(valued, signed()) }) == is_taken
        if not is_taken {
          model.push(ModelClaim {
            cents: Map.of(lines, ((item, cents)) => (Int(item), Int(cents))),
          })
        }
      }
      :approve(number) => {
        is_pending = model.get(number - 1)?.standing == :pending
        expect is_refused(() => ledger.approve(number, signed())) != is_pending
        if is_pending { model[number - 1].standing = :approved }
      }
      :deny(number) => {
        is_pending = model.get(number - 1)?.standing == :pending
        expect is_refused(() => ledger.deny(number, signed().because("No."))) != is_pending
        if is_pending { model[number - 1].standing = :denied }
      }
    }

    approved = model.filter(one => one.standing is :approved).sum(one => one.cents.values().sum())
    expect ledger.claims.sum(one => one.paid()).units == max(approved - deductible, 0)
    expect ledger.deductible_left().units == max(deductible - approved, 0)
  }
}
