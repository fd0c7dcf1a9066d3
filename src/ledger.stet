// A move's claims. They're kept together because they share one deductible, and one set of items.
import error
import server/store
import ./item { ItemNumber }
import ./person { Signature, Statement }
import ./terms { Amount, Money }
import ./valuation { Valuation }

// A move's claims are numbered from 1, in the order that they were filed.
pub type ClaimNumber = Int where it >= 1

// The most that a move's 2,000 items can be covered for.
pub type Total = Money where 0 <= it <= 20_000_000_000

// The part of a claim's amount that the customer bears, and the part that the company pays.
pub data Split { deducted: Total, payout: Total }

pub type Decision = approved(Signature, Split) | denied(Statement)

pub data Claim {
  lines: Map<ItemNumber, Valuation>,
  amount: Total,
  filed: Signature,
  decision: Decision? = none,
}

pub fn Claim.paid(self) -> Total {
  if @decision is some(:approved(_, split)) { split.payout } else { 0 }
}

pub fn Claim.borne(self) -> Total {
  if @decision is some(:approved(_, split)) { split.deducted } else { 0 }
}

spec fn Claim.approved_cents(self) -> Int {
  if @decision is some(:approved(_, _)) { @amount.units } else { 0 }
}

// `holders` says which claim each item is in. A denied claim lets go of its items, so that the
// customer can claim some of them again.
pub type Ledger {
  pub readonly deductible: Amount,
  pub readonly claims: List<Claim> = [],
  holders: Map<ItemNumber, ClaimNumber> = Map(),
}
  // However the losses are divided into claims, and in whatever order those are approved, the
  // company pays what it approved less one deductible, and the customer bears the rest.
  claim @claims.sum(one => one.paid().units)
    == max(@claims.sum(one => one.approved_cents()) - @deductible.units, 0)
  claim @claims.sum(one => one.borne().units)
    == min(@claims.sum(one => one.approved_cents()), @deductible.units)

  // allow(slow-guard): it visits each line of each claim once.
  claim every i in 0..@claims.size {
    @claims[i].decision is some(:denied(_)) or every item, _ in @claims[i].lines {
      @holders.get(item) is some(holder) and holder == i + 1
    }
  }

pub Ledger is store.Row
pub Ledger is Equal

pub proof fn no_item_is_paid_twice(ledger: Ledger, first: Size, second: Size, item: ItemNumber) {
  require first < second < ledger.claims.size
  require ledger.claims[first].lines.has(item) and ledger.claims[second].lines.has(item)

  claim ledger.claims[first].paid() == 0 or ledger.claims[second].paid() == 0
}

pub fn Ledger.new(deductible: Amount) -> Ledger { Ledger { deductible } }

pub fn Ledger.deductible_left(self) -> Amount { @deductible - @claims.sum(one => one.borne()) }

// How this amount would be split if its claim were approved now.
pub fn Ledger.split(self, amount: Total) -> Split {
  deducted = min(amount, @deductible_left())
  Split { deducted, payout: amount - deducted }
}

pub fn Ledger.file(
  edit self,
  take lines: Map<ItemNumber, Valuation>,
  filed: Signature,
) -> ClaimNumber {
  claim @deductible == old @deductible
  claim if succeeds {
    result == @claims.size == old @claims.size + 1
      and identical(@claims[result - 1].lines, old lines)
      and @claims[result - 1].amount == (old lines).values().sum(line => line.amount)
      and @claims[result - 1].filed == filed
      and @claims[result - 1].decision is none
  }

  claim every i in 0..old @claims.size { identical(@claims[i], (old @claims)[i]) }

  items = lines.keys()
  if items.first_where(item => @holders.has(item)) is some(item) {
    fail error.conflict("Item {item} has already been claimed.", code: "already_claimed")
  }

  number = @claims.size + 1
  amount = lines.values().sum(line => line.amount)
  hold(edit @holders, items, number)
  @claims.push(Claim { lines, amount, filed })
  number
}

fn hold(edit holders: Map<ItemNumber, ClaimNumber>, items: [ItemNumber], number: ClaimNumber) {
  claim every item in items { holders.get(item) == number }
  claim every other: ItemNumber {
    items.has(other) or holders.get(other) == (old holders).get(other)
  }

  for item in items { holders[item] = number }
}

// The deductible comes off here and not at filing, so a claim that's denied uses none of it.
pub fn Ledger.approve(edit self, number: ClaimNumber, signature: Signature) {
  claim succeeds == (old self).is_pending(number)
  claim @only_decides(old self, number)
  claim if succeeds {
    @claims[number - 1].decision is some(:approved(approval, shares))
      and approval == signature
      and shares.deducted + shares.payout == @claims[number - 1].amount
  }

  @check_pending(number)
  split = @split(@claims[number - 1].amount)
  @claims[number - 1].decision = :approved(signature, split)
}

pub fn Ledger.deny(edit self, number: ClaimNumber, denial: Statement) {
  claim succeeds == (old self).is_pending(number)
  claim @only_decides(old self, number)
  claim if succeeds { @claims[number - 1].decision == :denied(denial) }

  @check_pending(number)
  @claims[number - 1].decision = :denied(denial)
  @holders.retain((_, holder) => holder != number)
}

spec fn Ledger.is_pending(self, number: ClaimNumber) -> Bool {
  number <= @claims.size and @claims[number - 1].decision is none
}

// Nothing but this claim's decision is different.
spec fn Ledger.only_decides(self, was: Ledger, number: ClaimNumber) -> Bool {
  @deductible == was.deductible and @claims.size == was.claims.size and every i in 0..@claims.size {
    identical(@claims[i].lines, was.claims[i].lines)
      and @claims[i].amount == was.claims[i].amount
      and @claims[i].filed == was.claims[i].filed
      and (i == number - 1 or @claims[i].decision == was.claims[i].decision)
  }
}

pub fn Ledger.find(self, number: ClaimNumber) -> read Claim {
  @claims.get(number - 1) else fail error.not_found()
}

fn Ledger.check_pending(self, number: ClaimNumber) {
  if @find(number).decision is not none {
    fail error.conflict("The claim has been decided.", code: "already_decided")
  }
}
