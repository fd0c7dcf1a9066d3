// A move's claims. They're kept together because they share one deductible, and one set of items.
import error
import server/store
import ./condition { Condition }
import ./item { ItemNumber }
import ./person { Signature, Statement }
import ./terms { Amount, Money, Percent }
import ./valuation { Valuation }

// A move's claims are numbered from 1, in the order that they were filed.
pub type ClaimNumber = Int where it >= 1

// The most that a move's 2,000 items can be covered for.
pub type Total = Money where 0 <= it <= 20_000_000_000

// The part of a claim's amount that the customer bears, and the part that the company pays.
pub data Split { deducted: Total, payout: Total }

pub type Decision = approved(Signature, Split) | denied(Statement)

// One item in a claim. `amount` is what's left of its valuation after `already_allowed`, which is
// what the item's approved lines added up to when the claim was filed.
//
// The rest is the valuation's. `unpacked` is kept so that a later finding doesn't show in the
// claim.
pub data ClaimLine {
  cover: Amount,
  percent_lost: Percent,
  amount: Amount,
  already_allowed: Amount = 0,
  unpacked: Condition? = none,
}

pub fn ClaimLine.is_rest_of(self, whole: Valuation) -> Bool {
  @already_allowed + @amount == whole.worth
    and @cover == whole.cover
    and @percent_lost == whole.percent_lost
    and @unpacked == whole.unpacked
}

pub data Claim {
  lines: Map<ItemNumber, ClaimLine>,
  amount: Total,
  filed: Signature,
  decision: Decision? = none,
}

pub fn Claim.paid(self) -> Total {
  if @decision is some(:approved(_, split)) { split.payout } else { 0 }
}

pub fn Claim.borne(self) -> Total {
  if @decision is some(:approved(_, split)) { split.deducted } else { 0 }
}

spec fn Claim.approved_cents(self) -> Int {
  if @decision is some(:approved(_, _)) { @amount.units } else { 0 }
}

fn Claim.allowed_for(self, item: ItemNumber) -> Amount {
  if @decision is some(:approved(_, _)) and @lines.get(item) is some(line) {
    line.amount
  } else {
    0
  }
}

pub type Ledger { pub readonly deductible: Amount, pub readonly claims: List<Claim> = [] }
  // However the losses are divided into claims, and in whatever order those are approved, the
  // company pays what it approved less one deductible, and the customer bears the rest.
  claim @claims.sum(one => one.paid().units)
    == max(@claims.sum(one => one.approved_cents()) - @deductible.units, 0)
  claim @claims.sum(one => one.borne().units)
    == min(@claims.sum(one => one.approved_cents()), @deductible.units)

  // As a claim about every value, this would be tested at each save, in quadratic time.
  // `State.rules` tests just the new claim.
  claim every method {
    if (old self).credits_earlier_claims() { @credits_earlier_claims() }
  }

pub Ledger is store.Row { removed = ["holders"] }
pub Ledger is Equal

// An item's claims are decided one at a time, and each takes off what the earlier ones allowed.
pub spec fn Ledger.credits_earlier_claims(self) -> Bool {
  every i in 0..@claims.size {
    @claims[i].decision is some(:denied(_)) or @credits_claims_before(i)
  }
}

pub spec fn Ledger.credits_claims_before(self, at: Int) -> Bool {
  0 <= at < @claims.size and every item, line in @claims[at].lines {
    line.already_allowed.units == @claims[..at].sum(one => one.allowed_for(item).units)
      and every j in 0..at {
        @claims[j].decision is not none or not @claims[j].lines.has(item)
      }
  }
}

// Up to and including any approved claim, an item has earned just what that claim valued it at.
pub proof fn no_damage_is_paid_twice(ledger: Ledger, at: Size, item: ItemNumber, whole: Valuation) {
  require ledger.credits_earlier_claims()
  require at < ledger.claims.size and ledger.claims[at].decision is some(:approved(_, _))
  require ledger.claims[at].lines.get(item) is some(line) and line.is_rest_of(whole)

  claim ledger.claims[..at + 1].sum(one => one.allowed_for(item).units) == whole.worth.units
}

pub fn Ledger.new(deductible: Amount) -> Ledger {
  claim result.deductible == deductible and result.claims.is_empty()
  claim result.credits_earlier_claims()

  Ledger { deductible }
}

pub fn Ledger.deductible_left(self) -> Amount { @deductible - @claims.sum(one => one.borne()) }

// How this amount would be split if its claim were approved now.
pub fn Ledger.split(self, amount: Total) -> Split {
  deducted = min(amount, @deductible_left())
  Split { deducted, payout: amount - deducted }
}

pub fn Ledger.file(edit self, valued: Map<ItemNumber, Valuation>, filed: Signature) -> ClaimNumber {
  claim succeeds == every item, whole in valued { (old self).can_claim(item, whole) }
  claim @deductible == old @deductible
  claim if succeeds {
    result == @claims.size == old @claims.size + 1
      and are_rests_of(@claims[result - 1].lines, valued)
      and @claims[result - 1].amount == @claims[result - 1].lines.values().sum(line => line.amount)
      and @claims[result - 1].filed == filed
      and @claims[result - 1].decision is none
  }

  claim if succeeds { @credits_claims_before(result - 1) }
  claim every i in 0..old @claims.size { identical(@claims[i], (old @claims)[i]) }

  lines = @rests_of(valued)
  amount = lines.values().sum(line => line.amount)
  @claims.push(Claim { lines, amount, filed })
  @claims.size
}

spec fn Ledger.allowed_cents(self, item: ItemNumber) -> Int {
  @claims.sum(one => one.allowed_for(item).units)
}

// The item is in no pending claim, and if it's in an approved one, it now has more to earn.
spec fn Ledger.can_claim(self, item: ItemNumber, whole: Valuation) -> Bool {
  every one in @claims {
    if one.lines.has(item) and one.decision is not some(:denied(_)) {
      one.decision is not none and whole.worth.units > @allowed_cents(item)
    }
  }
}

spec fn are_rests_of(
  lines: Map<ItemNumber, ClaimLine>,
  valued: Map<ItemNumber, Valuation>,
) -> Bool {
  every item: ItemNumber {
    if lines.get(item) is some(line) {
      valued.get(item) is some(whole) and line.is_rest_of(whole)
    } else {
      not valued.has(item)
    }
  }
}

fn Ledger.rests_of(self, valued: Map<ItemNumber, Valuation>) -> Map<ItemNumber, ClaimLine> {
  claim succeeds == every item, whole in valued { @can_claim(item, whole) }
  claim if succeeds {
    are_rests_of(result, valued)
      and every item, line in result { line.already_allowed.units == @allowed_cents(item) }
  }

  var lines = Map<ItemNumber, ClaimLine>()
  for item, whole in valued {
    invariant every other: ItemNumber {
      lines.has(other) == (valued.has(other) and not _rest.has(other))
    }

    invariant every other, line in lines {
      line.is_rest_of(valued[other])
        and line.already_allowed.units == @allowed_cents(other)
        and @can_claim(other, valued[other])
    }

    lines[item] = @rest_of(item, whole)
  }

  lines
}

fn Ledger.rest_of(self, item: ItemNumber, whole: Valuation) -> ClaimLine {
  claim succeeds == @can_claim(item, whole)
  claim if succeeds {
    result.is_rest_of(whole) and result.already_allowed.units == @allowed_cents(item)
  }

  allowed = @claims.sum(one => one.allowed_for(item))
  is_claimed = @claims.any(
    one => one.lines.has(item) and match one.decision {
      none => true
      some(:approved(_, _)) => whole.worth <= allowed
      some(:denied(_)) => false
    }
  )

  if is_claimed {
    fail error.conflict("Item {item} has already been claimed.", code: "already_claimed")
  }

  ClaimLine {
    cover: whole.cover,
    percent_lost: whole.percent_lost,
    amount: whole.worth - allowed,
    already_allowed: allowed,
    unpacked: whole.unpacked,
  }
}

// The deductible comes off here and not at filing, so a claim that's denied uses none of it.
pub fn Ledger.approve(edit self, number: ClaimNumber, signature: Signature) {
  claim succeeds == (old self).is_pending(number)
  claim @only_decides(old self, number)
  claim if succeeds {
    @claims[number - 1].decision is some(:approved(approval, shares))
      and approval == signature
      and shares.deducted + shares.payout == @claims[number - 1].amount
  }

  @check_pending(number)
  split = @split(@claims[number - 1].amount)
  @claims[number - 1].decision = :approved(signature, split)
}

pub fn Ledger.deny(edit self, number: ClaimNumber, denial: Statement) {
  claim succeeds == (old self).is_pending(number)
  claim @only_decides(old self, number)
  claim if succeeds { @claims[number - 1].decision == :denied(denial) }

  @check_pending(number)
  @claims[number - 1].decision = :denied(denial)
}

spec fn Ledger.is_pending(self, number: ClaimNumber) -> Bool {
  number <= @claims.size and @claims[number - 1].decision is none
}

// Nothing but this claim's decision is different.
spec fn Ledger.only_decides(self, was: Ledger, number: ClaimNumber) -> Bool {
  @deductible == was.deductible and @claims.size == was.claims.size and every i in 0..@claims.size {
    identical(@claims[i].lines, was.claims[i].lines)
      and @claims[i].amount == was.claims[i].amount
      and @claims[i].filed == was.claims[i].filed
      and (i == number - 1 or @claims[i].decision == was.claims[i].decision)
  }
}

pub fn Ledger.find(self, number: ClaimNumber) -> read Claim {
  @claims.get(number - 1) else fail error.not_found()
}

fn Ledger.check_pending(self, number: ClaimNumber) {
  if @find(number).decision is not none {
    fail error.conflict("The claim has been decided.", code: "already_decided")
  }
}
