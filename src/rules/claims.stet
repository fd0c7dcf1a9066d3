// The rules about a move's claims.
part of state

inline fn plans_deductible(before: State, after: State) -> Bool {
  after.ledgers.all_changes(before.ledgers, (id, _, now) => {
    now is not some(ledger)
      or (after.moves.get(id) is some(move)
        and contents(move).plan?.terms.deductible == contents(ledger).deductible)
  })
}

inline fn decisions_stand(before: State, after: State) -> Bool {
  after.ledgers.all_changes(before.ledgers, (_, was, now) => {
    was is not some(earlier)
      or (now is some(later) and keeps_decisions(contents(earlier), contents(later)))
  })
}

pub fn keeps_decisions(was: Ledger, now: Ledger) -> Bool {
  was.claims.size <= now.claims.size and every i in 0..was.claims.size {
    was.claims[i].decision is none or now.claims[i] == was.claims[i]
  }
}

inline fn decided_by_adjuster(before: State, after: State, tx: Tx) -> Bool {
  tx.role == Role.adjuster.number or after.ledgers.all_changes(before.ledgers, (_, was, now) => {
    decided_count(now) == decided_count(was)
  })
}

fn decided_count(stored: Private<Ledger>?) -> Int {
  if stored is some(ledger) {
    contents(ledger).claims.count(one => one.decision is not none)
  } else {
    0
  }
}

inline fn decided_in_own_name(before: State, after: State, tx: Tx) -> Bool {
  after.ledgers.all_changes(before.ledgers, (_, was, now) => {
    was is not some(earlier)
      or now is not some(later)
      or are_decided_by(
        Signature { by: tx.user_id, at: tx.now },
        contents(earlier),
        contents(later),
      )
  })
}

fn are_decided_by(caller: Signature, was: Ledger, now: Ledger) -> Bool {
  every i in 0..min(was.claims.size, now.claims.size) {
    was.claims[i].decision is not none or match now.claims[i].decision {
      none => true
      some(:approved(signature, _)) => signature == caller
      some(:denied(denial)) => denial.by == caller.by and denial.at == caller.at
    }
  }
}

inline fn filings_are_fixed(before: State, after: State) -> Bool {
  after.ledgers.all_changes(before.ledgers, (_, was, now) => {
    was is not some(earlier)
      or (now is some(later) and keeps_filings(contents(earlier), contents(later)))
  })
}

pub fn keeps_filings(was: Ledger, now: Ledger) -> Bool {
  was.claims.size <= now.claims.size and every i in 0..was.claims.size {
    now.claims[i].lines == was.claims[i].lines
      and now.claims[i].amount == was.claims[i].amount
      and now.claims[i].filed == was.claims[i].filed
  }
}

inline fn filed_by_customer(before: State, after: State, tx: Tx) -> Bool {
  after.ledgers.all_changes(before.ledgers, (_, was, now) => {
    now is not some(later)
      or filed_count(now) == filed_count(was)
      or (later.owner == tx.user_id
        and are_filed_by(
          Signature { by: tx.user_id, at: tx.now },
          contents(later),
          filed_count(was),
        ))
  })
}

// A new claim is pending, so that its decision has to pass `decided_in_own_name`.
fn are_filed_by(caller: Signature, ledger: Ledger, first: Size) -> Bool {
  every i in first..ledger.claims.size {
    ledger.claims[i].filed == caller and ledger.claims[i].decision is none
  }
}

fn filed_count(stored: Private<Ledger>?) -> Size {
  if stored is some(ledger) { contents(ledger).claims.size } else { 0 }
}

// Only the new claims are tested, since testing them all at each save takes quadratic time.
inline fn nothing_is_paid_twice(before: State, after: State) -> Bool {
  after.ledgers.all_changes(before.ledgers, (_, was, now) => {
    now is not some(later) or credits_earlier_from(contents(later), filed_count(was))
  })
}

pub fn credits_earlier_from(ledger: Ledger, first: Size) -> Bool {
  claim result == every i in first..ledger.claims.size { ledger.credits_claims_before(i) }

  every i in first..ledger.claims.size {
    ledger.claims[i].lines.all((item, line) => credits(ledger.claims[..i], item, line))
  }
}

// This adds up the lines for itself, and doesn't use `Ledger`'s methods, so that a slip there
// shows.
fn credits(earlier: [Claim], item: ItemNumber, line: ClaimLine) -> Bool {
  earlier.all(one => one.decision is not none or not one.lines.has(item))
    and line.already_allowed.units == earlier.sum(one => {
      if one.decision is some(:approved(_, _)) and one.lines.get(item) is some(paid) {
        paid.amount.units
      } else {
        0
      }
    })
}

// It's enough to test a claim as it's filed, since other rules keep its figures, the plan, the
// closed records and the findings from changing.
inline fn valued_from_records(before: State, after: State) -> Bool {
  after.ledgers.all_changes(before.ledgers, (id, was, now) => {
    now is not some(later)
      or filed_count(now) == filed_count(was)
      or before.supports_all(id, contents(later), filed_count(was))
  })
}

pub fn State.supports_all(self, id: Text, ledger: Ledger, first: Size) -> Bool {
  every i in first..ledger.claims.size { @supports(id, ledger.claims[i]) }
}

// This finds the records for itself, and doesn't use `Evidence`, so that a slip there shows.
pub fn State.supports(self, id: Text, filed: Claim) -> Bool {
  plan = @plan_of(id) else return false
  (first, last) = @ends_of(id) else return false
  is_supported = @records.read((id, first), pickup => {
    @records.read((id, last), delivery => {
      @is_valued_from(id, plan.terms, contents(pickup), contents(delivery), filed)
    }) == true
  })

  is_supported == true
}

fn State.plan_of(self, id: Text) -> Plan? { try @moves.read(id, stored => contents(stored).plan) }

// Returns the numbers of the pickup's and the delivery's records.
fn State.ends_of(self, id: Text) -> (Int, Int)? {
  claim every first: Int {
    every last: Int {
      if @has_two_ends(id) and @leg(id, first)?.0 == :old_home and @leg(id, last)?.1 == :new_home {
        result == (first, last)
      }
    }
  }

  keys = @records.keys_in(:under(id))
  pickup = try keys.first_where(key => @leg(id, key.1)?.0 == :old_home)
  delivery = try keys.first_where(key => @leg(id, key.1)?.1 == :new_home)
  (pickup.1, delivery.1)
}

// `nothing_is_paid_twice` says what each line's `already_allowed` has to be.
pub fn State.is_valued_from(
  self,
  id: Text,
  terms: Terms,
  pickup: Record,
  delivery: Record,
  filed: Claim,
) -> Bool {
  pickup.closing is some(:countersigned(_) | :ruled(_))
    and delivery.closing is some(:countersigned(_) | :ruled(_))
    and filed.lines.all((number, line) => {
      value_between(terms, pickup, delivery, number, @reports_on(id, number)) is some(whole)
        and line.is_rest_of(whole)
    })
    and filed.amount == filed.lines.values().sum(line => line.amount)
}

pub fn State.reports_on(self, id: Text, item: ItemNumber) -> List<Report> {
  @reports.all_with_key(it => it.item, (id, item)).values().map(stored => contents(stored))
}

// Only the reports' findings count, and not what the customer said.
pub fn value_between(
  terms: Terms,
  pickup: Record,
  delivery: Record,
  number: ItemNumber,
  reports: List<Report>,
) -> Valuation? {
  (sent, arrived) = (try pickup.entries.get(number), try delivery.entries.get(number))
  item = Item { ..sent.item, weight_lb: pickup.ruled_weights.get(number) else sent.item.weight_lb }
  if valuation.cover(terms, item) is none { return none }

  delivered = delivery.corrections.get(number) else arrived.condition
  found = reports.filter_map(report => report.finding).flat_map(finding => finding.marks)
  unpacked = delivered.with_marks(found)
  valued =
    valuation.value(terms, item, pickup.corrections.get(number) else sent.condition, unpacked)
  if unpacked == delivered { valued } else { Valuation { ..valued, unpacked } }
}
