// Filing a claim: its items are valued from the move's rows, and it's added to the move's ledger.
import ./evidence { Evidence }
import ./item { ItemNumber }
import ./ledger { Claim, Ledger }
import ./move_file { MoveFile }
import ./person { Signature }
import ./state { keeps_decisions, keeps_filings, State, value_between }
import ./terms { Amount }

// Returns the move's ledger, with a new claim for these items.
pub fn ledger_with_claim(
  state: State,
  file: MoveFile,
  items: [ItemNumber],
  filed: Signature,
) -> Ledger {
  // These are what the proofs of `State.rules` need.
  claim if succeeds {
    ends_with_new_claim(result, filed) and state.records.count_in(:under(file.id)) > 0
  }

  claim if succeeds {
    adds_one_claim(file.ledger(state), result, state.deductible_of(file.id))
  }

  claim if succeeds
      and state.journeys_have_two_ends()
      and state.supports_all(file.id, result, result.claims.size - 1) returns holds {
    holds
  }

  evidence = file.evidence(state)
  valued = evidence.value_all(items, file.reports_on_each(state, items))
  var ledger = file.ledger(state) else Ledger(evidence.terms.deductible)
  _ = ledger.file(valued, filed)

  proof valued_from_evidence(state, file.id, evidence, ledger.claims[ledger.claims.size - 1])
  ledger
}

spec fn ends_with_new_claim(ledger: Ledger, filed: Signature) -> Bool {
  ledger.claims.size > 0
    and ledger.claims[ledger.claims.size - 1].filed == filed
    and ledger.claims[ledger.claims.size - 1].decision is none
    and ledger.credits_claims_before(ledger.claims.size - 1)
}

// The earlier claims are as they were. A move's first claim starts a ledger with the plan's
// deductible.
spec fn adds_one_claim(before: Ledger?, after: Ledger, plans_deductible: Amount?) -> Bool {
  was = before else return plans_deductible == after.deductible and after.claims.size == 1
  after.deductible == was.deductible
    and after.claims.size == was.claims.size + 1
    and every i in 0..was.claims.size { identical(after.claims[i], was.claims[i]) }
    and keeps_decisions(was, after)
    and keeps_filings(was, after)
}

// A claim whose lines come from this evidence passes the rules' own check of that.
proof fn valued_from_evidence(state: State, id: Text, evidence: Evidence, added: Claim) {
  require added.amount == added.lines.values().sum(line => line.amount)
  require every item, line in added.lines {
    if state.reports_on(id, item) returns reports
        and value_between(
          evidence.terms, evidence.pickup, evidence.delivery, item, reports,
        ) returns due {
      due is some(whole) and line.is_rest_of(whole)
    }
  }

  claim if state.is_valued_from(
    id, evidence.terms, evidence.pickup, evidence.delivery, added,
  ) returns holds {
    holds
  }
}
