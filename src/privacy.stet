// Proofs that a reply or a refusal doesn't depend on what its caller may not see. Nothing calls
// this code. Each function asks the same thing twice, and changes the hidden rows in between.
import error
import server/http { SignedIn }
import server/private_rows { Private }
import ./access { Action }
import ./ledger { ClaimNumber, Ledger }
import ./move { Move }
import ./person { Role }
import ./report { ReportNumber }
import ./routes/claims
import ./routes/paging { Wanted }
import ./routes/reports
import ./state { State }

type Outcome<T> = replied(T) | refused(error.Error)

fn outcome<T>(ask: fn() -> T fails error.Error) -> Outcome<T> {
  :replied(ask() catch refusal { return :refused(refusal) })
}

// Every route under /moves/:id starts with `Viewer.open`. A customer gets the same from that
// whether or not someone else's move exists, and whatever is in it.
pub fn others_move_is_hidden(
  edit state: State,
  caller: SignedIn<Text>,
  asked_id: Str,
  action: Action,
  id: Text,
  other: Private<Move>,
) -> ProofOnly<Bool> fails nothing {
  claim result

  is_others = other.owner != caller.id and state.moves.get(id)?.owner != caller.id
  if not (caller.role == Role.customer.number and is_others) { return proof_only(true) }

  viewer = access.viewer_for(caller)
  before = outcome(() => viewer.open(state, asked_id, action))
  state.moves.put(id, other)
  after = outcome(() => viewer.open(state, asked_id, action))
  proof_only(identical(before, after))
}

// The routes that show claims tell the crew nothing about them, and a customer only about their
// own.
pub fn claims_are_hidden(
  edit state: State,
  caller: SignedIn<Text>,
  asked_id: Str,
  number: ClaimNumber,
  id: Text,
  other: Private<Ledger>,
) -> ProofOnly<Bool> fails nothing {
  claim result

  is_stranger = caller.role == Role.customer.number and state.moves.get(id)?.owner != caller.id
  if not (is_stranger or caller.role == Role.crew.number) { return proof_only(true) }

  viewer = access.viewer_for(caller)
  all_before = outcome(() => claims.claims_view(state, viewer, asked_id))
  one_before = outcome(() => claims.claim_view(state, viewer, asked_id, number))
  state.ledgers.put(id, other)
  all_after = outcome(() => claims.claims_view(state, viewer, asked_id))
  one_after = outcome(() => claims.claim_view(state, viewer, asked_id, number))
  proof_only(identical(all_before, all_after) and identical(one_before, one_after))
}

// Whoever is refused a move's claims is refused its reports in just the same way, whatever reports
// there are.
pub fn reports_are_hidden_with_claims(
  state: State,
  caller: SignedIn<Text>,
  id: Str,
  number: ReportNumber,
  wanted: Wanted,
) -> ProofOnly<Bool> fails nothing {
  claim result

  viewer = access.viewer_for(caller)
  :refused(refusal) =
    outcome(() => viewer.open(state, id, :see_claims)) else return proof_only(true)
  :refused(of_all) =
    outcome(() => reports.reports_view(state, viewer, id, wanted)) else return proof_only(false)
  :refused(of_one) =
    outcome(() => reports.report_view(state, viewer, id, number)) else return proof_only(false)
  proof_only(identical(of_all, refusal) and identical(of_one, refusal))
}
