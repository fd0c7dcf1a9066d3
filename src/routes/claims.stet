// Filing claims, and reading them.
import error
import format
import json { Json }
import server/http { Created, Reply, Request, Response, SignedIn }
import server/verbs { Verbs }
import /src/access { Viewer }
import /src/condition { Difference }
import /src/filing { ledger_with_claim }
import /src/item { ItemNumber }
import /src/ledger { ClaimNumber, Ledger, Split }
import /src/move { max_items }
import /src/person { Signature }
import /src/state { database, State }
import /src/terms { Money }

pub fn add_routes(edit router: http.Router<Text>) {
  router.write("POST /moves/:id/claims", file_claim)
  router.read("GET /moves/:id/claims", list)
  router.read("GET /moves/:id/claims/:number", show)
}

pub type Status = pending | approved | denied

// A pending claim's `deducted` and `payout` are what they'd be if it were approved now.
pub data Summary is Json {
  number: Int,
  status: Status,
  amount: Money,
  deducted: Money,
  payout: Money,
  filed: Signature,
  decided: Signature? = none,
  reason: Text? = none,
}

pub fn summary(ledger: Ledger, number: ClaimNumber) -> Summary {
  claim if succeeds {
    result.amount == ledger.claims[number - 1].amount and match ledger.claims[number - 1].decision {
      none => result.status is :pending
        and result.deducted == min(result.amount, ledger.deductible_left())
        and result.payout == result.amount - result.deducted
      some(:approved(_, split)) => result.status is :approved
        and result.deducted == split.deducted
        and result.payout == split.payout
      some(:denied(_)) => result.status is :denied and result.deducted == 0 and result.payout == 0
    }
  }

  found = ledger.find(number)
  shown = Summary {
    number,
    status: :pending,
    amount: found.amount,
    deducted: found.borne(),
    payout: found.paid(),
    filed: found.filed,
  }

  match found.decision {
    none => {
      Split { deducted, payout } = ledger.split(found.amount)
      Summary { ..shown, deducted, payout }
    }
    some(:approved(signature, _)) => Summary { ..shown, status: :approved, decided: signature }
    some(:denied(denial)) => Summary {
      ..shown,
      status: :denied,
      decided: Signature { by: denial.by, at: denial.at },
      reason: denial.reason,
    }
  }
}

pub fn summaries(ledger: Ledger) -> List<Summary> {
  List.filled_by(ledger.claims.size, i => summary(ledger, i + 1))
}

type ClaimedItems = List<ItemNumber> where 1 <= it.size <= max_items
data NewClaim is Json { items: ClaimedItems }

fn file_claim(caller: SignedIn<Text>, request: Request, id: Str, new: NewClaim) -> Response {
  database.write(request, caller, (state, tx) => {
    file = access.writer_for(tx).open(state, id, :file_claim)
    ledger = ledger_with_claim(state, file, new.items, access.signature(tx))
    file.save_ledger(edit state, ledger)
    Created(summary(ledger, ledger.claims.size)).respond()
  })
}

// The totals are those of the approved claims.
pub data ClaimsView is Json { deducted: Money, payout: Money, items: List<Summary> }

fn list(caller: SignedIn<Text>, request: Request, id: Str) -> ClaimsView {
  database.read(request, state => claims_view(state, access.viewer_for(caller), id))
}

pub fn claims_view(state: State, viewer: Viewer, id: Str) -> ClaimsView {
  ledger = viewer.open(state, id, :see_claims).ledger(state)
    else return ClaimsView { deducted: 0, payout: 0, items: [] }

  ClaimsView {
    deducted: ledger.claims.sum(one => one.borne()),
    payout: ledger.claims.sum(one => one.paid()),
    items: summaries(ledger),
  }
}

pub data LineView {
  item: Int,
  name: Text,
  change: Difference,
  cover: Money,
  percent_lost: Int,
  already_allowed: Money,
  amount: Money,
}

pub data ClaimView is Json { summary: format.Flat<Summary>, items: List<LineView> }

fn show(caller: SignedIn<Text>, request: Request, id: Str, number: ClaimNumber) -> ClaimView {
  database.read(request, state => claim_view(state, access.viewer_for(caller), id, number))
}

pub fn claim_view(state: State, viewer: Viewer, id: Str, number: ClaimNumber) -> ClaimView {
  file = viewer.open(state, id, :see_claims)
  ledger = error.found(file.ledger(state))
  evidence = file.evidence(state)
  items = ledger.find(number).lines.map((item, line) => {
    (name, change) = evidence.describe(item, line)
    LineView {
      item,
      name,
      change,
      cover: line.cover,
      percent_lost: line.percent_lost,
      already_allowed: line.already_allowed,
      amount: line.amount,
    }
  })

  ClaimView { summary: format.Flat(summary(ledger, number)), items }
}
