// An adjuster's review of the claims.
import error
import json { Json }
import server/http { Request, Response, SignedIn }
import server/verbs { Verbs }
import /src/access
import /src/ledger { ClaimNumber }
import /src/state { database }
import ./bodies { Why }
import ./claims { summary, Summary }
import ./no_body { NoBody }
import ./paging { Listing, Wanted }

pub fn add_routes(edit router: http.Router<Text>) {
  router.read("GET /reviews", list)
  router.write("POST /moves/:id/claims/:number/approval", approve)
  router.write("POST /moves/:id/claims/:number/denial", deny)
}

data Review is Json { move: Text, claims: List<Summary> }

// The move whose claim has waited longest comes first.
fn list(caller: SignedIn<Text>, request: Request, wanted: Wanted) -> Listing<Review> {
  database.read(request, state => {
    viewer = access.viewer_for(caller)
    viewer.permit(:adjust)
    waiting = state.ledgers.all_by(it => it.pending_since)
    page = waiting.page(wanted.from, wanted.limit, (move, stored) => {
      ledger = viewer.open(state, move, :adjust).read(stored)
      Review { move, claims: claims.summaries(ledger).filter(one => one.status is :pending) }
    })

    Listing { items: page.items, next: page.next }
  })
}

fn approve(
  caller: SignedIn<Text>,
  request: Request,
  id: Str,
  number: ClaimNumber,
  _: NoBody,
) -> Response {
  database.write(request, caller, (state, tx) => {
    file = access.writer_for(tx).open(state, id, :adjust)
    var ledger = error.found(file.ledger(state))
    ledger.approve(number, access.signature(tx))
    file.save_ledger(edit state, ledger)
    http.json_of(200, summary(ledger, number))
  })
}

fn deny(
  caller: SignedIn<Text>,
  request: Request,
  id: Str,
  number: ClaimNumber,
  why: Why,
) -> Response {
  database.write(request, caller, (state, tx) => {
    file = access.writer_for(tx).open(state, id, :adjust)
    var ledger = error.found(file.ledger(state))
    ledger.deny(number, access.signature(tx).because(why.reason))
    file.save_ledger(edit state, ledger)
    http.json_of(200, summary(ledger, number))
  })
}
