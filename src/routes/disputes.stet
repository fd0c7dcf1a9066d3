// Records that the customer won't sign, which an adjuster rules on so that a claim can be valued.
import json { Json }
import server/http { Request, Response, SignedIn }
import server/verbs { Verbs }
import /src/access
import /src/item { by_number, ItemNumber, Pounds }
import /src/journey { RecordNumber }
import /src/person { Reason }
import /src/state { database }
import ./bodies { by_item, ItemCondition }
import ./paging { Listing, Wanted }
import ./records { summary, Summary }

pub fn add_routes(edit router: http.Router<Text>) {
  router.read("GET /disputes", list)
  router.write("POST /moves/:id/records/:number/ruling", rule_on)
}

data Dispute is Json { move: Text, record: Summary }

// The one that has waited longest comes first.
fn list(caller: SignedIn<Text>, request: Request, wanted: Wanted) -> Listing<Dispute> {
  now = Clock.now()
  database.read(request, state => {
    viewer = access.viewer_for(caller)
    viewer.permit(:adjust)
    disputed = state.records.all_by(it => it.disputed_from).through(now)
    page = disputed.page(wanted.from, wanted.limit, ((move, number), stored) => {
      Dispute { move, record: summary(number, viewer.open(state, move, :adjust).read(stored)) }
    })

    Listing { items: page.items, next: page.next }
  })
}

data Weight { item: ItemNumber, weight_lb: Pounds }

data Ruling is Json {
  reason: Reason,
  corrections: List<ItemCondition> = [],
  weights: List<Weight> = [],
}

fn rule_on(
  caller: SignedIn<Text>,
  request: Request,
  id: Str,
  number: RecordNumber,
  ruling: Ruling,
) -> Response {
  database.write(request, caller, (state, tx) => {
    file = access.writer_for(tx).open(state, id, :adjust)
    var record = file.record(state, number)
    record.rule_on(
      access.signature(tx).because(ruling.reason),
      by_item(ruling.corrections),
      by_number(ruling.weights.map(line => (line.item, line.weight_lb))),
    )
    file.save_record(edit state, number, record)
    http.json_of(200, summary(number, record))
  })
}
