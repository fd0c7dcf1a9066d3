// What becomes of a record once it's been made.
import server/http { Request, Response, SignedIn }
import server/verbs { Verbs }
import /src/access
import /src/journey { RecordNumber }
import /src/state { database }
import ./bodies { Why }
import ./no_body { NoBody }
import ./records { summary }

pub fn add_routes(edit router: http.Router<Text>) {
  router.write("POST /moves/:id/records/:number/countersignature", countersign)
  router.write("POST /moves/:id/records/:number/refusal", refuse)
  router.write("POST /moves/:id/records/:number/withdrawal", withdraw)
}

fn countersign(
  caller: SignedIn<Text>,
  request: Request,
  id: Str,
  number: RecordNumber,
  _: NoBody,
) -> Response {
  database.write(request, caller, (state, tx) => {
    file = access.writer_for(tx).open(state, id, :answer_record)
    var record = file.record(state, number)
    record.countersign(access.signature(tx))
    file.save_record(edit state, number, record)
    http.json_of(200, summary(number, record))
  })
}

fn refuse(
  caller: SignedIn<Text>,
  request: Request,
  id: Str,
  number: RecordNumber,
  why: Why,
) -> Response {
  database.write(request, caller, (state, tx) => {
    file = access.writer_for(tx).open(state, id, :answer_record)
    var record = file.record(state, number)
    record.refuse(access.signature(tx).because(why.reason))
    file.save_record(edit state, number, record)
    http.json_of(200, summary(number, record))
  })
}

fn withdraw(
  caller: SignedIn<Text>,
  request: Request,
  id: Str,
  number: RecordNumber,
  why: Why,
) -> Response {
  database.write(request, caller, (state, tx) => {
    viewer = access.writer_for(tx)
    file = viewer.open(state, id, :record_handover)
    var record = file.record(state, number)
    viewer.check_can_withdraw(record, number, file.journey(state), tx.now)
    record.withdraw(access.signature(tx).because(why.reason))
    file.save_record(edit state, number, record)
    http.json_of(200, summary(number, record))
  })
}
