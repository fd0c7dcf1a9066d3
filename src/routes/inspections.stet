// An adjuster's inspection of the damage that customers report.
import json { Json }
import server/http { Request, Response, SignedIn }
import server/verbs { Verbs }
import /src/access
import /src/condition { Marks }
import /src/person { Reason }
import /src/report { Observation, ReportNumber }
import /src/state { database }
import ./paging { Listing, Wanted }
import ./reports { ReportView, view }

pub fn add_routes(edit router: http.Router<Text>) {
  router.read("GET /inspections", list)
  router.write("POST /moves/:id/reports/:number/finding", decide)
}

data Inspection is Json { move: Text, report: ReportView }

// The one that has waited longest comes first.
fn list(caller: SignedIn<Text>, request: Request, wanted: Wanted) -> Listing<Inspection> {
  database.read(request, state => {
    viewer = access.viewer_for(caller)
    viewer.permit(:adjust)
    waiting = state.reports.all_by(it => it.open_since)
    page = waiting.page(wanted.from, wanted.limit, ((move, number), stored) => {
      Inspection { move, report: view(number, viewer.open(state, move, :adjust).read(stored)) }
    })

    Listing { items: page.items, next: page.next }
  })
}

// `marks` has no default, so that a report isn't rejected by leaving it out.
data Finding is Json { reason: Reason, marks: Marks }

fn decide(
  caller: SignedIn<Text>,
  request: Request,
  id: Str,
  number: ReportNumber,
  found: Finding,
) -> Response {
  database.write(request, caller, (state, tx) => {
    file = access.writer_for(tx).open(state, id, :adjust)
    var report = file.report(state, number)
    report.decide(Observation(access.signature(tx), found.reason, found.marks))
    file.save_report(edit state, number, report)
    http.json_of(200, view(number, report))
  })
}
