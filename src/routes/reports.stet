// Reporting damage that's found on unpacking, and reading the reports.
import json { Json }
import server/http { Created, Reply, Request, Response, SignedIn }
import server/verbs { Verbs }
import /src/access { Viewer }
import /src/condition { Marks }
import /src/item { ItemNumber }
import /src/move { unknown_item }
import /src/person { Reason }
import /src/report { Observation, Report, ReportNumber, Status }
import /src/state { database, State }
import ./paging { Listing, Wanted }

pub fn add_routes(edit router: http.Router<Text>) {
  router.write("POST /moves/:id/reports", report_damage)
  router.read("GET /moves/:id/reports", list)
  router.read("GET /moves/:id/reports/:number", show)
}

pub data ReportView is Json {
  number: Int,
  item: Int,
  status: Status,
  reported: Observation,
  finding: Observation?,
}

pub fn view(number: ReportNumber, report: Report) -> ReportView {
  ReportView {
    number,
    item: report.item,
    status: report.status(),
    reported: report.reported,
    finding: report.finding,
  }
}

type ReportedMarks = Marks where not it.is_empty(), "must have a mark"
data NewReport is Json { item: ItemNumber, marks: ReportedMarks, reason: Reason }

fn report_damage(caller: SignedIn<Text>, request: Request, id: Str, new: NewReport) -> Response {
  database.write(request, caller, (state, tx) => {
    file = access.writer_for(tx).open(state, id, :report_damage)
    if not file.move(state).items.has(new.item) { fail unknown_item(new.item) }

    evidence = file.evidence(state)
    evidence.check_report_in_time(tx.now)
    evidence.unpacking(new.item, file.reports_on(state, new.item)).check_report(new.marks)

    reported = Observation(access.signature(tx), new.reason, new.marks)
    report = Report { item: new.item, reported }
    number = file.add_report(edit state, report)
    Created(view(number, report)).respond()
  })
}

fn list(caller: SignedIn<Text>, request: Request, id: Str, wanted: Wanted) -> Listing<ReportView> {
  database.read(request, state => reports_view(state, access.viewer_for(caller), id, wanted))
}

pub fn reports_view(state: State, viewer: Viewer, id: Str, wanted: Wanted) -> Listing<ReportView> {
  file = viewer.open(state, id, :see_claims)
  page = state.reports.all()
    .under(id)
    .page(wanted.from, wanted.limit, ((_, number), stored) => view(number, file.read(stored)))
  Listing { items: page.items, next: page.next }
}

fn show(caller: SignedIn<Text>, request: Request, id: Str, number: ReportNumber) -> ReportView {
  database.read(request, state => report_view(state, access.viewer_for(caller), id, number))
}

pub fn report_view(state: State, viewer: Viewer, id: Str, number: ReportNumber) -> ReportView {
  view(number, viewer.open(state, id, :see_claims).report(state, number))
}
