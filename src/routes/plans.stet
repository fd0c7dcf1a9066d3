// The liability plans on offer. A plan is never edited: the office adds another, and retires it.
import error
import json { Json }
import server/http { Created, Reply, Request, Response, SignedIn }
import server/verbs { Verbs }
import /src/access
import /src/person { Name }
import /src/state { database }
import /src/terms { Plan, Terms }
import ./no_body { NoBody }
import ./paging { Listing, Wanted }

pub fn add_routes(edit router: http.Router<Text>) {
  router.write("POST /plans", offer)
  router.read("GET /plans", list)
  router.write("DELETE /plans/:id", retire)
}

data PlanView is Json { id: Text, name: Text, terms: Terms }

fn view(id: Str, plan: Plan) -> PlanView { PlanView { id, name: plan.name, terms: plan.terms } }

data NewPlan is Json { name: Name, terms: Terms }

fn offer(caller: SignedIn<Text>, request: Request, new: NewPlan) -> Response {
  database.write(request, caller, (state, tx) => {
    access.writer_for(tx).permit(:manage_plans)
    id = tx.new_id()
    plan = Plan { name: new.name, terms: new.terms }
    state.plans.insert(id, plan)
    Created(view(id, plan)).respond()
  })
}

fn list(_: SignedIn<Text>, request: Request, wanted: Wanted) -> Listing<PlanView> {
  database.read(request, state => {
    page = state.plans.all().page(wanted.from, wanted.limit, (id, plan) => view(id, plan))
    Listing { items: page.items, next: page.next }
  })
}

fn retire(caller: SignedIn<Text>, request: Request, id: Str, _: NoBody) -> Response {
  database.write(request, caller, (state, tx) => {
    access.writer_for(tx).permit(:manage_plans)
    if not state.plans.has(id) { fail error.not_found() }
    state.plans.remove(id)
    http.empty(204)
  })
}
