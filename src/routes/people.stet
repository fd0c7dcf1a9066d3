// Enrolling people, and handing out their tokens.
import codec
import error
import json { Json }
import server/auth
import server/http { Created, Reply, Request, Response, SignedIn }
import server/verbs { Verbs }
import /src/access
import /src/person { Name, Person, Role }
import /src/state { database, State }
import ./no_body { NoBody }
import ./paging { Listing, Wanted }

pub fn add_routes(edit router: http.Router<Text>) {
  router.write("POST /people", add_person)
  router.read("GET /people", list)
  router.write("POST /people/:id/token", replace_token)
  router.write("DELETE /people/:id/token", revoke_token)
}

data PersonView is Json { id: Text, name: Text, role: Role, has_token: Bool }

fn view(id: Str, person: Person) -> PersonView {
  PersonView { id, name: person.name, role: person.role, has_token: person.token_hash is not none }
}

type EnrolledRole = Role where it is not :office, "must be customer, crew or adjuster"
data NewPerson is Json { name: Name, role: EnrolledRole }

fn add_person(caller: SignedIn<Text>, request: Request, new: NewPerson) -> Response {
  token = auth.new_token()
  database.write(request, caller, (state, tx) => {
    access.writer_for(tx).permit(:manage_people)
    id = tx.new_id()
    person = Person { name: new.name, role: new.role, token_hash: codec.hex(token.hash) }
    state.people.insert(id, person)
    Created(view(id, person)).respond().with_token("token", token)
  })
}

fn list(caller: SignedIn<Text>, request: Request, wanted: Wanted) -> Listing<PersonView> {
  database.read(request, state => {
    access.viewer_for(caller).permit(:manage_people)
    page = state.people.all().page(wanted.from, wanted.limit, (id, person) => view(id, person))
    Listing { items: page.items, next: page.next }
  })
}

fn replace_token(caller: SignedIn<Text>, request: Request, id: Str, _: NoBody) -> Response {
  token = auth.new_token()
  database.write(request, caller, (state, tx) => {
    access.writer_for(tx).permit(:manage_people)
    set_token_hash(edit state, id, codec.hex(token.hash))
    http.empty(204).with_token("token", token)
  })
}

// The person stays, since records and claims name them.
fn revoke_token(caller: SignedIn<Text>, request: Request, id: Str, _: NoBody) -> Response {
  database.write(request, caller, (state, tx) => {
    access.writer_for(tx).permit(:manage_people)
    set_token_hash(edit state, id, none)
    http.empty(204)
  })
}

fn set_token_hash(edit state: State, id: Str, hash: Text?) {
  if not state.people.update(id, person => { person.token_hash = hash }) { fail error.not_found() }
}
