// Enrolling people, and handing out their tokens.
import codec
import json { Json }
import server/auth
import server/http { Created, Reply, Request, Response, SignedIn }
import server/verbs { Verbs }
import /src/access
import /src/person { Name, Person, Role }
import /src/state { database }

pub fn add_routes(edit router: http.Router<Text>) { router.write("POST /people", add_person) }

data PersonView is Json { id: Text, name: Text, role: Role }

type EnrolledRole = Role where it is not :office, "must be customer, crew or adjuster"
data NewPerson is Json { name: Name, role: EnrolledRole }

fn add_person(caller: SignedIn<Text>, request: Request, new: NewPerson) -> Response {
  token = auth.new_token()
  database
    .write(request, caller, (state, tx) => {
      access.writer_for(tx).permit(:manage_people)
      id = tx.new_id()
      state.people.insert(id, Person {
        name: new.name,
        role: new.role,
        token_hash: codec.hex(token.hash),
      })

      Created(PersonView { id, name: new.name, role: new.role }).respond()
    })
    .with_token("token", token)
}
