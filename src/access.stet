// Who is calling, and what they may do. Handlers don't test a role or an identity themselves.
import codec
import error
import server/auth
import server/config
import server/http
import server/saved_state { Tx }
import ./person { Role }
import ./state { database }

pub fn sign_in(request: http.SignInRequest, office_tokens: config.Tokens) -> auth.SignIn<Text> {
  if auth.verify_token(request.bearer(), office_tokens) is some(proof) {
    return auth.by_proof(proof, Role.office.number)
  }

  auth.by_hash(request.bearer(), hash => {
    (id, person) = database.state().token_holder(codec.hex(hash)) else return :unknown
    :found(id, person.role.number)
  })
}

// Who is asking. The fields are private, so that only this module can test them.
pub check Viewer { role: Role }

pub fn viewer_for(caller: http.SignedIn<Text>) -> Viewer {
  Viewer { role: role_numbered(caller.role) }
}

// Who a change is for, which a handler can't set.
pub fn writer_for(tx: Tx) -> Viewer { Viewer { role: role_numbered(tx.role) } }

fn role_numbered(number: Int) -> Role {
  claim result.number == number

  Role.all.first_where(role => role.number == number) else panic("sign_in gives everyone a role")
}

pub type Action = manage_people | manage_plans

table may(role: Role, action: Action) -> Bool {
  :office | :manage_people or :manage_plans => true
  _       | _                               => false
}

pub fn Viewer.permit(self, action: Action) {
  claim succeeds == may(@role, action)

  if not may(@role, action) {
    fail error.forbidden("Your role can't do that.", code: "wrong_role")
  }
}
