// Who is calling, and what they may do. Handlers don't test a role or an identity themselves.
import codec
import error
import server/auth
import server/config
import server/http
import server/private_rows
import server/saved_state { Tx }
import ./journey { Journey, RecordNumber }
import ./move_file { MoveFile }
import ./person { Role, Signature }
import ./record { Record }
import ./state { database, State }

pub fn sign_in(request: http.SignInRequest, office_tokens: config.Tokens) -> auth.SignIn<Text> {
  if auth.verify_token(request.bearer(), office_tokens) is some(proof) {
    return auth.by_proof(proof, Role.office.number)
  }

  auth.by_hash(request.bearer(), hash => {
    (id, person) = database.state().token_holder(codec.hex(hash)) else return :unknown
    :found(id, person.role.number)
  })
}

// Who is asking. The fields are private, so that only this module can test them.
pub check Viewer { id: Text, role: Role }

pub fn viewer_for(caller: http.SignedIn<Text>) -> Viewer {
  claim result.id == caller.id and result.role.number == caller.role

  Viewer { id: caller.id, role: role_numbered(caller.role) }
}

// Who a change is for, which a handler can't set.
pub fn writer_for(tx: Tx) -> Viewer {
  claim result.id == tx.user_id and result.role.number == tx.role

  Viewer { id: tx.user_id, role: role_numbered(tx.role) }
}

pub fn signature(tx: Tx) -> Signature { Signature { by: tx.user_id, at: tx.now } }

pub fn role_of(tx: Tx) -> Role {
  claim result.number == tx.role

  role_numbered(tx.role)
}

fn role_numbered(number: Int) -> Role {
  claim result.number == number

  Role.all.first_where(role => role.number == number) else panic("sign_in gives everyone a role")
}

pub type Action =
  | manage_people
  | manage_plans
  | book_move
  | see_move
  | list_items
  | choose_cover
  | record_handover
  | answer_record
  | report_damage
  | file_claim
  | see_claims
  | adjust

table may(role: Role, action: Action) -> Bool {
  _                                 | :see_move        => true
  :customer or :adjuster or :office | :see_claims      => true
  :office                           | :manage_people or :manage_plans or :book_move => true
  :crew                             | :list_items      => true
  :crew or :adjuster                | :record_handover => true
  :adjuster                         | :adjust          => true
  :customer                         | :choose_cover or :answer_record or :report_damage or :file_claim => true
  _                                 | _                => false
}

pub fn Viewer.permit(self, action: Action) {
  claim succeeds == may(@role, action)

  if not may(@role, action) {
    fail error.forbidden("Your role can't do that.", code: "wrong_role")
  }
}

// Who may withdraw a record, and every refusal of a withdrawal, in order.
pub fn Viewer.check_can_withdraw(
  self,
  record: Record,
  number: RecordNumber,
  journey: Journey,
  now: Moment,
) {
  spec is_refused_or_overdue = record.refusal is not none or record.recorded.at + 24h * 7 <= now
  claim succeeds
    == (record.closing is none
      and ((@role is :adjuster and is_refused_or_overdue and record.from is not :old_home)
        or (@role == record.author_role and not (is_refused_or_overdue and journey.has_moved_on)))
      and journey.stops.last()?.record == number)

  // A disputed handover may never have happened, and no ruling could put that right. So an adjuster
  // may withdraw its record, whoever made it, unless it's the pickup.
  settles_dispute = @role is :adjuster and record.is_disputed(now) and record.from is not :old_home
  if @role != record.author_role and not settles_dispute {
    fail error.forbidden("Only the role that made a record can withdraw it.", code: "wrong_role")
  }

  record.check_open()

  // Otherwise a record's author could keep the dispute from the adjusters.
  if record.is_disputed(now) and journey.has_moved_on and not settles_dispute {
    fail error.conflict(
      "The record is disputed and the goods have moved on, so it can't be withdrawn.",
      code: "record_disputed",
    )
  }

  // Taking out an earlier record would leave a gap in the journey.
  if journey.latest_record() != number {
    fail error.conflict("Only the latest handover's record can be withdrawn.", code: "not_latest")
  }
}

// The customer whose moves are all that the viewer may see. It's none for staff, who see every
// move.
pub fn Viewer.only_customer(self) -> Str? {
  if @role is :customer { @id } else { none }
}

// This is a handler's only way to a move's rows. Another customer's move gets 404, as if it didn't
// exist.
pub fn Viewer.open(self, state: State, id: Str, action: Action) -> MoveFile {
  claim succeeds
    == (may(@role, action)
      and state.moves.row(id) is some(stored)
      and (@role is not :customer or stored.owner == @id))
  claim if succeeds and @role is :customer { result.customer() == @id }

  @permit(action)

  // `get` would copy the move, and the time that a refusal took would give away its size.
  owner = error.found(state.moves.read(id, stored => copy stored.owner))
  if @only_customer() is some(customer) and customer != owner { fail error.not_found() }
  MoveFile(id, private_rows.read_as(owner))
}
