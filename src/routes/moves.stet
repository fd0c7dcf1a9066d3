// Booking moves, and looking them up.
import error
import json { Json }
import server/http { Created, Reply, Request, Response, SignedIn }
import server/private_rows { Private }
import server/verbs { Verbs }
import /src/access
import /src/journey { Place }
import /src/move { Address, Move }
import /src/move_file { MoveFile }
import /src/state { database, State }
import /src/terms { Plan }
import ./paging { Listing, Wanted }

pub fn add_routes(edit router: http.Router<Text>) {
  router.write("POST /moves", book)
  router.read("GET /moves", list)
  router.read("GET /moves/:id", show)
}

data MoveView is Json {
  id: Text,
  customer: Text,
  origin: Text,
  destination: Text,
  place: Place,
  plan: Plan?,
}

fn view(state: State, file: MoveFile) -> MoveView {
  move = file.move(state)
  MoveView {
    id: file.id,
    customer: file.customer(),
    origin: move.origin,
    destination: move.destination,
    place: file.journey(state).place(),
    plan: move.plan,
  }
}

data NewMove is Json { customer: Text, origin: Address, destination: Address }

fn book(caller: SignedIn<Text>, request: Request, new: NewMove) -> Response {
  database.write(request, caller, (state, tx) => {
    viewer = access.writer_for(tx)
    viewer.permit(:book_move)
    error.check(
      state.people.get(new.customer)?.role == :customer,
      "No customer has that id.",
      code: "unknown_customer",
    )

    id = tx.new_id()
    state.moves.insert(id, Private(new.customer, Move(new.origin, new.destination)))
    Created(view(state, viewer.open(state, id, :see_move))).respond()
  })
}

fn list(caller: SignedIn<Text>, request: Request, wanted: Wanted) -> Listing<MoveView> {
  database.read(request, state => {
    viewer = access.viewer_for(caller)
    page = if viewer.only_customer() is some(customer) {
      state.moves
        .all_with_key(it => it.customer, customer)
        .page(wanted.from, wanted.limit, (id, _) => view(state, viewer.open(state, id, :see_move)))
    } else {
      state.moves.all()
        .page(wanted.from, wanted.limit, (id, _) => view(state, viewer.open(state, id, :see_move)))
    }

    Listing { items: page.items, next: page.next }
  })
}

fn show(caller: SignedIn<Text>, request: Request, id: Str) -> MoveView {
  database.read(request, state => view(state, access.viewer_for(caller).open(state, id, :see_move)))
}
