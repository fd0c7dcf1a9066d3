// What's settled before pickup. The crew lists the items, and the customer chooses their cover.
import error
import json { Json }
import server/http { Created, Reply, Request, Response, SignedIn }
import server/verbs { Verbs }
import /src/access
import /src/item { by_number, Item, ItemNumber, Pounds }
import /src/move { max_items }
import /src/person { Name }
import /src/state { database }
import /src/terms { Amount }
import ./no_body { NoBody }

pub fn add_routes(edit router: http.Router<Text>) {
  router.read("GET /moves/:id/items", list_items)
  router.write("POST /moves/:id/items", add_items)
  router.write("DELETE /moves/:id/items/:item", remove_item)
  router.write("PUT /moves/:id/plan", choose_plan)
  router.write("POST /moves/:id/declared-values", declare_values)
}

data ItemView { item: Int, name: Text, weight_lb: Int, declared_value: Amount? }
data ItemsView is Json { items: List<ItemView> }

fn view(number: ItemNumber, item: Item) -> ItemView {
  ItemView {
    item: number,
    name: item.name,
    weight_lb: item.weight_lb,
    declared_value: item.declared_value,
  }
}

fn list_items(caller: SignedIn<Text>, request: Request, id: Str) -> ItemsView {
  database.read(request, state => {
    move = access.viewer_for(caller).open(state, id, :see_move).move(state)
    ItemsView { items: move.items.map((number, item) => view(number, item)) }
  })
}

data NewItem { name: Name, weight_lb: Pounds }
data NewItems is Json { items: List<NewItem> }

fn add_items(caller: SignedIn<Text>, request: Request, id: Str, new: NewItems) -> Response {
  database.write(request, caller, (state, tx) => {
    file = access.writer_for(tx).open(state, id, :list_items)
    file.journey(state).check_takes_additions()
    var move = file.move(state), added = List<ItemView>()
    spec listed = move
    for sent in new.items {
      invariant move.has_cover_of(listed) and move.keeps_items_of(listed)

      item = Item { name: sent.name, weight_lb: sent.weight_lb }
      added.push(view(move.add_item(item), item))
    }

    file.save_move(edit state, move)
    Created(ItemsView { items: added }).respond()
  })
}

fn remove_item(
  caller: SignedIn<Text>,
  request: Request,
  id: Str,
  item: ItemNumber,
  _: NoBody,
) -> Response {
  database.write(request, caller, (state, tx) => {
    file = access.writer_for(tx).open(state, id, :list_items)
    file.journey(state).check_inventory_open()
    var move = file.move(state)
    move.remove_item(item)
    if file.is_recorded(state, item) {
      fail error.conflict(
        "Item {item} is on a record. If it isn't being moved, record it as missing.",
        code: "item_recorded",
      )
    }

    file.save_move(edit state, move)
    http.empty(204)
  })
}

data Choice is Json { plan: Text }

fn choose_plan(caller: SignedIn<Text>, request: Request, id: Str, choice: Choice) -> Response {
  database.write(request, caller, (state, tx) => {
    file = access.writer_for(tx).open(state, id, :choose_cover)
    file.journey(state).check_cover_open()
    plan = state.plans.get(choice.plan)
      else fail error.bad_request("No plan on offer has that id.", code: "unknown_plan")
    var move = file.move(state)
    move.plan = plan
    file.save_move(edit state, move)
    http.empty(204)
  })
}

data DeclaredValue { item: ItemNumber, value: Amount }
type DeclaredValues = List<DeclaredValue> where it.size <= max_items
data Declaration is Json { values: DeclaredValues }

fn declare_values(
  caller: SignedIn<Text>,
  request: Request,
  id: Str,
  sent: Declaration,
) -> Response {
  database.write(request, caller, (state, tx) => {
    file = access.writer_for(tx).open(state, id, :choose_cover)
    values = by_number(sent.values.map(line => (line.item, line.value)))
    var move = file.move(state)
    move.declare_values(file.journey(state), values)
    file.save_move(edit state, move)
    http.empty(204)
  })
}
