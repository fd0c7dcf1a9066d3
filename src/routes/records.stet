// Recording handovers, and reading the records.
import format
import json { Json }
import server/http { Created, Reply, Request, Response, SignedIn }
import server/verbs { Verbs }
import /src/access
import /src/condition { Condition, Difference }
import /src/item { Pounds }
import /src/journey { Place, RecordNumber }
import /src/person { Signature, Statement }
import /src/record { Closing, entries_for, Record, Status }
import /src/state { are_carried_from, database }
import /src/terms { Amount }
import ./bodies { by_item, ItemCondition }
import ./paging { Listing, Wanted }

pub fn add_routes(edit router: http.Router<Text>) {
  router.write("POST /moves/:id/records", record_handover)
  router.read("GET /moves/:id/records", list)
  router.read("GET /moves/:id/records/:number", show)
  router.read("GET /moves/:id/changes", list_changes)
}

pub data Summary is Json {
  number: Int,
  from: Place,
  to: Place,
  status: Status,
  recorded: Signature,
  refusal: Statement?,
  closed: Closing?,
}

pub fn summary(number: RecordNumber, record: Record) -> Summary {
  Summary {
    number,
    from: record.from,
    to: record.to,
    status: record.status(),
    recorded: record.recorded,
    refusal: record.refusal,
    closed: record.closing,
  }
}

data EntryView {
  item: Int,
  name: Text,
  weight_lb: Int,
  ruled_weight_lb: Pounds?,
  declared_value: Amount?,
  condition: Condition,
  carried_over: Bool,
  ruled_condition: Condition?,
}

data RecordView is Json { summary: format.Flat<Summary>, items: List<EntryView> }

fn view(number: RecordNumber, record: Record) -> RecordView {
  items = record.entries.map((item, entry) => EntryView {
    item,
    name: entry.item.name,
    weight_lb: entry.item.weight_lb,
    ruled_weight_lb: record.ruled_weights.get(item),
    declared_value: entry.item.declared_value,
    condition: entry.condition,
    carried_over: entry.carried_over,
    ruled_condition: record.corrections.get(item),
  })

  RecordView { summary: format.Flat(summary(number, record)), items }
}

// `from` is asked for so that a request that's sent twice isn't taken for the next handover.
data NewRecord is Json {
  from: Place,
  to: Place,
  items: List<ItemCondition>,
  rest_unchanged: Bool = false,
}

fn record_handover(caller: SignedIn<Text>, request: Request, id: Str, new: NewRecord) -> Response {
  database.write(request, caller, (state, tx) => {
    file = access.writer_for(tx).open(state, id, :record_handover)
    (move, journey) = (file.move(state), file.journey(state))
    journey.check_handover(new.from, new.to)
    carried_from = if new.rest_unchanged {
      some(file.record(state, journey.record_to_carry()))
    } else {
      none
    }

    if new.from is :old_home { move.check_ready_for_pickup() }

    entries = entries_for(move, by_item(new.items), carried_from)

    // These are what the proof of `State.rules` needs.
    prove if carried_from is some(previous) { are_carried_from(previous, entries) }
    prove if state.supports_carrying(file.id, entries) returns holds { holds }

    record = Record(new.from, new.to, entries, access.signature(tx), access.role_of(tx))
    number = file.add_record(edit state, record)
    Created(summary(number, record)).respond()
  })
}

fn list(caller: SignedIn<Text>, request: Request, id: Str, wanted: Wanted) -> Listing<Summary> {
  database.read(request, state => {
    file = access.viewer_for(caller).open(state, id, :see_move)
    page = state.records.all()
      .under(id)
      .page(wanted.from, wanted.limit, ((_, number), stored) => summary(number, file.read(stored)))
    Listing { items: page.items, next: page.next }
  })
}

fn show(caller: SignedIn<Text>, request: Request, id: Str, number: RecordNumber) -> RecordView {
  database.read(request, state => {
    view(number, access.viewer_for(caller).open(state, id, :see_move).record(state, number))
  })
}

data Between is http.Query { from: RecordNumber, to: RecordNumber }
data ItemChange { item: Int, name: Text, change: Difference }
data Changes is Json { items: List<ItemChange> }

fn list_changes(caller: SignedIn<Text>, request: Request, id: Str, between: Between) -> Changes {
  database.read(request, state => {
    file = access.viewer_for(caller).open(state, id, :see_move)
    (earlier, later) = (file.record(state, between.from), file.record(state, between.to))
    Changes {
      items: later.entries.filter_map((item, entry) => {
        change = try later.difference_since(earlier, item)
        if change.is_empty() {
          none
        } else {
          some(ItemChange { item, name: entry.item.name, change })
        }
      }),
    }
  })
}
