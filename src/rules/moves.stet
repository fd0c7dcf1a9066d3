// The rules about a move's customer and its cover.
part of state

inline fn booked_by_office(before: State, after: State, tx: Tx) -> Bool {
  tx.role == Role.office.number
    or after.moves.all_changes(before.moves, (_, was, _) => was is not none)
}

inline fn same_customer(before: State, after: State) -> Bool {
  after.moves.all_changes(before.moves, (_, was, now) => was is none or now?.owner == was?.owner)
}

// The other rules, and `MoveFile.read`, take a row's owner for the move's customer.
inline fn rows_are_customers(before: State, after: State) -> Bool {
  after.records.all_changes(before.records, ((id, _), _, now) => {
    now is not some(record) or after.customer_of(id) == record.owner
  })
    and after.reports.all_changes(before.reports, ((id, _), _, now) => {
      now is not some(report) or after.customer_of(id) == report.owner
    })
    and after.ledgers.all_changes(before.ledgers, (id, _, now) => {
      now is not some(ledger) or after.customer_of(id) == ledger.owner
    })
}

fn State.customer_of(self, id: Str) -> Text? { @moves.read(id, stored => copy stored.owner) }

// A plan may pay by an item's weight, so that mustn't come from the customer.
inline fn listed_by_crew(before: State, after: State, tx: Tx) -> Bool {
  is_crew = tx.role == Role.crew.number
  after.moves.all_changes(before.moves, (_, was, now) => {
    later = now else return true
    earlier = was else return contents(later).items.is_empty()
    (listed, items) = (contents(earlier).items, contents(later).items)
    listed.all((number, item) => {
      if items.get(number) is some(kept) { kept.is_same_but_for_value(item) } else { is_crew }
    }) and items.all((number, _) => is_crew or listed.has(number))
  })
}

inline fn chosen_by_customer(before: State, after: State, tx: Tx) -> Bool {
  after.moves.all_changes(before.moves, (_, was, now) => {
    later = now else return true
    later.owner == tx.user_id
      or (plan_in(now) == plan_in(was) and contents(later).items
        .all((number, item) => { item.declared_value == value_in(was, number) }))
  })
}

inline fn plan_is_on_offer(before: State, after: State) -> Bool {
  after.moves.all_changes(before.moves, (_, was, now) => {
    plan_in(now) == plan_in(was)
      or before.plans.keys_in(:all).any(id => before.plans.get(id) == plan_in(now))
  })
}

fn plan_in(stored: Private<Move>?) -> Plan? { contents(try stored).plan }

fn value_in(stored: Private<Move>?, number: ItemNumber) -> Amount? {
  contents(try stored).items.get(number)?.declared_value
}

inline fn plan_is_fixed(before: State, after: State) -> Bool {
  after.moves.all_changes(before.moves, (id, was, now) => {
    if before.records.count_under(id) > 0 and was is some(earlier) and now is some(later) {
      contents(later).plan == contents(earlier).plan
    } else {
      true
    }
  })
}

inline fn values_are_fixed(before: State, after: State) -> Bool {
  after.moves.all_changes(before.moves, (id, was, now) => {
    if before.records.count_under(id) > 0 and was is some(earlier) and now is some(later) {
      has_same_values(contents(earlier), contents(later))
    } else {
      true
    }
  })
}

fn has_same_values(was: Move, now: Move) -> Bool {
  now.items.all((number, item) => {
    was.items.get(number)?.declared_value is not some(declared) or item.declared_value == declared
  })
}

// The inventory is open only while a pickup could be recorded, so every handover has the same
// items.
inline fn inventory_is_fixed(before: State, after: State) -> Bool {
  after.moves.all_changes(before.moves, (id, was, now) => {
    before.takes_handover(id, :old_home)
      or was is not some(earlier)
      or (now is some(later) and contents(later).items == contents(earlier).items)
  })
}

// By then the customer may know what was lost, and could have it listed again at any price.
inline fn nothing_is_added_late(before: State, after: State) -> Bool {
  after.moves.all_changes(before.moves, (id, was, now) => {
    was is not some(earlier)
      or now is not some(later)
      or not before.has_moved_on(id)
      or contents(later).items.all((number, item) => contents(earlier).items.get(number) == item)
  })
}

// Nobody could claim for an item that had left the inventory, and no adjuster could put it back.
inline fn recorded_items_stay(before: State, after: State) -> Bool {
  after.moves.all_changes(before.moves, (id, was, now) => {
    earlier = was else return true
    later = now else return false
    contents(earlier).items.all((number, _) => {
      contents(later).items.has(number) or not before.is_recorded(id, number)
    })
  })
}

fn State.is_recorded(self, id: Text, item: ItemNumber) -> Bool {
  claim if @is_on_no_record(id, item) { not result }

  @records.keys_in(:under(id)).any(key => {
    @records.read(key, stored => contents(stored).entries.has(item)) == true
  })
}

// Withdrawn records count too.
pub spec fn State.is_on_no_record(self, id: Text, item: ItemNumber) -> Bool {
  every number: Int {
    if @records.row((id, number)) is some(stored) { not contents(stored).entries.has(item) }
  }
}
