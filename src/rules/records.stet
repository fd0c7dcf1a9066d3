// The rules about handover records.
part of state

inline fn closed_is_fixed(before: State, after: State) -> Bool {
  after.records.all_old_rows(before.records, stored => contents(stored).closing is none)
}

inline fn entries_are_fixed(before: State, after: State) -> Bool {
  after.records.all_changes(before.records, (_, was, now) => {
    was is not some(earlier) or (now is some(later) and has_same_entries(earlier, later))
  })
}

fn has_same_entries(earlier: Private<Record>, later: Private<Record>) -> Bool {
  (was, now) = (contents(earlier), contents(later))
  earlier.owner == later.owner
    and now.from == was.from
    and now.to == was.to
    and now.recorded == was.recorded
    and now.author_role == was.author_role
    and now.entries == was.entries
}

inline fn signed_by_customer(before: State, after: State, tx: Tx) -> Bool {
  after.records.all_changes(before.records, (_, _, now) => {
    if now is some(stored) and contents(stored).closing is some(:countersigned(signature)) {
      signature == Signature { by: tx.user_id, at: tx.now } and stored.owner == tx.user_id
    } else {
      true
    }
  })
}

inline fn refused_by_customer(before: State, after: State, tx: Tx) -> Bool {
  after.records.all_changes(before.records, (_, was, now) => {
    refusal_in(now) == refusal_in(was)
      or (refusal_in(was) is none
        and refusal_in(now)?.by == tx.user_id
        and refusal_in(now)?.at == tx.now
        and now?.owner == tx.user_id)
  })
}

fn refusal_in(stored: Private<Record>?) -> Statement? { contents(try stored).refusal }

// Only a record that's ruled on can have corrections, so this covers those too.
inline fn ruled_by_adjuster(before: State, after: State, tx: Tx) -> Bool {
  after.records.all_changes(before.records, (_, was, now) => {
    if now is some(later) and contents(later).closing is some(:ruled(ruling)) {
      tx.role == Role.adjuster.number
        and ruling.by == tx.user_id
        and ruling.at == tx.now
        and was is some(earlier)
        and is_refused_or_overdue(contents(earlier), tx.now)
    } else {
      true
    }
  })
}

// This is what makes an open record disputed. It leaves out whether the record is open, since the
// rules also ask it of one that's just been withdrawn.
fn is_refused_or_overdue(record: Record, now: Moment) -> Bool {
  record.refusal is not none or record.recorded.at + 24h * 7 <= now
}

inline fn recorded_in_own_name(before: State, after: State, tx: Tx) -> Bool {
  after.records.all_changes(before.records, (_, was, now) => {
    stored = now else return true
    record = contents(stored)
    was is not none
      or (record.author_role is :crew | :adjuster
        and record.author_role.number == tx.role
        and record.recorded == Signature { by: tx.user_id, at: tx.now })
  })
}

inline fn withdrawn_by_right_role(before: State, after: State, tx: Tx) -> Bool {
  after.records.all_changes(before.records, (_, _, now) => {
    stored = now else return true
    record = contents(stored)
    record.closing is not some(:withdrawn(withdrawal))
      or ((record.author_role.number == tx.role or adjuster_settles(record, tx))
        and withdrawal.by == tx.user_id
        and withdrawal.at == tx.now)
  })
}

fn adjuster_settles(record: Record, tx: Tx) -> Bool {
  tx.role == Role.adjuster.number
    and is_refused_or_overdue(record, tx.now)
    and record.from is not :old_home
}

// A claim is valued from the pickup's copy of an item, so this ties it to what was declared.
inline fn records_list_inventory(before: State, after: State) -> Bool {
  after.records.all_changes(before.records, ((id, _), was, now) => {
    was is not none
      or now is not some(added)
      or (after.moves.get(id) is some(move)
        and lists_items(contents(added).entries, contents(move).items))
  })
}

pub fn lists_items(entries: Map<ItemNumber, Entry>, items: Map<ItemNumber, Item>) -> Bool {
  items.all((number, item) => entries.get(number)?.item == item)
    and entries.all((number, _) => items.has(number))
}

// The customer may not look over an item that's said to be carried over, so that has to be true.
inline fn carried_from_previous(before: State, after: State) -> Bool {
  after.records.all_changes(before.records, ((id, _), was, now) => {
    was is not none
      or now is not some(added)
      or before.supports_carrying(id, contents(added).entries)
  })
}

// This finds the previous record for itself, and doesn't use `Journey`, so that a slip there shows.
pub fn State.supports_carrying(self, id: Text, entries: Map<ItemNumber, Entry>) -> Bool {
  claim if every _, entry in entries { not entry.carried_over } { result }
  claim every number: Int {
    if @leg(id, number) is not none
        and every later: Int { later <= number or @leg(id, later) is none }
        and @records.row((id, number)) is some(previous)
        and are_carried_from(contents(previous), entries) {
      result
    }
  }

  if entries.all((_, entry) => not entry.carried_over) { return true }
  latest =
    @records.keys_in(:under(id)).last_where(key => @leg(id, key.1) is not none) else return false
  @records.read(latest, previous => are_carried_from(contents(previous), entries)) == true
}

pub fn are_carried_from(previous: Record, entries: Map<ItemNumber, Entry>) -> Bool {
  entries.all((number, entry) => {
    not entry.carried_over
      or (previous.entries.get(number) is some(earlier)
        and entry.condition == (previous.corrections.get(number) else earlier.condition))
  })
}

// The cover is fixed from then on, so an item that had none could never be claimed for.
inline fn pickup_is_covered(before: State, after: State) -> Bool {
  after.records.all_changes(before.records, ((id, _), was, now) => {
    was is not none
      or now is not some(added)
      or contents(added).from is not :old_home
      or (after.moves.get(id) is some(move) and is_covered(contents(move)))
  })
}

pub fn is_covered(move: Move) -> Bool {
  plan = move.plan else return false
  plan.terms.pays is :weight(_) or move.items.all((_, item) => item.declared_value is not none)
}

// Otherwise a new record could take the place of a countersigned one, without changing it.
inline fn one_pickup_and_delivery(before: State, after: State) -> Bool {
  after.records.all_changes(before.records, ((id, _), was, now) => {
    was is not none or now is not some(added) or before.takes_handover(id, contents(added).from)
  })
}

fn State.takes_handover(self, id: Text, from: Place) -> Bool {
  claim if @can_leave(id, from) { result }

  @records.keys_in(:under(id)).all(((_, number)) => {
    @leg(id, number) is not some((_, to)) or (to is not :new_home and from is not :old_home)
  })
}

// Otherwise the pickup could be taken out from under a countersigned delivery, and leave nothing to
// value a claim from.
inline fn only_latest_is_withdrawn(before: State, after: State) -> Bool {
  after.records.all_changes(before.records, ((id, number), _, now) => {
    now is not some(stored)
      or contents(stored).closing is not some(:withdrawn(_))
      or before.has_no_leg_after(id, number)
  })
}

fn State.has_no_leg_after(self, id: Text, number: Int) -> Bool {
  claim if every later: Int { later <= number or @leg(id, later) is none } { result }

  @records.keys_in(:under(id)).all(((_, later)) => later <= number or @leg(id, later) is none)
}

// Otherwise a record's author could keep a dispute from the adjusters, and the customer might never
// be able to claim.
inline fn only_adjuster_withdraws_dispute(before: State, after: State, tx: Tx) -> Bool {
  after.records.all_changes(before.records, ((id, _), _, now) => {
    now is not some(stored)
      or contents(stored).closing is not some(:withdrawn(_))
      or not is_refused_or_overdue(contents(stored), tx.now)
      or adjuster_settles(contents(stored), tx)
      or not before.has_moved_on(id)
  })
}

fn State.has_moved_on(self, id: Text) -> Bool {
  claim if @has_only_pickups(id) { not result }

  @records.keys_in(:under(id)).any(key => {
    @records.read(key, stored => contents(stored).from is not :old_home) == true
  })
}

// Withdrawn records count too.
pub spec fn State.has_only_pickups(self, id: Text) -> Bool {
  opaque
  every number: Int {
    if @records.row((id, number)) is some(stored) { contents(stored).from is :old_home }
  }
}

// Returns where a record's goods came from and went to, unless it's missing or was withdrawn.
pub fn State.leg(self, id: Str, number: Int) -> (Place, Place)? {
  try @records.read((id, number), stored => {
    record = contents(stored)
    if record.closing is some(:withdrawn(_)) { none } else { some((record.from, record.to)) }
  })
}
