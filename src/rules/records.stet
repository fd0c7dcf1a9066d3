// The rules about handover records.
part of state

inline fn closed_is_fixed(before: State, after: State) -> Bool {
  after.records.all_old_rows(before.records, stored => contents(stored).closing is none)
}

inline fn findings_are_fixed(before: State, after: State) -> Bool {
  after.records.all_changes(before.records, (_, was, now) => {
    was is not some(earlier) or (now is some(later) and has_same_findings(earlier, later))
  })
}

fn has_same_findings(earlier: Private<Record>, later: Private<Record>) -> Bool {
  (was, now) = (contents(earlier), contents(later))
  earlier.owner == later.owner
    and now.from == was.from
    and now.to == was.to
    and now.recorded == was.recorded
    and now.entries == was.entries
}

inline fn signed_by_customer(before: State, after: State, tx: Tx) -> Bool {
  after.records.all_changes(before.records, (_, _, now) => {
    if now is some(stored) and contents(stored).closing is some(:countersigned(signature)) {
      signature.by == tx.user_id and stored.owner == tx.user_id
    } else {
      true
    }
  })
}
