// The rules about a move's customer and its cover.
part of state

inline fn same_customer(before: State, after: State) -> Bool {
  after.moves.all_changes(before.moves, (_, was, now) => was is none or now?.owner == was?.owner)
}

inline fn plan_is_fixed(before: State, after: State) -> Bool {
  after.moves.all_changes(before.moves, (id, was, now) => {
    if before.records.count_under(id) > 0 and was is some(earlier) and now is some(later) {
      contents(later).plan == contents(earlier).plan
    } else {
      true
    }
  })
}

inline fn values_are_fixed(before: State, after: State) -> Bool {
  after.moves.all_changes(before.moves, (id, was, now) => {
    if before.records.count_under(id) > 0 and was is some(earlier) and now is some(later) {
      has_same_values(contents(earlier), contents(later))
    } else {
      true
    }
  })
}

fn has_same_values(was: Move, now: Move) -> Bool {
  now.items.all((number, item) => {
    was.items.get(number)?.declared_value is not some(declared) or item.declared_value == declared
  })
}
