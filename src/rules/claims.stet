// The rules about a move's claims.
part of state

inline fn plans_deductible(before: State, after: State) -> Bool {
  after.ledgers.all_changes(before.ledgers, (id, _, now) => {
    now is not some(ledger)
      or (after.moves.get(id) is some(move)
        and contents(move).plan?.terms.deductible == contents(ledger).deductible)
  })
}

inline fn decisions_stand(before: State, after: State) -> Bool {
  after.ledgers.all_changes(before.ledgers, (_, was, now) => {
    was is not some(earlier)
      or (now is some(later) and keeps_decisions(contents(earlier), contents(later)))
  })
}

fn keeps_decisions(was: Ledger, now: Ledger) -> Bool {
  was.claims.size <= now.claims.size and every i in 0..was.claims.size {
    was.claims[i].decision is none or now.claims[i] == was.claims[i]
  }
}

inline fn decided_by_adjuster(before: State, after: State, tx: Tx) -> Bool {
  tx.role == Role.adjuster.number or after.ledgers.all_changes(before.ledgers, (_, was, now) => {
    decided_count(now) == decided_count(was)
  })
}

fn decided_count(stored: Private<Ledger>?) -> Int {
  if stored is some(ledger) {
    contents(ledger).claims.count(one => one.decision is not none)
  } else {
    0
  }
}
