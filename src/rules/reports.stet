// The rules about reports of damage that's found on unpacking.
part of state

inline fn reports_are_fixed(before: State, after: State) -> Bool {
  after.reports.all_changes(before.reports, (_, was, now) => {
    earlier = was else return true
    later = now else return false
    contents(later).item == contents(earlier).item
      and contents(later).reported == contents(earlier).reported
  })
}

inline fn reported_by_customer(before: State, after: State, tx: Tx) -> Bool {
  after.reports.all_changes(before.reports, (_, was, now) => {
    stored = now else return true
    reported = contents(stored).reported
    was is not none
      or (stored.owner == tx.user_id and reported.by == tx.user_id and reported.at == tx.now)
  })
}

inline fn found_by_adjuster(before: State, after: State, tx: Tx) -> Bool {
  after.reports.all_changes(before.reports, (_, was, now) => {
    finding_in(now) == finding_in(was)
      or (finding_in(was) is none
        and tx.role == Role.adjuster.number
        and finding_in(now)?.by == tx.user_id
        and finding_in(now)?.at == tx.now)
  })
}

fn finding_in(stored: Private<Report>?) -> Observation? { contents(try stored).finding }
