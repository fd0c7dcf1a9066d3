// Reading and saving one move's rows, and putting its journey and its evidence together from them.
import error
import server/private_rows { Private, Reader }
import ./evidence { Evidence }
import ./item { ItemNumber }
import ./journey { Journey, RecordNumber, Stop }
import ./ledger { Claim, Ledger }
import ./move { Move }
import ./record { Record }
import ./report { Report, ReportNumber }
import ./state { one_leg_changes, State }

// The right to one move's rows, which is the only way that a handler can look inside them.
pub check MoveFile { pub readonly id: Text, reader: Reader }

// Only `Viewer.open` can call this, since the claim in main.stet lets no handler make a Reader.
pub fn MoveFile.new(id: Str, take reader: Reader) -> MoveFile { MoveFile { id, reader } }

pub fn MoveFile.customer(self) -> Str { @reader.owner }

pub fn MoveFile.read<T>(self, stored: Private<T>) -> read T {
  stored.read(@reader) else panic("all of a move's rows belong to its customer")
}

pub fn MoveFile.move(self, state: State) -> Move {
  @read(state.moves.get(@id) else panic("a move is never removed"))
}

pub fn MoveFile.save_move(self, edit state: State, take move: Move) {
  state.moves.put(@id, Private(@customer(), move))
}

pub fn MoveFile.journey(self, state: State) -> Journey {
  claim result.records_made == state.records.count_in(:under(@id))
  claim result.has_moved_on == not state.has_only_pickups(@id)

  // The stops are just the records that stand, and the last of them is the latest.
  claim every stop in result.stops { state.leg(@id, stop.record)?.1 == stop.place }
  claim every number: Int {
    if state.leg(@id, number) is not none {
      result.stops.size > 0 and number <= result.stops[result.stops.size - 1].record
    }
  }

  claim if result.stops.is_empty() { state.can_leave(@id, :old_home) }
  claim if state.journeys_have_two_ends() and result.place() is not :new_home {
    state.can_leave(@id, result.place())
  }

  var stops = List<Stop>()
  keys = state.records.keys_in(:under(@id))
  for done, key in keys {
    invariant every stop in stops { state.leg(@id, stop.record)?.1 == stop.place }
    invariant every i in 0..done {
      if state.leg(@id, keys[i].1) is not none {
        stops.size > 0 and keys[i].1 <= stops[stops.size - 1].record
      }
    }

    _ = state.records.read(key, stored => {
      record = @read(stored)
      if record.status() is not :withdrawn { stops.push(Stop { record: key.1, place: record.to }) }
    })
  }

  has_moved_on =
    keys.any(key => state.records.read(key, stored => @read(stored).from is not :old_home) == true)
  Journey { stops, records_made: state.records.count_under(@id), has_moved_on }
}

pub fn MoveFile.record(self, state: State, number: RecordNumber) -> Record {
  @read(error.found(state.records.get((@id, number))))
}

// Whether any of the move's records lists the item, even one that was withdrawn.
pub fn MoveFile.is_recorded(self, state: State, item: ItemNumber) -> Bool {
  claim result == not state.is_on_no_record(@id, item)

  state.records.keys_in(:under(@id)).any(key => {
    state.records.read(key, stored => @read(stored).entries.has(item)) == true
  })
}

// The claims here and below are what the proofs of `State.rules` need (rules/valid.stet).
pub fn MoveFile.add_record(self, edit state: State, take record: Record) -> RecordNumber {
  claim if (old state).records_are_numbered()
      and (old state).journeys_have_two_ends()
      and (old state).can_leave(@id, old record.from)
      and old record.to is not :old_home {
    state.journeys_have_two_ends()
  }

  number = state.records.count_under(@id) + 1
  state.records.insert((@id, number), Private(@customer(), record))
  proof one_leg_changes(old state, state, @id, number)
  number
}

pub fn MoveFile.save_record(self, edit state: State, number: RecordNumber, take record: Record) {
  claim state.records.differs_only_at((old state).records, (@id, number))
  claim state.records.row((@id, number)) is some(stored)
    and identical(stored, Private(@customer(), old record))
  claim if (old state).journeys_have_two_ends()
      and (old state).leg(@id, number) == (old record.from, old record.to) {
    state.journeys_have_two_ends()
  }

  state.records.put((@id, number), Private(@customer(), record))
  proof one_leg_changes(old state, state, @id, number)
}

pub fn MoveFile.evidence(self, state: State) -> Evidence {
  claim if succeeds {
    state.deductible_of(@id) == result.terms.deductible and state.records.count_in(:under(@id)) > 0
  }

  claim if succeeds and state.journeys_have_two_ends() {
    every filed: Claim {
      if (if state.is_valued_from(
        @id, result.terms, result.pickup, result.delivery, filed,
      ) returns is_valued {
        is_valued
      }) and state.supports(@id, filed) returns holds {
        holds
      }
    }
  }

  (pickup, delivery) = @journey(state).ends()
  plan = @move(state).plan else panic("nothing is picked up without a plan")
  Evidence(plan.terms, @record(state, pickup), @record(state, delivery))
}

pub fn MoveFile.report(self, state: State, number: ReportNumber) -> Report {
  @read(error.found(state.reports.get((@id, number))))
}

pub fn MoveFile.reports_on(self, state: State, item: ItemNumber) -> List<Report> {
  claim identical(result, state.reports_on(@id, item))

  state.reports.all_with_key(it => it.item, (@id, item)).values().map(stored => @read(stored))
}

pub fn MoveFile.reports_on_each(
  self,
  state: State,
  items: [ItemNumber],
) -> Map<ItemNumber, List<Report>> {
  claim every item in items { result.has(item) }
  claim every item, reports in result { identical(reports, state.reports_on(@id, item)) }

  var found = Map<ItemNumber, List<Report>>()
  for item in items { found[item] = @reports_on(state, item) }

  found
}

pub fn MoveFile.add_report(self, edit state: State, take report: Report) -> ReportNumber {
  claim if (old state).journeys_have_two_ends() { state.journeys_have_two_ends() }

  number = state.reports.count_under(@id) + 1
  state.reports.insert((@id, number), Private(@customer(), report))
  number
}

pub fn MoveFile.save_report(self, edit state: State, number: ReportNumber, take report: Report) {
  claim if (old state).journeys_have_two_ends() { state.journeys_have_two_ends() }

  state.reports.put((@id, number), Private(@customer(), report))
}

// It's none until the first claim is filed.
pub fn MoveFile.ledger(self, state: State) -> Ledger? { @read(try state.ledgers.get(@id)) }

pub fn MoveFile.save_ledger(self, edit state: State, take ledger: Ledger) {
  claim state.ledgers.differs_only_at((old state).ledgers, @id)
  claim state.ledgers.row(@id) is some(stored)
    and identical(stored, Private(@customer(), old ledger))
  claim if (old state).journeys_have_two_ends() { state.journeys_have_two_ends() }
  claim if (old state).deductibles_are_the_plans()
      and (old state).deductible_of(@id) == old ledger.deductible
      and (old state).records.count_in(:under(@id)) > 0 {
    state.deductibles_are_the_plans()
  }

  state.ledgers.put(@id, Private(@customer(), ledger))

  // These save the proof a long search.
  prove every id: Text { state.deductible_of(id) == (old state).deductible_of(id) }
  prove every id: Text {
    id == @id or identical(state.ledgers.row(id), (old state).ledgers.row(id))
  }
}
