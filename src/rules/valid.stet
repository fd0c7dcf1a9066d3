// What's true of every state that the server can reach. Some of the rules' proofs start from it.
part of state

spec fn State.is_valid(self) -> Bool {
  @records_are_numbered() and @journeys_have_two_ends() and @deductibles_are_the_plans()
}

pub proof fn new_state_is_valid() { claim State {}.is_valid() }

pub spec fn State.records_are_numbered(self) -> Bool {
  every id: Text {
    every number: Int {
      if @records.row((id, number)) is not none { number <= @records.count_in(:under(id)) }
    }
  }
}

// Of the records that stand, only the first is a pickup, and only the last is a delivery.
pub spec fn State.journeys_have_two_ends(self) -> Bool {
  every id: Text { @has_two_ends(id) }
}

pub spec fn State.has_two_ends(self, id: Text) -> Bool {
  every number: Int {
    if @leg(id, number) is some((_, to)) {
      to is not :old_home and every later: Int {
        if number < later and @leg(id, later) is some((from, _)) {
          to is not :new_home and from is not :old_home
        }
      }
    }
  }
}

// Saving a record leaves every other record's leg as it was, and its own is the one that it gives.
pub proof fn one_leg_changes(before: State, after: State, id: Text, number: Int) {
  require after.records.differs_only_at(before.records, (id, number))

  claim every move: Text {
    every other: Int {
      (move == id and other == number) or after.leg(move, other) == before.leg(move, other)
    }
  }

  claim if after.records.row((id, number)) is some(saved) and after.leg(id, number) is some(leg) {
    leg == (contents(saved).from, contents(saved).to)
  }
}

// No record of this move stands in the way of a handover that starts at `from`.
pub spec fn State.can_leave(self, id: Text, from: Place) -> Bool {
  every number: Int {
    if @leg(id, number) is some((_, to)) { to is not :new_home and from is not :old_home }
  }
}

pub spec fn State.deductibles_are_the_plans(self) -> Bool {
  every id: Text {
    if @ledgers.row(id) is some(ledger) {
      @records.count_in(:under(id)) > 0 and @deductible_of(id) == contents(ledger).deductible
    }
  }
}

pub spec fn State.deductible_of(self, id: Text) -> Amount? {
  plan_in(@moves.row(id))?.terms.deductible
}
