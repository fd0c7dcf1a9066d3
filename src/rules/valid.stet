// What's true of every state that the server can reach. Some of the rules' proofs start from it.
part of state

spec fn State.is_valid(self) -> Bool {
  @records_are_numbered() and @journeys_have_two_ends() and @deductibles_are_the_plans()
}

pub proof fn new_state_is_valid() { claim State {}.is_valid() }

pub spec fn State.records_are_numbered(self) -> Bool {
  every id: Text {
    every number: Int {
      if @records.row((id, number)) is not none { number <= @records.count_in(:under(id)) }
    }
  }
}

// Of the records that stand, only the first is a pickup, and only the last is a delivery.
pub spec fn State.journeys_have_two_ends(self) -> Bool {
  every id: Text { @has_two_ends(id) }
}

pub spec fn State.has_two_ends(self, id: Text) -> Bool {
  every number: Int {
    if @leg(id, number) is some((_, to)) {
      to is not :old_home and every later: Int {
        if number < later and @leg(id, later) is some((from, _)) {
          to is not :new_home and from is not :old_home
        }
      }
    }
  }
}

// No record of this move stands in the way of a handover that starts at `from`.
pub spec fn State.can_leave(self, id: Text, from: Place) -> Bool {
  every number: Int {
    if @leg(id, number) is some((_, to)) { to is not :new_home and from is not :old_home }
  }
}

pub spec fn State.deductibles_are_the_plans(self) -> Bool {
  every id: Text {
    if @ledgers.row(id) is some(ledger) {
      @records.count_in(:under(id)) > 0 and @deductible_of(id) == contents(ledger).deductible
    }
  }
}

pub spec fn State.deductible_of(self, id: Text) -> Amount? {
  plan_in(@moves.row(id))?.terms.deductible
}
