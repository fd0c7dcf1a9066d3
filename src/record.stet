// The record of one handover: the condition of every item, as its author found it. The author is
// a crew member, or an adjuster in the crew's place.
import error
import json { Json }
import server/store
import ./condition { compare, Condition, Difference, keeps_marks }
import ./item { Item, ItemNumber, Pounds }
import ./journey { Place }
import ./move { Move, unknown_item }
import ./person { Role, Signature, Statement }
import ./state { lists_items }

const time_to_answer = 168h  // a week

// The item is a copy, and so is a condition that's carried over, so that a record holds all that
// the customer is asked to sign for. A later ruling on the previous record doesn't reach it.
pub data Entry { item: Item, condition: Condition, carried_over: Bool = false }

// What a new record or a ruling says of one item. `drops_marks` is true if its author means to take
// marks off the item.
pub data SentCondition { condition: Condition, drops_marks: Bool = false }

pub type Closing = countersigned(Signature) | ruled(Statement) | withdrawn(Statement)
pub Closing is Json { tag = :member("as") }

// What its author wrote is never edited, so a record's number stands for exactly what's signed.
pub type Record {
  pub readonly from: Place,
  pub readonly to: Place,
  pub readonly entries: Map<ItemNumber, Entry>,
  pub readonly recorded: Signature,
  pub readonly refusal: Statement? = none,
  pub readonly closing: Closing? = none,
  pub readonly corrections: Map<ItemNumber, Condition> = Map(),
  pub readonly ruled_weights: Map<ItemNumber, Pounds> = Map(),
  pub readonly author_role: Role = :crew,  // Records that were saved without this are the crew's.
}
  // Only a ruling corrects a record, so a countersigned one stands as its author wrote it.
  claim @corrections.is_empty() or @closing is some(:ruled(_))
  claim @ruled_weights.is_empty() or (@closing is some(:ruled(_)) and @from is :old_home)

pub Record is store.Row
pub Record is Equal

pub fn Record.new(
  from: Place,
  to: Place,
  take entries: Map<ItemNumber, Entry>,
  recorded: Signature,
  author_role: Role,
) -> Record {
  claim result.from == from and result.to == to and identical(result.entries, old entries)
  claim result.recorded == recorded and result.author_role == author_role
  claim result.refusal is none and result.closing is none

  Record { from, to, entries, recorded, author_role }
}

pub type Status = unanswered | refused | countersigned | ruled | withdrawn
pub Status is Json

pub fn Record.status(self) -> Status {
  match @closing {
    none => if @refusal is none { :unanswered } else { :refused }
    some(:countersigned(_)) => :countersigned
    some(:ruled(_)) => :ruled
    some(:withdrawn(_)) => :withdrawn
  }
}

pub fn Record.is_binding(self) -> Bool { @status() is :countersigned | :ruled }

// When the record was countersigned or ruled on.
pub fn Record.binding_from(self) -> Moment? {
  match try @closing {
    :countersigned(signature) => signature.at
    :ruled(ruling) => ruling.at
    :withdrawn(_) => none
  }
}

// An item's condition as it stands, after any ruling. It's none if the record has no such item.
pub fn Record.condition_of(self, number: ItemNumber) -> Condition? {
  entry = try @entries.get(number)
  @corrections.get(number) else entry.condition
}

// The proofs' own version of that, so that a slip there shows.
spec fn Record.standing(self, number: ItemNumber, entry: Entry) -> Condition {
  @corrections.get(number) else entry.condition
}

// An item with its weight as it stands, after any ruling.
pub fn Record.item_of(self, number: ItemNumber) -> Item? {
  item = (try @entries.get(number)).item
  Item { ..item, weight_lb: @ruled_weights.get(number) else item.weight_lb }
}

// Returns none unless both records have the item. Only a withdrawn one can have other items.
pub fn Record.difference_since(self, earlier: Record, number: ItemNumber) -> Difference? {
  compare(try earlier.condition_of(number), try @condition_of(number))
}

pub fn Record.countersign(edit self, signature: Signature) {
  claim succeeds == (old @closing is none)
  claim if succeeds { @closing == :countersigned(signature) }

  @check_open()
  @closing = :countersigned(signature)
}

// The record stays open, so the customer can still change their mind.
pub fn Record.refuse(edit self, refusal: Statement) {
  claim succeeds == (old @closing is none and old @refusal is none)
  claim if succeeds { @refusal == refusal and @closing is none }

  @check_open()
  if @refusal is not none {
    fail error.conflict("You've already refused to sign.", code: "already_refused")
  }

  @refusal = refusal
}

// An open record is disputed once the customer has refused it, or has had time to answer. A closed
// one never is.
pub fn Record.is_disputed(self, now: Moment) -> Bool {
  // So every record in the list of disputes is one.
  claim if @disputed_from() is some(from) and from <= now { result }

  // A refusal's date isn't compared, so that it still counts if the clock is set back.
  @closing is none and (@refusal is not none or @answer_due() <= now)
}

// When the dispute began, or will if there's no answer. It's none for a closed record.
pub fn Record.disputed_from(self) -> Moment? {
  // Whatever the customer does, an open record comes before the adjusters within a week.
  claim if @closing is none { result is some(from) and from <= @recorded.at + 24h * 7 }

  if @closing is not none { return none }
  if @refusal is some(refusal) { min(refusal.at, @answer_due()) } else { @answer_due() }
}

fn Record.answer_due(self) -> Moment { @recorded.at + time_to_answer }

pub fn Record.rule_on(
  edit self,
  ruling: Statement,
  take corrections: Map<ItemNumber, SentCondition>,
  take weights: Map<ItemNumber, Pounds>,
) {
  claim if succeeds {
    @closing == :ruled(ruling)
      and @corrections.keys() == (old corrections).keys()
      and every number, sent in old corrections { @corrections.get(number) == sent.condition }
      and identical(@ruled_weights, old weights)
  }

  // No item loses a mark unless the adjuster said so.
  claim if succeeds {
    every number, entry in @entries {
      (old corrections).get(number)?.drops_marks == true
        or keeps_marks(entry.condition, @standing(number, entry))
    }
  }

  // A customer who won't answer can't hold up a ruling for more than a week.
  claim if old @closing is none
      and (@refusal is not none or @recorded.at + 24h * 7 <= ruling.at)
      and every number, _ in old corrections { @entries.has(number) }
      and ((old weights).is_empty() or @from is :old_home)
      and every number, _ in old weights { @entries.has(number) }
      and (old self).has_marks_kept(old corrections) {
    succeeds
  }

  @check_open()
  if not @is_disputed(ruling.at) {
    fail error.conflict("The customer still has time to answer.", code: "not_disputed")
  }

  error.check(
    weights.is_empty() or @from is :old_home,
    "Only a ruling on a pickup can correct a weight.",
    code: "not_a_pickup",
  )

  @check_has_all(corrections.keys())
  @check_has_all(weights.keys())
  @check_marks_kept(corrections)
  @closing = :ruled(ruling)
  @corrections = conditions_in(corrections)
  @ruled_weights = weights
}

// `drops_marks` isn't saved.
fn conditions_in(take sent: Map<ItemNumber, SentCondition>) -> Map<ItemNumber, Condition> {
  claim result.keys() == (old sent).keys()
  claim every number: ItemNumber { result.get(number) == (old sent).get(number)?.condition }

  var conditions = Map<ItemNumber, Condition>()
  for done, (number, one) in take sent.into_list() {
    invariant conditions.keys() == (old sent).keys()[..done]
    invariant every other, condition in conditions { (old sent).get(other)?.condition == condition }

    conditions[number] = take one.condition
  }

  conditions
}

fn Record.check_has_all(self, numbers: [ItemNumber]) {
  if numbers.first_where(number => not @entries.has(number)) is some(number) {
    fail unknown_item(number)
  }
}

// A condition that's sent takes the place of this record's whole, so a mark that it doesn't repeat
// would be lost.
fn Record.check_marks_kept(self, conditions: Map<ItemNumber, SentCondition>) {
  claim succeeds == @has_marks_kept(conditions)

  for number, sent in conditions {
    if not sent.drops_marks and @condition_of(number)?.mark_left_off(sent.condition) is some(mark) {
      fail error.conflict(
        "Item {number} has a {mark.severity} {mark.kind} ({mark.area}). Repeat it or set drops_marks.",
        code: "mark_left_off",
      )
    }
  }
}

spec fn Record.has_marks_kept(self, conditions: Map<ItemNumber, SentCondition>) -> Bool {
  every number, sent in conditions {
    sent.drops_marks
      or @entries.get(number) is not some(entry)
      or keeps_marks(@standing(number, entry), sent.condition)
  }
}

// This is how a record is taken back: it stays on file, and another can be made in its place.
// `Viewer.check_can_withdraw` says who may do it, and when.
pub fn Record.withdraw(edit self, withdrawal: Statement) {
  claim succeeds == (old @closing is none)
  claim if succeeds { @closing == :withdrawn(withdrawal) }
  claim @refusal == old @refusal and @recorded == old @recorded and @author_role == old @author_role
  claim @from == old @from and @to == old @to and identical(@entries, old @entries)

  @check_open()
  @closing = :withdrawn(withdrawal)
}

pub fn Record.check_open(self) {
  if @closing is not none {
    fail error.conflict("The record is {@status()}, and can't change.", code: "record_closed")
  }
}

// An item that's left out isn't taken to be sound, or lost. It's carried over if there's a
// record to carry from, and otherwise the new one is refused.
pub fn entries_for(
  move: Move,
  conditions: Map<ItemNumber, SentCondition>,
  carried_from: Record?,
) -> Map<ItemNumber, Entry> {
  claim succeeds
    == (every number, _ in conditions { move.items.has(number) }
      and every number, _ in move.items {
        conditions.has(number) or (carried_from is some(previous) and previous.entries.has(number))
      }
      and (carried_from is not some(previous) or previous.has_marks_kept(conditions)))

  claim if succeeds { lists_items(result, move.items) }
  claim if succeeds {
    every number, entry in result { entry.is_as_sent(number, conditions, carried_from) }
  }

  // On a record of only what changed, no item loses a mark unless the author said so.
  claim if succeeds and carried_from is some(previous) {
    every number, entry in result {
      conditions.get(number)?.drops_marks == true
        or previous.entries.get(number) is not some(earlier)
        or keeps_marks(previous.standing(number, earlier), entry.condition)
    }
  }

  for number, _ in conditions {
    if not move.items.has(number) { fail unknown_item(number) }
  }

  var entries = Map<ItemNumber, Entry>()
  for number, item in move.items {
    invariant every other: ItemNumber {
      if move.items.has(other) and not _rest.has(other) {
        entries.get(other) is some(entry)
          and identical(entry.item, move.items[other])
          and entry.is_as_sent(other, conditions, carried_from)
      } else {
        not entries.has(other)
      }
    }

    condition = conditions.get(number)?.condition
      else carried_from?.condition_of(number)
      else fail error.bad_request("Item {number} has no condition.", code: "item_left_out")
    entries[number] = Entry { item, condition, carried_over: not conditions.has(number) }
  }

  if carried_from is some(previous) { previous.check_marks_kept(conditions) }
  entries
}

// An item that's listed has just what was sent. Any other has the previous record's condition, as
// corrected, and says so.
spec fn Entry.is_as_sent(
  self,
  number: ItemNumber,
  conditions: Map<ItemNumber, SentCondition>,
  carried_from: Record?,
) -> Bool {
  if conditions.get(number) is some(sent) {
    return not @carried_over and @condition == sent.condition
  }

  @carried_over
    and carried_from is some(previous)
    and previous.entries.get(number) is some(entry)
    and @condition == (previous.corrections.get(number) else entry.condition)
}
