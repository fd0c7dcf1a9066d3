// The record of one handover: the condition of every item, as a crew member found it.
import error
import ./condition { Condition }
import ./item { Item, ItemNumber }
import ./journey { Place }
import ./move { Move, unknown_item }
import ./person { Signature }

// The item is a copy, so that a record holds all that the customer is asked to sign for.
pub data Entry { item: Item, condition: Condition }

pub data Record { from: Place, to: Place, entries: Map<ItemNumber, Entry>, recorded: Signature }

// An item that the crew leaves out isn't taken to be sound, or lost: the record is refused.
pub fn entries_for(move: Move, conditions: Map<ItemNumber, Condition>) -> Map<ItemNumber, Entry> {
  for number, _ in conditions {
    if not move.items.has(number) { fail unknown_item(number) }
  }

  var entries = Map<ItemNumber, Entry>()
  for number, item in move.items {
    condition = conditions.get(number)
      else fail error.bad_request("Item {number} has no condition.", code: "item_left_out")
    entries[number] = Entry { item, condition }
  }

  entries
}
