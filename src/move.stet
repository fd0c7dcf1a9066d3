// A household's move: what's being moved, and the cover that the customer chose for it.
import error
import ./item { Item, ItemNumber }
import ./journey { Journey }
import ./terms { Amount, Plan }
import ./valuation

pub const max_items = 2_000

pub type Address = Text
  where not it.is_blank() and it.char_count() <= 300, "must have 1 to 300 characters"

// `plan` is a copy, so that retiring a plan changes nothing for those who chose it.
pub data Move {
  origin: Address,
  destination: Address,
  items: Map<ItemNumber, Item> = Map(),
  next_item: ItemNumber = 1,
  plan: Plan? = none,
}

pub fn Move.add_item(edit self, take item: Item) -> ItemNumber {
  if @items.size >= max_items {
    fail error.conflict("A move has at most {max_items} items.", code: "too_many_items")
  }

  number = @next_item
  @items[number] = item
  @next_item += 1
  number
}

pub fn Move.remove_item(edit self, number: ItemNumber) {
  if not @items.has(number) { fail error.not_found() }
  @items.retain((listed, _) => listed != number)
}

// An item that's added after a withdrawn pickup still needs its first value.
pub fn Move.declare_values(edit self, journey: Journey, values: Map<ItemNumber, Amount>) {
  claim @plan == old @plan

  journey.check_inventory_open()
  for number, value in values {
    edit item = @items.get(number) else fail unknown_item(number)
    if item.declared_value is not none { journey.check_cover_open() }
    item.declared_value = value
  }
}

pub fn Move.check_ready_for_pickup(self) {
  if @items.is_empty() {
    fail error.conflict("The inventory is empty.", code: "no_items")
  }

  plan = @plan else fail error.conflict("The customer hasn't chosen a plan.", code: "no_plan")
  for number, item in @items {
    if valuation.cover(plan.terms, item) is none {
      fail error.conflict("Item {number} needs a declared value.", code: "value_not_declared")
    }
  }
}

pub fn unknown_item(number: ItemNumber) -> error.Error {
  error.bad_request("Item {number} isn't on the inventory.", code: "unknown_item")
}
