// A household's move: what's being moved, and the cover that the customer chose for it.
import error
import server/store
import ./item { Item, ItemNumber }
import ./journey { Journey }
import ./state { is_covered }
import ./terms { Amount, Plan }
import ./valuation

pub const max_items = 2_000

pub type Address = Text
  where not it.is_blank() and it.char_count() <= 300, "must have 1 to 300 characters"

// `plan` is a copy, so that retiring a plan changes nothing for those who chose it.
pub type Move {
  pub readonly origin: Address,
  pub readonly destination: Address,
  pub readonly items: Map<ItemNumber, Item> = Map(),
  next_item: ItemNumber = 1,
  pub plan: Plan? = none,
}
  // So a new item never takes the place of one that's listed.
  claim every number, _ in @items { number < @next_item }

pub Move is store.Row
pub Move is Equal

pub fn Move.new(origin: Address, destination: Address) -> Move { Move { origin, destination } }

pub fn Move.value_of(self, number: ItemNumber) -> Amount? { @items.get(number)?.declared_value }

pub spec fn Move.has_cover_of(self, was: Move) -> Bool {
  @plan == was.plan and every number: ItemNumber { @value_of(number) == was.value_of(number) }
}

pub spec fn Move.keeps_items_of(self, was: Move) -> Bool {
  every number, item in was.items {
    @items.get(number) is some(kept) and kept.is_same_but_for_value(item)
  }
}

pub fn Move.add_item(edit self, take item: Item) -> ItemNumber {
  claim @keeps_items_of(old self)
  claim if old item.declared_value is none { @has_cover_of(old self) }

  if @items.size >= max_items {
    fail error.conflict("A move has at most {max_items} items.", code: "too_many_items")
  }

  number = @next_item
  @items[number] = item
  @next_item += 1
  number
}

pub fn Move.remove_item(edit self, number: ItemNumber) {
  claim if succeeds { not @items.has(number) }
  claim every other, item in old @items { other == number or @items.get(other) == item }
  claim every other, item in @items { (old @items).get(other) == item }

  if not @items.has(number) { fail error.not_found() }
  @items.retain((listed, _) => listed != number)
}

// An item that's added after a withdrawn pickup still needs its first value.
pub fn Move.declare_values(edit self, journey: Journey, values: Map<ItemNumber, Amount>) {
  claim @plan == old @plan and @has_items_of(old self)
  claim if succeeds {
    every number: ItemNumber {
      @value_of(number) == (values.get(number) else (old self).value_of(number))
    }
  }

  claim if succeeds { journey.stops.is_empty() and not journey.has_moved_on }
  claim if journey.records_made > 0 { @keeps_values_of(old self) }

  journey.check_takes_additions()
  for number, value in values {
    invariant @has_items_of(old self)
    invariant every other: ItemNumber {
      @value_of(other)
        == if values.has(other) and not _rest.has(other) {
          values.get(other)
        } else {
          (old self).value_of(other)
        }
    }

    invariant if journey.records_made > 0 { @keeps_values_of(old self) }

    edit item = @items.get(number) else fail unknown_item(number)
    if item.declared_value is not none { journey.check_cover_open() }
    item.declared_value = value
  }
}

spec fn Move.has_items_of(self, was: Move) -> Bool {
  @keeps_items_of(was) and every number: ItemNumber { @items.has(number) == was.items.has(number) }
}

spec fn Move.keeps_values_of(self, was: Move) -> Bool {
  every number: ItemNumber {
    was.value_of(number) is none or @value_of(number) == was.value_of(number)
  }
}

pub fn Move.check_ready_for_pickup(self) {
  claim succeeds == (not @items.is_empty() and is_covered(self))

  if @items.is_empty() {
    fail error.conflict("The inventory is empty.", code: "no_items")
  }

  plan = @plan else fail error.conflict("The customer hasn't chosen a plan.", code: "no_plan")
  for number, item in @items {
    if valuation.cover(plan.terms, item) is none {
      fail error.conflict("Item {number} needs a declared value.", code: "value_not_declared")
    }
  }
}

pub fn unknown_item(number: ItemNumber) -> error.Error {
  error.bad_request("Item {number} isn't on the inventory.", code: "unknown_item")
}
