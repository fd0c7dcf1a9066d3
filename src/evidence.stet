// What a claim is valued from: the plan's terms, and the records of the pickup and the delivery.
import error
import ./condition { Condition, Difference }
import ./item { by_number, ItemNumber }
import ./move { unknown_item }
import ./record { Record }
import ./report { Report, Unpacking }
import ./state { value_between }
import ./terms { Terms }
import ./valuation { Valuation }

pub type Evidence {
  pub readonly terms: Terms,
  pub readonly pickup: Record,
  pub readonly delivery: Record,
}
  claim @pickup.from is :old_home and @delivery.to is :new_home
  claim @pickup.is_binding() and @delivery.is_binding()

pub fn Evidence.new(terms: Terms, take pickup: Record, take delivery: Record) -> Evidence {
  require pickup.from is :old_home and delivery.to is :new_home

  claim succeeds == [old pickup.closing, old delivery.closing].all(
    closing => closing is some(:countersigned(_) | :ruled(_))
  )

  if not (pickup.is_binding() and delivery.is_binding()) {
    fail error.conflict(
      "The pickup's and the delivery's records have to be countersigned or ruled on first.",
      code: "record_open",
    )
  }

  Evidence { terms, pickup, delivery }
}

pub fn Evidence.check_report_in_time(self, now: Moment) {
  picked_up = @pickup.binding_from() else panic("the record is binding")
  delivered = @delivery.binding_from() else panic("the record is binding")
  if now >= max(picked_up, delivered) + 24h * @terms.report_days {
    fail error.conflict("The time to report damage has passed.", code: "too_late")
  }
}

// `reports` are all of those on this item.
pub fn Evidence.unpacking(self, number: ItemNumber, take reports: List<Report>) -> Unpacking {
  Unpacking { delivered: @at_delivery(number), reports }
}

fn Evidence.at_delivery(self, number: ItemNumber) -> Condition {
  @delivery.condition_of(number) else panic("the inventory is fixed at pickup")
}

// A claim's lines, one for each of these items.
pub fn Evidence.value_all(self, numbers: [ItemNumber]) -> Map<ItemNumber, Valuation> {
  claim if numbers.all_distinct(number => number)
      and numbers.all(number => @pickup.entries.has(number)) {
    succeeds
  }

  claim if succeeds {
    every number, line in result { value_between(@terms, @pickup, @delivery, number) == line }
  }

  claim if succeeds {
    every number: ItemNumber { result.has(number) == numbers.has(number) }
  }

  by_number(numbers.map(number => (number, @value(number))))
}

fn Evidence.value(self, number: ItemNumber) -> Valuation {
  claim if succeeds { value_between(@terms, @pickup, @delivery, number) == result }

  item = @pickup.item_of(number) else fail unknown_item(number)
  at_pickup = @pickup.condition_of(number) else panic("the item is in the record")
  valuation.value(@terms, item, at_pickup, @at_delivery(number))
}

// A claimed item's name, and what happened to it.
pub fn Evidence.describe(self, number: ItemNumber) -> (Text, Difference) {
  entry = @pickup.entries.get(number) else panic("a claimed item was picked up")
  change =
    @delivery.difference_since(@pickup, number) else panic("the inventory is fixed at pickup")
  (entry.item.name, change)
}
