// What a claim is valued from: the plan's terms, and the records of the pickup and the delivery.
// The findings on an item's reports add to what the delivery's record says.
import error
import ./condition { compare, Condition, Difference }
import ./item { by_number, ItemNumber }
import ./ledger { ClaimLine }
import ./move { unknown_item }
import ./record { Entry, Record }
import ./report { Report, Unpacking }
import ./state { value_between }
import ./terms { ReportDays, Terms }
import ./valuation { Valuation }

pub type Evidence {
  pub readonly terms: Terms,
  pub readonly pickup: Record,
  pub readonly delivery: Record,
}
  claim @pickup.from is :old_home and @delivery.to is :new_home
  claim @pickup.is_binding() and @delivery.is_binding()

pub fn Evidence.new(terms: Terms, take pickup: Record, take delivery: Record) -> Evidence {
  require pickup.from is :old_home and delivery.to is :new_home

  claim succeeds == [old pickup.closing, old delivery.closing].all(
    closing => closing is some(:countersigned(_) | :ruled(_))
  )

  if not (pickup.is_binding() and delivery.is_binding()) {
    fail error.conflict(
      "The pickup's and the delivery's records have to be countersigned or ruled on first.",
      code: "record_open",
    )
  }

  Evidence { terms, pickup, delivery }
}

pub fn Evidence.check_report_in_time(self, now: Moment) {
  // The days have to have run out on both records, so they count from the later one.
  claim fails
    == (has_run_out(@pickup, @terms.report_days, now)
      and has_run_out(@delivery, @terms.report_days, now))

  picked_up = @pickup.binding_from() else panic("the record is binding")
  delivered = @delivery.binding_from() else panic("the record is binding")
  if now >= max(picked_up, delivered) + 24h * @terms.report_days {
    fail error.conflict("The time to report damage has passed.", code: "too_late")
  }
}

spec fn has_run_out(record: Record, days: ReportDays, now: Moment) -> Bool {
  match record.closing {
    some(:countersigned(signature)) => signature.at + 24h * days <= now
    some(:ruled(ruling)) => ruling.at + 24h * days <= now
    else => false
  }
}

// `reports` are all of those on this item.
pub fn Evidence.unpacking(self, number: ItemNumber, take reports: List<Report>) -> Unpacking {
  Unpacking { delivered: @at_delivery(number), reports }
}

fn Evidence.at_pickup(self, number: ItemNumber) -> Condition {
  @pickup.condition_of(number) else panic("the item is in the record")
}

fn Evidence.at_delivery(self, number: ItemNumber) -> Condition {
  @delivery.condition_of(number) else panic("the inventory is fixed at pickup")
}

// What all the damage to each of these items is worth.
pub fn Evidence.value_all(
  self,
  numbers: [ItemNumber],
  reports: Map<ItemNumber, List<Report>>,
) -> Map<ItemNumber, Valuation> {
  require every number in numbers { reports.has(number) }

  claim if numbers.all_distinct(number => number)
      and numbers.all(number => @pickup.entries.has(number)) {
    succeeds
  }

  claim if succeeds {
    every number, valued in result {
      reports.get(number) is some(on_item)
        and value_between(@terms, @pickup, @delivery, number, on_item) == valued
    }
  }

  claim if succeeds {
    every number: ItemNumber { result.has(number) == numbers.has(number) }
  }

  by_number(numbers.map(number => (number, @value(number, reports[number]))))
}

fn Evidence.value(self, number: ItemNumber, reports: List<Report>) -> Valuation {
  claim if succeeds {
    value_between(@terms, @pickup, @delivery, number, reports) == result
  }

  item = @pickup.item_of(number) else fail unknown_item(number)
  unpacked = @unpacking(number, reports).condition()
  valued = valuation.value(@terms, item, @at_pickup(number), unpacked)
  if unpacked == @at_delivery(number) { valued } else { Valuation { ..valued, unpacked } }
}

// A delivery that carried an item's condition over is valued as one that had it written out.
pub proof fn carrying_earns_the_same(
  terms: Terms,
  pickup: Record,
  carried: Record,
  written: Record,
  number: ItemNumber,
  reports: List<Report>,
) {
  require carried.entries.get(number) is some(entry)
    and written.entries.get(number) == Entry { ..entry, carried_over: false }
  require written.corrections.get(number) == carried.corrections.get(number)

  claim value_between(terms, pickup, carried, number, reports)
    == value_between(terms, pickup, written, number, reports)
}

// A claimed item's name, and what was known to have happened to it when it was claimed.
pub fn Evidence.describe(self, number: ItemNumber, line: ClaimLine) -> (Text, Difference) {
  entry = @pickup.entries.get(number) else panic("a claimed item was picked up")
  (entry.item.name, compare(@at_pickup(number), line.unpacked else @at_delivery(number)))
}
