// The parts of a request's body that several routes take.
import json { Json }
import /src/condition { Condition }
import /src/item { by_number, ItemNumber }
import /src/person { Reason }
import /src/record { SentCondition }

pub data Why is Json { reason: Reason }

// One line of a new record, or of a ruling's corrections.
pub data ItemCondition is Json { item: ItemNumber, condition: Condition, drops_marks: Bool = false }

pub fn by_item(lines: [ItemCondition]) -> Map<ItemNumber, SentCondition> {
  by_number(lines.map(line => {
    (line.item, SentCondition { condition: line.condition, drops_marks: line.drops_marks })
  }))
}
