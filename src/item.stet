// One of a household's belongings.
import error
import ./person { Name }
import ./terms { Amount }

// The number on the item's sticker. No two items in a move ever get the same one.
pub type ItemNumber = Int where it >= 1

pub type Pounds = Int where 1 <= it <= 20_000

pub data Item { name: Name, weight_lb: Pounds, declared_value: Amount? = none }

pub fn Item.is_same_but_for_value(self, other: Item) -> Bool {
  @name == other.name and @weight_lb == other.weight_lb
}

// Takes what a request says about each of several items, and refuses one that names an item twice.
pub fn by_number<T>(take lines: List<(ItemNumber, T)>) -> Map<ItemNumber, T> {
  claim if (old lines).all_distinct(line => line.0) { succeeds }

  var found = Map<ItemNumber, T>()
  for done, (number, said) in take lines {
    invariant every key, _ in found {
      any i in 0..done { (old lines)[i].0 == key }
    }

    error.check(not found.has(number), "Item {number} is named twice.", code: "repeated_item")
    found[number] = said
  }

  found
}
