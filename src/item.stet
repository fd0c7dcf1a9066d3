// One of a household's belongings.
import ./person { Name }
import ./terms { Amount }

// The number on the item's sticker. No two items in a move ever get the same one.
pub type ItemNumber = Int where it >= 1

pub type Pounds = Int where 1 <= it <= 20_000

pub data Item { name: Name, weight_lb: Pounds, declared_value: Amount? = none }
