// A household's move.

pub type Address = Text
  where not it.is_blank() and it.char_count() <= 300, "must have 1 to 300 characters"

pub data Move { origin: Address, destination: Address }
