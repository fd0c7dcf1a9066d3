// The people who sign in.
import json { Json }

// The office's tokens come from a setting, and it enrolls everyone else. `number` is how the server
// library carries a role from sign-in to a handler, and doesn't rank them.
pub table Role | number: Int {
  customer     | 1
  crew         | 2
  adjuster     | 3
  office       | 4
}

pub Role is Json

pub type Name = Text
  where not it.is_blank() and it.char_count() <= 100, "must have 1 to 100 characters"

// `token_hash` is the SHA-256 of their token, in hex.
pub data Person { name: Name, role: Role, token_hash: Text? }

// Who did something, and when.
pub data Signature { by: Text, at: Moment }
pub Signature is Json

pub type Reason = Text
  where not it.is_blank() and it.char_count() <= 2_000, "must have 1 to 2,000 characters"

// Who did something, when, and why.
pub data Statement { by: Text, at: Moment, reason: Reason }
pub Statement is Json

pub fn Signature.because(self, reason: Reason) -> Statement {
  Statement { by: @by, at: @at, reason }
}
