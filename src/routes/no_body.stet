// The input of a write that takes no body. The library ignores a body that no handler asks for, so
// without this a caller could take their words to have counted.
import json { Json }
import server/http { Input }

// It accepts no body or `{}`. Anything else gets 400, as on the routes that have fields.
pub data NoBody {}

data NoFields is Json {}

pub NoBody is Input {
  source = :body
  fn read(request: http.Request, _name: Str) -> NoBody {
    sent = request.any_sent()
    if not sent.body().is_empty() { _ = sent.read<NoFields>() }
    NoBody {}
  }
}
