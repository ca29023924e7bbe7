// For a route that takes more steps than the library's `change`.
import error
import type_parts
import server/db { Tx }
import server/http { Input, Planned, Writes }
import server/marks
import server/repeats
import server/row_ids { Searchable }
import server/verbs { Caller, Outcome }

// A method and a path, as in "PATCH /halls/:id". It's checked against the handler's parameters.
pub type Route<W: Caller<Text>, A> { planned: read Planned<Writes, W.By> }

pub Route<W: Caller<Text>, A: record of Input> is FromLiteral<()> {
  fn plan(pieces: [Str], _known: [type_parts.Nothing?]) -> Planned<Writes, W.By>
      fails type_parts.Refused {
    http.plan<Writes, Text, W.By>(pieces[0], W.checks, http.taken_by<A>)
  }

  fn fill(planned: Planned<Writes, W.By>, .._holes: ()) -> Route<W, A> { Route { planned } }
}

// What `Router.writes` takes, for steps that run this handler.
pub inline fn plan<W: Caller<Text>, A: record of Input, R>(
  route: Route<W, A>,
  _handler: pure fn(W, edit Tx, ..A) -> R fails error.Error allowing marks.InTx,
) -> read Planned<Writes, W.By> {
  route.planned
}

// The library's own steps: admits the caller, and runs the handler in a transaction unless the
// request repeats an idempotency key.
pub fn change<W: Caller<Text>, A: record of Input, R: Searchable + Outcome of db.Recorded>(
  call: http.Call<W.By>,
  handler: pure fn(W, edit Tx, ..A) -> R fails error.Error allowing marks.InTx,
) -> http.Response {
  key = repeats.key_sent(call)
  verbs.change_once<http.Router<Text>, W, A, R>(call, key, :optional, (caller, tx) => {
    handler(caller, edit tx, ..call.inputs<A>())
  })
}
