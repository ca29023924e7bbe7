// The reply to an approval, a start or an extension, and to a repeat of one.
import error
import json { Json }
import server/db { Tx }
import server/http { Input }
import server/marks
import server/verbs { Caller }
import ./access
import ./cooling { Shortfall }
import ./permit { Permit, ShownPermit, Status, shows }
import ./routes { Route }
import ./survey { Obstacles }

// It isn't a reply by itself, so only `add_route` takes a handler that returns one.
pub type Verdict = granted(ShownPermit) | refused(Obstacles)

// Like `router.change`, which would tell a repeat that a permit is approved or started long after
// that has stopped being true.
pub inline fn add_route<W: Caller<Text>, A: record of Input>(
  edit router: http.Router<Text>,
  route: Route<W, A>,
  handler: pure fn(W, edit Tx, ..A) -> Verdict fails error.Error allowing marks.InTx,
) {
  from handler

  router.writes(routes.plan(route, handler), call => {
    answer(routes.change<W, A, Kept>(call, (caller, tx, ..inputs) => {
      Kept { verdict: handler(caller, edit tx, ..inputs) }
    }))
  })
}

// What's kept for repeats. The library would forget a 409 after ten minutes, and decide again. So
// this is a 200 either way, and `answer` gives a refusal its status.
data Kept { verdict: Verdict }

data Refusal is Json {
  error: Text,
  code: Text,
  shortfalls: List<Shortfall>,
  other_permit_ids: List<Int>,
}

// The library can't keep a reply of over 1 MiB. It tells a repeat of one `already_refused` if it
// was a 409, and otherwise `already_done`, which a crew could take for a grant.
const max_kept_size = 1_000_000

Kept is http.Reply {
  fn respond(take self) -> http.Response {
    match take @verdict {
      :granted(permit) => http.json(200, json.encode(permit))
      :refused(Obstacles { shortfalls, other_permit_ids }) => {
        error = shortfalls.map(short => short.sentence()).join(" ")
        refusal = Refusal { error, code: "not_enough_cooling", shortfalls, other_permit_ids }
        body = json.encode(refusal)
        if body.size > max_kept_size { return http.json(409, body).as_saved_refusal() }
        http.json(200, body)
      }
    }
  }
}

data Grant is Json { id: Int, status: Status }

fn answer(take kept: http.Response) -> http.Response {
  if kept.status != 200 { return kept }

  body = kept.bytes()?.utf8() else panic("a verdict is kept as JSON")
  grant = json.try_decode<Grant>(body) else return http.json(409, body).as_saved_refusal()
  if not kept.is_repeat { return kept }
  http.json(200, json.encode(show_again(grant))).as_repeat()
}

fn show_again(first: Grant) -> ShownPermit {
  claim if succeeds {
    any db.find<Permit>(_, _) returned some(permit) {
      permit.status == first.status and any Clock.now returned now { shows(result, permit, now) }
    }
  }

  permit = error.found(db.find<Permit>(access.permits(), first.id))
  if permit.status != first.status {
    fail error.conflict("that was done, but the permit is now {permit.status}", code: "superseded")
  }

  permit.shown(Clock.now())
}
