// The reply to an approval, a start or an extension, and to a repeat of one.
import error
import json { Json }
import server/db { Tx }
import server/http { Input }
import server/marks
import server/verbs { Caller }
import ./access
import ./permit { Permit, ShownPermit, Status, shows }
import ./refusal
import ./routes { Route }
import ./shortage { Shortfall }
import ./survey { Obstacles }

// It isn't a reply by itself, so only `add_route` takes a handler that returns one.
pub type Verdict = granted(ShownPermit) | refused(Obstacles)

// Like `router.change`, which would tell a repeat that a permit is approved or started long after
// that has stopped being true.
pub inline fn add_route<W: Caller<Text>, A: record of Input>(
  edit router: http.Router<Text>,
  route: Route<W, A>,
  handler: pure fn(W, edit Tx, ..A) -> Verdict fails error.Error allowing marks.InTx,
) {
  from handler

  router.writes(routes.plan(route, handler), call => {
    answer(routes.change<W, A, Kept>(call, (caller, tx, ..inputs) => {
      Kept { verdict: handler(caller, edit tx, ..inputs) }
    }))
  })
}

// What the library keeps for repeats, which isn't yet what the caller is sent. It keeps a 200 for a
// day, but would forget a 409 after ten minutes, and decide again. So a refusal is kept as a 200
// too, and `answer` gives it its status. Only one that's too large to keep is a 409 already.
data Kept { verdict: Verdict }

const refusal_code: Str = "not_enough_cooling"

data Refusal is Json {
  error: Text,
  code: Text,
  shortfalls: List<Shortfall>,
  other_permit_ids: List<Int>,
}

// The library can't keep a reply of over 1 MiB. It tells a repeat of one `already_refused` if it
// was a 409, and otherwise `already_done`, which a crew could take for a grant.
const max_kept_size = 1_000_000

Kept is http.Reply {
  fn respond(take self) -> http.Response {
    match take @verdict {
      :granted(permit) => http.json(200, json.encode(permit))
      :refused(Obstacles { shortfalls, other_permit_ids }) => {
        error = shortfalls.map(short => refusal.sentence(short)).join(" ")
        reply = Refusal { error, code: refusal_code, shortfalls, other_permit_ids }
        body = json.encode(reply)
        if body.size > max_kept_size { return http.json(409, body).as_saved_refusal() }
        http.json(200, body)
      }
    }
  }
}

// The parts of a kept body that `answer` reads. Only a refusal has a code.
data Coded is Json { code: Text? }
data Grant is Json { id: Int, status: Status }

// Turns what was kept into the reply. For a repeat, the handler hasn't run, so the body is all that
// there is to go by.
fn answer(take kept: http.Response) -> http.Response {
  if kept.status != 200 { return kept }

  body = kept.bytes()?.utf8() else panic("a verdict is kept as JSON")
  Coded { code } = json.try_decode<Coded>(body) else panic("a verdict is kept as an object")
  if code == refusal_code { return http.json(409, body).as_saved_refusal() }
  if not kept.is_repeat { return kept }

  grant = json.try_decode<Grant>(body) else panic("a grant is kept as its permit")
  http.json(200, json.encode(show_again(grant))).as_repeat()
}

fn show_again(first: Grant) -> ShownPermit {
  claim if succeeds {
    any db.find<Permit>(_, _) returned some(permit) {
      permit.status == first.status and any Clock.now returned now { shows(result, permit, now) }
    }
  }

  permit = error.found(db.find<Permit>(access.permits(), first.id))
  if permit.status != first.status {
    fail error.conflict("that was done, but the permit is now {permit.status}", code: "superseded")
  }

  permit.shown(Clock.now())
}
