// The routes that decide what becomes of a permit.
import error
import json { Json }
import server/db { Page, Tx }
import server/http { SignedIn }
import server/verbs { Verbs }
import ./access { Closer, Supervisor }
import ./cooling { Shortfall }
import ./database { Paging }
import ./history { Decision }
import ./permit { Permit }
import ./survey

pub fn add_routes(edit router: http.Router<Text>) {
  router.change("POST /permits/:id/approve", approve)
  router.change("POST /permits/:id/cancel", cancel)
  router.change("POST /permits/:id/finish", finish)
  router.query("GET /permits/:id/decisions", list_decisions)
}

type Verdict = approved(Permit) | refused(List<Shortfall>)

data Refusal is Json { error: Text, code: Text, shortfalls: List<Shortfall> }

Verdict is http.Reply {
  fn respond(take self) -> http.Response {
    match take self {
      :approved(permit) => http.json(200, json.encode(permit))
      :refused(shortfalls) => {
        error = shortfalls.map(short => short.sentence()).join(" ")
        body = json.encode(Refusal { error, code: "not_enough_cooling", shortfalls })
        http.json(409, body).as_saved_refusal()
      }
    }
  }
}

// The transaction is serializable. So if another changes what this one has read, as by approving
// an overlapping permit, one of the two is run again and sees what the other did.
fn approve(supervisor: Supervisor, edit tx: Tx, id: Int) -> Verdict {
  // The supervisor is told what was saved.
  claim if succeeds {
    any history.record(_, _, outcome, _, shortfalls) returned saved {
      match result {
        :approved(permit) => outcome is :approved and permit == saved
        :refused(reasons) => outcome is :refused and reasons == shortfalls
      }
    }
  }

  permit = error.found(tx.find<Permit>(access.permits(), id))
  if not permit.awaits_approval(Clock.now()) {
    fail error.conflict("it's already approved, closed or over", code: "not_awaiting_approval")
  }

  shortfalls = survey.shortfalls(edit tx, permit.outage())
  if shortfalls.is_empty() {
    return :approved(history.record(edit tx, permit.id, :approved, supervisor.id, []))
  }

  _ = history.record(edit tx, permit.id, :refused, supervisor.id, shortfalls)
  :refused(shortfalls)
}

fn find_to_close(closer: Closer, edit tx: Tx, id: Int) -> Permit {
  permit = error.found(tx.find<Permit>(access.permits(), id))
  if not closer.may_close(permit.requested_by) { fail error.forbidden("it's another technician's") }
  permit
}

fn cancel(closer: Closer, edit tx: Tx, id: Int) -> Permit {
  permit = find_to_close(closer, edit tx, id)
  if not permit.may_be_canceled(Clock.now()) {
    fail error.conflict("it's already closed, or its work has begun", code: "not_cancelable")
  }

  history.record(edit tx, permit.id, :canceled, closer.id, [])
}

// The unit is back before the end of its window, so the rest is free for other work.
fn finish(closer: Closer, edit tx: Tx, id: Int) -> Permit {
  permit = find_to_close(closer, edit tx, id)
  if not permit.is_under_way(Clock.now()) {
    fail error.conflict("its work isn't under way", code: "not_under_way")
  }

  history.record(edit tx, permit.id, :finished, closer.id, [])
}

fn list_decisions(_: SignedIn<Text>, edit tx: Tx, id: Int, paging: Paging) -> Page<Decision> {
  permit = error.found(tx.find<Permit>(access.permits(), id))
  history.decisions(edit tx, permit.id, paging.page())
}
