// The routes that decide what becomes of a permit.
import error
import json { Json }
import server/db { Page, Tx }
import server/http { SignedIn }
import server/verbs { Verbs }
import ./access { Operator, Supervisor }
import ./history { Action, Decision, NewDecision }
import ./inputs { Paging }
import ./permit { Extension, Outcome, Permit, ShownPermit, shows }
import ./plant { Outage, Time, Window }
import ./survey
import ./verdicts { Verdict }

pub fn add_routes(edit router: http.Router<Text>) {
  verdicts.add_route(edit router, "POST /permits/:id/approve", approve)
  verdicts.add_route(edit router, "POST /permits/:id/start", start)
  verdicts.add_route(edit router, "POST /permits/:id/extend", extend)
  router.change("POST /permits/:id/cancel", cancel)
  router.change("POST /permits/:id/finish", finish)
  router.query("GET /permits/:id/decisions", list_decisions)
}

// The caller is told what was saved, which is the first of these outcomes or else the second.
spec fn was_saved(verdict: Verdict, if_granted: Outcome, if_refused: Outcome) -> Bool {
  any history.record(_, decision) returned saved {
    match verdict {
      :granted(shown) => decision.outcome() == if_granted
        and any Clock.now returned now { shows(shown, saved, now) }
      :refused(found) => decision.outcome() == if_refused
        and found.shortfalls == decision.shortfalls
        and survey.obstacles returned found
    }
  }
}

// Grants the action if the outage that it needs is safe, and saves the decision either way.
//
// The transaction is serializable. So if another changes what this one has read, as by approving
// an overlapping permit, one of the two is run again and sees what the other did.
fn decide(edit tx: Tx, action: Action, by: Int, wanted: Outage, now: Moment) -> Verdict {
  found = survey.obstacles(edit tx, wanted, now)
  decision = NewDecision { permit_id: wanted.permit_id, action, by, shortfalls: found.shortfalls }
  saved = history.record(edit tx, decision)
  if found.shortfalls.is_empty() { :granted(saved.shown(now)) } else { :refused(found) }
}

fn approve(supervisor: Supervisor, edit tx: Tx, id: Int) -> Verdict {
  claim if succeeds { was_saved(result, :approved, :refused) }

  permit = error.found(tx.find<Permit>(access.permits(), id))
  now = Clock.now()
  if not permit.awaits_approval(now) {
    fail error.conflict("it's already approved, closed or over", code: "not_awaiting_approval")
  }

  decide(edit tx, :approve, supervisor.id, permit.outage(), now)
}

fn find_for(operator: Operator, edit tx: Tx, id: Int) -> Permit {
  permit = error.found(tx.find<Permit>(access.permits(), id))
  if not operator.may_act_for(permit.requested_by) {
    fail error.forbidden("it's another technician's")
  }

  permit
}

// The approval is checked again, since other work may have run late. An early start also adds time
// that was never approved. All other approved and started work counts in it, so none is displaced.
fn start(operator: Operator, edit tx: Tx, id: Int) -> Verdict {
  claim if succeeds { was_saved(result, :started, :start_refused) }

  permit = find_for(operator, edit tx, id)
  now = Clock.now()
  earliest = permit.earliest_start()
  if permit.status is :approved and now < earliest {
    fail error.conflict("it's too early: it can be started from {earliest}", code: "not_startable")
  }

  if not permit.may_be_started(now) {
    fail error.conflict("it isn't approved, or its window isn't open", code: "not_startable")
  }

  wanted = Outage { ..permit.outage(), window: Window { starts_at: now, ends_at: permit.ends_at } }
  decide(edit tx, :start(now), operator.id, wanted, now)
}

data NewEnd is Json { ends_at: Time }

// Only the added time is checked. All other approved and started work counts, so none is displaced.
fn extend(supervisor: Supervisor, edit tx: Tx, id: Int, new: NewEnd) -> Verdict {
  claim if succeeds { was_saved(result, :extended, :extension_refused) }

  // The end that's saved is the one that was asked for.
  claim if succeeds {
    any history.record(_, decision) returned _ {
      decision.extension() is some(asked) and asked.ends_at == new.ends_at
    }
  }

  permit = error.found(tx.find<Permit>(access.permits(), id))
  if not permit.is_under_way() { fail not_under_way() }

  now = Clock.now()
  starts_at = max(permit.ends_at, now)
  if new.ends_at <= starts_at {
    fail error.with_field(
      error.bad_request("must be in the future, and after the permit's present end"),
      "ends_at",
    )
  }

  added = Outage { ..permit.outage(), window: Window { starts_at, ends_at: new.ends_at } }
  extension = Extension { previous_ends_at: permit.ends_at, ends_at: new.ends_at }
  decide(edit tx, :extend(extension), supervisor.id, added, now)
}

fn not_under_way() -> error.Error {
  error.conflict("its work isn't under way", code: "not_under_way")
}

fn cancel(operator: Operator, edit tx: Tx, id: Int) -> ShownPermit {
  permit = find_for(operator, edit tx, id)
  if not permit.may_be_canceled() {
    fail error.conflict("it's already closed, or its work has begun", code: "not_cancelable")
  }

  decision = NewDecision { permit_id: permit.id, action: :cancel, by: operator.id }
  history.record(edit tx, decision).shown(Clock.now())
}

// Hands the unit back, however late. Any rest of its window is free for other work.
fn finish(operator: Operator, edit tx: Tx, id: Int) -> ShownPermit {
  permit = find_for(operator, edit tx, id)
  if not permit.is_under_way() { fail not_under_way() }

  decision = NewDecision { permit_id: permit.id, action: :finish, by: operator.id }
  history.record(edit tx, decision).shown(Clock.now())
}

fn list_decisions(_: SignedIn<Text>, edit tx: Tx, id: Int, paging: Paging) -> Page<Decision> {
  permit = error.found(tx.find<Permit>(access.permits(), id))
  history.decisions(edit tx, permit.id, paging.page())
}
