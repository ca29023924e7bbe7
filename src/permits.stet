// The routes for requesting permits and looking them up.
import error
import format { Flat }
import json { Json }
import server/db { Page, Tx }
import server/http { Created, SignedIn }
import server/row
import server/verbs { Verbs }
import ./access { Technician }
import ./cooling { Shortfall }
import ./database { Paging, Time }
import ./permit { Permit, Status, may_become }
import ./survey

pub fn add_routes(edit router: http.Router<Text>) {
  router.change("POST /permits", request_permit)
  router.read("GET /permits", list_permits)
  router.query("GET /permits/:id", show_permit)
}

type Work = Text where 1 <= it.char_count() <= 2000
data NewPermit is Json { unit_id: Int, starts_at: Time, ends_at: Time, work: Work }

fn request_permit(technician: Technician, edit tx: Tx, new: NewPermit) -> Created<Permit> {
  if new.ends_at <= new.starts_at {
    fail error.with_field(error.bad_request("must be after starts_at"), "ends_at")
  }

  if new.ends_at <= Clock.now() {
    fail error.with_field(error.bad_request("must be in the future"), "ends_at")
  }

  if tx.one<Int>("select id from {access.units()} where id = {new.unit_id}") is none {
    fail error.with_field(error.bad_request("must be a unit that exists"), "unit_id")
  }

  Created(row.required(tx.execute_one<Permit>("""
    insert into {access.new_permits_for(technician)} (unit_id, starts_at, ends_at, work, requested_by)
    values ({new.unit_id}, {new.starts_at}, {new.ends_at}, {new.work}, {technician.id})
    returning *
    """)))
}

data Filter is http.Query {
  status: Status? = none,
  unit_id: Int? = none,
  requested_by: Int? = none,
}

fn list_permits(_: SignedIn<Text>, filter: Filter, paging: Paging) -> Page<Permit> {
  var rows = access.permits()
  if filter.status is some(status) { rows = rows.where("status = {status}") }
  if filter.unit_id is some(unit_id) { rows = rows.where("unit_id = {unit_id}") }
  if filter.requested_by is some(account_id) { rows = rows.where("requested_by = {account_id}") }
  db.page<Permit>(rows, "id", paging.page())
}

// `shortfalls` is worked out afresh. It shows what an approval or a start would be refused for, or
// that started work is at risk.
data PermitNow is Json { permit: Flat<Permit>, shortfalls: List<Shortfall> }

// A permit that waits is checked for its whole window, as its approval would be. One that's
// approved or started is checked for what's left of it. Any other has no shortfalls to show.
spec fn are_shown_for(shortfalls: [Shortfall], permit: Permit, now: Moment) -> Bool {
  is_waiting = may_become(permit, :approved, now)
  if is_waiting or (permit.status is :approved | :started and now < permit.ends_at) {
    any survey.shortfalls(_, checked) returned _ {
      checked.unit_id == permit.unit_id
        and checked.window.starts_at
          == (if is_waiting { permit.starts_at } else { max(permit.starts_at, now) })
        and checked.window.ends_at == permit.ends_at
        and survey.was_checked(checked, shortfalls)
    }
  } else {
    shortfalls.is_empty()
  }
}

fn show_permit(_: SignedIn<Text>, edit tx: Tx, id: Int) -> PermitNow {
  claim if succeeds {
    any Tx.find<Permit> returned some(permit) {
      result.permit == Flat(permit)
        and last Clock.now returned now
        and are_shown_for(result.shortfalls, permit, now)
    }
  }

  permit = error.found(tx.find<Permit>(access.permits(), id))
  now = Clock.now()
  shortfalls: List<Shortfall> = if permit.awaits_approval(now) {
    survey.shortfalls(edit tx, permit.outage())
  } else if permit.status is :approved | :started and now < permit.ends_at {
    survey.shortfalls(edit tx, permit.outage().remainder(now))
  } else {
    []
  }

  PermitNow { permit: Flat(permit), shortfalls }
}
