// The routes for requesting permits and looking them up.
import error
import format { Flat }
import json { Json }
import server/db { Page, Tx }
import server/http { Created, SignedIn }
import server/row
import server/verbs { Verbs }
import ./access { Technician }
import ./inputs { Paging }
import ./permit { Permit, ShownPermit, Status, may_become, offline_from, shows }
import ./plant { Time, end_of_time }
import ./shortage { Shortfall }
import ./survey

pub fn add_routes(edit router: http.Router<Text>) {
  router.change("POST /permits", request_permit)
  router.read("GET /permits", list_permits)
  router.query("GET /permits/:id", show_permit)
}

type Work = Text where 1 <= it.char_count() <= 2000
data NewPermit is Json { unit_id: Int, starts_at: Time, ends_at: Time, work: Work }

fn request_permit(technician: Technician, edit tx: Tx, new: NewPermit) -> Created<ShownPermit> {
  if new.ends_at <= new.starts_at {
    fail error.with_field(error.bad_request("must be after starts_at"), "ends_at")
  }

  now = Clock.now()
  if new.ends_at <= now {
    fail error.with_field(error.bad_request("must be in the future"), "ends_at")
  }

  if tx.one<Int>("select id from {access.units()} where id = {new.unit_id}") is none {
    fail error.with_field(error.bad_request("must be a unit that exists"), "unit_id")
  }

  permit = row.required(tx.execute_one<Permit>("""
    insert into {access.new_permits_for(technician)} (unit_id, starts_at, ends_at, work, requested_by)
    values ({new.unit_id}, {new.starts_at}, {new.ends_at}, {new.work}, {technician.id})
    returning *
    """))

  Created(permit.shown(now))
}

data Filter is http.Query {
  status: Status? = none,
  unit_id: Int? = none,
  requested_by: Int? = none,
  overdue: Bool? = none,
}

fn list_permits(_: SignedIn<Text>, filter: Filter, paging: Paging) -> Page<ShownPermit> {
  now = Clock.now()
  var rows = access.permits()
  if filter.status is some(status) { rows = rows.where("status = {status}") }
  if filter.unit_id is some(unit_id) { rows = rows.where("unit_id = {unit_id}") }
  if filter.requested_by is some(account_id) { rows = rows.where("requested_by = {account_id}") }
  if filter.overdue is some(is_overdue) {
    rows = rows.where(
      if is_overdue {
        "status = 'started' and ends_at <= {now}"
      } else {
        "(status <> 'started' or ends_at > {now})"
      }
    )
  }

  page = db.page<Permit>(rows, "id", paging.page())
  Page { items: page.items.map(permit => permit.shown(now)), next: page.next }
}

// `shortfalls` is worked out afresh. It shows what an approval, or a start that isn't early, would
// be refused for, or that started work is at risk.
data PermitNow is Json { permit: Flat<ShownPermit>, shortfalls: List<Shortfall> }

// A permit that waits is checked for its whole window, as its approval would be. One that's
// approved or started is checked for what's left of its outage, which has no end if it's overdue.
// Any other has no shortfalls to show.
spec fn are_shown_for(shortfalls: [Shortfall], permit: Permit, now: Moment) -> Bool {
  is_waiting = may_become(permit, :approved, now)
  is_over = permit.ends_at <= now
  ends_at = if permit.status is :started and is_over { end_of_time } else { permit.ends_at }
  if is_waiting or (permit.status is :approved | :started and now < ends_at) {
    any survey.obstacles(_, checked, _) returned _ {
      checked.unit_id == permit.unit_id
        and checked.window.starts_at
          == (if is_waiting { permit.starts_at } else { max(offline_from(permit), now) })
        and checked.window.ends_at == ends_at
        and survey.were_shortfalls_found(checked, now, shortfalls)
    }
  } else {
    shortfalls.is_empty()
  }
}

fn show_permit(_: SignedIn<Text>, edit tx: Tx, id: Int) -> PermitNow {
  claim if succeeds {
    any Tx.find<Permit> returned some(permit) {
      last Clock.now returned now
        and shows(result.permit.value, permit, now)
        and are_shown_for(result.shortfalls, permit, now)
    }
  }

  permit = error.found(tx.find<Permit>(access.permits(), id))
  now = Clock.now()
  outage = permit.outage().as_of(now)
  shortfalls: List<Shortfall> = if permit.awaits_approval(now) {
    survey.obstacles(edit tx, outage, now).shortfalls
  } else if permit.status is :approved | :started and now < outage.window.ends_at {
    survey.obstacles(edit tx, outage.remainder(now), now).shortfalls
  } else {
    []
  }

  PermitNow { permit: Flat(permit.shown(now)), shortfalls }
}
