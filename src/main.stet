// Permits for chiller and pump maintenance, over HTTP. Any number of copies can share the database.
// NOTES.md lists the rules that must always hold, and README.md says how each is checked.

import cores
import keys
import settings
import system
import server/config
import server/db { Db }
import server/http
import ./access
import ./accounts
import ./changes
import ./database
import ./decisions
import ./fallout
import ./halls
import ./history { NewDecision }
import ./outlook
import ./permit { Permit, may_become }
import ./permits
import ./plant { Window }
import ./recheck
import ./report
import ./survey
import ./units

// An approval is checked for the whole window, a start from now to its end, and an extension for
// the time that it adds. An extension also records the end that the permit had.
spec fn is_time_to_check(
  window: Window,
  permit: Permit,
  decision: NewDecision,
  now: Moment,
) -> Bool {
  outcome = decision.outcome()
  if outcome is :extended | :extension_refused {
    decision.extension() is some(asked)
      and asked.previous_ends_at == permit.ends_at
      and window.starts_at == max(permit.ends_at, now)
      and window.ends_at == asked.ends_at
  } else {
    window.ends_at == permit.ends_at
      and window.starts_at == if outcome is :approved | :refused { permit.starts_at } else { now }
  }
}

// The permit's row was read, and then found to have the decision's shortfalls in the plant as it
// was read. A start is saved with the time from which it was checked.
spec fn is_backed_by_check(decision: NewDecision) -> Bool {
  any db.Tx.find<Permit> returned some(permit) {
    permit.id == decision.permit_id and any survey.obstacles(_, wanted, now) returned _ {
      wanted.permit_id == permit.id
        and wanted.unit_id == permit.unit_id
        and (any Clock.now returned time { time == now })
        and is_time_to_check(wanted.window, permit, decision, now)
        and (decision.outcome() is not :started or decision.started_at() == some(now))
        and survey.were_shortfalls_found(wanted, now, decision.shortfalls)
    }
  }
}

// An approval, a start or an extension is saved as granted only if it's safe, and as refused only
// if it isn't, along with the reasons. Its check was made in the same transaction, and since any
// other decision there.
claim before history.record(_, decision) inside db.change {
  if decision.outcome() is not :canceled | :finished {
    (decision.outcome() is :approved | :started | :extended) == decision.shortfalls.is_empty()
      and is_backed_by_check(decision)
      and after history.record returned _ { is_backed_by_check(decision) }
  }
}

// A permit is only suspended for what a review found, of the plant as it was read.
claim before history.suspend(_, findings, _) inside db.change {
  any recheck.review(halls, schedule, now) returned review {
    (any survey.halls(_, _) returned found { found == halls })
      and fallout.is_future_of(schedule, halls, now)
      and findings == review.suspended
  }
}

// Every other decision is one that the permit's life allows, going by its row and the clock as they
// were read in the same transaction.
claim before history.record(_, decision) inside db.change {
  outcome = decision.outcome()
  any db.Tx.find<Permit> returned some(permit) {
    permit.id == decision.permit_id
      and if outcome is :canceled | :finished {
        every now: Moment { may_become(permit, outcome, now) }
      } else {
        any Clock.now returned now { may_become(permit, outcome, now) }
      }
  }
}

// There's no other way to decide a permit.
claim never uses access.permits_to_decide except [history.record, history.suspend]
claim never uses access.new_decisions except [history.record, history.suspend]

// The equipment records are only added to, or changed by a handler that's proved to settle the
// approvals afterward. A new handler has to go through write_hall or write_unit, and needs the same
// claim as change_hall or change_unit before it's listed here.
claim never uses access.halls_for except [halls.add_hall, halls.write_hall]
claim never uses access.units_for except [units.add_unit, units.write_unit]
claim never uses access.supplies_for except [units.add_unit, units.write_unit]
claim never uses halls.write_hall except [halls.change_hall]
claim never uses units.write_unit except [units.change_unit]

// A load or a unit is only changed while all other writes are held off.
claim before halls.write_hall inside db.change { changes.hold_others_off returned _ }
claim before units.write_unit inside db.change { changes.hold_others_off returned _ }

// So a change can't be added as an ordinary route, which could lose to other writes.
claim never uses changes.hold_others_off except [changes.add_routes]

// Whichever route ranks halls counts the approved, started and overdue work that it has just read
// for them.
claim before outlook.ranking(halls, counted, period) inside db.snapshot {
  (any survey.halls returned found { found == halls })
    and any Clock.now returned now { survey.were_counted_for(halls, period, now, counted) }
}

fn add_routes(edit router: http.Router<Text>) {
  accounts.add_routes(edit router)
  halls.add_routes(edit router)
  units.add_routes(edit router)
  changes.add_routes(edit router)
  permits.add_routes(edit router)
  decisions.add_routes(edit router)
  report.add_routes(edit router)
  router.health("/healthz", () => true)
}

// HOSTS lists the names that the server answers to, and DATABASE_URL names the database.
fn main() {
  system.private_file_modes()  // so that this machine's other users can't read what it saves
  host = settings.host("HOST") else "127.0.0.1"
  port = settings.port("PORT") else 8080
  admin_token = Keys.get("ADMIN_TOKEN") else fail config.invalid("ADMIN_TOKEN", "it isn't set")
  if not keys.has_min_size(admin_token, 16) {
    fail config.invalid("ADMIN_TOKEN", "it's under 16 bytes, so it could be guessed")
  }

  // A report, or a change to a unit that many halls share, goes over every permit in each of them.
  // Only staff with a token get that far, so a request may take more CPU time than is usual.
  http_config = http.Config { max_body: 65_536, cpu: 10s }

  // Check the settings first, since a migration can't be undone.
  http_config.validate(host)

  // Transactions behave as if they ran one at a time, across all copies of the server. So what a
  // handler has checked is still true when it commits. A change to a load or a unit really does run
  // alone, as changes.stet explains.
  var opened = db.open_from_settings(db.all_serializable())

  // A transaction is idle while its request computes, so the database has to wait at least as long.
  opened.idle_transaction_timeout = changes.max_cpu

  // A long check that keeps conflicting with other writes has them wait for it, if it fits in
  // this time. A write waits for half of its 30 s at most, so there's no use in more.
  opened.max_write_pause = 15s
  opened.migrate<database.Migrations>()

  // Up to four cores serve requests. They share what's created above, and the database's
  // connections. Each has its own copy of anything that's created inside this call.
  with settings.Given = settings.give(changes.open_database()) {
    cores.each(config.core_count(port), _ => {
      with Db = opened {
        http.serve(
          host,
          port,
          http_config,
          request => access.sign_in(request, admin_token),
          http.json_errors,
          add_routes,
        )
      }
    })
  }
}
