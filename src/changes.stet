// The routes that change a load or a unit, set up so that no other request can make them fail.
// fallout.stet deals with what a change does to the permits.
import settings
import server/db { Tx }
import server/http { SignedIn }
import ./halls
import ./routes
import ./units

// The longest that any request computes between two statements. It's the most that a route may
// have.
pub const max_cpu = 60s

// If a change gave up, a broken unit would still be counted as running, and a retry would do no
// better. So it gets much longer than other requests, and waits its turn behind any number of other
// changes.
const limits = http.Options { cpu: max_cpu, time_limit: forever }

// A serializable transaction can lose to other writes every time. So a change is at read committed,
// where it can't, and takes a lock. This shares the other routes' connections.
pub fn open_database() -> db.Database {
  var opened = db.open_from_settings(db.all_read_committed())
  opened.idle_transaction_timeout = max_cpu
  opened.acquire_timeout = forever
  opened
}

// Another kind of change needs a line here, and a case in `run`.
pub fn add_routes(edit router: http.Router<Text>) {
  router.with(limits, group => {
    group.writes(routes.plan("PATCH /halls/:id", halls.change_hall), call => run(:hall, call))
    group.writes(routes.plan("PATCH /units/:id", units.change_unit), call => run(:unit, call))
  })
}

type Change = hall | unit

// Runs a change on what main got from `open_database`. The handlers are named here, and not passed
// in, because a function that's passed keeps the database of the place where it was named.
fn run(change: Change, call: http.Call<SignedIn<Text>>) -> http.Response {
  with db.Db = settings.Given<db.Database>.get() {
    match change {
      :hall => routes.change(call, halls.change_hall)
      :unit => routes.change(call, units.change_unit)
    }
  }
}

// Call this before a change reads anything. It waits for the transactions that have begun to write,
// and has all others wait until this one ends. The migration `changes_run_alone` has both sides.
pub fn hold_others_off(edit tx: Tx) { _ = tx.execute_one<Bool>("select hold_others_off()") }
