// The route that tells a supervisor which halls have the least spare cooling.
import error
import json { Json }
import server/db { Tx }
import server/http
import server/verbs { Verbs }
import ./access { Supervisor }
import ./outlook { Spare }
import ./permit { Permit, ShownPermit }
import ./plant { Time, Window }
import ./rule { is_during }
import ./survey

pub fn add_routes(edit router: http.Router<Text>) {
  router.query("GET /spare-cooling", spare_cooling)
}

const week = 24h * 7

data Period is http.Query { starts_at: Time? = none, ends_at: Time? = none }

// Unless it says otherwise, a period starts now and lasts seven days.
spec fn is_asked_about(at: Moment, period: Period, now: Moment) -> Bool {
  start = period.starts_at else now
  at >= start and if period.ends_at is some(end) { at < end } else { at - start < 168h }
}

// The records say how the plant is now, and not how it was, so the past is left out.
fn Period.window(self, now: Moment) -> Window {
  // It has just those moments of the period that are still to come.
  claim if succeeds {
    every at: Moment {
      is_during(at, result) == (is_asked_about(at, self, now) and at >= now)
    }
  }

  asked_start = @starts_at else now
  starts_at = max(asked_start, now)
  ends_at = error.check_field(
    "ends_at",
    Time.of(@ends_at else (asked_start + week)),
    "must be before the year 10000",
  )
  if ends_at <= starts_at {
    fail error.with_field(
      error.bad_request("must be in the future, and after starts_at"),
      "ends_at",
    )
  }

  Window { starts_at, ends_at }
}

// `permits` has each permit that a hall names as a cause.
data Report is Json {
  starts_at: Moment,
  ends_at: Moment,
  halls: List<Spare>,
  permits: List<ShownPermit>,
}

fn spare_cooling(_: Supervisor, edit tx: Tx, period: Period) -> Report {
  // The reply ranks every hall that was read, over the period that was asked for, and names that.
  claim if succeeds {
    any outlook.ranking(halls, counted, window) returned _ {
      (any Clock.now returned now {
        Period.window(period, now) returned window
          and survey.were_counted_for(halls, window, now, counted)
      })
        and survey.all_halls returned halls
        and window.starts_at == result.starts_at
        and window.ends_at == result.ends_at
        and outlook.is_ranking(result.halls, halls, counted, window)
    }
  }

  now = Clock.now()
  window = period.window(now)
  halls = survey.all_halls(edit tx)
  ranking = outlook.ranking(halls, survey.counted_outages(edit tx, halls, window, now), window)
  ids = ranking.flat_map(spare => spare.permit_ids)
  causes = tx.all<Permit>("select * from {access.permits()} where id = any({ids}) order by id")
  Report {
    starts_at: window.starts_at,
    ends_at: window.ends_at,
    halls: ranking,
    permits: causes.map(permit => permit.shown(now)),
  }
}
