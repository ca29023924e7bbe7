// A change to a load or a unit is a fact, so it's always saved. This deals with the permits that it
// makes unsafe, in the same transaction.
import json { Json }
import server/db { Tx }
import ./access { Engineer }
import ./history
import ./plant { Hall, Schedule, Time, Window, end_of_time }
import ./recheck { Finding }
import ./risk
import ./rule { is_during }
import ./shortage { ShortHall }
import ./survey

pub data Findings is Json { suspended: List<Finding>, at_risk: List<Finding> }
pub data Fallout is Json { permits: Findings, short_halls: List<ShortHall> }

// `now` is from the clock, and `schedule` was read for these halls and for all times from then on.
pub spec fn is_future_of(schedule: Schedule, halls: [Hall], now: Moment) -> Bool {
  (any Clock.now returned time { time == now })
    and any survey.schedule(_, asked, window) returned found {
      asked == halls
        and found == schedule
        and every at: Time { is_during(at, window) == (at >= now) }
    }
}

pub spec fn was_settled(hall_id: Int) -> Bool {
  any settle(_, _, hall_ids) returned _ { hall_ids.has(hall_id) }
}

// Call this after a change, with every hall whose load or cooling it may have changed.
pub fn settle(engineer: Engineer, edit tx: Tx, hall_ids: [Int]) -> Fallout {
  // These halls' approvals were reviewed, and the reply has what the review found.
  claim if succeeds {
    any recheck.review(halls, schedule, now) returned review {
      survey.were_read_for(hall_ids, halls)
        and is_future_of(schedule, halls, now)
        and result.permits.suspended == review.suspended
        and risk.at_risk(halls, review.kept, now) returned result.permits.at_risk
        and shortage.short_halls(halls, now) returned result.short_halls
    }
  }

  claim if succeeds {
    any history.suspend(_, saved, _) returned _ { saved == result.permits.suspended }
  }

  now = Clock.now()
  future = Window { starts_at: now, ends_at: end_of_time }
  halls = survey.halls(edit tx, hall_ids)
  review = recheck.review(halls, survey.schedule(edit tx, halls, future), now)
  history.suspend(edit tx, review.suspended, engineer.id)
  at_risk = risk.at_risk(halls, review.kept, now)
  Fallout {
    permits: Findings { suspended: review.suspended, at_risk },
    short_halls: shortage.short_halls(halls, now),
  }
}
