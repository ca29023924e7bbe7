// A change to a load or a unit is a fact, so it's always saved. This deals with the permits that it
// makes unsafe, in the same transaction.
import json { Json }
import time
import server/db { Tx }
import ./access { Engineer }
import ./history
import ./plant { Window }
import ./recheck { Finding }
import ./survey

pub data Fallout is Json { suspended: List<Finding>, at_risk: List<Finding> }

// Call this after a change, with every hall whose load or cooling it may have changed.
pub fn settle(engineer: Engineer, edit tx: Tx, hall_ids: [Int]) -> Fallout {
  now = Clock.now()
  future = Window { starts_at: now, ends_at: Moment.from_ms(time.max_millis + 1) }
  halls = survey.halls(edit tx, hall_ids)
  review = recheck.review(halls, survey.approved_outages(edit tx, halls, future), now)
  for finding in review.suspended {
    _ = history.record(edit tx, finding.permit_id, :suspended, engineer.id, finding.shortfalls)
  }

  Fallout { suspended: review.suspended, at_risk: recheck.at_risk(halls, review.kept, now) }
}
