// What becomes of approved permits when a load or a unit changes.
import json { Json }
import ./cooling { Shortfall }
import ./plant { Hall, Outage }

pub data Finding is Json { permit_id: Int, shortfalls: List<Shortfall> }

pub data Review { kept: List<Outage>, suspended: List<Finding> }

// `approved` is in the order of approval. Work that has begun is kept, since its unit is offline
// whatever a record says. The rest is approved again in that order, so the latest gives way.
pub fn review(halls: [Hall], approved: [Outage], now: Moment) -> Review {
  var kept = approved.filter(outage => outage.window.starts_at <= now)
  var suspended = List<Finding>()
  for outage in approved {
    if outage.window.starts_at <= now { continue }
    shortfalls = cooling.shortfalls(halls, kept, outage)
    if shortfalls.is_empty() {
      kept.push(outage)
    } else {
      suspended.push(Finding { permit_id: outage.permit_id, shortfalls })
    }
  }

  Review { kept, suspended }
}

// The work under way that leaves a hall short from now on.
pub fn at_risk(halls: [Hall], approved: [Outage], now: Moment) -> List<Finding> {
  approved
    .filter(outage => outage.window.has(now))
    .map(outage => Finding {
      permit_id: outage.permit_id,
      shortfalls: cooling.shortfalls(halls, approved, outage.remainder(now)),
    })
    .filter(finding => not finding.shortfalls.is_empty())
}
