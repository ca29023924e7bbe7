// What becomes of approved permits when a load or a unit changes.
import json { Json }
import ./cooling { Shortfall, are_shortfalls_of }
import ./plant { Hall, Outage }
import ./rule { is_during, is_safe }

pub data Finding is Json { permit_id: Int, shortfalls: List<Shortfall> }

pub data Review { kept: List<Outage>, suspended: List<Finding> }

spec fn all_ahead_are_safe(outages: [Outage], halls: [Hall], now: Moment) -> Bool {
  every outage in outages {
    if outage.window.starts_at > now { is_safe(outage, halls, outages) }
  }
}

spec fn is_settled(outage: Outage, kept: [Outage], suspended: [Finding]) -> Bool {
  kept.has(outage) or any finding in suspended { finding.permit_id == outage.permit_id }
}

// The finding is about work that hasn't begun, and its shortfalls are true even if the only other
// work is `ahead`, all of which has begun or was approved before it.
spec fn gives_way_to(
  ahead: [Outage],
  finding: Finding,
  halls: [Hall],
  approved: [Outage],
  now: Moment,
) -> Bool {
  any i, outage in approved {
    outage.permit_id == finding.permit_id
      and outage.window.starts_at > now
      and not is_safe(outage, halls, ahead + [outage])
      and are_shortfalls_of(finding.shortfalls, outage, halls, ahead + [outage])
      and every other in ahead { other.window.starts_at <= now or approved[..i].has(other) }
  }
}

// It isn't suspended for the sake of a later approval, or of one that's suspended itself.
spec fn has_to_go(
  finding: Finding,
  kept: [Outage],
  halls: [Hall],
  approved: [Outage],
  now: Moment,
) -> Bool {
  any ahead: List<Outage> {
    (every other in ahead { kept.has(other) })
      and gives_way_to(ahead, finding, halls, approved, now)
  }
}

// `approved` is in the order of approval. Work that has begun is kept, since its unit is offline
// whatever a record says. The rest is approved again in that order, so the latest gives way.
pub fn review(halls: [Hall], approved: [Outage], now: Moment) -> Review {
  claim all_ahead_are_safe(result.kept, halls, now)
  claim every outage in approved {
    if outage.window.starts_at <= now { result.kept.has(outage) }
  }

  claim every outage in approved { is_settled(outage, result.kept, result.suspended) }
  claim every outage in result.kept { approved.has(outage) }
  claim every finding in result.suspended { has_to_go(finding, result.kept, halls, approved, now) }

  // A change that leaves every approval safe costs nobody their permit.
  claim if all_ahead_are_safe(approved, halls, now) { result.suspended.is_empty() }

  var kept = approved.filter(outage => outage.window.starts_at <= now)
  var suspended = List<Finding>()
  for i, outage in approved {
    invariant all_ahead_are_safe(kept, halls, now)
    invariant every other in kept { other.window.starts_at <= now or approved[..i].has(other) }

    if outage.window.starts_at <= now { continue }
    shortfalls = cooling.shortfalls(halls, kept, outage)
    if shortfalls.is_empty() {
      prove every earlier in kept {
        if earlier.window.starts_at > now { is_safe(earlier, halls, kept + [outage]) }
      } by {
        if earlier.window.starts_at > now { rule.earlier_stays_safe(earlier, halls, kept, outage) }
      }

      kept.push(outage)
    } else {
      prove not all_ahead_are_safe(approved, halls, now) by {
        if is_safe(outage, halls, approved) {
          rule.safe_with_fewer(outage, halls, kept + [outage], approved)
        }
      }

      suspended.push(Finding { permit_id: outage.permit_id, shortfalls })
    }
  }

  Review { kept, suspended }
}

// The finding has the shortfalls of what's left of this work, which is under way and isn't safe.
spec fn is_risk_of(
  finding: Finding,
  outage: Outage,
  halls: [Hall],
  approved: [Outage],
  now: Moment,
) -> Bool {
  if not is_during(now, outage.window) { return false }
  rest = outage.remainder(now)
  finding.permit_id == outage.permit_id
    and not is_safe(rest, halls, approved + [rest])
    and are_shortfalls_of(finding.shortfalls, rest, halls, approved + [rest])
}

// The work under way that leaves a hall short from now on.
pub fn at_risk(halls: [Hall], approved: [Outage], now: Moment) -> List<Finding> {
  claim every finding in result {
    any outage in approved { is_risk_of(finding, outage, halls, approved, now) }
  }

  claim every outage in approved {
    if is_during(now, outage.window) {
      rest = outage.remainder(now)
      is_safe(rest, halls, approved + [rest])
        or any finding in result { finding.permit_id == outage.permit_id }
    }
  }

  approved
    .filter(outage => outage.window.has(now))
    .map(outage => Finding {
      permit_id: outage.permit_id,
      shortfalls: cooling.shortfalls(halls, approved, outage.remainder(now)),
    })
    .filter(finding => not finding.shortfalls.is_empty())
}
