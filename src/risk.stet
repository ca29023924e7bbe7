// Which started work is at risk after a change to a load or a unit.
import ./plant { Hall, Outage, Schedule, Window, end_of_time }
import ./recheck { Finding }
import ./rule { after_failure, is_during, is_offline, is_safe, rest_of, stays_cool }
import ./shortage { Shortfall, are_shortfalls_of, is_true_of }

// The finding has the shortfalls of what's left of this work, which is started and isn't safe.
spec fn is_risk_of(
  finding: Finding,
  outage: Outage,
  halls: [Hall],
  counted: [Outage],
  now: Moment,
) -> Bool {
  if not outage.is_started or outage.window.ends_at <= now { return false }
  rest = rest_of(outage, now)
  finding.permit_id == outage.permit_id
    and not is_safe(rest, halls, counted + [rest])
    and are_shortfalls_of(finding.shortfalls, rest, halls, counted + [rest])
}

// The started work that leaves a hall short from now on.
pub fn at_risk(halls: [Hall], schedule: Schedule, now: Moment) -> List<Finding> {
  spec counted = rule.with_overruns(schedule.if_on_time, now)
  claim every finding in result {
    any outage in counted { is_risk_of(finding, outage, halls, counted, now) }
  }

  claim every outage in counted {
    if outage.is_started and now < outage.window.ends_at {
      rest = rest_of(outage, now)
      is_safe(rest, halls, counted + [rest])
        or any finding in result { finding.permit_id == outage.permit_id }
    }
  }

  outages = schedule.as_of(now)

  // All overdue work has the same time left, which spans the whole schedule. So that's gone over
  // once, however many permits are late.
  future = Window { starts_at: now, ends_at: end_of_time }
  is_any_endless = outages.any(outage => outage.is_started and outage.window.ends_at == end_of_time)
  known: List<Shortfall?> = if is_any_endless { by_hall(halls, outages, future) } else { [] }

  var found = List<Finding>()
  for outage in outages {
    if not outage.is_started or outage.window.ends_at <= now { continue }
    rest = outage.remainder(now)
    shortfalls = if rest.window == future {
      shortfalls_from(known, halls, outages, rest)
    } else {
      shortage.shortfalls(halls, outages, rest)
    }

    if not shortfalls.is_empty() {
      found.push(Finding { permit_id: outage.permit_id, shortfalls })
    }
  }

  found
}

// It has each hall's shortfall in the window, or none if that hall stays cool.
spec fn are_by_hall(found: [Shortfall?], halls: [Hall], outages: [Outage], window: Window) -> Bool {
  found.size == halls.size and every i, hall in halls {
    (found[i] is none) == stays_cool(hall, outages, window)
      and if found[i] is some(short) { is_true_of(short, hall, outages, window) }
  }
}

fn by_hall(halls: [Hall], outages: [Outage], window: Window) -> List<Shortfall?> {
  claim are_by_hall(result, halls, outages, window)

  halls.map(hall => shortage.shortfall(hall, outages, window))
}

// The same as `shortage.shortfalls`, for work that `outages` already counts, once `by_hall` has
// been over its window.
fn shortfalls_from(
  known: [Shortfall?],
  halls: [Hall],
  outages: [Outage],
  work: Outage,
) -> List<Shortfall> {
  proved require are_by_hall(known, halls, outages, work.window)
  proved require every at: Moment {
    if is_during(at, work.window) { is_offline(work.unit_id, outages, at) }
  }

  claim result.is_empty() == is_safe(work, halls, outages + [work])
  claim are_shortfalls_of(result, work, halls, outages + [work])

  prove every hall in halls {
    every at: Moment {
      after_failure(hall, outages, at) == after_failure(hall, outages + [work], at)
    }
  } by {
    rule.same_units_same_cooling(hall, outages, at, outages + [work], at)
  }

  var found = List<Shortfall>()
  for i, hall in halls {
    if hall.is_served_by(work.unit_id) and known[i] is some(short) { found.push(short) }
  }

  found
}
