// What becomes of approved permits when a load or a unit changes.
import json { Json }
import ./plant { Hall, Outage, Schedule }
import ./rule { is_safe, rest_of }
import ./shortage { Shortfall, are_shortfalls_of }

pub data Finding is Json { permit_id: Int, shortfalls: List<Shortfall> }

pub data Review { kept: Schedule, suspended: List<Finding> }

// It hasn't been started, and still could be.
spec fn is_ahead(outage: Outage, now: Moment) -> Bool {
  not outage.is_started and now < outage.window.ends_at
}

spec fn all_ahead_are_safe(outages: [Outage], halls: [Hall], now: Moment) -> Bool {
  every outage in outages {
    if is_ahead(outage, now) { is_safe(rest_of(outage, now), halls, outages) }
  }
}

spec fn is_settled(outage: Outage, kept: [Outage], suspended: [Finding]) -> Bool {
  kept.has(outage) or any finding in suspended { finding.permit_id == outage.permit_id }
}

// It has ten of the shortfalls, or all if there are fewer. Any that's left out is smaller than each
// of those, or is as large and no lower in its hall's id.
spec fn are_worst_of(named: [Shortfall], all: [Shortfall]) -> Bool {
  named.size == min(all.size, 10)
    and (every short in named { all.has(short) })
    and every other in all {
      named.has(other) or every short in named {
        other.shortfall_kw < short.shortfall_kw
          or (other.shortfall_kw == short.shortfall_kw and other.hall_id >= short.hall_id)
      }
    }
}

// A change may suspend thousands of permits in hundreds of halls, and can't keep every pair.
const max_named_halls = 10

// The shortfalls that a suspension names, in order of hall.
fn worst(shortfalls: [Shortfall]) -> List<Shortfall> {
  claim are_worst_of(result, shortfalls)

  ranked = shortfalls.sorted_by(short => (-short.shortfall_kw, short.hall_id))
  ranked.first_items(max_named_halls).sorted_by(short => short.hall_id)
}

// The finding is about what's left of work that isn't started. It has that work's worst shortfalls
// if the only other work is `ahead`, all of which is started, is over or is before it in `line`.
spec fn gives_way_to(
  ahead: [Outage],
  finding: Finding,
  halls: [Hall],
  line: [Outage],
  now: Moment,
) -> Bool {
  any i, outage in line {
    rest = rest_of(outage, now)
    outage.permit_id == finding.permit_id
      and is_ahead(outage, now)
      and not is_safe(rest, halls, ahead + [rest])
      and (any all: List<Shortfall> {
        are_shortfalls_of(all, rest, halls, ahead + [rest])
          and are_worst_of(finding.shortfalls, all)
      })
      and every other in ahead { not is_ahead(other, now) or line[..i].has(other) }
  }
}

// It isn't suspended for the sake of a later approval, or of one that's suspended itself.
spec fn has_to_go(
  finding: Finding,
  kept: [Outage],
  halls: [Hall],
  line: [Outage],
  now: Moment,
) -> Bool {
  any ahead: List<Outage> {
    (every other in ahead { kept.has(other) }) and gives_way_to(ahead, finding, halls, line, now)
  }
}

// Started work is kept, since its unit is offline. What's left of each other window is approved
// again in the schedule's order, so the latest gives way. Overdue work is taken to have ended on
// time, so an overrun suspends nothing.
pub fn review(halls: [Hall], schedule: Schedule, now: Moment) -> Review {
  spec line = schedule.if_on_time
  claim all_ahead_are_safe(result.kept.if_on_time, halls, now)
  claim every outage in line {
    if not is_ahead(outage, now) { result.kept.if_on_time.has(outage) }
  }

  claim every outage in line { is_settled(outage, result.kept.if_on_time, result.suspended) }
  claim every outage in result.kept.if_on_time { line.has(outage) }
  claim every finding in result.suspended {
    has_to_go(finding, result.kept.if_on_time, halls, line, now)
  }

  // What a change has to hold, save and send for a permit doesn't grow with the campus.
  claim every finding in result.suspended { 1 <= finding.shortfalls.size <= 10 }

  // A change that leaves every approval safe costs nobody their permit.
  claim if all_ahead_are_safe(line, halls, now) { result.suspended.is_empty() }

  var kept = schedule.if_on_time.filter(outage => not outage.is_ahead(now))
  var suspended = List<Finding>()
  for i, outage in schedule.if_on_time {
    invariant all_ahead_are_safe(kept, halls, now)
    invariant every other in kept { not is_ahead(other, now) or line[..i].has(other) }

    if not outage.is_ahead(now) { continue }
    rest = outage.remainder(now)
    shortfalls = shortage.shortfalls(halls, kept, rest)
    if shortfalls.is_empty() {
      prove every earlier in kept {
        if is_ahead(earlier, now) { is_safe(rest_of(earlier, now), halls, kept + [outage]) }
      } by {
        if is_ahead(earlier, now) {
          rule.earlier_stays_safe(rest_of(earlier, now), halls, kept, rest)
          rule.past_is_no_matter(rest_of(earlier, now), halls, kept, outage, now)
        }
      }

      proof rule.past_is_no_matter(rest, halls, kept, outage, now)
      kept.push(outage)
    } else {
      prove not all_ahead_are_safe(line, halls, now) by {
        if is_safe(rest, halls, line) { rule.safe_with_fewer(rest, halls, kept + [outage], line) }
      }

      suspended.push(Finding { permit_id: outage.permit_id, shortfalls: worst(shortfalls) })
    }
  }

  Review { kept: Schedule { if_on_time: kept }, suspended }
}
