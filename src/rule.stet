// The spec's rule, in terms that claims use. None of this runs, and it calls none of the code that
// it judges.
import ./plant { Hall, Kind, Outage, Time, Unit, Window, end_of_time }

pub spec fn is_during(at: Moment, window: Window) -> Bool {
  window.starts_at <= at < window.ends_at
}

pub spec fn serves(unit_id: Int, hall: Hall) -> Bool {
  any unit in hall.units { unit.id == unit_id }
}

pub spec fn is_offline(unit_id: Int, outages: [Outage], at: Moment) -> Bool {
  any outage in outages { outage.unit_id == unit_id and is_during(at, outage.window) }
}

// What's left of an outage, unless it's over.
pub spec fn rest_of(outage: Outage, now: Moment) -> Outage {
  if not is_during(now, outage.window) { return outage }
  Outage { ..outage, window: Window { starts_at: now, ends_at: outage.window.ends_at } }
}

// Started work whose window is over has its unit offline with no end.
pub spec fn as_of(outage: Outage, now: Moment) -> Outage {
  is_overdue = outage.is_started and outage.window.ends_at <= now
  ends_at = if is_overdue { max(outage.window.ends_at, end_of_time) } else { outage.window.ends_at }
  Outage { ..outage, window: Window { starts_at: outage.window.starts_at, ends_at } }
}

pub spec fn with_overruns(outages: [Outage], now: Moment) -> [Outage] {
  outages.map(outage => as_of(outage, now))
}

// The harm that an overrun could do: a unit that hasn't been handed back is never counted as
// running now, whatever its window says. Once it's late, nobody counts on it for any later time
// either.
pub proof fn started_unit_is_offline(outages: [Outage], work: Outage, now: Time, later: Time) {
  require outages.has(work), work.is_started, work.window.starts_at <= now <= later
  claim is_offline(work.unit_id, with_overruns(outages, now), now)
  claim if work.window.ends_at <= now {
    is_offline(work.unit_id, with_overruns(outages, now), later)
  }
}

// What one unit adds to the running capacity of a kind.
pub spec fn output(unit: Unit, kind: Kind, outages: [Outage], at: Moment) -> Int {
  is_running = unit.is_in_service and not is_offline(unit.id, outages, at)
  if is_running and unit.kind == kind { unit.capacity_kw } else { 0 }
}

pub spec fn outputs(hall: Hall, kind: Kind, outages: [Outage], at: Moment) -> [Int] {
  hall.units.map(unit => output(unit, kind, outages, at))
}

pub spec fn largest(capacities: [Int]) -> Int {
  claim result >= 0 and every capacity in capacities { capacity <= result }
  claim result == 0 or capacities.has(result)

  last = capacities.last() else return 0
  max(largest(capacities[..capacities.size - 1]), last)
}

pub spec fn without_largest(capacities: [Int]) -> Int { capacities.sum() - largest(capacities) }

// A hall's cooling after the largest remaining unit of either kind fails.
pub spec fn after_failure(hall: Hall, outages: [Outage], at: Moment) -> Int {
  min(
    without_largest(outputs(hall, :chiller, outages, at)),
    without_largest(outputs(hall, :pump, outages, at)),
  )
}

pub spec fn stays_cool(hall: Hall, outages: [Outage], window: Window) -> Bool {
  every at: Moment {
    if is_during(at, window) { after_failure(hall, outages, at) > hall.load_kw }
  }
}

// Whether work may have its unit offline for this window, be that for an approval, a start, an
// extension or a recheck. `outages` has all the work that's counted, including this.
pub spec fn is_safe(outage: Outage, halls: [Hall], outages: [Outage]) -> Bool {
  every hall in halls {
    if serves(outage.unit_id, hall) { stays_cool(hall, outages, outage.window) }
  }
}

// The harm that the rule is there to prevent: whichever one unit fails, and whenever, the other
// chillers and the other pumps can each still remove more heat than the hall makes.
pub proof fn survives_any_failure(
  hall: Hall,
  outages: [Outage],
  window: Window,
  at: Moment,
  failed: Unit,
  kind: Kind,
) {
  require stays_cool(hall, outages, window), is_during(at, window), hall.units.has(failed)
  claim hall.units.sum(unit => output(unit, kind, outages, at)) - output(failed, kind, outages, at)
    > hall.load_kw
}

// A hall's cooling depends only on which of its own units are offline.
pub proof fn same_units_same_cooling(
  hall: Hall,
  these: [Outage],
  at: Moment,
  those: [Outage],
  then: Moment,
) {
  require every unit in hall.units {
    is_offline(unit.id, these, at) == is_offline(unit.id, those, then)
  }

  claim after_failure(hall, these, at) == after_failure(hall, those, then)

  prove outputs(hall, :chiller, these, at) == outputs(hall, :chiller, those, then)
}

// Granting one more safe outage never makes an earlier one unsafe.
pub proof fn earlier_stays_safe(earlier: Outage, halls: [Hall], outages: [Outage], new: Outage) {
  require is_safe(earlier, halls, outages), is_safe(new, halls, outages + [new])
  claim is_safe(earlier, halls, outages + [new])

  prove every hall in halls {
    if serves(earlier.unit_id, hall) { stays_cool(hall, outages + [new], earlier.window) }
  } by {
    if serves(earlier.unit_id, hall) { hall_stays_cool(hall, earlier.window, outages, new) }
  }
}

proof fn hall_stays_cool(hall: Hall, window: Window, outages: [Outage], new: Outage) {
  require stays_cool(hall, outages, window)
  require if serves(new.unit_id, hall) { stays_cool(hall, outages + [new], new.window) }
  claim stays_cool(hall, outages + [new], window)

  prove every at: Moment {
    if is_during(at, window) { after_failure(hall, outages + [new], at) > hall.load_kw }
  } by {
    if not (serves(new.unit_id, hall) and is_during(at, new.window)) {
      same_units_same_cooling(hall, outages + [new], at, outages, at)
    }
  }
}

// For work that's still to come, it makes no difference whether another's past is counted.
pub proof fn past_is_no_matter(
  checked: Outage,
  halls: [Hall],
  others: [Outage],
  outage: Outage,
  now: Moment,
) {
  require now <= checked.window.starts_at
  claim is_safe(checked, halls, others + [outage])
    == is_safe(checked, halls, others + [rest_of(outage, now)])

  prove every hall in halls {
    every at: Moment {
      if at >= now {
        after_failure(hall, others + [outage], at)
          == after_failure(hall, others + [rest_of(outage, now)], at)
      }
    }
  } by {
    if at >= now {
      same_units_same_cooling(hall, others + [outage], at, others + [rest_of(outage, now)], at)
    }
  }
}

// More from each unit is never less in all, even once the largest has failed.
proof fn more_output_more_cooling(less: [Int], more: [Int]) {
  require less.size == more.size, every i in 0..less.size { 0 <= less[i] <= more[i] }
  claim less.sum() <= more.sum() and without_largest(less) <= without_largest(more)

  if less.size > 0 {
    more_output_more_cooling(less[..less.size - 1], more[..more.size - 1])
  }
}

// Dropping outages, as a cancellation, a finish or a suspension does, never makes another unsafe.
pub proof fn safe_with_fewer(outage: Outage, halls: [Hall], fewer: [Outage], all: [Outage]) {
  require is_safe(outage, halls, all), every each in fewer { all.has(each) }
  claim is_safe(outage, halls, fewer)

  prove every hall in halls {
    every at: Moment {
      after_failure(hall, all, at) <= after_failure(hall, fewer, at)
    }
  } by {
    cooler_with_fewer(hall, fewer, all)
  }
}

proof fn cooler_with_fewer(hall: Hall, fewer: [Outage], all: [Outage]) {
  require every each in fewer { all.has(each) }
  claim every at: Moment {
    after_failure(hall, all, at) <= after_failure(hall, fewer, at)
  } by {
    more_output_more_cooling(outputs(hall, :chiller, all, at), outputs(hall, :chiller, fewer, at))
    more_output_more_cooling(outputs(hall, :pump, all, at), outputs(hall, :pump, fewer, at))
  }
}

// Adding a unit never lowers a hall's cooling, even if it's the new largest.
pub proof fn new_unit_does_no_harm(
  hall: Hall,
  unit: Unit,
  grown: Hall,
  outages: [Outage],
  at: Moment,
) {
  require grown.units == hall.units + [unit]
  claim after_failure(grown, outages, at) >= after_failure(hall, outages, at)
}
