// How much cooling a hall would have after one more failure, and whether a permit leaves it enough.
import json { Json }
import sql { Row }
import server/row_ids
import ./plant { Hall, Kind, Outage, Unit, Window }
import ./rule { after_failure, is_during, is_offline, is_safe, serves, stays_cool }

// The ids of the units that an outage has offline at this moment.
pub fn offline_at(outages: [Outage], at: Moment) -> Set<Int> {
  claim every id: Int { result.has(id) == is_offline(id, outages, at) }

  var offline = Set<Int>()
  for outage in outages {
    if outage.window.has(at) { offline.add(outage.unit_id) }
  }

  offline
}

spec fn outputs_without(units: [Unit], kind: Kind, offline: Set<Int>) -> [Int] {
  units.map(unit => {
    if unit.kind == kind and unit.is_in_service and not offline.has(unit.id) {
      unit.capacity_kw
    } else {
      0
    }
  })
}

// The running capacity of one kind, less that of its largest running unit.
pub fn firm_kw(units: [Unit], kind: Kind, offline: Set<Int>) -> Int {
  claim result == rule.without_largest(outputs_without(units, kind, offline))

  spec outputs = outputs_without(units, kind, offline)
  var total = 0, largest = 0
  for i, unit in units {
    invariant total == outputs[..i].sum()

    if unit.kind == kind and unit.is_in_service and not offline.has(unit.id) {
      total += unit.capacity_kw
      largest = max(largest, unit.capacity_kw)
    }
  }

  total - largest
}

// The hall's cooling after the worst single failure.
pub fn cooling_kw(hall: Hall, outages: [Outage], at: Moment) -> Int {
  claim result == after_failure(hall, outages, at)

  offline = offline_at(outages, at)
  prove outputs_without(hall.units, :chiller, offline) == rule.outputs(hall, :chiller, outages, at)
  min(firm_kw(hall.units, :chiller, offline), firm_kw(hall.units, :pump, offline))
}

// The outages that can make a difference to this hall in this window.
pub fn outages_affecting(hall: Hall, outages: [Outage], window: Window) -> List<Outage> {
  claim every at: Moment {
    if is_during(at, window) {
      after_failure(hall, result, at) == after_failure(hall, outages, at)
    }
  } by {
    if is_during(at, window) { rule.same_units_same_cooling(hall, result, at, outages, at) }
  }

  outages.filter(outage => outage.window.overlaps(window) and hall.is_served_by(outage.unit_id))
}

spec fn are_turning_points(points: [Moment], outages: [Outage], window: Window) -> Bool {
  points.has(window.starts_at)
    and (every point in points { is_during(point, window) })
    and every outage in outages {
      (not is_during(outage.window.starts_at, window) or points.has(outage.window.starts_at))
        and (not is_during(outage.window.ends_at, window) or points.has(outage.window.ends_at))
    }
}

// The latest of the points that isn't after `at`, or `start` if that's later.
spec fn point_before(at: Moment, points: [Moment], start: Moment) -> Moment {
  claim result >= start and (result == start or (points.has(result) and result <= at))
  claim every point in points {
    if point <= at { point <= result }
  }

  last = points.last() else return start
  earlier = point_before(at, points[..points.size - 1], start)
  if earlier < last <= at { last } else { earlier }
}

// This is why only the turning points need to be looked at.
proof fn steady_between_points(
  hall: Hall,
  outages: [Outage],
  window: Window,
  points: [Moment],
  at: Moment,
) {
  require are_turning_points(points, outages, window), is_during(at, window)
  claim any point in points {
    point <= at and after_failure(hall, outages, point) == after_failure(hall, outages, at)
  }

  spec point = point_before(at, points, window.starts_at)

  // No outage starts or ends between that point and `at`.
  prove every outage in outages {
    is_during(point, outage.window) == is_during(at, outage.window)
  }

  rule.same_units_same_cooling(hall, outages, point, outages, at)
}

// The window's start, and each time in it at which an outage starts or ends, in no order. Cooling
// stays the same from each of these to the next.
pub fn turning_points(outages: [Outage], window: Window) -> List<Moment> {
  claim are_turning_points(result, outages, window)

  var points: List<Moment> = [window.starts_at]
  for outage in outages {
    if window.surrounds(outage.window.starts_at) { points.push(outage.window.starts_at) }
    if window.surrounds(outage.window.ends_at) { points.push(outage.window.ends_at) }
  }

  points
}

const few_points = 32

// To look at a turning point takes a pass over the window's outages. So a window that has many is
// split at the middle one, and each half is left with just the outages that it overlaps.
pub fn halves_if_busy(window: Window, points: [Moment]) -> (Window, Window)? {
  claim if result is some((early, late)) {
    early.starts_at == window.starts_at
      and early.ends_at == late.starts_at
      and late.ends_at == window.ends_at
  }

  if points.size <= few_points { return none }

  // Only one of the points is the window's start, so neither half is empty.
  middle = points.sorted()[points.size / 2]
  (Window { ..window, ends_at: middle }, Window { ..window, starts_at: middle })
}

pub data LowPoint { at: Moment, cooling_kw: Int }

// The first moment in the window at which the hall's cooling is at its least.
pub fn low_point(hall: Hall, outages: [Outage], window: Window) -> LowPoint {
  decreases window.ends_at.micros() - window.starts_at.micros()
  claim terminates
  claim is_during(result.at, window)
    and result.cooling_kw == after_failure(hall, outages, result.at)
  claim every at: Moment {
    if is_during(at, window) { result.cooling_kw <= after_failure(hall, outages, at) }
  }

  nearby = outages_affecting(hall, outages, window)
  points = turning_points(nearby, window)
  if halves_if_busy(window, points) is some((early, late)) {
    // allow(deep-input): each half has about half of the points
    (first, second) = (low_point(hall, nearby, early), low_point(hall, nearby, late))
    return if second.cooling_kw < first.cooling_kw { second } else { first }
  }

  var low = LowPoint {
    at: window.starts_at,
    cooling_kw: cooling_kw(hall, nearby, window.starts_at),
  }

  for i, at in points {
    invariant every point in points[..i] { low.cooling_kw <= after_failure(hall, nearby, point) }

    kw = cooling_kw(hall, nearby, at)
    if kw < low.cooling_kw or (kw == low.cooling_kw and at < low.at) {
      low = LowPoint { at, cooling_kw: kw }
    }
  }

  prove every at: Moment {
    if is_during(at, window) { low.cooling_kw <= after_failure(hall, nearby, at) }
  } by {
    if is_during(at, window) { steady_between_points(hall, nearby, window, points, at) }
  }

  low
}

// A hall's worst moment, when its cooling after one more failure wouldn't be above its load.
pub data Shortfall is Json, Row {
  hall_id: Int,
  hall_name: Text,
  at: Moment,
  load_kw: Int,
  cooling_kw: Int,
  shortfall_kw: Int,
}

// A hall is never deleted, so a repeated request may always be shown its name.
pub Shortfall is row_ids.Searchable { skip hall_name }

pub fn Shortfall.sentence(self) -> Text {
  "{@hall_name} would be {@shortfall_kw} kW short at {@at}: one more failure leaves "
    + "{@cooling_kw} kW of cooling, which has to be above its load of {@load_kw} kW."
}

// It names this hall, its worst time in the window, and just how much it's short by then.
spec fn is_true_of(short: Shortfall, hall: Hall, outages: [Outage], window: Window) -> Bool {
  short.hall_id == hall.id
    and short.hall_name == hall.name
    and is_during(short.at, window)
    and short.load_kw == hall.load_kw
    and short.cooling_kw == after_failure(hall, outages, short.at)
    and short.shortfall_kw == hall.load_kw - short.cooling_kw
    and short.shortfall_kw >= 0
    and every at: Moment {
      if is_during(at, window) { short.cooling_kw <= after_failure(hall, outages, at) }
    }
}

// Each of these shortfalls is true of a hall that the outage's unit serves, and each such hall that
// would be short has one. `outages` includes this one.
pub spec fn are_shortfalls_of(
  found: [Shortfall],
  outage: Outage,
  halls: [Hall],
  outages: [Outage],
) -> Bool {
  are_true = every short in found {
    any hall in halls {
      serves(outage.unit_id, hall) and is_true_of(short, hall, outages, outage.window)
    }
  }

  are_true and every hall in halls {
    if serves(outage.unit_id, hall) and not stays_cool(hall, outages, outage.window) {
      any short in found { short.hall_id == hall.id }
    }
  }
}

fn shortfall(hall: Hall, outages: [Outage], window: Window) -> Shortfall? {
  claim (result is none) == stays_cool(hall, outages, window)
  claim if result is some(short) { is_true_of(short, hall, outages, window) }

  low = low_point(hall, outages, window)
  if low.cooling_kw > hall.load_kw { return none }
  Shortfall {
    hall_id: hall.id,
    hall_name: hall.name,
    at: low.at,
    load_kw: hall.load_kw,
    cooling_kw: low.cooling_kw,
    shortfall_kw: hall.load_kw - low.cooling_kw,
  }
}

// One shortfall for each hall that `wanted`'s unit serves and that would be short in its window. So
// it's safe only if there are none. Each of `others` has its unit offline for just its window, so
// get those from `Schedule.as_of`, unless overruns are meant to be left out.
pub fn shortfalls(halls: [Hall], others: [Outage], wanted: Outage) -> List<Shortfall> {
  claim result.is_empty() == is_safe(wanted, halls, others + [wanted])
  claim are_shortfalls_of(result, wanted, halls, others + [wanted])

  // Most work is at other times, so it's left out once, and not again for each hall.
  var outages = others.filter(outage => outage.window.overlaps(wanted.window))
  outages.push(wanted)
  prove every hall in halls {
    every at: Moment {
      if is_during(at, wanted.window) {
        after_failure(hall, outages, at) == after_failure(hall, others + [wanted], at)
      }
    }
  } by {
    if is_during(at, wanted.window) {
      rule.same_units_same_cooling(hall, outages, at, others + [wanted], at)
    }
  }

  var found = List<Shortfall>()
  for hall in halls {
    if hall.is_served_by(wanted.unit_id)
        and shortfall(hall, outages, wanted.window) is some(short) {
      found.push(short)
    }
  }

  found
}

// The outage has a unit of one of these short halls offline, at the time that's named for it.
spec fn is_in_the_way(outage: Outage, found: [Shortfall], halls: [Hall]) -> Bool {
  any short in found {
    is_during(short.at, outage.window)
      and any hall in halls { hall.id == short.hall_id and serves(outage.unit_id, hall) }
  }
}

// It has each other permit that's in the way once, in ascending order, and no more.
pub spec fn are_other_permits(
  ids: [Int],
  found: [Shortfall],
  wanted: Outage,
  halls: [Hall],
  outages: [Outage],
) -> Bool {
  (every i in 1..ids.size { ids[i - 1] < ids[i] }) and every id: Int {
    ids.has(id)
      == (id != wanted.permit_id and any outage in outages {
        outage.permit_id == id and is_in_the_way(outage, found, halls)
      })
  }
}

// The permits that a refusal of `wanted` points to, for the shortfalls that were found.
pub fn other_permit_ids(
  halls: [Hall],
  others: [Outage],
  wanted: Outage,
  found: [Shortfall],
) -> List<Int> {
  claim are_other_permits(result, found, wanted, halls, others)

  var ids = Set<Int>()
  for i, short in found {
    invariant every id: Int {
      ids.has(id) == any outage in others {
        outage.permit_id == id and is_in_the_way(outage, found[..i], halls)
      }
    }

    named = halls.filter(hall => hall.id == short.hall_id)
    ids.extend(permits_in(named, others, short.at))
  }

  ids.keys().filter(id => id != wanted.permit_id).sorted()
}

// The permits that have a unit of these halls offline at this moment.
fn permits_in(halls: [Hall], outages: [Outage], at: Moment) -> List<Int> {
  claim every id: Int {
    result.has(id) == any outage in outages {
      outage.permit_id == id
        and is_during(at, outage.window)
        and any hall in halls { serves(outage.unit_id, hall) }
    }
  }

  outages
    .filter(
      outage => outage.window.has(at) and halls.any(hall => hall.is_served_by(outage.unit_id))
    )
    .map(outage => outage.permit_id)
}

// It has each hall's shortfall in the window, or none if that hall stays cool.
pub spec fn are_by_hall(
  found: [Shortfall?],
  halls: [Hall],
  outages: [Outage],
  window: Window,
) -> Bool {
  found.size == halls.size and every i, hall in halls {
    (found[i] is none) == stays_cool(hall, outages, window)
      and if found[i] is some(short) { is_true_of(short, hall, outages, window) }
  }
}

pub fn by_hall(halls: [Hall], outages: [Outage], window: Window) -> List<Shortfall?> {
  claim are_by_hall(result, halls, outages, window)

  halls.map(hall => shortfall(hall, outages, window))
}

// The same as `shortfalls`, for work that `outages` already counts, once `by_hall` has been over
// its window.
pub fn shortfalls_from(
  known: [Shortfall?],
  halls: [Hall],
  outages: [Outage],
  work: Outage,
) -> List<Shortfall> {
  proved require are_by_hall(known, halls, outages, work.window)
  proved require every at: Moment {
    if is_during(at, work.window) { is_offline(work.unit_id, outages, at) }
  }

  claim result.is_empty() == is_safe(work, halls, outages + [work])
  claim are_shortfalls_of(result, work, halls, outages + [work])

  prove every hall in halls {
    every at: Moment {
      after_failure(hall, outages, at) == after_failure(hall, outages + [work], at)
    }
  } by {
    rule.same_units_same_cooling(hall, outages, at, outages + [work], at)
  }

  var found = List<Shortfall>()
  for i, hall in halls {
    if hall.is_served_by(work.unit_id) and known[i] is some(short) { found.push(short) }
  }

  found
}
