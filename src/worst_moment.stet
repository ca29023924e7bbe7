// Finds when in a window a hall's cooling is at its least.
import ./cooling { cooling_kw }
import ./plant { Hall, Outage, Window }
import ./rule { after_failure, is_during }

// The outages that can make a difference to this hall in this window.
pub fn outages_affecting(hall: Hall, outages: [Outage], window: Window) -> List<Outage> {
  claim every at: Moment {
    if is_during(at, window) {
      after_failure(hall, result, at) == after_failure(hall, outages, at)
    }
  } by {
    if is_during(at, window) { rule.same_units_same_cooling(hall, result, at, outages, at) }
  }

  outages.filter(outage => outage.window.overlaps(window) and hall.is_served_by(outage.unit_id))
}

spec fn are_turning_points(points: [Moment], outages: [Outage], window: Window) -> Bool {
  points.has(window.starts_at)
    and (every point in points { is_during(point, window) })
    and every outage in outages {
      (not is_during(outage.window.starts_at, window) or points.has(outage.window.starts_at))
        and (not is_during(outage.window.ends_at, window) or points.has(outage.window.ends_at))
    }
}

// The latest of the points that isn't after `at`, or `start` if that's later.
spec fn point_before(at: Moment, points: [Moment], start: Moment) -> Moment {
  claim result >= start and (result == start or (points.has(result) and result <= at))
  claim every point in points {
    if point <= at { point <= result }
  }

  last = points.last() else return start
  earlier = point_before(at, points[..points.size - 1], start)
  if earlier < last <= at { last } else { earlier }
}

// This is why only the turning points need to be looked at.
proof fn steady_between_points(
  hall: Hall,
  outages: [Outage],
  window: Window,
  points: [Moment],
  at: Moment,
) {
  require are_turning_points(points, outages, window), is_during(at, window)
  claim any point in points {
    point <= at and after_failure(hall, outages, point) == after_failure(hall, outages, at)
  }

  spec point = point_before(at, points, window.starts_at)

  // No outage starts or ends between that point and `at`.
  prove every outage in outages {
    is_during(point, outage.window) == is_during(at, outage.window)
  }

  rule.same_units_same_cooling(hall, outages, point, outages, at)
}

// The window's start, and each time in it at which an outage starts or ends, in no order. Cooling
// stays the same from each of these to the next.
pub fn turning_points(outages: [Outage], window: Window) -> List<Moment> {
  claim are_turning_points(result, outages, window)

  var points: List<Moment> = [window.starts_at]
  for outage in outages {
    if window.surrounds(outage.window.starts_at) { points.push(outage.window.starts_at) }
    if window.surrounds(outage.window.ends_at) { points.push(outage.window.ends_at) }
  }

  points
}

const few_points = 32

// To look at a turning point takes a pass over the window's outages. So a window that has many is
// split at the middle one, and each half is left with just the outages that it overlaps.
pub fn halves_if_busy(window: Window, points: [Moment]) -> (Window, Window)? {
  claim if result is some((early, late)) {
    early.starts_at == window.starts_at
      and early.ends_at == late.starts_at
      and late.ends_at == window.ends_at
  }

  if points.size <= few_points { return none }

  // Only one of the points is the window's start, so neither half is empty.
  middle = points.sorted()[points.size / 2]
  (Window { ..window, ends_at: middle }, Window { ..window, starts_at: middle })
}

pub data LowPoint { at: Moment, cooling_kw: Int }

// The first moment in the window at which the hall's cooling is at its least.
pub fn low_point(hall: Hall, outages: [Outage], window: Window) -> LowPoint {
  decreases window.ends_at.micros() - window.starts_at.micros()
  claim terminates
  claim is_during(result.at, window)
    and result.cooling_kw == after_failure(hall, outages, result.at)
  claim every at: Moment {
    if is_during(at, window) { result.cooling_kw <= after_failure(hall, outages, at) }
  }

  nearby = outages_affecting(hall, outages, window)
  points = turning_points(nearby, window)
  if halves_if_busy(window, points) is some((early, late)) {
    // allow(deep-input): each half has about half of the points
    (first, second) = (low_point(hall, nearby, early), low_point(hall, nearby, late))
    return if second.cooling_kw < first.cooling_kw { second } else { first }
  }

  var low = LowPoint {
    at: window.starts_at,
    cooling_kw: cooling_kw(hall, nearby, window.starts_at),
  }

  for i, at in points {
    invariant every point in points[..i] { low.cooling_kw <= after_failure(hall, nearby, point) }

    kw = cooling_kw(hall, nearby, at)
    if kw < low.cooling_kw or (kw == low.cooling_kw and at < low.at) {
      low = LowPoint { at, cooling_kw: kw }
    }
  }

  prove every at: Moment {
    if is_during(at, window) { low.cooling_kw <= after_failure(hall, nearby, at) }
  } by {
    if is_during(at, window) { steady_between_points(hall, nearby, window, points, at) }
  }

  low
}
