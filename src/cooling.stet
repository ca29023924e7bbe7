// How much cooling a hall would have after one more failure, and whether a permit leaves it enough.
import json { Json }
import sql { Row }
import server/row_ids
import ./plant { Hall, Kind, Outage, Unit, Window }

// The ids of the units that an outage has offline at this moment.
pub fn offline_at(outages: [Outage], at: Moment) -> Set<Int> {
  var offline = Set<Int>()
  for outage in outages {
    if outage.window.has(at) { offline.add(outage.unit_id) }
  }

  offline
}

// The running capacity of one kind, less that of its largest running unit.
pub fn firm_kw(units: [Unit], kind: Kind, offline: Set<Int>) -> Int {
  var total = 0, largest = 0
  for unit in units {
    if unit.kind == kind and unit.is_in_service and not offline.has(unit.id) {
      total += unit.capacity_kw
      largest = max(largest, unit.capacity_kw)
    }
  }

  total - largest
}

// The hall's cooling after the worst single failure.
pub fn cooling_kw(hall: Hall, outages: [Outage], at: Moment) -> Int {
  offline = offline_at(outages, at)
  min(firm_kw(hall.units, :chiller, offline), firm_kw(hall.units, :pump, offline))
}

// The outages that can make a difference to this hall in this window.
pub fn outages_affecting(hall: Hall, outages: [Outage], window: Window) -> List<Outage> {
  outages.filter(outage => outage.window.overlaps(window) and hall.is_served_by(outage.unit_id))
}

// The window's start, and each time in it at which an outage starts or ends, in no order. Cooling
// stays the same from each of these to the next.
pub fn turning_points(outages: [Outage], window: Window) -> List<Moment> {
  var points: List<Moment> = [window.starts_at]
  for outage in outages {
    if window.has(outage.window.starts_at) { points.push(outage.window.starts_at) }
    if window.has(outage.window.ends_at) { points.push(outage.window.ends_at) }
  }

  points
}

pub data LowPoint { at: Moment, cooling_kw: Int }

// The first moment in the window at which the hall's cooling is at its least.
pub fn low_point(hall: Hall, outages: [Outage], window: Window) -> LowPoint {
  nearby = outages_affecting(hall, outages, window)
  var low = LowPoint {
    at: window.starts_at,
    cooling_kw: cooling_kw(hall, nearby, window.starts_at),
  }

  for at in turning_points(nearby, window) {
    kw = cooling_kw(hall, nearby, at)
    if kw < low.cooling_kw or (kw == low.cooling_kw and at < low.at) {
      low = LowPoint { at, cooling_kw: kw }
    }
  }

  low
}

// A hall's worst moment, when its cooling after one more failure wouldn't be above its load.
pub data Shortfall is Json, Row {
  hall_id: Int,
  hall_name: Text,
  at: Moment,
  load_kw: Int,
  cooling_kw: Int,
  shortfall_kw: Int,
}

// A hall is never deleted, so a repeated request may always be shown its name.
pub Shortfall is row_ids.Searchable { skip hall_name }

pub fn Shortfall.sentence(self) -> Text {
  "{@hall_name} would be {@shortfall_kw} kW short at {@at}: one more failure leaves "
    + "{@cooling_kw} kW of cooling, which has to be above its load of {@load_kw} kW."
}

fn shortfall(hall: Hall, outages: [Outage], window: Window) -> Shortfall? {
  low = low_point(hall, outages, window)
  if low.cooling_kw > hall.load_kw { return none }
  Shortfall {
    hall_id: hall.id,
    hall_name: hall.name,
    at: low.at,
    load_kw: hall.load_kw,
    cooling_kw: low.cooling_kw,
    shortfall_kw: hall.load_kw - low.cooling_kw,
  }
}

// What stands in the way of approving `wanted`: one shortfall for each hall that its unit serves
// and that would be short. It may be approved only if there are none.
pub fn shortfalls(halls: [Hall], approved: [Outage], wanted: Outage) -> List<Shortfall> {
  var outages = approved.filter(outage => outage.window.overlaps(wanted.window))
  outages.push(wanted)

  var found = List<Shortfall>()
  for hall in halls {
    if hall.is_served_by(wanted.unit_id)
        and shortfall(hall, outages, wanted.window) is some(short) {
      found.push(short)
    }
  }

  found
}
